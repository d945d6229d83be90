# Map the Rising Air

A turn-based puzzle about finding thermals. Invisible columns of air rise from bare fields and lean
with the wind. You look for them in a glider whose climb gauge is a few seconds late, sketch where
they stand, and then send up a heavy mail glider that trusts your sketch completely.

It's a web page written in Stet, with no server. Stet's pages are experimental, and this one has only
been tried in Chromium.

    stet run --watch                  # serves it, and needs Node 22.15 or later
    stet prove --thorough             # proves the claims
    stet test --thorough --scripts    # runs the tests, and needs Chromium
    stet release                      # writes the site to site/dist

## How to play

1. **Fly.** Click the map, or draw a line from the scout. Its trail is blue where the gauge reads sink,
   and yellow to red where it reads climb. Look downwind of the brown fields. Some are decoys.
2. **Undo the lag.** The slider moves each color back along the trail. Height is never late, so the
   lag is right when the log's warm bars sit under the rises in height.
3. **Sketch.** Drag from each column's foot to its top, and adjust it until the violet curve in the log
   hugs the bars.
4. **Launch.** The mail glider follows your sketch from west to east, circling up the columns that it
   expects to reach, and makes for the goal. Where the sketch would have landed it, it turns for the goal
   at once. There's a star for arriving, one for doing so on the first of three launches, and one for
   arriving on a sketch with every column within 25 m, averaged over the heights 50, 100 and 150 m.
5. **Read back.** Choose Scout or a launch, and click the chart to see where and how high a second was
   flown. A miss shows where the sketch was wrong.

On the map and in the sketch:

- "3D" tilts the land, and the wheel, a pinch or the three buttons zoom.
- While the whole flat map is showing, no button covers any of the land, in any window from 320 pixels
  wide. The buttons stand in the sky beside it or below it, and the land gives way if there's too little.
- The map turns so that east is up whenever it's taller than it's wide.
- Two quick clicks on the map fly two legs, and a swipe on it never scrolls the page.
- Erasing a column never removes or changes another. A double click, a double tap or a held Enter erases
  just the column that it began on, and two quick clicks on Undo undo twice. Either button drops a drag
  that's under way.

It can all be played by keyboard, and "How to play" lists the keys. There are four levels with 9,999
landscapes each, and the address names the one that's showing, so it can be shared.

## What's saved

- Your best stars stay in the browser, and so do the six rounds that you last did something in. That's a
  leg, a launch, giving up, or a change to the sketch or the slider, even one that you then take back.
  Opening, reloading and reading back don't count.
- The bare address returns to the landscape that you last had open. Otherwise, only its address leads back
  to a saved round.
- Two tabs on the same landscape share one round.
- A round that's open in a tab can be dropped by the limit of six, and a tab that missed a save loses its
  next action.

## Reading back

Every flight is kept, to be read against the map.

- **Choosing a log.** The tabs over the chart offer Scout and each launch so far. The chart shows the
  chosen log, with the slider's shift and the present sketch's prediction for that glider. Its trail is
  drawn in full, and the others are thinner and fainter. Flying a leg chooses Scout, and launching
  chooses that launch. Choosing changes neither the tool nor the instruments.
- **Marking a second.** A click on the chart marks the nearest second. Left and Right on the chart, or
  the two buttons under it, step through the log and stop at its ends. With no mark, either takes the
  first second. In 3D and on a finished round's map, a click within 12 pixels of the chosen trail marks
  its nearest second, or the earliest on a tie. On that map, Enter clicks at the crosshair.
- **The mark** shows on the chart and on the trail. A long chart scrolls to it, a zoomed map pans to it,
  and the zoom buttons close in on it. Each sketched column's dashed ring moves to its height, and a
  finished round has those rings only while there's a mark. The text under the chart gives the second,
  counted from 1 after each release, the height at its end, the reading that the slider assigns to it,
  and what the sketch predicts. A reading never comes from another flight.
- The mark stays through changes of slider, sketch and tool, and on giving up. Escape with nothing held,
  its button, another log or a new flight clears it. While a flight is playing, nothing can be chosen or
  marked.
- Neither the choice nor the mark is saved. A reload, another landscape or another tab's change to this
  round starts with no mark, on Scout, or on the last launch if the round is over and had one.
- **The fit** counts the scout's flights and every missed launch together, whichever log is chosen. Every
  second with a reading counts alike, allowing for its own glider's sink.
- "No lift yet" goes by the readings that the slider brings into the log.
- No trail covers the words Start or Goal. Once the round is over, the map numbers the true columns and
  letters the sketched ones, as the debrief does. On an upright phone, the map, the tabs, the chart and
  the mark's text fit one screen.
- A long chart scrolls between its two scales, which stay in view, and keeps the mark clear of both.
- A peak's label is whole, inside the map, and under no button, glider, dot or other label. It's only
  left out if there's no such place within 90 pixels of its dot, across and also up or down. Each of
  those things counts as the upright box round it, and so do a glider's shadow, the wind's arrow and the
  mark. A label keeps off a chosen miss's trail too, unless there's no other room. On a zoomed map, a
  peak that's out of view has none.
- The heights beside a column that's being touched are drawn over the glider.

**After a landing, the gauge runs on,** as late as ever, until every second of that flight has a reading,
wherever the slider is. Once the flight's last second has come through, it shows that glider's still air.

- These readings are like any others, on the chart, on the trail, in the mark's text and in the fit. The
  coach counts a climb among them once the slider has brought it into the log.
- The wait is no part of the log. It adds no second and costs no leg, and the dial, its figure and its
  sound stop at the last second flown.
- A scout that's still in the air, and a mail glider that has arrived, have no reading for their latest
  seconds.
- The ground cuts a flight's last second short. That second reads the rate at which the glider came down,
  which is the lift less its sink, and not the little height that it had left to lose. Otherwise a landing
  in still air would pass for lift, and the true columns wouldn't fit 100%.

These must always hold:

- Once a glider is down, no second of that flight says "No reading".
- Wherever the page gives a glider's height, or its height to spare, "0 m" means that it's on the ground.
- Reading back tells only what has been watched. Its figures, the ring and the fit come from the logs
  shown so far, the slider and the sketch, and never from the true air or the true lag.
- Choosing and marking never change the round, the sketch, the stars or the saves.
- With the right lag and the true columns, every reading of either glider equals its prediction, and the
  fit is 100% once lift has been felt.

## Limits

Links and saved rounds have to keep their meaning, so the landscapes, their decoys and the leg budgets
stay as they were released. The figures are for every landscape, level by level.

- **An upright sketch sometimes delivers.** The dealer only rules out one through each column's center
  at 100 m. One through its center at some other height, from 80 to 150 m, delivers the mail on at least
  78%, 60%, 47% and 33% of landscapes.
- **The outer strips have no decoys,** so a brown field in the two westmost or eastmost strips is a true
  one. That gives away a column on 0%, 6%, 32% and 26% of landscapes.
- **15 m is only sure to be forgiven in four directions:** north, south, east and west. A sketch that's
  15 m off along one of the diagonals misses on 0.03%, 8%, 13% and 17% of landscapes.

## Where the brief left it open

- A tick is a second, and a glider covers 20 m in it. The scout sinks 2.4 m a tick, and the mail glider
  twice that. Both are released at 150 m. Lift fades out under the clouds, at 200 m.
- A leg lasts from 3 to 30 ticks, and each level allows so many. A scout that lands is winched back up
  where it lies, which uses an extra leg if there's one to spare.
- The lag is from 2 to 7 ticks, and only the first level tells it. It runs on from one leg into the
  next. For the first few ticks after a release, the gauge shows still air.
- To trust the sketch is to fix the whole route before the launch. To reach the goal is to end that
  route within 50 m of it, and still in the air.

## The rules, and what's proved

These are proved for every input, by claims in site/src/rules and picture/labels.stet. What the page passes to those rules, and
what it shows of their answers, is only tested.

- **The gauge lags by a fixed whole number of ticks throughout a round.** Each reading is the climb of
  exactly that many ticks before, for either glider, or still air just after a release. The lag is from
  2 to 7, and only the first level tells it.
- After a landing the gauge runs on with that same lag, and then shows its glider's still air. The second
  of the landing reads the lift there less the sink, so a flight that met no lift never shows any.
- **Once a glider is seen to be down, every second of that flight has a reading,** wherever the slider is.
  In any other flight, just the latest seconds have none: as many as the slider says.
- **A height is given as "0 m" only if it's on the ground.** Under half a meter it's "1 m", and any other
  is rounded to the nearest meter. package.stet keeps the plain rounding from the views and pictures.
- **Height always follows the true air along the path.** On each tick it changes by the lift at that
  place and height, less the glider's sink, until it meets the ground. No glider moves more than 20 m
  in a tick, and one only holds its height or climbs while it's inside a column. A column's center
  runs straight from its foot to its top. Up to 170 m, the air within half its radius rises by at least
  6 m a tick.
- **A leg that finds no lift costs the scout height:** the whole of the sink for each of its ticks, or
  all that it has left. The scout flies every tick of a leg unless it lands first, and its earlier log
  never changes. A leg ends within 20 m of where its line does, unless a landing or the limit of 30
  ticks cuts it off.
- A leg of 3 ticks or more is flown whenever the round is open and a leg is left, and uses one up. The
  scout is winched if, and only if, it's on the ground. It's then released at 150 m over where it lay,
  for one more leg if there's one to spare.
- **A landscape is dealt only after a trial flight that knows the columns has reached the goal.** So a
  launch on exactly the true columns, listed in their order, always wins.
- The true sketch fails if any column is left out, or if they're all stood upright through their
  middles. It still arrives if it's all moved 15 m to the north, south, east or west. These, like the
  trial, are checked on every deal, and a landscape that fails is thrown away.
- Every column stands on a bare field, and the bare fields are listed as they lie on the map, so their
  order doesn't tell the true ones from the decoys.
- **The mail glider trusts the sketch completely.** Its route comes from the sketch alone and ends at the
  goal. The true air can only cut that short, by bringing it down.
- A round is won if, and only if, a mail glider has ended its flight in the air, within 50 m of the
  goal. Giving up or a third miss loses it. Once it's over, no move changes it. Only then does the round
  give out its true air, which package.stet lets just the stars, the map and the debrief read.
- **The stars come from the round alone.** The one for accuracy is earned if, and only if, the mail
  arrived and the sketch that it flew has a column within 25 m of each true one. That's the average over
  the three heights, to the nearest meter.
- With the right lag, each reading goes back to the tick that it measured, and a true sketch predicts
  it exactly, for either glider. **The fit is then 100% once some second's reading shows lift,** even
  partway through a flight.
- **The logs hold every flight just as it was flown.** One that's playing is held only as far as it has
  been shown, and its gauge doesn't run on until the landing is shown.
- A marked second's height is that at its end. With the slider at 4, its reading is what its own flight's
  gauge showed 4 seconds later, if it ran that long, and likewise for any other setting. Its prediction
  is the sketch's lift there less its own glider's sink, or none if nothing is sketched.
- A step through a log skips no second, and only stays put at an end. With no mark, it takes the first.
- Any leg and any launch comes to an end without a panic, whatever was drawn.
- **A save never takes back a saved move, or replaces a version of its round that the tab hasn't seen.**
  No other save is refused.
- **A round is only dropped once you've done something in six others since you last did anything in it.**
  Saving a round that's just as the tab last saw it drops none and changes no order, and saving one
  that has changed makes it the latest. Rounds that an earlier release saved start in the order that it
  kept, which counted opening.
- Dragging a sketched column changes no other, and dragging it by its line never changes its lean.
- The distance by which a glider falls short of the goal's edge is right to the nearest meter, and is
  never given as 0.
- **A peak's label is only left out if there's no room for it within 90 pixels of its dot.** One that's
  placed is that near, inside the map, and clear of the other labels and of every box that it's told to
  avoid. That those boxes hold all that's drawn over the map is only tested.

**Where the proofs stop.** They take it for granted that dealing a landscape, with its trial flights,
comes to an end. They also can't catch a slip in what the claims share with the code. That's the tables
of sinks and levels, the figures for a glider's speed, its release and a leg's length, and a few small
helpers, such as those that move a column, find its field, find a saved round, read an earlier release's
list of them, and tell whether two boxes overlap.

These are only tested:

- **A link or a saved round keeps its meaning.** rules/catalog.tests deals all 39,996 landscapes, plays
  a tenth of them and some wild legs and sketches, and compares fingerprints with the first release's.
  That also shows that dealing ends. It runs as native code, and `stet test --js` runs it as the page's
  JavaScript. Page tests resume a round of each level from the first release's saved text.
- The saved moves replay to the round that's in play. That's checked after every event of every page
  test.
- That the columns lean with the wind, and just how lift falls off toward their edges and under the
  clouds.
- That the pilot's route goes to the sketched columns and circles up them, in whichever order they were
  sketched. If the sketch would have the glider land on the way, the route turns for the goal at that
  place, and leaves out the remaining columns.
- That a tab takes up what another has saved, and that stars are kept. That opening, reloading and reading
  back leave a round just as the tab last saw it.
- That one press of Erase takes just its own column. That the sketch never changes under a column that's
  being dragged is checked after every event of every page test.
- That a leg follows its line, at a steady speed.
- That choosing and marking change nothing else, when the mark is cleared, and which second a click
  finds. That nothing is marked or chosen during a flight is checked after every event of every page test.
- The fit of a sketch or a lag that's wrong, the gestures, and all that the page draws and says,
  including that it shows no true air and no later second too soon. Page tests read the figures back,
  and check chosen pixels of the canvases. That goes for the chart's scales and the height labels too, for
  the dial and its figure stopping at a landing, and for the buttons keeping off the land, which is tried
  in 135 windows.

Nothing checks whether a person can find the columns in the legs allowed, and no test listens to the
gauge's beep.

## The code

| In site/src | |
|-|-|
| rules/ | The air, flights, the pilot, dealing, the round, its logs and what's saved, in whole numbers, with no vars or views |
| state/ | The page's vars: the round in play, the player's guesses and gestures, the chosen log and its mark, the camera, saving |
| picture/ | What's drawn on the two canvases |
| views/ | The markup, each file with its own style sheet |

It uses Stet's look, icons, dialog, shortcuts, tabs, extra/undo, extra/gestures and extra/zoomable's
buttons. It leaves these parts:

- extra/zoomable's `Zoomable` enlarges a finished picture and pans on a drag. Here a drag draws, and
  the canvas is redrawn at each zoom so that lines and labels keep their size.
- widgets/tabs chooses the log, but not the tool. The tools all act on one map, so they're the look's
  segmented buttons.
- widgets/list_keys steps back from nothing to the last item, and here either step takes the first second.
- extra/data_table, since there's no table. The results are a few sentences.
