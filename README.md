# Map the Rising Air

This is a turn-based puzzle about finding thermals, the columns of warm air that glider pilots climb in.
They rise unseen from bare fields, and lean with the wind. You look for them in a scout glider whose climb
gauge is a few seconds late, and sketch where you think they stand. Then you launch a heavy mail glider
that trusts your sketch completely, and only reaches the goal if the sketch is good enough.

It's a web page written in Stet, with no server. To start it, run this with Node 22.15 or later:

    stet run --watch

## A first round

Use a wide window, so that north is up. If you've played this landscape before, use a private one, or
the page will resume that round.

1. Open <http://127.0.0.1:8080/?level=first&landscape=1>. The white glider over "Start" is the scout.
   Each of the two brown fields has a question mark, and a column rises from one of them.
2. Click the question mark in the lower brown field. The scout flies there, and its trail is blue,
   because its gauge reads sink.
3. Count three fields to the right of that one, and click the middle of the third. This time the trail
   turns yellow and red, where the gauge reads climb, and the advice over the map says "Lift!"
4. Drag the slider under "Undo the lag" to 4 s. The warm colors move back to where the lift really was.
   In the chart, the warm bars now sit under the rise in the white line, which is the scout's height.
5. Click "Sketch". Press in the middle of the lower brown field, drag straight to the right across all
   of the next field, and let go at its far edge. You've drawn a column from its foot to its top, and it
   leans east. The chart's violet curve is what your sketch predicts, and it runs close to the bars.
6. Click "Launch the mail". The land tilts, and the yellow glider circles up your column and makes for
   the goal. The page says "Mail delivered", and shows the true column in orange. You get two stars, and
   a third if your hand was steady.

Later levels have more columns, so look downwind of each brown field. They don't tell you the lag either,
but height is never late, so slide until the bars sit as they did in step 4. All of the game can be played
by keyboard, and "How to play" lists the keys.

## Rules that must always hold

### These are proved

Claims in site/src/rules and site/src/picture/labels.stet prove these for every input, apart from the
parts that are said to be only tested.

**Flying**

- **Height always follows the true air along the path.** Each second, it changes by the lift at that
  place and height, less the glider's sink, until it meets the ground. A glider moves no more than 20 m
  in a second, and only holds its height or climbs while it's inside a column. So a leg that finds no
  lift costs the whole of the sink for each of its seconds, or all the height that's left.
- A column's center runs straight from its foot to its top. Up to 170 m, the air within half its radius
  rises by at least 6 m a second.
- **The gauge lags by a fixed whole number of seconds throughout a round.** The lag is from 2 to 7, and
  only the first level tells it. Each reading is the climb of exactly that many seconds before, for
  either glider, and from one leg into the next. Just after a release, the gauge shows still air.
- **After a landing, the gauge runs on until every second of that flight has a reading,** wherever the
  slider is. It's as late as ever, and then shows its glider's still air. In a flight that hasn't been
  seen to land, just the latest seconds have no reading: as many as the slider says.
- The second of a landing reads the lift there less the sink, and not the little height that was left
  to lose. So a flight that met no lift never shows any.
- A leg lasts from 3 to 30 seconds. It's flown whenever the round is open and a leg is left, and uses one
  up. The scout flies all of it unless it lands first, and its earlier log never changes. The leg ends
  within 20 m of where its line does, unless a landing or the 30 seconds cut it off. That it follows the
  line on the way, at a steady speed, is only tested.
- The scout is winched up for a leg if, and only if, it's on the ground. It's released over where it lay,
  which uses an extra leg if there's one to spare.
- **The mail glider trusts the sketch completely.** Its whole route comes from the sketch alone, and ends
  at the goal. The true air can only cut it short, by bringing the glider down.
- Any leg and any launch comes to an end without a panic, whatever was drawn.

**Landscapes and winning**

- **A landscape is dealt only after a trial flight that knows the columns has reached the goal.** So a
  launch on exactly the true columns, listed in their order, always wins.
- The true sketch fails if any column is left out, or if they're all stood upright through their middles.
  It still arrives if it's all moved 15 m to the north, south, east or west. Like the trial flight, these
  are checked on every deal, and a landscape that fails is thrown away.
- Every column stands on a bare field, and the other bare fields are decoys. They're all listed as they
  lie on the map, so their order gives nothing away.
- **A round is won if, and only if, a mail glider ends its flight in the air, within 50 m of the goal.**
  Giving up or a third miss loses it. Once it's over, no move changes it, and only then does it give out
  its true air.
- **The stars come from the round alone.** There's one for arriving, and one for doing so on the first
  launch. The third is for arriving on a sketch that has a column within 25 m of each true one. That's
  the average over the heights 50, 100 and 150 m, to the nearest meter.

**What the player is told**

- **"0 m" means that a glider is on the ground,** whether it's a height or a height to spare. Under half
  a meter is "1 m", and any other height is rounded to the nearest meter.
- The distance by which a glider falls short of the goal's edge is right to the nearest meter, and is
  never given as 0.
- **The logs hold every flight just as it was flown.** One that's playing is held only as far as it has
  been shown, and its gauge doesn't run on until the landing is shown.
- **With the right lag and the true columns, every reading of either glider equals its prediction.** The
  fit is then 100% once some second's reading shows lift, even partway through a flight.
- A marked second's height is that at its end. With the slider at 4, its reading is what its own flight's
  gauge showed 4 seconds later, if it ran that long, and likewise for any other setting. Its prediction
  is the sketch's lift there less its own glider's sink, and it has none if nothing is sketched.
- A step through a log skips no second, and only stays put at an end. With no mark, a step either way
  takes the first second.
- **A peak's label is only left out if there's no room within 90 pixels of its dot,** across and also up
  or down. One that's placed is that near, whole, inside the map, and clear of the other labels and of
  the upright box round each obstacle. The obstacles are the buttons, the dots, the glider and its shadow,
  the wind's arrow, the mark, and the other words and handles on the map. That those boxes hold all that's
  drawn over the labels, but for the keyboard's crosshair, is only tested.

**Sketching and saving**

- Dragging a sketched column changes no other, and dragging it by its line never changes its lean.
- **A save never takes back a saved move, or replaces a version of its round that the tab hasn't seen.**
  No other save is refused.
- **The six rounds that you last did something in are kept.** A round is only dropped once you've done
  something in six others since. Saving one that has changed makes it the latest, and saving one that's
  just as the tab last saw it drops none and changes no order. Rounds that an earlier release saved start
  in the order that it kept, which counted opening.

### These are only tested

- **A link or a saved round keeps its meaning.** rules/catalog.tests deals all 39,996 landscapes, plays a
  tenth of them and some wild legs and sketches, and compares fingerprints with the first release's. Page
  tests resume a round of each level from the first release's saved text.
- **Reading back tells only what has been watched.** Its figures, the dashed rings and the fit come from
  the logs shown so far, the slider and the sketch, and never from the true air or the true lag.
- Choosing a log and marking a second never change the round, the sketch, the stars or the saves.
- Erasing a column never removes or changes another. A double click, a double tap or a held Enter erases
  just the column that it began on.

These three are checked after every event of every page test:

- The saved moves replay to the round that's in play.
- The sketch never changes under a column that's being dragged. The Erase and Undo buttons drop the drag
  first, and the keys for Undo, Redo and the slider do nothing during one.
- While a flight is playing, no other log can be chosen, and no second marked.

## The other rules

These are only tested too.

### The air and the gliders

- There are four levels with 9,999 landscapes each, and each level allows so many legs. The address names
  the landscape that's showing, so it can be shared.
- The columns lean with the wind. Their lift falls off toward their edges, and fades out under the
  clouds, at 200 m.
- Both gliders are released at 150 m. The scout sinks 2.4 m a second, and the mail glider twice that.
- The mail glider takes the sketched columns from west to east, in whichever order they were sketched,
  and circles up each. If the sketch would have it land on the way, it turns for the goal at that place,
  and leaves out the remaining columns.
- The readings that come through after a landing are like any others, on the chart, on the trail, in the
  mark's text and in the fit. The wait for them adds no second and costs no leg, and the dial, its figure
  and its sound stop at the last second flown.

### The map

- With "Fly", a click flies a straight leg, and a drag from the scout flies the line that's drawn. Two
  quick clicks fly two legs, just as two on Undo undo twice. A swipe on the map never scrolls the page.
- "3D" tilts the land, and the wheel, a pinch or the three buttons zoom.
- The map turns so that east is up whenever it's taller than it's wide. On an upright phone, the map, the
  logs' tabs, the chart and the mark's text fit one screen.
- While the whole flat map is showing, no button covers any of the land, in any window from 320 pixels
  wide. The buttons stand in the sky beside it or below it, and the land gives way if there's too little.
- A peak is the best lift of one pass, and has a dot and a label with its height. The label keeps off a
  chosen miss's trail, unless there's no other room. On a zoomed map, a peak that's out of view has none.
- No trail covers the words Start or Goal, and the glider doesn't cover the heights beside a column that's
  being touched.
- Once the round is over, the map numbers the true columns and letters the sketched ones, as the results
  beside it do.

### Reading back

- The tabs over the chart offer Scout and each launch so far, so a miss can show where the sketch was
  wrong. The chart has the chosen log, with the slider's shift and the present sketch's prediction for
  that glider. Its trail is drawn in full, and the others are thinner and fainter.
- Flying a leg chooses Scout, and launching chooses that launch. Choosing changes neither the tool nor
  the instruments.
- A click on the chart marks the nearest second. Left and Right on the chart, or the two buttons under it,
  step through the log. In 3D and on a finished round's map, a click within 12 pixels of the chosen trail
  marks its nearest second, or the earliest on a tie. On that map, Enter clicks at the crosshair.
- The mark shows on the chart and on the trail. The text under the chart gives its second, counted from 1
  after each release, with its height, its reading and its prediction. Each sketched column's dashed ring
  moves to its height, and a finished round has those rings only while there's a mark.
- A zoomed map pans to the mark, and the zoom buttons close in on it. A long chart scrolls to it between
  its two scales, which stay in view, and keeps it clear of both.
- The mark stays through changes of slider, sketch and tool, and on giving up. It's cleared by its button,
  another log, a new flight, or Escape with nothing held.
- The fit counts the scout's flights and every missed launch together, whichever log is chosen. Every
  second with a reading counts alike, allowing for its own glider's sink.
- "No lift yet" goes by the readings that the slider brings into the log. The advice likewise counts a
  climb that came through after a landing once the slider has brought it in.

### Saving

- Your rounds and your best stars stay in the browser. Doing something in a round means a leg, a launch,
  giving up, or a change to the sketch or the slider, even one that you then take back. Opening,
  reloading and reading back don't count.
- The bare address returns to the landscape that you last had open. Otherwise, only its address leads
  back to a saved round.
- Two tabs on the same landscape share one round, and each takes up what the other has saved.
- The chosen log and the mark aren't saved. A reload, another landscape or another tab's change to this
  round starts with no mark, on Scout, or on the last launch if the round is over and had one.

## Limits

- Stet's pages are experimental, and this one has only been tried in Chromium.
- With the browser's font at 24 pixels, in a window of 961 by 700, the advice and the instruments are cut
  off.
- A tab that missed a save loses its next action.
- A round that's open in a tab can be dropped by the limit of six. That tab goes on showing it, while
  another that opens the landscape starts afresh, and whichever acts first wins.

The next three can't be mended, since any change to the landscapes, their decoys or the legs allowed would
change what links and saved rounds mean. The figures are for every landscape, level by level.

- **An upright sketch sometimes delivers.** The dealer only rules out one through each column's center
  at 100 m. One through its center at some other height, from 80 to 150 m, delivers the mail on at least
  78%, 60%, 47% and 33% of landscapes.
- **The outer strips have no decoys,** so a brown field in the two westmost or eastmost strips is a true
  one. That gives away a column on 0%, 6%, 32% and 26% of landscapes.
- **A diagonal error isn't always forgiven.** A sketch that's 15 m off along one of the diagonals misses
  on 0.03%, 8%, 13% and 17% of landscapes.

## Where the proofs stop

The proofs are about the rules, and not the page. What the page passes to those rules, and what it shows
of their answers, is only tested. So are the gestures, and the fit of a sketch or a lag that's wrong. Page
tests read the figures back, and check chosen pixels of the canvases. The compiler helps, since
package.stet lets just the stars, the map and the results read the true air, keeps plain rounding to
meters out of the views and the pictures, and says which files may edit the sketch.

The proofs take it for granted that dealing a landscape, with its trial flights, comes to an end. The test
that deals every landscape shows that it does. They also can't catch a slip in what the claims share with
the code. That's the tables of sinks and levels, the figures for a glider's speed, its release and a leg's
length, and a few small helpers, such as those that move a column, find its field, find a saved round,
read an earlier release's list of them, and tell whether two boxes overlap.

Nothing checks whether a person can find the columns in the legs allowed, and no test listens to the
gauge's beep.

## The code

    stet prove --thorough             # proves the claims
    stet test --thorough --scripts    # runs the tests, and needs Chromium
    stet release                      # writes the site to site/dist

The rules' tests run as native code, and `stet test --js` runs them as the page's JavaScript. In the code,
a second of flight is called a tick.

| In site/src | What it holds |
|-|-|
| rules/ | The air, flights, the pilot, dealing, the round, its logs and what's saved, in whole numbers, with no vars or views |
| state/ | The page's vars, and what changes them. The player's actions are in actions.stet, and gestures on the map in pointers.stet and hand.stet |
| picture/ | What's drawn on the two canvases. scene.stet has the map's order, and whatever goes over the peaks' labels is in overlays.stet |
| views/ | The markup, with its style sheets |
| playing.tests | The helpers that the page tests share |

It uses Stet's look, icons, dialog, shortcuts, tabs, extra/undo, extra/gestures and extra/zoomable's
buttons. It leaves these parts:

- extra/zoomable's `Zoomable` enlarges a finished picture and pans on a drag. Here a drag draws, and
  the canvas is redrawn at each zoom so that lines and labels keep their size.
- widgets/tabs chooses the log, but not the tool. The tools all act on one map, so they're the look's
  segmented buttons.
- widgets/list_keys steps back from nothing to the last item, which isn't how a step through a log goes.
- extra/data_table isn't needed, since the results are a few sentences and there's no table.
