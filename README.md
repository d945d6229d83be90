# Map the Rising Air

A turn-based puzzle about finding thermals. Invisible columns of air rise from bare fields and lean
with the wind. You look for them in a glider whose climb gauge is a few seconds late, sketch where
they stand, and then send up a heavy mail glider that trusts your sketch completely.

It's a web page written in Stet, with no server. Stet's pages are experimental, and this one has only
been tried in Chromium.

    stet run --watch                  # serves it, and needs Node 22.15 or later
    stet prove --thorough             # proves the claims
    stet test --thorough --scripts    # runs the tests, and needs Chromium
    stet release                      # writes the site to site/dist

## How to play

1. **Fly.** Click the map, or draw a line from the scout. Its trail is blue where the gauge reads sink,
   and yellow to red where it reads climb. Look downwind of the brown fields. Some are decoys.
2. **Undo the lag.** The slider moves each color back along the trail. Height is never late, so the
   lag is right when the log's warm bars sit under the rises in height.
3. **Sketch.** Drag from each column's foot to its top, and adjust it until the violet curve in the log
   hugs the bars.
4. **Launch.** The mail glider circles up each sketched column, from west to east, and makes for the
   goal. There's a star for arriving, one for doing so on the first of three launches, and one for
   arriving with every column within 25 m, averaged over the heights 50, 100 and 150 m.

"3D" tilts the land, and the wheel or a pinch zooms. It can all be played by keyboard, and "How to
play" lists the keys. There are four levels with 9,999 landscapes each, and the address names the one
that's showing, so it can be shared. The last six rounds and your best stars stay in the browser.

## Where the brief left it open

- A tick is a second, and a glider covers 20 m in it. The scout sinks 2.4 m a tick, and the mail glider
  twice that. Both are released at 150 m. Lift fades out under the clouds, at 200 m.
- A leg lasts from 3 to 30 ticks, and each level allows so many. A scout that lands is winched back up
  where it lies, which uses an extra leg if there's one to spare.
- The lag is from 2 to 7 ticks, and only the first level tells it. It runs on from one leg into the
  next. For the first few ticks after a release, the gauge shows still air.
- To trust the sketch is to fix the whole route before the launch. To reach the goal is to be within
  50 m of it and still in the air.

## The rules, and what's proved

These are proved for every input, by claims in site/src/rules:

- **The gauge lags by a fixed whole number of ticks throughout a round.** Each reading is the climb of
  exactly that many ticks before, in every flight of the round, by either glider.
- **Height always follows the true air along the path.** On each tick it changes by the lift at that
  place and height, less the glider's sink, until it meets the ground. A glider only holds its height
  or climbs while it's inside a column.
- **A leg that finds no lift costs height:** the whole of the sink for each of its ticks, or all that
  the glider has left.
- **A landscape is dealt only after a trial flight that knows the columns has reached the goal.** This
  holds because the dealer flies the trial on every deal, and throws away a landscape that fails. So a
  launch on exactly the true columns, listed in their order, always wins.
- **The mail glider trusts the sketch completely.** It flies the route that's worked out from the
  sketch alone, and the true air can only cut that short by bringing it down.
- A round is won if, and only if, a mail glider has reached the goal in the air. It has at most three
  launches, and only gives out its true air once it's over.
- With the right lag, each reading goes back to the tick that it measured, and a true sketch predicts
  it exactly.

The proofs take it for granted that dealing and planning a route come to an end. That's only tested,
though all 39,996 landscapes were dealt in a one-off run. These are only tested too:

- How lift falls off from a column's center, where that center lies between the foot and the top, what
  counts as reaching the goal, and that the pilot's route is a sensible one.
- That a drawn line is flown at a steady speed, and how the winch and the count of legs work.
- The fit, the marking of a sketch, saving, the gestures, and all that the page draws and says. Page
  tests read the figures back, and check chosen pixels of the canvases.

The dealer also checks, on every deal, that each column is needed, that an upright sketch through the
columns' middles fails, and that a sketch 15 m off to the north, south, east or west still arrives.
Nothing is proved of those checks, or of whether a person can find the columns in the legs allowed.
No test listens to the gauge's beep.

## The code

| In site/src | |
|-|-|
| rules/ | The air, flights, the pilot, dealing and the round, in whole numbers, with no vars or views |
| state/ | The page's vars: the round in play, the player's guesses and gestures, the camera, saving |
| picture/ | What's drawn on the two canvases |
| views/ | The markup, each file with its own style sheet |

It uses Stet's look, icons, dialog, shortcuts, extra/undo, extra/gestures and extra/zoomable's buttons.
It leaves these parts:

- extra/zoomable's `Zoomable` enlarges a finished picture and pans on a drag. Here a drag draws, and
  the canvas is redrawn at each zoom so that lines and labels keep their size.
- widgets/tabs switches between panels, but the tools all act on one map, so they're the look's
  segmented buttons.
- extra/data_table, since there's no table. The results are a few sentences.
