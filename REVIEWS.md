# Reviews

## 2027-01-09, at 9cc8eec

Three small bugs, all in the page. I found no wrong flight, reading, fit or verdict, and no panic.

I tried the built page in Chromium, by mouse, finger and keys, in windows from 320 to 1440 pixels wide:

- 137 random rounds on all four levels, against a second working of the rules. The mark's text agreed for
  all 45,931 seconds, and so did the fits, the legs left and the heights to spare.
- About 2,500 random clicks, drags, keys, resizes and reloads, with flights playing.
- Pressing buttons twice, erasing and undoing, odd addresses, two tabs, a frozen tab, Back, full storage
  and a seventh round.
- The longest round, with 22 scribbled legs, which stays quick. The beep, which stops at a landing.

Below, places are meters from the northwest corner. The crossing is First lift 1 with the slider at 4, and
legs to (504, 914), (814, 904) and (1394, 904).

### Bugs

1. **A drag can overwrite another column.** It takes a touch screen and a mouse. On Cross-country 1, sketch
   A from (500, 500) to (700, 500), B from (1100, 500) to (1100, 800), and C from (1700, 900) to
   (1700, 500). With a finger, drag B's top to (1100, 900). While it's down, click "Erase column A" with
   the mouse, and then lift the finger.
   - Right: one B and an unchanged C. README.md says that dragging a column changes no other.
   - Seen: C is gone, and B is there twice, as it was and as it was dragged. That's saved. Undo brings C
     back.
2. **On a phone, a peak's height is left out after a miss, though there's room.** In a window of 390 by 800,
   fly the crossing. Launch on (1000, 950) to (1400, 950), which lands 713 m short, and revise.
   - Right: "131 m" can be read, as in the ticket's case 5. README.md says that a peak's label "is only
     left out if there's no room nearby", and the map is empty on both sides of the peak.
   - Seen: the dot has no label until Scout is chosen. The same goes for launches on (1150, 900) to
     (1450, 880), and on (1300, 900) to (1600, 880).
3. **A peak's height is cut off by the map's top edge.** In a window of 1366 by 650, on Fair breeze 7 with
   the slider at 6, fly legs to (700, 110) and (1200, 110).
   - Right: "91 m" can be read. The help says that the dot comes with its height, and there's room below.
   - Seen: only the label's lower half is on the map, and its digits can't be read. At 1280 by 600, less is.

### For the owner to decide

1. **Should a glider that's still flying show "0 m"?** On First lift 1 with the slider at 4, fly legs to
   (900, 1005), (1600, 1005) and (1600, 400). The scout is 32 cm up. The instruments say 0 m, and the mark
   says "Second 83: 0 m high. No reading.", which looks just like what the last ticket ruled out. Its next
   leg lasts one second, and costs a whole leg.
2. **Should the pilot turn away from a sketched column while it's still flying?** On First lift 1, launch
   on (1300, 900) to (1600, 880). By the sketch it would land at second 32, so there it turns for the goal,
   62 m high, and never circles. The forecast warns of a miss, but the page and "How to play" in README.md
   say that it circles wherever the sketch says. Changing the route would change saved rounds.
3. **Should a round that's open in a tab be safe from the limit of six?** Fly the crossing and leave that
   tab open. In another, move the slider on each of First lift 2 to 7, and then open First lift 1. The
   first tab's three legs vanish without a word.
4. **Should a tab say when it drops an action in catching up?** README.md names this gap. After a save that
   the tab didn't hear of, its next leg was lost with no message. I had to write that save by hand, since
   Chromium caught up by itself both after freezing a tab and after Back.
5. **Should "No lift yet" show when only the slider hides the lift?** It does in the ticket's case 3 with
   the slider at 0, which is where it starts. From 1 to 8, the fit is 0%.

The owner has already accepted the three gaps under "Limits" in README.md, so I didn't measure them again.

## 2027-01-09, a second review, at 4ac33cf

Four more small bugs, all in the page. The code is as it was, so the three above are still open. I saw no
wrong flight, fit or verdict, and no panic.

I read the rules, and tried the released page in Chromium, in places that the first review left:

- What the zoom buttons and the wind's arrow cover, worked out for all 39,996 landscapes in 13 windows.
- Phones on their side, tablets, a dense screen, and the browser's font at 20 and 24 pixels.
- Where a double click's second half lands as the panels change, on three levels and in six windows.
- A whole round by keys alone, keys behind a dialog, and a dialog that opens while a finger is down.
- Blocked storage, reopening old rounds, and leaving a round and trying to get it back.

### Bugs

1. **Just looking at an old round makes a newer one get dropped.** Fly a leg on each of First lift 1 to 6, in
   that order. Open First lift 1, and do nothing. Then fly a leg on First lift 7, and open First lift 2.
   - Right: 9 of 10 legs left. README.md says that "the last six rounds that you've done anything in" stay,
     which are 2 to 7. It calls it proved that a round "is only dropped for six newer such rounds".
   - Seen: 10 of 10 legs. Round 2 is gone for good, and round 1 is kept. A test's title speaks of the round
     "opened longest ago", so this may be meant. If it is, those two sentences are wrong.
2. **On an upright phone, the scout can start hidden under the zoom buttons.** In a window of 390 by 800, open
   Cross-country 14.
   - Right: the scout can be seen, and a line drawn from it flies a leg, as the advice over the map says.
   - Seen: "Zoom in" and "Zoom out" cover all but the glider's tips, and a line drawn from it flies nothing.
     A tap elsewhere still flies. Such a line also fails on Cross-country 20, Fickle wind 14 and Fair
     breeze 209. In that window, the start is under the buttons on 0%, 0.6%, 8% and 9% of landscapes,
     level by level. At 360 by 640, it's 0%, 2%, 13% and 15%.
3. **A double click on Erase erases two columns.** On Cross-country 1, sketch A from (500, 500) to (700, 500),
   B from (1100, 500) to (1100, 800), and C from (1700, 900) to (1700, 500). Double-click "Erase column A".
   - Right: only A goes, just as a double click on "Launch the mail" uses only one launch.
   - Seen: B goes too, and only C is left. A double tap does the same. Two Undos bring them back, but not
     after a reload.
4. **With a large font, the advice and the instruments are cut off.** Set the browser's font size to 24 pixels,
   which is Chromium's "Very large". In a window of 961 by 700, open Cross-country 1.
   - Right: the advice can be read, since it says how to start.
   - Seen: only "leaning with the wind. Click the map, or draw" shows. "22 of 22" shows as "22 of 2" until
     the panel is scrolled sideways. The advice also overflows its bar at 20 pixels, by less.

### For the owner to decide

1. **Should the page offer a way back to a saved round?** Fly a leg on Fair breeze 7, choose First lift and
   "Leave it", and then choose Fair breeze. That deals another landscape, and Back leaves the site. The round
   is still saved, but only its address leads there, and the page lists none.
2. **Should a double click on the map fly two legs?** On First lift 1, one on (1500, 300) leaves 8 of 10 legs
   and 20 m of height, and a leg can't be undone. It's also how two quick clicks are meant to work.
3. **Should the map fill the whole screen of a phone on its side?** At 844 by 340 it can, but for 10 pixels at
   each edge. A swipe to scroll on to the log then flies a leg, even if it's on the sky beside the land.
4. **Should a small phone's map turn as the window's height changes?** North is up at 375 by 553, and east is
   up at 375 by 628. A browser that hides its bars on scrolling could cross that line in the middle of a
   round. I only tried it by resizing.
