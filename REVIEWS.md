# Reviews

## 2027-01-09, at 9cc8eec

Three small bugs, all in the page. I found no wrong flight, reading, fit or verdict, and no panic.

I tried the built page in Chromium, by mouse, finger and keys, in windows from 320 to 1440 pixels wide:

- 137 random rounds on all four levels, against a second working of the rules. The mark's text agreed for
  all 45,931 seconds, and so did the fits, the legs left and the heights to spare.
- About 2,500 random clicks, drags, keys, resizes and reloads, with flights playing.
- Pressing buttons twice, erasing and undoing, odd addresses, two tabs, a frozen tab, Back, full storage
  and a seventh round.
- The longest round, with 22 scribbled legs, which stays quick. The beep, which stops at a landing.

Below, places are meters from the northwest corner. The crossing is First lift 1 with the slider at 4, and
legs to (504, 914), (814, 904) and (1394, 904).

### Bugs

1. **A drag can overwrite another column.** It takes a touch screen and a mouse. On Cross-country 1, sketch
   A from (500, 500) to (700, 500), B from (1100, 500) to (1100, 800), and C from (1700, 900) to
   (1700, 500). With a finger, drag B's top to (1100, 900). While it's down, click "Erase column A" with
   the mouse, and then lift the finger.
   - Right: one B and an unchanged C. README.md says that dragging a column changes no other.
   - Seen: C is gone, and B is there twice, as it was and as it was dragged. That's saved. Undo brings C
     back.
2. **On a phone, a peak's height is left out after a miss, though there's room.** In a window of 390 by 800,
   fly the crossing. Launch on (1000, 950) to (1400, 950), which lands 713 m short, and revise.
   - Right: "131 m" can be read, as in the ticket's case 5. README.md says that a peak's label "is only
     left out if there's no room nearby", and the map is empty on both sides of the peak.
   - Seen: the dot has no label until Scout is chosen. The same goes for launches on (1150, 900) to
     (1450, 880), and on (1300, 900) to (1600, 880).
3. **A peak's height is cut off by the map's top edge.** In a window of 1366 by 650, on Fair breeze 7 with
   the slider at 6, fly legs to (700, 110) and (1200, 110).
   - Right: "91 m" can be read. The help says that the dot comes with its height, and there's room below.
   - Seen: only the label's lower half is on the map, and its digits can't be read. At 1280 by 600, less is.

### For the owner to decide

1. **Should a glider that's still flying show "0 m"?** On First lift 1 with the slider at 4, fly legs to
   (900, 1005), (1600, 1005) and (1600, 400). The scout is 32 cm up. The instruments say 0 m, and the mark
   says "Second 83: 0 m high. No reading.", which looks just like what the last ticket ruled out. Its next
   leg lasts one second, and costs a whole leg.
2. **Should the pilot turn away from a sketched column while it's still flying?** On First lift 1, launch
   on (1300, 900) to (1600, 880). By the sketch it would land at second 32, so there it turns for the goal,
   62 m high, and never circles. The forecast warns of a miss, but the page and "How to play" in README.md
   say that it circles wherever the sketch says. Changing the route would change saved rounds.
3. **Should a round that's open in a tab be safe from the limit of six?** Fly the crossing and leave that
   tab open. In another, move the slider on each of First lift 2 to 7, and then open First lift 1. The
   first tab's three legs vanish without a word.
4. **Should a tab say when it drops an action in catching up?** README.md names this gap. After a save that
   the tab didn't hear of, its next leg was lost with no message. I had to write that save by hand, since
   Chromium caught up by itself both after freezing a tab and after Back.
5. **Should "No lift yet" show when only the slider hides the lift?** It does in the ticket's case 3 with
   the slider at 0, which is where it starts. From 1 to 8, the fit is 0%.

The owner has already accepted the three gaps under "Limits" in README.md, so I didn't measure them again.
