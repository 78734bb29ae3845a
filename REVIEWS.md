# Reviews

## 2027-01-08, at 1248da8

I drove the built page in Chromium, by mouse, keys and touch.

**No wrong volume or mass turned up.** I pasted 70 random studies, and compared each under all four fits with a separate model. The refusals, portions and dense-rock totals agreed, the printed portions added up, and some 35,000 sums from their downloads gave their printed answers when keyed in again. I also tried odd densities and edits, a German browser, an unfinished entry followed by a click or a tap elsewhere, two tabs (one frozen, or brought back by Back), a phone's width, and saved work that was cut short or had no rock density. With 100 contours and 2,000 readings, a change took about a second or less, even with 40 attempts.

### Bugs, worst first

**1. Tracing a narrow contour can lose half of it.**
- Input: in Your own, in a window 1,300 px wide, press Draw a contour and type 5. In one stroke, trace an ellipse round the vent that's 200 px long and 22 px wide (19 km by 2.1 km). Start at the middle of a long side, and go all the way round.
- Right: about 31.3 km², which is what the stroke encloses. The page says to trace round and "end where you began", and the same stroke started at a tip gives 31.8 km².
- Seen: the contour finishes by itself halfway round, as the pointer passes along the opposite side. The rest of the stroke is ignored, and it's saved as **12.0 km²**, with no message. The map does show the shortened line. An ellipse of 400 by 20 px gave 28.6 km² for 57.0.

**2. Ctrl+Z after entering a density puts the old number back in the field, but leaves the new one in the answer.**
- Input: in Out to sea, type a rock density of 2700, press Enter, and then Ctrl+Z.
- Right: 2,500 and 72.1 million m³. README.md says that Ctrl+Z undoes a change, and the ticket's case 2 gives those figures for one Undo. At the least, the field and the answer should agree.
- Seen: the field reads **2500**, and the dense rock below it is still **66.7 million m³**, with no message. A reload then brings back 2700, and so does the Undo button. Pressing Tab instead gives 72.1.
- The ash density does the same. After 1200, Enter and Ctrl+Z, the page reads 225 million m³ × **800** = **270 million tonnes**, where 180 is right.

**3. An Edit dialog comes back by itself, on another eruption's contour.**
- Input: open the April eruption in two tabs. In the first, press Edit on the 5 cm contour. In the second, delete that contour, which closes the first tab's dialog. Then in the first, open Phoned in.
- Right: Phoned in, with no dialog, since she hasn't asked to edit anything there.
- Seen: an Edit dialog opens for Phoned in's **3 cm** contour. Typing 5.5 and Enter changes that contour. Opening Out to sea instead gives a dialog with the very title that she had before, "The 5 cm contour".

### For the owner to decide

- **Should full storage go on warning her?** README.md names the limit, which I met at the 37th attempt of the largest study. The page says "Your changes couldn't be saved on this device." But once that's dismissed, later changes bring no warning. With the storage filled by hand, the button says "Kept as attempt 2", and Start over's "Keep and go on" seems to work. After a reload, all of those attempts were gone.
- **Should the download carry the notes under the plot?** Paste 100, 4; 99, 16; 95, 36; 60, 64; 20, 81; 5, 100, and move the break as far in as it goes. Under the plot it says that the inner segment doesn't thin, "so the near portion may be far too small". The headline and the download give 65.0 million m³ with no caution. Likewise 10, 100; 9.99, 400 gives 20,000 km³ with no caution in the headline.
- **Should two thicknesses with the same area get a caution?** 10, 100; 5, 100; 1, 400 gives 26.1 million m³ with none, though a repeated area is a likely slip.
- **Should an area of "1.200" be questioned more often?** As README.md says, one thickness such as 0.5 lets a paste take it as 1.2 km². In an English browser the Edit dialog takes it so too. Both times a contour was then doubted, but nothing pointed to the area.
- **Is tracing fine enough on a phone?** At 390 px and without zooming, a finger that followed Out to sea's 10 cm contour exactly got from 96 to 116 km² for its 124, depending on where it began. On a desktop the same stroke got from 120 to 123.
- **Should Weibull's chart be mended when n is 1 or a little more?** With 100, 4; 49, 16; 19.5, 100; 9.4, 400, n is 1.00, and the contours are huddled in the first 4% of the chart. README.md counts a spike only when n is under 1.
- **May a portion of dense rock be printed as more than its ash?** With 100, 0.5; 20, 200; 4, 900; 1, 2000 and one segment, the near portion is "0 million m³" of ash and "0.2 million m³" of dense rock. Both follow the rules for rounding.
- **Should she be told that unreadable work is kept?** When the saved text is cut short, the page starts afresh and says that her next change will take its place. The old text is in fact kept in the browser, as "notebooks.unread", but neither the page nor README.md says so.

## 2027-01-08, at b6bd29b

A second look at the same code, in Chromium, where the review above didn't go. Its bugs are still there to mend, and I didn't try them again.

**No panic or unreadable save turned up.** I pasted some 570 random studies, many at the limits of thickness and area, and tried each under all four fits. I checked that no broken number was printed, and that the volume chart's areas matched its shares. They did, except for absurd contours, such as areas within 1% of each other or from 0.18 to 30 million km². I didn't work out the volumes again. Some 5,000 random clicks, keys, strokes and reloads, across two tabs, brought no error, and no reload changed an answer. I also tried double clicks, printing, high contrast, drawing while zoomed, mistyped thicknesses, the Edit dialog in five locales, and a paste of 50,000 lines, which was refused in under two seconds. With 100 contours and 2,000 readings, selecting, zooming and downloading each took under half a second.

### Bugs, worst first

**1. A printed map has a false scale bar.**
- Input: open the April eruption, and print it on A4. I printed to a PDF.
- Right: the bar is as long as its label says. The map is 84 km wide, on paper as on the screen.
- Seen: from a window 1,300 px wide, the bar marked **5 km** spans **6.1 km** of the map. From a phone's 390 px, the bar marked **20 km** spans **10.4 km**. So an area that a colleague measures from the paper comes out a third too small, or 3.7 times too large. The tables' numbers are right.

**2. A double click on Forget this forgets two attempts.**
- Input: in the April eruption, keep an attempt with one segment, one with two, and one with the power law. Scroll to 100 px or more above the foot of the page, and double-click attempt 1's bin.
- Right: attempts 2 and 3 remain, since she pointed only at attempt 1.
- Seen: attempt 2 moves up under the pointer, and is **forgotten too**. Each gets its message, but one Undo brings back only attempt 2, and a reload ends Undo. Pressing Enter twice on the bin does the same. At the very foot of the page, a double click forgot just one.

**3. While a line is half drawn, Undo doesn't undo her last change.**
- Input: in the April eruption, drop the 2 cm contour, for 144 million m³. Press Draw a contour, type 7 and click three points. Then press Start over, Discard and go on, and Undo.
- Right: 144 million m³, with her three points. README.md says that either way of going on is one step of Undo.
- Seen: it's still **152 million m³**, and a point has gone from her line. The study comes back only at the fourth Undo, when the whole line has gone. Likewise, after "Attempt 1 is forgotten. Undo brings it back", one Undo doesn't bring it back.

### For the owner to decide

- **Should a runaway near portion get a caution?** Paste 50, 100; 20, 110; 10, 300; 5, 700; 1, 2500, and touch nothing else. The page's own break gives **40,400 km³**, from ash 71,000 km deep at the vent, where another fit gives 168 million m³. The headline and the download give that range and say that 100% is extrapolated, but have no caution. README.md's rule allows this, since it looks only at the contours and the measured portion.
- **Should she be able to draw beyond the map's edge?** It can't be zoomed out, and in Your own it ends just past her readings. I pasted six readings, none under 3 cm, and traced a 1 cm contour that ran off the top and the bottom. It was flattened along both edges, and saved as 397 km² for the stroke's 449, with no message and "Agrees with the readings".
- **Should replacing the contours clear the power law's limits, as it clears the break?** Type a near limit of 0.01, choose two segments, and replace the contours with 100, 4; 25, 16; 4, 100; 1, 400. The headline says that the fits run up to 73.6 million m³, where blank limits give 36.8. The old limit's field isn't showing.
- **Should a run of arrow keys be one step of Undo?** Undo keeps 200 steps, which README.md doesn't say, and each press is one. After 201 presses on the break, an attempt that she'd just forgotten couldn't be brought back.
- **Should a pinch zoom the map while she's drawing?** On a phone it doesn't, and it added three points to her line.
- **Should the bars show in high contrast?** With forced colours, the headline's bar and the margin's are blank, hatching and all. Their numbers still show.
