# Reviews

## 2027-01-08, at 1248da8

I drove the built page in Chromium, by mouse, keys and touch.

**No wrong volume or mass turned up.** I pasted 70 random studies, and compared each under all four fits with a separate model. The refusals, portions and dense-rock totals agreed, the printed portions added up, and some 35,000 sums from their downloads gave their printed answers when keyed in again. I also tried odd densities and edits, a German browser, an unfinished entry followed by a click or a tap elsewhere, two tabs (one frozen, or brought back by Back), a phone's width, and saved work that was cut short or had no rock density. With 100 contours and 2,000 readings, a change took about a second or less, even with 40 attempts.

### Bugs, worst first

**1. Tracing a narrow contour can lose half of it.**
- Input: in Your own, in a window 1,300 px wide, press Draw a contour and type 5. In one stroke, trace an ellipse round the vent that's 200 px long and 22 px wide (19 km by 2.1 km). Start at the middle of a long side, and go all the way round.
- Right: about 31.3 km², which is what the stroke encloses. The page says to trace round and "end where you began", and the same stroke started at a tip gives 31.8 km².
- Seen: the contour finishes by itself halfway round, as the pointer passes along the opposite side. The rest of the stroke is ignored, and it's saved as **12.0 km²**, with no message. The map does show the shortened line. An ellipse of 400 by 20 px gave 28.6 km² for 57.0.

**2. Ctrl+Z after entering a density puts the old number back in the field, but leaves the new one in the answer.**
- Input: in Out to sea, type a rock density of 2700, press Enter, and then Ctrl+Z.
- Right: 2,500 and 72.1 million m³. README.md says that Ctrl+Z undoes a change, and the ticket's case 2 gives those figures for one Undo. At the least, the field and the answer should agree.
- Seen: the field reads **2500**, and the dense rock below it is still **66.7 million m³**, with no message. A reload then brings back 2700, and so does the Undo button. Pressing Tab instead gives 72.1.
- The ash density does the same. After 1200, Enter and Ctrl+Z, the page reads 225 million m³ × **800** = **270 million tonnes**, where 180 is right.

**3. An Edit dialog comes back by itself, on another eruption's contour.**
- Input: open the April eruption in two tabs. In the first, press Edit on the 5 cm contour. In the second, delete that contour, which closes the first tab's dialog. Then in the first, open Phoned in.
- Right: Phoned in, with no dialog, since she hasn't asked to edit anything there.
- Seen: an Edit dialog opens for Phoned in's **3 cm** contour. Typing 5.5 and Enter changes that contour. Opening Out to sea instead gives a dialog with the very title that she had before, "The 5 cm contour".

### For the owner to decide

- **Should full storage go on warning her?** README.md names the limit, which I met at the 37th attempt of the largest study. The page says "Your changes couldn't be saved on this device." But once that's dismissed, later changes bring no warning. With the storage filled by hand, the button says "Kept as attempt 2", and Start over's "Keep and go on" seems to work. After a reload, all of those attempts were gone.
- **Should the download carry the notes under the plot?** Paste 100, 4; 99, 16; 95, 36; 60, 64; 20, 81; 5, 100, and move the break as far in as it goes. Under the plot it says that the inner segment doesn't thin, "so the near portion may be far too small". The headline and the download give 65.0 million m³ with no caution. Likewise 10, 100; 9.99, 400 gives 20,000 km³ with no caution in the headline.
- **Should two thicknesses with the same area get a caution?** 10, 100; 5, 100; 1, 400 gives 26.1 million m³ with none, though a repeated area is a likely slip.
- **Should an area of "1.200" be questioned more often?** As README.md says, one thickness such as 0.5 lets a paste take it as 1.2 km². In an English browser the Edit dialog takes it so too. Both times a contour was then doubted, but nothing pointed to the area.
- **Is tracing fine enough on a phone?** At 390 px and without zooming, a finger that followed Out to sea's 10 cm contour exactly got from 96 to 116 km² for its 124, depending on where it began. On a desktop the same stroke got from 120 to 123.
- **Should Weibull's chart be mended when n is 1 or a little more?** With 100, 4; 49, 16; 19.5, 100; 9.4, 400, n is 1.00, and the contours are huddled in the first 4% of the chart. README.md counts a spike only when n is under 1.
- **May a portion of dense rock be printed as more than its ash?** With 100, 0.5; 20, 200; 4, 900; 1, 2000 and one segment, the near portion is "0 million m³" of ash and "0.2 million m³" of dense rock. Both follow the rules for rounding.
- **Should she be told that unreadable work is kept?** When the saved text is cut short, the page starts afresh and says that her next change will take its place. The old text is in fact kept in the browser, as "notebooks.unread", but neither the page nor README.md says so.
