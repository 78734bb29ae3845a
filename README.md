# How Much Ash Fell

A web page that turns ash depths into an eruption's volume, shows every step, and hatches the part of the answer that lies where nobody measured. It has no server, and keeps your work in the browser. It's written in Stet, whose pages are experimental, and has been tried only in Chromium.

    stet run --watch    # serves the page, and needs Node 22.15 or later
    stet test           # runs the tests, most of the page's in Chromium. --scripts also prints the map
    stet prove          # proves the claims
    stet release        # writes the site to site/dist

## Using it

Open one of four eruptions of the invented Mount Orrel, or **Your own**, where you can paste readings.

1. **Draw a contour** by clicking or tracing, or **paste areas**. Select a drawn contour to drag its points. The table says which contours the readings contradict, and any can be dropped and restored.
2. Fit **one or two segments**, a **power law** or a **Weibull** curve to ln(thickness) against √area. Drag the break, or move it with the arrow keys. Type the power law's **limits**, or leave them blank. Each fit that has a volume shows its **typical miss**.
3. Read the volume in its three portions, and give your **density** for the mass, and a **rock density** for the volume as dense rock. A doubtful volume has a **caution** under the headline, in the download, and on its trial's or attempt's row.
4. See how far the answer moves when each contour is left out, or another fit is used. A sentence under the headline gives the least and the greatest volume among the fits.
5. **Keep attempts** to compare them or go back to one, and download the working as text.

**Select any number with a dotted line under it** to see its sum. Its sources light up on the map, the plot and the tables, and each can be followed in turn. Ctrl or ⌘ with Z undoes a change, and Escape abandons a drag or a drawing.

To draw without a mouse, Tab until a cross appears on the map, move it with the arrow keys (with Shift for small steps), and press Enter at each point. **Find a reading**, under the map, selects one by its site.

In a density or a limit, the keys for Undo and Redo take back or put back only your typing, until you press Enter or leave the field. After that they do what the buttons do.

## Tracing

A stroke that stays on the map and ends where it began gives an area within 3% of what it encloses. It closes when you lift, and the contour gets as many points as its shape needs.
- **The limit is a mean width of 5 px,** which is twice the area over the length of the line. That's a circle 10 px across, or a long ellipse 7 px wide, so contours 20 px across are well within it. A stroke that's smaller or narrower, or encloses under 0.001 km², gets a message and saves nothing. Zoom in to trace it. A press that moves less than 12 px is only a click.
- A stroke still closes if it passes within 24 px of its start, and any overshoot that stays within 48 px of the line is left out. One that stops a whole mean width to one side of its start is only halfway round. It stays open, to be carried on or finished.
- A very quick stroke is taken to curve between the places that the browser reports, except where it turns by more than 35°.

## The two curves

Here x is √area in km, and each kept contour counts once. Under either curve, the portions divide at the innermost and the outermost kept contour, and the rules for level lines, too large, too small and cautions are the same as for the segments.

**The power law** is thickness = C × x^(−m), from the least-squares line of ln(thickness) against ln x. It needs two different areas, and there's no volume unless m is above zero.
- Inside the near limit the thickness stays at its value there, and beyond the far limit there's no ash.
- A limit is a √area from 0.001 to 100,000 km. Anything else gets a message and changes nothing. Left blank, they're half the innermost kept contour's √area, and three times the outermost's.
- A near limit outside the innermost kept contour is nudged to it, and so is a far limit inside the outermost. The page says so, and remembers what you typed.
- The limits belong to the study, whichever fit is chosen, so Undo, attempts, saving and the power law's trial include them.

**The Weibull curve** is thickness = θ × (x/λ)^(n−2) × exp(−(x/λ)^n), from the vent without end. For each n from 0.20 to 2.00, in hundredths, the page takes the least-squares line of ln(thickness) − (n−2) ln x against x^n. It uses the n whose squared misses sum least, and the smallest on a tie. There's no volume, for the first of these reasons that applies: there aren't four different areas, that line doesn't fall, or n is 0.20.

**A fit's typical miss** is the root of its mean squared miss in ln(thickness).

## Dense rock

A dense-rock volume is the volume × your ash density ÷ the rock density. **Weigh it** and the download give it for each portion and for the total, and an attempt's row gives its total.
- The rock density starts at 2,500 kg/m³, as it does in work that was saved without one. It's a whole number from 2,000 to 3,300, and anything else gets a message and changes nothing. It belongs to the study, so Undo, attempts and saving include it.
- The total is the mass ÷ the rock density, to the nearest m³, with a half going up. It's printed to three figures in the unit that suits its own size, and the portions have its unit and its decimal places.
- There's none without a volume, or if the ash is denser than the rock. Equal densities are fine.

## The rules that it keeps

The proofs go from a study's contours to the text of its volumes and shares. They don't rule out a panic. Under every rule below, these are only tested:
- the least-squares arithmetic, and the formulas for the ash under a line or a curve, which the proofs take as given
- what the page draws and the download says, including which number goes where, and the words of each message
- reading what you type, the buttons and dialogs, Undo, saving, and opening earlier work.

**The near, measured and distant portions add up to the total.** They're whole cubic metres, and the total is defined as their sum.
- Proved: under segments, each portion is what the formula gives for its own stretch and line, to the nearest cubic metre. The stretches run from the vent to the innermost contour, on through the break to the outermost, and then without end, with no gap or overlap.
- Proved: under a curve, each portion is what that curve's formula gives for it, to the nearest cubic metre. That the formula covers the right stretch is only tested.
- Proved: the printed total, read with its unit, is the total rounded to three figures. The printed portions add up to it, and each is out by less than 1 in that third figure.
- Proved: the printed shares make 100%, and the headline's is the near share plus the distant one. Each of the four is out by less than a percentage point.
- Proved: the sums print the portions and the total exactly, and the mass as exactly the total times your density.
- Only tested: the mass in tonnes, and the printing of every other number.

**The rock density never changes the ash, and there's never more dense rock than ash.**
- Proved: two studies that differ only in their rock density have the same portions and mass, or the same refusal.
- Proved: there's a dense-rock volume to print exactly when there's a volume and the ash is no denser than the rock.
- Proved: in whole m³, neither its total nor any portion is more than the ash's. A printed portion can look more, since it may have more decimal places: 0.2 million m³ of rock, from "0 million m³" of ash.
- Proved: its total is the sum of its portions, and is the mass ÷ the rock density to the nearest m³, with a half going up. Each portion is less than 1 m³ from its own volume × the ash density ÷ the rock density.
- Proved: the sums print all four exactly. The printed total, read with its unit, is the total rounded to three figures. The printed portions add up to it, and each is out by less than 1 in that third figure.
- Only tested: which unit is chosen.

**Restoring a dropped contour returns exactly the earlier answer.**
- Proved: any run of drops and restores that leaves the same contours dropped gives an identical fit, break, limits and volume, under every fit.
- Proved: dropping a contour and restoring it gives an identical caution, or again none.

**Start over and going back to an attempt never discard unkept work unless you say so.** You can keep it as an attempt and go on, discard it and go on, or cancel, as Escape does. Either way of going on is one step of Undo.
- Proved: the rule that both use asks first, except when the current study is the same as a kept attempt or the eruption's starting study.
- Proved: unless you discard it, the study that you leave is afterwards a kept attempt or the starting study. No attempt is lost.
- That doesn't prove that an attempt is saved. That the page warns you whenever one isn't is only tested.

**You get the fit that you asked for, of the contours that you kept.**
- Proved: each kept contour is handed to the fit once, at the root of its own area and the log of its own thickness. No other contour is.
- Proved: if you ask for segments, you get them whenever there are two different areas. You get two segments exactly when you ask for two and there are four different areas.
- Proved: you get segments or a curve only if you ask for that kind of fit, and the Weibull curve only with four different areas.
- Proved: the break lies from the second-smallest area to the second-largest. One that you chose is where you put it, to within 1e-10 km, or else at the nearer end of that range and marked as nudged.
- Only tested: the area of a drawn contour and that it follows your stroke, that the lines are the closest ones, that the page's own break is the best, and that enough areas always get their curve.

**The power law's limits never change its measured portion.**
- Proved: if two studies differ only in their limits and both have a volume, they have the same measured portion. A limit can make a portion too large, and then there's no volume at all.
- Proved: under any other fit, the limits change neither the volume nor a refusal.
- Proved: a limit is where you typed it, or at the end contour and marked as nudged, or at its default if it's blank. Every kept contour lies between the two.

**A curve has no volume unless its contours allow one.**
- Proved: the power law is refused for not thinning exactly when m isn't above zero. The Weibull curve is refused if its line doesn't fall, and otherwise if n is 0.20. Past those, either has a volume unless it's too large or too small.
- Proved: given a score for each n, the step that chooses among them picks the best, and the smallest n on a tie.
- Only tested: scoring every n, that the curve then uses the n that was picked, and finding m, C, λ, θ and the typical misses.

**The fitted thickness is the same on both sides of the break.**
- Checked whenever a line is made: its position and slope are finite numbers. That this check never fails is only tested.
- Proved, given that check: wherever the break is, both lines have the same finite height there.

**Under segments, there's no volume unless the outer one thins with distance, and its own contours do too.** Its own contours are the kept ones at or beyond the break, fitted by themselves. With one segment, there's just that line to check.
- Proved: the segment is given as the reason exactly when its thinning rate isn't above zero. Its contours are the reason exactly when the segment's rate is above zero and theirs isn't.
- Proved: their rate is fitted to just those contours.
- Proved: after any refusal, that study has no volume, share or mass to print.
- Only tested: finding the two rates.

**Segments that pass both of those checks have a volume, unless it's too large or too small.** Contours that are each thinner than the last can still fail the first check, as when you drag the break far out and the outer segment tilts up.
- Proved: "too large" means that the formula's answer for a portion isn't a number from 0 to 100,000 km³, and "too small" that all three round to 0 m³. "Too few" means that there aren't two different areas.
- Only tested: that the formula's answer is never negative, even under a line that's nearly level, and that contours which lie on thinning lines get rates above zero.

**A doubtful volume is still given, but with a caution.** A kept contour is doubted if it's no thinner than the one inside it, or doesn't enclose it. If none is doubted, the measured portion is compared with what the rings between neighbouring kept contours can hold, in whole m³. The most is the sum of each ring's area times its inner contour's thickness, and the least uses the outer contour's. Nothing else gives a caution: not readings on the wrong side, nor the notes under the plot, such as that the inner segment doesn't thin.
- Proved: there's a caution exactly when there's a volume, and either a contour is doubted or the measured portion is above that most or below that least. It names every doubted contour and no other, or else says which of the two was passed.
- Proved: if a volume has no caution, each kept contour is thinner than the one before it.
- Only tested: putting the contours in order of area, whether one line encloses another, adding up the most and the least, and that each trial's row gets its caution by this same rule.

**Smaller rules.**
- Proved: there's a trial without each kept contour, and one with each curve that isn't chosen. Each trial's study differs from yours only in the decision that it's named for. Which straight fits get a trial is only tested.
- Proved: the range runs from the least to the greatest of the trials that have a volume. The sentence under the headline is only tested.
- Proved: an attempt is worked out from the study that was kept.
- Proved: a paste never gives more rows than its limit. Every line that isn't blank becomes a row or a mistake, apart from one at most. That the one is a heading, and reading the numbers, are only tested.
- Proved: a note on the plot is never placed over a spot that's marked as taken. That the dots and labels are marked where they're drawn, and that the note fits its place, are only tested.

Everything else is only tested. The segments and Weibull's n are compared with plain models, and the volumes with the published formulas and with numerical integration. Every kind of sum that the page prints is keyed into a separate calculator, which has to get the printed answer. That's on sample studies, and for the volumes, on lines and curves from nearly level to very steep, and on power laws whose m is all but 2, where the page prints other forms of the formula. A sum's numbers have six figures, so fewer are left when it subtracts the areas or √areas of two contours that almost coincide, or raises one to a very large m. A miss is the difference of two logs, so it's good to about five decimal places. Page tests read back the figures, the map, the charts and the bars, and try interrupted drags, bad pastes, touch, keys alone, two tabs, full storage and random use. Strokes of five shapes, steady and shaky, are compared with the area that they enclose, and a script measures the scale bar on printed sheets.

## Where the brief was silent

- **"Extrapolated" goes by the contours.** It's all the ash inside the innermost kept contour, and all of it beyond the outermost. A stray reading out there doesn't count as measuring it, since readings never enter the sums.
- **The two segments always meet at the break.** Of the pairs of lines that meet there, they have the least sum of squared misses in ln(thickness), with each kept contour counted once. So each line rests on all of the contours. The volumes follow Pyle (1989) and Fierstein and Nathenson (1992).
- **Left to the page, the break goes where that sum is least,** and nearest the vent on a tie. Sums that differ only by rounding are a tie.
- **The break lies from the second-smallest area to the second-largest,** and may sit on a contour. One outside those limits is nudged, and with fewer than four different areas the page fits one segment. It says so, and remembers your choice. Areas so close that their roots are the same float count as one.
- **The range isn't a confidence interval.** It's the least and the greatest of the trials that have a volume, each of which assumes that its fit holds where nobody measured.
- **The trials show only when the chosen fit has a volume,** as before the curves came, since a refusal leaves no volume anywhere on the page. The other fits' typical misses still show, under the plot.
- **With fewer than four areas, two segments are one.** There's then one trial and one typical miss for the two of them, and the sentence under the headline says "one segment in place of two" if you asked for two.
- **A curve's line is level, and two n tie, by the same margins as for segments.** Areas so close that the curve's own axis can't tell them apart count as one. A miss under 1e-10 is rounding, and prints as 0.
- **A limit is read as a pasted number is.** "2,5" and "300 km" are taken, and "1,200" and "100,000" get a message that offers other spellings. Its fields show while the power law is chosen.
- **The volume chart can't show all of a curve.** Where the power law has a spike at the vent, the ash inside a quarter of the innermost contour's √area is drawn as a level block of the same volume. A tail stops at 25 times the outermost contour's √area. The chart's key says when it does either.
- **Weibull's spike is spread out, and not levelled.** It has one when n is under 1, and the chart's scale then goes by x^n, on which the ash has a top and equal areas still hold equal volumes. The tail is left off once 95% of it is drawn, or sooner, to keep the outermost contour at least a quarter of the way across. The key says both.
- **The dense-rock portions are rounded together,** so that they add up to their total. So one may be rounded down where by itself it would go up, or the other way. A deposit of a few m³ can come to 0 m³ of rock.
- **A dense-rock total keeps to three figures even when it rounds up to a power of ten,** as 100 million m³ or 1.00 km³. The volume of ash is printed as it always was, and there reads 100.0 or 1,000 million m³.
- **Either density can be typed as 2700, 2,700 or 2700 kg/m³.** The ash's is a whole number from 100 to 3,000. A blank, a decimal point or anything else gets a message with the range, and changes nothing. Their fields show only while there's a volume.
- **Only the chosen fit is given as dense rock.** The trials and the download's other fits aren't. On an attempt's row, it's under the mass.
- **The download gives the chosen fit's sums, and then those of each other fit that has a volume,** with any caution. After a refusal it has no sums.
- **A contour has one trouble at a time.** If it's no thinner and also doesn't enclose the one inside, the table and the caution give the first. Enclosing is checked only when both were drawn.
- **There's also no volume** if a portion is over 100,000 km³, or if all three round to 0 m³. A line that changes by less than a millionth along its length counts as level.
- **A paste is taken whole or not at all.** It has to be in cm, km and km², and a cell such as "1,200" is refused as ambiguous. So is "1.200" if another number has a decimal comma, and a row such as "2,5" if any row is split by tabs, semicolons or spaces. It can bring the contours up to 100, or hold 2,000 readings.
- **A pasted area is ambiguous if it's one to three digits, not starting with 0, then a point and exactly three digits,** as "1.200" is. It holds back the paste, unless some number in that paste has a point and isn't of that form, such as 3.4, 0.125 or 1485.451. A unit or a plus sign makes no difference. The rule doesn't apply to thicknesses or readings.
- **A message offers only spellings that are then taken in that cell,** such as 1200 and 1.2000. One that would be out of range isn't offered.
- **A heading is skipped only if it names every column, in order, with no unit or the right one.** Any other heading holds back the paste, and nothing is converted. A heading is a first line in which no cell is a number. Capitals and spaces don't matter, and a unit is written as in `Area (km2)`, `Area [km2]`, `Area km2`, `area_km2` or `Area/km2`.

  | Paste | Column | Names | Unit |
  |-|-|-|-|
  | Areas | 1 | Thickness, Isopach thickness, Depth, T | cm |
  | | 2 | Area, Isopach area, A | km², km2, km^2, sq km |
  | Readings | 1 | Site, Name, Site name, Station | |
  | | 2 | East | km |
  | | 3 | North | km |
  | | 4 | Depth, Ash depth, Thickness | cm |

- **Each eruption has its own Undo, and its own half-drawn line.** A change in another tab ends Undo for that eruption alone, and withdraws an open question about leaving its study. An open Edit dialog starts again from the new numbers.
- **Work is kept in the browser's local storage,** which can lose its last minute if the browser is killed, and is full after about 35 attempts of the largest study. Undo, a half-drawn line and the rows in a paste dialog don't outlast a reload.
- **From a failed save onward, a warning stays at the top of the window.** You can go on working, and every change tries to save all of your work again. The warning goes when one succeeds. If another tab has saved meanwhile, this one never saves over it, so the warning stays until you reload. Download the working first.
- **If the saved work can't be read,** the page says so and starts afresh. At your next change, the old text is kept in the browser's storage as "notebooks.unread".
- **The scale bar is true to within 1%,** on the screen and on paper. A printed map keeps the label that the bar had on the screen.
- **A note on the plot moves up or along its line** to keep clear of the dots, their labels and the other notes. If there's no room nearby it goes below the plot, as every note does on a phone.
- **A drawn line may not cross or touch itself.** In a traced one, slips of the hand that come to no more than 1.5% of its area are left out, and ends that cross are trimmed.
- **A double click on a bin forgets one attempt, and so does Enter twice.** To forget the next, click again after a pause, or Tab to its bin.
- **An attempt is the whole study,** so going back to one also brings back its readings and both of its densities. Its answer isn't saved, so an old attempt is worked out again, and gets any caution, by today's rules.

## Known limits

- **No caution doesn't mean that a volume is sound.** Two close inner contours can give a runaway near portion, and nearly level ones a runaway distant portion. Two thicknesses with the same area get no caution either. Check the hatched share and the other fits.
- **The notes under the plot aren't in the headline or the download,** even one that says the near portion may be far too small.
- **An area of "1.200" can be taken as 1.2 km²** with no question, in the Edit dialog or in a paste that has a number such as 0.5.
- **A stroke that runs off the map is flattened along its edge,** with no message, so its area is too small. The map can't be zoomed out, so paste that area instead.
- **A pinch while you're drawing doesn't zoom,** and can add points to the line.
- **Replacing the contours keeps the power law's limits.** They still count in its trial and in the range, even while their fields are hidden.
- **While a line is half drawn, Undo takes back its points first,** before a later Start over, Forget or other change.
- **Undo keeps 200 steps,** and each press of an arrow key is one.
- **If another tab deletes the contour that you're editing,** the Edit dialog can come back on another eruption's contour. Cancel it.
- **With forced colours, the bars of the portions are blank.** Their numbers still show.

## The code

| In site/src | |
|-|-|
| rules/ | The geometry, tracing, the fits, the volume and the rounding, with their claims. Start at working.stet. The lemmas are in rules/proofs/. |
| explain/ | The name, the value and the sum of every number. |
| samples/ | The volcano and its eruptions. |
| state/ | What's saved, undone, selected and dragged. |
| map/, charts/, views/ | What's drawn. |

It uses Stet's look, icons, data_table, zoomable, undo, dialog, tabs, toasts, tooltips and shortcuts. It leaves out uploads, since data is pasted and nothing is sent, and menus, since each row has only two actions and both fit in view.
