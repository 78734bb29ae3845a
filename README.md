# How Much Ash Fell

This web page is for a geologist who has to say how much ash an eruption dropped. You give it contours of the ash's thickness, which you draw round your readings or paste as areas. It works out the volume and the mass, shows every step, and hatches the part of the answer that lies where nobody measured.

It has no server, and keeps your work in the browser. It's written in Stet, whose pages are experimental, and has been tried only in Chromium.

## Getting a volume

You need Stet, and Node 22.15 or later. Run this in the project's folder, and open the address that it prints.

    stet run --watch

1. Choose **Your own**, and press **Paste areas**.
2. Paste these lines. Each is a contour's thickness in cm, and the area inside it in km².

       20, 45
       10, 130
       5, 410
       2, 1200
       1, 2100

3. Press **Use 5 contours**. The headline says, "About 100 million m³ of ash fell. 32% of it lies where nobody measured."
4. Under **Weigh it**, type 900 as the density, and press Enter. The ash weighs 90.4 million tonnes, which is 36.2 million m³ of dense rock.

That volume has three *portions*. The near one, inside the innermost contour, is 13 million m³. The measured one, between the contours, is 68, and the distant one, beyond them, is 19.

The page found them from a *fit*, which follows ln(thickness) against the square root of area (√area). Here that's two straight segments, with a *break* between them at 13.0 km. You can choose one segment, a power law or a Weibull curve instead, and the four fits run from 97.2 to 155 million m³.

Select any number with a dotted line under it to see its sum and light up its sources, which you can follow in turn. Try dragging the break, dropping a contour, or keeping an attempt to compare with the next. You can download the working as text. The other four tabs are eruptions of the invented Mount Orrel, and **Last night** has readings to draw round.

## What's proved, and what's only tested

The proofs go from the contours to the text of the volumes and shares. They take the least-squares arithmetic and the formulas for volume as given, and don't rule out a panic. These are proved:

- **The portions add up to the total,** both exactly and as they're printed, and the shares make 100%. All are rounded as the rules below say. Each portion is what its formula gives, and the segments' stretches have no gap or overlap. The exact mass is the total times your density.
- **Restoring a dropped contour returns exactly the earlier answer,** and the earlier caution.
- **The fit uses each kept contour once, and no other.** It's never a kind that you didn't ask for, except one segment where there are too few areas for two. The break and the limits are where you put them, or are marked as nudged.
- **A fit that doesn't thin gives no volume,** and no share or mass. A fit is refused only for the reasons below. Finding the rates of thinning is only tested, as is that no formula gives a negative volume.
- **A volume has a caution exactly when the rule below says.** Putting the contours in order, telling whether one encloses another, and adding up what the rings can hold are only tested.
- **The power law's limits never change its measured portion,** though they can make another too large. They never change any other fit's volume.
- **The rock density never changes the ash.** Dense rock is rounded as below, adds up, and in whole m³ is never more than the ash.
- **The rule for Start over and going back to an attempt never discards unkept work** unless you say so.
- **Each trial changes just one decision,** and their range runs from the least volume to the greatest. An attempt is worked out from the study that was kept.
- **A paste never gives too many rows,** and passes over at most one line that isn't blank.

Three smaller steps are proved, given what they're handed. Two segments meet at the break, given a check on every call that a line's numbers are finite. The step that picks Weibull's n takes the best score, and the one that places a note on the plot avoids every spot that's marked as taken.

Everything else is only tested. That includes all that the page draws and the download says, the choice of units, the printing of other numbers, the area of a drawn contour, reading what you type, the buttons, Undo and saving. It also includes that each fit and the page's break are the closest ones, that enough areas always get their curve, that a curve's formulas cover the right stretches, and the cautions on the trials' rows.

The tests compare the fits with plain models, and the volumes with published formulas and numerical integration. They key every kind of printed sum into a separate calculator. They also work the page by mouse, touch and keys, with two tabs, full storage and random use.

## The rules

A *study* is one eruption's readings and contours, with your choice of fit, break, limits and densities. Undo, attempts and saving each take in the whole study. A contour is *kept* unless you drop it.

### Drawing

- You draw a contour by clicking its points or by tracing it, and select one to drag its points. Escape abandons a drag or a drawing. A line may not cross or touch itself.
- Without a mouse, Tab until a cross appears on the map, move it with the arrow keys (with Shift for small steps), and press Enter at each point. **Find a reading** selects one by its site.
- A stroke that stays on the map and ends where it began gives an area within 3% of what it encloses. It closes when you lift, and gets as many points as its shape needs. Ends that cross are trimmed, and slips of up to 1.5% of the area are left out.
- A stroke also closes if it passes within 24 px of its start, and any overshoot that stays within 48 px of the line is left out. One that stops a whole mean width to one side of its start is only halfway round, and stays open to be carried on or finished. The mean width is twice the area over the line's length.
- A stroke gets a message and saves nothing if it encloses under 0.001 km², or its mean width is under 5 px. That's a circle 10 px across, or a long ellipse 7 px wide. Zoom in to trace it.
- A press that moves less than 12 px is only a click. So is a stroke that doesn't close the line, and stays within 34 px of its start.
- A very quick stroke is taken to curve between the places that the browser reports, except where it turns by more than 35°.

### Pasting

- A paste is taken whole or not at all, and has to be in cm, km and km². It can bring the contours up to 100, or hold 2,000 readings.
- A number that could be read in two ways is refused, as "1,200" is. So is "1.200" if another number has a decimal comma, and the row "2,5" if any row is split by tabs, semicolons or spaces. The message offers only spellings that are in range and would then be taken, such as 1200 and 1.2000.
- An area is also refused if it's one to three digits, not starting with 0, then a point and exactly three digits, whatever its unit or plus sign. It's taken if some number in the paste has a point and isn't of that form, such as 3.4, 0.125 or 1485.451. This rule doesn't apply to thicknesses or readings.
- A first line with no numbers is a heading. It's skipped if it names every column in order, with no unit or the right one, and otherwise holds back the paste. Capitals and spaces don't matter, and a unit is written as in `Area (km2)`, `Area [km2]`, `Area km2`, `area_km2` or `Area/km2`.

| Paste | Column | Names | Unit |
|-|-|-|-|
| Areas | 1 | Thickness, Isopach thickness, Depth, T | cm |
| | 2 | Area, Isopach area, A | km², km2, km^2, sq km |
| Readings | 1 | Site, Name, Site name, Station | |
| | 2 | East | km |
| | 3 | North | km |
| | 4 | Depth, Ash depth, Thickness | cm |

### The fits

Here x is √area in km. Every fit counts each kept contour once, and its *typical miss* is the root of its mean squared miss in ln(thickness).

- **The segments** follow Pyle (1989), and Fierstein and Nathenson (1992). Of the pairs of lines that meet at the break, two segments are the pair whose squared misses sum least, so each rests on all of the contours.
- **The break** lies from the second-smallest area to the second-largest, and may sit on a contour. Left to the page, it goes where that sum is least, and nearest the vent on a tie. You can drag it, or move it with the arrow keys.
- **The power law** is thickness = C × x^(−m), from the least-squares line of ln(thickness) against ln x. The thickness is level inside its near *limit*, and there's no ash beyond its far one. Left blank, the limits are half the innermost kept contour's √area, and three times the outermost's.
- **The Weibull curve** is thickness = θ × (x/λ)^(n−2) × exp(−(x/λ)^n), from the vent without end. For each n from 0.20 to 2.00, in hundredths, the page takes the least-squares line of ln(thickness) − (n−2) ln x against x^n. It uses the n whose squared misses sum least, and the smallest on a tie.
- A break that's too far in or out, or a limit that cuts into the kept contours, is nudged to the nearest place that works. With fewer than four different areas, two segments are fitted as one. The page says so in each case, and remembers your choice.
- A line that changes by less than a millionth along its length is level. Sums that differ only by rounding are a tie, and a miss under 1e-10 prints as 0. Areas that a fit's own axis can't tell apart count as one.

### Refusals

The page gives no volume, and says why, for the first of these reasons that applies. There's then no share or mass either.

1. There aren't two different areas, or four for the Weibull curve.
2. The fit doesn't thin with distance. That goes by the outer or only segment, by whether the power law's m is above zero, or by whether the Weibull curve's line falls. Even contours that are each thinner than the last can fail this, if you drag the break far out.
3. The kept contours at or beyond the break don't thin when they're fitted by themselves, or Weibull's n is 0.20.
4. A portion is over 100,000 km³, or all three round to 0 m³.

### Cautions

A doubtful volume is still given, with a *caution* under the headline, in the download, and on its trial's or attempt's row.

- A kept contour is doubted if it's no thinner than the one inside it, or else if both were drawn and it doesn't enclose that one. The caution names every doubted contour with that one reason, as the table does.
- If none is doubted, there's a caution when the measured portion is more or less than the rings between neighbouring kept contours can hold, in whole m³. The most is the sum of each ring's area times its inner contour's thickness, and the least uses the outer contour's.
- Nothing else gives a caution. The table counts the readings that contradict a contour, and notes under the plot point out a weak fit, but those are only advice.

### Volume, mass and dense rock

- The portions divide at the innermost and the outermost kept contour, and the near and distant ones are the *extrapolated* share. Readings never enter the sums, so a stray one doesn't count as measuring that ash.
- Each portion is rounded to a whole m³, and the total is their sum. It's printed to three figures. The portions have its unit and decimal places, and are rounded together, so each is out by less than 1 in the last figure. Each share is out by less than a percentage point.
- Dense rock is the volume × the ash density ÷ the rock density. There's none if the ash is denser than the rock, though they may be equal. It's given for the chosen fit's portions and total, and an attempt's row has its total under the mass.
- Its total is the mass ÷ the rock density to the nearest m³, with a half going up, so a tiny deposit can come to 0 m³. Its portions are rounded together, each by less than 1 m³.
- It's printed as the ash is, in the unit that suits its own size, so 0.2 million m³ of rock can come from "0 million m³" of ash. A total that rounds up to a power of ten reads 100.0 or 1,000 million m³ as ash, but 100 million m³ or 1.00 km³ as rock.
- The sums print the portions, the totals and the mass exactly. Other numbers have six figures there, so fewer are left if a sum subtracts two that almost coincide, or raises one to a very large m. A miss is good to about five decimal places.

### Typing a density or a limit

- The ash density is a whole number from 100 to 3,000, and the rock's from 2,000 to 3,300. Either can be typed as 2700, 2,700 or 2700 kg/m³. The rock's is 2,500 until you change it, and in saved work that has none. Their fields show while there's a volume.
- A limit is blank, or a √area from 0.001 to 100,000 km. It's read as a pasted number is, so "2,5" and "300 km" are taken, but "1,200" and "100,000" aren't. Its field shows while the power law is chosen, but it counts in that fit's trial too.
- Anything else gets a message, and changes nothing. A density's message gives its range.

### Trials, attempts and the download

- A *trial* leaves out one kept contour, or uses another fit. The trials' range runs from the least of their volumes to the greatest. It isn't a confidence interval, since each assumes that its fit holds where nobody measured.
- The trials, and the sentence under the headline that gives the range of the fits, show only when the chosen fit has a volume. Whichever is chosen, each fit that has a volume shows its typical miss. Two segments that are fitted as one share a trial and a typical miss with one segment, and the sentence says "one segment in place of two" if you asked for two.
- An *attempt* keeps a study and not its answer, which is worked out afresh with any caution.
- Start over and going back to an attempt ask first, unless the study is already an attempt or the eruption's starting one. You can keep it, discard it, or cancel, as Escape does. Going on is one step of Undo, and loses no attempt.
- A double click on a bin forgets one attempt, and so does Enter twice. To forget the next, click again after a pause, or Tab to its bin.
- The download gives the chosen fit's sums, and then those of each other fit that has a volume, with any caution. After a refusal it has no sums.

### The map and the charts

- The scale bar is true to within 1%, on the screen and on paper. A printed map keeps the label that the bar had on the screen.
- A note on the plot moves up or along its line to keep clear of the dots, their labels and the other notes. If there's no room nearby it goes below the plot, as every note does on a phone.
- The volume chart stops a curve's tail at 25 times the outermost contour's √area. It draws a power law's spike, inside a quarter of the innermost contour's √area, as a level block of the same volume.
- Weibull has a spike when n is under 1, and the chart then goes across by x^n, on which equal areas still hold equal volumes. Its tail stops once 95% is drawn, or sooner, to keep the outermost contour at least a quarter of the way across. The key says when the chart does any of these.

### Undo and saving

- Ctrl or ⌘ with Z undoes a change, and with Shift too redoes it. In a density or a limit, those keys reach only your typing until you press Enter or leave the field.
- Each eruption has its own Undo, and its own half-drawn line. Neither outlasts a reload, and nor do the rows in a paste dialog.
- A change in another tab ends Undo for that eruption alone, and withdraws an open question about leaving its study. An open Edit dialog starts again from the new numbers.
- Work is kept in the browser's local storage, which can lose its last minute if the browser is killed, and is full after about 35 attempts of the largest study.
- After a failed save, a warning stays at the top of the window until one succeeds, and every change tries to save all of your work again. If another tab has saved meanwhile, this one never saves over it, so the warning stays until you reload. Download the working first.
- If the saved work can't be read, the page says so and starts afresh. At your next change, the old text is kept in the browser's storage as "notebooks.unread".

## Known limits

- **No caution doesn't mean that a volume is sound.** Two close inner contours can give a runaway near portion, and nearly level ones a runaway distant portion. Two thicknesses with the same area get no caution either. Check the hatched share and the other fits.
- **The notes under the plot aren't in the headline or the download,** even one that says the near portion may be far too small.
- **An area of "1.200" can be taken as 1.2 km²** with no question, in the Edit dialog or in a paste that has a number such as 0.5.
- **A stroke that runs off the map is flattened along its edge,** with no message, so its area is too small. The map can't be zoomed out, so paste that area instead.
- **A pinch while you're drawing doesn't zoom,** and can add points to the line.
- **Replacing the contours keeps the power law's limits.** They still count in its trial and in the range, even while their fields are hidden.
- **While a line is half drawn, Undo takes back its points first,** before a later Start over, Forget or other change.
- **Undo keeps 200 steps,** and each press of an arrow key is one.
- **If another tab deletes the contour that you're editing,** the Edit dialog can come back on another eruption's contour. Cancel it.
- **With forced colours, the bars of the portions are blank.** Their numbers still show.
- **In a window 1,080 px wide, the attempts table has to be scrolled sideways** to reach its buttons.

## The code

    stet test           # runs the tests, some in Chromium. --scripts also prints the map
    stet prove          # proves the claims
    stet release        # writes the site to site/dist

| In site/src | |
|-|-|
| rules/ | This has the geometry, the fits, the volume, the rounding and the reading of numbers, with their claims. Start at working.stet. The lemmas are in rules/proofs/. |
| explain/ | This has every number's name, value and sum, the wording of refusals and cautions, and the download. |
| samples/ | This has the volcano and its eruptions. |
| state/ | This has what's saved, undone, selected and dragged. |
| map/, charts/, views/ | These draw the page. Page tests work it through views/driver.tests, and read it through views/reader.tests. |

The code uses the page's words. A `Fit` is any of the four, a `FitKind` is your choice among them, and a `Limit` is the power law's. A `Bound` is the least or the most that the rings can hold.

It uses Stet's look, icons, data_table, zoomable, undo, dialog, tabs, toasts, tooltips and shortcuts. It leaves out uploads, since data is pasted and nothing is sent, and menus, since each row has only two actions and both fit in view.
