# How Much Ash Fell

A web page that turns ash depths into an eruption's volume, shows every step, and hatches the part of the answer that lies where nobody measured. It has no server, and keeps your work in the browser. It's written in Stet, whose pages are experimental, and has been tried only in Chromium.

    stet run --watch    # serves the page, and needs Node 22.15 or later
    stet test           # runs the tests, most of the page's in Chromium
    stet prove          # proves the claims
    stet release        # writes the site to site/dist

## Using it

Open one of four eruptions of the invented Mount Orrel, or **Your own**, where you can paste readings.

1. **Draw a contour** by clicking or tracing, or **paste areas**. Select a drawn contour to drag its points. The table says which contours the readings contradict, and any can be dropped and restored.
2. Fit **one or two segments** to ln(thickness) against √area. Drag the break, or move it with the arrow keys.
3. Read the volume in its three portions, and give your **density** for the mass.
4. See how far the answer moves when each contour is left out, or the other fit is used.
5. **Keep attempts** to compare them or go back to one, and download the working as text.

**Select any number with a dotted line under it** to see its sum. Its sources light up on the map, the plot and the tables, and each can be followed in turn. Ctrl or ⌘ with Z undoes a change, and Escape abandons a drag or a drawing.

## The rules that it keeps

**The near, measured and distant portions add up to the total.** They're whole cubic metres, and the total is defined as their sum.
- Proved: once they're rounded for printing they add up to the correctly rounded total, their percentages add up to 100, and rounding moves none of them by a whole last digit.
- Only tested: writing those rounded numbers as text.

**Restoring a dropped contour returns exactly the earlier answer.**
- Proved: dropping a contour and then restoring it gives an identical fit, break and volume, and a dropped contour isn't among the points that are handed to the fit.
- Only tested: the buttons, restoring after a reload, and restoring several in another order.

**The fitted thickness is the same on both sides of the break.**
- Proved: wherever the break is, neither line is above the other there.
- Only tested: that the lines are finite, that they're the closest two that meet, that the page's break is the best one, and how they're drawn.

**There's no volume unless the outer segment thins with distance, and the contours at or beyond the break, fitted by themselves, do too.** The page says which failed, and names the segment if both did. With one segment, that's the only line.
- Proved: the calculation refuses for the first reason exactly when the outermost line's thinning rate isn't above zero, and for the second exactly when that rate is but the rate of its own contours isn't.
- Only tested: picking out those contours, finding the two rates, that sound contours do get a volume, and what the page then shows.

Everything else is only tested. The fit is compared with a plain model, and the volumes with the published formulas and with numerical integration. Every kind of sum that the page prints is keyed into a separate calculator, which has to get the printed answer. Page tests read back the figures, the map, the charts and the bars, and try interrupted drags, bad pastes, touch, two tabs and random use.

## Where the brief was silent

- **"Extrapolated" goes by the contours.** It's all the ash inside the innermost kept contour, and all of it beyond the outermost. A stray reading out there doesn't count as measuring it, since readings never enter the sums.
- **The two segments always meet at the break.** Of the pairs of lines that meet there, they have the least sum of squared misses in ln(thickness), with each kept contour counted once. So each line rests on all of the contours. The volumes follow Pyle (1989) and Fierstein and Nathenson (1992).
- **Left to the page, the break goes where that sum is least,** and nearest the vent on a tie. Sums that differ only by rounding are a tie.
- **The break lies from the second-smallest area to the second-largest,** and may sit on a contour. One outside those limits is nudged, and with fewer than four different areas the page fits one segment. It says so, and remembers your choice.
- **The range isn't a confidence interval.** It's the least and the greatest of the trials, all of which assume straight lines.
- **There's also no volume** if a portion is over 100,000 km³, or if all three round to 0 m³. A line that changes by less than a millionth along its length counts as level.
- **A paste is taken whole or not at all.** It has to be in cm, km and km², and a cell such as "1,200" is refused as ambiguous. It can bring the contours up to 100, or hold 2,000 readings.
- **A heading is skipped only if it names every column, in order, with no unit or the right one.** Any other heading holds back the paste, and nothing is converted. A heading is a first line in which no cell is a number. Capitals and spaces don't matter, and a unit is written as in `Area (km2)`, `Area [km2]`, `Area km2`, `area_km2` or `Area/km2`.

  | Paste | Column | Names | Unit |
  |-|-|-|-|
  | Areas | 1 | Thickness, Isopach thickness, Depth, T | cm |
  | | 2 | Area, Isopach area, A | km², km2, km^2, sq km |
  | Readings | 1 | Site, Name, Site name, Station | |
  | | 2 | East | km |
  | | 3 | North | km |
  | | 4 | Depth, Ash depth, Thickness | cm |

- **An attempt is the whole study,** so going back to one also brings back its readings and its density.

## The code

| In site/src | |
|-|-|
| rules/ | The geometry, the fit, the volume and the rounding, with their claims. Start at working.stet. |
| explain/ | The name, the value and the sum of every number. |
| samples/ | The volcano and its eruptions. |
| state/ | What's saved, undone, selected and dragged. |
| map/, charts/, views/ | What's drawn. |

It uses Stet's look, icons, data_table, zoomable, undo, dialog, tabs, toasts, tooltips and shortcuts. It leaves out uploads, since data is pasted and nothing is sent, and menus, since each row has only two actions and both fit in view.
