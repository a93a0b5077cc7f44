# Notes

## Rules that must always hold
1. Before any damage, every vein leads back to the stalk, and the whole blade is fed.
2. The stalk joins the blade only at the outline's first point.
3. The stalk's load is the exact count of the pixels that it feeds, which are those that are alive and not cut off.
4. Green leaves the most remote tissue first.
5. Tissue whose supply is cut by a bite browns ahead of schedule.
6. Nothing dead revives and no bite heals, either through the year or from a panel's neck to its hem.
7. The same design always gives the same leaf on a date, whichever other dates I ask for. On a panel, it matches that date's single picture pixel for pixel.
8. The year ends in a brown lace of veins.
9. An unbitten leaf's rim is unbroken.
10. On a panel, no leaf crosses the stitching line, or comes nearer than `gap` to another.
11. A ripple never moves, adds or drops a leaf. With none, or one of 0, every leaf has its row's date.
12. A row's line gives the dates that are really on the cloth.

## Other rules

### The blade and its veins
- The blade's pixels are those inside the outline and those that it passes through. An outline that crosses itself is filled by the even-odd rule. The stalk's own pixels aren't counted.
- The stalk may lie over a lobe, which gets no sap from it there. It's drawn on top, with its own color and rim. Its last two pixels count as part of the first point.
- Veins keep the thickness that they had in spring. They're in the same places at any `--size`.
- Veins go around a slit in the outline, unless it's narrower than about 1/250 of the picture, when they may cross it.
- Branches are spaced the same at any fineness.
- The rim goes outside any vein that overhangs the blade. Except around the stalk, it's at least a pixel wide, or about four fifths of one where a vein lies on the very edge.

### The year
- The calendar is a northern one, with no years. It can't be changed.
- The leaf is full-grown on March 1, and its green deepens until July 1.
- Remoteness is 1 × the distance to a working rib, plus 3 × that to a rib or a branch, plus 9 × that to any vein, all measured through uneaten tissue. It's relative to the unbitten leaf's most remote pixel. Tissue counts as equally remote if a bite leaves it farther off than that, or still fed but with no uneaten tissue to join it to a rib.
- The most remote tissue starts to turn on September 25, dies on October 19 and falls on November 7. Tissue on a rib does so on October 11, November 20 and December 21.
- Veins turn and brown with the tissue that they run through, or with the nearest where they overhang the blade. The stalk does so with the freshest tissue, so it's alive while it feeds any.

### Bites
- A bite shows in the picture of its own date. One that misses the leaf does nothing.
- A bite severs any vein whose center line it reaches, the stalk included, and a vein that it only grazes still feeds its other side. A vein is severed a whole piece at a time, so a sliver of tissue on the stalk's side of a hole, up to about 1/300 of the picture, may brown too.
- Sap can't go around a bite, since the veins are a tree. Threads that meet in the lace only touch, and a pixel that loses its vein doesn't switch to another. But if a hole comes between a pixel and its working vein, and another way to a working vein is just as short as in spring, the pixel stays fed.
- Tissue that's cut off before autumn yellows without reddening, is brown in 10 to 30 days, and doesn't fall until November or December.
- A piece that's bitten free stays in the picture, and browns.
- Tissue that keeps its supply, but loses a large vein nearby, is more remote, and turns sooner. In autumn that shows at once: it takes that day the color of other tissue as remote. From October 19, a bite can so brown a whole lobe on its own date.
- No tissue falls at once for being left more remote, so a bite after September 1 may change the order in which dead tissue falls.
- A hole inside the outline has a dark edge that stays in the winter lace, even if it touches no vein.

### A panel
- Each measure is first rounded to the nearest pixel, and so is the cutting line's millimeter. From there on, a pixel stands at its center, distances are straight lines, and divisions round down.
- The picture is `hem` + 2 × `seam` wide and `length` + 2 × `seam` high, with the stitching line centered in it. A pixel that's exactly on that line is inside it.
- The cloth is all that's inside the stitching line or within `seam` of it, so its corners are round. Its edges aren't blended.
- A leaf is the single picture at a `--size` of `leaf`, w wide and h high. Only its own pixels are laid: those that its unbitten blade, rim, veins or stalk tint at all. It fits if none is outside the stitching line. Colors, bites and dates never change the layout.
- A panel that's shorter than a leaf's picture is refused, as having room for fewer than two rows.
- Of n rows, row r (from 0) has its pictures' tops at `seam` + r × (`length` − h) / (n − 1).
- Along a row, places repeat every w + `gap`. An even row has one with its left edge at (picture width − w) / 2, and an odd row is shifted right by (w + `gap`) / 2.
- An even row's middle leaf is kept if it fits. All others go in pairs about the middle, kept only if both fit.
- Counts of rows are tried from 2 up, stopping before the first that brings pixels of two leaves nearer than `gap`, even if a later one wouldn't. Empty rows are then dropped, and the others don't move.
- The k dates are stops, in the year's order and without repeats. Of the m rows left, row r lies r × (k − 1) / (m − 1) stops along, keeping the fraction. Between two stops, it takes that fraction of the days between them, rounded down.
- A ripple may take leaves past the last stop.
- A rippled leaf is held back by every leaf of every lower row, and not just those straight below it, so the last row is never held back. It stays at the day before any loss that one of them hasn't had. Tissue that dies, falls or is eaten is a loss, even if it was brown already, but tissue that only turns isn't, so a leaf by the seam may be redder than the middle of the row below. A bite is a loss if it shows in the design's colors or would in the default ones, even as a stain or a ring in the winter lace. One that misses, or is lost in an older hole, isn't.
