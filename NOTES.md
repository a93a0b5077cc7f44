# Notes

## Open questions
- **Should the stalk's rim be bolder in a small picture?** Under 625 pixels it's thinner than a pixel, so it's unbroken but pale. Widening it could change the rows of panels that you already have, so I've left it.

## Rules that must always hold
1. Before any damage, every vein leads back to the stalk, and the whole blade is fed.
2. The stalk's load is the exact count of the pixels that it feeds.
3. Green leaves the most remote tissue first.
4. Tissue whose supply is cut by a bite browns ahead of schedule.
5. Dead tissue never revives.
6. It's the same leaf on every date, whichever other dates I ask for.
7. The year ends in a brown lace of veins.
8. On a panel, no leaf crosses the stitching line, or comes nearer than `gap` to another.
9. Every leaf on a panel matches its date's single picture pixel for pixel, and nothing dead revives from neck to hem.
10. A ripple never moves, adds or drops a leaf. With none, or one of 0, every leaf has its row's date.
11. A row's line gives the dates that are really on the cloth.
12. The stalk joins the blade only at the outline's first point.
13. An unbitten leaf's rim is unbroken.
14. No bite heals from neck to hem.

## Other rules
- The calendar is a northern one, from March 1 to the end of February, with no years. It can't be changed.
- Remoteness is 1 × the distance to a working rib, plus 3 × that to a rib or a branch, plus 9 × that to any vein, all measured through uneaten tissue.
- Sap can't go around a bite, since the veins are a tree. Threads that meet in the lace only touch, and a pixel that loses its vein doesn't switch to another. But if a hole comes between a pixel and its working vein, and another way to a working vein is just as short as in spring, the pixel stays fed.
- A bite in autumn shows at once: tissue that it leaves more remote takes that day the color of other tissue as remote. From October 19, that can brown a whole lobe on the bite's own date, though nothing falls at once.
- A bite after September 1 may change the order in which dead tissue falls.
- The stalk's load counts the pixels that are alive and not cut off, so it falls to 0 in autumn.
- Branches are spaced the same at any fineness, so under about 20 few threads join them, and at 8 the winter leaf is a bare herringbone.
- The leaf is full-grown on March 1, and its green deepens until July 1.
- The most remote tissue starts to turn on September 25, dies on October 19 and falls on November 7. Tissue on a rib does so on October 11, November 20 and December 21.
- Remoteness is relative to the unbitten leaf's most remote pixel. Tissue that a bite leaves farther off than that counts as equally remote.
- Tissue that's cut off before autumn yellows without reddening, is brown in 10 to 30 days, and doesn't fall until November or December.
- Tissue that keeps its supply, but loses a large vein nearby, turns sooner in autumn.
- A bite also cuts a pixel off by coming between it and its vein.
- Tissue that's still fed, but that no uneaten tissue joins to a rib, counts as the most remote.
- A bite shows in the picture of its own date. It severs any vein whose center line it reaches, the stalk included, and a vein that it only grazes still feeds its other side. One that misses the leaf does nothing.
- A hole inside the outline has a dark edge that stays in the winter lace, even if it touches no vein.
- A vein is severed a whole piece at a time, so a sliver of tissue on the stalk's side of a hole, up to about 1/300 of the picture, may brown too.
- A piece that's bitten free stays in the picture, and browns.
- The stalk may lie over a lobe, which gets no sap from it there. It's drawn on top, with its own color and rim. Its last two pixels count as part of the first point.
- Veins keep the thickness that they had in spring. They're in the same places at any `--size`.
- Veins go around a slit in the outline, unless it's narrower than about 1/250 of the picture, when they may cross it.
- The blade's pixels are those inside the outline and those that it passes through. An outline that crosses itself is filled by the even-odd rule, so one that's traced twice has nothing inside, and is refused. The stalk's own pixels aren't counted.
- Veins turn and brown with the tissue that they run through, or with the nearest where they overhang the blade. The stalk does so with the freshest tissue, so it's alive while it feeds any.
- A thin rim in the lace's color runs around the blade and the stalk all year, outside any vein that overhangs. It's at least a pixel wide, except around the stalk.
- The same design always gives the same pictures.

### A panel
- Each measure is first rounded to the nearest pixel, and so is the cutting line's millimeter. From there on, a pixel stands at its center, distances are straight lines, and divisions round down.
- The picture is `hem` + 2 × `seam` wide and `length` + 2 × `seam` high, with the stitching line centered in it. A pixel that's exactly on that line is inside it.
- The cloth is all that's inside the stitching line or within `seam` of it, so its corners are round. Its edges aren't blended.
- A leaf is the single picture at a `--size` of `leaf`, w wide and h high. Only its own pixels are laid: those that its unbitten blade, rim, veins or stalk tint at all. It fits if none is outside the stitching line. Colors, bites and dates never change the layout.
- A panel that's shorter than a leaf's picture is refused, as having room for fewer than two rows.
- Of n rows, row r (from 0) has its pictures' tops at `seam` + r × (`length` − h) / (n − 1).
- Along a row, places repeat every w + `gap`. An even row has one with its left edge at (picture width − w) / 2, and an odd row is shifted right by (w + `gap`) / 2.
- An even row's middle leaf is kept if it fits. All others go in pairs about the middle, kept only if both fit.
- Counts of rows are tried from 2 up, stopping before the first that brings pixels of two leaves nearer than `gap`, even if a later one wouldn't. Empty rows are then dropped, and the others don't move.
- The k dates are stops, in the year's order and without repeats. Of the m rows left, row r lies r × (k − 1) / (m − 1) stops along, keeping the fraction. Between two stops, it takes that fraction of the days between them, rounded down.
- `ripple` is a whole number of days from 0 to 30, and 0 by default. Any other value is refused like a bad measure. Without `--panel`, it changes nothing.
- A row's middle leaf, or its middle pair, has the row's date. Going outward, each pair is `ripple` days later than the leaves just inside it. Leaves may pass the last stop, but one that would pass 02-29 stays there.
- A leaf may pass the next row's date so long as no more of it, lace and stalk included, dies, falls or is eaten. It stays at the last such day. Living tissue isn't held back, so a leaf by the seam may be redder than the middle of the row below.
- Any bite that shows in the picture holds a leaf back, even if it only stains it or draws a ring in the winter lace. So does one that's hidden by the design's colors, but would show in the default ones. One that misses doesn't, and nor does one that's lost in an older hole.
- For rules 9 and 14, a leaf is compared with every leaf of every lower row, and not just those straight below it. Tissue that has fallen or been eaten mustn't come back, even brown. The last row is never held back.
- A row's line gives its outermost leaves' date too, if that's later than its middle's. The counts are the middle leaf's.
