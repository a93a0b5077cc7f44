# One Leaf, Four Seasons

Grows the veins of a leaf inside your outline, and saves a PPM picture of that leaf at each date you ask for. It goes from spring green through gold and red to a brown lace of veins. The green leaves the tissue farthest from a working vein first, and whatever an insect's bite cuts off browns early. It can also lay out a whole cloak panel, with spring at the neck and lace at the hem.

## Running it

    stet build
    tmp/main designs/maple.json --out tmp/maple
    tmp/main designs/oak.json 04-01 10-08 01-15 --size 4000 --out tmp/oak
    tmp/main designs/maple.json --panel --out tmp/cloak

Dates are `MM-DD`, in a year that starts on March 1. With none, you get eight that span the year. Each is saved as `MM-DD.ppm`, replacing any file of that name, and gets a line like this:

    11-05.ppm: the stalk feeds 484202 of 972482 pixels (0 green, 484202 turning, 471119 brown, 17161 gone)

`--size` is the picture's longer side, from 64 to 16384 pixels. At the default of 1600, the maple's year takes about a second. At the largest, one picture takes about a minute and 11 GB of memory. A thin rim in the lace's color runs around the blade and the stalk all year. Under 625 pixels, the stalk's rim is thinner than a pixel, so it's unbroken but pale. The exit code is 2 for a wrong design or command line, and 3 if a picture couldn't be saved. If the lines can't be printed, it's 101, or a closed pipe stops the command.

Each day that has bites adds to the time: a hundred such days add 8 to 15 seconds to the maple's year. They cost more in a fine lace. At a `fineness` of 400, the maple takes about 5 seconds to grow. Each bite then adds about 0.01 seconds, and each day that has any adds up to 0.1 at `--size 200`, or 0.3 at the default size. So a thumbnail with 300 bites takes about 12 seconds if they're spread over 120 days, and 7 if they're all on one.

## A design

```json
{
  "outline": "M50 80 C10 120 -20 50 50 0 C120 50 90 120 50 80 Z",
  "colors": {"red": "crimson", "background": "#ffffff"},
  "bites": [{"date": "06-10", "x": 50, "y": 30, "radius": 4}],
  "fineness": 60
}
```

| Field | What it is |
|-|-|
| `outline` | One shape as SVG path data (a path's `d`), in any units, with y going down. Arcs (`A`) aren't read. The stalk joins at its first point. It's refused if it encloses no area, as when it's traced twice. The limit is about a millionth of the square on its longer side. This is the only field that's required. |
| `colors` | Any of `spring`, `summer`, `gold`, `red`, `brown` (dead tissue), `vein` (living veins), `lace` (dead veins) and `background`, as opaque CSS colors. |
| `bites` | Ragged holes, in the outline's units, each made on its date. |
| `fineness` | About how many holes of the lace fit along the picture, from 8 to 400. It's 80 by default. Lower it for coarse cloth, though under about 20 little is left but the ribs and their branches. |
| `panel` | The measures of a cloak panel, for `--panel`. A bad or missing measure is refused even without it. |

## A cloak panel

```json
"panel": {"length": 1300, "neck": 150, "hem": 750, "leaf": 100, "seam": 15, "gap": 5, "dpi": 150}
```

| Measure | What it is |
|-|-|
| `length`, `neck`, `hem` | The stitching line: a trapezoid's height, and its widths on top and below. `neck` is at most `hem`. |
| `leaf` | The longer side of one leaf's picture. |
| `seam` | How far the cloth goes beyond the stitching line, 15 by default. Its outermost millimeter is a cutting line in the lace color, and beyond that the picture is white. |
| `gap` | The least distance between two leaves, 5 by default. |
| `dpi` | Pixels to the inch, from 25 to 600, and 150 by default. A PPM doesn't record it, so print at this setting to get the true size. |
| `ripple` | How many days later each pair of a row's leaves is than the leaves just inside it, from 0 to 30, and 0 by default. |

All but `dpi` and `ripple` are whole millimeters from 1 to 5000.

With `--panel`, only `panel.ppm` is saved. Staggered rows of leaves are added until one more would bring two leaves nearer than `gap`. The dates you ask for, or the usual eight, are evenly spaced stops from the first row to the last, and rows between them get the days between. Each row gets a line, with the counts for its middle leaf:

    panel.ppm: 4607 x 7855 pixels at 150 dpi
    row 1, 03-20, 1 across: the stalk feeds 133585 of 133585 pixels (133585 green, 0 turning, 0 brown, 0 gone)

With a `ripple`, a row's middle leaf or pair keeps the row's date, and the others are later toward the seams, up to 02-29. Nothing dead may revive from neck to hem, and no bite may heal, so a leaf only passes the date of the row below for as long as no more of it, lace and stalk included, dies, falls or is eaten. Any bite that shows in the picture holds it back. From mid-October to midwinter, that usually stops it at the next row's date. A row whose outermost leaves are later than its middle gives both dates, as they're drawn:

    row 3, 10-05 to 10-08, 3 across: the stalk feeds 11370 of 11370 pixels (2766 green, 8604 turning, 0 brown, 0 gone)

It exits with 2 and saves nothing if there's no `panel`, any `--size`, a `leaf` outside 64 to 16384 pixels, a picture over 20000 pixels either way, or room for fewer than two rows.

The maple's panel takes under a second. The largest is a file of 1.2 GB, which takes a few seconds and that much memory, or about 25 seconds and 5 GB with leaves half its length. A ripple has more dates to paint, which can double the time, or take it to about a minute with leaves a third of that length.

## What's proved

The proofs are about what the program works out. Painting the pictures and printing the lines are only tested.

**Any leaf, with any bites, on any date.** Tissue is *cut off* when a bite severs its vein or comes between the two, and it's more *remote* the farther it is from working veins. The geometry is only tested: where the veins run, that the stalk ends at the outline's first point, each pixel's vein and its remoteness, and what a hole covers or comes between.

- Every vein leads back to the stalk, and a vein works exactly when nothing on that way is severed.
- Every pixel gets its sap through the end of the stalk, so a bite that severs that leaves none fed. That no vein sprouts from partway down the stalk is checked on every run.
- Every pixel of a new leaf is fed. The load of the stalk, and of every other vein, is the exact count of the pixels that draw through it and are alive and not cut off. No pixel is counted twice.
- A date's leaf has taken every bite up to that date, and no later one. A pixel is eaten exactly when it's in one of their holes. No pixel that's eaten, or beyond a severed vein, is fed.
- Taking a day's bites tries only those bites on the veins, and no earlier ones. How long that takes is only tested.
- No pixel ever goes back a stage (green, turning, brown, gone), so dead tissue never revives. The veins never move, and no pixel changes its vein.
- Living tissue beyond a severed vein is dead within 30 days of the bite. It dies at least a day sooner than in an unbitten leaf, unless it was due to die the next day.
- The same goes for tissue that a hole parts from its vein, counting from the latest bite. If it's cut off on a date that you ask for, it's dead 30 days later, whatever bites follow.
- When a pixel that isn't cut off has turned, so has every more remote one, and the same goes for dying. Of two that aren't cut off, the more remote also falls no later, unless the leaf has taken a bite after September 1.
- Tissue that isn't cut off or eaten is green until September, and all tissue is gone by December 21. No bite makes any of it last longer.
- The tissue that the stalk takes its color from is alive whenever any is.

**A panel's layout.** Working out the cloth's size in pixels, and which pixels are the leaf's own, is only tested.

- No pixel of a leaf is placed outside the stitching line, or nearer than `gap` to a pixel of another leaf.
- No row is empty, or above the one before it. That there are at least two is checked on every run, and a panel with fewer is refused.
- The rows' dates run from the first stop to the last, and never go back.

**A ripple's dates.** Nothing dead may revive from neck to hem, so the program looks for *days of loss*, on which more tissue dies, falls or is eaten, or a new bite shows in the picture. The proofs cover the days that it finds. Finding them is only tested.

- No leaf has reached a day of loss that was found, unless every leaf of every lower row has too.
- Each leaf has the date that the ripple calls for, up to 02-29, unless it's held at the day before a loss that the row below hasn't reached. With a ripple of 0, it has its row's date.
- A row's middle leaf has the row's date. Its two outermost leaves have the same date as each other, and no leaf of the row is later.

## What's only tested

- Growing the veins: that they stay in the blade, go around its slits, serve all of it and close into a lace.
- Finding the blade's pixels, each one's vein and its distances, and the shape of a hole. That a pixel's remoteness is what its distances call for, in spring and after each bite.
- That a hole between a pixel and its vein cuts it off, that a bite cuts off nothing else, and that tissue which loses a large vein nearby turns sooner. Every pixel is compared with a slow model, in src/model.tests.
- That a date's leaf doesn't depend on the other dates asked for, or on the order of the bites.
- The painting: that each vein is as thick as its load calls for, that each pixel shows its own tissue in the right pigments, that veins and the stalk brown when they should, that the stalk lies on top of a lobe, the holes, that an unbitten leaf's rim is unbroken, that a bite which misses leaves no mark, and that only the lace is left in winter.
- Reading designs and dates, that an outline with nothing inside is refused, that each file shows its own date, and the printed counts.
- That a panel has just the rows and the leaves that NOTES.md calls for, and is only refused when it should be. Layouts are compared with a slow model, in src/layout.tests.
- A panel's size, seam and cutting line, which pixels are a leaf's own, and each row's exact date. That every leaf is painted in its place and matches its date's single picture.
- Finding the days of loss, and so that no bite heals from neck to hem. That a ripple moves no leaf, and that a row's line gives the dates that were painted. Rippled panels are compared with a slow model, pixel for pixel, in src/panel.tests.

Indexes and arithmetic that the compiler couldn't prove safe are checked at run time, and so is that the blade has pixels and that every one can reach a vein in spring. Nothing proves that the command ends, or that those checks never fail.
