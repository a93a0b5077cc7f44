# One Leaf, Four Seasons

This command makes leaf prints for a cloak that passes through the year. You give it a leaf's outline, your colors and any insect bites. It grows veins inside the outline, and saves a picture of that same leaf on each date that you ask for.

The leaf goes from spring green, through gold and red, to a brown lace of veins. The tissue that's farthest from a working vein turns first, and whatever a bite cuts off browns early. The command can also lay out a whole cloak panel, with spring at the neck and lace at the hem.

## Drawing a year

Build the program, and run it on one of the sample designs:

    stet build
    tmp/main designs/maple.json --out tmp/maple

That saves eight PPM pictures in tmp/maple, replacing any files of the same names. It prints a line for each, which says how much of the leaf is still fed, and how much has reached each stage:

    03-20.ppm: the stalk feeds 972482 of 972482 pixels (972482 green, 0 turning, 0 brown, 0 gone)
    07-15.ppm: the stalk feeds 859968 of 972482 pixels (860008 green, 21885 turning, 73428 brown, 17161 gone)
    10-05.ppm: the stalk feeds 859968 of 972482 pixels (326745 green, 533223 turning, 95353 brown, 17161 gone)
    10-13.ppm: the stalk feeds 859968 of 972482 pixels (0 green, 859968 turning, 95353 brown, 17161 gone)
    10-22.ppm: the stalk feeds 857628 of 972482 pixels (0 green, 857628 turning, 97693 brown, 17161 gone)
    11-05.ppm: the stalk feeds 484202 of 972482 pixels (0 green, 484202 turning, 471119 brown, 17161 gone)
    11-25.ppm: the stalk feeds 0 of 972482 pixels (0 green, 0 turning, 671672 brown, 300810 gone)
    12-21.ppm: the stalk feeds 0 of 972482 pixels (0 green, 0 turning, 0 brown, 972482 gone)

To choose your own dates, write them as `MM-DD`. The leaf's year starts on March 1, so January comes after autumn. `--size` sets the picture's longer side, from 64 to 16384 pixels, and is 1600 by default.

    tmp/main designs/oak.json 04-01 10-08 01-15 --size 4000 --out tmp/oak

That prints:

    04-01.ppm: the stalk feeds 2775993 of 2775993 pixels (2775993 green, 0 turning, 0 brown, 0 gone)
    10-08.ppm: the stalk feeds 2635866 of 2775993 pixels (276901 green, 2358965 turning, 125553 brown, 14574 gone)
    01-15.ppm: the stalk feeds 0 of 2775993 pixels (0 green, 0 turning, 0 brown, 2775993 gone)

A thin rim in the lace's color runs around the blade and the stalk all year. Under 625 pixels, the stalk's rim is thinner than a pixel, so it's unbroken but pale.

## Writing a design

A design is a JSON file like this one, which is a heart with one bite:

```json
{
  "outline": "M50 80 C10 120 -20 50 50 0 C120 50 90 120 50 80 Z",
  "colors": {"red": "crimson", "background": "#ffffff"},
  "bites": [{"date": "06-10", "x": 50, "y": 30, "radius": 4}],
  "fineness": 60
}
```

| Field | What it is |
|-|-|
| `outline` | One shape as SVG path data (a path's `d`), in any units, with y going down. Arcs (`A`) aren't read. The stalk joins at its first point. It's refused if it encloses no area, as when it's traced twice. The limit is about a millionth of the square on its longer side. This is the only field that's required. |
| `colors` | Any of `spring`, `summer`, `gold`, `red`, `brown` (dead tissue), `vein` (living veins), `lace` (dead veins and the rim) and `background`, as opaque CSS colors. |
| `bites` | The ragged holes that insects eat. Each has a date, a center and a radius, in the outline's units. |
| `fineness` | About how many meshes of the lace fit along the picture, from 8 to 400. It's 80 by default. Lower it for coarse cloth, though under about 20 little is left but the ribs and their branches. |
| `panel` | The measures of a cloak panel, for `--panel`. A bad or missing measure is refused even without it. |

A bite shows from its date on, and harms more than it eats. Tissue is *cut off* when the hole severs its vein, or comes between it and that vein. It then turns brown within 30 days, even in summer.

## Drawing a cloak panel

A panel is a flared piece of cloth that's filled with rows of the leaf. Its measures go in the design, as they do in designs/oval.json:

```json
{
  "outline": "M50 100 C0 90 10 30 50 0 C90 30 100 90 50 100Z",
  "fineness": 30,
  "panel": {"length": 600, "neck": 120, "hem": 400, "leaf": 100, "dpi": 50, "ripple": 3}
}
```

Draw it with `--panel`:

    tmp/main designs/oval.json --panel --out tmp/cloak

That saves just tmp/cloak/panel.ppm. It prints a line for each row, with the counts for the row's middle leaf:

    panel.ppm: 847 x 1241 pixels at 50 dpi
    row 1, 03-20, 1 across: the stalk feeds 11370 of 11370 pixels (11370 green, 0 turning, 0 brown, 0 gone)
    row 2, 07-15, 2 across: the stalk feeds 11370 of 11370 pixels (11370 green, 0 turning, 0 brown, 0 gone)
    row 3, 10-05 to 10-08, 3 across: the stalk feeds 11370 of 11370 pixels (2766 green, 8604 turning, 0 brown, 0 gone)
    row 4, 10-13, 2 across: the stalk feeds 11370 of 11370 pixels (0 green, 11370 turning, 0 brown, 0 gone)
    row 5, 10-22 to 10-25, 3 across: the stalk feeds 11308 of 11370 pixels (0 green, 11308 turning, 62 brown, 0 gone)
    row 6, 11-05 to 11-08, 4 across: the stalk feeds 4534 of 11370 pixels (0 green, 4534 turning, 6836 brown, 0 gone)
    row 7, 11-25 to 12-01, 5 across: the stalk feeds 0 of 11370 pixels (0 green, 0 turning, 6950 brown, 4420 gone)
    row 8, 12-21 to 12-24, 4 across: the stalk feeds 0 of 11370 pixels (0 green, 0 turning, 0 brown, 11370 gone)

| Measure | What it is |
|-|-|
| `length`, `neck`, `hem` | The stitching line: a trapezoid's height, and its widths on top and below. `neck` is at most `hem`. |
| `leaf` | The longer side of one leaf's picture. |
| `seam` | How far the cloth goes beyond the stitching line, 15 by default. Its outermost millimeter is a cutting line in the lace color, and beyond that the picture is white. |
| `gap` | The least distance between two leaves, 5 by default. |
| `dpi` | Pixels to the inch, from 25 to 600, and 150 by default. A PPM doesn't record it, so print at this setting to get the true size. |
| `ripple` | How many days later each pair of a row's leaves is than the leaves just inside it, from 0 to 30, and 0 by default. |

All but `dpi` and `ripple` are whole millimeters from 1 to 5000.

Staggered rows are added until one more would bring two leaves nearer than `gap`. The dates that you ask for, or the usual eight, are spaced evenly from the first row to the last, and the rows between them get the days between.

With a `ripple`, the year also moves outward along each row. The middle leaf or pair keeps the row's date, and the others are later toward the seams, up to 02-29. If the outermost leaves are later than the middle, the row's line gives both dates, as row 3's does above.

Nothing dead may revive from neck to hem, and no bite may heal. So a ripple holds a leaf back before any *day of loss* that the row below hasn't reached. That's a day on which more of the leaf dies, falls or is eaten, or a new bite shows in the picture, even in the lace or the stalk. From mid-October to midwinter, nearly every day is one, so a leaf then usually stops at the next row's date.

## When something goes wrong

The command exits with 2 if the design or the command line is wrong, and with 3 if a picture couldn't be saved. If its lines can't be printed, it exits with 101, or a closed pipe stops it.

With `--panel`, it also exits with 2, and saves nothing, in any of these cases:

- The design has no `panel`, or you give a `--size`.
- `leaf` comes to fewer than 64 pixels, or more than 16384.
- The picture would be over 20000 pixels either way.
- There's room for fewer than two rows.

## Time and memory

At the default size, the maple's year takes about a second. At the largest size, one picture takes about a minute and 11 GB of memory.

Each day that has bites adds to the time, and a hundred such days add 8 to 15 seconds to the maple's year. Bites cost more in a fine lace. At a `fineness` of 400, the maple takes about 5 seconds to grow. Each bite then adds about 0.01 seconds, and each day that has any adds up to 0.1 at `--size 200`, or 0.3 at the default size. So a thumbnail with 300 bites takes about 12 seconds if they're spread over 120 days, and 7 if they're all on one.

The maple's panel takes under a second. The largest panel is a file of 1.2 GB, which takes a few seconds and that much memory, or about 25 seconds and 5 GB with leaves half its length. A ripple has more dates to paint, which can double the time, or take it to about a minute with leaves a third of that length.

## What's proved

Some rules are proved, which means that the compiler has shown that they hold for every design and every date. The proofs are about what the program works out, before it paints or prints anything.

**The veins feed the leaf.**

- Every vein leads back to the stalk, and works until a bite severs it somewhere on that way.
- A new leaf is fed all over, and only through the end of its stalk. A bite that severs that end leaves none of it fed.
- The load on the stalk, and on every other vein, is the exact count of the pixels that it still feeds.
- The veins never move, and each pixel keeps the same vein all year.

**The year only goes forward.**

- The stages are green, turning, brown and gone. No pixel ever goes back to an earlier one, so dead tissue never revives.
- Tissue that isn't cut off or eaten stays green until September, and all tissue is gone by December 21.
- Of the tissue that isn't cut off, what's measured as farthest from the veins turns first and dies first. It falls first too, unless there's a bite after September 1.

**Bites brown the leaf early.**

- A date's leaf has taken every bite up to that date, and no later one. Just the pixels in their holes are eaten.
- Tissue beyond a severed vein isn't fed, and is dead within 30 days of the bite. If it was alive, it dies at least a day sooner than in an unbitten leaf, unless it was due to die the next day.
- The same goes for tissue that a hole parts from its vein, counting from the latest bite. If it's cut off on a date that you ask for, it's dead 30 days later.
- No bite makes any tissue last longer.

**A panel keeps to its measures and its dates.**

- No leaf is placed across the stitching line, or nearer than `gap` to another. Finding which pixels are the leaf's own is only tested.
- No row is empty. From the neck to the hem, the rows run from your first date to your last, and never go back.
- A row's middle leaf has the row's date, and its two outermost leaves share its latest date.
- Each leaf has the date that the ripple calls for, unless it's held at the day before a loss that the row below hasn't reached. With no ripple, it has its row's date.
- No leaf reaches a day of loss that was found until every leaf of every lower row has. Finding those days is only tested.

## What's only tested

The rest is tried on many designs, both chosen and random, but isn't proved.

- **Growing.** Tests check that the stalk joins at the outline's first point, and that the veins stay in the blade, reach all of it and close into a lace.
- **Measuring.** Tests check which pixels are in the blade, which vein feeds each, how far it is from the veins, and what a hole covers or cuts off. Bitten leaves are compared, pixel by pixel, with a slow and simple model.
- **Painting.** Tests check the colors, the veins' thickness, the stalk, the holes, the unbroken rim and the winter lace.
- **Panels.** Tests check the cloth's size and cutting line, which pixels count as a leaf's own, how many leaves fit, and each row's exact date. They also check that each leaf matches its date's single picture, that a ripple moves no leaf, and that no bite heals from neck to hem.
- **The command.** Tests check how designs and dates are read or refused, what's saved and printed, and the commands on this page. They also check that a date's leaf doesn't depend on the other dates, or on the order of the bites.

A few things are checked on every run instead: that no vein sprouts from partway down the stalk, that the blade has pixels and each can reach a vein, and that a panel has at least two rows. So is any index or arithmetic that the compiler couldn't prove safe. Nothing proves that those checks always pass, or that the command ends.

## Changing the program

NOTES.md has the rules that must always hold, and the finer ones that this page leaves out. `stet prove --thorough` runs the proofs, and `stet test --thorough --scripts` runs the tests. One proof guards the speed: a bite is tried on the veins only on its own day.

The command starts in src/main.stet. From there, `design` reads the design, `growth` grows the veins, and `leaf` takes them through the year. `picture` paints a day's leaf from its `linework` and `wounds`. `panel` gets its leaves' places from `layout`, and their dates from `ripple` and `losses`.
