# One Leaf, Four Seasons

Grows the veins of a leaf inside your outline, and saves a PPM picture of that leaf at each date you ask for. It goes from spring green through gold and red to a brown lace of veins. The green leaves the tissue farthest from a working vein first, and whatever an insect's bite cuts off browns early.

## Running it

    stet build
    tmp/main designs/maple.json --out tmp/maple
    tmp/main designs/oak.json 04-01 10-08 01-15 --size 4000 --out tmp/oak

Dates are `MM-DD`, in a year that starts on March 1. With none, you get eight that span the year. Each is saved as `MM-DD.ppm`, replacing any file of that name, and gets a line like this:

    11-05.ppm: the stalk feeds 480865 of 972482 pixels (0 green, 480865 turning, 474456 brown, 17161 gone)

`--size` is the picture's longer side, from 64 to 16384 pixels. At the default of 1600, the maple's year takes about a second. At the largest, one picture takes about a minute and 11 GB of memory. The exit code is 2 for a wrong design or command line, and 3 if a picture couldn't be saved.

## A design

```json
{
  "outline": "M50 80 C10 120 -20 50 50 0 C120 50 90 120 50 80 Z",
  "colors": {"red": "crimson", "background": "#ffffff"},
  "bites": [{"date": "06-10", "x": 50, "y": 30, "radius": 4}],
  "fineness": 60
}
```

| Field | What it is |
|-|-|
| `outline` | One shape as SVG path data (a path's `d`), in any units, with y going down. Arcs (`A`) aren't read. The stalk joins at its first point. This is the only field that's required. |
| `colors` | Any of `spring`, `summer`, `gold`, `red`, `brown` (dead tissue), `vein` (living veins), `lace` (dead veins) and `background`, as opaque CSS colors. |
| `bites` | Ragged holes, in the outline's units, each made on its date. |
| `fineness` | About how many holes of the lace fit along the picture, from 8 to 400. It's 80 by default. Lower it for coarse cloth. |

## What's proved

- Every vein leads back to the stalk, and a vein works exactly when nothing on that way is severed.
- Every pixel of a new leaf is fed. On any date, the stalk's load is the exact count of pixels that are alive and not cut off, and no vein carries more than the one that it draws from.
- Whatever the bites, no pixel ever goes back a stage (green, turning, brown, gone), so dead tissue never revives. The veins never move.
- Tissue that's marked as cut off is dead within 30 days, and at least a day sooner than it would have been, unless it was due to die the next day.
- Of two pixels in an unbitten leaf, the one with the greater remoteness is never at an earlier stage, and it ages faster in autumn. Both are green until September, and gone by December 21.

## What's only tested

- Growing the veins: that they stay in the blade, serve all of it and close into a lace.
- Finding the blade's pixels, each one's vein and remoteness, and which veins and pixels a bite cuts off.
- That a date's leaf doesn't depend on the other dates asked for, or on the order of the bites.
- The painting: veins' thickness, that dead tissue shows no living color, and that only the lace is left in winter.
- Reading designs and dates, and the printed counts.

Indexes and arithmetic that the compiler couldn't prove safe are checked at run time, and so is that every pixel of the blade can reach a vein in spring.
