# Reviews

Each review describes the program at its own commit. Bugs 1 to 4 have since been mended, and an outline that's traced twice is refused. The ring of bug 5 and the ripple's hold-back are now rules, in NOTES.md.

## 2027-01-08, at f721af4

Two bugs, both seen in the built program, and neither mended yet.

### Bug 1: on a rippled panel, a bite in the lace or the stalk heals in the row below

```json
{"outline": "M50 100 C0 90 10 30 50 0 C90 30 100 90 50 100Z", "fineness": 30,
 "bites": [{"date": "01-10", "x": 50, "y": 50, "radius": 20}],
 "panel": {"length": 200, "neck": 420, "hem": 420, "leaf": 100, "dpi": 75, "ripple": 10}}
```

    tmp/main d.json 12-25 01-05 --panel --out o

- **Right:** `row 1, 12-25 to 01-09`, with no hole in that row, since row 2's middle pair is dated 01-05 and is unbitten. README.md says that a leaf only passes the date of the row below "for as long as no more of it dies, falls or is eaten". NOTES.md says, for rule 9, that what has been eaten mustn't come back. The same bite on 06-10, with the dates 05-25 and 06-05, does hold row 1 at 06-09.
- **Seen:** `row 1, 12-25 to 01-14`. Its two outer leaves have a large hole through the midrib and the lace, and row 2's middle pair is whole again.

The maple does it too. Give it `"ripple": 15`, `"dpi": 50` and the bite `{"date": "01-25", "x": 500, "y": 560, "radius": 90}`, and ask for 03-01 and 02-29. The hole is at the ends of row 15, and not in the middle of row 16.

So does a bite through the stalk. In the design above, make the bite `{"date": "06-10", "x": 50, "y": 112, "radius": 10}`, and ask for 06-01 and 06-05.

- **Right:** `row 1, 06-01 to 06-09`, by the same sentence of README.md. (The open question in NOTES.md says "its blade", so the two differ about the stalk.)
- **Seen:** `row 1, 06-01 to 06-21`. Four of its five leaves have lost most of their stalks, and the outer two have dried yellow. Row 2's middle pair is green, with whole stalks.

### Bug 2: in a narrow notch, the stalk joins the blade in a second place

```json
{"outline": "M50 75 C50 125 -40 85 50 0 C140 85 50 125 50 75Z",
 "bites": [{"date": "06-10", "x": 50, "y": 75, "radius": 3}]}
```

    tmp/main d.json 07-20 --out o

This is a plain, symmetrical heart. The bite is on its first point, and goes right through the stalk.

- **Right:** README.md says that the stalk joins at the outline's first point. So the ribs all start there, and 40 days after the bite the stalk feeds 0 pixels and the blade is brown. README.md's own heart, whose notch is wider, does just that when it's bitten on its first point.
- **Seen:** `the stalk feeds 455292 of 1262274 pixels (455292 green, …)`. The right lobe stays green. With or without the bite, the stalk lies over that lobe's edge, and the lobe's three ribs start partway down the stalk, so the leaf is lopsided.

It's plainest on an unbitten lily pad, `M50 50 L47 100 C-15 95 -15 0 50 0 C115 0 115 95 53 100Z`. Five of its eight ribs fan out from near the stalk's foot, and only three from the pad's center. The same bite at 50, 50 leaves 1011396 of 1686595 pixels fed. A notch whose mouth is 2, 4, 6, 8 or 10 units wide goes wrong, and one of 12 doesn't.

### For the owner to decide

These may be what you want, but each could spoil a print, and none gives a warning.

- **A ripple can vanish in autumn.** The maple, with a ripple of 10 and the one date 11-01, has 17 rows of identical leaves, and only the hem's row ripples. This is the open question in NOTES.md.
- **Green can come back down the panel.** With bug 1's outline and measures, no bite, a ripple of 14 and the one date 09-20, row 1's outer leaves have no green pixel, and row 2's middle pair is all green. This is the same question.
- **A small autumn bite can kill half the leaf in a day.** On that outline, one of radius 2 at 50, 70 on 10-20 takes the brown pixels from 1 to 36396 of 72361, at `--size 500`. NOTES.md allows it.
- **An outline that's traced twice gives an empty loop,** and exit code 0. NOTES.md allows it.
- **A narrow leaflet's main vein can run along its edge,** as in `M50 100 L49 60 20 54 49 57.5 50 0 51 57.5 80 54 51 60Z`. On a fern with 30 such pairs the rim hides it, so the fine veins seem to lead nowhere.

### What else was tried, with no bug found

- 200 random panels, against a separate model written from NOTES.md: the layout, the refusals, each leaf's date and pixels, and the rows' lines. It took the days of loss from the printed counts, which don't show bug 1.
- 2000 random designs, with crossed, spiky and hair-thin outlines, tiny and huge bites, and gaps up to 5000. None panicked or took over 10 seconds.
- Ripples at and past the limit, and fractional, quoted, null and repeated ones. Repeated, unsorted and impossible dates.
- A design that's cut short, linked, piped, a picture, or has a byte order mark and CRLF. An output folder that's a link or a file, and two runs into one folder at once.
- The largest inputs: a rippled panel of 20000 x 20000 (13 s), one of 389 rows (3 s), a fineness of 400 (4 s) and an outline of 20000 points (under 1 s). One maple at `--size 16384` took 117 s and 11 GB, where README.md says about a minute.

## 2027-01-08, a second review, at dd4ed43

This one looked mostly at single pictures, outlines and bites. It found three more bugs, all seen in the built program, and none mended yet. Bugs 1 and 2 are still open.

### Bug 3: a leaf that tapers to its stalk loses its rim there

```json
{"outline": "M50 100 Q48 60 0 40 Q50 -20 100 40 Q52 60 50 100Z"}
```

    tmp/main d.json 07-15 --out o

This is a plain ginkgo.

- **Right:** an unbroken dark line around the leaf. NOTES.md says that "a thin rim in the lace's color runs around the blade and the stalk all year".
- **Seen:** from about y = 905 to 1263 of the 1600, the rim is missing on both sides, but for a stray sliver. The ribs bulge past the outline, pale green straight onto the cream ground, and the stalk's rim stops in two loose ends. With `"colors": {"vein": "white", "background": "white"}`, the stalk looks broken off from the blade.

A leaf with a single rib does it too: `M50 100 C50 60 0 20 50 0 C100 20 50 60 50 100Z` has no rim for 70 lines above its stalk. So does a fern, and an outline that includes a stalk of its own. The three sample designs are fine.

### Bug 4: many bites on many days take minutes in a fine lace, even for a thumbnail

This gives the maple a fineness of 400, and 300 small holes over 120 days of summer:

```python
import json
design = json.load(open("designs/maple.json"))
design["fineness"] = 400
design["bites"] = [
    {"date": f"{5 + i // 30 % 4:02}-{1 + i % 30:02}", "x": 300 + 20 * (i % 20), "y": 500 + 20 * (i // 20), "radius": 3}
    for i in range(300)
]
json.dump(design, open("d.json", "w"))
```

    tmp/main d.json 10-01 --size 200 --out o

- **Right:** seconds. The picture is 200 pixels high, and the same 300 bites all dated 06-01 print the same line in 7 s. README.md says that a hundred days of bites add about 8 seconds to the maple, and doesn't say that fineness or the count of bites matters.
- **Seen:** 268 s, with nothing printed until the end. At a fineness of 200 it's 66 s, against 1.5 s. With just one bite on each of 100 days, at the default size, a fineness of 400 takes 83 s. README.md's 8 s is right for the default fineness.

### Bug 5: a winter bite that touches nothing draws a ring in the air

```json
{"outline": "M50 100 C0 90 10 30 50 0 C90 30 100 90 50 100Z", "fineness": 8,
 "bites": [{"date": "01-10", "x": 30, "y": 60, "radius": 2}]}
```

    tmp/main d.json 01-09 01-10 --out o

All the tissue fell by 12-21, and the bite is in the empty space between two branches.

- **Right:** two identical pictures. NOTES.md says that a bite which "misses the leaf does nothing", and that the year ends in a lace of veins. There's nothing there to bite.
- **Seen:** 01-10 gains a brown ring that's joined to nothing. All 518 pixels that change were bare background on 01-09. A bite of radius 0.6 at 32, 62 does the same at a fineness of 20.

### For the owner to decide

- **A summer bite between veins leaves the same loose ring in the winter lace.** Date bug 5's bite 06-10 to see it. Neither README.md nor NOTES.md says that a hole has a dark edge, or that the edge outlasts the tissue.
- **A nick in the margin can brown nearly half of a ginkgo,** since its side ribs run along the edge. On bug 3's outline, a bite of radius 1 at 55.5, 78 on 06-10 eats 112 pixels, and by 07-20 has browned 289847 of 681677. The first review saw such a vein on a narrow leaflet.

### What else was tried, with no bug found

- About 20 kinds of leaf, by eye, among them a willow, a sickle, a clover, a fan palm, ferns and a finely toothed oval. An outline of 5000 curves took 1 s, and panels of palms and ferns at 300 dpi took under 5 s.
- One shape written in several ways, with relative, repeated and smooth commands and run-together numbers, gave the same bytes. Broken paths, arcs, see-through colors and misspelled fields were refused, and five ways of writing a CSS color gave the right pixels.
- 300 random bitten leaves, each at sizes 200, 591 and 1200. The counts added up, all cut-off tissue was dead 40 days after the last bite, and the share that's fed differed by under 1% between sizes.
- 100 random sets of bites, then shuffled and repeated, with a bite that misses and other dates added. The picture stayed the same, byte for byte.
- 60 panels that are about one leaf wide. A longer one never had fewer rows.
- A picture's name that's taken by a folder, a link or a pipe (exit 3), a full standard output (101), and output folders with `..` or bytes that aren't UTF-8.
