import ./calendar { day_of }
import ./ripple { leaf_days }
import ./shapes { Nibble, Shape, one_rib_bite, one_rib_leaf }

test "an unbitten leaf loses tissue from October 19 to December 21" {
  leaf = Shape.oval.leaf()
  days = [day_of(10, 18), day_of(10, 19), day_of(11, 25), day_of(12, 21), day_of(12, 22)]
  expect losses_among(days, leaf, Linework(leaf), Palette {}) == days[1..4]
  expect losses_among([], leaf, Linework(leaf), Palette {}).is_empty()
}

test "a day has a loss exactly when some pixel dies or falls on it, or a new bite shows" (
  shape: Shape,
  nibbles: [Nibble; 3],
) {
  spring = shape.leaf(64, nibbles.map(nibble => nibble.bite()))
  (lines, palette) = (Linework(spring), Palette {})
  var leaf = copy spring, losses = List<Day>()
  leaf.advance_to(0)  // This takes any bites of March 1.
  year: List<Day> = List.filled_by(365, i => i + 1)
  for day in year {
    (stages, counts) = (leaf.pixels.map(pixel => pixel.tissue.stage()), dead_counts(leaf))
    leaf.advance_to(day)
    var loses_tissue = false
    for i, pixel in leaf.pixels {
      stage = pixel.tissue.stage()
      if stage is :brown | :gone and stage != stages[i] { loses_tissue = true }
    }

    expect (dead_counts(leaf) != counts) == loses_tissue
    if loses_tissue or shows_new_bite(leaf, lines, palette) { losses.push(day) }
  }

  expect losses_among(year, spring, lines, palette) == losses
  expect losses_among(year.filter(day => day % 3 == 0), spring, lines, palette)
    == losses.filter(day => day % 3 == 0)
}

test "a new bite shows unless it misses, or is inside an old hole, whatever the colors" {
  (x, y, radius, shows) = each(
    (50.0, 20.0, 3.0, true),    // the rib
    (0.0, 50.0, 3.0, true),     // the rim
    (50.0, 110.0, 3.0, true),   // the stalk
    (20.0, 20.0, 3.0, true),    // no vein
    (-9.0, 50.0, 3.0, false),   // beside the leaf
    (50.0, 60.0, 3.0, false),   // inside the old hole
    (50.0, 60.0, 15.0, false),  // the old hole again
  )

  day = each(day_of(7, 1), day_of(1, 10))
  var leaf = one_rib_leaf(200, [one_rib_bite(0, 50, 60, 15), one_rib_bite(day, x, y, radius)])
  lines = Linework(leaf)
  hidden = Palette { lace: Palette {}.background, vein: Palette {}.background }
  for today in day - 1..=day + 1 {
    leaf.advance_to(today)
    for palette in [Palette {}, hidden] {
      expect shows_new_bite(leaf, lines, palette) == (shows and today == day)
    }
  }
}

type Across = Int where 1 <= it <= 9

test "only the losses on overrun days matter" (
  drawn: List<(Day, Across)>,
  ripple: Ripple,
  lost: List<Day>,
) {
  (rows, losses) = (drawn.sorted().map(((day, count)) => DatedRow { day, count }), lost.sorted())
  overrun = overrun_days(rows, ripple)
  expect leaf_days(rows, ripple, overrun.filter(day => losses.has(day)))
    == leaf_days(rows, ripple, losses)
  expect overrun_days(rows, 0).is_empty()
}
