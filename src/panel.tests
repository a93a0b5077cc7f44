import ./calendar { day_of }
import ./growth
import ./measures { Ripple }
import ./readback { colors_of }
import ./shapes { Nibble, Shape }
import ./tissue { Stage }

// At 2 pixels to the millimeter, but for rounding.
const small = Measures { length: 120, neck: 40, hem: 110, leaf: 33, seam: 4, gap: 2, dpi: 51 }

const night = Palette { background: colors.rgb(10, 20, 30), lace: colors.rgb(200, 150, 90) }

fn design_of(shape: Shape, nibbles: [Nibble] = [], palette: Palette = Palette {}) -> Design {
  bites = nibbles.map(nibble => nibble.bite())
  Design { outline: shape.outline(), palette, bites, fineness: 10, panel: none }
}

const bitten = [Nibble { day: 0, x: 0, y: 0, size: 200 }, Nibble { day: 150, x: 3, y: 4, size: 90 }]

// Paints the night's bare cloth, and then each leaf from the single picture of its day.
fn model_picture(spring: Leaf, layout: Layout, days: [List<Day>]) -> List<colors.Color> {
  (cloth, grid, lines) = (layout.cloth, spring.grid, Linework(spring))
  inks = [night.background, night.lace, colors.rgb(255, 255, 255)]
  var wanted = List.filled_by(cloth.width() * cloth.height(), cell => {
    inks[Int(cloth.zone(cell % cloth.width(), cell / cloth.width()))]
  })

  for number, row in layout.rows {
    for place in 0..row.count {
      single = picture.paint(on_day(spring, days[number][place]), lines, night)
      for cell, color in colors_of(single, grid.width, grid.height) {
        (x, y) = (cell % grid.width, cell / grid.width)
        if not layout.shape.lines[y].any(run => run.from <= x < run.to) { continue }
        wanted[(row.top + y) * cloth.width() + row.left + place * (grid.width + 4) + x] = color
      }
    }
  }

  wanted
}

fn on_day(spring: Leaf, day: Day) -> Leaf {
  var dated = copy spring
  dated.advance_to(day)
  dated
}

// The leaf and the layout that go with `small`'s leaf and gap.
fn laid_out(chosen: Design, cloth: Cloth) -> (Leaf, Layout) {
  spring = Leaf(chosen.outline, growth.grow(chosen.outline, 10), chosen.bites, 66)
  layout = nest(cloth, Linework(spring).silhouette(spring), 4) else panic("there's room for rows")
  (spring, layout)
}

test "each leaf is its date's single picture, and every other pixel is bare cloth" {
  chosen = design_of(each(Shape.star, :spiral), bitten, night)
  drawn = draw(chosen, small, each([0, 220, 300], [0, 0, 1]))
  cloth = Cloth { length: 241, neck: 80, hem: 221, seam: 8, cutting_line: 2 }
  expect drawn.cloth == cloth and drawn.rows.size >= 3

  (spring, layout) = laid_out(chosen, cloth)
  expect drawn.rows.map(row => row.leaves) == layout.rows.map(row => row.count)
  for row in drawn.rows {
    expect row.summary == on_day(spring, row.day).summary() and row.outermost == row.day
  }

  days = drawn.rows.map(row => List.filled(row.leaves, row.day))
  expect colors_of(drawn.picture, 237, 257) == model_picture(spring, layout, days)
}

// Whether any pixel that's dead in the upper leaf is at an earlier stage in the lower.
fn revives(upper: [Stage], lower: [Stage]) -> Bool {
  for i, stage in upper {
    if not stage.is_alive and Int(lower[i]) < Int(stage) { return true }
  }

  false
}

// The days whose pictures would be different without that day's bites.
fn days_of_bites_that_show(spring: Leaf) -> List<Day> {
  lines = Linework(spring)
  spring.bites.map(bite => bite.day).filter(day => {
    spared = Leaf(spring.outline, spring.veins, spring.bites.filter(bite => bite.day != day), 66)
    [night, Palette {}].any(palette => {
      picture.paint(on_day(spring, day), lines, palette)
        != picture.paint(on_day(spared, day), lines, palette)
    })
  })
}

// A slow model of the leaves' days. It builds each row outward from its middle, each pair `step`
// days later, and takes a day off a leaf for as long as it would revive or heal in any leaf of a
// lower row.
fn model_days(spring: Leaf, layout: Layout, middles: [Day], step: Ripple) -> List<List<Day>> {
  var leaf = copy spring, stages = List<List<Stage>>()
  for day in 0..=365 {
    leaf.advance_to(day)
    stages.push(leaf.pixels.map(pixel => pixel.tissue.stage()))
  }

  shown = days_of_bites_that_show(spring)
  var rows = List<List<Day>>()
  for number, row in reverse layout.rows {
    below = rows.flat_map(lower => lower)
    var days = List.filled(2 - row.count % 2, middles[number]), asked: Int = middles[number]
    while days.size < row.count {
      asked += step
      var day: Day = min(asked, 365)
      while below.any(lower => revives(stages[day], stages[lower])) { day -= 1 }
      while below.any(lower => shown.any(bite_day => lower < bite_day <= day)) { day -= 1 }
      days.insert(0, day)
      days.push(day)
    }

    rows.insert(0, days)
  }

  rows
}

// Checks every pixel and line of a panel that's up to seven leaves wide.
fn check_ripple(nibbles: [Nibble], stops: [Day], step: Ripple) {
  chosen = design_of(:star, nibbles, night)
  drawn = draw(chosen, Measures { ..small, neck: 130, hem: 270, ripple: step }, stops)
  (spring, layout) = laid_out(chosen, drawn.cloth)
  middles = days_along(stops, layout.rows.size)
  days = model_days(spring, layout, middles, step)
  expect drawn.rows == List.filled_by(days.size, number => DrawnRow {
    day: middles[number],
    outermost: days[number].max() else panic("no row is empty"),
    leaves: layout.rows[number].count,
    summary: on_day(spring, middles[number]).summary(),
  })

  expect colors_of(drawn.picture, drawn.cloth.width(), drawn.cloth.height())
    == model_picture(spring, layout, days)
}

test "a ripple is held back by a summer bite, by autumn and by the year's end, and no further" {
  stops: List<Day> = each([149], [130, 170], [210, 250], [260, 300], [0, 365], [340, 365])
  check_ripple(bitten, stops, each(1, 7, 30))
}

test "a rippled panel matches the model" (
  nibbles: [Nibble; 2],
  first: Day,
  span: u8,
  step: Ripple,
) {
  check_ripple(nibbles, [first, min(first + Int(span), 365)], step)
}

// Both bites come after every row's own date, when only the ripple can reach them.
test "no bite heals from neck to hem, whatever it takes" (
  first: Nibble,
  second: Nibble,
  is_in_winter: Bool,
) {
  start = if is_in_winter { 290 + first.day % 60 } else { first.day % 290 }
  nibbles = [Nibble { ..first, day: start + 3 }, Nibble { ..second, day: start + 6 }]
  check_ripple(nibbles, [start, start + 1], 4)
}

test "colors, bites and dates never change the rows, and a single date serves them all" {
  white = colors.rgb(255, 255, 255)
  unseen = Palette { vein: white, lace: white, background: white }
  plain = draw(design_of(:star), small, [0, 200])
  ruined = draw(design_of(:star, bitten, unseen), small, [365])
  expect ruined.rows.map(row => row.leaves) == plain.rows.map(row => row.leaves)
  expect ruined.rows.all(row => row.day == 365)
}

test "the leaf must come to 64 to 16384 pixels" {
  expect leaf_size(Measures { ..small, leaf: 65, dpi: 25 }) == 64
  expect leaf_size(Measures { ..small, leaf: 64, dpi: 25 }) fails BadDesign { .. }
  expect leaf_size(Measures { ..small, leaf: 4896, dpi: 85 }) == 16_384
  expect leaf_size(Measures { ..small, leaf: 3277, dpi: 127 }) fails BadDesign { .. }
}

test "the picture may be 20000 pixels each way, and no more" {
  largest = Measures { ..small, length: 3992, hem: 3992, dpi: 127 }
  expect (cut_cloth(largest).width(), cut_cloth(largest).height()) == (20_000, 20_000)
  expect cut_cloth(Measures { ..largest, length: 3993 }) fails BadDesign { .. }
  expect cut_cloth(Measures { ..largest, hem: 3993 }) fails BadDesign { .. }
  expect cut_cloth(Measures { ..small, seam: 5000, dpi: 600 }) fails BadDesign { .. }
}

test "narrow leaves may share a level, but the year never runs from the hem to the neck" {
  (needle, stops) = (design_of(:needle), [0, day_of(12, 21)])
  level = Measures { ..small, length: 100, leaf: 100, gap: 1 }
  expect draw(needle, level, stops).rows.map(row => row.day) == stops
  expect draw(needle, Measures { ..level, length: 99 }, stops) fails BadDesign { .. }
}
