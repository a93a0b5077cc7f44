import ./calendar { day_of }
import ./shapes { Nibble, Shape }

// At 2 pixels to the millimeter, but for rounding.
const small = Measures { length: 120, neck: 40, hem: 110, leaf: 33, seam: 4, gap: 2, dpi: 51 }

const night = Palette { background: colors.rgb(10, 20, 30), lace: colors.rgb(200, 150, 90) }

fn design_of(shape: Shape, nibbles: [Nibble] = [], palette: Palette = Palette {}) -> Design {
  bites = nibbles.map(nibble => nibble.bite())
  Design { outline: shape.outline(), palette, bites, fineness: 10, panel: none }
}

const bitten = [Nibble { day: 0, x: 0, y: 0, size: 200 }, Nibble { day: 150, x: 3, y: 4, size: 90 }]

fn colors_of(file: [u8], width: Int, height: Int) -> List<colors.Color> {
  header = "P6\n{width} {height}\n255\n"
  expect file.starts_with(header) and file.size == header.size + 3 * width * height
  file[header.size..].chunks(3).map(bytes => colors.rgb(bytes[0], bytes[1], bytes[2]))
}

test "each leaf is its date's single picture, and every other pixel is bare cloth" {
  chosen = design_of(each(Shape.star, :spiral), bitten, night)
  drawn = draw(chosen, small, each([0, 220, 300], [0, 0, 1]))
  cloth = Cloth { length: 241, neck: 80, hem: 221, seam: 8, cutting_line: 2 }
  expect drawn.cloth == cloth and drawn.rows.size >= 3

  inks = [night.background, night.lace, colors.rgb(255, 255, 255)]
  var wanted = List.filled_by(237 * 257, cell => inks[Int(cloth.zone(cell % 237, cell / 237))])
  spring = Leaf(chosen.outline, growth.grow(chosen.outline, 10), chosen.bites, 66)
  (lines, grid) = (Linework(spring), spring.grid)
  layout = nest(cloth, lines.silhouette(spring), 4) else panic("there's room for rows")
  expect drawn.rows.map(row => row.leaves) == layout.rows.map(row => row.count)
  for number, row in layout.rows {
    var dated = copy spring
    dated.advance_to(drawn.rows[number].day)
    expect drawn.rows[number].summary == dated.summary()
    for cell, color in colors_of(picture.ppm(dated, lines, night), grid.width, grid.height) {
      (x, y) = (cell % grid.width, cell / grid.width)
      if not layout.shape.lines[y].any(run => run.from <= x < run.to) { continue }
      for place in 0..row.count {
        wanted[(row.top + y) * 237 + row.left + place * (grid.width + 4) + x] = color
      }
    }
  }

  expect colors_of(drawn.ppm, 237, 257) == wanted
}

test "colors, bites and dates never change the rows, and a single date serves them all" {
  white = colors.rgb(255, 255, 255)
  unseen = Palette { vein: white, lace: white, background: white }
  plain = draw(design_of(:star), small, [0, 200])
  ruined = draw(design_of(:star, bitten, unseen), small, [365])
  expect ruined.rows.map(row => row.leaves) == plain.rows.map(row => row.leaves)
  expect ruined.rows.all(row => row.day == 365)
}

test "the leaf must come to 64 to 16384 pixels" {
  expect leaf_size(Measures { ..small, leaf: 65, dpi: 25 }) == 64
  expect leaf_size(Measures { ..small, leaf: 64, dpi: 25 }) fails BadDesign { .. }
  expect leaf_size(Measures { ..small, leaf: 4896, dpi: 85 }) == 16_384
  expect leaf_size(Measures { ..small, leaf: 3277, dpi: 127 }) fails BadDesign { .. }
}

test "the picture may be 20000 pixels each way, and no more" {
  largest = Measures { ..small, length: 3992, hem: 3992, dpi: 127 }
  expect (cut_cloth(largest).width(), cut_cloth(largest).height()) == (20_000, 20_000)
  expect cut_cloth(Measures { ..largest, length: 3993 }) fails BadDesign { .. }
  expect cut_cloth(Measures { ..largest, hem: 3993 }) fails BadDesign { .. }
  expect cut_cloth(Measures { ..small, seam: 5000, dpi: 600 }) fails BadDesign { .. }
}

test "narrow leaves may share a level, but the year never runs from the hem to the neck" {
  (needle, stops) = (design_of(:needle), [0, day_of(12, 21)])
  level = Measures { ..small, length: 100, leaf: 100, gap: 1 }
  expect draw(needle, level, stops).rows.map(row => row.day) == stops
  expect draw(needle, Measures { ..level, length: 99 }, stops) fails BadDesign { .. }
}
