import colors
import ./bites { Bite, Disc }
import ./calendar { Day, day_of }
import ./geometry { Bounds, distance }
import ./growth
import ./outline { Outline }
import ./shapes { Nibble, Notch, Shape, colors_of, one_rib_leaf, scribble, way_to_stalk }
import ./svg_path

fn painted(leaf: Leaf, lines: Linework, palette: Palette) -> List<colors.Color> {
  colors_of(paint(leaf, lines, palette), leaf.grid.width, leaf.grid.height)
}

test "in summer the blade is green inside its rim" {
  var leaf = Shape.star.leaf()
  lines = Linework(leaf)
  leaf.advance_to(day_of(7, 1))
  picture = painted(leaf, lines, Palette {})
  expect picture[0] == Palette {}.background
  for pixel in leaf.pixels.filter(pixel => lines.rim[pixel.cell] == 0) {
    color = picture[pixel.cell]
    expect color.green() > max(color.red(), color.blue())
  }
}

test "in winter there's only the lace, on the lines that were drawn in spring" {
  var leaf = each(Shape.all).leaf()
  lines = Linework(leaf)
  leaf.advance_to(day_of(12, 21))
  palette = Palette { lace: colors.rgb(255, 0, 0), background: colors.rgb(0, 0, 0) }
  for cell, color in painted(leaf, lines, palette) {
    expect color.green() == 0 and color.blue() == 0
    if lines.rim[cell] == 0 { expect color.red() == lines.veins[cell] }
  }
}

// Takes the narrowest of several rows, since a branch may join the rib in any one of them.
fn midrib_width(leaf: Leaf, lines: Linework, y: F64) -> Int {
  widths = List.filled_by(12, row => {
    middle = leaf.grid.cell_at(point(leaf.outline.base.x, y)) + row * leaf.grid.width
    lines.veins[middle - 6..middle + 7].sum(level => Int(level))
  })

  widths.sorted()[0]
}

test "the midrib thickens toward the stalk" {
  leaf = Shape.oval.leaf(600)
  lines = Linework(leaf)
  widths = [0.15, 0.4, 0.7, 0.82].map(y => midrib_width(leaf, lines, y))
  expect widths.is_sorted() and widths[3] > 2 * widths[0] > 0
}

test "a vein that feeds more is thicker" (pixels: u16, more: u16) {
  expect 0 < vein_radius(F64(pixels) / 1e5) < vein_radius((F64(pixels) + F64(more) + 1) / 1e5)
}

test "a lone rib is as wide as the area beyond it calls for, at any size" {
  leaf = one_rib_leaf(each(300, 900))
  lines = Linework(leaf)
  side = leaf.outline.length_on_page(100)
  for y in [10.0, 30, 60, 90] {
    middle = leaf.grid.cell_at(leaf.outline.place_on_page(point(50, y)))
    drawn = F64(lines.veins[middle - 20..middle + 20].sum(level => Int(level))) / 255
    wanted = 2 * vein_radius(side * side * y / 100) * leaf.grid.scale
    expect 0.96 * wanted < drawn < 1.04 * wanted
  }
}

// In pixels. This counts each vein's load by following every pixel down to the stalk.
fn radii_by_counting(leaf: Leaf) -> List<F64> {
  var loads = List.filled(leaf.veins.nodes.size, 0)
  for pixel in leaf.pixels {
    for id in way_to_stalk(leaf.veins, pixel.feeder) { loads[id] += 1 }
  }

  loads.map(load => vein_radius(F64(load) / leaf.grid.scale.powi(2)) * leaf.grid.scale)
}

test "every vein is drawn as thick as the pixels that it feeds make it" {
  leaf = each(Shape.all).leaf(240)
  (grid, lines) = (leaf.grid, Linework(leaf))
  var wanted = List.filled(grid.size(), 0.0)
  for id, radius in radii_by_counting(leaf) {
    piece = leaf.veins.piece(id)
    for cell in grid.cells_within(Bounds.around([piece.from, piece.to]).padded(0.03)) {
      depth = radius - piece.distance_to(grid.center(cell)) * grid.scale
      wanted[cell] = max(wanted[cell], min(depth + 0.5, min(2 * radius, 1)))
    }
  }

  // The rim may hide some of a vein.
  for cell, cover in lines.veins {
    excess = F64(cover) - 255 * wanted[cell]
    expect -1 - F64(lines.rim[cell]) < excess < 1
  }
}

test "a bite leaves a hole from its day on, even in the lace" {
  center = point(Shape.oval.outline().base.x, 0.4)
  var leaf = Shape.oval.leaf(bites: [Bite(day_of(6, 1), center, 0.05)])
  lines = Linework(leaf)
  leaf.advance_to(each(day_of(5, 31), day_of(6, 1), day_of(12, 21)))
  color = painted(leaf, lines, Palette {})[leaf.grid.cell_at(center)]
  expect (color == Palette {}.background) == (leaf.day >= day_of(6, 1))
}

fn picture_in_june(bites: List<Bite>) -> List<u8> {
  var leaf = one_rib_leaf(400, bites)
  lines = Linework(leaf)
  leaf.advance_to(day_of(6, 1))
  paint(leaf, lines, Palette {}).file
}

test "a bite that just misses the blade leaves no stain on it" {
  edge = one_rib_leaf(64).outline.place_on_page(point(0, 50))
  hole = Disc { center: edge - point(0.026, 0), radius: 0.02 }
  expect picture_in_june([Bite.of_discs(0, [hole])]) == picture_in_june([])
}

// The rim and its soft edge reach about two pixels from the outline.
test "a bite shows just when it reaches the leaf" (nibble: Nibble, is_above: Bool, is_hit: Bool) {
  (along, radius) = (F64(nibble.x % 101), 0.0005 + F64(nibble.size) / 2000)
  (edge, outward) = if is_above {
    (point(along, 0), point(0, -1))
  } else {
    (point(0, along), point(-1, 0))
  }

  miss = if is_hit { -0.0004 - F64(nibble.y) / 1000 } else { (2.2 + F64(nibble.y) / 100) / 400 }
  center = one_rib_leaf(64).outline.place_on_page(edge) + outward * (radius + miss)
  bite = Bite.of_discs(0, [Disc { center, radius }])
  expect (picture_in_june([bite]) != picture_in_june([])) == is_hit
}

// A bite on the leaf with one rib, in its outline's units.
fn bite_at(day: Day, x: F64, y: F64, radius: F64) -> Bite {
  outline = one_rib_leaf(64).outline
  Bite(day, outline.place_on_page(point(x, y)), outline.length_on_page(radius))
}

test "a new bite shows unless it misses, or is inside an old hole, whatever the colors" {
  (x, y, radius, shows) = each(
    (50.0, 20.0, 3.0, true),    // the rib
    (0.0, 50.0, 3.0, true),     // the rim
    (50.0, 110.0, 3.0, true),   // the stalk
    (20.0, 20.0, 3.0, true),    // no vein
    (-9.0, 50.0, 3.0, false),   // beside the leaf
    (50.0, 60.0, 3.0, false),   // inside the old hole
    (50.0, 60.0, 15.0, false),  // the old hole again
  )

  day = each(day_of(7, 1), day_of(1, 10))
  var leaf = one_rib_leaf(200, [bite_at(0, 50, 60, 15), bite_at(day, x, y, radius)])
  lines = Linework(leaf)
  hidden = Palette { lace: Palette {}.background, vein: Palette {}.background }
  for today in day - 1..=day + 1 {
    leaf.advance_to(today)
    for palette in [Palette {}, hidden] {
      expect shows_new_bite(leaf, lines, palette) == (shows and today == day)
    }
  }
}

test "a hole's dark edge stays in the winter lace, even if it touches no vein" {
  bite = bite_at(each(day_of(6, 10), day_of(1, 10)), 20, 20, 5)
  var leaf = one_rib_leaf(200, [bite])
  lines = Linework(leaf)
  leaf.advance_to(day_of(1, 10))
  picture = painted(leaf, lines, Palette {})
  middle = leaf.grid.cell_at(bite.discs[0].center)
  expect picture[middle] == Palette {}.background
  for step in [1, -1, leaf.grid.width, -leaf.grid.width] {
    expect List.filled_by(12, i => picture[middle + i * step]).any(color => color.red() < 128)
  }
}

const black = colors.rgb(0, 0, 0)

// Only living veins have any blue, and only the lace has any red.
const vein_inks = Palette {
  spring: black,
  summer: black,
  gold: black,
  red: black,
  brown: black,
  vein: colors.rgb(0, 0, 255),
  lace: colors.rgb(255, 0, 0),
  background: black,
}

test "veins brown with their tissue, so a dead lobe has no living ones" {
  center = point(Shape.oval.outline().base.x, 0.4)
  var leaf = Shape.oval.leaf(200, [Bite(day_of(6, 1), center, 0.03)])
  lines = Linework(leaf)
  leaf.advance_to(day_of(7, 15))
  picture = painted(leaf, lines, vein_inks)
  on_veins = leaf.pixels.filter(pixel => {
    lines.veins[pixel.cell] > 0
      and lines.rim[pixel.cell] == 0
      and distance(leaf.grid.center(pixel.cell), center) > 0.05
  })

  for pixel in on_veins {
    cover = lines.veins[pixel.cell]
    expect picture[pixel.cell]
      == if pixel.tissue.is_fed() { colors.rgb(0, 0, cover) } else { colors.rgb(cover, 0, 0) }
  }

  expect 100 < on_veins.count(pixel => pixel.tissue.is_fed()) < on_veins.size - 100
}

test "a severed vein browns where it's wider than the blade, as on a leaflet's own stalk" {
  bitten = Shape.dumbbell.outline().place_on_page(point(40, 10))
  var leaf = Shape.dumbbell.leaf(900, [Bite(day_of(6, 1), bitten, 0.02)])
  lines = Linework(leaf)
  leaf.advance_to(day_of(7, 15))
  for cell, color in painted(leaf, lines, vein_inks) {
    if leaf.grid.center(cell).x > bitten.x { expect color.blue() == 0 }
  }
}

// Only the stalk may be far from any tissue. No vein's radius is as much as `reach`.
test "wherever a vein is drawn, it's alive or dead with tissue that's beside it" (
  shape: Shape,
  nibbles: [Nibble; 3],
  day: Day,
) {
  bites = nibbles.map(nibble => Nibble { ..nibble, day: 0 }.bite())
  var leaf = shape.leaf(150, bites)
  (grid, lines, reach) = (leaf.grid, Linework(leaf), 0.025)
  leaf.advance_to(day)
  stalk_line = Segment { from: leaf.outline.foot, to: leaf.outline.base }
  stages = Map.of(leaf.pixels, pixel => (pixel.cell, pixel.tissue.stage()))
  for cell, color in painted(leaf, lines, vein_inks) {
    place = grid.center(cell)
    if lines.veins[cell] == 0 or stalk_line.distance_to(place) < reach { continue }
    nearby =
      grid.cells_within(Bounds.around([place]).padded(reach)).filter_map(near => stages.get(near))
    if color.blue() > 0 { expect nearby.any(stage => stage.is_alive) }

    is_stained =
      bites.any(bite => bite.discs.any(disc => distance(disc.center, place) < disc.radius + reach))
    if nearby.all(stage => stage is :green) and not is_stained {
      expect color.blue() == lines.veins[cell]
    }
  }
}

// The color halfway along the stalk.
fn stalk_color_on(take leaf: Leaf, day: Day) -> colors.Color {
  lines = Linework(leaf)
  leaf.advance_to(day)
  base = leaf.veins.nodes.find_where(node => node.at == leaf.outline.base) else panic("no stalk")
  painted(leaf, lines, vein_inks)[leaf.grid.cell_at(leaf.veins.nodes[base / 2].at)]
}

test "the stalk is green until the ribs turn, and is lace once they've died" {
  leaf = Shape.oval.leaf(200)
  expect stalk_color_on(leaf, each(0, day_of(7, 15), day_of(10, 10))) == vein_inks.vein
  expect 0 < stalk_color_on(leaf, day_of(11, 1)).red() < 255
  expect stalk_color_on(leaf, day_of(11, 20)) == vein_inks.lace
}

test "a stalk that lies over a lobe keeps its own color and rim, as the lobe browns under it" {
  var leaf = Shape.lily_pad.leaf(900)
  (grid, lines, radius) = (leaf.grid, Linework(leaf), radii_by_counting(leaf)[stalk_foot])
  leaf.advance_to(each(day_of(7, 15), day_of(11, 10)))
  picture = painted(leaf, lines, vein_inks)
  own_color = to_color(vein_inks.vein_color(leaf.freshest_tissue()))
  pieces = List.filled_by(leaf.veins.base + 1, id => leaf.veins.piece(id))
  var covered = 0
  for pixel in leaf.pixels {
    place = grid.center(pixel.cell)
    if not 0.03 < distance(place, leaf.outline.base) < 0.2 { continue }
    away = pieces.map(piece => piece.distance_to(place)).min() else panic("a stalk has pieces")
    depth = radius - away * grid.scale
    if depth > 0.5 {
      expect picture[pixel.cell] == own_color
      covered += 1
    } else if -0.9 < depth < -0.5 {
      expect picture[pixel.cell] == vein_inks.lace
    }
  }

  expect covered > 500
}

test "a stalk that's bitten through browns in summer" {
  leaf = Shape.oval.leaf(200, [Bite(day_of(6, 1), Shape.oval.outline().foot, 0.02)])
  expect stalk_color_on(leaf, day_of(5, 31)) == vein_inks.vein
  expect stalk_color_on(leaf, day_of(7, 1)) == vein_inks.lace
}

test "the stalk stays green while it feeds the leaf, even if the pixel where it joins is eaten" {
  unbitten = Shape.oval.leaf(200)
  joint = unbitten.grid.center(unbitten.grid.cell_at(unbitten.outline.base))
  var leaf = Shape.oval.leaf(200, [Bite(0, joint, 1e-5)])
  expect stalk_color_on(leaf, day_of(7, 15)) == vein_inks.vein
  leaf.advance_to(day_of(7, 15))
  expect leaf.count(:gone) == 1 and leaf.loads()[stalk_foot] > leaf.pixels.size / 2
}

fn to_color(mix: Rgb) -> colors.Color { colors.rgb(to_byte(mix.r), to_byte(mix.g), to_byte(mix.b)) }

test "between the veins, each pixel shows its own tissue on that day" {
  center = point(Shape.oval.outline().base.x, 0.4)
  var leaf = Shape.oval.leaf(150, [Bite(day_of(4, 20), center, 0.03)])
  (lines, palette) = (Linework(leaf), Palette {})
  leaf.advance_to(each(day_of(4, 28), day_of(7, 15), day_of(10, 5), day_of(11, 10)))
  picture = painted(leaf, lines, palette)
  bare = leaf.pixels.filter(pixel => {
    [lines.veins[pixel.cell], lines.shadows[pixel.cell], lines.rim[pixel.cell]] == [0, 0, 0]
      and distance(leaf.grid.center(pixel.cell), center) > 0.05
  })

  expect bare.size > leaf.pixels.size / 2
  for pixel in bare {
    shade = mottle(leaf.grid.center(pixel.cell))
    expect picture[pixel.cell] == to_color(palette.tissue_color(pixel.tissue, leaf.day, shade))
  }
}

test "in winter nothing is left between the veins, not even their shadows" {
  var leaf = Shape.star.leaf(200)
  lines = Linework(leaf)
  leaf.advance_to(day_of(12, 21))
  for cell, color in painted(leaf, lines, Palette {}) {
    if lines.veins[cell] == 0 and lines.rim[cell] == 0 { expect color == Palette {}.background }
  }
}

test "the hole that's painted is the one that was eaten" {
  bite = Bite(0, point(Shape.oval.outline().base.x, 0.4), 0.1)
  var leaf = Shape.oval.leaf(200, [bite])
  lines = Linework(leaf)
  leaf.advance_to(0)
  picture = painted(leaf, lines, Palette {})
  for pixel in leaf.pixels.filter(pixel => lines.rim[pixel.cell] == 0) {
    place = leaf.grid.center(pixel.cell)
    is_deep = bite.discs.any(disc => distance(disc.center, place) < disc.radius - 0.5 / 200)
    if is_deep { expect picture[pixel.cell] == Palette {}.background }
    if pixel.tissue.supply is not :eaten { expect picture[pixel.cell] != Palette {}.background }
  }
}

// From left to right across this place, `vein_inks` show lace, then living vein, then lace again.
fn expect_vein_between_rims(picture: [colors.Color], leaf: Leaf, place: Point) {
  middle = leaf.grid.cell_at(place)
  across = picture[middle - 20..middle + 20].filter(color => color != black)
  var is_vein = across.map(color => color.blue() > color.red())
  is_vein.dedup()
  expect is_vein == [false, true, false] and across.has(vein_inks.vein)
}

test "a rim of lace runs around the blade and the stalk, and the fine veins stop at it" {
  leaf = Shape.oval.leaf(600)
  picture = painted(leaf, Linework(leaf), vein_inks)
  for side in leaf.outline.edge {
    if distance(side.from, leaf.outline.base) < 0.03 { continue }

    // The rim's radius is 0.9 of a pixel, and the edge may pass 0.71 from this pixel's center.
    expect picture[leaf.grid.cell_at(side.from)].red() >= 176
  }

  expect_vein_between_rims(picture, leaf, leaf.outline.foot.mix(leaf.outline.base, 0.5))
}

// The leaflet is too small for its rib to count as thick, so that's only drawn for sticking out.
test "a vein that's wider than a hair-thin neck runs up it, with a rim on both sides" {
  outline = Outline(svg_path.parse("M50 100 H0 V30 H50 V10 H45 V0 H55 V10 H50.01 V30 H100 V100Z"))
  var leaf = Leaf(outline, growth.grow(outline, 80), [], 1600)
  lines = Linework(leaf)
  leaf.advance_to(day_of(7, 15))
  expect leaf.pixels.size == 1_084_021 and leaf.loads()[stalk_foot] == 1_084_021

  picture = painted(leaf, lines, vein_inks)
  for y in 11..30 {
    expect_vein_between_rims(picture, leaf, outline.place_on_page(point(50, F64(y))))
  }
}

const blue = colors.rgb(0, 0, 255)

// In spring, only the rim has any red, and only the background has any green.
const rim_inks = Palette {
  ..vein_inks,
  spring: blue,
  summer: blue,
  background: colors.rgb(0, 255, 0),
}

// Counts the places where tissue or a vein touches the background, with no rim between them.
fn breaks_in_rim(leaf: Leaf) -> Int {
  stalk_line = Segment { from: leaf.outline.foot, to: leaf.outline.base }
  var sides = List<Int>()
  for cell, color in painted(leaf, Linework(leaf), rim_inks) {
    // In pixels. The stalk's rim can be less than one, and a line's ink may be split between two.
    is_by_stalk = stalk_line.distance_to(leaf.grid.center(cell)) < 0.02 + 1 / leaf.grid.scale
    width = if is_by_stalk { min(0.0016 * leaf.grid.scale, 1) } else { 1 }
    is_rim = F64(color.red()) >= 0.45 * 255 * width
    sides.push(if is_rim { 0 } else if color.blue() > color.green() { 1 } else { -1 })
  }

  var breaks = 0
  for cell in 0..sides.size - leaf.grid.width {
    breaks += [1, leaf.grid.width].count(step => sides[cell] * sides[cell + step] < 0)
  }

  breaks
}

test "the rim goes around the ribs of a ginkgo, which are wider than its blade by the stalk" {
  ginkgo = Outline(svg_path.parse("M50 100 Q48 60 0 40 Q50 -20 100 40 Q52 60 50 100Z"))
  expect breaks_in_rim(Leaf(ginkgo, growth.grow(ginkgo, 80), [], each(200, 1600))) == 0
}

test "an unbitten leaf's rim is unbroken, at any size" {
  outline = each(Shape.all).outline()
  expect breaks_in_rim(Leaf(outline, growth.grow(outline, 20), [], each(64, 150, 400, 1000))) == 0
}

test "it's unbroken around any scribble" (corners: List<(i8, i8)>, extra_pixels: u8) {
  outline = scribble(corners) else return
  expect breaks_in_rim(Leaf(outline, growth.grow(outline, 8), [], 64 + 3 * Int(extra_pixels))) == 0
}

test "and in any notch, even a hairline that veins cross" (notch: Notch, extra_pixels: u8) {
  outline = notch.outline()
  veins = growth.grow(outline, 8, least: 200)
  expect breaks_in_rim(Leaf(outline, veins, [], 700 - 2 * Int(extra_pixels))) == 0
}

test "and around a thick rib that runs along the very edge of the smallest picture" {
  hook = Outline(svg_path.parse("M0 50 V0 H100 V100 H20 V20 H99.99 V0.01 H0.01 V50"))
  expect breaks_in_rim(Leaf(hook, growth.grow(hook, 8), [], 64)) == 0
}

test "the silhouette is what the unbitten leaf tints, and bites tint nothing else" (
  shape: Shape,
  nibbles: [Nibble; 3],
  day: Day,
) {
  white = colors.rgb(255, 255, 255)
  palette = Palette { vein: white, lace: white, background: black }
  var leaf = shape.leaf(bites: nibbles.map(nibble => nibble.bite()))
  lines = Linework(leaf)
  (own, unbitten) = (lines.silhouette(leaf), painted(leaf, lines, palette))
  leaf.advance_to(day)
  for cell, color in painted(leaf, lines, palette) {
    is_own = own.lines[cell / own.width].any(run => run.from <= cell % own.width < run.to)
    expect is_own == (unbitten[cell] != black)
    expect is_own or color == black
  }
}
