import colors
import ./calendar { Day, day_of }
import ./geometry { Bounds, Point, Segment, point }
import ./growth
import ./outline { Outline }
import ./pigments { Palette }
import ./readback { black, painted, to_color, vein_inks }
import ./shapes { Nibble, Notch, Shape, one_rib_leaf, scribble, way_to_stalk }
import ./svg_path

// Takes the narrowest of several rows, since a branch may join the rib in any one of them.
fn midrib_width(leaf: Leaf, lines: Linework, y: F64) -> Int {
  widths = List.filled_by(12, row => {
    middle = leaf.grid.cell_at(point(leaf.outline.base.x, y)) + row * leaf.grid.width
    lines.veins[middle - 6..middle + 7].sum(level => Int(level))
  })

  widths.sorted()[0]
}

test "the midrib thickens toward the stalk" {
  leaf = Shape.oval.leaf(600)
  lines = Linework(leaf)
  widths = [0.15, 0.4, 0.7, 0.82].map(y => midrib_width(leaf, lines, y))
  expect widths.is_sorted() and widths[3] > 2 * widths[0] > 0
}

test "a vein that feeds more is thicker" (pixels: u16, more: u16) {
  expect 0 < vein_radius(F64(pixels) / 1e5) < vein_radius((F64(pixels) + F64(more) + 1) / 1e5)
}

test "a lone rib is as wide as the area beyond it calls for, at any size" {
  leaf = one_rib_leaf(each(300, 900))
  lines = Linework(leaf)
  side = leaf.outline.length_on_page(100)
  for y in [10.0, 30, 60, 90] {
    middle = leaf.grid.cell_at(leaf.outline.place_on_page(point(50, y)))
    drawn = F64(lines.veins[middle - 20..middle + 20].sum(level => Int(level))) / 255
    wanted = 2 * vein_radius(side * side * y / 100) * leaf.grid.scale
    expect 0.96 * wanted < drawn < 1.04 * wanted
  }
}

// In pixels. This counts each vein's load by following every pixel down to the stalk.
fn radii_by_counting(leaf: Leaf) -> List<F64> {
  var loads = List.filled(leaf.veins.nodes.size, 0)
  for pixel in leaf.pixels {
    for id in way_to_stalk(leaf.veins, pixel.feeder) { loads[id] += 1 }
  }

  loads.map(load => vein_radius(F64(load) / leaf.grid.scale.powi(2)) * leaf.grid.scale)
}

test "every vein is drawn as thick as the pixels that it feeds make it" {
  leaf = each(Shape.all).leaf(240)
  (grid, lines) = (leaf.grid, Linework(leaf))
  var wanted = List.filled(grid.size(), 0.0)
  for id, radius in radii_by_counting(leaf) {
    piece = leaf.veins.piece(id)
    for cell in grid.cells_within(Bounds.around([piece.from, piece.to]).padded(0.03)) {
      depth = radius - piece.distance_to(grid.center(cell)) * grid.scale
      wanted[cell] = max(wanted[cell], min(depth + 0.5, min(2 * radius, 1)))
    }
  }

  // The rim may hide some of a vein.
  for cell, cover in lines.veins {
    excess = F64(cover) - 255 * wanted[cell]
    expect -1 - F64(lines.rim[cell]) < excess < 1
  }
}

test "a stalk that lies over a lobe keeps its own color and rim, as the lobe browns under it" {
  var leaf = Shape.lily_pad.leaf(900)
  (grid, lines, radius) = (leaf.grid, Linework(leaf), radii_by_counting(leaf)[stalk_foot])
  leaf.advance_to(each(day_of(7, 15), day_of(11, 10)))
  picture = painted(leaf, lines, vein_inks)
  own_color = to_color(vein_inks.vein_color(leaf.freshest_tissue()))
  pieces = List.filled_by(leaf.veins.base + 1, id => leaf.veins.piece(id))
  var covered = 0
  for pixel in leaf.pixels {
    place = grid.center(pixel.cell)
    if not 0.03 < distance(place, leaf.outline.base) < 0.2 { continue }
    away = pieces.map(piece => piece.distance_to(place)).min() else panic("a stalk has pieces")
    depth = radius - away * grid.scale
    if depth > 0.5 {
      expect picture[pixel.cell] == own_color
      covered += 1
    } else if -0.9 < depth < -0.5 {
      expect picture[pixel.cell] == vein_inks.lace
    }
  }

  expect covered > 500
}

// From left to right across this place, `vein_inks` show lace, then living vein, then lace again.
fn expect_vein_between_rims(picture: [colors.Color], leaf: Leaf, place: Point) {
  middle = leaf.grid.cell_at(place)
  across = picture[middle - 20..middle + 20].filter(color => color != black)
  var is_vein = across.map(color => color.blue() > color.red())
  is_vein.dedup()
  expect is_vein == [false, true, false] and across.has(vein_inks.vein)
}

test "a rim of lace runs around the blade and the stalk, and the fine veins stop at it" {
  leaf = Shape.oval.leaf(600)
  picture = painted(leaf, Linework(leaf), vein_inks)
  for side in leaf.outline.edge {
    if distance(side.from, leaf.outline.base) < 0.03 { continue }

    // The rim's radius is 0.9 of a pixel, and the edge may pass 0.71 from this pixel's center.
    expect picture[leaf.grid.cell_at(side.from)].red() >= 176
  }

  expect_vein_between_rims(picture, leaf, leaf.outline.foot.mix(leaf.outline.base, 0.5))
}

// The leaflet is too small for its rib to count as thick, so that's only drawn for sticking out.
test "a vein that's wider than a hair-thin neck runs up it, with a rim on both sides" {
  outline = Outline(svg_path.parse("M50 100 H0 V30 H50 V10 H45 V0 H55 V10 H50.01 V30 H100 V100Z"))
  var leaf = Leaf(outline, growth.grow(outline, 80), [], 1600)
  lines = Linework(leaf)
  leaf.advance_to(day_of(7, 15))
  expect leaf.pixels.size == 1_084_021 and leaf.loads()[stalk_foot] == 1_084_021

  picture = painted(leaf, lines, vein_inks)
  for y in 11..30 {
    expect_vein_between_rims(picture, leaf, outline.place_on_page(point(50, F64(y))))
  }
}

const blue = colors.rgb(0, 0, 255)

// In spring, only the rim has any red, and only the background has any green.
const rim_inks = Palette {
  ..vein_inks,
  spring: blue,
  summer: blue,
  background: colors.rgb(0, 255, 0),
}

// Counts the places where tissue or a vein touches the background, with no rim between them.
fn breaks_in_rim(leaf: Leaf) -> Int {
  stalk_line = Segment { from: leaf.outline.foot, to: leaf.outline.base }
  lines = Linework(leaf)
  (picture, blade) = (painted(leaf, lines, rim_inks), leaf.grid.blade(leaf.outline))
  var sides = List<Int>()
  for cell, color in picture {
    // In pixels. The stalk's rim can be less than one, and a line's ink may be split between two.
    is_by_stalk = stalk_line.distance_to(leaf.grid.center(cell)) < 0.02 + 1 / leaf.grid.scale
    width = if is_by_stalk { min(0.0016 * leaf.grid.scale, 1) } else { 1 }
    is_rim = F64(color.red()) >= 0.45 * 255 * width
    sides.push(if is_rim { 0 } else if color.blue() > color.green() { 1 } else { -1 })
  }

  var breaks = 0
  for cell in 0..sides.size - leaf.grid.width {
    for next in [cell + 1, cell + leaf.grid.width] {
      if sides[cell] * sides[next] >= 0 { continue }

      // A vein's own rim isn't drawn on the blade, where the edge's may cover only 0.69 of a pixel.
      // If the vein hides enough of that to leave under 0.45, the two pixels still have 0.79.
      is_vein_on_edge = [cell, next].any(either => blade[either] and lines.veins[either] > 0)
      ink = (F64(picture[cell].red()) + F64(picture[next].red())) / 255
      if not (is_vein_on_edge and ink >= 0.79) { breaks += 1 }
    }
  }

  breaks
}

test "the rim goes around the ribs of a ginkgo, which are wider than its blade by the stalk" {
  ginkgo = Outline(svg_path.parse("M50 100 Q48 60 0 40 Q50 -20 100 40 Q52 60 50 100Z"))
  expect breaks_in_rim(Leaf(ginkgo, growth.grow(ginkgo, 80), [], each(200, 1600))) == 0
}

test "an unbitten leaf's rim is unbroken, at any size" {
  outline = each(Shape.all).outline()
  expect breaks_in_rim(Leaf(outline, growth.grow(outline, 20), [], each(64, 150, 400, 1000))) == 0
}

test "the rim is unbroken around any scribble" (corners: List<(i8, i8)>, extra_pixels: u8) {
  outline = scribble(corners) else return
  expect breaks_in_rim(Leaf(outline, growth.grow(outline, 8), [], 64 + 3 * Int(extra_pixels))) == 0
}

test "the rim is thin but unbroken where a rib half covers a pixel that the edge only clips" {
  path = """
    M62,8 22,47 14,52 111,-14 5,12 -39,-45 66,5 7,-29 -21,-67 -48,-16 83,117 -72,-94 53,-10 -59,74
    -106,105 35,35 87,-83 -17,114 -65,-12 29,-9 -4,122 9,116 -47,27 116,91 -2,-55 7,-10 58,-2
    -28,-42 34,-4 25,34 40,-50 -48,86 -126,123 52,-126 8,-127 -52,120 -21,75 57,-109 57,-28
    -25,-117 -70,66 -16,-121 -67,66 -75,17 9,9 -28,63 79,-103 68,-16 62,-108 -28,-98 -107,-31
    """
  outline = Outline(svg_path.parse(path))
  leaf = Leaf(outline, growth.grow(outline, 8), [], 526)
  expect breaks_in_rim(leaf) == 0

  (picture, clipped) = (painted(leaf, Linework(leaf), rim_inks), 165 * leaf.grid.width + 266)
  expect picture[clipped..clipped + 2].map(color => color.red()) == [113, 111]
}

test "the rim is unbroken in any notch, even a hairline that veins cross" (
  notch: Notch,
  extra_pixels: u8,
) {
  outline = notch.outline()
  veins = growth.grow(outline, 8, least: 200)
  expect breaks_in_rim(Leaf(outline, veins, [], 700 - 2 * Int(extra_pixels))) == 0
}

test "the rim is unbroken around a thick rib along the very edge of the smallest picture" {
  hook = Outline(svg_path.parse("M0 50 V0 H100 V100 H20 V20 H99.99 V0.01 H0.01 V50"))
  expect breaks_in_rim(Leaf(hook, growth.grow(hook, 8), [], 64)) == 0
}

test "the silhouette is what the unbitten leaf tints, and bites tint nothing else" (
  shape: Shape,
  nibbles: [Nibble; 3],
  day: Day,
) {
  white = colors.rgb(255, 255, 255)
  palette = Palette { vein: white, lace: white, background: black }
  var leaf = shape.leaf(bites: nibbles.map(nibble => nibble.bite()))
  lines = Linework(leaf)
  (own, unbitten) = (lines.silhouette(leaf), painted(leaf, lines, palette))
  leaf.advance_to(day)
  for cell, color in painted(leaf, lines, palette) {
    is_own = own.lines[cell / own.width].any(run => run.from <= cell % own.width < run.to)
    expect is_own == (unbitten[cell] != black)
    expect is_own or color == black
  }
}
