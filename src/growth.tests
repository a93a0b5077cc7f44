import ./geometry { encloses }
import ./shapes { Shape, scribble }
import ./svg_path

// Goes by the outline and the veins' own geometry, and not by the distances that they grew from.
fn expect_well_grown(outline: Outline, fineness: Fineness) {
  veins = grow(outline, fineness)
  grid = Grid(outline, fineness * cells_per_mesh)
  expect veins.nodes[veins.base].at == outline.base
  for id in veins.base + 1..veins.nodes.size {
    piece = veins.piece(id)
    expect piece.length() * max(grid.scale, F64(least_cells)) < 6
    expect encloses(outline.edge, piece.to)
      or outline.edge.any(side => side.distance_to(piece.to) < 1e-12)
  }

  for cell, is_blade in grid.blade(outline) {
    center = grid.center(cell)
    expect not is_blade or veins.nodes.any(node => distance(node.at, center) * grid.scale < 7)
  }
}

fn rib_tips(veins: Veins) -> List<Point> {
  ribs = veins.nodes.filter(node => node.rank is :rib)
  ribs.filter(tip => not ribs.any(node => veins.nodes[node.parent] == tip)).map(tip => tip.at)
}

test "veins are unbroken, stay in the blade and serve all of it" {
  expect_well_grown(each(Shape.all).outline(), each(8, 20))
}

test "in any scribble, veins are unbroken, stay in the blade and serve all of it" (
  corners: List<(i8, i8)>,
) {
  expect_well_grown(scribble(corners) else return, 8)
}

test "no vein pokes out where the outline only clips a cell's corner" {
  outline = scribble([(-39, 78), (14, -67), (103, 7), (109, -76)]) else panic("it has an area")
  expect_well_grown(outline, 8)
}

// Whether some vein, past the stalk, runs through the air farther than this from the blade.
fn strays(outline: Outline, veins: Veins, limit: F64) -> Bool {
  expect veins.nodes[veins.base].at == outline.base
  for id in veins.base + 1..veins.nodes.size {
    piece = veins.piece(id)
    for step in 0..16 {
      place = piece.from.mix(piece.to, F64(step) / 16)
      if not encloses(outline.edge, place)
          and outline.edge.all(side => side.distance_to(place) > limit) {
        return true
      }
    }
  }

  false
}

// As a fraction of the page. The rim hides about half of this.
const leeway = 0.002

test "the veins of a coarse lace go around the slits in a leaf" {
  outline = Outline(svg_path.parse("M50 100 0 62 44 70 44 69 0 60 50 0 100 60 56 69 56 70 100 62"))
  expect not strays(outline, grow(outline, 20), leeway)
}

// A slit from the left side of a square, of any depth and slant. It may taper, or be a hairline.
data Slit { mouth: u8, x: u8, y: u8, mouth_width: u8, end_width: u8 }

fn Slit.outline(self) -> Outline {
  (mouth, x, y) = (10 + (@mouth *% 97) % 80, 30 + (@x *% 59) % 65, 10 + (@y *% 43 +% 50) % 80)
  (mouth_width, end_width) = (F64(@mouth_width % 32) / 10, F64(@end_width % 32) / 10)
  slit = "V{F64(mouth) + mouth_width} L{x} {F64(y) + end_width} V{y} L0 {mouth}"
  Outline(svg_path.parse("M50 100 H0 {slit} V0 H100 V100"))
}

test "no vein leaps a slit, however coarse the lace is" (slit: Slit, coarseness: u8) {
  outline = slit.outline()
  expect not strays(outline, grow(outline, 8 + Int(coarseness % 73)), leeway)
}

test "no vein leaves the blade of any sample shape" {
  outline = each(Shape.all).outline()
  expect not strays(outline, grow(outline, each(8, 80)), leeway)
}

test "no vein leaves the blade of any scribble" (corners: List<(i8, i8)>) {
  outline = scribble(corners) else return
  expect not strays(outline, grow(outline, 20), leeway)
}

test "a plain leaf has one rib, which runs to its tip" {
  [tip] = rib_tips(grow(Shape.oval.outline(), 20)) else panic("expected one rib")
  expect tip.y < 0.05
}

test "a lobed leaf has a rib in each lobe" {
  expect rib_tips(grow(Shape.star.outline(), 20)).size == 5
}

test "the threads close the lace's meshes, so there's no long way between the veins" {
  outline = Shape.oval.outline()
  veins = grow(outline, 30)
  grid = Grid(outline, 600)
  var is_open = grid.blade(outline)
  for wall in outline.edge + List.filled_by(veins.nodes.size, id => veins.piece(id)) {
    // A wall is two cells thick, or a diagonal step could slip through it.
    for cell in grid.cells_along(wall) {
      is_open[cell] = false
      is_open[cell + 1] = false
    }
  }

  for start in 0..grid.size() by 4999 {
    mesh = Distances(grid, is_open, [Source { cell: start, label: 0 }])
    for cell in 0..grid.size() {
      if mesh.at(cell) is some(length) { expect length < 100 * straight }
    }
  }
}
