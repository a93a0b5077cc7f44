import ./geometry { point }
import ./shapes { Shape }
import ./svg_path

test "the stalk hangs straight down from a symmetrical leaf, even out of a notch" {
  outline = each(Shape.oval, Shape.heart, Shape.star).outline()
  expect (outline.foot.x - outline.base.x).abs() < 1e-9
  expect outline.foot.y > outline.base.y
}

test "an outline has to enclose something" {
  flat = each("M1 1", "M0 0 5 5", "M2 2 2 2 2 2", "M0 0 1 3 2 6 5 15")
  expect Outline(svg_path.parse(flat)) fails BadOutline.no_area
}

fn is_refused(corners: [Point]) -> Bool {
  _ = Outline(corners) catch :no_area { return true }
  false
}

test "any path that's traced twice, or there and back by other steps, is refused" (
  steps: List<(i8, i8)>,
) {
  path = steps.map(((x, y)) => point(F64(x), F64(y)) / 7)
  expect is_refused(path + path)

  var retraced = copy path
  for i in reverse 1..path.size {
    retraced.extend([path[i].mix(path[i - 1], 0.3), path[i - 1]])
  }

  expect is_refused(retraced)
}

test "a triangle is refused just when it's flat, even with a bare line for a tail" (
  places: [(i8, i8); 4],
) {
  [a, b, c, tail] = places.map(((x, y)) => point(F64(x), F64(y))) else panic("there are four")
  expect is_refused([a, b, c, a, tail]) == ((b - a).cross(c - a) == 0)
}

test "a thin leaf needs a millionth of the square on its longer side, whichever way it points" {
  along = heading(each(0.0, 0.03, 0.125, 0.25, 0.6))
  square = along.max_abs_component().powi(2)
  for (area, is_too_thin) in [(0.9e-6, true), (1.1e-6, false)] {
    widest = along * 0.5 + along.perpendicular() * 2 * area * square
    expect is_refused([point(0, 0), widest, along]) == is_too_thin
  }
}

test "loops that go opposite ways don't cancel, and a third tracing fills the outline again" {
  path =
    each("M0 0 10 10 10 0 0 10", "M0 0 10 0 0 10 10 10", "M0 0 9 0 9 9 0 0 9 0 9 9 0 0 9 0 9 9")
  expect not is_refused(svg_path.parse(path))
}

test "numbers that overflow are refused" {
  huge = each("m1e308 0 1e308 0 0 1", "M-1e308 0 1e308 0 0 1")
  expect Outline(svg_path.parse(huge)) fails BadOutline.too_large
}

test "any outline that's accepted fits on the page with a margin" (corners: List<(F64, F64)>) {
  outline = Outline(corners.map(((x, y)) => point(x, y))) catch _ { return }
  expect outline.page.max_abs_component() == 1
  for place in outline.edge.map(side => side.from) + [outline.foot] {
    expect 0.03 < place.x < outline.page.x - 0.03 and 0.03 < place.y < outline.page.y - 0.03
  }
}
