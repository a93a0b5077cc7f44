import ./geometry { point }
import ./shapes { Shape }
import ./svg_path

test "the stalk hangs straight down from a symmetrical leaf, even out of a notch" {
  outline = each(Shape.oval, Shape.heart, Shape.star).outline()
  expect (outline.foot.x - outline.base.x).abs() < 1e-9
  expect outline.foot.y > outline.base.y
}

test "an outline has to enclose something" {
  flat = each("M1 1", "M0 0 5 5", "M2 2 2 2 2 2", "M0 0 1 3 2 6 5 15")
  expect Outline(svg_path.parse(flat)) fails BadOutline.no_area
}

test "numbers that overflow are refused" {
  huge = each("m1e308 0 1e308 0 0 1", "M-1e308 0 1e308 0 0 1")
  expect Outline(svg_path.parse(huge)) fails BadOutline.too_large
}

test "any outline that's accepted fits on the page with a margin" (corners: List<(F64, F64)>) {
  outline = Outline(corners.map(((x, y)) => point(x, y))) catch _ { return }
  expect outline.page.max_abs_component() == 1
  for place in outline.edge.map(side => side.from) + [outline.foot] {
    expect 0.03 < place.x < outline.page.x - 0.03 and 0.03 < place.y < outline.page.y - 0.03
  }
}
