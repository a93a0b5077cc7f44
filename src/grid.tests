import ./geometry { encloses }
import ./shapes { Shape }

test "the blade covers what the outline encloses, and less than a cell more" {
  outline = each(Shape.all).outline()
  grid = Grid(outline, 64)
  for cell, is_blade in grid.blade(outline) {
    center = grid.center(cell)
    expect grid.cell_at(center) == cell
    if encloses(outline.edge, center) {
      expect is_blade
    } else if is_blade {
      expect outline.edge.any(side => side.distance_to(center) * grid.scale < 0.71)
    }
  }
}

test "a place off the page has no cell" {
  grid = Grid(Shape.oval.outline(), 64)
  expect grid.find_cell(each(point(-0.001, 0.5), point(0.99, 0.5), point(0.1, 1))) is none
}
