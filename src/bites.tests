import ./geometry { point }
import ./shapes { Nibble, Shape }

fn covers(bite: Bite, place: Point) -> Bool {
  bite.discs.any(disc => distance(disc.center, place) < disc.radius)
}

// The proofs about holes go by `cells`, so this is what ties them to the hole's shape.
fn expect_eats_what_it_covers(bite: Bite) {
  grid = Grid(Shape.star.outline(), 100)
  var is_open = List.filled(grid.size(), true)
  bite.eat(edit is_open, grid)
  for cell, is_left in is_open { expect is_left != covers(bite, grid.center(cell)) }
}

test "a bite eats just the cells whose centers it covers" (nibble: Nibble) {
  expect_eats_what_it_covers(nibble.bite())
}

test "a large bite eats just the cells that it covers, even over the page's edge" {
  center = each(point(0.5, 0.5), point(0, 0), point(1.2, 0.9))
  expect_eats_what_it_covers(Bite(0, center, each(0.45, 3.0)))
}

test "a hole's edge lies between 60% of its radius and all of it" (x: u8, y: u8) {
  center = point(F64(x), F64(y)) / 255
  bite = Bite(0, center, 0.1)
  for degree in 0..360 {
    direction = heading(F64(degree) / 360)
    expect covers(bite, center + direction * 0.0599)
    expect not covers(bite, center + direction * 0.1001)
  }
}

test "a bite severs a vein anywhere along its center line, and not beside it" {
  bite = Bite.of_discs(0, [Disc { center: point(0, 0), radius: 1 }])
  expect bite.severs(Segment { from: point(-5, 0.99), to: point(5, 0.99) })
  expect bite.severs(Segment { from: point(0.99, 0), to: point(5, 0) })
  expect bite.severs(Segment { from: point(5, 0), to: point(0.99, 0) })
  expect not bite.severs(Segment { from: point(-5, 1.01), to: point(5, 1.01) })
  expect not bite.severs(Segment { from: point(1.01, 0), to: point(5, 0) })
}
