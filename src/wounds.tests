import ./calendar { day_of }
import ./geometry { distance, point }
import ./picture { paint }
import ./pigments { Palette }
import ./readback { painted }
import ./shapes { Nibble, Shape, on_midrib, one_rib_bite, one_rib_leaf }

test "a bite leaves a hole from its day on, even in the lace" {
  center = on_midrib()
  var leaf = Shape.oval.leaf(bites: [Bite(day_of(6, 1), center, 0.05)])
  lines = Linework(leaf)
  leaf.advance_to(each(day_of(5, 31), day_of(6, 1), day_of(12, 21)))
  color = painted(leaf, lines, Palette {})[leaf.grid.cell_at(center)]
  expect (color == Palette {}.background) == (leaf.day >= day_of(6, 1))
}

fn picture_in_june(bites: List<Bite>) -> List<u8> {
  var leaf = one_rib_leaf(400, bites)
  lines = Linework(leaf)
  leaf.advance_to(day_of(6, 1))
  paint(leaf, lines, Palette {}).file
}

test "a bite that just misses the blade leaves no stain on it" {
  edge = one_rib_leaf(64).outline.place_on_page(point(0, 50))
  hole = Disc { center: edge - point(0.026, 0), radius: 0.02 }
  expect picture_in_june([Bite.of_discs(0, [hole])]) == picture_in_june([])
}

// The rim and its soft edge reach about two pixels from the outline.
test "a bite shows just when it reaches the leaf" (nibble: Nibble, is_above: Bool, is_hit: Bool) {
  (along, radius) = (F64(nibble.x % 101), 0.0005 + F64(nibble.size) / 2000)
  (edge, outward) = if is_above {
    (point(along, 0), point(0, -1))
  } else {
    (point(0, along), point(-1, 0))
  }

  miss = if is_hit { -0.0004 - F64(nibble.y) / 1000 } else { (2.2 + F64(nibble.y) / 100) / 400 }
  center = one_rib_leaf(64).outline.place_on_page(edge) + outward * (radius + miss)
  bite = Bite.of_discs(0, [Disc { center, radius }])
  expect (picture_in_june([bite]) != picture_in_june([])) == is_hit
}

test "a hole's dark edge stays in the winter lace, even if it touches no vein" {
  bite = one_rib_bite(each(day_of(6, 10), day_of(1, 10)), 20, 20, 5)
  var leaf = one_rib_leaf(200, [bite])
  lines = Linework(leaf)
  leaf.advance_to(day_of(1, 10))
  picture = painted(leaf, lines, Palette {})
  middle = leaf.grid.cell_at(bite.discs[0].center)
  expect picture[middle] == Palette {}.background
  for step in [1, -1, leaf.grid.width, -leaf.grid.width] {
    expect List.filled_by(12, i => picture[middle + i * step]).any(color => color.red() < 128)
  }
}

test "the hole that's painted is the one that was eaten" {
  bite = Bite(0, on_midrib(), 0.1)
  var leaf = Shape.oval.leaf(200, [bite])
  lines = Linework(leaf)
  leaf.advance_to(0)
  picture = painted(leaf, lines, Palette {})
  for pixel in leaf.pixels.filter(pixel => lines.rim[pixel.cell] == 0) {
    place = leaf.grid.center(pixel.cell)
    is_deep = bite.discs.any(disc => distance(disc.center, place) < disc.radius - 0.5 / 200)
    if is_deep { expect picture[pixel.cell] == Palette {}.background }
    if pixel.tissue.supply is not :eaten { expect picture[pixel.cell] != Palette {}.background }
  }
}
