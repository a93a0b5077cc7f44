import ./bites { Disc }
import ./calendar { day_of }
import ./geometry { distance, point }
import ./growth
import ./shapes { Nibble, Notch, Shape, on_midrib, one_rib_leaf, scribble }
import ./veins { Rank }

test "in spring the stalk of any leaf feeds its whole blade" (corners: List<(i8, i8)>) {
  outline = scribble(corners) else return
  leaf = Leaf(outline, growth.grow(outline, 8), [], 70)
  expect leaf.loads()[stalk_foot] == leaf.grid.blade(outline).count(is_blade => is_blade)
}

// In pixels, as the crow flies.
fn distance_to_vein(leaf: Leaf, pixel: Pixel, id: NodeId) -> F64 {
  leaf.veins.piece(id).distance_to(leaf.grid.center(pixel.cell)) * leaf.grid.scale
}

fn distance_to_nearest(leaf: Leaf, pixel: Pixel, ranks: [Rank]) -> F64 {
  var least = F64.infinity()
  for id, node in leaf.veins.nodes {
    if ranks.has(node.rank) { least = min(least, distance_to_vein(leaf, pixel, id)) }
  }

  least
}

// Steps between pixels overstate a distance by up to 8%, and a vein is up to 0.71 from the centers
// of its pixels.
test "each pixel is fed by the vein that's nearest to it" {
  leaf = Shape.oval.leaf(200)
  for pixel in leaf.pixels {
    expect distance_to_vein(leaf, pixel, pixel.feeder)
      <= 1.09 * distance_to_nearest(leaf, pixel, Rank.all) + 1.5
  }
}

test "in autumn the green that's left is nearer the veins than what has turned" {
  var leaf = Shape.oval.leaf(400)
  leaf.advance_to(each(day_of(9, 28), day_of(10, 3), day_of(10, 8)))
  var farthest_green = 0.0, nearest_turned = F64.infinity()
  for pixel in leaf.pixels {
    away = (
      distance_to_nearest(leaf, pixel, [:rib])
        + 3 * distance_to_nearest(leaf, pixel, [:rib, :branch])
        + 9 * distance_to_nearest(leaf, pixel, Rank.all)
    ) / 13
    if pixel.tissue.stage() is :green {
      farthest_green = max(farthest_green, away)
    } else {
      nearest_turned = min(nearest_turned, away)
    }
  }

  expect leaf.count(:green) > 0 and leaf.count(:turning) > 0
  expect farthest_green <= 1.09 * nearest_turned + 1.5
}

test "the stalk's load falls as tissue dies, and is nothing by midwinter" {
  var leaf = Shape.star.leaf()
  leaf.advance_to(day_of(11, 1))
  expect 0 < leaf.loads()[stalk_foot] < leaf.pixels.size
  expect leaf.loads()[stalk_foot] == leaf.count(:green) + leaf.count(:turning)
  leaf.advance_to(day_of(12, 21))
  expect leaf.loads()[stalk_foot] == 0 and leaf.count(:gone) == leaf.pixels.size
}

fn tissue_at(leaf: Leaf, x: F64, y: F64) -> Tissue {
  leaf.pixels[leaf.first_pixel_from(leaf.grid.cell_at(point(x, y)))].tissue
}

test "a bite through the midrib browns the tip in summer, and spares the base" {
  (x, y) = (on_midrib().x, on_midrib().y)
  var leaf = Shape.oval.leaf(bites: [Bite(day_of(6, 1), on_midrib(), 0.03)])
  leaf.advance_to(day_of(5, 31))
  expect leaf.loads()[stalk_foot] == leaf.pixels.size

  leaf.advance_to(day_of(6, 1))
  expect tissue_at(leaf, x, y).stage() == :gone
  expect tissue_at(leaf, x, 0.15).stage() == :green and not tissue_at(leaf, x, 0.15).is_fed()

  leaf.advance_to(day_of(7, 1))
  expect tissue_at(leaf, x, 0.15).stage() == :brown and tissue_at(leaf, x, 0.6).stage() == :green
  expect leaf.loads()[stalk_foot] == leaf.count(:green)
}

test "a bite between some tissue and its vein cuts that tissue off, though the vein still works" {
  base = one_rib_leaf(100).outline.base
  var leaf = one_rib_leaf(100, [Bite(0, point(base.x + 0.15, 0.4), 0.05)])
  leaf.advance_to(30)
  expect tissue_at(leaf, base.x + 0.3, 0.4).stage() == :brown

  // In front of the hole, to either side of its shadow, and across the rib.
  for (x, y) in [(0.05, 0.4), (0.3, 0.3), (0.3, 0.5), (-0.3, 0.4)] {
    expect tissue_at(leaf, base.x + x, y).is_fed()
  }
}

test "a bite that only grazes a vein cuts nothing off on its other side" {
  rib = one_rib_leaf(100).outline.base.x
  hole = Disc { center: point(rib + 0.1001, 0.4), radius: 0.1 }
  var leaf = one_rib_leaf(100, [Bite.of_discs(0, [hole])])
  leaf.advance_to(30)
  expect tissue_at(leaf, rib + 0.3, 0.4).stage() == :brown
  expect tissue_at(leaf, rib - 0.3, 0.4).is_fed()
}

// Each hole stops short of the rib by less than a pixel, so none comes between it and its far side.
test "however near holes come to a whole vein, it feeds all of its other side" (
  nibbles: [Nibble; 4],
  extra_pixels: u8,
  is_on_left: Bool,
) {
  resolution = 64 + Int(extra_pixels % 64)
  (rib, side) = (one_rib_leaf(64).outline.base.x, if is_on_left { -1.0 } else { 1.0 })
  bites = nibbles.map(nibble => {
    radius = 0.005 + F64(nibble.size) / 1000
    away = radius + (F64(nibble.x) + 1) / 256 / F64(resolution)
    center = point(rib + side * away, F64(nibble.y *% 59 +% 120) / 255)
    Bite.of_discs(0, [Disc { center, radius }])
  })

  var leaf = one_rib_leaf(resolution, bites)
  leaf.advance_to(30)
  for pixel in leaf.pixels {
    if (leaf.grid.center(pixel.cell).x - rib) * side < 0 { expect pixel.tissue.is_fed() }
  }
}

test "tissue that keeps its supply, but loses a rib nearby, turns sooner" {
  var bitten = Shape.oval.leaf(bites: [Bite(day_of(6, 1), on_midrib(), 0.03)])
  var spared = Shape.oval.leaf()
  bitten.advance_to(day_of(10, 3))
  spared.advance_to(day_of(10, 3))
  var early = List<Cell>()
  for index, pixel in bitten.pixels {
    if pixel.tissue.is_fed() and pixel.tissue.stage() != spared.pixels[index].tissue.stage() {
      expect pixel.tissue.stage() == :turning
      early.push(pixel.cell)
    }
  }

  // All of it lies beside the part of the rib that was lost, toward the tip.
  expect early.size > 0 and early.all(cell => bitten.grid.center(cell).y < 0.45)
}

test "after a bite in autumn, the green that's left is still the nearest to the veins" {
  var leaf = Shape.oval.leaf(bites: [Bite(day_of(10, 1), on_midrib(), 0.03)])
  leaf.advance_to(day_of(10, 3))
  fed = leaf.pixels.map(pixel => pixel.tissue).filter(tissue => tissue.is_fed())
  green = fed.filter(tissue => tissue.stage() is :green).map(tissue => tissue.remoteness)
  turned = fed.filter(tissue => tissue.stage() is :turning).map(tissue => tissue.remoteness)
  expect (green.max() else panic("none is green")) < (turned.min() else panic("none has turned"))
}

test "a bite through the stalk kills the whole leaf" {
  var leaf = Shape.star.leaf(bites: [Bite(0, Shape.star.outline().foot, 0.02)])
  leaf.advance_to(0)
  expect leaf.loads()[stalk_foot] == 0
  leaf.advance_to(30)
  expect leaf.count(:brown) == leaf.pixels.size
}

// The claims are about the node `veins.base`, so this is what ties that to the outline.
fn expect_one_joint(outline: Outline, resolution: Resolution) {
  var leaf = Leaf(outline, growth.grow(outline, 8), [Bite(0, outline.base, 1e-9)], resolution)
  leaf.advance_to(0)
  expect leaf.loads()[stalk_foot] == 0
}

test "a pinprick on the first point cuts off the whole blade, in any notch" (
  notch: Notch,
  extra_pixels: u8,
) {
  expect_one_joint(notch.outline(), 64 + Int(extra_pixels))
}

test "a pinprick on the first point cuts off any scribble, even from deep inside it" (
  corners: List<(i8, i8)>,
) {
  expect_one_joint(scribble(corners) else return, 100)
}

test "a pinprick on the first point cuts off a triangle whose stalk grazes a pixel beside it" {
  expect_one_joint(scribble([(-1, -2), (0, 0), (0, 1)]) else panic("it has an area"), 100)
}

test "a bite that misses the leaf changes nothing" {
  var bitten = Shape.oval.leaf(bites: [Bite(9, each(point(0, 0), point(-5, 1e9)), 0.05)])
  var spared = Shape.oval.leaf()
  bitten.advance_to(day_of(10, 20))
  spared.advance_to(day_of(10, 20))
  expect bitten.pixels == spared.pixels
}

fn is_severed_below(leaf: Leaf, start: NodeId) -> Bool {
  var id = start
  while not leaf.past_bites().any(bite => bite.severs(leaf.veins.piece(id))) {
    if id == stalk_foot { return false }
    id = leaf.veins.nodes[id].parent
  }

  true
}

fn is_in_a_hole(leaf: Leaf, cell: Cell, slack: F64) -> Bool {
  center = leaf.grid.center(cell)
  leaf.past_bites()
    .any(bite => bite.discs.any(disc => distance(disc.center, center) < disc.radius + slack))
}

test "bites cut off just the tissue beyond them" (shape: Shape, nibbles: [Nibble; 3], day: Day) {
  var leaf = shape.leaf(bites: nibbles.map(nibble => nibble.bite()))
  leaf.advance_to(day)
  expect leaf.past_bites().size == nibbles.count(nibble => nibble.day <= day)
  for pixel in leaf.pixels {
    if is_in_a_hole(leaf, pixel.cell, 0) {
      expect pixel.tissue.supply == :eaten
    } else if is_severed_below(leaf, pixel.feeder) {
      expect pixel.tissue.supply == :cut
    } else if not is_in_a_hole(leaf, pixel.cell, F64(pixel.vein_distance) / 4.9 / leaf.grid.scale) {
      // No hole is near enough to lie between the pixel and its vein.
      expect pixel.tissue.supply == :intact
    }
  }
}

test "a date's leaf is the same whichever dates came before it" (
  shape: Shape,
  nibbles: [Nibble; 3],
  days: [Day; 4],
) {
  var direct = shape.leaf(bites: nibbles.map(nibble => nibble.bite()))
  var stepped = shape.leaf(bites: nibbles.reversed().map(nibble => nibble.bite()))
  for day in days.sorted() { stepped.advance_to(day) }
  direct.advance_to(stepped.day)
  expect direct.pixels == stepped.pixels
}

test "bites never make any tissue last longer" (shape: Shape, nibbles: [Nibble; 3], day: Day) {
  var bitten = shape.leaf(bites: nibbles.map(nibble => nibble.bite())), spared = shape.leaf()
  bitten.advance_to(day)
  spared.advance_to(day)
  for index, pixel in spared.pixels {
    expect bitten.pixels[index].tissue.wear() >= pixel.tissue.wear()
  }
}
