import ./calendar { day_of }
import ./growth
import ./shapes { Shape, scribble }

test "in spring the stalk of any leaf feeds its whole blade" (corners: List<(i8, i8)>) {
  outline = scribble(corners) else return
  leaf = Leaf(outline, growth.grow(outline, 8), 70)
  expect leaf.loads()[stalk] == leaf.grid.blade(outline).count(is_blade => is_blade)
}

// In pixels, as the crow flies.
fn gap_to_vein(leaf: Leaf, pixel: Pixel, id: NodeId) -> F64 {
  leaf.veins.piece(id).distance_to(leaf.grid.center(pixel.cell)) * leaf.grid.scale
}

fn gap_to_nearest(leaf: Leaf, pixel: Pixel, ranks: [Rank]) -> F64 {
  var least = F64.infinity()
  for id, node in leaf.veins.nodes {
    if ranks.has(node.rank) { least = min(least, gap_to_vein(leaf, pixel, id)) }
  }

  least
}

// Steps between pixels overstate a distance by up to 8%, and a vein is up to 0.71 from the centers
// of its pixels.
test "each pixel is fed by the vein that's nearest to it" {
  leaf = Shape.oval.leaf(200)
  for pixel in leaf.pixels {
    expect gap_to_vein(leaf, pixel, pixel.feeder)
      <= 1.09 * gap_to_nearest(leaf, pixel, Rank.all) + 1.5
  }
}

test "in autumn the green that's left is nearer the veins than what has turned" {
  var leaf = Shape.oval.leaf(400)
  leaf.advance_to(each(day_of(9, 28), day_of(10, 3), day_of(10, 8)))
  var farthest_green = 0.0, nearest_turned = F64.infinity()
  for pixel in leaf.pixels {
    gap = (
      gap_to_nearest(leaf, pixel, [:rib]) + 3 * gap_to_nearest(leaf, pixel, [:rib, :branch])
        + 9 * gap_to_nearest(leaf, pixel, Rank.all)
    ) / 13
    if pixel.tissue.stage() is :green {
      farthest_green = max(farthest_green, gap)
    } else {
      nearest_turned = min(nearest_turned, gap)
    }
  }

  expect leaf.count(:green) > 0 and leaf.count(:turning) > 0
  expect farthest_green <= 1.09 * nearest_turned + 1.5
}

test "the stalk's load falls as tissue dies, and is nothing by midwinter" {
  var leaf = Shape.star.leaf()
  leaf.advance_to(day_of(11, 1))
  expect 0 < leaf.loads()[stalk] < leaf.pixels.size
  expect leaf.loads()[stalk] == leaf.count(:green) + leaf.count(:turning)
  leaf.advance_to(day_of(12, 21))
  expect leaf.loads()[stalk] == 0 and leaf.count(:gone) == leaf.pixels.size
}
