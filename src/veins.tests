import ./geometry { point }
import ./shapes { way_to_stalk }

// Builds a tree of any shape: each choice picks the parent of one more node.
fn tree_of(choices: [u8]) -> Veins {
  var veins = Veins([point(0, 0)])
  for choice in choices {
    parent = Int(choice) % veins.nodes.size
    _ = veins.sprout(Node { at: point(0, 0), parent, rank: :veinlet })
  }

  veins
}

test "a fork carries the load of both its arms" {
  expect tree_of([0, 1, 1]).loads([2, 3, 3, 1]) == [4, 4, 1, 2]
  expect tree_of([0, 1, 1]).loads([]) == [0, 0, 0, 0]
}

test "a node's load counts the pixels whose sap passes through it" (
  choices: List<u8>,
  pixels: List<u8>,
) {
  veins = tree_of(choices)
  feeders: List<NodeId> = pixels.map(pixel => Int(pixel) % veins.nodes.size)
  for id, load in veins.loads(feeders) {
    expect load == feeders.count(feeder => way_to_stalk(veins, feeder).has(id))
  }
}

test "a vein works unless it's severed on its way to the stalk" (
  choices: List<u8>,
  cuts: List<u8>,
) {
  veins = tree_of(choices)
  var is_severed = List.filled(veins.nodes.size, false)
  for cut in cuts { is_severed[Int(cut) % veins.nodes.size] = true }
  for id, works in veins.working(is_severed) {
    expect works == way_to_stalk(veins, id).all(node => not is_severed[node])
  }
}
