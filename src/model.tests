// Compares a Leaf with a slow model, which follows NOTES.md one day at a time and works out the
// damage afresh after each bite. It relies on Tissue and Distances, which have their own checks.
import ./bites { Bite }
import ./calendar { Day, day_of }
import ./distances { Distances, Source }
import ./geometry { distance, point }
import ./leaf { Leaf }
import ./shapes { Nibble, Shape, way_to_stalk }
import ./tissue { Remoteness, Supply, Tissue }
import ./veins { NodeId, Rank }

fn is_eaten(spring: Leaf, bites: [Bite], cell: Int) -> Bool {
  center = spring.grid.center(cell)
  bites.any(bite => bite.discs.any(disc => distance(disc.center, center) < disc.radius))
}

fn is_severed(spring: Leaf, bites: [Bite], id: NodeId) -> Bool {
  piece = spring.veins.piece(id)
  bites.any(bite => bite.discs.any(disc => piece.distance_to(disc.center) < disc.radius))
}

// The cells that a vein gives sap to. The stalk gives none, but where it joins the blade.
fn cells_served(spring: Leaf, id: NodeId) -> List<Int> {
  (veins, grid) = (spring.veins, spring.grid)
  if id < veins.base { return [] }
  if id > veins.base { return grid.cells_along(veins.piece(id)) }
  way_to_stalk(veins, id)
    .filter(node => distance(veins.nodes[node].at, spring.outline.base) * grid.scale <= 2)
    .flat_map(node => grid.cells_along(veins.piece(node)))
}

// What some bites leave of the leaf, and how far each cell then is from the veins that work.
data Remains {
  is_open: List<Bool>,
  is_working: List<Bool>,
  to_rib: Distances,
  to_branch: Distances,
  to_vein: Distances,
}

fn Remains.new(spring: Leaf, bites: [Bite]) -> Remains {
  blade = spring.grid.blade(spring.outline)
  is_open = List.filled_by(blade.size, cell => blade[cell] and not is_eaten(spring, bites, cell))
  is_cut = List.filled_by(spring.veins.nodes.size, id => is_severed(spring, bites, id))
  is_working =
    List.filled_by(is_cut.size, id => way_to_stalk(spring.veins, id).all(node => not is_cut[node]))

  // Sap passes through a pixel that its working vein runs through, even if the tissue is eaten.
  var passes_sap = copy is_open
  for pixel in spring.pixels.filter(pixel => is_working[pixel.feeder]) {
    if cells_served(spring, pixel.feeder).has(pixel.cell) { passes_sap[pixel.cell] = true }
  }

  Remains {
    is_open,
    is_working,
    to_rib: distances_to([:rib], spring, is_working, passes_sap),
    to_branch: distances_to([:rib, :branch], spring, is_working, passes_sap),
    to_vein: distances_to(Rank.all, spring, is_working, passes_sap),
  }
}

fn distances_to(ranks: [Rank], spring: Leaf, is_working: [Bool], is_open: [Bool]) -> Distances {
  var cells = List<Int>()
  for id, node in spring.veins.nodes {
    if is_working[id] and ranks.has(node.rank) { cells.append(cells_served(spring, id)) }
  }

  Distances(spring.grid, is_open, cells.map(cell => Source { cell, label: 0 }))
}

fn Remains.weighted_sum(self, cell: Int) -> Int? {
  (try @to_rib.at(cell)) + 3 * (try @to_branch.at(cell)) + 9 * (try @to_vein.at(cell))
}

fn Remains.remoteness(self, cell: Int, farthest: Int) -> Remoteness {
  sum = @weighted_sum(cell) else return 1000
  if sum >= farthest { 1000 } else { u16(1000 * sum / farthest) }
}

fn Remains.supply(self, unbitten: Remains, cell: Int, feeder: NodeId) -> Supply {
  if not @is_open[cell] { return :eaten }
  if @is_working[feeder] and @to_vein.at(cell) == unbitten.to_vein.at(cell) {
    :intact
  } else {
    :cut
  }
}

// Takes only the outline, the veins and each pixel's cell and feeder from `spring`.
fn modeled_tissue(spring: Leaf, bites: [Bite], day: Day) -> List<Tissue> {
  unbitten = Remains(spring, [])
  farthest = spring.pixels.filter_map(pixel => unbitten.weighted_sum(pixel.cell)).max() else 0
  var tissues = spring.pixels.map(pixel => Tissue(unbitten.remoteness(pixel.cell, farthest)))
  for today in 0..=day {
    if today > 0 {
      tissues = tissues.map(tissue => tissue.aged(today - 1, today))
    }

    if not bites.any(bite => bite.day == today) { continue }
    left = Remains(spring, bites.filter(bite => bite.day <= today))
    for index, pixel in spring.pixels {
      supply = left.supply(unbitten, pixel.cell, pixel.feeder)
      tissues[index] = tissues[index].harmed(supply, left.remoteness(pixel.cell, farthest), today)
    }
  }

  tissues
}

fn expect_as_modeled(shape: Shape, bites: List<Bite>, days: [Day]) {
  spring = shape.leaf(64)
  var leaf = shape.leaf(64, bites)
  for day in days {
    leaf.advance_to(day)
    for index, tissue in modeled_tissue(spring, bites, day) {
      expect leaf.pixels[index].tissue == tissue
    }
  }
}

test "a leaf matches the model after any bites" (shape: Shape, nibbles: [Nibble; 3], day: Day) {
  expect_as_modeled(shape, nibbles.map(nibble => nibble.bite()), [day])
}

test "a leaf matches the model with bites unsorted, two on one day, and at the year's two ends" {
  bites: List<Bite> = [
    Bite(day_of(10, 2), point(0.4, 0.3), 0.05),
    Bite(365, point(0.3, 0.7), 0.04),
    Bite(day_of(6, 1), point(0.6, 0.55), 0.06),
    Bite(0, point(0.25, 0.4), 0.04),
    Bite(day_of(10, 2), point(0.15, 0.6), 0.03),
  ]

  days = [0, day_of(10, 2), day_of(10, 2), day_of(10, 20), 365]
  expect_as_modeled(each(Shape.oval, :heart, :lily_pad, :star, :spiral), bites, days)
}

test "a vein that's whole still feeds a lobe whose neck has been eaten around it" {
  bites: List<Bite> = [Bite(10, point(0.2249336264969209, 0.1149919927845306), 0.0317106051409371)]
  expect_as_modeled(:dumbbell, bites, [10])
}
