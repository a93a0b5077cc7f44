// How far each pixel lies from the veins that are working.
import parallel
import ./distances { Distances, Source }
import ./geometry { distance }
import ./grid { Cell, Grid }
import ./veins { NodeId, Rank, Veins }

// Sap flows more freely in a larger vein. So a pixel's remoteness is a weighted sum of its
// distances to the nearest rib, to the nearest rib or branch, and to the nearest vein of any kind.
table Gauge | finest: Rank | weight: Int {
  ribs      | :rib         | 1
  branches  | :branch      | 3
  any_vein  | :veinlet     | 9
}

// This much of the stalk, in pixels, can't be told from the point where it joins the blade.
const joint_length = 2.0

pub type Survey { by_gauge: List<Distances> }

pub data Reading {
  nearest: NodeId,     // the end of the nearest piece of vein
  vein_distance: Int,  // to that piece
  weighted_sum: Int,
}

// `is_working` is by node, and `is_open` says which cells sap can seep through.
pub fn Survey.new(veins: Veins, is_working: [Bool], grid: Grid, is_open: [Bool]) -> Survey {
  claim every cell in 0..grid.size() {
    if result.at(cell) is some(reading) { reading.nearest >= veins.base }
  }

  by_gauge = parallel.filled_by(Gauge.all.size, i => {
    Distances(grid, is_open, sap_sources(veins, is_working, grid, Gauge.all[i].finest))
  })

  Survey { by_gauge }
}

// The cells that working veins run through, down to this rank. The stalk gives no sap to a lobe
// that it lies over.
fn sap_sources(veins: Veins, is_working: [Bool], grid: Grid, finest: Rank) -> List<Source> {
  claim every source in result { source.label >= veins.base }

  joint = veins.nodes[veins.base].at
  var sources = List<Source>()
  for id, node in veins.nodes {
    if id < veins.base and distance(node.at, joint) * grid.scale > joint_length { continue }
    label = max(id, veins.base)
    if not is_working[label] or Int(node.rank) > Int(finest) { continue }
    for cell in grid.cells_along(veins.piece(id)) { sources.push(Source { cell, label }) }
  }

  sources
}

// Returns none if no tissue joins this cell to a working rib.
pub fn Survey.at(self, cell: Cell) -> Reading? {
  var weighted_sum = 0
  for gauge in Gauge.all {
    weighted_sum += gauge.weight * (try @by_gauge[Int(gauge)].at(cell))
  }

  any_vein = @by_gauge[Int(Gauge.any_vein)]
  Reading {
    nearest: try any_vein.nearest(cell),
    vein_distance: try @vein_distance(cell),
    weighted_sum,
  }
}

// The distance to the nearest working vein of any kind. A cell can have one and no Reading, since a
// vein can pass where no tissue is left.
pub fn Survey.vein_distance(self, cell: Cell) -> Int? { @by_gauge[Int(Gauge.any_vein)].at(cell) }
