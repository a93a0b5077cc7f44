// How far each pixel lies from the veins that are working.
import parallel
import ./distances { Distances, Source }
import ./grid { Cell, Grid }
import ./veins { NodeId, Rank, Veins }

// Sap flows more freely in a larger vein. So a pixel's remoteness is a weighted sum of its
// distances to the nearest rib, to the nearest rib or branch, and to the nearest vein of any kind.
table Gauge | finest: Rank | weight: Int {
  ribs      | :rib         | 1
  branches  | :branch      | 3
  any_vein  | :veinlet     | 9
}

pub type Survey { by_gauge: List<Distances> }

pub data Reading {
  nearest: NodeId,  // the end of the nearest piece of vein
  gap: Int,         // the distance to that piece
  weighted_sum: Int,
}

// `is_working` is by node, and `is_open` says which cells sap can seep through.
pub fn Survey.new(veins: Veins, is_working: [Bool], grid: Grid, is_open: [Bool]) -> Survey {
  by_gauge = parallel.map(Gauge.all, gauge => {
    var sources = List<Source>()
    for id, node in veins.nodes {
      if not is_working[id] or Int(node.rank) > Int(gauge.finest) { continue }
      for cell in grid.cells_along(veins.piece(id)) { sources.push(Source { cell, label: id }) }
    }

    Distances(grid, is_open, sources)
  })

  Survey { by_gauge }
}

// Returns none if no tissue joins this cell to a working rib.
pub fn Survey.at(self, cell: Cell) -> Reading? {
  var weighted_sum = 0
  for gauge in Gauge.all {
    weighted_sum += gauge.weight * (try @by_gauge[Int(gauge)].at(cell))
  }

  any_vein = @by_gauge[Int(Gauge.any_vein)]
  Reading { nearest: try any_vein.nearest(cell), gap: try @gap(cell), weighted_sum }
}

// The distance to the nearest working vein of any kind. A cell can have one and no Reading, since a
// vein can pass where no tissue is left.
pub fn Survey.gap(self, cell: Cell) -> Int? { @by_gauge[Int(Gauge.any_vein)].at(cell) }
