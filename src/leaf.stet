// One leaf on one day: its veins, and the tissue of each pixel of its blade.
import ./calendar { Day }
import ./distances { Distances, Source }
import ./grid { Cell, Grid, Resolution }
import ./outline { Outline }
import ./tissue { Remoteness, Stage, Tissue, max_remoteness }
import ./veins { NodeId, Rank, Veins, stalk }

// Sap flows more freely in a larger vein. So a pixel's remoteness is a weighted sum of its
// distances to the nearest rib, to the nearest rib or branch, and to the nearest vein of any kind.
table Gauge | finest: Rank | weight: Int {
  ribs      | :rib         | 1
  branches  | :branch      | 3
  any_vein  | :veinlet     | 9
}

// `feeder` is the end of the nearest piece of vein.
pub data Pixel { cell: Cell, feeder: NodeId, tissue: Tissue }

pub type Leaf {
  pub readonly outline: Outline,
  pub readonly veins: Veins,
  pub readonly grid: Grid,
  pub readonly pixels: List<Pixel>,  // in the order of their cells
  pub readonly day: Day = 0,
  blade: List<Bool>,  // by cell
}

// Makes the leaf as it is on the first day of spring.
pub fn Leaf.new(take outline: Outline, take veins: Veins, resolution: Resolution) -> Leaf {
  grid = Grid(outline, resolution)
  blade = grid.blade(outline)
  pixels = feed_blade(veins, grid, blade)
  var leaf = Leaf { outline, veins, grid, blade, pixels }
  leaf.measure_remoteness()
  leaf
}

fn feed_blade(veins: Veins, grid: Grid, blade: [Bool]) -> List<Pixel> {
  distances = Distances(grid, blade, sources(veins, grid, _ => true))
  var pixels = List<Pixel>()
  for cell, is_blade in blade {
    if not is_blade { continue }
    feeder = distances.nearest(cell) else panic("the blade is in one piece with the stalk")
    pixels.push(Pixel { cell, feeder, tissue: Tissue(0) })
  }

  pixels
}

// The cells that the chosen pieces of vein pass through, labeled with their nodes.
fn sources(veins: Veins, grid: Grid, is_chosen: fn(NodeId) -> Bool) -> List<Source> {
  var found = List<Source>()
  for id in 0..veins.nodes.size {
    if not is_chosen(id) { continue }
    for cell in grid.cells_along(veins.piece(id)) { found.push(Source { cell, label: id }) }
  }

  found
}

fn Leaf.distances(self, gauge: Gauge) -> Distances {
  chosen = sources(@veins, @grid, id => Int(@veins.nodes[id].rank) <= Int(gauge.finest))
  Distances(@grid, @blade, chosen)
}

// Each pixel's weighted sum of distances.
fn Leaf.weighted_distances(self) -> List<Int> {
  var sums = List.filled(@pixels.size, 0)
  for gauge in Gauge.all {
    distances = @distances(gauge)
    for index, pixel in @pixels {
      length = distances.at(pixel.cell) else panic("the blade is in one piece with the stalk")
      sums[index] += gauge.weight * length
    }
  }

  sums
}

fn Leaf.measure_remoteness(edit self) {
  sums = @weighted_distances()
  farthest = sums.max() else panic("the blade has pixels")
  for index, sum in sums { @pixels[index].tissue = Tissue(remoteness(sum, farthest)) }
}

// The scale is set by the leaf's farthest pixel, so that a leaf of any shape has a whole autumn.
fn remoteness(sum: Int, farthest: Int) -> Remoteness {
  if sum >= farthest { max_remoteness } else { u16(sum * max_remoteness / farthest) }
}

pub fn Leaf.advance_to(edit self, day: Day) {
  require day >= @day
  claim @day == day and identical(@veins, old @veins)
  claim never_revives(old @pixels, @pixels)

  @pixels = @pixels.map(pixel => Pixel { ..pixel, tissue: pixel.tissue.aged(@day, day) })
  @day = day
}

// Every pixel is still in its place, none has gone back a stage, and none that was dead is alive.
spec fn never_revives(before: [Pixel], after: [Pixel]) -> Bool {
  after.size == before.size and every i in 0..before.size {
    after[i].cell == before[i].cell
      and Int(after[i].tissue.stage()) >= Int(before[i].tissue.stage())
      and (before[i].tissue.stage().is_alive or not after[i].tissue.stage().is_alive)
  }
}

// The count of pixels that each node feeds today.
pub fn Leaf.loads(self) -> List<Size> {
  claim result.size == @veins.nodes.size
  claim result[stalk] == @pixels.count(pixel => pixel.tissue.is_fed())

  var feeders = List<NodeId>()
  for pixel in @pixels {
    if pixel.tissue.is_fed() { feeders.push(pixel.feeder) }
  }

  @veins.loads(feeders)
}

pub fn Leaf.count(self, stage: Stage) -> Int {
  @pixels.count(pixel => pixel.tissue.stage() == stage)
}

// The position in `pixels` of the first one that's in this cell or a later one.
pub fn Leaf.first_pixel_from(self, cell: Cell) -> Int {
  @pixels.partition_point(pixel => pixel.cell < cell)
}

// The tissue where the stalk joins the blade.
pub fn Leaf.base_tissue(self) -> Tissue {
  @pixels[@first_pixel_from(@grid.cell_at(@outline.base))].tissue
}
