// One leaf on one day: its veins, and the tissue of each pixel of its blade.
import ./bites { Bite }
import ./calendar { Day }
import ./grid { Cell, Grid, Resolution }
import ./outline { Outline }
import ./survey { Reading, Survey }
import ./tissue { Remoteness, Stage, Supply, Tissue, max_remoteness }
import ./veins { NodeId, Veins, stalk }

// A pixel draws all year from the vein that's nearest in spring, which is `gap` away.
pub data Pixel { cell: Cell, feeder: NodeId, gap: u32, tissue: Tissue }

pub type Leaf {
  pub readonly outline: Outline,
  pub readonly veins: Veins,
  pub readonly grid: Grid,
  pub readonly pixels: List<Pixel>,  // in the order of their cells
  pub readonly day: Day = 0,
  pub readonly past_bites: List<Bite> = [],
  coming_bites: List<Bite>,
  is_open: List<Bool>,  // whether each cell is in the blade and uneaten
  farthest: Int,        // the greatest weighted sum of distances, before any bite
}

// Makes the leaf as it is on the first morning of spring, before any of its bites.
pub fn Leaf.new(
  take outline: Outline,
  take veins: Veins,
  take bites: List<Bite>,
  resolution: Resolution,
) -> Leaf {
  claim result.pixels.all(pixel => pixel.tissue.is_fed())

  grid = Grid(outline, resolution)
  blade = grid.blade(outline)
  survey = Survey(veins, List.filled(veins.nodes.size, true), grid, blade)
  var farthest = 0
  for cell in 0..grid.size() {
    if survey.at(cell) is some(reading) { farthest = max(farthest, reading.weighted_sum) }
  }

  var pixels = List<Pixel>()
  for cell, is_blade in blade {
    if not is_blade { continue }
    reading = survey.at(cell) else panic("the blade is in one piece with the stalk")
    tissue = Tissue(remoteness(reading, farthest))
    pixels.push(Pixel { cell, feeder: reading.nearest, gap: u32(reading.gap), tissue })
  }

  Leaf { outline, veins, grid, pixels, coming_bites: bites, is_open: blade, farthest }
}

// The scale ends at the unbitten leaf's farthest pixel, so that any shape has a whole autumn.
fn remoteness(reading: Reading?, farthest: Int) -> Remoteness {
  sum = reading?.weighted_sum else return max_remoteness
  if sum >= farthest { max_remoteness } else { u16(sum * max_remoteness / farthest) }
}

// Lets time pass, and takes each bite on its own day.
pub fn Leaf.advance_to(edit self, day: Day) {
  require day >= @day
  claim @day == day and identical(@veins, old @veins)
  claim never_revives(old @pixels, @pixels)

  while @coming_bites.map(bite => bite.day).min() is some(next) and next <= day {
    @age_to(next)
    @take_todays_bites()
  }

  @age_to(day)
}

fn Leaf.age_to(edit self, day: Day) {
  claim never_revives(old @pixels, @pixels)
  claim every i in 0..@pixels.size {
    @pixels[i].tissue == (old @pixels)[i].tissue.aged(old @day, day)
  }

  for edit pixel in @pixels { pixel.tissue = pixel.tissue.aged(@day, day) }
  @day = day
}

fn Leaf.take_todays_bites(edit self) {
  claim never_revives(old @pixels, @pixels)

  for bite in @coming_bites.filter(bite => bite.day == @day) {
    for cell in bite.cells(@grid) { @is_open[cell] = false }
    @past_bites.push(bite)
  }

  @coming_bites.retain(bite => bite.day != @day)
  is_working = @working_veins()
  survey = Survey(@veins, is_working, @grid, @is_open)
  for edit pixel in @pixels {
    is_way_clear = survey.gap(pixel.cell) is some(gap) and gap <= pixel.gap
    left = supply(@is_open[pixel.cell], is_working[pixel.feeder], is_way_clear)
    pixel.tissue = pixel.tissue.harmed(left, remoteness(survey.at(pixel.cell), @farthest))
  }
}

fn Leaf.working_veins(self) -> List<Bool> {
  is_severed =
    List.filled_by(@veins.nodes.size, id => @past_bites.any(bite => bite.severs(@veins.piece(id))))
  @veins.working(is_severed)
}

// A bite can cut a pixel off by severing its vein, or by coming between the two.
table supply(is_uneaten: Bool, does_feeder_work: Bool, is_way_clear: Bool) -> Supply {
  false | _    | _    => :eaten
  true  | true | true => :intact
  true  | _    | _    => :cut
}

// Every pixel is still in its place, none has gone back a stage, and none that was dead is alive.
spec fn never_revives(before: [Pixel], after: [Pixel]) -> Bool {
  after.size == before.size and every i in 0..before.size {
    after[i].cell == before[i].cell
      and Int(after[i].tissue.stage()) >= Int(before[i].tissue.stage())
      and (before[i].tissue.stage().is_alive or not after[i].tissue.stage().is_alive)
  }
}

// The count of pixels that each node feeds today.
pub fn Leaf.loads(self) -> List<Size> {
  claim result.size == @veins.nodes.size
  claim result[stalk] == @pixels.count(pixel => pixel.tissue.is_fed())
  claim every id in 0..@veins.nodes.size {
    result[id]
      == @pixels.count(pixel => pixel.tissue.is_fed() and @veins.passes_through(pixel.feeder, id))
  }

  var feeders = List<NodeId>()
  for pixel in @pixels {
    if pixel.tissue.is_fed() { feeders.push(pixel.feeder) }
  }

  @veins.loads(feeders)
}

pub fn Leaf.count(self, stage: Stage) -> Int {
  @pixels.count(pixel => pixel.tissue.stage() == stage)
}

// The position in `pixels` of the first one that's in this cell or a later one.
pub fn Leaf.first_pixel_from(self, cell: Cell) -> Int {
  @pixels.partition_point(pixel => pixel.cell < cell)
}

// The stalk turns with the freshest tissue, so it's alive for as long as it feeds any.
pub fn Leaf.freshest_tissue(self) -> Tissue {
  claim every pixel in @pixels { Int(result.stage()) <= Int(pixel.tissue.stage()) }
  claim result.stage().is_alive == @pixels.any(pixel => pixel.tissue.stage().is_alive)

  freshest = @pixels.min_by(pixel => (Int(pixel.tissue.stage()), pixel.tissue.wear()))
    else panic("a blade has pixels")
  freshest.tissue
}
