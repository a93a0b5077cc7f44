// One leaf on one day: its veins, and the tissue of each pixel of its blade.
part leaf_rules

import ./bites { Bite }
import ./calendar { Day }
import ./grid { Cell, Grid, Resolution }
import ./outline { Outline }
import ./survey { Reading, Survey }
import ./tissue {
  Remoteness, Stage, Supply, Tissue, autumn, max_remoteness, midwinter, on_schedule,
  worn_tissue_stays_ahead,
}
import ./veins { NodeId, Veins, stalk_foot }

// A pixel draws all year from the vein that's nearest in spring, which is `vein_distance` away.
pub data Pixel { cell: Cell, feeder: NodeId, vein_distance: u32, tissue: Tissue }

pub type Leaf {
  pub readonly outline: Outline,
  pub readonly veins: Veins,
  pub readonly grid: Grid,
  pub readonly pixels: List<Pixel>,  // in the order of their cells
  pub readonly day: Day = 0,
  pub readonly bites: List<Bite>,  // all of the year's, in any order
  last_bitten: Int = -1,  // the day of the latest bites that have been taken, if any
  is_open: List<Bool>,  // whether each cell is in the blade and uneaten
  is_severed: List<Bool>,  // whether a bite has severed each node's own piece
  farthest: Int,  // the greatest weighted sum of distances, before any bite
  spring_remoteness: ProofOnly<List<Remoteness>>,  // by pixel
}
  // No pixel is counted twice.
  claim every i in 1..@pixels.size { @pixels[i - 1].cell < @pixels[i].cell }

  // No pixel draws from partway down the stalk, even where that lies over the blade.
  claim every pixel in @pixels { pixel.feeder >= @veins.base }

  // No bite has been taken early, and none has been passed over.
  claim -1 <= @last_bitten <= @day
  claim every bite in @bites { bite.day <= @last_bitten or bite.day >= @day }
  claim @last_bitten < 0 or any bite in @bites { bite.day == @last_bitten }

  // Until the first bite, each pixel follows its schedule exactly, and no bite sets it back.
  claim @spring_remoteness.size == @pixels.size
  claim every i, pixel in @pixels {
    @last_bitten >= 0 or pixel.tissue == on_schedule(@spring_remoteness[i], @day)
  }
  claim every i, pixel in @pixels {
    pixel.tissue.is_as_worn_as(on_schedule(@spring_remoteness[i], @day))
  }

  // A bite before autumn just moves the tissue that it leaves fed to another schedule.
  claim every pixel in @pixels {
    if pixel.tissue.supply is :intact and @last_bitten <= autumn {
      pixel.tissue == on_schedule(pixel.tissue.remoteness, @day)
    }
  }

  // A later one does too, for as long as the tissue lives.
  claim every pixel in @pixels { pixel.tissue.keeps_pace(@day) }

  // A pixel is eaten exactly when it's in the hole of a bite that has been taken.
  claim every pixel in @pixels {
    (pixel.tissue.supply is :eaten) == is_in_a_hole(pixel.cell, @grid, @bites, @last_bitten)
  }
  claim every pixel in @pixels {
    @is_open.get(pixel.cell) == (pixel.tissue.supply is not :eaten)
  }

  // A piece of vein is severed exactly when a bite that has been taken reaches it.
  claim are_severed_by(@is_severed, @veins, @bites, @last_bitten)

  // What's beyond a severed vein has been drying since the day of that bite.
  claim every pixel in @pixels {
    every bite in @bites {
      if bite.day <= @last_bitten and bite.cuts_off(@veins, pixel.feeder) {
        pixel.tissue.has_dried_for(@day - bite.day, since: 0)
      }
    }
  }

  // However else a pixel was cut off, it has been drying at least since the latest bite.
  claim every pixel in @pixels {
    pixel.tissue.supply is :intact or pixel.tissue.has_dried_for(@day - @last_bitten, since: 0)
  }

spec fn is_in_a_hole(cell: Cell, grid: Grid, bites: [Bite], day: Int) -> Bool {
  any bite in bites { bite.day <= day and bite.eats(grid, cell) }
}

spec fn are_severed_by(is_severed: [Bool], veins: Veins, bites: [Bite], day: Int) -> Bool {
  opaque

  is_severed.size == veins.nodes.size and every id in 0..veins.nodes.size {
    is_severed[id] == any bite in bites { bite.day <= day and bite.severs(veins.piece(id)) }
  }
}

pub fn Leaf.has_taken(self, bite: Bite) -> Bool { bite.day <= @last_bitten }

pub fn Leaf.past_bites(self) -> List<Bite> { @bites.filter(bite => @has_taken(bite)) }

// Makes the leaf as it is on the first morning of spring, before any of its bites.
pub fn Leaf.new(
  take outline: Outline,
  take veins: Veins,
  take bites: List<Bite>,
  resolution: Resolution,
) -> Leaf {
  claim result.pixels.all(pixel => pixel.tissue.is_fed())
  claim result.pixels.size == result.grid.blade(result.outline).count(is_blade => is_blade)
  claim result.day == 0
    and identical(result.bites, old bites)
    and identical(result.veins, old veins)
  claim every bite in result.bites { not result.has_taken(bite) }

  grid = Grid(outline, resolution)
  blade = grid.blade(outline)
  survey = Survey(veins, List.filled(veins.nodes.size, true), grid, blade)
  var farthest = 0
  for cell in 0..grid.size() {
    if survey.at(cell) is some(reading) { farthest = max(farthest, reading.weighted_sum) }
  }

  var pixels = List<Pixel>()
  for cell, is_blade in blade {
    if not is_blade { continue }
    reading = survey.at(cell) else panic("the blade is in one piece with the stalk")
    tissue = Tissue(remoteness(reading, farthest))
    pixels.push(Pixel {
      cell,
      feeder: reading.nearest,
      vein_distance: u32(reading.vein_distance),
      tissue,
    })
  }

  is_severed = List.filled(veins.nodes.size, false)
  spec spring = pixels.map(pixel => pixel.tissue.remoteness)
  Leaf {
    outline,
    veins,
    grid,
    pixels,
    bites,
    is_open: blade,
    is_severed,
    farthest,
    spring_remoteness: proof_only(spring),
  }
}

// The scale ends at the unbitten leaf's farthest pixel, so that any shape has a whole autumn.
fn remoteness(reading: Reading?, farthest: Int) -> Remoteness {
  sum = reading?.weighted_sum else return max_remoteness
  if sum >= farthest { max_remoteness } else { u16(sum * max_remoteness / farthest) }
}

// Lets time pass, and takes each bite on its own day.
pub fn Leaf.advance_to(edit self, day: Day) {
  require day >= @day
  claim @day == day and @is_same_leaf_as(old self)
  claim every bite in @bites { @has_taken(bite) == (bite.day <= day) }
  claim never_revives(old @pixels, @pixels)

  // Tissue that was cut off already dries on every one of these days, whatever bites follow.
  claim every i, was in old @pixels {
    was.tissue.supply is :intact
      or @pixels[i].tissue.has_dried_for(day - old @day, since: was.tissue.thirst)
  }

  while @next_bite_day() is some(next) and next <= day {
    invariant every i, was in old @pixels {
      was.tissue.supply is :intact
        or @pixels[i].tissue.has_dried_for(@day - old @day, since: was.tissue.thirst)
    }

    @age_to(next)
    @take_todays_bites()
  }

  @age_to(day)
}

fn Leaf.next_bite_day(self) -> Day? {
  @bites.map(bite => bite.day).filter(day => day > @last_bitten).min()
}

fn Leaf.age_to(edit self, day: Day) {
  require day >= @day
  proved require every bite in @bites { @has_taken(bite) or bite.day >= day }
  claim @day == day and @last_bitten == old @last_bitten and @is_same_leaf_as(old self)
  claim never_revives(old @pixels, @pixels)
  claim every i in 0..@pixels.size {
    @pixels[i].tissue == (old @pixels)[i].tissue.aged(old @day, day)
  }

  prove every i, pixel in @pixels {
    pixel.tissue.aged(@day, day).is_as_worn_as(on_schedule(@spring_remoteness[i], day))
  } by {
    worn_tissue_stays_ahead(pixel.tissue, @spring_remoteness[i], @day, day)
  }

  prove every pixel in @pixels { pixel.tissue.aged(@day, day).keeps_pace(day) }

  for edit pixel in @pixels { pixel.tissue = pixel.tissue.aged(@day, day) }
  @day = day
}

fn Leaf.take_todays_bites(edit self) {
  proved require @last_bitten < @day and any bite in @bites { bite.day == @day }
  claim @day == old @day and @last_bitten == @day and @is_same_leaf_as(old self)
  claim never_revives(old @pixels, @pixels)
  claim every i, was in old @pixels { @pixels[i].tissue.is_as_worn_as(was.tissue) }

  // A fine lace has a great many pieces, so each bite is tried on them only on its own day.
  claim before Bite.severs(bite, _) { bite.day == old @day }

  eat_holes(edit @is_open, @grid, @bites, @day)
  sever_veins(edit @is_severed, @veins, @bites, @day)
  is_working = working_veins(@is_severed, @veins, @bites, @day)
  @last_bitten = @day
  survey = Survey(@veins, is_working, @grid, crossable_cells(@is_open, @pixels, is_working))
  harm_pixels(edit @pixels, survey, @is_open, is_working, @farthest, @day)
}

// Gives each pixel the supply and the remoteness that this day's bites leave it.
fn harm_pixels(
  edit pixels: [Pixel],
  survey: Survey,
  is_open: [Bool],
  is_working: [Bool],
  farthest: Int,
  day: Day,
) {
  claim never_revives(old pixels, pixels)
  claim every i, was in old pixels {
    identical(pixels[i], Pixel { ..was, tissue: pixels[i].tissue })
      and pixels[i].tissue.is_as_worn_as(was.tissue)
      and pixels[i].tissue.thirst == was.tissue.thirst
  }

  claim every i, was in old pixels {
    if was.tissue.keeps_pace(day) { pixels[i].tissue.keeps_pace(day) }
  }

  claim every i, was in old pixels {
    (pixels[i].tissue.supply is :eaten)
      == (was.tissue.supply is :eaten or is_open.get(was.cell) == false)
  }

  claim every pixel in pixels {
    pixel.tissue.supply is not :intact or is_working.get(pixel.feeder) == true
  }

  for edit pixel in pixels {
    is_way_clear =
      survey.vein_distance(pixel.cell) is some(distance) and distance <= pixel.vein_distance
    left = supply(is_open[pixel.cell], is_working[pixel.feeder], is_way_clear)
    pixel.tissue = pixel.tissue.harmed(left, remoteness(survey.at(pixel.cell), farthest), day)
  }
}

fn eat_holes(edit is_open: [Bool], grid: Grid, bites: [Bite], day: Day) {
  claim every cell in 0..is_open.size {
    is_open[cell]
      == ((old is_open)[cell]
        and every bite in bites { bite.day != day or not bite.eats(grid, cell) })
  }

  for bite in bites {
    if bite.day == day { bite.eat(edit is_open, grid) }
  }
}

fn sever_veins(edit is_severed: [Bool], veins: Veins, bites: [Bite], day: Day) {
  proved require are_severed_by(is_severed, veins, bites, day - 1)
  claim are_severed_by(is_severed, veins, bites, day)

  for done, bite in bites {
    invariant is_severed.size == veins.nodes.size and every id in 0..is_severed.size {
      is_severed[id]
        == ((old is_severed)[id]
          or any i in 0..done { bites[i].day == day and bites[i].severs(veins.piece(id)) })
    }

    if bite.day == day { bite.sever(edit is_severed, veins) }
  }
}

// Whether sap still reaches each node. `bites` and `day` are only for the claims.
fn working_veins(is_severed: [Bool], veins: Veins, bites: [Bite], day: Day) -> List<Bool> {
  proved require are_severed_by(is_severed, veins, bites, day)
  claim result.size == veins.nodes.size
  claim every id in 0..veins.nodes.size {
    result[id] == every bite in bites { bite.day > day or not bite.cuts_off(veins, id) }
  }

  veins.working(is_severed)
}

// A hole can take a vein's own pixel and still miss its center line. Sap then gets through there.
fn crossable_cells(is_open: [Bool], pixels: [Pixel], is_working: [Bool]) -> List<Bool> {
  var is_crossable = copy is_open
  for pixel in pixels {
    if pixel.vein_distance == 0 and is_working[pixel.feeder] { is_crossable[pixel.cell] = true }
  }

  is_crossable
}

// A bite can cut a pixel off by severing its vein, or by coming between the two.
table supply(is_uneaten: Bool, does_feeder_work: Bool, is_way_clear: Bool) -> Supply {
  false | _    | _    => :eaten
  true  | true | true => :intact
  true  | _    | _    => :cut
}

// Only the day and the tissue may differ.
spec fn Leaf.is_same_leaf_as(self, other: Leaf) -> Bool {
  identical(@outline, other.outline)
    and identical(@veins, other.veins)
    and identical(@grid, other.grid)
    and identical(@bites, other.bites)
    and @spring_remoteness == other.spring_remoteness
    and @pixels.size == other.pixels.size
    and every i in 0..@pixels.size {
      identical(@pixels[i], Pixel { ..other.pixels[i], tissue: @pixels[i].tissue })
    }
}

// Every pixel is still in its place, none has gone back a stage, and none that was dead is alive.
spec fn never_revives(before: [Pixel], after: [Pixel]) -> Bool {
  after.size == before.size and every i in 0..before.size {
    after[i].cell == before[i].cell
      and Int(after[i].tissue.stage()) >= Int(before[i].tissue.stage())
      and (before[i].tissue.stage().is_alive or not after[i].tissue.stage().is_alive)
  }
}

// The count of pixels that each node feeds today.
pub fn Leaf.loads(self) -> List<Size> {
  claim result.size == @veins.nodes.size
  claim result[stalk_foot] == @pixels.count(pixel => pixel.tissue.is_fed())
  claim every id in 0..@veins.nodes.size {
    result[id]
      == @pixels.count(pixel => pixel.tissue.is_fed() and @veins.passes_through(pixel.feeder, id))
  }

  var feeders = List<NodeId>()
  for pixel in @pixels {
    if pixel.tissue.is_fed() { feeders.push(pixel.feeder) }
  }

  @veins.loads(feeders)
}

pub fn Leaf.count(self, stage: Stage) -> Int {
  @pixels.count(pixel => pixel.tissue.stage() == stage)
}

pub fn Leaf.summary(self) -> Text {
  stages = Stage.all.map(stage => "{@count(stage)} {stage.name}").join(", ")
  "the stalk feeds {@loads()[stalk_foot]} of {@pixels.size} pixels ({stages})"
}

// The position in `pixels` of the first one that's in this cell or a later one.
pub fn Leaf.first_pixel_from(self, cell: Cell) -> Int {
  @pixels.partition_point(pixel => pixel.cell < cell)
}

// The stalk turns with the freshest tissue, so it's alive for as long as it feeds any.
pub fn Leaf.freshest_tissue(self) -> Tissue {
  claim every pixel in @pixels { Int(result.stage()) <= Int(pixel.tissue.stage()) }
  claim result.stage().is_alive == @pixels.any(pixel => pixel.tissue.stage().is_alive)

  freshest = @pixels.min_by(pixel => (Int(pixel.tissue.stage()), pixel.tissue.wear()))
    else panic("a blade has pixels")
  freshest.tissue
}
