// The holes that insects eat.
import random
import ./calendar { Day }
import ./geometry { Bounds, Point, Segment, distance, heading }
import ./grid { Cell, Grid }
import ./veins { Veins }

const nibbles = 9

pub data Disc { center: Point, radius: F64 }

pub fn Disc.widened(self, margin: F64) -> Disc { Disc { ..self, radius: @radius + margin } }

pub fn Disc.bounds(self) -> Bounds { Bounds.around([@center]).padded(@radius) }

pub fn Disc.covers(self, place: Point) -> Bool { distance(place, @center) < @radius }

pub type Bite {
  pub readonly day: Day,
  pub readonly discs: List<Disc>,  // the hole is all of these together
  surroundings: Bounds,            // around the hole, with room to spare for rounding
}

pub fn Bite.of_discs(day: Day, take discs: List<Disc>) -> Bite {
  var surroundings = Bounds.empty()
  for disc in discs {
    surroundings = surroundings.joined(disc.widened(disc.radius).bounds())
  }

  Bite { day, discs, surroundings }
}

// Makes a ragged hole, whose edge lies between 60% of the radius and all of it.
pub fn Bite.new(day: Day, center: Point, radius: F64) -> Bite {
  var rng = random.new(center.x.bits() ^ (center.y.bits() >> 1))
  var discs: List<Disc> = [Disc { center, radius: 0.6 * radius }]
  for nibble in 0..nibbles {
    size = (0.24 + 0.22 * rng.float()) * radius
    reach = (0.66 + 0.34 * rng.float()) * radius
    direction = heading((F64(nibble) + 0.6 * rng.float()) / F64(nibbles))
    discs.push(Disc { center: center + direction * (reach - size), radius: size })
  }

  Bite.of_discs(day, discs)
}

// A vein is severed when the hole reaches its center line.
pub fn Bite.severs(self, piece: Segment) -> Bool {
  // Nearly every piece is far from the hole, and the bounds rule those out quickly.
  @surroundings.overlaps(piece.bounds())
    and @discs.any(disc => piece.distance_to(disc.center) < disc.radius)
}

// Marks the nodes whose own pieces this severs.
pub fn Bite.sever(self, edit is_severed: [Bool], veins: Veins) {
  require is_severed.size == veins.nodes.size
  claim every id in 0..is_severed.size {
    is_severed[id] == ((old is_severed)[id] or @severs(veins.piece(id)))
  }

  for id in 0..is_severed.size {
    if @severs(veins.piece(id)) { is_severed[id] = true }
  }
}

// Whether this severs any piece of vein between the stalk's foot and `feeder`.
pub spec fn Bite.cuts_off(self, veins: Veins, feeder: Int) -> Bool {
  any id in 0..veins.nodes.size {
    veins.passes_through(feeder, id) and @severs(veins.piece(id))
  }
}

// Closes the cells of the hole.
pub fn Bite.eat(self, edit is_open: [Bool], grid: Grid) {
  claim every cell in 0..is_open.size {
    is_open[cell] == ((old is_open)[cell] and not @eats(grid, cell))
  }

  for cell in @cells(grid) { is_open[cell] = false }
}

pub spec fn Bite.eats(self, grid: Grid, cell: Cell) -> Bool {
  @known_cells(grid) is some(cells) and cells.has(cell)
}

// To a proof, this is none if `cells` doesn't return, which lets a type's claim call it.
fn Bite.known_cells(self, grid: Grid) -> List<Cell>? { @cells(grid) }

// The cells whose centers are in the hole. A cell may be listed more than once.
pub fn Bite.cells(self, grid: Grid) -> List<Cell> {
  @discs.flat_map(disc => {
    grid.cells_within(disc.bounds()).filter(cell => disc.covers(grid.center(cell)))
  })
}
