// The holes that insects eat.
import random
import ./calendar { Day }
import ./geometry { Bounds, Point, Segment, distance, heading }
import ./grid { Cell, Grid }
import ./veins { Veins }

const nibbles = 9

pub data Disc { center: Point, radius: F64 }

// The hole is all of the discs together.
pub data Bite { day: Day, discs: List<Disc> }

// Makes a ragged hole, whose edge lies between 60% of the radius and all of it.
pub fn Bite.new(day: Day, center: Point, radius: F64) -> Bite {
  var rng = random.new(center.x.bits() ^ (center.y.bits() >> 1))
  var discs: List<Disc> = [Disc { center, radius: 0.6 * radius }]
  for nibble in 0..nibbles {
    size = (0.24 + 0.22 * rng.float()) * radius
    reach = (0.66 + 0.34 * rng.float()) * radius
    direction = heading((F64(nibble) + 0.6 * rng.float()) / F64(nibbles))
    discs.push(Disc { center: center + direction * (reach - size), radius: size })
  }

  Bite { day, discs }
}

// A vein is severed when the hole reaches its center line.
pub fn Bite.severs(self, piece: Segment) -> Bool {
  @surroundings().overlaps(piece.bounds())
    and @discs.any(disc => piece.distance_to(disc.center) < disc.radius)
}

// Bounds that hold the hole, with room to spare for rounding.
fn Bite.surroundings(self) -> Bounds {
  var bounds = Bounds.empty()
  for disc in @discs {
    bounds = bounds.joined(Bounds { low: disc.center, high: disc.center }.padded(2 * disc.radius))
  }

  bounds
}

// Marks the nodes whose own pieces this severs.
pub fn Bite.sever(self, edit is_severed: [Bool], veins: Veins) {
  require is_severed.size == veins.nodes.size
  claim every id in 0..is_severed.size {
    is_severed[id] == ((old is_severed)[id] or @severs(veins.piece(id)))
  }

  // Nearly every piece is far from the hole, and this rules those out quickly.
  surroundings = @surroundings()
  for id in 0..is_severed.size {
    piece = veins.piece(id)
    if surroundings.overlaps(piece.bounds()) and @severs(piece) { is_severed[id] = true }
  }
}

// Whether this severs any piece of vein between the stalk's foot and `feeder`.
pub spec fn Bite.cuts_off(self, veins: Veins, feeder: Int) -> Bool {
  any id in 0..veins.nodes.size {
    veins.passes_through(feeder, id) and @severs(veins.piece(id))
  }
}

// Closes the cells of the hole.
pub fn Bite.eat(self, edit is_open: [Bool], grid: Grid) {
  claim every cell in 0..is_open.size {
    is_open[cell] == ((old is_open)[cell] and not @eats(grid, cell))
  }

  for cell in @cells(grid) { is_open[cell] = false }
}

pub spec fn Bite.eats(self, grid: Grid, cell: Cell) -> Bool {
  @known_cells(grid) is some(cells) and cells.has(cell)
}

// To a proof, this is none if `cells` doesn't return, which lets a type's claim call it.
fn Bite.known_cells(self, grid: Grid) -> List<Cell>? { @cells(grid) }

// The cells whose centers are in the hole. A cell may be listed more than once.
pub fn Bite.cells(self, grid: Grid) -> List<Cell> {
  @discs.flat_map(disc => {
    nearby = grid.cells_within(Bounds.around([disc.center]).padded(disc.radius))
    nearby.filter(cell => distance(grid.center(cell), disc.center) < disc.radius)
  })
}
