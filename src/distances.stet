// How far each cell is from the nearest of some sources, by a way that stays in the tissue.
import ./grid { Cell, Grid }

// The lengths of a step to a neighboring cell. Their ratio is close to the square root of 2.
pub const straight = 5
pub const diagonal = 7

const unreached = u32.max_value()

// `label` is whatever the caller wants to know of the nearest source, such as which vein it is.
pub data Source { cell: Cell, label: Int }

pub data Step { offset: Int, length: Size }

pub fn steps(grid: Grid) -> [Step; 8] {
  [
    Step { offset: -1, length: straight },
    Step { offset: 1, length: straight },
    Step { offset: -grid.width, length: straight },
    Step { offset: grid.width, length: straight },
    Step { offset: -grid.width - 1, length: diagonal },
    Step { offset: -grid.width + 1, length: diagonal },
    Step { offset: grid.width - 1, length: diagonal },
    Step { offset: grid.width + 1, length: diagonal },
  ]
}

data Reach { length: u32 = unreached, label: u32 = 0 }

// Whether each cell that's reached has the label of one of these sources.
spec fn are_labeled_from(cells: [Reach], sources: [Source]) -> Bool {
  every reach in cells {
    reach.length == unreached or any source in sources { source.label == reach.label }
  }
}

pub type Distances { steps: [Step; 8], cells: List<Reach> }

// `is_open` says which cells can be crossed. A source in any other cell reaches nothing.
pub fn Distances.new(grid: Grid, is_open: [Bool], sources: [Source]) -> Distances {
  claim result.cells.size == grid.size() and are_labeled_from(result.cells, sources)

  var distances = Distances { steps: steps(grid), cells: List.filled(grid.size(), Reach {}) }
  distances.add(is_open, sources)
  distances
}

// Adds sources, and only visits the cells that they're nearer to. This is Dijkstra's algorithm. No
// waiting cell is more than a step ahead, so its queue is a short ring with a list for each length.
pub fn Distances.add(edit self, is_open: [Bool], sources: [Source]) {
  claim @cells.size == old @cells.size
  claim if are_labeled_from(old @cells, sources) { are_labeled_from(@cells, sources) }

  var waiting = List.filled(diagonal + 1, List<Cell>()), length = 0
  for source in sources {
    if is_open[source.cell] and @cells[source.cell].length > 0 {
      @cells[source.cell] = Reach { length: 0, label: u32(source.label) }
      waiting[0].push(source.cell)
    }
  }

  while waiting.any(cells => not cells.is_empty()) {
    while waiting[length % (diagonal + 1)].pop() is some(cell) {
      reach = @cells[cell]
      if reach.length != length { continue }
      for step in @steps {
        (next, farther) = (cell + step.offset, length + step.length)
        if farther < @cells[next].length and is_open[next] {
          @cells[next] = Reach { length: u32(farther), label: reach.label }
          waiting[farther % (diagonal + 1)].push(next)
        }
      }
    }

    length += 1
  }
}

// This and `nearest` return none if no source can be reached.
pub fn Distances.at(self, cell: Cell) -> Int? {
  if @cells[cell].length == unreached { none } else { Int(@cells[cell].length) }
}

pub fn Distances.nearest(self, cell: Cell) -> Int? {
  if @cells[cell].length == unreached { none } else { Int(@cells[cell].label) }
}

// Returns a shortest chain of cells from a source to this cell.
pub fn Distances.trail_to(self, end: Cell) -> List<Cell> {
  require @at(end) is not none

  var trail: List<Cell> = [end], cell = end
  while @cells[cell].length > 0 {
    back = @steps.min_by(step => @cells[cell + step.offset].length + step.length)
      else panic("there are eight steps")
    cell += back.offset
    trail.push(cell)
  }

  trail.reversed()
}
