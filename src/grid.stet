// The page as square cells, and which of them the blade covers.
import ./geometry { Bounds, Point, Segment, crossings, point }
import ./outline { Outline }

// Cells are numbered row by row from the top left.
pub type Cell = Int

// The count of cells on the longer side. With fewer than 64, the page's margin could be less than
// the two cells that let code look at the blade's neighbors without testing for the page's edge.
pub type Resolution = Int where 64 <= it <= 16_384

pub type Grid { pub readonly width: Int, pub readonly height: Int, pub readonly scale: F64 }

pub fn Grid.new(outline: Outline, resolution: Resolution) -> Grid {
  scale = F64(resolution)
  size = (outline.page * scale).map(F64.ceil)
  Grid { width: whole_part(size.x), height: whole_part(size.y), scale }
}

pub fn whole_part(x: F64) -> Int {
  x.floor().to_int() else panic("the page's numbers are finite")
}

pub fn Grid.size(self) -> Size { @width * @height }

pub fn Grid.cell_at(self, place: Point) -> Cell {
  @find_cell(place) else panic("the leaf is on the page")
}

// Returns none for a place that's off the page.
pub fn Grid.find_cell(self, place: Point) -> Cell? {
  x = try (place.x * @scale).floor().to_int(0, @width - 1)
  y = try (place.y * @scale).floor().to_int(0, @height - 1)
  y * @width + x
}

pub fn Grid.center(self, cell: Cell) -> Point {
  point((F64(cell % @width) + 0.5) / @scale, (F64(cell / @width) + 0.5) / @scale)
}

// Returns the page's cells that the bounds overlap.
pub fn Grid.cells_within(self, bounds: Bounds) -> List<Cell> {
  (low, high) = (bounds.low * @scale, (bounds.high * @scale).map(F64.ceil))
  var cells = List<Cell>()
  for y in low.y.to_int_clamped(0, @height)..high.y.to_int_clamped(0, @height) {
    for x in low.x.to_int_clamped(0, @width)..high.x.to_int_clamped(0, @width) {
      cells.push(y * @width + x)
    }
  }

  cells
}

// Returns an unbroken chain of cells from one end of the segment to the other.
pub fn Grid.cells_along(self, segment: Segment) -> List<Cell> {
  steps = whole_part(segment.length() * @scale * 2) + 1
  var cells =
    List.filled_by(steps, i => @cell_at(segment.from.mix(segment.to, F64(i) / F64(steps))))
  cells.push(@cell_at(segment.to))
  cells.dedup()
  cells
}

// Marks the cells whose centers are inside the outline, and those that it passes through. The
// latter keep the blade in one piece where it's thinner than a cell.
pub fn Grid.blade(self, outline: Outline) -> List<Bool> {
  var blade = List.filled(@size(), false)
  for y in 0..@height {
    for span in crossings(outline.edge, (F64(y) + 0.5) / @scale).chunks(2) {
      for x in whole_part(span[0] * @scale + 0.5)..whole_part(span[1] * @scale + 0.5) {
        blade[y * @width + x] = true
      }
    }
  }

  for side in outline.edge {
    for cell in @cells_along(side) { blade[cell] = true }
  }

  blade
}
