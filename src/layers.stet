// Layers of a picture, each in one ink, and the strokes that are drawn on them.
import ./geometry { Segment }
import ./grid { Cell, Grid }

// How much of each cell is covered, out of 255.
pub type Layer = List<u8>

pub fn blank_layer(grid: Grid) -> Layer { List.filled(grid.size(), u8(0)) }

// These convert to and from a level between 0 and 1.
pub fn to_byte(level: F64) -> u8 { u8((level * 255 + 0.5).to_int_clamped(0, 255)) }

pub fn from_byte(level: u8) -> F32 { F32(level) / 255 }

// A line with round ends, whose edge fades over `blur`, or else over one pixel.
pub data Stroke { line: Segment, radius: F64, blur: F64 = 0 }

pub fn Stroke.draw(self, edit layer: [u8], grid: Grid) {
  for cell in @nearby_cells(grid) { layer[cell] = max(layer[cell], @cover_at(grid, cell)) }
}

// These include every cell that the stroke covers at all.
pub fn Stroke.nearby_cells(self, grid: Grid) -> List<Cell> {
  grid.cells_within(@line.bounds().padded(@radius + @fade(grid)))
}

pub fn Stroke.cover_at(self, grid: Grid, cell: Cell) -> u8 {
  fade = @fade(grid)

  // A line that's thinner than its fade is fainter instead.
  strength = min(2 * @radius / fade, 1)
  to_byte(min(0.5 + (@radius - @line.distance_to(grid.center(cell))) / fade, strength))
}

fn Stroke.fade(self, grid: Grid) -> F64 { max(@blur, 1 / grid.scale) }
