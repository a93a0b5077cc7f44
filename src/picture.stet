// Draws a leaf as a PPM.
import shading { Rgb, noise }
import ./geometry { Bounds, Point, Segment, point }
import ./grid { Cell, Grid }
import ./leaf { Leaf }
import ./pigments { Palette, ink }
import ./tissue { Tissue }
import ./veins { stalk }

// A radius, as a fraction of the page. The rim is the line around the blade and the stalk.
const rim_radius = 0.0008

// The lines that stay the same all year. Each list has how much of each cell is covered, out
// of 255.
pub type Linework { veins: List<u8>, shadows: List<u8>, rim: List<u8> }

// Veins get their thickness from the leaf in spring, and keep it when their load falls.
pub fn Linework.new(leaf: Leaf) -> Linework {
  grid = leaf.grid
  blank = List.filled(grid.size(), u8(0))
  var lines = Linework { veins: blank, shadows: blank, rim: blank }

  // Even in a small picture, the rim is wide enough to hide the steps of the blade's pixels.
  rim = max(rim_radius, 0.9 / grid.scale)
  for side in leaf.outline.edge { stroke(edit lines.rim, grid, side, rim) }

  loads = leaf.loads()
  for id, load in loads {
    piece = leaf.veins.piece(id)
    radius = vein_radius(F64(load) / (grid.scale * grid.scale))
    stroke(edit lines.veins, grid, piece, radius)
    stroke(edit lines.shadows, grid, piece, 1.6 * radius, blur: 4 * radius)
    if load == loads[stalk] { stroke(edit lines.rim, grid, piece, radius + 2 * rim_radius) }
  }

  lines
}

// The radius of a vein that feeds this area, both in the page's units.
fn vein_radius(area: F64) -> F64 { 0.00022 + 0.0095 * area.pow(0.4) }

// Draws a line with round ends, whose edge fades over `blur`, or else over one pixel.
fn stroke(edit layer: [u8], grid: Grid, line: Segment, radius: F64, blur: F64 = 0) {
  fade = max(blur, 1 / grid.scale)

  // A line that's thinner than its fade is fainter instead.
  strength = min(2 * radius / fade, 1)
  for cell in grid.cells_within(Bounds.around([line.from, line.to]).padded(radius + fade)) {
    cover = 0.5 + (radius - line.distance_to(grid.center(cell))) / fade
    layer[cell] = max(layer[cell], to_byte(min(cover, strength)))
  }
}

fn to_byte(level: F64) -> u8 { u8((level * 255 + 0.5).to_int_clamped(0, 255)) }

fn from_byte(level: u8) -> F32 { F32(level) / 255 }

pub fn ppm(leaf: Leaf, lines: Linework, palette: Palette) -> List<u8> {
  grid = leaf.grid
  header = "P6\n{grid.width} {grid.height}\n255\n"
  stalk_color = palette.vein_color(leaf.base_tissue())
  var file = copy header.bytes
  file.grow_by(3 * grid.size(), 0)
  file[header.size..].parallel_chunks(3 * grid.width, (start, edit row) => {
    var next = leaf.first_pixel_from(start / 3)
    for x in 0..grid.width {
      cell = start / 3 + x
      var ground = ink(palette.background), vein = stalk_color
      if leaf.pixels.get(next) is some(pixel) and pixel.cell == cell {
        ground = blade_color(leaf, lines, palette, cell, pixel.tissue)
        vein = palette.vein_color(pixel.tissue)
        next += 1
      }

      color = ground
        .mix(ink(palette.lace), from_byte(lines.rim[cell]))
        .mix(vein, from_byte(lines.veins[cell]))
      for channel, level in [color.r, color.g, color.b] { row[3 * x + channel] = to_byte(level) }
    }
  })

  file
}

fn blade_color(leaf: Leaf, lines: Linework, palette: Palette, cell: Cell, tissue: Tissue) -> Rgb {
  color = palette.tissue_color(tissue, leaf.day, mottle(leaf.grid.center(cell)))
  shadow: F32 = if tissue.stage() is :gone { 0 } else { 0.25 * from_byte(lines.shadows[cell]) }
  color * (1 - shadow)
}

// Blotches of several sizes, from 0 to 1.
fn mottle(place: Point) -> F32 {
  at = place.rotate(point(0.8, 0.6)).to_f32()
  0.5 * noise(at * 9) + 0.3 * noise(at * 37) + 0.2 * noise(at * 260)
}
