// Paints a leaf on one day: its tissue, then its linework, and then its wounds.
import colors
import shading { Rgb, noise }
import ./bites { Bite }
import ./geometry { Point, point }
import ./grid { Cell }
import ./layers { from_byte, to_byte }
import ./leaf { Leaf }
import ./linework { Linework }
import ./pigments { Palette, ink }
import ./ppm { Ppm }
import ./tissue { Tissue }
import ./wounds { Wounds }

pub fn paint(leaf: Leaf, lines: Linework, palette: Palette) -> Ppm {
  paint_with_bites(leaf, lines, palette, leaf.past_bites())
}

// Shows the wounds of just these bites, whichever the leaf has taken.
pub fn paint_with_bites(leaf: Leaf, lines: Linework, palette: Palette, bites: [Bite]) -> Ppm {
  grid = leaf.grid
  painter = Painter {
    leaf,
    lines,
    palette,
    wounds: Wounds(leaf, lines, bites),
    stalk_color: palette.vein_color(leaf.freshest_tissue()),
  }

  Ppm(grid.width, grid.height, (y, edit row) => painter.paint_row(y * grid.width, edit row))
}

type Painter {
  leaf: read Leaf,
  lines: read Linework,
  palette: Palette,
  wounds: Wounds,
  stalk_color: Rgb,
}

fn Painter.paint_row(self, first: Cell, edit row: [u8]) {
  var next = @leaf.first_pixel_from(first)
  for x in 0..@leaf.grid.width {
    var tissue: Tissue? = none
    if @leaf.pixels.get(next) is some(pixel) and pixel.cell == first + x {
      tissue = pixel.tissue
      next += 1
    }

    color = @color(first + x, tissue)
    ppm.set_pixel(edit row, x, colors.rgb(to_byte(color.r), to_byte(color.g), to_byte(color.b)))
  }
}

// Lays one layer over another. `tissue` is none outside the blade.
fn Painter.color(self, cell: Cell, tissue: Tissue?) -> Rgb {
  (background, lace) = (ink(@palette.background), ink(@palette.lace))
  ground = tissue.map(here => @blade_color(cell, here)) else background
  var color = ground.mix(lace, from_byte(@lines.rim[cell]))
  if @lines.veins[cell] > 0 {
    vein = @vein_color(cell, tissue).mix(lace, from_byte(@wounds.stains[cell]))
    color = color.mix(vein, from_byte(@lines.veins[cell]))
  }

  if tissue is not none { color = color.mix(lace, from_byte(@wounds.scars[cell])) }
  color.mix(background, from_byte(@wounds.holes[cell]))
}

fn Painter.vein_color(self, cell: Cell, tissue: Tissue?) -> Rgb {
  match @lines.tint(cell) {
    :own_tissue => @palette.vein_color(tissue else panic("only the blade has this tint"))
    :nearest_tissue(index) => @palette.vein_color(@leaf.pixels[index].tissue)
    :stalk => @stalk_color
  }
}

fn Painter.blade_color(self, cell: Cell, tissue: Tissue) -> Rgb {
  color = @palette.tissue_color(tissue, @leaf.day, mottle(@leaf.grid.center(cell)))
  if tissue.stage() is :gone { return color }
  stained = color.mix(ink(@palette.brown), from_byte(@wounds.stains[cell]))
  stained * (1 - 0.25 * from_byte(@lines.shadows[cell]))
}

// Blotches of several sizes, from 0 to 1.
fn mottle(place: Point) -> F32 {
  at = place.rotate(point(0.8, 0.6)).to_f32()
  0.5 * noise(at * 9) + 0.3 * noise(at * 37) + 0.2 * noise(at * 260)
}
