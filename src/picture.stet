// Draws a leaf as a PPM.
import colors
import shading { Rgb, noise }
import ./bites { Bite, Disc }
import ./distances { Distances, Source }
import ./geometry { Point, Segment, distance, encloses, point }
import ./grid { Cell, Grid }
import ./layers { Layer, Stroke, blank_layer, from_byte, to_byte }
import ./leaf { Leaf }
import ./pigments { Palette, ink }
import ./ppm { Ppm }
import ./silhouette { Silhouette }
import ./tissue { Tissue }
import ./veins { stalk_foot }

// As fractions of the page. The rim is the line around the blade and the stalk.
const rim_radius = 0.0008
const stain_width = 0.009

// In pixels, rounded up. No part of a cell is farther than this from its center.
const half_diagonal = 0.71

// The lines that stay the same all year.
pub type Linework {
  veins: Layer,
  shadows: Layer,
  rim: Layer,
  shaft: Layer,  // the stalk and its rim, short of where the ribs join it
  overhangs: Map<Cell, Int> = Map<Cell, Int>(),  // see `find_overhangs`
}

// Veins get their thickness from the leaf in spring, and keep it when their load falls.
pub fn Linework.new(leaf: Leaf) -> Linework {
  proved require leaf.pixels.all(pixel => pixel.tissue.is_fed())

  grid = leaf.grid
  blank = blank_layer(grid)
  var lines = Linework { veins: blank, shadows: blank, rim: blank, shaft: blank }

  for side in leaf.outline.edge {
    Stroke { line: side, radius: edging_radius(grid) }.draw(edit lines.rim, grid)
  }

  radii = leaf.loads().map(load => vein_radius(F64(load) / (grid.scale * grid.scale)))
  for id, radius in radii {
    line = leaf.veins.piece(id)
    Stroke { line, radius }.draw(edit lines.veins, grid)
    Stroke { line, radius: 1.6 * radius, blur: 4 * radius }.draw(edit lines.shadows, grid)
  }

  lines.enclose_veins(leaf, radii)
  stalk_cover = lines.lay_stalk(leaf, radii[stalk_foot])
  lines.overhangs = find_overhangs(leaf, lines, stalk_cover)
  lines
}

// Veins stop at the rim. Only the thickest ribs, and any vein that would stick out beyond it, run
// over it, and then it goes around the outside of them.
fn Linework.enclose_veins(edit self, leaf: Leaf, radii: [F64]) {
  (grid, blade) = (leaf.grid, leaf.grid.blade(leaf.outline))
  for cell, cover in @rim {
    @veins[cell] = if blade[cell] { min(@veins[cell], 255 - cover) } else { 0 }
  }

  var detours = blank_layer(grid)
  for id in leaf.veins.base + 1..radii.size {
    vein = Stroke { line: leaf.veins.piece(id), radius: radii[id] }
    sticks_out = vein.nearby_cells(grid)
      .any(cell => { not blade[cell] and vein.cover_at(grid, cell) > @rim[cell] })

    if sticks_out or vein.radius > 0.4 * radii[stalk_foot] {
      vein.draw(edit @veins, grid)
      with_rim = Stroke { ..vein, radius: vein.radius + max(2 * rim_radius, 1 / grid.scale) }
      with_rim.draw(edit detours, grid)
    }
  }

  for cell, cover in detours {
    if not blade[cell] { @rim[cell] = max(@rim[cell], cover) }
  }
}

// Draws the stalk and its rim on top of any lobe that's in its way, and returns what they cover.
fn Linework.lay_stalk(edit self, leaf: Leaf, radius: F64) -> Layer {
  (grid, with_rim) = (leaf.grid, radius + 2 * rim_radius)
  pieces = List.filled_by(leaf.veins.base + 1, id => leaf.veins.piece(id))
  var covers = blank_layer(grid)
  for piece in pieces {
    Stroke { line: piece, radius: with_rim }.draw(edit covers, grid)
    if distance(piece.to, leaf.outline.base) > 2 * with_rim {
      Stroke { line: piece, radius: with_rim }.draw(edit @shaft, grid)
    }
  }

  for cell, cover in covers {
    @rim[cell] = max(@rim[cell], cover)
    @veins[cell] = min(@veins[cell], 255 - @shaft[cell])
  }

  for piece in pieces { Stroke { line: piece, radius }.draw(edit @veins, grid) }
  covers
}

// For each cell where a vein other than the stalk lies off the blade, finds the position in
// `leaf.pixels` of the nearest pixel, going along the veins.
fn find_overhangs(leaf: Leaf, lines: Linework, stalk_cover: [u8]) -> Map<Cell, Int> {
  is_line =
    List.filled_by(stalk_cover.size, cell => stalk_cover[cell] == 0 and lines.veins[cell] > 0)
  var sources = List<Source>()
  for index, pixel in leaf.pixels {
    if is_line[pixel.cell] { sources.push(Source { cell: pixel.cell, label: index }) }
  }

  to_blade = Distances(leaf.grid, is_line, sources)
  var overhangs = Map<Cell, Int>()
  for cell in 0..is_line.size {
    if to_blade.nearest(cell) is some(index) and leaf.pixels[index].cell != cell {
      overhangs[cell] = index
    }
  }

  overhangs
}

// The leaf's own pixels are those that its unbitten blade, rim, veins or stalk tint at all.
pub fn Linework.silhouette(self, leaf: Leaf) -> Silhouette {
  var is_own = List.filled_by(leaf.grid.size(), cell => @rim[cell] > 0 or @veins[cell] > 0)
  for pixel in leaf.pixels { is_own[pixel.cell] = true }
  Silhouette(leaf.grid.width, leaf.grid.height, is_own)
}

// Even in a small picture, a line along an edge has to hide the steps of the tissue's pixels.
fn edging_radius(grid: Grid) -> F64 { max(rim_radius, 0.9 / grid.scale) }

// The marks of some bites: each hole, the dark line around it, and a soft stain beyond that.
type Wounds { holes: Layer, scars: Layer, stains: Layer }

fn Wounds.new(leaf: Leaf, lines: Linework, bites: [Bite]) -> Wounds {
  grid = leaf.grid
  blank = blank_layer(grid)
  var wounds = Wounds { holes: blank, scars: blank, stains: blank }
  hits = bites.filter(bite => bite.discs.any(disc => reaches(disc, leaf, lines)))
  for disc in hits.flat_map(bite => bite.discs) {
    dot = Segment { from: disc.center, to: disc.center }
    Stroke { line: dot, radius: disc.radius }.draw(edit wounds.holes, grid)
    Stroke { line: dot, radius: disc.radius + 2 * edging_radius(grid) }.draw(
      edit wounds.scars,
      grid,
    )
    Stroke { line: dot, radius: disc.radius + stain_width / 2, blur: stain_width }.draw(
      edit wounds.stains,
      grid,
    )
  }

  wounds
}

// Whether a disc is on the blade, or overlaps a cell of the rim, the stalk or any other vein.
fn reaches(disc: Disc, leaf: Leaf, lines: Linework) -> Bool {
  if encloses(leaf.outline.edge, disc.center) { return true }
  reach = disc.widened(half_diagonal / leaf.grid.scale)
  leaf.grid.cells_within(reach.bounds()).any(cell => {
    reach.covers(leaf.grid.center(cell)) and (lines.rim[cell] > 0 or lines.veins[cell] > 0)
  })
}

// The radius of a vein that feeds this area, both in the page's units.
fn vein_radius(area: F64) -> F64 { 0.00022 + 0.0095 * area.pow(0.4) }

pub fn paint(leaf: Leaf, lines: Linework, palette: Palette) -> Ppm {
  paint_with_bites(leaf, lines, palette, leaf.past_bites())
}

// Whether a bite of today's leaves any mark. The default colors are tried too, since the designer's
// may hide what was eaten.
pub fn shows_new_bite(leaf: Leaf, lines: Linework, palette: Palette) -> Bool {
  if not leaf.bites.any(bite => bite.day == leaf.day) { return false }
  earlier = leaf.bites.filter(bite => bite.day < leaf.day)
  [palette, Palette {}].any(inks => {
    paint(leaf, lines, inks) != paint_with_bites(leaf, lines, inks, earlier)
  })
}

fn paint_with_bites(leaf: Leaf, lines: Linework, palette: Palette, bites: [Bite]) -> Ppm {
  grid = leaf.grid
  painter = Painter {
    leaf,
    lines,
    palette,
    wounds: Wounds(leaf, lines, bites),
    stalk_color: palette.vein_color(leaf.freshest_tissue()),
  }

  Ppm(grid.width, grid.height, (y, edit row) => painter.paint_row(y * grid.width, edit row))
}

type Painter {
  leaf: read Leaf,
  lines: read Linework,
  palette: Palette,
  wounds: Wounds,
  stalk_color: Rgb,
}

fn Painter.paint_row(self, first: Cell, edit row: [u8]) {
  var next = @leaf.first_pixel_from(first)
  for x in 0..@leaf.grid.width {
    var tissue: Tissue? = none
    if @leaf.pixels.get(next) is some(pixel) and pixel.cell == first + x {
      tissue = pixel.tissue
      next += 1
    }

    color = @color(first + x, tissue)
    ppm.set_pixel(edit row, x, colors.rgb(to_byte(color.r), to_byte(color.g), to_byte(color.b)))
  }
}

// Lays one layer over another. `tissue` is none outside the blade.
fn Painter.color(self, cell: Cell, tissue: Tissue?) -> Rgb {
  (background, lace) = (ink(@palette.background), ink(@palette.lace))
  ground = tissue.map(here => @blade_color(cell, here)) else background
  beside = if @lines.shaft[cell] > 0 { none } else { tissue else @overhung(cell) }
  vein = beside.map(here => @palette.vein_color(here)) else @stalk_color
  ground
    .mix(lace, from_byte(@lines.rim[cell]))
    .mix(vein.mix(lace, from_byte(@wounds.stains[cell])), from_byte(@lines.veins[cell]))
    .mix(lace, if tissue is none { 0 } else { from_byte(@wounds.scars[cell]) })
    .mix(background, from_byte(@wounds.holes[cell]))
}

// The tissue that's nearest to a vein in this cell off the blade. It's none for the stalk.
fn Painter.overhung(self, cell: Cell) -> Tissue? {
  if @lines.veins[cell] == 0 { return none }
  @leaf.pixels[try @lines.overhangs.get(cell)].tissue
}

fn Painter.blade_color(self, cell: Cell, tissue: Tissue) -> Rgb {
  color = @palette.tissue_color(tissue, @leaf.day, mottle(@leaf.grid.center(cell)))
  if tissue.stage() is :gone { return color }
  stained = color.mix(ink(@palette.brown), from_byte(@wounds.stains[cell]))
  stained * (1 - 0.25 * from_byte(@lines.shadows[cell]))
}

// Blotches of several sizes, from 0 to 1.
fn mottle(place: Point) -> F32 {
  at = place.rotate(point(0.8, 0.6)).to_f32()
  0.5 * noise(at * 9) + 0.3 * noise(at * 37) + 0.2 * noise(at * 260)
}
