// The lines that stay the same all year: the veins, their shadows, the stalk and the rim.
import ./distances { Distances, Source }
import ./geometry { distance }
import ./grid { Cell, Grid }
import ./layers { Layer, Stroke, blank_layer }
import ./leaf { Leaf }
import ./silhouette { Silhouette }
import ./veins { stalk_foot }

// The rim is the line around the blade and the stalk. This is a fraction of the page.
const rim_width = 0.0016

// In a small picture, the rim is widened to so many pixels.
pub table Rim  | least_pixels: F64 {
  // It has to hide the steps of the tissue's pixels.
  along_edge   | 1.8
  // It only has to part the vein from the background.
  around_vein  | 1
  // It's left pale. A wider one would add to the leaf's own pixels, which could change the rows of
  // panels that have already been printed.
  around_stalk | 0
}

pub fn Rim.width(self, grid: Grid) -> F64 { max(rim_width, @least_pixels / grid.scale) }

// A rib is thick if it has more than this share of the stalk's radius.
const thick_rib_share = 0.4

pub type Linework {
  pub readonly veins: Layer,
  pub readonly shadows: Layer,
  pub readonly rim: Layer,
  pub readonly shaft: Layer,  // the stalk and its rim, short of where the ribs join it
  pub readonly overhangs: Map<Cell, Int> = Map<Cell, Int>(),  // see `find_overhangs`
}

// Veins get their thickness from the leaf in spring, and keep it when their load falls.
pub fn Linework.new(leaf: Leaf) -> Linework {
  proved require leaf.pixels.all(pixel => pixel.tissue.is_fed())

  grid = leaf.grid
  blank = blank_layer(grid)
  var lines = Linework { veins: blank, shadows: blank, rim: blank, shaft: blank }

  for side in leaf.outline.edge {
    Stroke { line: side, radius: Rim.along_edge.width(grid) / 2 }.draw(edit lines.rim, grid)
  }

  radii = leaf.loads().map(load => vein_radius(F64(load) / (grid.scale * grid.scale)))
  for id, radius in radii {
    line = leaf.veins.piece(id)
    Stroke { line, radius }.draw(edit lines.veins, grid)
    Stroke { line, radius: 1.6 * radius, blur: 4 * radius }.draw(edit lines.shadows, grid)
  }

  lines.enclose_veins(leaf, radii)
  stalk_cover = lines.lay_stalk(leaf, radii[stalk_foot])
  lines.overhangs = find_overhangs(leaf, lines, stalk_cover)
  lines
}

// Veins stop at the rim. Only the thickest ribs, and any vein that would stick out beyond it, run
// over it, and then it goes around the outside of them.
fn Linework.enclose_veins(edit self, leaf: Leaf, radii: [F64]) {
  (grid, blade) = (leaf.grid, leaf.grid.blade(leaf.outline))
  for cell, cover in @rim {
    @veins[cell] = if blade[cell] { min(@veins[cell], 255 - cover) } else { 0 }
  }

  var detours = blank_layer(grid)
  for id in leaf.veins.base + 1..radii.size {
    vein = Stroke { line: leaf.veins.piece(id), radius: radii[id] }
    is_thick = vein.radius > thick_rib_share * radii[stalk_foot]
    sticks_out = vein.nearby_cells(grid)
      .any(cell => not blade[cell] and vein.cover_at(grid, cell) > @rim[cell])

    if is_thick or sticks_out {
      vein.draw(edit @veins, grid)
      with_rim = Stroke { ..vein, radius: vein.radius + Rim.around_vein.width(grid) }
      with_rim.draw(edit detours, grid)
    }
  }

  for cell, cover in detours {
    if not blade[cell] { @rim[cell] = max(@rim[cell], cover) }
  }
}

// Draws the stalk and its rim on top of any lobe that's in its way, and returns what they cover.
fn Linework.lay_stalk(edit self, leaf: Leaf, radius: F64) -> Layer {
  (grid, with_rim) = (leaf.grid, radius + Rim.around_stalk.width(leaf.grid))
  pieces = List.filled_by(leaf.veins.base + 1, id => leaf.veins.piece(id))
  var covers = blank_layer(grid)
  for piece in pieces {
    Stroke { line: piece, radius: with_rim }.draw(edit covers, grid)
    if distance(piece.to, leaf.outline.base) > 2 * with_rim {
      Stroke { line: piece, radius: with_rim }.draw(edit @shaft, grid)
    }
  }

  for cell, cover in covers {
    @rim[cell] = max(@rim[cell], cover)
    @veins[cell] = min(@veins[cell], 255 - @shaft[cell])
  }

  for piece in pieces { Stroke { line: piece, radius }.draw(edit @veins, grid) }
  covers
}

// For each cell where a vein other than the stalk lies off the blade, finds the position in
// `leaf.pixels` of the nearest pixel, going along the veins.
fn find_overhangs(leaf: Leaf, lines: Linework, stalk_cover: [u8]) -> Map<Cell, Int> {
  is_line =
    List.filled_by(stalk_cover.size, cell => stalk_cover[cell] == 0 and lines.veins[cell] > 0)
  var sources = List<Source>()
  for index, pixel in leaf.pixels {
    if is_line[pixel.cell] { sources.push(Source { cell: pixel.cell, label: index }) }
  }

  to_blade = Distances(leaf.grid, is_line, sources)
  var overhangs = Map<Cell, Int>()
  for cell in 0..is_line.size {
    if to_blade.nearest(cell) is some(index) and leaf.pixels[index].cell != cell {
      overhangs[cell] = index
    }
  }

  overhangs
}

// The leaf's own pixels are those that its unbitten blade, rim, veins or stalk tint at all.
pub fn Linework.silhouette(self, leaf: Leaf) -> Silhouette {
  var is_own = List.filled_by(leaf.grid.size(), cell => @rim[cell] > 0 or @veins[cell] > 0)
  for pixel in leaf.pixels { is_own[pixel.cell] = true }
  Silhouette(leaf.grid.width, leaf.grid.height, is_own)
}

// The radius of a vein that feeds this area, both in the page's units.
fn vein_radius(area: F64) -> F64 { 0.00022 + 0.0095 * area.pow(0.4) }
