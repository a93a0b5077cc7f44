// The lines that stay the same all year: the veins, their shadows, the stalk and the rim.
import ./distances { Distances, Source }
import ./geometry { distance }
import ./grid { Cell, Grid }
import ./layers { Layer, Stroke, blank_layer }
import ./leaf { Leaf }
import ./silhouette { Silhouette }
import ./veins { stalk_foot }

// The rim is the line around the blade and the stalk. This is a fraction of the page.
const rim_width = 0.0016

// In a small picture, the rim is widened to so many pixels.
pub table Rim  | least_pixels: F64 {
  // It has to hide the steps of the tissue's pixels.
  along_edge   | 1.8
  // It only has to part the vein from the background.
  around_vein  | 1
  // It's left pale. A wider one would add to the leaf's own pixels, which could change the rows of
  // panels that have already been printed.
  around_stalk | 0
}

pub fn Rim.width(self, grid: Grid) -> F64 { max(rim_width, @least_pixels / grid.scale) }

// A rib is thick if it has more than this share of the stalk's radius.
const thick_rib_share = 0.4

// The stalk's shaft hides whatever it lies over. Its collar, at the blade's end, hides no veins, so
// that the ribs can run into it. Each includes its rim.
type StalkPart = shaft | collar

// In radii of the stalk with its rim.
const collar_length = 2.0

pub type Linework {
  pub readonly veins: Layer,
  pub readonly shadows: Layer,
  pub readonly rim: Layer,
  tints: Map<Cell, Tint> = Map<Cell, Tint>(),  // all but the usual one, :own_tissue
}

// What the vein in a cell takes its color from.
pub type Tint =
  | own_tissue
  | nearest_tissue(Int)  // where it overhangs the blade, by position in `Leaf.pixels`
  | stalk

pub fn Linework.tint(self, cell: Cell) -> Tint { @tints.get(cell) else :own_tissue }

// Veins get their thickness from the leaf in spring, and keep it when their load falls.
pub fn Linework.new(leaf: Leaf) -> Linework {
  proved require leaf.pixels.all(pixel => pixel.tissue.is_fed())

  grid = leaf.grid
  blank = blank_layer(grid)
  var lines = Linework { veins: blank, shadows: blank, rim: blank }

  for side in leaf.outline.edge {
    Stroke { line: side, radius: Rim.along_edge.width(grid) / 2 }.draw(edit lines.rim, grid)
  }

  radii = leaf.loads().map(load => vein_radius(F64(load) / (grid.scale * grid.scale)))
  for id, radius in radii {
    line = leaf.veins.piece(id)
    Stroke { line, radius }.draw(edit lines.veins, grid)
    Stroke { line, radius: 1.6 * radius, blur: 4 * radius }.draw(edit lines.shadows, grid)
  }

  blade = grid.blade(leaf.outline)
  lines.enclose_veins(leaf, blade, radii)
  stalk = lines.lay_stalk(leaf, radii[stalk_foot])
  lines.tints = find_tints(leaf, blade, lines.veins, stalk)
  lines
}

// Veins stop at the rim. Only the thickest ribs, and any vein that would stick out beyond it, run
// over it, and then it goes around the outside of them.
fn Linework.enclose_veins(edit self, leaf: Leaf, blade: [Bool], radii: [F64]) {
  grid = leaf.grid
  for cell, cover in @rim {
    @veins[cell] = if blade[cell] { min(@veins[cell], 255 - cover) } else { 0 }
  }

  var detours = blank_layer(grid)
  for id in leaf.veins.base + 1..radii.size {
    vein = Stroke { line: leaf.veins.piece(id), radius: radii[id] }
    is_thick = vein.radius > thick_rib_share * radii[stalk_foot]
    sticks_out = vein.nearby_cells(grid)
      .any(cell => not blade[cell] and vein.cover_at(grid, cell) > @rim[cell])

    if is_thick or sticks_out {
      vein.draw(edit @veins, grid)
      with_rim = Stroke { ..vein, radius: vein.radius + Rim.around_vein.width(grid) }
      with_rim.draw(edit detours, grid)
    }
  }

  for cell, cover in detours {
    if not blade[cell] { @rim[cell] = max(@rim[cell], cover) }
  }
}

// Draws the stalk and its rim on top of any lobe that's in its way, and returns which part of it
// lies on each cell.
fn Linework.lay_stalk(edit self, leaf: Leaf, radius: F64) -> List<StalkPart?> {
  grid = leaf.grid
  pieces = List.filled_by(leaf.veins.base + 1, id => leaf.veins.piece(id))
  var parts: List<StalkPart?> = List.filled(grid.size(), none)
  for line in pieces {
    with_rim = Stroke { line, radius: radius + Rim.around_stalk.width(grid) }
    is_shaft = distance(line.to, leaf.outline.base) > collar_length * with_rim.radius
    for cell in with_rim.nearby_cells(grid) {
      cover = with_rim.cover_at(grid, cell)
      if cover == 0 { continue }
      @rim[cell] = max(@rim[cell], cover)
      if is_shaft {
        @veins[cell] = min(@veins[cell], 255 - cover)
        parts[cell] = :shaft
      } else if parts[cell] is none {
        parts[cell] = :collar
      }
    }
  }

  for line in pieces { Stroke { line, radius }.draw(edit @veins, grid) }
  parts
}

// A vein that's off the blade takes the nearest tissue, going along the veins but never across the
// stalk. What reaches none that way, as the shaft never does, is colored as the stalk.
fn find_tints(leaf: Leaf, blade: [Bool], veins: Layer, stalk: [StalkPart?]) -> Map<Cell, Tint> {
  is_open = List.filled_by(veins.size, cell => veins[cell] > 0 and stalk[cell] is none)
  var sources = List<Source>()
  for index, pixel in leaf.pixels {
    if is_open[pixel.cell] { sources.push(Source { cell: pixel.cell, label: index }) }
  }

  to_blade = Distances(leaf.grid, is_open, sources)
  var tints = Map<Cell, Tint>()
  for cell, cover in veins {
    has_own_tissue = blade[cell] and stalk[cell] is not some(:shaft)
    if cover == 0 or has_own_tissue { continue }
    tints[cell] = to_blade.nearest(cell).map(index => Tint.nearest_tissue(index)) else :stalk
  }

  tints
}

// The leaf's own pixels are those that its unbitten blade, rim, veins or stalk tint at all.
pub fn Linework.silhouette(self, leaf: Leaf) -> Silhouette {
  var is_own = List.filled_by(leaf.grid.size(), cell => @rim[cell] > 0 or @veins[cell] > 0)
  for pixel in leaf.pixels { is_own[pixel.cell] = true }
  Silhouette(leaf.grid.width, leaf.grid.height, is_own)
}

// The radius of a vein that feeds this area, both in the page's units.
fn vein_radius(area: F64) -> F64 { 0.00022 + 0.0095 * area.pow(0.4) }
