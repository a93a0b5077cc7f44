// The marks that bites leave in a picture.
import ./bites { Bite, Disc }
import ./geometry { Segment, encloses }
import ./layers { Layer, Stroke, blank_layer }
import ./leaf { Leaf }
import ./linework { Linework, Rim }

// As a fraction of the page.
const stain_width = 0.009

// In pixels, rounded up. No part of a cell is farther than this from its center.
const half_diagonal = 0.71

// Each hole, the dark line around it, and a soft stain beyond that.
pub data Wounds { holes: Layer, scars: Layer, stains: Layer }

pub fn Wounds.new(leaf: Leaf, lines: Linework, bites: [Bite]) -> Wounds {
  grid = leaf.grid
  blank = blank_layer(grid)
  var wounds = Wounds { holes: blank, scars: blank, stains: blank }
  hits = bites.filter(bite => bite.discs.any(disc => reaches(disc, leaf, lines)))
  for disc in hits.flat_map(bite => bite.discs) {
    dot(disc).draw(edit wounds.holes, grid)
    dot(disc.widened(Rim.along_edge.width(grid))).draw(edit wounds.scars, grid)
    dot(disc.widened(stain_width / 2), blur: stain_width).draw(edit wounds.stains, grid)
  }

  wounds
}

fn dot(disc: Disc, blur: F64 = 0) -> Stroke {
  Stroke { line: Segment { from: disc.center, to: disc.center }, radius: disc.radius, blur }
}

// Whether a disc is on the blade, or overlaps a cell of the rim, the stalk or any other vein.
fn reaches(disc: Disc, leaf: Leaf, lines: Linework) -> Bool {
  if encloses(leaf.outline.edge, disc.center) { return true }
  reach = disc.widened(half_diagonal / leaf.grid.scale)
  leaf.grid.cells_within(reach.bounds()).any(cell => {
    reach.covers(leaf.grid.center(cell)) and (lines.rim[cell] > 0 or lines.veins[cell] > 0)
  })
}
