import ./calendar { Day, day_of }
import ./geometry { Bounds, Segment, distance }
import ./readback { painted, to_color, vein_inks }
import ./shapes { Nibble, Shape, on_midrib }
import ./veins { stalk_foot }

test "in summer the blade is green inside its rim" {
  var leaf = Shape.star.leaf()
  lines = Linework(leaf)
  leaf.advance_to(day_of(7, 1))
  picture = painted(leaf, lines, Palette {})
  expect picture[0] == Palette {}.background
  for pixel in leaf.pixels.filter(pixel => lines.rim[pixel.cell] == 0) {
    color = picture[pixel.cell]
    expect color.green() > max(color.red(), color.blue())
  }
}

test "in winter there's only the lace, on the lines that were drawn in spring" {
  var leaf = each(Shape.all).leaf()
  lines = Linework(leaf)
  leaf.advance_to(day_of(12, 21))
  palette = Palette { lace: colors.rgb(255, 0, 0), background: colors.rgb(0, 0, 0) }
  for cell, color in painted(leaf, lines, palette) {
    expect color.green() == 0 and color.blue() == 0
    if lines.rim[cell] == 0 { expect color.red() == lines.veins[cell] }
  }
}

test "veins brown with their tissue, so a dead lobe has no living ones" {
  center = on_midrib()
  var leaf = Shape.oval.leaf(200, [Bite(day_of(6, 1), center, 0.03)])
  lines = Linework(leaf)
  leaf.advance_to(day_of(7, 15))
  picture = painted(leaf, lines, vein_inks)
  on_veins = leaf.pixels.filter(pixel => {
    lines.veins[pixel.cell] > 0
      and lines.rim[pixel.cell] == 0
      and distance(leaf.grid.center(pixel.cell), center) > 0.05
  })

  for pixel in on_veins {
    cover = lines.veins[pixel.cell]
    expect picture[pixel.cell]
      == if pixel.tissue.is_fed() { colors.rgb(0, 0, cover) } else { colors.rgb(cover, 0, 0) }
  }

  expect 100 < on_veins.count(pixel => pixel.tissue.is_fed()) < on_veins.size - 100
}

test "a severed vein browns where it's wider than the blade, as on a leaflet's own stalk" {
  bitten = Shape.dumbbell.outline().place_on_page(point(40, 10))
  var leaf = Shape.dumbbell.leaf(900, [Bite(day_of(6, 1), bitten, 0.02)])
  lines = Linework(leaf)
  leaf.advance_to(day_of(7, 15))
  for cell, color in painted(leaf, lines, vein_inks) {
    if leaf.grid.center(cell).x > bitten.x { expect color.blue() == 0 }
  }
}

// Only the stalk may be far from any tissue. No vein's radius is as much as `reach`.
test "wherever a vein is drawn, it's alive or dead with tissue that's beside it" (
  shape: Shape,
  nibbles: [Nibble; 3],
  day: Day,
) {
  bites = nibbles.map(nibble => Nibble { ..nibble, day: 0 }.bite())
  var leaf = shape.leaf(150, bites)
  (grid, lines, reach) = (leaf.grid, Linework(leaf), 0.025)
  leaf.advance_to(day)
  stalk_line = Segment { from: leaf.outline.foot, to: leaf.outline.base }
  stages = Map.of(leaf.pixels, pixel => (pixel.cell, pixel.tissue.stage()))
  for cell, color in painted(leaf, lines, vein_inks) {
    place = grid.center(cell)
    if lines.veins[cell] == 0 or stalk_line.distance_to(place) < reach { continue }
    nearby =
      grid.cells_within(Bounds.around([place]).padded(reach)).filter_map(near => stages.get(near))
    if color.blue() > 0 { expect nearby.any(stage => stage.is_alive) }

    is_stained =
      bites.any(bite => bite.discs.any(disc => distance(disc.center, place) < disc.radius + reach))
    if nearby.all(stage => stage is :green) and not is_stained {
      expect color.blue() == lines.veins[cell]
    }
  }
}

// The color halfway along the stalk.
fn stalk_color_on(take leaf: Leaf, day: Day) -> colors.Color {
  lines = Linework(leaf)
  leaf.advance_to(day)
  painted(leaf, lines, vein_inks)[leaf.grid.cell_at(leaf.veins.nodes[leaf.veins.base / 2].at)]
}

test "the stalk is green until the ribs turn, and is lace once they've died" {
  leaf = Shape.oval.leaf(200)
  expect stalk_color_on(leaf, each(0, day_of(7, 15), day_of(10, 10))) == vein_inks.vein
  expect 0 < stalk_color_on(leaf, day_of(11, 1)).red() < 255
  expect stalk_color_on(leaf, day_of(11, 20)) == vein_inks.lace
}

test "a stalk that's bitten through browns in summer" {
  leaf = Shape.oval.leaf(200, [Bite(day_of(6, 1), Shape.oval.outline().foot, 0.02)])
  expect stalk_color_on(leaf, day_of(5, 31)) == vein_inks.vein
  expect stalk_color_on(leaf, day_of(7, 1)) == vein_inks.lace
}

test "the stalk stays green while it feeds the leaf, even if the pixel where it joins is eaten" {
  unbitten = Shape.oval.leaf(200)
  joint = unbitten.grid.center(unbitten.grid.cell_at(unbitten.outline.base))
  var leaf = Shape.oval.leaf(200, [Bite(0, joint, 1e-5)])
  expect stalk_color_on(leaf, day_of(7, 15)) == vein_inks.vein
  leaf.advance_to(day_of(7, 15))
  expect leaf.count(:gone) == 1 and leaf.loads()[stalk_foot] > leaf.pixels.size / 2
}

test "between the veins, each pixel shows its own tissue on that day" {
  center = on_midrib()
  var leaf = Shape.oval.leaf(150, [Bite(day_of(4, 20), center, 0.03)])
  (lines, palette) = (Linework(leaf), Palette {})
  leaf.advance_to(each(day_of(4, 28), day_of(7, 15), day_of(10, 5), day_of(11, 10)))
  picture = painted(leaf, lines, palette)
  bare = leaf.pixels.filter(pixel => {
    [lines.veins[pixel.cell], lines.shadows[pixel.cell], lines.rim[pixel.cell]] == [0, 0, 0]
      and distance(leaf.grid.center(pixel.cell), center) > 0.05
  })

  expect bare.size > leaf.pixels.size / 2
  for pixel in bare {
    shade = mottle(leaf.grid.center(pixel.cell))
    expect picture[pixel.cell] == to_color(palette.tissue_color(pixel.tissue, leaf.day, shade))
  }
}

test "in winter nothing is left between the veins, not even their shadows" {
  var leaf = Shape.star.leaf(200)
  lines = Linework(leaf)
  leaf.advance_to(day_of(12, 21))
  for cell, color in painted(leaf, lines, Palette {}) {
    if lines.veins[cell] == 0 and lines.rim[cell] == 0 { expect color == Palette {}.background }
  }
}
