import colors
import ./bites { Bite }
import ./calendar { day_of }
import ./shapes { Shape }

fn colors_of(leaf: Leaf, lines: Linework, palette: Palette) -> List<colors.Color> {
  header = "P6\n{leaf.grid.width} {leaf.grid.height}\n255\n"
  file = ppm(leaf, lines, palette)
  expect file.starts_with(header) and file.size == header.size + 3 * leaf.grid.size()
  file[header.size..].chunks(3).map(bytes => colors.rgb(bytes[0], bytes[1], bytes[2]))
}

test "in summer the blade is green inside its rim" {
  var leaf = Shape.star.leaf()
  lines = Linework(leaf)
  leaf.advance_to(day_of(7, 1))
  picture = colors_of(leaf, lines, Palette {})
  expect picture[0] == Palette {}.background
  for pixel in leaf.pixels.filter(pixel => lines.rim[pixel.cell] == 0) {
    color = picture[pixel.cell]
    expect color.green() > max(color.red(), color.blue())
  }
}

test "in winter there's only the lace, on the lines that were drawn in spring" {
  var leaf = each(Shape.all).leaf()
  lines = Linework(leaf)
  leaf.advance_to(day_of(12, 21))
  palette = Palette { lace: colors.rgb(255, 0, 0), background: colors.rgb(0, 0, 0) }
  for cell, color in colors_of(leaf, lines, palette) {
    expect color.green() == 0 and color.blue() == 0
    if lines.rim[cell] == 0 { expect color.red() == lines.veins[cell] }
  }
}

// Takes the narrowest of several rows, since a branch may join the rib in any one of them.
fn midrib_width(leaf: Leaf, lines: Linework, y: F64) -> Int {
  widths = List.filled_by(12, row => {
    middle = leaf.grid.cell_at(point(leaf.outline.base.x, y)) + row * leaf.grid.width
    lines.veins[middle - 6..middle + 7].sum(level => Int(level))
  })

  widths.sorted()[0]
}

test "the midrib thickens toward the stalk" {
  leaf = Shape.oval.leaf(600)
  lines = Linework(leaf)
  widths = [0.15, 0.4, 0.7, 0.82].map(y => midrib_width(leaf, lines, y))
  expect widths.is_sorted() and widths[3] > 2 * widths[0] > 0
}

test "a bite leaves a hole from its day on, even in the lace" {
  center = point(Shape.oval.outline().base.x, 0.4)
  var leaf = Shape.oval.leaf(bites: [Bite(day_of(6, 1), center, 0.05)])
  lines = Linework(leaf)
  leaf.advance_to(each(day_of(5, 31), day_of(6, 1), day_of(12, 21)))
  color = colors_of(leaf, lines, Palette {})[leaf.grid.cell_at(center)]
  expect (color == Palette {}.background) == (leaf.day >= day_of(6, 1))
}
