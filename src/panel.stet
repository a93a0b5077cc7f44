// Draws a cloak panel: rows of one leaf, which passes through the year from the neck to the hem.
import colors
import ./calendar { Day, days_along, last_day }
import ./cloth { Cloth, Zone, max_side }
import ./design { BadDesign, Design }
import ./grid { Grid, Resolution }
import ./growth
import ./layout { Layout, nest }
import ./leaf { Leaf }
import ./linework { Linework }
import ./losses
import ./measures { Measures }
import ./picture
import ./pigments { Palette }
import ./ppm { Ppm }
import ./ripple { DatedRow, leaf_days }
import ./silhouette { Silhouette }

// `day` and `summary` are the middle leaf's.
pub data DrawnRow { day: Day, outermost: Day, leaves: Int, summary: Text }

pub data Panel { cloth: Cloth, rows: List<DrawnRow>, picture: Ppm }

// `stops` are in the year's order.
pub fn draw(chosen: Design, measures: Measures, stops: [Day]) -> Panel {
  (size, cloth) = (leaf_size(measures), cut_cloth(measures))

  // On a panel that's shorter than a leaf's picture, later rows would be nearer the neck.
  if cloth.length < Grid(chosen.outline, size).height { fail too_few_rows }

  grown = growth.grow(chosen.outline, chosen.fineness)
  var leaf = Leaf(chosen.outline, grown, chosen.bites, size)
  lines = Linework(leaf)
  layout = nest(cloth, lines.silhouette(leaf), measures.pixels(measures.gap)) else fail too_few_rows
  dated = date_rows(layout, stops)
  lost = losses.holding_back(dated, measures.ripple, leaf, lines, chosen.palette)
  days = leaf_days(dated, measures.ripple, lost)

  // The leaf can't go back in time, so each day is painted once, for all of its places.
  var panel = bare_cloth(cloth, chosen.palette), rows = List<DrawnRow>()
  for day, corners in corners_by_day(layout, days) {
    if corners.is_empty() { continue }
    leaf.advance_to(day)
    single = picture.paint(leaf, lines, chosen.palette)
    for corner in corners { lay_leaf(edit panel, single, layout.shape, corner) }
    while days.get(rows.size) is some(row) and row[row.size / 2] == day {
      rows.push(DrawnRow { day, outermost: row[0], leaves: row.size, summary: leaf.summary() })
    }
  }

  Panel { cloth, rows, picture: panel }
}

fn date_rows(layout: Layout, stops: [Day]) -> List<DatedRow> {
  middles = days_along(stops, layout.rows.size)
  List.filled_by(middles.size, i => DatedRow { day: middles[i], count: layout.rows[i].count })
}

// The top left corner of a leaf's picture.
data Corner { left: Int, top: Int }

fn corners_by_day(layout: Layout, days: [List<Day>]) -> List<List<Corner>> {
  var corners = List.filled(last_day + 1, List<Corner>())
  for number, row in layout.rows {
    for place, day in days[number] {
      corners[day].push(Corner { left: layout.left(row, place), top: row.top })
    }
  }

  corners
}

const too_few_rows = BadDesign { message: "panel: there's room for fewer than two rows" }

fn leaf_size(measures: Measures) -> Resolution {
  size = measures.pixels(measures.leaf)
  Resolution.of(size)
    else fail BadDesign { message: "panel: leaf comes to {size} pixels, and must be 64 to 16384" }
}

fn cut_cloth(measures: Measures) -> Cloth {
  length = measures.pixels(measures.length)
  (hem, seam) = (measures.pixels(measures.hem), measures.pixels(measures.seam))
  (width, height) = (hem + 2 * seam, length + 2 * seam)
  if max(width, height) > max_side {
    longer = if width > height { "hem" } else { "length" }
    fail BadDesign {
      message: "panel: the picture would be {width} x {height} pixels, which is over {max_side}; "
        + "lower {longer}, seam or dpi",
    }
  }

  Cloth {
    length,
    neck: measures.pixels(measures.neck),
    hem,
    seam,
    cutting_line: measures.pixels(1),
  }
}

fn bare_cloth(cloth: Cloth, palette: Palette) -> Ppm {
  Ppm(cloth.width(), cloth.height(), (y, edit line) => {
    for x in 0..cloth.width() {
      ppm.set_pixel(edit line, x, zone_color(cloth.zone(x, y), palette))
    }
  })
}

fn zone_color(zone: Zone, palette: Palette) -> colors.Color {
  match zone {
    :ground => palette.background
    :cutting_line => palette.lace
    :waste => colors.rgb(255, 255, 255)
  }
}

// Copies the leaf's own pixels from its single picture to a place on the panel.
fn lay_leaf(edit panel: Ppm, single: Ppm, shape: Silhouette, corner: Corner) {
  for y, line in shape.lines {
    for run in line {
      strip = single.strip(run.from, y, run.to - run.from)
      panel.paste(corner.left + run.from, corner.top + y, strip)
    }
  }
}
