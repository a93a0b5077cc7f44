// Draws a cloak panel: rows of one leaf, which passes through the year from the neck to the hem.
import colors
import ./calendar { Day, days_along, last_day }
import ./cloth { Cloth, Zone, max_side }
import ./design { BadDesign, Design }
import ./grid { Grid, Resolution }
import ./layout { Layout, nest }
import ./leaf { Leaf }
import ./linework { Linework }
import ./losses
import ./measures { Measures, Ripple }
import ./picture
import ./pigments { Palette }
import ./ppm { Ppm }
import ./ripple { DatedRow, leaf_days }
import ./silhouette { Silhouette }

// `day` and `summary` are the middle leaf's.
pub data DrawnRow { day: Day, outermost: Day, leaves: Int, summary: Text }

pub data Panel { cloth: Cloth, rows: List<DrawnRow>, picture: Ppm }

// `stops` are in the year's order.
pub fn draw(chosen: Design, measures: Measures, stops: [Day]) -> Panel {
  var plan = Plan(chosen, measures)
  days = plan.date_leaves(stops, measures.ripple)
  (painted, summaries) = plan.paint(days)
  Panel {
    cloth: plan.layout.cloth,
    rows: days.map(row => report(row, summaries)),
    picture: painted,
  }
}

// The leaf that a panel repeats, and the places where it goes.
type Plan { leaf: Leaf, lines: Linework, palette: Palette, layout: Layout }

// A panel that can't be drawn is refused here.
fn Plan.new(chosen: Design, measures: Measures) -> Plan {
  (size, cloth) = (leaf_size(measures), cut_cloth(measures))

  // On a panel that's shorter than a leaf's picture, later rows would be nearer the neck.
  if cloth.length < Grid(chosen.outline, size).height { fail too_few_rows }

  leaf = chosen.grow(size)
  lines = Linework(leaf)
  layout = nest(cloth, lines.silhouette(leaf), measures.pixels(measures.gap)) else fail too_few_rows
  Plan { leaf, lines, palette: chosen.palette, layout }
}

const too_few_rows = BadDesign { message: "panel: there's room for fewer than two rows" }

fn leaf_size(measures: Measures) -> Resolution {
  size = measures.pixels(measures.leaf)
  Resolution.of(size)
    else fail BadDesign { message: "panel: leaf comes to {size} pixels, and must be 64 to 16384" }
}

fn cut_cloth(measures: Measures) -> Cloth {
  length = measures.pixels(measures.length)
  (hem, seam) = (measures.pixels(measures.hem), measures.pixels(measures.seam))
  (width, height) = (hem + 2 * seam, length + 2 * seam)
  if max(width, height) > max_side {
    longer = if width > height { "hem" } else { "length" }
    fail BadDesign {
      message: "panel: the picture would be {width} x {height} pixels, which is over {max_side}; "
        + "lower {longer}, seam or dpi",
    }
  }

  Cloth {
    length,
    neck: measures.pixels(measures.neck),
    hem,
    seam,
    cutting_line: measures.pixels(1),
  }
}

// Returns the day of each row's leaves, from left to right.
fn Plan.date_leaves(self, stops: [Day], ripple: Ripple) -> List<List<Day>> {
  middles = days_along(stops, @layout.rows.size)
  rows =
    List.filled_by(middles.size, i => DatedRow { day: middles[i], count: @layout.rows[i].count })
  leaf_days(rows, ripple, losses.holding_back(rows, ripple, @leaf, @lines, @palette))
}

// The leaf can't go back in time, so this takes it through the year once, and paints each day for
// all of its places. On the way, it keeps the leaf's summary on each day that a row's middle has.
fn Plan.paint(edit self, days: [List<Day>]) -> (Ppm, Map<Day, Text>) {
  var panel = bare_cloth(@layout.cloth, @palette), summaries = Map<Day, Text>()
  for day, corners in corners_by_day(@layout, days) {
    if corners.is_empty() { continue }
    @leaf.advance_to(day)
    single = picture.paint(@leaf, @lines, @palette)
    for corner in corners { lay_leaf(edit panel, single, @layout.shape, corner) }
    if days.any(row => middle(row) == day) { summaries[day] = @leaf.summary() }
  }

  (panel, summaries)
}

// The top left corner of a leaf's picture.
data Corner { left: Int, top: Int }

fn corners_by_day(layout: Layout, days: [List<Day>]) -> List<List<Corner>> {
  var corners = List.filled(last_day + 1, List<Corner>())
  for number, row in layout.rows {
    for place, day in days[number] {
      corners[day].push(Corner { left: layout.left(row, place), top: row.top })
    }
  }

  corners
}

fn bare_cloth(cloth: Cloth, palette: Palette) -> Ppm {
  Ppm(cloth.width(), cloth.height(), (y, edit line) => {
    for x in 0..cloth.width() {
      ppm.set_pixel(edit line, x, zone_color(cloth.zone(x, y), palette))
    }
  })
}

fn zone_color(zone: Zone, palette: Palette) -> colors.Color {
  match zone {
    :ground => palette.background
    :cutting_line => palette.lace
    :waste => colors.rgb(255, 255, 255)
  }
}

// Copies the leaf's own pixels from its single picture to a place on the panel.
fn lay_leaf(edit panel: Ppm, single: Ppm, shape: Silhouette, corner: Corner) {
  for y, line in shape.lines {
    for run in line {
      strip = single.strip(run.from, y, run.to - run.from)
      panel.paste(corner.left + run.from, corner.top + y, strip)
    }
  }
}

fn report(row: [Day], summaries: Map<Day, Text>) -> DrawnRow {
  summary = summaries.get(middle(row)) else panic("every row's middle was painted")
  DrawnRow { day: middle(row), outermost: row[0], leaves: row.size, summary }
}

fn middle(row: [Day]) -> Day { row[row.size / 2] }
