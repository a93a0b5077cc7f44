// The designer's outline, with a stalk added, laid out on a page whose longer side is 1.
import ./geometry { Bounds, Point, Segment, crossings, encloses, heading, point, sides }

// As fractions of the longer side of the blade, and of the whole leaf.
const stalk_length = 0.2
const page_margin = 0.04

const stalk_headings = 120

// As a fraction of the square on the blade's longer side.
const least_area = 1e-6
const area_strips = 1000

pub type Outline {
  pub readonly edge: List<Segment>,
  pub readonly base: Point,  // where the stalk joins the blade
  pub readonly foot: Point,  // the stalk's other end
  pub readonly page: Point,  // the page's width and height
  drawn: Bounds,             // around the blade, in the designer's units
  padded: Bounds,            // the page, in units of the blade's longer side
}

pub table BadOutline | message: LogLine {
  no_area            | "it encloses no area"
  too_large          | "its numbers are too large"
}

// The stalk joins at the first corner.
pub fn Outline.new(corners: [Point]) -> Outline {
  if corners.size < 3 { fail BadOutline.no_area }
  drawn = Bounds.around(corners)
  if not (corners.all(corner => corner.is_finite()) and drawn.longer_side().is_finite()) {
    fail BadOutline.too_large
  }

  blade = corners.map(corner => drawn.fit(corner))
  if drawn.longer_side() == 0 or not has_inside(blade) { fail BadOutline.no_area }

  foot = place_foot(blade)
  page = Bounds.around(blade + [foot])
  padded = page.padded(page_margin * page.longer_side())
  Outline {
    edge: sides(blade.map(corner => padded.fit(corner))),
    base: padded.fit(blade[0]),
    foot: padded.fit(foot),
    page: padded.fit(padded.high),
    drawn,
    padded,
  }
}

// These convert from the designer's units to the page's.
pub fn Outline.place_on_page(self, place: Point) -> Point { @padded.fit(@drawn.fit(place)) }

pub fn Outline.length_on_page(self, length: F64) -> F64 {
  length / @drawn.longer_side() / @padded.longer_side()
}

// A thin blade could lie between two level strips, so upright ones are tried too.
fn has_inside(blade: [Point]) -> Bool {
  area_by_strips(blade) >= least_area
    or area_by_strips(blade.map(corner => point(corner.y, corner.x))) >= least_area
}

// Measures what the even-odd rule fills, of a shape in the unit square.
fn area_by_strips(corners: [Point]) -> F64 {
  edge = sides(corners)
  widths = List.filled_by(area_strips, strip => {
    // This avoids round numbers, where a line that's level but for rounding would fill its strip.
    y = (F64(strip) + 0.618034) / F64(area_strips)
    crossings(edge, y).chunks(2).map(span => span[1] - span[0]).sum()
  })

  widths.sum() / F64(area_strips)
}

// The stalk points whichever way takes it farthest from the blade.
fn place_foot(blade: [Point]) -> Point {
  edge = sides(blade)
  choices = List.filled_by(stalk_headings, i => {
    blade[0] + heading(F64(i) / F64(stalk_headings)) * stalk_length
  })

  choices.min_by(foot => (encloses(edge, foot), crowding(edge, foot))) else panic("no headings")
}

fn crowding(edge: [Segment], place: Point) -> F64 {
  edge.map(side => side.length() / (side.distance_to(place) + 0.01)).sum()
}
