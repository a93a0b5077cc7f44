// Where the leaves go on a panel. Everything here is in pixels.
part layout_rules

import ./cloth { Cloth }
import ./silhouette { Offset, Silhouette }

// `top` and `left` are those of the first leaf's picture, whose margin may be off the panel.
pub data Row { top: Int, left: Int, count: Int }

pub type Layout {
  pub readonly cloth: Cloth,
  pub readonly shape: Silhouette,
  pub readonly gap: Int,
  pub readonly rows: List<Row>,  // from the neck to the hem
}
  claim @rows.size >= 2 and runs_downward(@rows)

  // No leaf crosses the stitching line, or comes nearer than the gap to another.
  claim every row in @rows { row.count > 0 and row_fits(@cloth, @shape, @gap, row) }
  claim @gap > 0 and rows_keep_gap(@shape, @gap, @rows)

// The left edge of the picture of a row's leaf.
pub fn Layout.left(self, row: Row, place: Int) -> Int {
  claim result == row.left_of(place, @shape.width + @gap)

  row.left + place * (@shape.width + @gap)
}

// Tries ever more rows, until leaves come too near. Returns none if that leaves fewer than two.
pub fn nest(cloth: Cloth, shape: Silhouette, gap: Int) -> Layout? {
  require gap > 0, shape.height() <= cloth.length
  claim if result is some(found) {
    found.cloth == cloth and identical(found.shape, shape) and found.gap == gap
  }

  levels = List.filled_by(cloth.length - shape.height() + 1, drop => {
    Level(cloth, shape, gap, cloth.seam + drop)
  })

  // The last count puts two rows of each kind on every level but the hem's. If leaves still haven't
  // met by then, none fits on those levels, and no count would give two rows.
  var spacing = Spacing { shape, gap }, rows = List<Row>()
  for count in 2..=4 * levels.size {
    tried = spread_rows(levels, count)
    if not spacing.allows(tried) { break }
    rows = tried
  }

  if rows.size < 2 { return none }
  Layout { cloth, shape, gap, rows }
}

// The even row and the odd row that fit at one height. An empty row is none.
type Level { top: Int, even: Row?, odd: Row? }
  claim if @even is some(row) { row.top == @top }
  claim if @odd is some(row) { row.top == @top }

spec fn Level.fits(self, cloth: Cloth, shape: Silhouette, gap: Int) -> Bool {
  every choice in [@even, @odd] {
    if choice is some(row) { row.count > 0 and row_fits(cloth, shape, gap, row) }
  }
}

fn Level.new(cloth: Cloth, shape: Silhouette, gap: Int, top: Int) -> Level {
  require gap > 0
  claim result.top == top and result.fits(cloth, shape, gap)

  (room, pitch) = (Room(cloth, shape, top), shape.width + gap)
  middle = (cloth.width() - shape.width).floor_div(2)
  Level {
    top,
    even: room.fill(Row { top, left: middle, count: 1 }, pitch),
    odd: room.fill(Row { top, left: middle + pitch / 2 - pitch, count: 2 }, pitch),
  }
}

// A leaf fits at some height if its picture's left edge is in `leftmost..=rightmost`.
data Room { leftmost: Int, rightmost: Int }

fn Room.new(cloth: Cloth, shape: Silhouette, top: Int) -> Room {
  claim every left in result.leftmost..=result.rightmost { fits(cloth, shape, left, top) }

  var room = Room { leftmost: -shape.width, rightmost: cloth.width() }
  for y, line in shape.lines {
    inset = cloth.inset(top + y)
    for run in line {
      room.leftmost = max(room.leftmost, inset - run.from)
      room.rightmost = min(room.rightmost, cloth.width() - inset - run.to)
    }
  }

  room
}

// Adds pairs around a row's middle leaves while both fit. Returns none if the middle ones don't.
fn Room.fill(self, middle: Row, pitch: Int) -> Row? {
  require pitch > 0
  claim if result is some(row) {
    row.top == middle.top
      and row.count >= middle.count
      and every place in 0..row.count { @leftmost <= row.left_of(place, pitch) <= @rightmost }
  }

  spare = min(middle.left - @leftmost, @rightmost - middle.left - (middle.count - 1) * pitch)
  if spare < 0 { return none }
  pairs = spare / pitch
  Row { ..middle, left: middle.left - pairs * pitch, count: middle.count + 2 * pairs }
}

// Spaces so many rows evenly from the first level to the last, and drops the empty ones.
fn spread_rows(levels: [Level], count: Int) -> List<Row> {
  require count >= 2, levels.size > 0
  proved require every drop, level in levels { level.top == levels[0].top + drop }
  claim runs_downward(result)
  claim every row in result {
    any level in levels { level.even == row or level.odd == row }
  }

  var rows = List<Row>()
  for number in reverse 0..count {
    invariant every row in rows {
      row.top >= levels[0].top + number * (levels.size - 1) / (count - 1)
    }

    invariant every upper in 0..rows.size {
      every lower in 0..upper { rows[upper].top <= rows[lower].top }
    }

    level = levels[number * (levels.size - 1) / (count - 1)]

    // The cloth only narrows from here to the neck.
    if level.even is none and level.odd is none { break }
    if (if number % 2 == 0 { level.even } else { level.odd }) is some(row) { rows.push(row) }
  }

  rows.reversed()
}

// The same few offsets come up in count after count, so each is only judged once.
type Spacing { shape: Silhouette, gap: Int, known_clear: Set<Offset> = Set<Offset>() }
  claim @gap > 0
  claim every offset in @known_clear { @shape.keeps_gap(offset.right, offset.down, @gap) }

// Whether no two leaves are nearer than the gap. Those in one row never are.
fn Spacing.allows(edit self, rows: [Row]) -> Bool {
  proved require runs_downward(rows)
  claim if result { rows_keep_gap(@shape, @gap, rows) }

  for number, upper in rows {
    if not @allows_below(upper, rows[number + 1..]) { return false }
  }

  true
}

fn Spacing.allows_below(edit self, upper: Row, rows: [Row]) -> Bool {
  proved require runs_downward(rows)
  claim if result {
    every lower in rows { pair_keeps_gap(@shape, @gap, upper, lower) }
  }

  out_of_reach = upper.top + @shape.height() + @gap
  for lower in rows {
    if lower.top >= out_of_reach { break }
    if not @allows_pair(upper, lower) { return false }
  }

  true
}

// A leaf can only be near the two places of the other row that are on either side of it.
fn Spacing.allows_pair(edit self, upper: Row, lower: Row) -> Bool {
  claim if result { pair_keeps_gap(@shape, @gap, upper, lower) }

  (pitch, down) = (@shape.width + @gap, lower.top - upper.top)
  right = (lower.left - upper.left).floor_mod(pitch)
  proof only_the_nearest_places_matter(@shape, @gap, upper, lower, right)
  @is_clear(Offset { right, down }) and @is_clear(Offset { right: right - pitch, down })
}

fn Spacing.is_clear(edit self, offset: Offset) -> Bool {
  claim result == @shape.keeps_gap(offset.right, offset.down, @gap)

  if @known_clear.has(offset) { return true }
  if not @shape.is_clear_of_copy(offset, @gap) { return false }
  @known_clear.add(offset)
  true
}
