// Finds the days of loss, which are what hold a ripple back. On such a day, more tissue dies, falls
// or is eaten, or a new bite shows in the picture. If a leaf reached one before the row below it
// did, what it had lost would come back there.
import ./calendar { Day, last_day }
import ./leaf { Leaf }
import ./linework { Linework }
import ./measures { Ripple }
import ./picture { paint, paint_with_bites }
import ./pigments { Palette }
import ./ripple { DatedRow }

// Returns, in order, the days of loss that hold back some leaf of these rows.
pub fn holding_back(
  rows: [DatedRow],
  ripple: Ripple,
  spring: Leaf,
  lines: Linework,
  palette: Palette,
) -> List<Day> {
  losses_among(overrun_days(rows, ripple), spring, lines, palette)
}

// The days that the ripple would take a row to before the row below it. No other loss matters.
fn overrun_days(rows: [DatedRow], ripple: Ripple) -> List<Day> {
  claim every day in 1..=last_day {
    if is_overrun(rows, ripple, day) { result.has(day) }
  }

  var days = List<Day>()
  for day in 1..=last_day {
    for below in 1..rows.size {
      if rows[below].day < day <= rows[below - 1].rippled(0, ripple) {
        days.push(day)
        break
      }
    }
  }

  days
}

spec fn is_overrun(rows: [DatedRow], ripple: Int, day: Int) -> Bool {
  any below in 1..rows.size { rows[below].day < day <= rows[below - 1].asked(0, ripple) }
}

// `days` must be in order, and after the leaf's own.
fn losses_among(days: [Day], spring: Leaf, lines: Linework, palette: Palette) -> List<Day> {
  if days.is_empty() { return [] }  // A large leaf is costly to copy.

  var leaf = copy spring, losses = List<Day>()
  for day in days {
    leaf.advance_to(day - 1)
    before = dead_counts(leaf)
    leaf.advance_to(day)
    if dead_counts(leaf) != before or shows_new_bite(leaf, lines, palette) { losses.push(day) }
  }

  losses
}

// No pixel goes back a stage, so any loss of tissue changes one of these counts.
fn dead_counts(leaf: Leaf) -> (Int, Int) { (leaf.count(:brown), leaf.count(:gone)) }

// Whether a bite of today's leaves any mark. The default colors are tried too, since the designer's
// may hide what was eaten.
pub fn shows_new_bite(leaf: Leaf, lines: Linework, palette: Palette) -> Bool {
  if not leaf.bites.any(bite => bite.day == leaf.day) { return false }
  earlier = leaf.bites.filter(bite => bite.day < leaf.day)
  [palette, Palette {}].any(inks => {
    paint(leaf, lines, inks) != paint_with_bites(leaf, lines, inks, earlier)
  })
}
