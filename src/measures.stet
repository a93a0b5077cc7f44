// A cloak panel's measures, as the designer gives them.
import json { Json }

pub type Millimeters = Int where 1 <= it <= 5000
pub type Dpi = Int where 25 <= it <= 600

// How many days later each pair of a row's leaves is than the leaves just inside it.
pub type Ripple = Int where 0 <= it <= 30

pub data Measures {
  length: Millimeters,
  neck: Millimeters,
  hem: Millimeters,
  leaf: Millimeters,
  seam: Millimeters = 15,
  gap: Millimeters = 5,
  dpi: Dpi = 150,
  ripple: Ripple = 0,
} where neck <= hem, "neck must be at most hem"

pub Measures is Json

// Rounds to the nearest pixel. An inch is 25.4 millimeters, which leaves no ties.
pub fn Measures.pixels(self, measure: Millimeters) -> Int {
  claim -127 < 254 * result - 10 * measure * @dpi < 127
  claim result >= 1

  (10 * measure * @dpi + 127) / 254
}

test "a measure is rounded to the nearest pixel" {
  (dpi, measure, pixels) = each((25, 1, 1), (50, 100, 197), (50, 400, 787), (600, 5000, 118_110))
  expect Measures { length: 1, neck: 1, hem: 1, leaf: 1, dpi }.pixels(measure) == pixels
}
