// The shape of a cloak panel in its picture. Everything here is in pixels.

pub const max_side = 20_000

pub type Extent = Int where 1 <= it <= max_side

// The stitching line is a trapezoid, `length` high, `neck` wide on top and `hem` wide below.
pub data Cloth {
  length: Extent,
  neck: Extent,
  hem: Extent,
  seam: Extent,
  cutting_line: Extent,  // how much of the seam's outer edge it takes
} where neck <= hem and cutting_line <= seam

pub fn Cloth.width(self) -> Int { @hem + 2 * @seam }

pub fn Cloth.height(self) -> Int { @length + 2 * @seam }

// Whether a pixel's center is inside the stitching line, or on it.
pub spec fn Cloth.encloses(self, x: Int, y: Int) -> Bool {
  // In half pixels, from the middle of the neck.
  (across, down) = (2 * (x - @seam) + 1 - @hem, 2 * (y - @seam) + 1)
  0 <= down <= 2 * @length and (max(across, -across) - @neck) * 2 * @length <= (@hem - @neck) * down
}

// How many pixels are outside the stitching line at each end of this line of the picture.
pub fn Cloth.inset(self, y: Int) -> Int {
  require @seam <= y < @seam + @length
  claim every x: Int { @encloses(x, y) == (result <= x < @width() - result) }

  across = @neck + (@hem - @neck) * (2 * (y - @seam) + 1) / (2 * @length)
  (@width() - across) / 2
}

pub type Zone = ground | cutting_line | waste

pub fn Cloth.zone(self, x: Int, y: Int) -> Zone {
  if @seam <= y < @seam + @length and @inset(y) <= x < @width() - @inset(y) { return :ground }
  if not @is_near_stitching(x, y, @seam) { return :waste }
  if @is_near_stitching(x, y, @seam - @cutting_line) { :ground } else { :cutting_line }
}

// Counting in half pixels makes every center and corner whole, so that ties are judged exactly.
data HalfPixels { x: Int, y: Int }

// Measures from the middle of the neck, with the left half folded onto the right.
fn Cloth.is_near_stitching(self, x: Int, y: Int, reach: Int) -> Bool {
  center = HalfPixels { x: (2 * x + 1 - @width()).abs(), y: 2 * (y - @seam) + 1 }
  neck_end = HalfPixels { x: @neck, y: 0 }
  hem_end = HalfPixels { x: @hem, y: 2 * @length }
  center.is_within(2 * reach, neck_end, hem_end)
    or center.is_within(2 * reach, neck_end, HalfPixels { ..neck_end, x: 0 })
    or center.is_within(2 * reach, hem_end, HalfPixels { ..hem_end, x: 0 })
}

// Whether this is at most `reach` from the straight line that has these two ends.
fn HalfPixels.is_within(self, reach: Int, from: HalfPixels, to: HalfPixels) -> Bool {
  (x, y, run, rise) = (@x - from.x, @y - from.y, to.x - from.x, to.y - from.y)
  (along, length_squared) = (x * run + y * rise, square(run) + square(rise))
  if along <= 0 { return square(x) + square(y) <= square(reach) }
  if along >= length_squared { return square(x - run) + square(y - rise) <= square(reach) }
  square(x * rise - y * run) <= square(reach) * length_squared
}

fn square(n: Int) -> Int { n * n }
