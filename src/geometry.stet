// Points, lines and curves. As in a picture, y grows downward.
import math { tau }
import vectors

pub type Point = vectors.Vec2<F64>

pub fn point(x: F64, y: F64) -> Point { vectors.vec2(x, y) }

pub fn distance(a: Point, b: Point) -> F64 { (b - a).length() }

// The direction that's this fraction of a full turn from the x axis.
pub fn heading(turns: F64) -> Point { point((turns * tau).cos(), (turns * tau).sin()) }

pub data Segment { from: Point, to: Point }

pub fn Segment.length(self) -> F64 { distance(@from, @to) }

pub fn Segment.nearest_to(self, place: Point) -> Point {
  span = @to - @from
  if span.length_squared() == 0 { return @from }
  along = (place - @from).dot(span) / span.length_squared()
  @from.mix(@to, along.clamp(0, 1))
}

pub fn Segment.distance_to(self, place: Point) -> F64 { distance(@nearest_to(place), place) }

// The sides of the closed shape that has these corners.
pub fn sides(corners: [Point]) -> List<Segment> {
  List.filled_by(corners.size, i => Segment {
    from: corners[i],
    to: corners[(i + 1) % corners.size],
  })
}

// Returns the x of each place where a closed shape crosses a level line, from left to right.
pub fn crossings(shape: [Segment], y: F64) -> List<F64> {
  var found = List<F64>()
  for side in shape {
    if (side.from.y <= y) != (side.to.y <= y) {
      found.push(side.from.mix(side.to, (y - side.from.y) / (side.to.y - side.from.y)).x)
    }
  }

  found.sort_by(x => x)
  found
}

pub fn encloses(shape: [Segment], place: Point) -> Bool {
  crossings(shape, place.y).count(x => x < place.x) % 2 == 1
}

pub data Bounds { low: Point, high: Point }

pub fn Bounds.around(points: [Point]) -> Bounds {
  require points.size > 0

  var bounds = Bounds { low: points[0], high: points[0] }
  for place in points {
    bounds = Bounds { low: bounds.low.min(place), high: bounds.high.max(place) }
  }

  bounds
}

pub fn Bounds.padded(self, margin: F64) -> Bounds {
  Bounds { low: @low - point(margin, margin), high: @high + point(margin, margin) }
}

pub fn Bounds.empty() -> Bounds {
  Bounds { low: point(1, 1) * F64.infinity(), high: point(-1, -1) * F64.infinity() }
}

pub fn Bounds.joined(self, other: Bounds) -> Bounds {
  Bounds { low: @low.min(other.low), high: @high.max(other.high) }
}

pub fn Bounds.overlaps(self, other: Bounds) -> Bool {
  @low.x <= other.high.x
    and other.low.x <= @high.x
    and @low.y <= other.high.y
    and other.low.y <= @high.y
}

pub fn Segment.bounds(self) -> Bounds { Bounds { low: @from.min(@to), high: @from.max(@to) } }

pub fn Bounds.longer_side(self) -> F64 { (@high - @low).max_abs_component() }

// Returns where a place is, once these bounds are moved to the origin and their longer side is 1.
pub fn Bounds.fit(self, place: Point) -> Point { (place - @low).map(x => x / @longer_side()) }

// Points on Bézier curves, where t goes from 0 to 1.
pub fn quadratic(from: Point, control: Point, to: Point, t: F64) -> Point {
  from.mix(control, t).mix(control.mix(to, t), t)
}

pub fn cubic(from: Point, first: Point, second: Point, to: Point, t: F64) -> Point {
  quadratic(from, first, second, t).mix(quadratic(first, second, to, t), t)
}

expect Segment { from: point(0, 0), to: point(4, 0) }.distance_to(point(1, 2)) == 2
expect Segment { from: point(0, 0), to: point(4, 0) }.distance_to(point(7, 4)) == 5
expect Segment { from: point(0, 0), to: point(0, 0) }.distance_to(point(3, 4)) == 5
expect crossings(sides([point(2, 0), point(4, 2), point(2, 4), point(0, 2)]), 2) == [0, 4]
