import ./geometry { encloses, point, sides }

fn drawing(cloth: Cloth) -> List<Text> {
  List.filled_by(cloth.height(), y => {
    List.filled_by(cloth.width(), x => ["o", "#", "."][Int(cloth.zone(x, y))]).join("")
  })
}

test "the cloth has round corners, and a cutting line all the way around" {
  expect drawing(Cloth { length: 2, neck: 3, hem: 3, seam: 3, cutting_line: 1 }) == [
    ".#######.",
    "##ooooo##",
    "#ooooooo#",
    "#ooooooo#",
    "#ooooooo#",
    "#ooooooo#",
    "##ooooo##",
    ".#######.",
  ]
}

// The cloth is all that's inside the stitching line or within `seam` of it, and its outer edge is
// the cutting line. This is in floating point, and the slack only lets exact ties in.
fn zone_by_distance(cloth: Cloth, x: Int, y: Int) -> Zone {
  (middle, top) = (F64(cloth.seam) + F64(cloth.hem) / 2, F64(cloth.seam))
  stitching = sides([
    point(middle - F64(cloth.neck) / 2, top),
    point(middle + F64(cloth.neck) / 2, top),
    point(middle + F64(cloth.hem) / 2, top + F64(cloth.length)),
    point(middle - F64(cloth.hem) / 2, top + F64(cloth.length)),
  ])

  center = point(F64(x) + 0.5, F64(y) + 0.5)
  distances = stitching.map(side => side.distance_to(center) - 1e-9)
  if encloses(stitching, center) { return :ground }
  if distances.any(far => far <= F64(cloth.seam - cloth.cutting_line)) { return :ground }
  if distances.any(far => far <= F64(cloth.seam)) { :cutting_line } else { :waste }
}

type Small = Int where 1 <= it <= 16

test "every pixel's zone follows from its distance to the stitching line" (sizes: [Small; 5]) {
  [length, neck, flare, cutting_line, allowance] = sizes
  cloth = Cloth {
    length,
    neck,
    hem: neck + flare - 1,
    seam: cutting_line + allowance - 1,
    cutting_line,
  }

  for y in 0..cloth.height() {
    for x in 0..cloth.width() { expect cloth.zone(x, y) == zone_by_distance(cloth, x, y) }
  }
}

test "in the largest pictures, a pixel's zone still follows from its distance" {
  seam = each(1, 3000, 9999)
  side = max_side - 2 * seam
  cloth = Cloth { length: side, neck: each(1, side), hem: side, seam, cutting_line: 1 }
  for y in 0..max_side by 2857 {
    for x in 0..max_side by 7 { expect cloth.zone(x, y) == zone_by_distance(cloth, x, y) }
  }
}
