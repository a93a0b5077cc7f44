// What follows from Layout's claims, and the terms and lemmas that they use.
part of layout

// A pixel of the picture of the leaf that's in this row and this place along it.
pub data LeafPixel { row: Int, place: Int, x: Int, y: Int }

pub proof fn no_leaf_crosses_the_stitching_line(layout: Layout, pixel: LeafPixel) {
  require layout.lays(pixel)
  claim layout.cloth.encloses(layout.x_of(pixel), layout.y_of(pixel))
}

pub proof fn no_two_leaves_are_nearer_than_the_gap(layout: Layout, a: LeafPixel, b: LeafPixel) {
  require layout.lays(a), layout.lays(b), a.row < b.row or (a.row == b.row and a.place < b.place)

  spec right = layout.x_of(b) - layout.x_of(a)
  spec down = layout.y_of(b) - layout.y_of(a)
  claim right * right + down * down >= layout.gap * layout.gap

  spec pitch = layout.shape.width + layout.gap
  spec upper = layout.rows[a.row]
  spec lower = layout.rows[b.row]
  spec shift = lower.left_of(b.place, pitch) - upper.left_of(a.place, pitch)
  if a.row == b.row {
    // Along a row, even the leaves' pictures are the gap apart.
    silhouette.pictures_that_are_apart_keep_the_gap(layout.shape, shift, 0, layout.gap)
  }

  silhouette.any_two_pixels_keep_the_gap(
    layout.shape,
    shift,
    lower.top - upper.top,
    layout.gap,
    (a.x, a.y),
    (b.x, b.y),
  )
}

spec fn Layout.lays(self, pixel: LeafPixel) -> Bool {
  0 <= pixel.row < @rows.size
    and 0 <= pixel.place < @rows[pixel.row].count
    and @shape.has(pixel.x, pixel.y)
}

spec fn Layout.x_of(self, pixel: LeafPixel) -> Int {
  require @lays(pixel)

  @rows[pixel.row].left_of(pixel.place, @shape.width + @gap) + pixel.x
}

spec fn Layout.y_of(self, pixel: LeafPixel) -> Int {
  require @lays(pixel)

  @rows[pixel.row].top + pixel.y
}

spec fn runs_downward(rows: [Row]) -> Bool {
  every lower in 0..rows.size {
    every upper in 0..lower { rows[upper].top <= rows[lower].top }
  }
}

spec fn Row.left_of(self, place: Int, pitch: Int) -> Int { @left + place * pitch }

spec fn fits(cloth: Cloth, shape: Silhouette, left: Int, top: Int) -> Bool {
  every y, line in shape.lines {
    every run in line {
      every x in run.from..run.to { cloth.encloses(left + x, top + y) }
    }
  }
}

spec fn row_fits(cloth: Cloth, shape: Silhouette, gap: Int, row: Row) -> Bool {
  every place in 0..row.count {
    fits(cloth, shape, row.left_of(place, shape.width + gap), row.top)
  }
}

spec fn pair_keeps_gap(shape: Silhouette, gap: Int, upper: Row, lower: Row) -> Bool {
  opaque

  pitch = shape.width + gap
  every above in 0..upper.count {
    every below in 0..lower.count {
      shape.keeps_gap(
        lower.left_of(below, pitch) - upper.left_of(above, pitch),
        lower.top - upper.top,
        gap,
      )
    }
  }
}

spec fn rows_keep_gap(shape: Silhouette, gap: Int, rows: [Row]) -> Bool {
  every upper in 0..rows.size {
    every lower in upper + 1..rows.size { pair_keeps_gap(shape, gap, rows[upper], rows[lower]) }
  }
}

proof fn only_the_nearest_places_matter(
  shape: Silhouette,
  gap: Int,
  upper: Row,
  lower: Row,
  right: Int,
) {
  require gap > 0, 0 <= right < shape.width + gap
  require (lower.left - upper.left - right) % (shape.width + gap) == 0

  spec pitch = shape.width + gap
  spec down = lower.top - upper.top
  spec are_clear = shape.keeps_gap(right, down, gap) and shape.keeps_gap(right - pitch, down, gap)
  claim if are_clear { pair_keeps_gap(shape, gap, upper, lower) }

  if not are_clear { return }
  prove every above in 0..upper.count {
    every below in 0..lower.count {
      shape.keeps_gap(lower.left_of(below, pitch) - upper.left_of(above, pitch), down, gap)
    }
  } by {
    spec apart = lower.left_of(below, pitch) - upper.left_of(above, pitch)
    spec places = (lower.left - upper.left - right) / pitch + below - above
    prove apart == right + places * pitch
    if places < -1 or places > 0 {
      // Any other place is at least a picture and the gap to one side.
      silhouette.pictures_that_are_apart_keep_the_gap(shape, apart, down, gap)
    }
  }
}
