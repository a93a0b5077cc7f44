// What it means for two copies of a leaf to keep a gap, pixel by pixel.
part of silhouette

spec fn is_far(right: Int, down: Int, gap: Int) -> Bool {
  opaque

  claim if 0 <= gap <= max(max(right, -right), max(down, -down)) { result }

  right * right + down * down >= gap * gap
}

spec fn runs_keep_gap(run: Run, moved: Run, right: Int, down: Int, gap: Int) -> Bool {
  every x in run.from..run.to {
    every moved_x in moved.from..moved.to { is_far(moved_x + right - x, down, gap) }
  }
}

spec fn lines_keep_gap(line: [Run], moved: [Run], right: Int, down: Int, gap: Int) -> Bool {
  every run in line {
    every other in moved { runs_keep_gap(run, other, right, down, gap) }
  }
}

// Whether every pixel is at least `gap` from every pixel of a copy that's been moved this far.
pub spec fn Silhouette.keeps_gap(self, right: Int, down: Int, gap: Int) -> Bool {
  opaque

  every y, line in @lines {
    every copy_y, moved in @lines { lines_keep_gap(line, moved, right, copy_y + down - y, gap) }
  }
}

pub proof fn any_two_pixels_keep_the_gap(
  shape: Silhouette,
  right: Int,
  down: Int,
  gap: Int,
  pixel: (Int, Int),
  moved: (Int, Int),
) {
  require shape.keeps_gap(right, down, gap),
    shape.has(pixel.0, pixel.1),
    shape.has(moved.0, moved.1)
  claim is_far(moved.0 + right - pixel.0, moved.1 + down - pixel.1, gap)

  spec line = shape.lines[pixel.1]
  spec moved_line = shape.lines[moved.1]
  spec drop = moved.1 + down - pixel.1
  if line.first_where(run => run.from <= pixel.0 < run.to) is some(run)
      and moved_line.first_where(other => other.from <= moved.0 < other.to) is some(other) {
    one_pair_of_pixels(run, other, right, drop, gap, pixel.0, moved.0)
  }
}

pub proof fn pictures_that_are_apart_keep_the_gap(
  shape: Silhouette,
  right: Int,
  down: Int,
  gap: Int,
) {
  require gap > 0, max(right, -right) >= shape.width + gap or down >= shape.height() + gap
  claim shape.keeps_gap(right, down, gap)
}

proof fn the_nearest_pixels_decide(run: Run, moved: Run, offset: Offset, gap: Int, across: Int) {
  spec near = min(max(moved.from + offset.right, run.from), run.to - 1)
  spec moved_near = min(max(near - offset.right, moved.from), moved.to - 1)
  spec between = moved_near + offset.right - near

  require across == max(between, -between)

  claim runs_keep_gap(run, moved, offset.right, offset.down, gap)
    == is_far(across, offset.down, gap)

  if is_far(across, offset.down, gap) {
    prove every x in run.from..run.to {
      every moved_x in moved.from..moved.to { is_far(moved_x + offset.right - x, offset.down, gap) }
    } by {
      farther_is_far(across, moved_x + offset.right - x, offset.down, gap)
    }
  } else {
    one_pair_of_pixels(run, moved, offset.right, offset.down, gap, near, moved_near)
  }
}

proof fn farther_is_far(across: Int, right: Int, down: Int, gap: Int) {
  require is_far(across, down, gap), 0 <= across <= max(right, -right)
  claim is_far(right, down, gap)
}

proof fn one_pair_of_pixels(
  run: Run,
  moved: Run,
  right: Int,
  down: Int,
  gap: Int,
  x: Int,
  moved_x: Int,
) {
  require run.from <= x < run.to, moved.from <= moved_x < moved.to
  claim if runs_keep_gap(run, moved, right, down, gap) { is_far(moved_x + right - x, down, gap) }
}
