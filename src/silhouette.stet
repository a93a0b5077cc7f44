// Which of a picture's pixels are the leaf's own.
part silhouette_rules

// The pixels `from..to` of one line of the picture.
pub data Run { from: Int, to: Int } where from < to

pub type Silhouette { pub readonly width: Int, pub readonly lines: List<List<Run>> }
  claim @width > 0
  claim every line in @lines {
    every run in line { 0 <= run.from and run.to <= @width }
  }

spec fn covers(line: [Run], x: Int) -> Bool {
  any run in line { run.from <= x < run.to }
}

pub spec fn Silhouette.has(self, x: Int, y: Int) -> Bool {
  0 <= y < @lines.size and covers(@lines[y], x)
}

// `is_own` goes line by line from the top left.
pub fn Silhouette.new(width: Int, height: Int, is_own: [Bool]) -> Silhouette {
  require width > 0, height >= 0, is_own.size == width * height
  claim result.width == width and result.height() == height
  claim every y in 0..height {
    every x: Int {
      result.has(x, y) == (0 <= x < width and is_own[y * width + x])
    }
  }

  Silhouette {
    width,
    lines: List.filled_by(height, y => find_runs(is_own[y * width..(y + 1) * width])),
  }
}

fn find_runs(is_own: [Bool]) -> List<Run> {
  claim every x: Int { covers(result, x) == (0 <= x < is_own.size and is_own[x]) }
  claim every run in result { 0 <= run.from and run.to <= is_own.size }

  var runs = List<Run>(), from = 0
  for x in 0..is_own.size {
    if is_own[x] { continue }
    if from < x { runs.push(Run { from, to: x }) }
    from = x + 1
  }

  if from < is_own.size { runs.push(Run { from, to: is_own.size }) }
  runs
}

pub fn Silhouette.height(self) -> Size { @lines.size }

pub data Offset { right: Int, down: Int }

// Whether every pixel is at least `gap` from every pixel of a copy at this offset.
pub fn Silhouette.is_clear_of_copy(self, offset: Offset, gap: Int) -> Bool {
  require gap > 0
  claim result == @keeps_gap(offset.right, offset.down, gap)

  for y, line in @lines {
    level = y - offset.down
    for copy_y in max(level - gap + 1, 0)..min(level + gap, @height()) {
      between = Offset { right: offset.right, down: copy_y - level }
      if not are_lines_clear(line, @lines[copy_y], between, gap) { return false }
    }
  }

  true
}

fn are_lines_clear(line: [Run], moved: [Run], offset: Offset, gap: Int) -> Bool {
  claim result == lines_keep_gap(line, moved, offset.right, offset.down, gap)

  line.all(run => moved.all(other => run.is_clear_of(other, offset, gap)))
}

fn Run.is_clear_of(self, moved: Run, offset: Offset, gap: Int) -> Bool {
  claim result == runs_keep_gap(self, moved, offset.right, offset.down, gap)

  across = max(max(moved.from + offset.right - @to, @from - moved.to - offset.right) + 1, 0)
  proof the_nearest_pixels_decide(self, moved, offset, gap, across)
  across * across + offset.down * offset.down >= gap * gap
}
