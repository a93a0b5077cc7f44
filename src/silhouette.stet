// Which of a picture's pixels are the leaf's own.

// The pixels `from..to` of one line of the picture.
pub data Run { from: Int, to: Int } where from < to

pub type Silhouette { pub readonly width: Int, pub readonly lines: List<List<Run>> }

// `is_own` goes line by line from the top left.
pub fn Silhouette.new(width: Int, height: Int, is_own: [Bool]) -> Silhouette {
  require width > 0, height >= 0, is_own.size == width * height

  Silhouette {
    width,
    lines: List.filled_by(height, y => find_runs(is_own[y * width..(y + 1) * width])),
  }
}

fn find_runs(is_own: [Bool]) -> List<Run> {
  var runs = List<Run>(), from = 0
  for x in 0..is_own.size {
    if is_own[x] { continue }
    if from < x { runs.push(Run { from, to: x }) }
    from = x + 1
  }

  if from < is_own.size { runs.push(Run { from, to: is_own.size }) }
  runs
}

pub fn Silhouette.height(self) -> Size { @lines.size }

pub data Offset { right: Int, down: Int }

// Whether every pixel is at least `gap` from every pixel of a copy at this offset.
pub fn Silhouette.is_clear_of_copy(self, offset: Offset, gap: Int) -> Bool {
  require gap > 0

  for y, line in @lines {
    level = y - offset.down
    for copy_y in max(level - gap + 1, 0)..min(level + gap, @height()) {
      between = Offset { right: offset.right, down: copy_y - level }
      if not are_lines_clear(line, @lines[copy_y], between, gap) { return false }
    }
  }

  true
}

fn are_lines_clear(line: [Run], moved: [Run], offset: Offset, gap: Int) -> Bool {
  line.all(run => moved.all(other => run.is_clear_of(other, offset, gap)))
}

fn Run.is_clear_of(self, moved: Run, offset: Offset, gap: Int) -> Bool {
  across = max(max(moved.from + offset.right - @to, @from - moved.to - offset.right) + 1, 0)
  across * across + offset.down * offset.down >= gap * gap
}
