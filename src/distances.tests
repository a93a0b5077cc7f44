import ./shapes { Shape, scribble }

// Shortens every cell's way through its neighbors, over and over, until nothing changes.
fn slow_distances(grid: Grid, is_open: [Bool], start: Cell) -> List<Int?> {
  var lengths: List<Int?> = List.filled(grid.size(), none), has_changed = true
  if is_open[start] { lengths[start] = 0 }
  while replace(edit has_changed, false) {
    for cell in 0..grid.size() {
      length = lengths[cell] else continue
      for down in -1..=1 {
        for right in -1..=1 {
          next = cell + down * grid.width + right
          through = length + if down != 0 and right != 0 { 7 } else { 5 }
          if is_open[next] and through < (lengths[next] else Int.max_value()) {
            lengths[next] = through
            has_changed = true
          }
        }
      }
    }
  }

  lengths
}

test "sources added one by one match a slow model" (
  shape: Shape,
  picks: [u16; 3],
  holes: List<u16>,
) {
  outline = shape.outline()
  grid = Grid(outline, 64)
  var is_open = grid.blade(outline)
  blade = List.filled_by(grid.size(), cell => cell).filter(cell => is_open[cell])
  for hole in holes { is_open[blade[Int(hole) % blade.size]] = false }

  starts = picks.map(pick => blade[Int(pick) * 37 % blade.size])
  models = starts.map(start => slow_distances(grid, is_open, start))
  var distances = Distances(grid, is_open, [])
  for label, cell in starts { distances.add(is_open, [Source { cell, label }]) }

  for cell in 0..grid.size() {
    expect distances.at(cell) == models.filter_map(model => model[cell]).min()
    label = distances.nearest(cell) else continue
    expect models[label][cell] == distances.at(cell)
    if cell % 50 == 0 {
      trail = distances.trail_to(cell)
      expect starts.has(trail[0]) and trail.last() == cell and trail.all(part => is_open[part])
    }
  }
}

test "all of any blade can be reached from its base" (corners: List<(i8, i8)>) {
  outline = scribble(corners) else return
  grid = Grid(outline, 64)
  blade = grid.blade(outline)
  distances = Distances(grid, blade, [Source { cell: grid.cell_at(outline.base), label: 0 }])
  for cell, is_blade in blade { expect (distances.at(cell) is not none) == is_blade }
}
