// Compares layouts with a slow model, which follows NOTES.md's rules for a panel a pixel at a time.
import ./shapes { Blot }

type Spot = (Int, Int)

data Model { cloth: Cloth, width: Int, height: Int, pixels: List<Spot>, gap: Int }

// Goes clockwise around the stitching line, in half pixels, with the center never on the left.
fn is_inside(cloth: Cloth, x: Int, y: Int) -> Bool {
  (middle, top, bottom) =
    (cloth.hem + 2 * cloth.seam, 2 * cloth.seam, 2 * (cloth.seam + cloth.length))
  corners = [
    (middle - cloth.neck, top),
    (middle + cloth.neck, top),
    (middle + cloth.hem, bottom),
    (middle - cloth.hem, bottom),
  ]

  [0, 1, 2, 3].all(i => {
    (from, to) = (corners[i], corners[(i + 1) % 4])
    (to.0 - from.0) * (2 * y + 1 - from.1) >= (to.1 - from.1) * (2 * x + 1 - from.0)
  })
}

fn Model.fits(self, left: Int, top: Int) -> Bool {
  @pixels.all(((x, y)) => is_inside(@cloth, left + x, top + y))
}

// The top left corners of the pictures in row r of n.
fn Model.row(self, r: Int, n: Int) -> List<Spot> {
  top = @cloth.seam + r * (@cloth.length - @height) / (n - 1)
  (middle, step) = ((@cloth.hem + 2 * @cloth.seam - @width).floor_div(2), @width + @gap)
  var lefts = List<Int>()
  if r % 2 == 0 and @fits(middle, top) { lefts.push(middle) }
  for out in 1..=@cloth.hem / step + 2 {
    pair = if r % 2 == 0 {
      [middle - out * step, middle + out * step]
    } else {
      [middle + step / 2 - out * step, middle + step / 2 + (out - 1) * step]
    }

    if pair.all(left => @fits(left, top)) { lefts.extend(pair) }
  }

  lefts.sorted().map(left => (left, top))
}

fn Model.are_near(self, a: Spot, b: Spot) -> Bool {
  if (a.0 - b.0).abs() > @width + @gap or (a.1 - b.1).abs() > @height + @gap { return false }
  @pixels.any(p => {
    @pixels.any(q => (a.0 + p.0 - b.0 - q.0).pow(2) + (a.1 + p.1 - b.1 - q.1).pow(2) < @gap.pow(2))
  })
}

fn Model.is_crowded(self, leaves: [Spot]) -> Bool {
  for i, leaf in leaves {
    if leaves[..i].any(other => @are_near(leaf, other)) { return true }
  }

  false
}

// Gives up later than `nest` does.
fn Model.rows(self) -> List<List<Spot>>? {
  var kept = List<List<Spot>>()
  for n in 2..5 * @cloth.length + 5 {
    rows = List.filled_by(n, r => @row(r, n))
    if @is_crowded(rows.flat_map(row => row)) { break }
    kept = rows.filter(row => not row.is_empty())
  }

  if kept.size < 2 { none } else { kept }
}

fn corners(layout: Layout) -> List<List<Spot>> {
  layout.rows.map(row => List.filled_by(row.count, place => (layout.left(row, place), row.top)))
}

type Spare = Int where 0 <= it <= 18
type Narrow = Int where 1 <= it <= 4

test "a layout matches the model" (blot: Blot, spare: [Spare; 3], seam: Narrow, gap: Narrow) {
  (length, neck) = (blot.height + spare[0], 1 + spare[1])
  cloth = Cloth { length, neck, hem: neck + spare[2], seam, cutting_line: 1 }
  model = Model { cloth, width: blot.width, height: blot.height, pixels: blot.pixels(), gap }
  expect nest(cloth, blot.silhouette(), gap).map(layout => corners(layout)) == model.rows()
}

// Lays out a drawn leaf, and checks the result against the model.
fn rows_of(drawing: [Str], length: Int, neck: Int, hem: Int, gap: Int) -> List<Row>? {
  (width, height) = (drawing[0].size, drawing.size)
  is_own = drawing.join("").bytes.map(byte => byte == '#')
  pixels = List
    .filled_by(is_own.size, cell => (cell % width, cell / width))
    .filter(((x, y)) => drawing[y][x] == '#')
  cloth = Cloth { length, neck, hem, seam: 1, cutting_line: 1 }
  found = nest(cloth, Silhouette(width, height, is_own), gap)
  expect found.map(layout => corners(layout)) == Model { cloth, width, height, pixels, gap }.rows()
  found?.rows
}

const diamond: [Str; 5] = ["..#..", ".###.", "#####", ".###.", "..#.."]

test "rows nest, so their pictures overlap" {
  expect rows_of(diamond, length: 11, neck: 17, hem: 17, gap: 1) == [
    Row { top: 1, left: 1, count: 3 },
    Row { top: 4, left: 4, count: 2 },
    Row { top: 7, left: 1, count: 3 },
  ]
}

test "lopsided and hollow leaves nest as in the model, on cloth of any length" {
  drawing = each(["#....", ".#...", "..#..", "...#."], ["..#..", ".#.#.", "#...#", "#...#"])
  _ = rows_of(drawing, length: each(4..20), neck: each(1, 12), hem: 13, gap: each(1, 2))
}

test "empty rows are dropped, and the others stay where they were" {
  expect rows_of(diamond, length: 30, neck: 1, hem: 10, gap: 1) == [
    Row { top: 16, left: 3, count: 1 },
    Row { top: 21, left: 3, count: 1 },
    Row { top: 26, left: 3, count: 1 },
  ]
}

test "the search ends when leaves fit nowhere, or only at the very hem" {
  expect rows_of(["#####"], length: 4, neck: 1, hem: each(4, 5), gap: 1) is none
}

test "two rows that are already too near are no layout" {
  expect rows_of(["####", "####"], length: 3, neck: 20, hem: 20, gap: 1) is none
}

test "a picture's margin may be off the panel" {
  expect rows_of(["...##.."], length: 3, neck: 4, hem: 4, gap: 2)
    == [Row { top: 1, left: -1, count: 1 }, Row { top: 3, left: -1, count: 1 }]
}
