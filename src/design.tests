import ./calendar { day_of }
import ./geometry { distance }

test "a bite has the place and the size that it was given, in the outline's units" {
  chosen = parse(
    `{"outline": "M10 20 70 20 70 100", "bites": [{"date": "06-01", "x": 70, "y": 20, "radius": 6}]}`
  )
  [bite] = chosen.bites else panic("expected one bite")
  top = chosen.outline.edge[0]
  expect bite.day == day_of(6, 1) and distance(bite.discs[0].center, top.to) < 1e-12

  // The first disc has 60% of the radius, which is a tenth of the top side.
  expect (bite.discs[0].radius - 0.06 * top.length()).abs() < 1e-12
}

test "the fineness is the designer's, or else 80" {
  expect parse(`{"outline": "M0 0 9 0 9 9", "fineness": 12}`).fineness == 12
  expect parse(`{"outline": "M0 0 9 0 9 9"}`).fineness == 80
}
