import ./calendar { day_of }
import ./geometry { distance }

test "a bite has the place and the size that it was given, in the outline's units" {
  chosen = parse(
    `{"outline": "M10 20 70 20 70 100", "bites": [{"date": "06-01", "x": 70, "y": 20, "radius": 6}]}`
  )
  [bite] = chosen.bites else panic("expected one bite")
  top = chosen.outline.edge[0]
  expect bite.day == day_of(6, 1) and distance(bite.discs[0].center, top.to) < 1e-12

  // The first disc has 60% of the radius, which is a tenth of the top side.
  expect (bite.discs[0].radius - 0.06 * top.length()).abs() < 1e-12
}

test "the fineness is the designer's, or else 80" {
  expect parse(`{"outline": "M0 0 9 0 9 9", "fineness": 12}`).fineness == 12
  expect parse(`{"outline": "M0 0 9 0 9 9"}`).fineness == 80
}

const birch: [u8] = embed "../designs/birch.json"
const maple: [u8] = embed "../designs/maple.json"
const oak: [u8] = embed "../designs/oak.json"

test "the sample designs are read, with their bites on the page" {
  (source, fineness, bite_count) = each((birch, 60, 0), (maple, 80, 3), (oak, 100, 1))
  chosen = parse(source)
  expect chosen.fineness == fineness and chosen.bites.size == bite_count
  for center in chosen.bites.map(bite => bite.discs[0].center) {
    expect 0 < center.x < chosen.outline.page.x and 0 < center.y < chosen.outline.page.y
  }
}
