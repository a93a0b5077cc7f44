import ./calendar { day_of }
import ./geometry { distance }

test "a bite has the place and the size that it was given, in the outline's units" {
  chosen = parse(
    `{"outline": "M10 20 70 20 70 100", "bites": [{"date": "06-01", "x": 70, "y": 20, "radius": 6}]}`
  )
  [bite] = chosen.bites else panic("expected one bite")
  top = chosen.outline.edge[0]
  expect bite.day == day_of(6, 1) and distance(bite.discs[0].center, top.to) < 1e-12

  // The first disc has 60% of the radius, which is a tenth of the top side.
  expect (bite.discs[0].radius - 0.06 * top.length()).abs() < 1e-12
}

test "the fineness is the designer's, or else 80" {
  expect parse(`{"outline": "M0 0 9 0 9 9", "fineness": 12}`).fineness == 12
  expect parse(`{"outline": "M0 0 9 0 9 9"}`).fineness == 80
}

fn with_panel(panel: Str) -> Text { `{"outline": "M0 0 9 0 9 9", "panel": ` + panel + "}" }

test "a panel is optional, and so are its seam, gap and dpi" {
  expect parse(`{"outline": "M0 0 9 0 9 9"}`).panel is none
  expect parse(with_panel(`{"length": 1300, "neck": 150, "hem": 750, "leaf": 100}`)).panel
    == Measures { length: 1300, neck: 150, hem: 750, leaf: 100, seam: 15, gap: 5, dpi: 150 }

  full = `{"length": 5000, "neck": 9, "hem": 9, "leaf": 1, "seam": 2, "gap": 3, "dpi": 600}`
  expect parse(with_panel(full)).panel
    == Measures { length: 5000, neck: 9, hem: 9, leaf: 1, seam: 2, gap: 3, dpi: 600 }
}

// Reads a panel that's right but for one measure, which is left out if its value is none.
fn complaint(name: Str, value: Str?) -> Text {
  var fields = [`"length": 90`, `"neck": 20`, `"hem": 40`, `"leaf": 15`]
    .filter(field => not field.contains(name))
    .map(field => "{field}")
  if value is some(given) { fields.push("\"{name}\": {given}") }
  _ = parse(with_panel("\{{fields.join(", ")}}")) catch e { return e.message }
  "accepted"
}

test "a bad measure is named" {
  name = each("length", "neck", "hem", "leaf", "seam", "gap", "dpi")
  value = each("0", "-30", "5001", "30.5", `"30"`, "null")
  expect complaint(name, value).starts_with("\"panel.{name}\": ")
}

test "a missing measure is named" {
  name = each("length", "neck", "hem", "leaf")
  expect complaint(name, none) == "\"panel.{name}\": is needed"
}

test "the dpi has its own range, the neck is at most the hem, and a panel can't be null" {
  expect complaint("dpi", each("24", "601")) == `"panel.dpi": must be 25 to 600`
  expect complaint("neck", "41") == `"panel": neck must be at most hem`
  expect parse(with_panel("null")) fails BadDesign { .. }
}

test "a ripple is a whole number of days from 0 to 30, and 0 by default" {
  needed = `{"length": 90, "neck": 20, "hem": 40, "leaf": 15`
  expect parse(with_panel(needed + "}")).panel?.ripple == 0
  for days in [0, 1, 30] {
    expect parse(with_panel(needed + ", \"ripple\": {days}}")).panel?.ripple == days
  }

  wrong = each("-1", "31", "2.5", `"3"`, "true", "null")
  expect complaint("ripple", wrong).starts_with(`"panel.ripple": `)
}

const birch: [u8] = embed "../designs/birch.json"
const maple: [u8] = embed "../designs/maple.json"
const oak: [u8] = embed "../designs/oak.json"

test "the sample designs are read, with their bites on the page" {
  (source, fineness, bite_count) = each((birch, 60, 0), (maple, 80, 3), (oak, 100, 1))
  chosen = parse(source)
  expect chosen.fineness == fineness and chosen.bites.size == bite_count
  for center in chosen.bites.map(bite => bite.discs[0].center) {
    expect 0 < center.x < chosen.outline.page.x and 0 < center.y < chosen.outline.page.y
  }
}
