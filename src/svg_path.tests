fn refusal(text: Str) -> Text {
  _ = parse(text) catch e { return "{e.column}: {e.message}" }
  "accepted"
}

test "a square is the same however it's spelled" {
  text = each("M1,1 L3,1 L3,3 L1,3 Z", " M 1 1 3 1 3 3 1 3", "m1 1 2 0 0 2-2 0z\n", "M1 1H3v2h-2")
  expect parse(text) == [point(1, 1), point(3, 1), point(3, 3), point(1, 3)]
}

test "numbers may run together" {
  expect parse("M1.5.5-2e1+3V4") == [point(1.5, 0.5), point(-20, 3), point(-20, 4)]
}

test "curves pass through their midpoints and their ends" {
  arch = parse("M0 0 Q4 8 8 0")
  expect arch[16] == point(4, 4) and arch.last() == point(8, 0)
  dome = parse("M1 1 c0 8 8 8 8 0")
  expect dome[16] == point(5, 7) and dome.last() == point(9, 1)
}

test "a smooth curve mirrors only a curve of its own kind" {
  expect parse("M0 0 Q4 8 8 0 T16 0") == parse("M0 0 Q4 8 8 0 Q12 -8 16 0")
  expect parse("M0 0 C0 8 8 8 8 0 s8 -8 8 0") == parse("M0 0 C0 8 8 8 8 0 8 -8 16 -8 16 0")
  expect parse("M0 0 Q4 8 8 0 S9 9 16 0") == parse("M0 0 Q4 8 8 0 C8 0 9 9 16 0")
}

test "a mistake is reported with its place" {
  expect refusal("") == "1: expected M"
  expect refusal("M0 0 L5") == "8: expected a number"
  expect refusal("M0 0 1e999 0") == "6: expected a number"
  expect refusal("M0 0 5 5 Z M1 1") == "12: expected only one shape"
  expect refusal("M0 0 5 5 M1 1") == "11: expected only one shape"
  expect refusal("M0 0 A5 5 0 0 0 9 9").starts_with("7: expected one of the commands")
}

test "any jumble of path data is read or refused" (choices: List<u8>) {
  tokens = ["L", "c", "S", "q", "T", "h", "V", "z", "m", "1 ", "2 3 ", "-", ".", "e", "1e999", "é"]
  text = "M" + choices.map(choice => tokens[Int(choice) % tokens.size]).join("")
  corners = parse(text) catch _ { return }
  expect corners.size > 0
}
