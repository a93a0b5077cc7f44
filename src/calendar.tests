test "the year runs from March to February" {
  expect Date.read("03-01") == Date { day: 0 }
  expect Date.read("12-31") == Date { day: 305 }
  expect Date.read("01-01") == Date { day: 306 }
  expect Date.read("02-29") == Date { day: 365 }
}

test "every date reads back from its text" {
  date = Date { day: each(0..366) }
  expect Date.read("{date}") == date
}

test "what isn't a date is refused" {
  text = each("", "10", "4-15", "13-01", "00-10", "04-31", "02-30", "+1-01", "2027-10-15")
  expect Date.read(text) is none
}

test days_along {
  [40], 3             => [40, 40, 40]
  [0, 10], 4          => [0, 3, 6, 10]
  [92, 122, 295], 5   => [92, 107, 122, 208, 295]
  [0, 10, 21, 365], 3 => [0, 15, 365]
  [0, 10, 21, 365], 2 => [0, 365]
}

test "days run from the first stop to the last, and never go back" (
  first: Day,
  others: List<Day>,
  more: u8,
) {
  stops = (others + [first]).sorted()
  days = days_along(stops, 2 + Int(more))
  expect days.size == 2 + Int(more) and days.is_sorted()
  expect days.first() == stops.first() and days.last() == stops.last()
}
