test "the year runs from March to February" {
  expect Date.read("03-01") == Date { day: 0 }
  expect Date.read("12-31") == Date { day: 305 }
  expect Date.read("01-01") == Date { day: 306 }
  expect Date.read("02-29") == Date { day: 365 }
}

test "every date reads back from its text" {
  date = Date { day: each(0..366) }
  expect Date.read("{date}") == date
}

test "what isn't a date is refused" {
  text = each("", "10", "4-15", "13-01", "00-10", "04-31", "02-30", "+1-01", "2027-10-15")
  expect Date.read(text) is none
}
