import ./calendar { Date, day_of }

fn rows_of(rows: [(Day, Int)]) -> List<DatedRow> {
  rows.map(((day, count)) => DatedRow { day, count })
}

test "each pair is later than the leaves just inside it" {
  days = leaf_days(rows_of([(day_of(11, 25), 5)]), 3, [])
  expect days[0].map(day => "{Date { day }}") == ["12-01", "11-28", "11-25", "11-28", "12-01"]
  expect leaf_days(rows_of([(0, 1), (10, 2), (20, 6)]), 4, [])
    == [[0], [10, 10], [28, 24, 20, 20, 24, 28]]
}

test "a leaf stays at the year's last day" {
  expect leaf_days(rows_of([(320, 5), (365, 3)]), 30, [])
    == [[365, 350, 320, 350, 365], [365, 365, 365]]
}

test "a leaf passes the row below it, but stops short of a loss that the row hasn't had" {
  (losses, outermost): (List<Day>, Day) =
    each(([], 120), ([101, 112, 121], 120), ([120], 119), ([112, 113, 118], 112))

  expect leaf_days(rows_of([(100, 5), (112, 3)]), 10, losses)
    == [[outermost, 110, 100, 110, outermost], [122, 112, 122]]
}

test "when rows share a date and tissue dies daily, only the last one ripples" {
  expect leaf_days(rows_of([(250, 3), (250, 4), (250, 3)]), 2, [250, 251, 252])
    == [[250, 250, 250], [250, 250, 250, 250], [252, 250, 252]]
}
