import ./calendar { Date }

// The dates on which this tissue turns, browns and falls.
fn schedule(tissue: Tissue) -> List<Text> {
  var dates = List<Text>()
  for day in 1..=365 {
    if tissue.aged(0, day).stage() != tissue.aged(0, day - 1).stage() {
      dates.push("{Date { day }}")
    }
  }

  dates
}

test "the most remote tissue turns, browns and falls weeks before that on a rib" {
  expect schedule(Tissue(max_remoteness)) == ["09-25", "10-19", "11-07"]
  expect schedule(Tissue(0)) == ["10-11", "11-20", "12-21"]
}

test "tissue that's cut off in spring browns within a month, and hangs on until autumn" {
  expect schedule(Tissue(0).harmed(:cut, 0, 0)) == ["03-16", "03-31", "12-21"]
  expect schedule(Tissue(0).harmed(:cut, max_remoteness, 0)) == ["03-07", "03-13", "11-07"]
}

test "tissue that a bite leaves remote in autumn catches up that day, but doesn't fall" {
  (day, stage) = each(
    (day_of(9, 24), Stage.green),
    (day_of(9, 25), Stage.turning),
    (day_of(10, 19), Stage.brown),
    (day_of(11, 15), Stage.brown),
  )

  expect Tissue(0).aged(0, day).harmed(each(Supply.intact, Supply.cut), max_remoteness, day).stage()
    == stage
}

test "eaten tissue is gone at once, and for good" {
  expect Tissue(0).harmed(:eaten, 0, 0).harmed(each(Supply.all), 0, 0).stage() == :gone
}
