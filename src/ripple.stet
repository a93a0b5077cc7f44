// Dates a panel's leaves, which are further through the year toward the seams.
import ./calendar { Day, last_day }
import ./measures { Ripple }

// A row of `count` leaves, whose middle leaf or pair is dated `day`.
pub data DatedRow { day: Day, count: Int } where count > 0

// Returns the day of each row's leaves, from left to right. `rows` go from the neck to the hem.
// `losses` are the days of loss, in order, as losses.stet finds them. No leaf reaches one before
// the row below it does, or what was lost would come back there.
pub fn leaf_days(rows: [DatedRow], ripple: Ripple, losses: [Day]) -> List<List<Day>> {
  proved require never_go_back(rows)
  require losses.is_sorted()

  // Every leaf gets one day.
  claim result.size == rows.size and every r, row in rows { result[r].size == row.count }

  // It's the day that was asked for, or else the eve of a loss that the row below hasn't had.
  claim every r, row in rows {
    every place, day in result[r] {
      day == row.asked(place, ripple)
        or (day < row.asked(place, ripple)
          and r + 1 < rows.size
          and any loss in losses { loss == day + 1 and loss > rows[r + 1].day })
    }
  }

  // The middle has the row's day, and both ends have its latest, as the row's line says.
  claim every r, row in rows {
    result[r][row.count / 2] == row.day
      and result[r][0] == result[r][row.count - 1]
      and every day in result[r] { row.day <= day <= result[r][0] }
  }

  claim if ripple == 0 {
    every r, row in rows {
      every day in result[r] { day == row.day }
    }
  }

  // Nothing dead revives from neck to hem.
  claim every lower in 0..rows.size {
    every upper in 0..lower { has_every_loss(result[lower], result[upper], losses) }
  }

  List.filled_by(rows.size, number => {
    latest = rows.get(number + 1).map(below => eve_of_loss(losses, below.day)) else last_day
    List.filled_by(rows[number].count, place => min(rows[number].rippled(place, ripple), latest))
  })
}

spec fn never_go_back(rows: [DatedRow]) -> Bool {
  every lower in 0..rows.size {
    every upper in 0..lower { rows[upper].day <= rows[lower].day }
  }
}

// Counts the pairs inward from the row's nearer end.
pub spec fn DatedRow.asked(self, place: Int, ripple: Int) -> Int {
  min(@day + ((@count - 1) / 2 - min(place, @count - 1 - place)) * ripple, 365)
}

// Whether every leaf of the lower row has had each loss that any leaf of the upper row has.
spec fn has_every_loss(lower: [Day], upper: [Day], losses: [Day]) -> Bool {
  every loss in losses {
    every above in upper {
      every below in lower { above < loss or below >= loss }
    }
  }
}

// The day that the ripple calls for, which may be past the year's end.
pub fn DatedRow.rippled(self, place: Int, ripple: Ripple) -> Int {
  pairs_out = (2 * place + 1 - @count).abs() / 2
  @day + pairs_out * ripple
}

// The last day on which no more has been lost than on this one.
fn eve_of_loss(losses: [Day], day: Day) -> Day {
  next = losses.first_where(loss => loss > day) else return last_day
  next - 1
}
