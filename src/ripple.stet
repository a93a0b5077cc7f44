// Dates a panel's leaves, which are further through the year toward the seams.
import ./calendar { Day, last_day }
import ./measures { Ripple }

// A row of `count` leaves, whose middle leaf or pair is dated `day`.
pub data DatedRow { day: Day, count: Int } where count > 0

// Returns the day of each row's leaves, from left to right. `rows` go from the neck to the hem.
// `losses` are the days on which tissue dies or falls, in order. No leaf reaches one before the row
// below it does, or that tissue would revive there.
pub fn leaf_days(rows: [DatedRow], ripple: Ripple, losses: [Day]) -> List<List<Day>> {
  List.filled_by(rows.size, number => {
    latest = rows.get(number + 1).map(below => eve_of_loss(losses, below.day)) else last_day
    List.filled_by(rows[number].count, place => min(rows[number].rippled(place, ripple), latest))
  })
}

// The day that the ripple calls for, which may be past the year's end.
fn DatedRow.rippled(self, place: Int, ripple: Ripple) -> Int {
  pairs_out = (2 * place + 1 - @count).abs() / 2
  @day + pairs_out * ripple
}

// The last day on which no more has been lost than on this one.
fn eve_of_loss(losses: [Day], day: Day) -> Day {
  next = losses.first_where(loss => loss > day) else return last_day
  next - 1
}

// The days that the ripple would take a row to before the row below it. No other loss matters.
pub fn overrun_days(rows: [DatedRow], ripple: Ripple) -> List<Day> {
  var days = List<Day>()
  for day in 1..=last_day {
    for below in 1..rows.size {
      if rows[below].day < day <= rows[below - 1].rippled(0, ripple) {
        days.push(day)
        break
      }
    }
  }

  days
}
