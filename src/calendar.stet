// The leaf's year, which starts on March 1, so that January and February come after its autumn.
import time

// A count of days since March 1. The last is February 29.
pub type Day = Int where 0 <= it <= last_day
pub const last_day = 365

// A date as the designer writes it, such as 10-15 for October 15.
pub data Date { day: Day }

// Any year will do here, as long as the February after it has 29 days.
const spring_year = 2003
const first_day = time.Date { year: spring_year, month: 3, day: 1 }.day_number()

pub fn Date.of(month: Int, day_of_month: Int) -> Date? {
  year = if month >= 3 { spring_year } else { spring_year + 1 }
  date = try time.Date.of(year, month, day_of_month)
  Date { day: date.day_number() - first_day }
}

// For the dates that the program itself names.
pub fn day_of(month: Int, day_of_month: Int) -> Day {
  date = Date.of(month, day_of_month) else panic("there's no such date")
  date.day
}

// Returns so many days, evenly spaced along the stops from the first to the last.
pub fn days_along(stops: [Day], count: Int) -> List<Day> {
  require stops.size > 0, stops.is_sorted(), count >= 2
  claim result.size == count and result.is_sorted()
  claim result.first() == stops.first() and result.last() == stops.last()

  List.filled_by(count, step => day_between(stops, step * (stops.size - 1), count - 1))
}

// The day that's `parts / parts_per_stop` stops along, keeping the fraction.
fn day_between(stops: [Day], parts: Int, parts_per_stop: Int) -> Day {
  (stop, beyond) = (parts / parts_per_stop, parts % parts_per_stop)
  if beyond == 0 { return stops[stop] }
  stops[stop] + (stops[stop + 1] - stops[stop]) * beyond / parts_per_stop
}

pub Date is Shown {
  fn text(self) -> Text {
    date = time.Date.from_day_number(first_day + @day)
    "{date.month.zero_pad(2)}-{date.day.zero_pad(2)}"
  }
}

pub Date is FromText {
  misfit = "must be a month and a day, such as 10-15"

  fn read(text: Str) -> Date? {
    (month, some(day)) = text.cut('-') else return none
    Date.of(try two_digits(month), try two_digits(day))
  }
}

fn two_digits(text: Str) -> Int? {
  if text.size != 2 { return none }
  Int(try text.parse_digits(10))
}
