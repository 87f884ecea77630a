// Days, times of day and ages, as the club counts them.
import time { Date }

pub table Day | label: Str  | short: Str {
  monday      | "Monday"    | "Mon"
  tuesday     | "Tuesday"   | "Tue"
  wednesday   | "Wednesday" | "Wed"
  thursday    | "Thursday"  | "Thu"
  friday      | "Friday"    | "Fri"
}

// A time of day at the resort, in minutes after midnight.
pub type Minute = Int where 0 <= it <= 1440

// Every drop-off and pickup falls between these times, so free hours go no further.
pub const day_starts = 8 * 60
pub const day_ends = 17 * 60

pub fn clock(minute: Int) -> Text { "{minute / 60}:{(minute % 60).zero_pad(2)}" }

pub fn hours(from: Int, to: Int) -> Text { "{clock(from)}–{clock(to)}" }

pub spec fn has_turned(years: Int, born: Date, day: Date) -> Bool {
  (born.year + years, born.month, born.day) <= (Int(day.year), day.month, day.day)
}

// Someone who was born on February 29 turns a year older on March 1.
pub fn age_on(day: Date, born: Date) -> Int {
  // The birthday of that number has come, and the next one hasn't.
  claim has_turned(result, born, day) and not has_turned(result + 1, born, day)

  has_had_birthday = day.month > born.month or (day.month == born.month and day.day >= born.day)
  Int(day.year) - Int(born.year) - (if has_had_birthday { 0 } else { 1 })
}

// The club is open from December to April.
fn is_in_season(monday: Date) -> Bool { monday.month == 12 or monday.month <= 4 }

// Returns the Mondays on which the next twenty club weeks begin.
pub fn coming_weeks(today: Date) -> List<Date> {
  var weeks = List<Date>()
  for ahead in 1..=52 {
    monday = today.monday().plus_days(7 * ahead) else break
    if is_in_season(monday) and weeks.size < 20 { weeks.push(monday) }
  }

  weeks
}
