import ./builders { date }

expect clock(545) == "9:05"
expect hours(705, 810) == "11:45–13:30"

test "a child is a year older on their birthday, and not the day before" {
  expect age_on(date("2027-02-07"), date("2021-02-08")) == 5
  expect age_on(date("2027-02-08"), date("2021-02-08")) == 6
  expect age_on(date("2027-03-01"), date("2021-02-08")) == 6
  expect age_on(date("2027-01-31"), date("2021-02-08")) == 5
}

test "a leap day's birthday falls on March 1" {
  expect age_on(date("2027-02-28"), date("2024-02-29")) == 2
  expect age_on(date("2027-03-01"), date("2024-02-29")) == 3
}

test "the coming weeks begin next Monday, and skip the summer" {
  weeks = coming_weeks(date("2027-04-16")).map(monday => "{monday}")
  expect weeks[..3] == ["2027-04-19", "2027-04-26", "2027-12-06"]
  expect weeks.size == 20
}
