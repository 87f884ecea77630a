import ./builders { answers }
import ./calendar { hours }

test "age picks the band, at both ends of each" {
  ages: List<Age> = [3, 5, 6, 9, 10, 14]
  expect ages.map(age => place_child(age, answers("yynnnn")))
    == [Group.penguins, :penguins, :otters, :otters, :owls, :owls]
}

test "each pair of skills moves a child up a group" {
  ladder = ["nnnnnn", "ynnnnn", "yynnnn", "yyynnn", "yyyynn", "yyyyyn", "yyyyyy"]
  expect ladder.map(letters => place_child(8, answers(letters)))
    == [Group.squirrels, :squirrels, :otters, :otters, :foxes, :foxes, :ibexes]
}

test "the youngest don't go beyond blue runs, however well they ski" {
  expect place_child(5, answers("yyyyyy")) == :hares
}

test "a child who skis red runs but can't stop is a beginner" {
  expect place_child(12, answers("ynyyyy")) == :bears
}

test "every group has a timetable" (group: Group) {
  expect group.timetable().resumes - group.timetable().noon == 90
}

test "each group meets at its own place and times" {
  rows = Group.all.map(group => {
    times = group.timetable()
    lessons = "{hours(times.opens, times.noon)} {hours(times.resumes, times.closes)}"
    "{group.label}, {group.place.label}, {lessons}"
  })

  expect rows == [
    "Chicks, Snow Garden, 9:30–11:45 13:15–15:30",
    "Penguins, Snow Garden, 9:30–11:45 13:15–15:30",
    "Hares, Meadow Lift, 9:15–12:00 13:30–15:45",
    "Squirrels, Snow Garden, 9:30–11:45 13:15–15:30",
    "Otters, Meadow Lift, 9:15–12:00 13:30–15:45",
    "Foxes, Larch Chair, 9:00–12:00 13:30–16:00",
    "Ibexes, Gondola, 9:00–12:15 13:45–16:00",
    "Bears, Meadow Lift, 9:15–12:00 13:30–15:45",
    "Owls, Larch Chair, 9:00–12:00 13:30–16:00",
    "Wolves, Gondola, 9:00–12:15 13:45–16:00",
    "Eagles, Gondola, 9:00–12:15 13:45–16:00",
  ]
}
