import ./helpers { answers }

test "age picks the band, at both ends of each" {
  ages: List<Age> = [3, 5, 6, 9, 10, 14]
  expect ages.map(age => place_child(age, answers("yynnnn")))
    == [Group.penguins, :penguins, :otters, :otters, :owls, :owls]
}

test "each pair of skills moves a child up a group" {
  ladder = ["nnnnnn", "ynnnnn", "yynnnn", "yyynnn", "yyyynn", "yyyyyn", "yyyyyy"]
  expect ladder.map(letters => place_child(8, answers(letters)))
    == [Group.squirrels, :squirrels, :otters, :otters, :foxes, :foxes, :ibexes]
}

test "the youngest don't go beyond blue runs, however well they ski" {
  expect place_child(5, answers("yyyyyy")) == :hares
}

test "a child who skis red runs but can't stop is a beginner" {
  expect place_child(12, answers("ynyyyy")) == :bears
}

test "every group has a timetable" (group: Group) {
  expect group.timetable().resumes - group.timetable().noon == 90
}
