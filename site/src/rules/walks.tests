import ./pickups { pickups_for }

test "a gap that just equals the walk is enough" {
  meadow = pickups_for(:otters, [:morning])[0]
  expect has_time_to_walk(meadow, pickups_for(:ibexes, [:morning])[0])
  expect not has_time_to_walk(meadow, pickups_for(:foxes, [:morning])[0])
  expect has_time_to_walk(meadow, pickups_for(:bears, [:morning])[0])
}

test "a return after lunch can clash with another child's pickup" {
  lunch_out = pickups_for(:otters, [:morning, :afternoon])[0]
  expect not has_time_to_walk(lunch_out, pickups_for(:foxes, [:lunch])[0])
}
