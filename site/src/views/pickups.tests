import test_tabs { css, open_tab, role }
import ../rules/builders { adult, child, family_of }
import ./browsing { bringers, collectors, open_day, open_example, open_step, open_with }

with test_tabs

test "the example's week has a gap on Wednesday and on Thursday" {
  tab = open_example(step: :pickups)
  expect tab.is_visible("Not yet. The week has 15 drop-offs and 19 pickups, with nobody for 2.")
  expect tab.texts(css(".state")) == ["Covered", "Covered", "1 open", "1 open", "Covered"]
}

test "Tom brings all three children on every day, and the first walk is tight" {
  tab = open_example(step: :pickups)
  for day in 1..=5 {
    open_day(tab, day)
    expect tab.texts(css(".drop-off :is(.time, .who strong)"))
      == ["9:00", "Juno", "9:15", "Mia", "9:30", "Theo"]
    expect bringers(tab) == ["Tom Keller", "Tom Keller", "Tom Keller"]
    expect tab.is_visible(
      "Tom Keller has 4 minutes to spare on the walk from the Larch Chair at 9:00 to the Meadow Lift at 9:15."
    )
  }
}

test "a day lists its pickups in order, with who makes each" {
  tab = open_example(step: :pickups)
  open_day(tab, 2)
  expect tab.texts(css(".pickup .time")) == ["11:45", "12:00", "15:30", "15:45", "16:00"]
  expect tab.texts(css(".pickup .who strong")) == ["Theo", "Juno", "Theo", "Mia", "Juno"]
  expect tab.texts(css(".pickup .who small"))[1..3]
    == ["Larch Chair · lunch, then back by 13:30", "Snow Garden"]
  expect collectors(tab) == ["Rosa Marín", "Ana Keller", "Tom Keller", "Tom Keller", "Tom Keller"]
}

test "an uncovered lunch hour gives each adult's reason" {
  tab = open_example(step: :pickups)
  open_day(tab, 3)
  expect tab.texts(css(".gap :is(.kind, h3, li)")) == [
    "Uncovered lunch hour",
    "Nobody has Mia from 12:00 to 13:30, at the Meadow Lift",
    "Ana Keller isn’t free for all of 12:00–13:30.",
    "Tom Keller isn’t free for all of 12:00–13:30.",
    "Rosa Marín isn’t approved for Mia.",
  ]
}

test "a clash gives the gap and the walk, and goes when Juno moves up a group" {
  tab = open_example(step: :pickups)
  open_day(tab, 4)
  expect tab.texts(css(".gap :is(.kind, h3, li:first-child)")) == [
    "Clashing pickups",
    "Nobody collects Juno at 12:00, at the Larch Chair",
    "Ana Keller collects Theo at the Snow Garden at 11:45, which leaves 15 minutes for a walk of 18 minutes.",
  ]

  tab.click(role(:tab, "Children"))
  tab.click("Can ride a drag lift alone")
  tab.click(role(:tab, "Pickups (unfinished)"))
  expect collectors(tab) == ["Ana Keller", "Ana Keller", "Tom Keller"]
}

test "a clash with a return from lunch says so" {
  children = [child(1, :otters, [:morning, :afternoon]), child(2, :foxes, [:lunch])]
  tab = open_step(:pickups, children, [adult(10, [1, 2])])
  expect tab.texts(css(".gap li")) == [
    "Adult 10 brings Child 1 back to the Meadow Lift at 13:30, which leaves no time for a walk of 5 minutes.",
  ]
}

test "a parent can choose the adult, but only one who is approved and free" {
  tab = open_example(step: :pickups)
  tab.click("Who collects Theo at 11:45")
  expect tab.is_disabled(css("[role=option]", showing: "Tom Keller"))
  tab.click(role(:option, "Rosa Marín"))
  expect collectors(tab)[..2] == ["Rosa Marín", "Ana Keller"]

  tab.click(role(:tab, "Adults"))
  tab.click("Rosa Marín may bring and collect Theo")
  tab.click("Next: Pickups")
  expect collectors(tab)[0] == "Ana Keller"
  expect tab.is_visible("You chose Rosa Marín, who can’t make this one now.")
}

test "an adult who is free can't be chosen for a child whom they may not collect" {
  tab = open_example(step: :pickups)
  tab.click("Who collects Mia at 12:00")
  expect tab.is_disabled(css("[role=option]", showing: "Rosa Marín"))
  expect not tab.is_disabled(css("[role=option]", showing: "Ana Keller"))
}

test "choosing an adult who has a clash takes their other pickup away" {
  tab = open_example(step: :pickups)
  open_day(tab, 4)
  tab.click("Who collects Juno at 12:00")
  tab.click(css("[role=option]", showing: "Ana Keller"))
  expect collectors(tab)[..2] == ["Nobody", "Ana Keller"]
  tab.click("Who collects Juno at 12:00")
  tab.click("Let the form choose")
  expect collectors(tab)[..2] == ["Ana Keller", "Nobody"]
}

test "an empty week, and a child with no group, each get a sentence" {
  expect open_tab("/?step=pickups").is_visible("There are no sessions to check on Monday.")

  var family =
    family_of([child(1, :foxes, [:morning]), child(2, :foxes, [:morning])], [adult(10, [1])])
  family.children[1].born = none
  tab = open_with(family, step: :pickups)
  expect tab.is_visible(
    "Child 2 has no group yet, so their drop-offs and pickups haven’t been checked."
  )
  expect tab.is_visible("We can’t tell until every child has a group.")
}
