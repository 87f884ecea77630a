import test_tabs { BrowserTab, css, role }
import ../rules/builders {
  adults_named, all_day, ana, ben, child, early, leo, mia, on_time, sam, theo,
}
import ./browsing { collectors, does_print, open_day, open_example, open_step }

with test_tabs

const meadow_to_gondola =
  "Ana has no time to spare on the walk from the Meadow Lift at 12:00 to the Gondola at 12:15."

fn warnings(tab: BrowserTab) -> List<Text> { tab.texts(css(".tight-walk")) }

test "a warning changes no plan and stops no printing, and goes when another adult is chosen" {
  children = [mia(:otters, [:morning]), leo(:ibexes, [:morning])]
  tab = open_step(:pickups, children, [ana(["11:00–17:00"]), ben(["11:00–17:00"])])
  expect collectors(tab) == ["Ana", "Ana"]
  expect warnings(tab) == [meadow_to_gondola]
  expect does_print(tab)

  tab.visit("/?step=pickups")
  tab.click("Who collects Leo at 12:15")
  tab.click(role(:option, "Ben"))
  expect warnings(tab).is_empty()
}

test "four minutes to spare get a warning" {
  children = [mia(:otters, [:afternoon]), leo(:foxes, [:afternoon])]
  tab = open_step(:pickups, children, [ana(["11:00–17:00"])])
  expect warnings(tab) == [
    "Ana has 4 minutes to spare on the walk from the Meadow Lift at 15:45 to the Larch Chair at 16:00.",
  ]
}

test "five minutes to spare get none" {
  children = [mia(:otters, [:morning, :lunch]), leo(:ibexes, [:morning, :afternoon])]
  tab = open_step(:pickups, children, [ana(["11:00–17:00"])])
  expect warnings(tab).is_empty() and tab.count(css(".tight")) == 0
  expect does_print(tab)
  expect tab.texts(css(".leg")) == ["Leave by 13:35: it’s a walk of 10 min, with 5 min to spare"]
}

test "each tight walk is warned of, returns too, while another pickup is open" {
  children = [
    mia(:otters, [:morning, :afternoon]),
    leo(:ibexes, [:morning, :afternoon]),
    sam(:foxes, [:morning]),
  ]

  tab = open_step(:pickups, children, [ana(["11:00–17:00"], approved_for: [1, 2])])
  expect tab.count(css(".gap")) == 1 and tab.count(css(".tight")) == 1
  expect warnings(tab) == [
    meadow_to_gondola,
    "Ana has no time to spare on the walk from the Meadow Lift at 13:30 to the Gondola at 13:45.",
    "Ana has no time to spare on the walk from the Meadow Lift at 15:45 to the Gondola at 16:00.",
  ]
}

test "a later adult's walk is warned of, on its own day" {
  tab = open_example(step: :pickups)
  every_morning = "Tom Keller has 4 minutes to spare on the walk from the Larch Chair at 9:00 to the Meadow Lift at 9:15."
  expect warnings(tab) == [
    every_morning,
    "Tom Keller has 4 minutes to spare on the walk from the Meadow Lift at 15:45 to the Larch Chair at 16:00.",
  ]
  open_day(tab, 4)
  expect warnings(tab) == [every_morning]
}

test "a tight walk from a drop-off to a return is warned of, and shows on that day's tab alone" {
  boys = [leo(:foxes, [:afternoon]), sam(:foxes, [:afternoon])]
  children = [on_time(mia(:otters, [:morning, :afternoon]))] + boys.map(early)
  tab = open_step(:pickups, children, [ana(["8:00–17:00"])])
  expect tab.texts(css(".state"))[..2] == ["Covered", "No sessions"]
  expect warnings(tab) == [
    "Ana has 4 minutes to spare on the walk from the Larch Chair at 13:15 to the Meadow Lift at 13:30.",
    "Ana has 4 minutes to spare on the walk from the Meadow Lift at 15:45 to the Larch Chair at 16:00.",
  ]
  expect tab.texts(css(".days [role=tab]:first-child .tight")) == ["Tight walk"]
  expect tab.count(css(".tight")) == 1
}

test "one minute to spare is in the singular, and the daily list gives the same walk" {
  children = [on_time(mia(:ibexes, all_day)), early(theo(:chicks, all_day))]
  tab = open_step(:pickups, children, adults_named(["Ana"]))
  expect warnings(tab) == [
    "Ana has 1 minute to spare on the walk from the Gondola at 9:00 to the Snow Garden at 9:15.",
  ]
  expect does_print(tab)
  expect tab.texts(css(".leg"))[0] == "Leave by 9:01: it’s a walk of 14 min, with 1 min to spare"
}
