import test_tabs { BrowserTab, css, open_tab }
import ../rules/helpers { adult, child, family_of }
import ./browsing { open_finished_example, open_with }

with test_tabs

fn day(tab: BrowserTab, number: Int) -> List<Text> {
  tab.texts(css(".day:nth-child({number}) :is(h4, li, p)"))
}

test "an adult's list has their own stops, and when to set off for each" {
  tab = open_finished_example()
  expect tab.count(css(".sheet")) == 4
  tab.click("Ana Keller")
  expect tab.texts(css(".sheet h3")) == ["Ana Keller’s daily list"]
  expect day(tab, 1) == [
    "Monday 8",
    "11:45 Collect Theo at the Snow Garden",
    "Leave by 11:53: it’s a walk of 7 min, with 8 min to spare",
    "12:00 Collect Mia at the Meadow Lift, and keep them for lunch",
    "13:30 Bring Mia back to the Meadow Lift",
  ]
  expect day(tab, 3) == ["Wednesday 10", "No pickups"]
  expect day(tab, 5) == ["Friday 12", "13:15 Collect Theo at the Clubhouse"]
}

test "a list has the notes on the children whom that adult may collect, and whom to call" {
  tab = open_finished_example()
  tab.click("Rosa Marín")
  expect tab.texts(css(".sheet footer p")) == [
    "Theo, Penguins. If you’re held up, call Ana Keller (07700 900104) or Tom Keller (07700 900105). Note: Allergic to nuts",
  ]

  // Rosa isn't approved for Mia, so she's no use as a stand-in.
  tab.click("Tom Keller")
  expect tab.texts(css(".sheet footer p"))[0]
    == "Mia, Otters. If you’re held up, call Ana Keller (07700 900104)."
}

test "a walk that only just fits says so" {
  children = [child(1, :otters, [:morning]), child(2, :ibexes, [:morning])]
  tab = open_with(family_of(children, [adult(10, [1, 2])]), address: "/?step=print")
  expect tab.texts(css(".leg")) == ["Leave by 12:00: it’s a walk of 15 min, with no time to spare"]
}

test "every sheet shows again if the chosen adult is removed" {
  family = family_of([child(1, :otters, [:morning])], [adult(10, [1]), adult(11, [1])])
  tab = open_with(family, address: "/?step=print")
  tab.click("Adult 11")
  open_tab("/?step=adults").click("Remove Adult 11")
  expect tab.texts(css(".sheet h3")) == ["Registration", "Adult 10’s daily list"]
}

test "paper gets the sheets, and none of the form's controls" {
  tab = open_finished_example()
  expect tab.is_visible("Start over") and tab.is_visible("Print these sheets")
  tab.set_printing(true)
  expect tab.count(css(".sheet")) == 4
  expect not tab.is_visible("Start over") and not tab.is_visible("Print these sheets")
}
