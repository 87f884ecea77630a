import test_tabs { BrowserTab, css, open_tab, role, wait }
import ./rules/builders { adult, child, date, early, every_child, family_of }
import ./rules/calendar { Day }
import ./rules/groups { Group }
import ./views/browsing { does_print, open_example, open_with, saved_family }

with test_tabs

fn names(tab: BrowserTab) -> List<Text> { tab.texts(css("article h3")) }

test "the example family is placed, with Juno held back by a conflict" {
  tab = open_example()
  expect names(tab) == ["Mia", "Theo", "Juno"]
  expect tab.texts(css(".pass h4")) == ["Otters", "Penguins", "Owls"]
  expect tab.count(css(".query")) == 1
}

test "a removed child comes back with their approvals" {
  tab = open_example()
  before = saved_family(tab)
  tab.click("Remove Theo")
  expect names(tab) == ["Mia", "Juno"]
  tab.click("Undo")
  expect saved_family(tab) == before
}

test "a notice's Undo doesn't take back a later change" {
  tab = open_example()
  tab.click("Remove Theo")
  tab.click("Can ride a drag lift alone")
  tab.click("Undo")
  expect tab.texts(css(".pass h4")) == ["Otters", "Wolves"]
  expect tab.has_text(css(".toasts"), "The form has changed since then.")
}

test "a notice's Undo brings back who was removed, after a tick that was taken off again" {
  tab = open_example(step: :adults)
  before = saved_family(tab)
  tab.click("Remove Ana Keller")
  for _ in 0..2 { tab.click("Rosa Marín may bring and collect Mia") }
  tab.click("Undo")
  expect not tab.is_checked("Rosa Marín may bring and collect Mia")
  expect saved_family(tab) == before
}

test "typing a name is one step to undo and redo" {
  tab = open_tab("/")
  expect tab.is_disabled("Undo the last change")
  tab.click("Add a child")
  for typed in ["B", "Be", "Ben"] { tab.type("Child’s name", typed) }
  tab.click("Undo the last change")
  expect names(tab) == ["Unnamed child"] and tab.value("Child’s name") == ""
  tab.click("Redo")
  expect names(tab) == ["Ben"]
}

test "starting over can be undone" {
  tab = open_example()
  tab.click("Next: Sessions")
  tab.click("Start over")
  expect tab.is_visible("Try an example family")
  tab.click("Undo")
  expect names(tab) == ["Mia", "Theo", "Juno"]
}

test "two tabs share one form, and neither can undo the other's work" {
  first = open_example()
  second = open_tab("/")
  first.click("Remove Mia")
  second.click("Remove Theo")
  expect names(first) == ["Juno"] and names(second) == ["Juno"]
  expect first.is_disabled("Undo the last change")
  first.click("Undo")
  expect names(second) == ["Juno"]
}

test "a saved form that's damaged is reported" {
  tab = open_tab("/")
  tab.store(:local, "family", "\{\"week\": 7")
  tab.reload()
  expect tab.has_text(css(".alert"), "couldn’t be read")
}

test "a form for a week that's over says so, until another is picked" {
  tab = open_with(Family {
    ..family_of([child(1, :foxes, [:morning])], []),
    week: date("2026-12-07"),
  })

  expect tab.has_text(css(".alert"), "a week that’s over")
  tab.type("Your week", "Mar 8 – Mar 12, 2027")
  expect tab.count(css(".alert")) == 0
}

test "a form for a week that's over still prints" {
  family = family_of([child(1, :foxes, [:morning])], [adult(10, [1])])
  tab = open_with(Family { ..family, week: date("2026-12-07") })
  expect does_print(tab) and tab.has_text(css(".alert"), "a week that’s over")
}

test "a tab that's left open says when its week is over" {
  set_time_limit(120s)

  tab = open_example()
  wait(24h * 11)
  expect tab.count(css(".alert")) == 0
  wait(24h)
  expect tab.has_text(css("main"), "a week that’s over")
}

test "however long a tab is left open, it shows what a new one would" {
  set_time_limit(120s)

  tab = if each(true, false) { open_example() } else { open_tab("/") }
  for _ in 0..5 {
    wait(24h * 3)
    fresh = open_tab("/")
    parts = css("option, .alert, .face")
    expect tab.texts(parts) == fresh.texts(parts)
    expect tab.value("Your week") == fresh.value("Your week")
    fresh.close()
  }
}

test "a double click doesn't answer a second question that nobody has read" {
  tab = open_example()
  tab.click(css("#answer-3-stop-no"))
  tab.double_click("Can stop when asked")
  expect tab.is_visible("Can ride a drag lift alone")
}

test "a family of one goes from an empty form to its printed sheets" {
  tab = open_tab("/")
  tab.click("Add a child")
  tab.type("Child’s name", "Ben")
  tab.type("Date of birth", "2016-05-05")
  tab.click("Never skied")
  tab.click("Next: Sessions")
  tab.click("All week: Ben, morning")
  tab.click("Next: Adults")
  tab.click("Add an adult")
  tab.type("Name, as on their ID", "Jo")
  tab.type("Mobile phone", "555 0100")
  tab.click("Next: Pickups")
  expect tab.is_visible("Not yet. The week has 5 drop-offs and 5 pickups, with nobody for 10.")
  tab.click(css(".gap:first-child button", text: "Approve Jo to bring and collect Ben, all week"))
  expect tab.is_visible(
    "Yes. The week has 5 drop-offs and 5 pickups, and each has an approved adult with time to get there."
  )
  tab.click("Next: Print")
  each_day: List<Text> = [
    "9:15 Bring Ben to the Meadow Lift",
    "12:00 Collect Ben at the Meadow Lift",
  ]
  expect tab.texts(css(".stop")) == Day.all.flat_map(_ => copy each_day)
  expect tab.texts(css(".sum strong")) == ["€225"]
}

test "every step fits a small phone, with a full form and long names" {
  set_time_limit(120s)

  var family = family_of(
    List.filled_by(8, i => early(child(i + 1, Group.all[i], [:morning, :afternoon]))),
    List.filled_by(4, i => adult(10 + i, every_child)),
  )
  family.children[0].name = "Maximiliane-Friederike von Hohenzollern"
  family.adults[0].name = "Wolfeschlegelsteinhausenbergerdorff"
  family.children[1].drop_off = :not_planned
  tab = open_with(family)
  tab.resize(360, 740)
  for step in steps.Step.all {
    tab.click(role(:tab, step.label))
    expect not tab.overflows_horizontally(css("html"))
  }
}

test "clicking and typing at random never breaks the page" {
  set_time_limit(120s)

  open_example(step: each(steps.Step.all)).run_random_steps(25)
}
