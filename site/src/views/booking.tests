import test_tabs { css, role }
import ../rules/helpers { child, family_of }
import ./browsing { open_with }

with test_tabs

test "the prices follow the sessions that are ticked" {
  tab = open_with(family_of([child(1, :chicks, []), child(2, :wolves, [:afternoon])], []))
  tab.click("Next: Sessions")
  tab.click("All week: Child 1, morning")
  tab.click("Child 1: Wednesday morning")
  tab.click("Child 1: Friday lunch")
  expect tab.texts(css(".price")) == ["€202", "€38"]
  expect tab.texts(css(".total strong")) == ["€240"]

  tab.click("All week: Child 1, morning")
  tab.click("Clear: Child 1, morning")
  expect tab.texts(css(".price")) == ["€22", "€38"]
}

test "each row has the times of the child's own group, under the week's dates" {
  tab = open_with(family_of([child(1, :wolves, [])], []), address: "/?step=sessions")
  expect tab.texts(css(".line small"))
    == ["9:00–12:15 · €45", "12:15–13:45 · €22", "13:45–16:00 · €38"]
  expect tab.texts(css(".days span:not(:empty)"))
    == ["Mon 8", "Tue 9", "Wed 10", "Thu 11", "Fri 12"]
}

test "a gap between two lessons is pointed out, until lunch club fills it" {
  family = family_of([child(1, :foxes, [:morning, :afternoon])], [])
  tab = open_with(family, address: "/?step=sessions")
  expect tab.has_text(css(".lunch-note"), "An adult has Child 1 for lunch on Monday,")
  tab.click("Child 1: Monday lunch")
  expect not tab.is_visible(css(".lunch-note"))
}

test "a step is marked until it's finished, and the browser's Back returns to the last" {
  tab = open_with(family_of([child(1, :foxes, [])], []))
  tab.click(role(:tab, "Sessions (unfinished)"))
  tab.click("Child 1: Monday lunch")
  expect tab.is_visible(role(:tab, "Sessions"))
  tab.back()
  expect tab.is_visible("Who is skiing?")
}
