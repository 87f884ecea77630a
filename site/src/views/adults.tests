import test_tabs { BrowserTab, css, wait }
import ../rules/builders { adult, child }
import ../rules/calendar
import ../rules/family { AdultId, ChildId }
import ./browsing { open_step, saved_family }

with test_tabs

fn open_adults(adults: List<Adult>) -> BrowserTab {
  children = [child(1, :foxes, [:morning]), child(2, :otters, [:morning])]
  open_step(:adults, children, adults)
}

test "a new adult may collect nobody, and then only the child who is ticked" {
  tab = open_adults([])
  tab.click("Add an adult")
  tab.type("Name, as on their ID", "Ana")
  expect tab.is_visible("Until you tick a child, Ana can’t bring or collect anyone.")
  tab.click("Ana may bring and collect Child 2")
  expect saved_family(tab).adults[0].approved_for == Set.of([ChildId(2)])
  tab.click("Ana may bring and collect Child 2")
  expect saved_family(tab).adults[0].approved_for.is_empty()
}

test "a new adult is free from 8:00, which is as early as the hours go" {
  tab = open_adults([])
  tab.click("Add an adult")
  expect tab.texts(css(".time strong")) == ["8:00–17:00"]
  expect calendar.Day.all.all(day => saved_family(tab).adults[0].is_free(day, 480, 1020))
  expect tab.attribute("Unnamed adult, hours 1: from", "min") == "480"
}

test "a phone's slider names only the hours that it has room for" {
  tab = open_adults([adult(10, [1])])
  expect tab.texts(css(".scale span")).size == 10
  tab.resize(360, 740)
  expect not tab.overflows_horizontally(css("html"))
  expect tab.texts(css(".scale span")) == ["8:00", "11:00", "14:00", "17:00"]
}

test "the days and hours that are picked are the ones that count" {
  tab = open_adults([adult(10, [1])])
  tab.click("Adult 10, hours 1: Tuesday")
  tab.type("Adult 10, hours 1: from", "720")
  tab.type("Adult 10, hours 1: until", "795")
  expect tab.texts(css(".time strong")) == ["12:00–13:15"]

  saved = saved_family(tab).adults[0]
  expect saved.is_free(:monday, 720, 795) and not saved.is_free_at(:monday, 795)
  expect not saved.is_free_at(:monday, 719) and not saved.is_free_at(:tuesday, 730)
}

test "removing the first hours leaves the second, slider and all" {
  tab = open_adults([adult(10, [1])])
  tab.click("Add other hours for Adult 10")
  expect tab.texts(css(".time strong")) == ["8:00–17:00", "Pick the days"]
  tab.click("Adult 10, hours 2: Friday")
  tab.type("Adult 10, hours 2: from", "900")
  tab.click("Remove Adult 10, hours 1")
  expect tab.texts(css(".time strong")) == ["15:00–17:00"]
  expect tab.value("Adult 10, hours 1: from") == "900"

  tab.click("Remove Adult 10, hours 1")
  expect tab.is_visible("Never free, so we’ll give them no drop-offs or pickups.")
}

test "the adults can be put in another order" {
  tab = open_adults([adult(10, [1]), adult(11, [1])])
  tab.focus(css(".order li:first-child button"))
  for key in ["space", "right", "space"] { tab.press(key) }
  expect saved_family(tab).adults.map(it => it.id) == [AdultId(11), AdultId(10)]
}

test "a drag that begins on the slider's track is one step to undo" {
  tab = open_adults([adult(10, [1])])
  thumb = "Adult 10, hours 1: from"
  wait(1s)
  tab.point_at(thumb, 60.0, 8.0)
  tab.pointer_down()
  tab.point_at(thumb, 120.0, 8.0)
  tab.pointer_up()
  expect saved_family(tab).adults[0].free[0].from > 8 * 60

  tab.click("Undo the last change")
  expect saved_family(tab).adults == [adult(10, [1])]
}
