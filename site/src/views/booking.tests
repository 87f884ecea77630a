import test_tabs { css, open_tab, role }
import ../rules/builders { ana, ben, child, early, family_of, leo, mia, on_time }
import ../rules/family { AdultId, ChildId }
import ./browsing { collectors, does_print, open_step, open_with, saved_family }

with test_tabs

test "the prices follow the sessions that are ticked" {
  tab = open_with(family_of([child(1, :chicks, []), child(2, :wolves, [:afternoon])], []))
  tab.click("Next: Sessions")
  tab.click("All week: Child 1, morning")
  tab.click("Child 1: Wednesday morning")
  tab.click("Child 1: Friday lunch")
  expect tab.texts(css(".price")) == ["€202", "€38"]
  expect tab.texts(css(".total strong")) == ["€240"]

  tab.click("All week: Child 1, morning")
  tab.click("Clear: Child 1, morning")
  expect tab.texts(css(".price")) == ["€22", "€38"]
}

test "each row has the times of the child's own group, under the week's dates" {
  tab = open_step(:sessions, [child(1, :wolves, [])], [])
  expect tab.texts(css(".line small"))
    == ["9:00–12:15 · €45", "12:15–13:45 · €22", "13:45–16:00 · €38"]
  expect tab.texts(css(".days span:not(:empty)"))
    == ["Mon 8", "Tue 9", "Wed 10", "Thu 11", "Fri 12"]
}

test "a gap between two lessons is pointed out, until lunch club fills it" {
  family = family_of([child(1, :foxes, [:morning, :afternoon])], [])
  tab = open_with(family, step: :sessions)
  expect tab.has_text(css(".lunch-note"), "An adult has Child 1 for lunch on Monday,")
  tab.click("Child 1: Monday lunch")
  expect not tab.is_visible(css(".lunch-note"))
}

test "a new child is dropped off on time" {
  tab = open_tab("/")
  tab.click("Add a child")
  tab.click("Next: Sessions")
  expect tab.is_checked("Unnamed child’s drop-off: On time")
}

test "making one child early changes no times, no prices and no other child" {
  (first, second) = (mia(:ibexes, [:morning]), on_time(leo(:foxes, Part.all)))
  tab = open_step(:sessions, [on_time(first), second], [])
  tab.click("Mia’s drop-off: Early")
  expect saved_family(tab).children == [early(first), second]
  expect tab.texts(css(".line small"))[0] == "9:00–12:15 · €45"
  expect tab.texts(css(".total strong")) == ["€150"]
  tab.click("Mia’s drop-off: Not planned")
  expect saved_family(tab).children == [first, second]
}

// The page wrote this before it planned drop-offs.
const older_form = `{"week":"2027-02-08","children":[{"id":1,"name":"Mia","born":"2024-01-01","answers":{"given":["no","no","no","no","no","no"]},"booked":[["monday","morning"]],"notes":""}],"adults":[{"id":10,"name":"Ana","phone":"555 0110","approved_for":[1,2],"free":[{"days":["monday"],"from":660,"to":1020}]},{"id":11,"name":"Ben","phone":"555 0111","approved_for":[1,2],"free":[{"days":["monday"],"from":660,"to":1020}]}],"requests":[{"slot":{"child":1,"day":"monday","part":"morning"},"adult":11}],"next_id":100}`

test "an older form opens whole with nothing planned, and prints until a drop-off is open" {
  adults = [ana(["11:00–17:00"], approved_for: [1, 2]), ben(["11:00–17:00"], approved_for: [1, 2])]
  var family = family_of([mia(:chicks, [:morning])], adults)
  family.request(Slot { child: ChildId(1), day: :monday, part: :morning }, :pickup, AdultId(11))
  tab = open_tab("/?step=pickups")
  tab.store(:local, "family", older_form)
  tab.reload()
  expect saved_family(tab) == family
  expect collectors(tab) == ["Ben"] and does_print(tab)

  tab.click(role(:tab, "Sessions"))
  expect tab.is_checked("Mia’s drop-off: Not planned")
  tab.click("Mia’s drop-off: On time")
  tab.click(role(:tab, "Pickups (unfinished)"))
  expect tab.texts(css(".gap h3")) == ["Nobody brings Mia to the Snow Garden at 9:30"]
  tab.click(role(:tab, "Print"))
  expect tab.count(css(".sheet")) == 0

  tab.click("Undo the last change")
  expect saved_family(tab) == family and tab.count(css(".sheet")) == 3
  tab.click(role(:tab, "Sessions"))
  expect tab.is_checked("Mia’s drop-off: Not planned")
}
