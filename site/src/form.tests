// Undo and Redo, in any order with the changes that they take back.
import json
import test_tabs { BrowserTab, css, role }
import ./rules/builders { adult, child, date, family_of }
import ./views/browsing { open_with, saved_family }
import ./views/steps { Step }

with test_tabs

fn open_small_form(step: Step) -> BrowserTab {
  small = family_of([child(1, :foxes, [:morning])], [adult(10, [])])
  open_with(Family { ..small, week: date("2027-03-08") }, step: step)
}

// The buttons whose change is announced in a notice.
table Announced | step: Step | button: Str {
  child_removed | :children  | "Remove Child 1"
  adult_removed | :adults    | "Remove Adult 10"
  suggestion    | :pickups   | "Approve Adult 10 to bring and collect Child 1, all week"
  cleared       | :sessions  | "Start over"
}

// What a parent can do from any step. The form starts in the first of the two weeks.
type Move = first_week | second_week | undo | redo

fn Move.make(self, tab: BrowserTab) {
  match self {
    :first_week => tab.type("Your week", "Mar 8 – Mar 12, 2027")
    :second_week => tab.type("Your week", "Mar 15 – Mar 19, 2027")
    :undo => if tab.is_enabled("Undo the last change") { tab.click("Undo the last change") }
    :redo => if tab.is_enabled("Redo") { tab.click("Redo") }
  }
}

test "a notice's Undo takes back its own change, or says why not and changes nothing" (
  change: Announced,
  moves: [Move?; 4],
) {
  set_time_limit(120s)

  tab = open_small_form(change.step)
  before = saved_family(tab)
  tab.click(change.button)
  announced = saved_family(tab)
  for move in moves { (move else continue).make(tab) }

  latest = saved_family(tab)
  tab.click("Undo")
  expect saved_family(tab) == if latest == announced { before } else { latest }
  expect tab.has_text(css("body"), "The form has changed since then.") == (latest != announced)
}

// A tab that's frozen, or in the back/forward cache, doesn't hear what the others save.
test "nothing that takes a change back erases another tab's work, whether or not it was heard" {
  tab = open_small_form(:adults)
  tab.click("Adult 10 may bring and collect Child 1")
  tab.click("Add an adult")
  tab.click("Remove Adult 10")
  button = each("Undo the last change", "Redo", "Undo")
  if button == "Redo" { tab.click("Undo the last change") }

  var elsewhere = saved_family(tab)
  elsewhere.children[0].notes = "Asthma"
  tab.store(:local, "family", json.encode(elsewhere), is_heard: each(true, false))
  if tab.is_enabled(button) { tab.click(button) }
  expect saved_family(tab) == elsewhere
  expect tab.is_disabled("Undo the last change") and tab.is_disabled("Redo")
}

test "while nothing can be saved, Undo and Redo still go one change at a time" {
  tab = open_small_form(:children)
  tab.set_storage_full(true)
  tab.type("Allergies or notes", "Asthma")
  tab.type("Child’s name", "Benjamin Keller")
  tab.click("Undo the last change")
  expect (tab.value("Child’s name"), tab.value("Allergies or notes")) == ("Child 1", "Asthma")
  tab.click("Redo")
  expect tab.value("Child’s name") == "Benjamin Keller"
  expect tab.has_text(css("body"), "couldn't be saved")
}

test "Undo brings back a note that was typed over on a later visit" {
  tab = open_small_form(:children)
  tab.type("Allergies or notes", "Allergic to nuts")
  tab.click("Next: Sessions")
  tab.click("Back")
  tab.type("Allergies or notes", "x")
  tab.click("Undo the last change")
  expect tab.value("Allergies or notes") == "Allergic to nuts"
}

// The fields that save as they're being filled in, with something new to enter on each visit.
table Field  | tab: Str   | label: Str                | entries: [Str; 3] {
  child_name | "Children" | "Child’s name"            | ["Ben", "Bea", "Bo"]
  born       | "Children" | "Date of birth"           | ["2019-06-01", "2018-05-02", "2017-04-03"]
  notes      | "Children" | "Allergies or notes"      | ["Nuts", "Eggs", "Milk"]
  adult_name | "Adults"   | "Name, as on their ID"    | ["Jo", "Al", "Vi"]
  phone      | "Adults"   | "Mobile phone"            | ["51", "52", "53"]
  hours      | "Adults"   | "Adult 10, hours 1: from" | ["720", "750", "780"]
}

test "Undo goes back through the form as it was each time that a field was left" (
  visits: [Field; 3],
) {
  set_time_limit(120s)

  tab = open_small_form(:print)
  var earlier_forms = List<Family>()
  for i, field in visits {
    before = saved_family(tab)
    tab.click(css("[role=tab]", showing: field.tab))
    tab.type(field.label.replace("Adult 10", before.adults[0].title()), field.entries[i])
    tab.click(role(:tab, "Print"))
    earlier_forms.push(before)
  }

  for earlier in reverse earlier_forms {
    tab.click("Undo the last change")
    expect saved_family(tab) == earlier
  }
}
