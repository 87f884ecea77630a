import test_tabs { BrowserTab, css, role }
import ../rules/builders {
  adult, adults_named, all_day, ana, ben, child, early, family_of, leo, mia, on_time,
}
import ../rules/family { Adult, AdultId, Child, ChildId, Slot }
import ./browsing {
  bringers, does_print, open_day, open_example, open_step, open_with, saved_family,
}

with test_tabs

fn open_gap(day: Int) -> BrowserTab {
  tab = open_example(step: :pickups)
  open_day(tab, day)
  tab
}

fn offered(tab: BrowserTab) -> List<Text> { tab.texts(css(".fixes button:not(.link)")) }

test "Wednesday's lunch can be covered in four ways" {
  expect offered(open_gap(3)) == [
    "Book lunch club for Mia (+€22)",
    "Mark Ana Keller as free 12:00–13:30",
    "Mark Tom Keller as free 12:00–13:30",
    "Approve Rosa Marín to bring and collect Mia, all week",
  ]
}

test "each suggestion covers the day, and can be undone" {
  day = each(3, 4)
  tab = open_gap(day)
  before = saved_family(tab)
  expect offered(tab).size == 4
  for wording in offered(tab) {
    tab.click(wording)
    expect tab.texts(css(".state"))[day - 1] == "Covered" and tab.count(css(".gap")) == 0
    tab.click("Undo")
    expect saved_family(tab) == before
  }
}

test "a suggestion costs what it says" {
  tab = open_gap(4)
  tab.click("Book Juno in for the rest of the day (+€60)")
  tab.click(role(:tab, "Sessions"))
  expect tab.texts(css(".total strong")) == ["€1,269"]
}

test "canceling a lesson is offered by name, and takes only that lesson" {
  var family = family_of([child(1, :foxes, [:morning, :afternoon])], [adult(10, [1])])
  family.adults[0].free[0].to = 750
  tab = open_with(family, step: :pickups)
  tab.click("Cancel Child 1’s afternoon lesson")
  expect saved_family(tab).children == [child(1, :foxes, [:morning])]
  expect tab.count(css(".gap")) == 0
}

test "a choice that's in the way can be handed back to the form" {
  children = [child(1, :otters, [:morning]), child(2, :foxes, [:morning])]
  var family = family_of(children, [adult(10, [1, 2]), adult(11, [1])])
  family.request(Slot { child: ChildId(1), day: :monday, part: :morning }, :pickup, AdultId(10))
  tab = open_with(family, step: :pickups)
  expect tab.count(css(".passed-over")) == 0
  expect tab.is_visible("Not yet. The week has 2 pickups, with nobody for 1.")
  tab.click("Let the form choose all of Monday’s adults")
  expect tab.texts(css(".chooser > button")) == ["Adult 11", "Adult 10"]
}

test "with no adults, an open pickup says so, and offers nothing" {
  tab = open_step(:pickups, [child(1, :foxes, [:morning])], [])
  expect tab.texts(css(".gap :is(.kind, li, h4)")) == [
    "Uncovered pickup",
    "You haven’t named any adults yet.",
    "We found no quick way to cover it",
  ]
  expect offered(tab).is_empty()
}

test "an adult can be marked free before a drop-off, or approved for it" {
  stranger = ben(["8:00–17:00"], approved_for: [])
  children = [mia(:chicks, all_day), leo(:foxes, all_day)].map(on_time)
  tab = open_step(:pickups, children, [ana(["9:00–17:00"]), stranger])
  expect offered(tab)
    == ["Mark Ana as free 8:45–9:00", "Approve Ben to bring and collect Leo, all week"]
  tab.click("Mark Ana as free 8:45–9:00")
  expect bringers(tab) == ["Ana", "Ana"] and does_print(tab)
}

test "an adult who is free for neither the drop-off nor the walk is offered both at once" {
  children = [mia(:chicks, all_day), leo(:foxes, all_day)].map(on_time)
  expect offered(open_step(:pickups, children, [ana(["8:45–9:00", "15:00–17:00"])]))
    == ["Mark Ana as free 9:00–9:30"]
  expect offered(open_step(:pickups, children, [ana(["9:15–17:00"])]))
    == ["Mark Ana as free 8:45–9:15"]
}

test "of two children who start at once, either can be made early" {
  (first, second) = (mia(:ibexes, [:morning]), leo(:foxes, all_day))
  tab = open_step(:pickups, [first, second].map(on_time), [ana(["8:00–17:00"])])
  expect bringers(tab) == ["Ana", "Nobody"]
  expect offered(tab)
    == ["Make Leo’s drop-off early, all week", "Make Mia’s drop-off early, all week"]
  tab.click("Make Mia’s drop-off early, all week")
  expect saved_family(tab).children == [early(first), on_time(second)]
  expect bringers(tab) == ["Ana", "Ana"] and does_print(tab)
}

test "every adult's reason is given, but only the first four suggestions" {
  names: List<Str> = ["Ana", "Ben", "Cy", "Di", "Eve"]
  strangers = adults_named(names).map(it => Adult { ..it, approved_for: Set() })
  tab = open_step(:pickups, [mia(:foxes, [:morning])], strangers)
  expect tab.texts(css(".gap li")) == names.map(name => "{name} isn’t approved for Mia.")
  expect offered(tab) == names[..4].map(name => "Approve {name} to bring and collect Mia, all week")
}
