import test_tabs { BrowserTab, css, open_tab }
import ../rules/builders {
  adult, adults_named, all_day, ana, ben, child, early, family_of, leo, mia, on_time, theo,
}
import ./browsing { open_finished_example, open_step, open_with }

with test_tabs

fn day(tab: BrowserTab, number: Int) -> List<Text> {
  tab.texts(css(".day:nth-child({number}) :is(h4, li, p)"))
}

test "an adult's list has their own stops, and when to set off for each" {
  tab = open_finished_example()
  expect tab.count(css(".sheet")) == 4
  tab.click("Ana Keller")
  expect tab.texts(css(".sheet h3")) == ["Ana Keller’s daily list"]
  expect day(tab, 1) == [
    "Monday 8",
    "11:45 Collect Theo at the Snow Garden",
    "Leave by 11:53: it’s a walk of 7 min, with 8 min to spare",
    "12:00 Collect Mia at the Meadow Lift, and keep them for lunch",
    "13:30 Bring Mia back to the Meadow Lift",
  ]
  expect day(tab, 3) == ["Wednesday 10", "No drop-offs or pickups"]
  expect day(tab, 5) == ["Friday 12", "13:15 Collect Theo at the Clubhouse"]
}

test "a list has the notes on the children whom that adult may collect, and whom to call" {
  tab = open_finished_example()
  tab.click("Rosa Marín")
  expect tab.texts(css(".sheet footer p")) == [
    "Theo, Penguins. If you’re held up, call Ana Keller (07700 900104) or Tom Keller (07700 900105). Note: Allergic to nuts",
  ]

  // Rosa isn't approved for Mia, so she's no use as a stand-in.
  tab.click("Tom Keller")
  expect tab.texts(css(".sheet footer p"))[0]
    == "Mia, Otters. If you’re held up, call Ana Keller (07700 900104)."
}

test "a walk that only just fits says so" {
  children = [child(1, :otters, [:morning]), child(2, :ibexes, [:morning])]
  tab = open_step(:print, children, [adult(10, [1, 2])])
  expect tab.texts(css(".leg")) == ["Leave by 12:00: it’s a walk of 15 min, with no time to spare"]
}

test "every sheet shows again if the chosen adult is removed" {
  family = family_of([child(1, :otters, [:morning])], [adult(10, [1]), adult(11, [1])])
  tab = open_with(family, step: :print)
  tab.click("Adult 11")
  open_tab("/?step=adults").click("Remove Adult 11")
  expect tab.texts(css(".sheet h3")) == ["Registration", "Adult 10’s daily list"]
}

test "paper gets the sheets, and none of the form's controls" {
  tab = open_finished_example()
  expect tab.is_visible("Start over") and tab.is_visible("Print these sheets")
  tab.set_printing(true)
  expect tab.count(css(".sheet")) == 4
  expect not tab.is_visible("Start over") and not tab.is_visible("Print these sheets")
}

fn monday_of(tab: BrowserTab, name: Str) -> List<Text> {
  tab.texts(css("[aria-label='{name}’s daily list'] .day:first-child li"))
}

// Reads Monday's drop-off for each child from the registration.
fn registered_drop_offs(tab: BrowserTab) -> List<Text> {
  tab.texts(css(".child tbody tr:first-child > :nth-child(2)"))
}

test "a list has the drop-offs before the pickups, with the walk between them" {
  children = [mia(:chicks, all_day), leo(:foxes, all_day)].map(on_time)
  tab = open_step(:print, children, [ana(["8:00–17:00"])])
  expect monday_of(tab, "Ana") == [
    "9:00 Bring Leo to the Larch Chair",
    "Leave by 9:12: it’s a walk of 18 min, with 12 min to spare",
    "9:30 Bring Mia to the Snow Garden",
    "15:30 Collect Mia at the Snow Garden",
    "Leave by 15:42: it’s a walk of 18 min, with 12 min to spare",
    "16:00 Collect Leo at the Larch Chair",
  ]
  expect registered_drop_offs(tab) == ["9:30, brought by Ana", "9:00, brought by Ana"]
  expect not tab.is_visible(left_to_the_family)
}

test "an early drop-off is a quarter of an hour sooner, and the lesson and its price are the same" {
  children = [early(mia(:ibexes, [:morning])), on_time(leo(:foxes, all_day))]
  tab = open_step(:print, children, [ana(["8:00–17:00"])])
  expect monday_of(tab, "Ana")[..3] == [
    "8:45 Bring Mia to the Gondola",
    "Leave by 8:51: it’s a walk of 9 min, with 6 min to spare",
    "9:00 Bring Leo to the Larch Chair",
  ]
  expect registered_drop_offs(tab) == ["8:45 (early), brought by Ana", "9:00, brought by Ana"]
  expect tab.is_visible("9:00–12:15 → Ana") and tab.texts(css(".sum strong")) == ["€150"]
}

test "a second adult gets the one drop-off that the first can't make, and nothing else" {
  children = [mia(:ibexes, [:morning]), leo(:foxes, all_day)].map(on_time)
  tab = open_step(:print, children, [ana(["8:00–17:00"]), ben(["8:00–17:00"])])
  expect monday_of(tab, "Ben") == ["9:00 Bring Leo to the Larch Chair"]
}

const left_to_the_family = "Where a drop-off is not planned, the family arranges it."

test "a drop-off that isn't planned is on no list, and the registration says so" {
  children = [mia(:ibexes, [:morning]), on_time(leo(:foxes, all_day))]
  tab = open_step(:print, children, [ana(["8:00–17:00"])])
  expect monday_of(tab, "Ana") == [
    "9:00 Bring Leo to the Larch Chair",
    "12:15 Collect Mia at the Gondola",
    "16:00 Collect Leo at the Larch Chair",
  ]
  expect registered_drop_offs(tab)
    == ["Drop-off not planned. Due at the Gondola at 9:00", "9:00, brought by Ana"]
  expect tab.is_visible(left_to_the_family)
  expect tab.texts(css("[aria-label='Ana’s daily list'] footer p")) == [
    "Mia, Ibexes. Only you may collect them.",
    "Leo, Foxes. Only you may bring or collect them.",
  ]
}

test "a child who begins with lunch club is brought to the Clubhouse, on the way to a pickup" {
  children = [mia(:chicks, [:lunch, :afternoon]), leo(:otters, [:morning])].map(on_time)
  expect monday_of(open_step(:print, children, [ana(["8:00–17:00"])]), "Ana") == [
    "9:15 Bring Leo to the Meadow Lift",
    "11:45 Bring Mia to the Clubhouse",
    "Leave by 11:55: it’s a walk of 5 min, with 10 min to spare",
    "12:00 Collect Leo at the Meadow Lift",
    "15:30 Collect Mia at the Snow Garden",
  ]
}

test "drop-offs that are just 45 minutes apart have a walk between them, which takes free time" {
  children = [early(mia(:foxes, all_day)), on_time(theo(:chicks, all_day))]
  expect monday_of(open_step(:print, children, adults_named(["Ana"])), "Ana")[..3] == [
    "8:45 Bring Mia to the Larch Chair",
    "Leave by 9:12: it’s a walk of 18 min, with 27 min to spare",
    "9:30 Bring Theo to the Snow Garden",
  ]

  busy = open_step(:pickups, children, [ana(["8:00–9:00", "9:15–17:00"])])
  expect busy.texts(css(".gap h3")) == ["Nobody brings Theo to the Snow Garden at 9:30"]
  expect busy.texts(css(".fixes button:not(.link)")) == ["Mark Ana as free 9:00–9:15"]
}
