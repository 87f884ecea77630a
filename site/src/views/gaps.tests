import test_tabs { css }
import ../rules/builders { all_day, ana, ben, child, family_of, leo, mia, on_time, sam }
import ../rules/family { Adult, AdultId, ChildId, Slot }
import ./browsing { bringers, collectors, does_print, open_step, open_with, saved_family }

with test_tabs

// The pickups are at the Snow Garden at 15:30, and at the Larch Chair at 16:00.
fn afternoons(adults: List<Adult>) -> Family {
  family_of([mia(:chicks, [:afternoon]), leo(:foxes, [:afternoon])], adults)
}

fn busy_ana() -> Adult { ana(["11:00–15:45", "16:00–17:00"]) }

test "an adult who is busy between two places gets only one of them" {
  tab = open_with(afternoons([busy_ana()]), step: :pickups)
  expect collectors(tab) == ["Ana", "Nobody"]
  expect tab.texts(css(".gap :is(.kind, h3, li)")) == [
    "Clashing pickups",
    "Nobody collects Leo at 16:00, at the Larch Chair",
    "Ana collects Mia at the Snow Garden at 15:30, and isn’t free 15:45–16:00 to walk between the two.",
  ]
  expect not does_print(tab)
}

test "a suggestion marks the adult free for the missing time, on that day alone" {
  tab = open_with(afternoons([busy_ana()]), step: :pickups)
  expect tab.texts(css(".fixes button:not(.link)")) == ["Mark Ana as free 15:45–16:00"]
  tab.click("Mark Ana as free 15:45–16:00")
  expect saved_family(tab).adults == [ana(["11:00–15:45", "16:00–17:00", "15:45–16:00"])]
  expect collectors(tab) == ["Ana", "Ana"]
  expect does_print(tab)
  expect tab.texts(css(".leg")) == ["Leave by 15:42: it’s a walk of 18 min, with 12 min to spare"]
}

test "an adult who is free for neither the pickup nor the walk is offered both at once" {
  tab = open_with(afternoons([ana(["11:00–15:45"])]), step: :pickups)
  expect tab.texts(css(".gap li")) == ["Ana isn’t free at 16:00."]
  expect tab.texts(css(".fixes button:not(.link)")) == ["Mark Ana as free 15:45–16:15"]

  late = open_with(afternoons([ana(["16:00–17:00"])]), step: :pickups)
  expect late.texts(css(".fixes button:not(.link)")) == ["Mark Ana as free 15:30–16:00"]
}

test "hours that touch or overlap are one stretch to walk in" {
  tab = open_with(
    afternoons([ana(["11:00–15:45", each("15:45–17:00", "15:30–17:00")])]),
    step: :pickups,
  )
  expect collectors(tab) == ["Ana", "Ana"]
}

test "the next adult is asked when the first is busy for the walk" {
  tab = open_with(afternoons([busy_ana(), ben(["11:00–17:00"])]), step: :pickups)
  expect collectors(tab) == ["Ana", "Ben"]
  expect does_print(tab)
}

test "of two choices with busy time between them, the older is passed over" {
  var family = afternoons([busy_ana(), ben(["11:00–17:00"])])
  for id in [1, 2] {
    family.request(
      Slot { child: ChildId(id), day: :monday, part: :afternoon },
      :pickup,
      AdultId(10),
    )
  }

  tab = open_with(family, step: :pickups)
  expect collectors(tab) == ["Ben", "Ana"]
  expect tab.texts(css(".pickup:first-child .passed-over"))
    == ["You chose Ana, who can’t make this one now."]
}

test "an adult who is busy for the walk can still be chosen, and loses the other pickup" {
  tab = open_with(afternoons([busy_ana()]), step: :pickups)
  tab.click("Who collects Leo at 16:00")
  tab.click(css("[role=option]", showing: "isn’t free 15:45–16:00"))
  expect collectors(tab) == ["Nobody", "Ana"]
  expect tab.texts(css(".gap li")) == [
    "Ana collects Leo at the Larch Chair at 16:00, and isn’t free 15:45–16:00 to walk between the two.",
  ]
}

test "the walk on from bringing a child back takes free time too" {
  children = [mia(:chicks, [:morning, :afternoon]), leo(:foxes, [:morning, :lunch])]
  busy = open_step(:pickups, children, [ana(["11:00–13:15", "13:30–17:00"])])
  expect collectors(busy) == ["Ana", "Nobody", "Ana"]
  expect busy.texts(css(".gap li")) == [
    "Ana brings Mia back to the Snow Garden at 13:15, and isn’t free 13:15–13:30 to walk between the two.",
  ]

  free = open_step(:pickups, children, [ana(["11:00–17:00"])])
  expect collectors(free) == ["Ana", "Ana", "Ana"]
}

test "an adult may be busy between stops that are hours apart, or at one place" {
  far_apart = family_of(
    [mia(:chicks, [:morning]), leo(:foxes, [:afternoon])],
    [ana(["11:45–12:00", "16:00–16:15"])],
  )
  at_the_clubhouse = family_of(
    [mia(:chicks, [:morning, :lunch]), leo(:ibexes, [:morning, :lunch])],
    [ana(["13:15–13:30", "13:45–14:00"])],
  )

  tab = open_with(each(far_apart, at_the_clubhouse), step: :pickups)
  expect collectors(tab) == ["Ana", "Ana"]
  expect does_print(tab)
}

// The drop-offs are at the Larch Chair at 9:00, and at the Snow Garden at 9:30.
fn mornings(free: [Str]) -> Family {
  family_of([on_time(mia(:chicks, all_day)), on_time(leo(:foxes, all_day))], [ana(free)])
}

test "an open drop-off counts on its day's tab and in the checklist, and stops the printing" {
  tab = open_with(mornings(["9:00–17:00"]), step: :pickups)
  expect tab.texts(css(".gap :is(.kind, h3, li)")) == [
    "Uncovered drop-off",
    "Nobody brings Leo to the Larch Chair at 9:00",
    "Ana isn’t free for all of 8:45–9:00.",
  ]
  expect tab.texts(css(".state"))[0] == "1 open"
  expect not does_print(tab)
  expect tab.texts(css(".todos li")) == ["Cover 1 drop-off on Monday"]

  alone = open_with(mornings(["15:30–15:45"]), step: :print)
  expect alone.texts(css(".todos li")) == ["Cover 2 drop-offs and 1 pickup on Monday"]
}

test "busy time between two drop-offs is a clash" {
  tab = open_with(mornings(["8:45–9:00", "9:15–17:00"]), step: :pickups)
  expect tab.texts(css(".gap :is(.kind, h3, li)")) == [
    "Clashing drop-offs",
    "Nobody brings Leo to the Larch Chair at 9:00",
    "Ana brings Mia to the Snow Garden at 9:30, and isn’t free 9:00–9:15 to walk between the two.",
  ]
}

test "a lunch hour comes before two drop-offs, unless the parent chooses its adult for one" {
  lunch_out = mia(:otters, [:morning, :afternoon])
  children = [lunch_out, leo(:foxes, [:afternoon]), sam(:foxes, [:afternoon])].map(on_time)
  tab = open_step(:pickups, children, [ana(["8:00–17:00"])])
  expect bringers(tab) == ["Ana", "Nobody", "Nobody"] and collectors(tab)[0] == "Ana"
  expect tab.texts(css(".gap:first-child :is(.kind, h3, li)")) == [
    "Clashing drop-off and pickup",
    "Nobody brings Leo to the Larch Chair at 13:30",
    "Ana brings Mia back to the Meadow Lift at 13:30, which leaves no time for a walk of 11 minutes.",
  ]

  tab.click("Who brings Leo at 13:30")
  tab.click(css("[role=option]", showing: "Ana"))
  expect bringers(tab) == ["Ana", "Ana", "Ana"]
  expect tab.texts(css(".gap h3")) == ["Nobody has Mia from 12:00 to 13:30, at the Meadow Lift"]
}
