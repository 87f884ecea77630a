import test_tabs { BrowserTab, css, role }
import ../rules/builders {
  adult, adults_named, all_day, ana, ben, child, early, family_of, leo, mia, on_time,
}
import ../rules/calendar { Day }
import ../rules/family { Child, Part }
import ../rules/groups { Group }
import ./browsing { bringers, collectors, does_print, job_rows, open_day, open_step, open_with }

with test_tabs

test "drop-offs are listed among the pickups in order of time, and each says which it is" {
  children = [early(mia(:chicks, [:afternoon])), on_time(leo(:otters, [:morning]))]
  tab = open_step(:pickups, children, [ana(["8:00–17:00"]), ben(["8:00–17:00"])])
  expect job_rows(tab) == [
    "9:15 | Leo | Drop-off | Meadow Lift | Ana",
    "12:00 | Leo | Pickup | Meadow Lift | Ana",
    "13:00 | Mia | Early drop-off | Snow Garden | Ana",
    "15:30 | Mia | Pickup | Snow Garden | Ana",
  ]
  expect tab.is_visible(
    "Yes. The week has 2 drop-offs and 2 pickups, and each has an approved adult with time to get there."
  )
}

test "a drop-off that isn't planned says so on the days that the child comes, and holds nothing up" {
  children = [mia(:ibexes, [:morning]), on_time(leo(:foxes, all_day))]
  var family = family_of(children, [ana(["8:00–17:00"])])
  tab = open_with(family, step: :pickups)
  expect tab.texts(css(".drop-off .who strong")) == ["Leo"]
  expect tab.texts(css(".unplanned")) == ["Mia’s drop-off isn’t planned. Your family arranges it."]
  expect does_print(tab)

  family.children[1].book(:tuesday, :morning, true)
  tuesday = open_with(family, step: :pickups)
  open_day(tuesday, 2)
  expect tuesday.count(css(".drop-off")) == 1 and tuesday.count(css(".unplanned")) == 0
}

test "the adult for a drop-off is chosen apart from the pickup's, while they're approved" {
  children = [on_time(mia(:chicks, [:morning]))]
  tab = open_step(:pickups, children, [ana(["8:00–17:00"]), ben(["8:00–17:00"])])
  tab.click("Who brings Mia at 9:30")
  tab.click(role(:option, "Ben"))
  expect (bringers(tab), collectors(tab)) == (["Ben"], ["Ana"])
  tab.reload()
  expect (bringers(tab), collectors(tab)) == (["Ben"], ["Ana"])
  expect tab.count(css(".passed-over")) == 0

  tab.click(role(:tab, "Adults"))
  tab.click("Ben may bring and collect Mia")
  tab.click("Next: Pickups")
  expect (bringers(tab), collectors(tab)) == (["Ana"], ["Ana"])
  expect tab.texts(css(".drop-off .passed-over")) == ["You chose Ben, who can’t make this one now."]
  expect tab.count(css(".pickup .passed-over")) == 0
}

test "an adult who isn't free before a drop-off can't be chosen for it" {
  adults = [ana(["9:15–17:00"]), ben(["9:30–17:00"])]
  tab = open_step(:pickups, [on_time(mia(:chicks, [:morning]))], adults)
  tab.click("Who brings Mia at 9:30")
  expect tab.is_disabled(css("[role=option]", showing: "isn’t free for all of 9:15–9:30"))
  expect not tab.is_disabled(role(:option, "Ana"))
}

test "eight children in lunch club all week go to the first adult, but for the one who is barred" {
  set_time_limit(120s)

  ids: List<Int> = [1, 2, 3, 4, 5, 6, 7, 8]
  booked = Set.of(Day.all.map(day => (day, Part.lunch)))
  children = ids.map(id => Child { ..on_time(child(id, :chicks, [])), booked })
  adults = ids[..5].map(barred => adult(9 + barred, ids.filter(id => id != barred)))
  tab = open_step(:pickups, children, adults)
  shares: List<Text> = ids.map(id => if id == 1 { "Adult 11" } else { "Adult 10" })
  for day in 1..=5 {
    open_day(tab, day)
    expect (bringers(tab), collectors(tab)) == (shares, shares)
    expect tab.texts(css(".drop-off .time")) == List.filled(8, "11:45")
    expect tab.texts(css(".pickup .time")) == List.filled(8, "13:15")
  }
}

test "a lunch pickup's place and return take two lines at most, on a screen of any width" {
  set_time_limit(120s)

  children = [mia(each(Group.otters, :chicks), [:morning, :afternoon])]
  tab = open_step(:pickups, children, [ana(["8:00–17:00"]), ben(["8:00–17:00"])])
  (lunch, last) = ("li.pickup:first-child", "li.pickup:last-child")
  expect tab.has_text(css(lunch), "lunch, then back by")
  for width in [320, 360, 375, 390, 414, 430, 480, 600, 940, 1024, 1280] {
    tab.resize(width, 800)
    line = tab.bounding_box(css("{last} .who small")).height
    expect tab.bounding_box(css("{lunch} .who small")).height < 2.5 * line

    // The name stays beside its time.
    expect tab.bounding_box(css("{lunch} .who")).x > tab.bounding_box(css("{lunch} .bib")).x
    expect not tab.overflows_horizontally(css("html"))
  }
}

// Presses some controls on the Sessions step, and then reads the day's first job.
fn first_job_after(tab: BrowserTab, controls: [Str]) -> Text {
  tab.visit("/?step=sessions")
  for control in controls { tab.click(control) }
  tab.visit("/?step=pickups")
  expect tab.count(css(".passed-over")) == 0
  job_rows(tab)[0]
}

test "the choice for a drop-off stays with its session, and lies unused while that has none" {
  children = [on_time(mia(:foxes, [:morning, :afternoon]))]
  tab = open_step(:pickups, children, adults_named(["Ana", "Ben"]))
  tab.click("Who brings Mia at 9:00")
  tab.click(role(:option, "Ben"))

  early_with_ben = "8:45 | Mia | Early drop-off | Larch Chair | Ben"
  expect first_job_after(tab, ["Mia’s drop-off: Early"]) == early_with_ben
  expect first_job_after(tab, ["Mia: Monday morning"])
    == "13:15 | Mia | Early drop-off | Larch Chair | Ana"
  expect first_job_after(tab, ["Mia: Monday morning"]) == early_with_ben
  expect first_job_after(tab, ["Mia’s drop-off: Not planned", "Mia’s drop-off: On time"])
    == "9:00 | Mia | Drop-off | Larch Chair | Ben"
}
