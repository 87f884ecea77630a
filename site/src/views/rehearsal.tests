import test_tabs { BrowserTab, css, wait }
import ../rules/builders { ana, early, leo, mia, on_time }
import ./browsing { open_day, open_example, open_step }

with test_tabs

fn story(tab: BrowserTab) -> List<Text> { tab.texts(css(".narration li")) }

test "the map has everyone where the plan puts them" {
  tab = open_example(step: :pickups)
  tab.type("Time of day", "715")
  expect tab.texts(css(".clock")) == ["11:55"]
  expect story(tab) == [
    "Mia is skiing above the Meadow Lift.",
    "Theo is walking to the Meadow Lift with Ana Keller.",
    "Juno is skiing above the Larch Chair.",
  ]

  // Ana and Theo are two sevenths of the way from (80, 335) to (230, 260).
  expect tab.texts(css(".crowd[transform='translate(122.9 313.6)'] text")) == ["AK", "T"]
}

test "a day with a gap opens on the child who is left waiting" {
  tab = open_example(step: :pickups)
  expect tab.count(css(".alarm")) == 0
  open_day(tab, 4)
  expect tab.texts(css(".clock")) == ["12:00"] and tab.count(css(".alarm")) == 1
  expect story(tab)[2] == "Juno is at the Larch Chair, and nobody has come."
  tab.click("Mark Tom Keller as free 12:00–12:15")
  expect story(tab)[2] == "Juno is at the Larch Chair with Tom Keller."
}

test "a rehearsal stops at the end of the day, and then starts again from the morning" {
  tab = open_example(step: :pickups)
  tab.set_frame_rate(10)
  tab.type("Time of day", "960")
  tab.click("Rehearse")
  wait(3s)
  expect tab.texts(css(".clock")) == ["16:15"] and story(tab)[0] == "Mia isn’t at the club."
  tab.click("Rehearse")
  expect tab.texts(css(".clock")) == ["8:00"] and tab.is_visible("Pause")
}

test "moving the slider, or going to another day, stops a rehearsal" {
  tab = open_example(step: :pickups)
  tab.click("Rehearse")
  tab.type("Time of day", "600")
  wait(1s)
  expect tab.texts(css(".clock")) == ["10:00"]

  tab.click("Rehearse")
  open_day(tab, 5)
  wait(1s)
  expect tab.texts(css(".clock")) == ["13:15"] and tab.is_visible("Rehearse")
}

test "the map shows the drop-offs, and opens on one that's open" {
  children = [early(mia(:ibexes, [:morning])), on_time(leo(:foxes, [:afternoon]))]
  tab = open_step(:pickups, children, [ana(["8:00–13:00", "15:00–17:00"])])
  expect tab.texts(css(".clock")) == ["13:30"] and tab.count(css(".alarm")) == 1
  expect story(tab)[1] == "Leo is due at the club, and nobody has brought them."
  tab.type("Time of day", "520")
  expect story(tab) == ["Mia is at the Gondola with Ana.", "Leo isn’t at the club."]
  expect tab.texts(css(".crowd text")) == ["A", "M"]
  tab.type("Time of day", "530")
  expect story(tab)[0] == "Mia is at the Gondola, where the club is minding them."
}
