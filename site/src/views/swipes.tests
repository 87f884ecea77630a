import json
import test_tabs { BrowserTab, css, open_blank_tab, wait }
import ../rules/builders { ana, ben, date, family_of, mia, on_time }
import ../rules/family { Family }
import ./browsing { address_of, bringers, collectors, saved_family }
import ./steps { Step }

with test_tabs

fn open_on_phone(family: Family, step: Step) -> BrowserTab {
  tab = open_blank_tab()
  tab.add_touch_screen()
  tab.resize(390, 900)
  tab.store(:local, "family", json.encode(family))
  tab.visit(address_of(step))

  // A new slider takes no touches at first.
  wait(1s)
  tab
}

fn family_with(anas_hours: Str) -> Family {
  Family {
    ..family_of([on_time(mia(:foxes, [:morning]))], [ana([anas_hours]), ben(["8:00–17:00"])]),
    week: date("2027-03-08"),
  }
}

fn anas_slider() -> Text { css("#adult-10 .range-slider") }

// How far along Ana's slider the middle of the right thumb is, when it's at this hour.
fn x_of(tab: BrowserTab, hour: F64) -> F64 {
  24.0 + (tab.bounding_box(anas_slider()).width - 32.0) * (hour - 8.0) / 9.0
}

// Ana's hours in words, and then the minutes at which her thumbs are.
fn shown_hours(tab: BrowserTab) -> List<Text> {
  tab.texts(css("#adult-10 .time strong"))
    + ["from", "until"].map(thumb => tab.value("Ana, hours 1: {thumb}"))
}

test "a swipe up from a slider's line or thumb scrolls the page, and leaves the hours alone" {
  family = family_with("8:00–11:00")
  tab = open_on_phone(family, :adults)
  (hour, drift) = each((15.75, 0.0), (10.0, 0.0), (11.15, 6.0))
  tab.finger_down(anas_slider(), x_of(tab, hour), 12.0)
  top = tab.bounding_box(anas_slider()).y
  tab.finger_move(anas_slider(), x_of(tab, hour) + drift, -200.0)
  tab.finger_up()
  expect tab.bounding_box(anas_slider()).y < top - 100.0
  expect shown_hours(tab) == ["8:00–11:00", "480", "660"]
  expect tab.is_disabled("Undo the last change")

  tab.reload()
  expect saved_family(tab) == family
  tab.visit("/?step=pickups")
  expect bringers(tab) == ["Ana"] and collectors(tab) == ["Ben"]
}

test "a finger drags a thumb sideways, and that's one step to undo" {
  tab = open_on_phone(family_with("8:00–11:00"), :adults)
  tab.finger_down(anas_slider(), x_of(tab, 11.0), 12.0)
  tab.finger_move(anas_slider(), x_of(tab, 13.0), 16.0)
  expect shown_hours(tab) == ["8:00–13:00", "480", "780"]
  tab.finger_up()
  expect shown_hours(tab) == ["8:00–13:00", "480", "780"]
  expect saved_family(tab) == family_with("8:00–13:00")

  tab.click("Next: Pickups")
  expect collectors(tab) == ["Ana"]
  tab.click("Undo the last change")
  expect saved_family(tab) == family_with("8:00–11:00")
  expect tab.is_disabled("Undo the last change")
}

test "a tap on a slider's line brings the thumb there, once the page is at rest" {
  tab = open_on_phone(family_with("8:00–11:00"), :adults)
  tab.scroll_by(css(".toolbar"), 0.0, 100.0)
  wait(200ms)
  tab.finger_down(anas_slider(), x_of(tab, 15.0), 12.0)
  tab.finger_up()
  expect shown_hours(tab) == ["8:00–15:00", "480", "900"]
  expect saved_family(tab) == family_with("8:00–15:00")
}

test "a finger that lands on a slider to stop the page leaves the hours alone" {
  family = family_with("8:00–11:00")
  tab = open_on_phone(family, :adults)
  tab.scroll_by(css(".toolbar"), 0.0, 100.0)
  tab.finger_down(anas_slider(), x_of(tab, 15.0), 12.0)
  tab.finger_up()
  expect shown_hours(tab) == ["8:00–11:00", "480", "660"] and saved_family(tab) == family
}

test "a swipe with two fingers leaves the hours alone" {
  family = family_with("8:00–11:00")
  tab = open_on_phone(family, :adults)
  fingers = [(1, x_of(tab, 15.0), 12.0), (2, x_of(tab, 13.0), 12.0)]
  for (finger, x, y) in fingers { tab.finger_down(anas_slider(), x, y, finger: finger) }
  for (finger, x, y) in fingers { tab.finger_move(anas_slider(), x, y - 60.0, finger: finger) }
  for (finger, _, _) in fingers { tab.finger_up(finger: finger) }
  expect shown_hours(tab) == ["8:00–11:00", "480", "660"] and saved_family(tab) == family
}

test "each drag of a finger is a step of its own to undo" {
  tab = open_on_phone(family_with("8:00–17:00"), :adults)
  for (from, to) in [(17.0, 11.0), (11.0, 13.0)] {
    tab.finger_down(anas_slider(), x_of(tab, from), 12.0)
    tab.finger_move(anas_slider(), x_of(tab, to), 12.0)
    tab.finger_up()
  }

  tab.click("Undo the last change")
  expect shown_hours(tab) == ["8:00–11:00", "480", "660"]
}

test "the mouse and the keys work after a swipe, and after a touch that was interrupted" {
  tab = open_on_phone(family_with("8:00–11:00"), :adults)
  tab.finger_down(anas_slider(), x_of(tab, 15.0), 12.0)
  if each(true, false) {
    tab.finger_move(anas_slider(), x_of(tab, 15.0), -100.0)
    tab.finger_up()
  } else {
    tab.cancel_touch()
  }

  tab.press_in("Ana, hours 1: until", "right")
  expect saved_family(tab) == family_with("8:00–11:15")
  tab.point_at(anas_slider(), x_of(tab, 11.25), 12.0)
  tab.pointer_down()
  tab.point_at(anas_slider(), x_of(tab, 13.0), 12.0)
  tab.pointer_up()
  expect saved_family(tab) == family_with("8:00–13:00")
}

test "a rehearsal plays on through a swipe, and stops where a finger drags it" {
  tab = open_on_phone(family_with("8:00–11:00"), :pickups)
  slider = "Time of day"
  tab.click("Rehearse")
  tab.finger_down(slider, 80.0, 12.0)
  tab.finger_move(slider, 80.0, -60.0)
  tab.finger_up()
  expect tab.is_visible("Pause")

  tab.finger_down(slider, 80.0, 12.0)
  tab.finger_move(slider, 0.0, 12.0)
  tab.finger_up()
  expect tab.is_visible("Rehearse") and tab.texts(css(".clock")) == ["8:00"]
}

test "a rehearsal waits under a finger, and a swipe leaves its clock as it was" {
  tab = open_on_phone(family_with("8:00–17:00"), :pickups)
  tab.type("Time of day", "870")
  is_playing = each(true, false)
  if is_playing { tab.click("Rehearse") }
  tab.finger_down("Time of day", 1.0, 12.0)
  wait(5s)
  expect tab.is_visible("Rehearse") and tab.texts(css(".clock")) == ["8:00"]
  expect tab.bounding_box(css(".playhead")).x < tab.bounding_box(css(".axis")).x + 2.0

  tab.cancel_touch()
  expect tab.is_visible("Pause") == is_playing
  expect tab.texts(css(".clock"))[0].starts_with(if is_playing { "14:" } else { "14:30" })
}

test "hours that another tab saves while a finger is down are shown once it has gone" {
  tab = open_on_phone(family_with("8:00–11:00"), :adults)
  tab.finger_down(anas_slider(), x_of(tab, 15.0), 12.0)
  tab.store(:local, "family", json.encode(family_with("9:00–12:00")))
  if each(true, false) { tab.cancel_touch() } else { tab.finger_up() }
  expect shown_hours(tab) == ["9:00–12:00", "540", "720"]
  expect saved_family(tab) == family_with("9:00–12:00")
}

test "a tap on a rehearsal's slider stops it there, and adds nothing to undo" {
  tab = open_on_phone(family_with("8:00–17:00"), :pickups)
  tab.click("Rehearse")
  wait(200ms)
  tab.finger_down("Time of day", 1.0, 12.0)
  tab.finger_up()
  wait(1s)
  expect tab.is_visible("Rehearse") and tab.texts(css(".clock")) == ["8:00"]
  expect tab.is_disabled("Undo the last change")
}

test "a finger on a handle in the adults' order drags that adult, and that's one step to undo" {
  tab = open_on_phone(family_with("8:00–17:00"), :adults)
  tab.finger_down(css(".order li:first-child .sortable-handle"), 10.0, 10.0)
  second = tab.bounding_box(css(".order li:last-child"))
  order = tab.bounding_box(css(".order"))
  tab.finger_move(css(".order"), second.x + second.width - order.x, second.y + 10.0 - order.y)
  tab.finger_up()
  expect saved_family(tab).adults.map(it => it.name) == ["Ben", "Ana"]

  tab.click("Next: Pickups")
  expect bringers(tab) == ["Ben"] and collectors(tab) == ["Ben"]
  tab.click("Undo the last change")
  expect bringers(tab) == ["Ana"] and collectors(tab) == ["Ana"]
}

// All that a swipe has to leave as it was, which includes whether there's anything to undo.
fn state(tab: BrowserTab) -> (Family, Text) { (saved_family(tab), tab.screen()) }

// A handle in the adults' order is left out, since a finger that's on one never scrolls.
const kinds_of_control: List<Text> = [
  "[type=range]:first-of-type",
  "[type=range] + [type=range]",
  "[type=radio]",
  "[type=checkbox]",
  "input:not([type=range], [type=radio], [type=checkbox])",
  "button[aria-haspopup]",
  "button:not([aria-haspopup], .sortable-handle)",
  ".sortable-row",
]

// How far along the control each swipe begins, and how far it then goes to the right and down.
const swipes: List<(F64, F64, F64)> = [(0.7, 5.0, 60.0), (0.8, 0.0, -60.0), (0.9, -40.0, 40.0)]

test "a swipe that scrolls changes nothing, on whatever kind of control it begins" {
  set_time_limit(120s)

  tab = open_on_phone(family_with("9:00–11:00"), each(Step.all))

  // In a window this low, the page can scroll both ways from any control.
  tab.resize(390, 300)
  (before, page) = (state(tab), css("body"))
  for kind in kinds_of_control {
    control = css("[role=tabpanel] {kind}")
    if tab.count(control) == 0 { continue }
    for (along, dx, dy) in swipes {
      tab.scroll_by(css(".toolbar"), 0.0, tab.bounding_boxes(control)[0].y - 200.0)
      (box, top) = (tab.bounding_boxes(control)[0], tab.bounding_box(page).y)
      (x, y) = (box.x + along * box.width, box.y + box.height / 2.0 - top)
      tab.finger_down(page, x, y)
      tab.finger_move(page, x + dx, y + dy)
      tab.finger_up()
      expect tab.bounding_box(page).y != top
      expect state(tab) == before
    }
  }
}
