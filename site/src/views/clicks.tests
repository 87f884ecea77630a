import json
import test_tabs { BrowserTab, css, role }
import ../rules/builders { adult, child, family_of }
import ./browsing { address_of, open_example, open_with, saved_family }
import ./steps { Step }

with test_tabs

test "a double click on All week books the week, and doesn't then clear it" {
  tab = open_example(step: :sessions)
  tab.double_click("All week: Mia, lunch")
  expect saved_family(tab).children[0].days_booked(:lunch) == 5
}

test "a double click or tap on Next doesn't move the slider that comes in its place" {
  tab = open_example(step: :adults)
  before = saved_family(tab)
  slider = tab.bounding_box("Tom Keller, hours 1: until")
  tab.click(role(:tab, "Sessions"))

  // This scrolls to the foot of the page, and then fits the window so that the two line up.
  tab.scroll_by(css("main"), 0.0, 5000.0)
  by = slider.y - tab.bounding_box("Next: Adults").y - 10.0
  tab.resize(1280, 800 + by.to_int_clamped(-400, 400))
  tab.scroll_by(css("main"), 0.0, 5000.0)
  expect tab.bounding_box("Next: Adults").overlaps(slider)

  button = tab.bounding_box("Next: Adults")
  is_mouse = each(true, false)
  if is_mouse {
    tab.point_at("Next: Adults", 20.0, 18.0)
    tab.double_click("Next: Adults")
  } else {
    for _ in 0..2 {
      page = tab.bounding_box(css("main"))
      tab.finger_down(css("main"), button.x + 20.0 - page.x, button.y + 18.0 - page.y)
      tab.finger_up()
    }
  }

  expect tab.is_visible("Who may bring and collect them?")
  expect saved_family(tab) == before
}

// The screen's text has each control's name in square brackets.
fn button_names(tab: BrowserTab) -> List<Text> {
  screen = tab.screen()
  names = screen.split('[').list().map(it => "{it.cut(']').0}")
  names.filter(name => not name.is_empty() and tab.count(role(:button, name)) == 1)
}

test "a double click on any button changes the form just as one click does" {
  set_time_limit(120s)

  var family = family_of([child(1, :foxes, [:morning, :afternoon])], [adult(10, [])])
  family.children[0].answers.set(:glide, :no)
  step = each(Step.all)
  tab = open_with(family, step: step)

  // Asking for this runs the test in Chromium, where the second click lands on what's there by
  // then.
  expect not tab.overflows_horizontally(css("html"))

  names = button_names(tab)
  expect names.size >= 3
  for name in names {
    outcomes = [false, true].map(is_double => {
      tab.store(:local, "family", json.encode(family))
      tab.visit(address_of(step))
      button = role(:button, name)
      if is_double { tab.double_click(button) } else { tab.click(button) }
      (name, saved_family(tab))
    })

    expect outcomes[1] == outcomes[0]
  }
}
