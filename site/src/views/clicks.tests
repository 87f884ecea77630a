import test_tabs { BrowserTab, css, role }
import ./browsing { open_example, saved_family }

with test_tabs

test "a double click on All week books the week, and doesn't then clear it" {
  tab = open_example(address: "/?step=sessions")
  tab.double_click("All week: Mia, lunch")
  expect saved_family(tab).children[0].days_booked(:lunch) == 5
}

test "a double click on Next doesn't move the slider that comes in its place" {
  tab = open_example(address: "/?step=adults")
  before = saved_family(tab)
  slider = tab.bounding_box("Tom Keller, hours 1: until")
  tab.click(role(:tab, "Sessions"))

  // This scrolls to the foot of the page, and then fits the window so that the two line up.
  tab.scroll_by(css("main"), 0.0, 5000.0)
  by = slider.y - tab.bounding_box("Next: Adults").y - 10.0
  tab.resize(1280, 800 + by.to_int_clamped(-400, 400))
  tab.scroll_by(css("main"), 0.0, 5000.0)
  expect tab.bounding_box("Next: Adults").overlaps(slider)

  tab.point_at("Next: Adults", 20.0, 18.0)
  tab.double_click("Next: Adults")
  expect tab.is_visible("Who may collect them?")
  expect saved_family(tab) == before
}
