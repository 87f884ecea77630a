import test_tabs { css, role }
import ../rules/builders { child, family_of }
import ./browsing { open_example, open_with }

with test_tabs

test "a step is marked until it's finished, and the browser's Back returns to the last" {
  tab = open_with(family_of([child(1, :foxes, [])], []))
  tab.click(role(:tab, "Sessions (unfinished)"))
  tab.click("Child 1: Monday lunch")
  expect tab.is_visible(role(:tab, "Sessions"))
  tab.back()
  expect tab.is_visible("Who is skiing?")
}

test "a step opens at its top, however far down the last one was scrolled" {
  tab = open_example()
  tab.click("Can ride a drag lift alone")
  tab.click(role(:tab, "Sessions"))
  expect tab.bounding_box(css("#step-title")).y > 100.0
}
