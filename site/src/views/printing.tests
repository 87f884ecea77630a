import test_tabs { css, open_tab, role }
import ../rules/builders { adult, ana, family_of, mia }
import ../rules/family { Adult }
import ./browsing { does_print, open_example, open_finished_example, open_with, saved_family }

with test_tabs

test "there's nothing to print while a pickup is open, and the list leads to its day" {
  tab = open_example(step: :print)
  expect tab.count(css(".sheet")) == 0 and not tab.is_visible("Print these sheets")
  expect tab.texts(css(".todos li"))
    == ["Cover 1 pickup on Wednesday", "Cover 1 pickup on Thursday"]
  tab.click("Cover 1 pickup on Thursday")
  expect tab.is_visible("Thursday’s drop-offs and pickups")
}

test "a half-filled form lists what's missing" {
  tab = open_tab("/")
  tab.click("Add a child")
  tab.type("Child’s name", "Ben")
  tab.click(role(:tab, "Adults"))
  tab.click("Add an adult")
  tab.click(role(:tab, "Print"))
  expect tab.texts(css(".todos li")) == [
    "Ben needs a date of birth",
    "Ben has skill questions left to answer",
    "Ben has no sessions booked",
    "Give the unnamed adult a name",
    "Unnamed adult needs a phone number",
  ]
  tab.click("Give the unnamed adult a name")
  expect tab.is_focused("Name, as on their ID")
}

test "the sheets go as soon as another tab removes an adult whom they rely on" {
  tab = open_finished_example()
  open_tab("/?step=adults").click("Remove Rosa Marín")
  expect tab.count(css(".sheet")) == 0 and tab.is_visible("Not ready to print yet")
}

test "a conflict that's still open is mentioned before printing, until it's settled" {
  tab = open_finished_example()
  expect tab.has_text(css(".unsettled"), "Juno’s skill answers still conflict")
  tab.click(role(:tab, "Children"))
  tab.click("Can’t ski a blue run with parallel skis yet")
  tab.click(role(:tab, "Print"))
  expect tab.is_visible("Ready to print") and tab.count(css(".unsettled")) == 0
}

fn family_with_phone(phone: Str) -> Family {
  family_of([mia(:chicks, [:morning])], [Adult { ..ana(["11:00–17:00"]), phone }])
}

test "a phone number of fewer than six digits stops the printing" {
  tab = open_with(family_with_phone(each("1", "ask 0", "12 345", "٣١٢٣٤")))
  expect not does_print(tab)
  expect tab.texts(css(".todos li"))
    == ["Ana’s phone number is too short: it needs at least 6 digits"]
}

test "a phone number with no digits is missing" {
  tab = open_with(family_with_phone(each("", "ask me")), step: :print)
  expect tab.texts(css(".todos li")) == ["Ana needs a phone number"]
}

test "a saved form with a short number opens whole, and prints once that's mended" {
  tab = open_with(family_with_phone("12 345"), step: :adults)
  expect tab.value("Mobile phone") == "12 345"
  expect tab.texts(css(".hint")) == ["This phone number is too short: it needs at least 6 digits."]

  tab.type("Mobile phone", "312 345")
  expect tab.count(css(".hint")) == 0
  expect saved_family(tab) == family_with_phone("312 345")
  expect does_print(tab)
}

test "six digits of any script are enough, whatever is typed around them" {
  expect does_print(open_with(family_with_phone(each("312 345", "٣١٢٣٤٥", "+44 (0)7700 900104"))))
}
