import test_tabs { BrowserTab, css, open_tab }
import ./views/browsing { open_example, saved_family }

with test_tabs

fn names(tab: BrowserTab) -> List<Text> { tab.texts(css("article h3")) }

test "the example family is placed, with Juno held back by a conflict" {
  tab = open_example()
  expect names(tab) == ["Mia", "Theo", "Juno"]
  expect tab.texts(css(".pass h4")) == ["Otters", "Penguins", "Owls"]
  expect tab.count(css(".query")) == 1
}

test "a removed child comes back with their approvals" {
  tab = open_example()
  before = saved_family(tab)
  tab.click("Remove Theo")
  expect names(tab) == ["Mia", "Juno"]
  tab.click("Undo")
  expect saved_family(tab) == before
}

test "a notice's Undo doesn't take back a later change" {
  tab = open_example()
  tab.click("Remove Theo")
  tab.click("Can ride a drag lift alone")
  tab.click("Undo")
  expect tab.texts(css(".pass h4")) == ["Otters", "Wolves"]
  expect tab.has_text(css(".toasts"), "The form has changed since then.")
}

test "typing a name is one step to undo and redo" {
  tab = open_tab("/")
  expect tab.is_disabled("Undo the last change")
  tab.click("Add a child")
  for typed in ["B", "Be", "Ben"] { tab.type("Child’s name", typed) }
  tab.click("Undo the last change")
  expect names(tab) == ["Unnamed child"] and tab.value("Child’s name") == ""
  tab.click("Redo")
  expect names(tab) == ["Ben"]
}

test "starting over can be undone" {
  tab = open_example()
  tab.click("Next: Sessions")
  tab.click("Start over")
  expect tab.is_visible("Try an example family")
  tab.click("Undo")
  expect names(tab) == ["Mia", "Theo", "Juno"]
}

test "two tabs share one form, and neither can undo the other's work" {
  first = open_example()
  second = open_tab("/")
  first.click("Remove Mia")
  second.click("Remove Theo")
  expect names(first) == ["Juno"] and names(second) == ["Juno"]
  expect first.is_disabled("Undo the last change")
  first.click("Undo")
  expect names(second) == ["Juno"]
}

test "a saved form that's damaged is reported" {
  tab = open_tab("/")
  tab.store(:local, "family", "\{\"week\": 7")
  tab.reload()
  expect tab.has_text(css(".alert"), "couldn’t be read")
}
