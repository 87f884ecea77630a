import test_tabs { css, open_tab }

with test_tabs

test "a child is added with the focus on their name, and is still there after a reload" {
  tab = open_tab("/")
  tab.click("Add a child")
  expect tab.is_focused("Child’s name")
  tab.type("Child’s name", "Mia")
  tab.type("Date of birth", "2019-06-01")
  tab.type("Allergies or notes", "No nuts")
  tab.reload()
  expect tab.texts(css("h3")) == ["Mia"]
  expect tab.value("Date of birth") == "2019-06-01"
  expect tab.value("Allergies or notes") == "No nuts"

  tab.click("Remove Mia")
  expect tab.count(css("article")) == 0
}

test "the ninth child is turned away with a reason" {
  tab = open_tab("/")
  for _ in 0..8 { tab.click("Add a child") }
  expect tab.count(css("article")) == 8
  expect not tab.is_visible("Add a child") and tab.is_visible("One form holds 8 children.")
}
