import test_tabs { BrowserTab, css, open_tab }

with test_tabs

test "a child is added with the focus on their name, and is still there after a reload" {
  tab = open_tab("/")
  tab.click("Add a child")
  expect tab.is_focused("Child’s name")
  tab.type("Child’s name", "Mia")
  tab.type("Date of birth", "2019-06-01")
  tab.type("Allergies or notes", "No nuts")
  tab.reload()
  expect tab.texts(css("h3")) == ["Mia"]
  expect tab.value("Date of birth") == "2019-06-01"
  expect tab.value("Allergies or notes") == "No nuts"

  tab.click("Remove Mia")
  expect tab.count(css("article")) == 0
}

test "the ninth child is turned away with a reason" {
  tab = open_tab("/")
  for _ in 0..8 { tab.click("Add a child") }
  expect tab.count(css("article")) == 8
  expect not tab.is_visible("Add a child") and tab.is_visible("One form holds 8 children.")
}

// The test's clock starts in the week before March 8, 2027.
fn open_with_mia(born: Str) -> BrowserTab {
  tab = open_tab("/")
  tab.click("Add a child")
  tab.type("Child’s name", "Mia")
  tab.type("Date of birth", born)
  tab
}

fn answer(tab: BrowserTab, answers: [Str]) {
  for i, given in answers {
    tab.click(css("#answer-1-{["glide", "stop", "turn", "lift", "parallel", "red"][i]}-{given}"))
  }
}

fn pass(tab: BrowserTab) -> List<Text> { tab.texts(css(".face :is(h4, p, strong)")) }

test "the pass follows the answers, and gives the group's place and times" {
  tab = open_with_mia("2019-06-01")
  answer(tab, ["yes", "yes"])
  expect pass(tab) == ["Otters", "Green runs · Age 7", "4 questions to go"]
  answer(tab, ["yes", "yes", "yes", "yes", "yes", "unsure"])
  expect pass(tab) == ["Foxes", "Blue runs · Age 7"]
  expect tab.texts(css(".pass dd")) == ["Larch Chair", "9:00–12:00", "13:30–16:00"]
  expect tab.texts(css(".pass li[aria-current]")) == ["Foxes"]

  tab.click("Never skied")
  expect pass(tab) == ["Squirrels", "First steps · Age 7"]
  expect tab.is_checked(css("#answer-1-lift-no")) and not tab.is_checked(css("#answer-1-lift-yes"))
}

test "a conflict is queried, and holds the child back until it's settled upward" {
  tab = open_with_mia("2019-06-01")
  answer(tab, ["yes", "no", "yes", "yes", "no", "no"])
  expect pass(tab) == ["Squirrels", "First steps · Age 7", "Easier group until settled"]
  expect tab.has_text(css(".query"), "Mia can ride a drag lift alone, but can’t stop when asked.")
  expect tab.count(css(".queried")) == 2

  tab.click("Can stop when asked")
  expect pass(tab) == ["Foxes", "Blue runs · Age 7"]
  expect not tab.is_visible(css(".query"))
}

test "settling downward asks about each harder skill in turn" {
  tab = open_with_mia("2019-06-01")
  answer(tab, ["yes", "unsure", "yes", "yes", "no", "no"])
  tab.click("Can’t ride a drag lift alone yet")
  expect tab.is_checked(css("#answer-1-lift-no")) and tab.is_checked(css("#answer-1-stop-unsure"))
  expect tab.has_text(css(".query"), "Mia can link left and right turns, but might not stop")
  tab.click("Can’t link left and right turns yet")
  expect pass(tab) == ["Squirrels", "First steps · Age 7"]
}

test "a birthday between two weeks changes the group" {
  tab = open_with_mia("2021-03-10")
  tab.click("Never skied")
  expect pass(tab) == ["Chicks", "First steps · Age 5"]
  tab.type("Your week", "Mar 15 – Mar 19, 2027")
  expect pass(tab) == ["Squirrels", "First steps · Age 6"]
}

test "a child who can't be placed is told why" {
  tab = open_with_mia("2024-06-01")
  expect pass(tab)[1]
    == "The club takes ages 3 to 14, and your child will be 2 when the week begins."
  tab.type("Date of birth", "2031-01-01")
  expect pass(tab) == ["No group yet", "Check the date of birth."]
  tab.type("Date of birth", "")
  tab.press("tab")
  expect pass(tab) == ["No group yet", "Enter a date of birth to see the group."]
}
