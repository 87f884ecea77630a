import test_tabs { BrowserTab, css, open_tab, role }
import ../rules/builders { adult, ana, ben, family_of, leo, mia, on_time }
import ../rules/family { Adult }
import ./browsing {
  does_print, open_example, open_finished_example, open_step, open_with, saved_family,
}

with test_tabs

fn rows_of(tab: BrowserTab, position: Int) -> List<Text> {
  cells = tab.texts(css(".child:nth-of-type({position}) tbody :is(th, td)"))
  cells.chunks(5).map(row => row.join(" | "))
}

test "there's nothing to print while a pickup is open, and the list leads to its day" {
  tab = open_example(step: :print)
  expect tab.count(css(".sheet")) == 0 and not tab.is_visible("Print these sheets")
  expect tab.texts(css(".todos li"))
    == ["Cover 1 pickup on Wednesday", "Cover 1 pickup on Thursday"]
  tab.click("Cover 1 pickup on Thursday")
  expect tab.is_visible("Thursday’s drop-offs and pickups")
}

test "a half-filled form lists what's missing" {
  tab = open_tab("/")
  tab.click("Add a child")
  tab.type("Child’s name", "Ben")
  tab.click(role(:tab, "Adults"))
  tab.click("Add an adult")
  tab.click(role(:tab, "Print"))
  expect tab.texts(css(".todos li")) == [
    "Ben needs a date of birth",
    "Ben has skill questions left to answer",
    "Ben has no sessions booked",
    "Give the unnamed adult a name",
    "Unnamed adult needs a phone number",
  ]
  tab.click("Give the unnamed adult a name")
  expect tab.is_focused("Name, as on their ID")
}

test "the registration shows who takes over from each session" {
  tab = open_finished_example()
  expect tab.is_visible("Print these sheets")
  expect rows_of(tab, 2) == [
    "Monday | 9:30, brought by Tom Keller | 9:30–11:45 → Ana Keller | – | –",
    "Tuesday | 9:30, brought by Tom Keller | 9:30–11:45 → Rosa Marín | Out with Rosa Marín | 13:15–15:30 → Tom Keller",
    "Wednesday | 9:30, brought by Tom Keller | 9:30–11:45 → Rosa Marín | – | –",
    "Thursday | 9:30, brought by Tom Keller | 9:30–11:45 → Ana Keller | – | –",
    "Friday | 9:30, brought by Tom Keller | 9:30–11:45 → lunch club | 11:45–13:15 → Ana Keller | –",
  ]
  expect rows_of(tab, 1)[2]
    == "Wednesday | 9:15, brought by Tom Keller | 9:15–12:00 → lunch club | 12:00–13:30 → lesson | 13:30–15:45 → Tom Keller"
  expect tab.texts(css(".sum strong")) == ["€1,231"]
}

test "each child's details name only the adults who are approved for them" {
  tab = open_finished_example()
  parents = "Ana Keller (07700 900104), Tom Keller (07700 900105)"
  expect tab.texts(css(".child:nth-of-type(1) dd"))
    == ["October 8, 2019", "Can link left and right turns.", parents, "€503", "At the Clubhouse"]
  expect tab.texts(css(".child:nth-of-type(2) dd"))[2..4]
    == ["Allergic to nuts", "{parents}, Rosa Marín (07700 900106)"]
  expect tab.has_text(css(".child:nth-of-type(3)"), "Owls, at the Larch Chair")
  expect tab.has_text(
    css(".child:nth-of-type(3)"),
    "In the easier group until the answers are settled",
  )
}

test "the sheets go as soon as another tab removes an adult whom they rely on" {
  tab = open_finished_example()
  open_tab("/?step=adults").click("Remove Rosa Marín")
  expect tab.count(css(".sheet")) == 0 and tab.is_visible("Not ready to print yet")
}

test "a conflict that's still open is mentioned before printing, until it's settled" {
  tab = open_finished_example()
  expect tab.has_text(css(".unsettled"), "Juno’s skill answers still conflict")
  tab.click(role(:tab, "Children"))
  tab.click("Can’t ski a blue run with parallel skis yet")
  tab.click(role(:tab, "Print"))
  expect tab.is_visible("Ready to print") and tab.count(css(".unsettled")) == 0
}

fn family_with_phone(phone: Str) -> Family {
  family_of([mia(:chicks, [:morning])], [Adult { ..ana(["11:00–17:00"]), phone }])
}

test "a phone number of fewer than six digits stops the printing" {
  tab = open_with(family_with_phone(each("1", "ask 0", "12 345", "٣١٢٣٤")))
  expect not does_print(tab)
  expect tab.texts(css(".todos li"))
    == ["Ana’s phone number is too short: it needs at least 6 digits"]
}

test "a phone number with no digits is missing" {
  tab = open_with(family_with_phone(each("", "ask me")), step: :print)
  expect tab.texts(css(".todos li")) == ["Ana needs a phone number"]
}

test "a saved form with a short number opens whole, and prints once that's mended" {
  tab = open_with(family_with_phone("12 345"), step: :adults)
  expect tab.value("Mobile phone") == "12 345"
  expect tab.texts(css(".hint")) == ["This phone number is too short: it needs at least 6 digits."]

  tab.type("Mobile phone", "312 345")
  expect tab.count(css(".hint")) == 0
  expect saved_family(tab) == family_with_phone("312 345")
  expect does_print(tab)
}

test "six digits of any script are enough, whatever is typed around them" {
  expect does_print(open_with(family_with_phone(each("312 345", "٣١٢٣٤٥", "+44 (0)7700 900104"))))
}

// Mia lunches out on Monday, and Leo comes for lunch club on his own. Neither has another day.
fn open_short_week(width: Int) -> BrowserTab {
  children = [on_time(mia(:otters, [:morning, :afternoon])), leo(:otters, [:lunch])]
  adults = [ana(["8:00–17:00"]), ben(["8:00–17:00"])]
  tab = open_step(:print, children, adults)
  tab.resize(width, 800)
  tab
}

fn lines_of(tab: BrowserTab, position: Int) -> List<Text> {
  tab.texts(css(".child:nth-of-type({position}) tbody :is(th, td)"))
}

test "on a narrow screen, each line of a day has a label, and none is just a dash" {
  tab = open_short_week(each(320, 390, 768))
  rest: List<Text> = [
    "Tuesday", "No sessions", "Wednesday", "No sessions", "Thursday", "No sessions", "Friday",
    "No sessions",
  ]
  expect lines_of(tab, 1)
    == [
      "Monday",
      "Drop-off 9:15, brought by Ana",
      "Morning lesson 9:15–12:00 → Ana",
      "Lunch club Out with Ana",
      "Afternoon lesson 13:30–15:45 → Ana",
    ] + rest
  expect lines_of(tab, 2)
    == [
      "Monday",
      "Drop-off Not planned. Due at the Clubhouse at 12:00",
      "Lunch club 12:00–13:30 → Ben",
    ] + rest
  expect not tab.overflows_horizontally(css("html"))
}

test "the days are a table on a wider screen, and on paper however narrow" {
  (width, is_printing) = each((769, false), (390, true), (688, true))
  tab = open_short_week(width)
  tab.set_printing(is_printing)
  expect tab.texts(css(".child:nth-of-type(2) thead th"))
    == ["Day", "Drop-off", "Morning lesson", "Lunch club", "Afternoon lesson"]
  expect rows_of(tab, 2)[..2] == [
    "Monday | Drop-off not planned. Due at the Clubhouse at 12:00 | – | 12:00–13:30 → Ben | –",
    "Tuesday | – | – | – | –",
  ]

  monday = ".child:nth-of-type(2) tbody tr:first-child"
  expect tab.bounding_box(css("{monday} > :first-child")).y
    == tab.bounding_box(css("{monday} > :last-child")).y
}

// Returns each of a child's details on the registration, after its label.
fn details_of(tab: BrowserTab, position: Int) -> List<Text> {
  tab.texts(css(".child:nth-of-type({position}) :is(dt, dd)")).chunks(2).map(it => it.join(": "))
}

test "where a drop-off isn't planned, the registration says when and where the child is due" {
  var family = family_of([mia(:foxes, [:lunch, :afternoon])], [adult(10, [1])])
  family.children[0].book(:tuesday, :morning, true)
  family.children[0].book(:wednesday, :afternoon, true)
  tab = open_with(family, step: :print)
  tab.resize(390, 800)
  (is_printing, unplanned) = each((true, "Drop-off not planned"), (false, "Drop-off Not planned"))
  tab.set_printing(is_printing)
  expect tab.texts(css(".child tbody tr > :nth-child(2)"))[..3] == [
    "{unplanned}. Due at the Clubhouse at 12:00",
    "{unplanned}. Due at the Larch Chair at 9:00",
    "{unplanned}. Due at the Larch Chair at 13:30",
  ]
  expect details_of(tab, 1).has("Lunch club: At the Clubhouse")
  expect tab.texts(css(".stop"))
    == ["16:00", "12:00", "16:00"].map(time => "{time} Collect Mia at the Larch Chair")
  expect tab.texts(css(".sum strong")) == ["€143"]
}

test "the Sessions step and the registration say where lunch club is" {
  family = family_of([on_time(mia(:foxes, [:morning, :lunch]))], [ana(["8:00–17:00"])])
  tab = open_with(family, step: :sessions)
  expect tab.has_text(css("main"), "Lunch club is at the Clubhouse")
  expect does_print(tab) and details_of(tab, 1).has("Lunch club: At the Clubhouse")
  expect tab.texts(css(".stop"))
    == ["9:00 Bring Mia to the Larch Chair", "13:30 Collect Mia at the Clubhouse"]
}
