import test_tabs { BrowserTab, css }
import ../rules/builders { adult, adults_named, ana, ben, early, family_of, leo, mia, on_time }
import ./browsing { does_print, open_finished_example, open_step, open_with }

with test_tabs

fn lines_of(tab: BrowserTab, position: Int) -> List<Text> {
  tab.texts(css(".child:nth-of-type({position}) tbody :is(th, td)"))
}

fn rows_of(tab: BrowserTab, position: Int) -> List<Text> {
  lines_of(tab, position).chunks(5).map(row => row.join(" | "))
}

test "the registration shows who takes over from each session" {
  tab = open_finished_example()
  expect tab.is_visible("Print these sheets")
  expect rows_of(tab, 2) == [
    "Monday | 9:30, brought by Tom Keller | 9:30–11:45 → Ana Keller | – | –",
    "Tuesday | 9:30, brought by Tom Keller | 9:30–11:45 → Rosa Marín | Out with Rosa Marín | 13:15–15:30 → Tom Keller",
    "Wednesday | 9:30, brought by Tom Keller | 9:30–11:45 → Rosa Marín | – | –",
    "Thursday | 9:30, brought by Tom Keller | 9:30–11:45 → Ana Keller | – | –",
    "Friday | 9:30, brought by Tom Keller | 9:30–11:45 → lunch club | 11:45–13:15 → Ana Keller | –",
  ]
  expect rows_of(tab, 1)[2]
    == "Wednesday | 9:15, brought by Tom Keller | 9:15–12:00 → lunch club | 12:00–13:30 → lesson | 13:30–15:45 → Tom Keller"
  expect tab.texts(css(".sum strong")) == ["€1,231"]
}

test "each child's details name only the adults who are approved for them" {
  tab = open_finished_example()
  parents = "Ana Keller (07700 900104), Tom Keller (07700 900105)"
  expect tab.texts(css(".child:nth-of-type(1) dd"))
    == ["October 8, 2019", "Can link left and right turns.", parents, "€503", "At the Clubhouse"]
  expect tab.texts(css(".child:nth-of-type(2) dd"))[2..4]
    == ["Allergic to nuts", "{parents}, Rosa Marín (07700 900106)"]
  expect tab.has_text(css(".child:nth-of-type(3)"), "Owls, at the Larch Chair")
  expect tab.has_text(
    css(".child:nth-of-type(3)"),
    "In the easier group until the answers are settled",
  )
}

// Mia lunches out on Monday, and Leo comes for lunch club on his own. Neither has another day.
fn open_short_week(width: Int) -> BrowserTab {
  children = [on_time(mia(:otters, [:morning, :afternoon])), leo(:otters, [:lunch])]
  adults = [ana(["8:00–17:00"]), ben(["8:00–17:00"])]
  tab = open_step(:print, children, adults)
  tab.resize(width, 800)
  tab
}

test "on a narrow screen, each line of a day has a label, and none is just a dash" {
  tab = open_short_week(each(320, 390, 768))
  rest: List<Text> = [
    "Tuesday", "No sessions", "Wednesday", "No sessions", "Thursday", "No sessions", "Friday",
    "No sessions",
  ]
  expect lines_of(tab, 1)
    == [
      "Monday",
      "Drop-off 9:15, brought by Ana",
      "Morning lesson 9:15–12:00 → Ana",
      "Lunch club Out with Ana",
      "Afternoon lesson 13:30–15:45 → Ana",
    ] + rest
  expect lines_of(tab, 2)
    == [
      "Monday",
      "Drop-off Not planned. Due at the Clubhouse at 12:00",
      "Lunch club 12:00–13:30 → Ben",
    ] + rest
  expect not tab.overflows_horizontally(css("html"))
}

test "on a narrow screen, a day has lines only for its drop-off and what's booked" {
  var child = early(mia(:foxes, [:lunch, :afternoon]))
  for part in [Part.morning, :lunch] { child.book(:tuesday, part, true) }
  tab = open_step(:print, [child], adults_named(["Ana"]))
  tab.resize(390, 800)
  expect lines_of(tab, 1) == [
    "Monday",
    "Drop-off 11:45 (early), brought by Ana",
    "Lunch club 12:00–13:30 → lesson",
    "Afternoon lesson 13:30–16:00 → Ana",
    "Tuesday",
    "Drop-off 8:45 (early), brought by Ana",
    "Morning lesson 9:00–12:00 → lunch club",
    "Lunch club 12:00–13:30 → Ana",
    "Wednesday",
    "No sessions",
    "Thursday",
    "No sessions",
    "Friday",
    "No sessions",
  ]
  expect tab.texts(css(".sum strong")) == ["€127"]
}

test "the days are a table on a wider screen, and on paper however narrow" {
  (width, is_printing) = each((769, false), (390, true), (688, true))
  tab = open_short_week(width)
  tab.set_printing(is_printing)
  expect tab.texts(css(".child:nth-of-type(2) thead th"))
    == ["Day", "Drop-off", "Morning lesson", "Lunch club", "Afternoon lesson"]
  expect rows_of(tab, 2)[..2] == [
    "Monday | Drop-off not planned. Due at the Clubhouse at 12:00 | – | 12:00–13:30 → Ben | –",
    "Tuesday | – | – | – | –",
  ]

  monday = ".child:nth-of-type(2) tbody tr:first-child"
  expect tab.bounding_box(css("{monday} > :first-child")).y
    == tab.bounding_box(css("{monday} > :last-child")).y
}

// Returns each of a child's details on the registration, after its label.
fn details_of(tab: BrowserTab, position: Int) -> List<Text> {
  tab.texts(css(".child:nth-of-type({position}) :is(dt, dd)")).chunks(2).map(it => it.join(": "))
}

test "where a drop-off isn't planned, the registration says when and where the child is due" {
  var family = family_of([mia(:foxes, [:lunch, :afternoon])], [adult(10, [1])])
  family.children[0].book(:tuesday, :morning, true)
  family.children[0].book(:wednesday, :afternoon, true)
  tab = open_with(family, step: :print)
  tab.resize(390, 800)
  (is_printing, lead) = each((true, "Drop-off not planned"), (false, "Drop-off Not planned"))
  tab.set_printing(is_printing)
  expect tab.texts(css(".child tbody tr > :nth-child(2)"))[..3] == [
    "{lead}. Due at the Clubhouse at 12:00",
    "{lead}. Due at the Larch Chair at 9:00",
    "{lead}. Due at the Larch Chair at 13:30",
  ]
  expect details_of(tab, 1).has("Lunch club: At the Clubhouse")
  expect tab.texts(css(".stop"))
    == ["16:00", "12:00", "16:00"].map(time => "{time} Collect Mia at the Larch Chair")
  expect tab.texts(css(".sum strong")) == ["€143"]
}

test "the Sessions step and the registration say where lunch club is" {
  family = family_of([on_time(mia(:foxes, [:morning, :lunch]))], [ana(["8:00–17:00"])])
  tab = open_with(family, step: :sessions)
  expect tab.has_text(css("main"), "Lunch club is at the Clubhouse")
  expect does_print(tab) and details_of(tab, 1).has("Lunch club: At the Clubhouse")
  expect tab.texts(css(".stop"))
    == ["9:00 Bring Mia to the Larch Chair", "13:30 Collect Mia at the Clubhouse"]
}
