import test_tabs { BrowserTab, css, wait }
import ../rules/builders { ana, early, family_of, leo, mia, on_time }
import ../rules/family { Part }
import ./browsing { open_day, open_example, open_with }

with test_tabs

// Measures each of the things that match against the chart's axis, which runs from 8:00 to 17:00.
fn measured(tab: BrowserTab, selector: Str) -> List<Text> {
  axis = tab.bounding_box(css(".axis"))
  tab.bounding_boxes(css(selector)).map(box => {
    [from, to] = [box.x, box.x + box.width].map(
      x => (480.0 + (x - axis.x) * 540.0 / axis.width).round().to_int_clamped(0, 1440)
    ) else panic("two ends")
    hours(from, to)
  })
}

test "the bars are drawn at their own times" {
  tab = open_example(step: :pickups)
  open_day(tab, 3)
  expect tab.texts(css(".lane.kid-0 .bar"))
    == ["Meadow Lift", "Meadow Lift", "Tom Keller", "Nobody", "Tom Keller"]
  expect measured(tab, ".lane.kid-2 .bar:not(.handover, .arrival)")
    == ["9:00–12:00", "12:00–13:30", "13:30–16:00"]
  expect measured(tab, ".track .alone") == ["12:00–13:30"]

  // Ana isn't free on Wednesdays, which leaves Tom and Rosa.
  expect measured(tab, ".track .free") == ["8:00–10:00", "15:00–17:00", "11:00–14:00"]
  expect measured(tab, ".track .walk") == ["9:04–9:15", "9:23–9:30", "15:49–16:00"]
  expect measured(tab, ".stop .bib").map(span => "{span.cut_text("–").0}")
    == ["9:00", "9:15", "9:30", "15:45", "16:00", "11:45"]
}

test "the line across the chart is at the rehearsal's time" {
  tab = open_example(step: :pickups)
  tab.type("Time of day", "870")
  expect measured(tab, ".playhead")[0].starts_with("14:30")
}

// Whether all of it is between the column of names, which covers the chart, and the right edge.
fn is_in_sight(tab: BrowserTab, selector: Str) -> Bool {
  wait(100ms)  // The page hears of a new size or a scroll at its next frame.
  names = tab.bounding_boxes(css(".child .name"))[0]
  (box, frame) = (tab.bounding_box(css(selector)), tab.bounding_box(css(".scroller")))
  names.x + names.width <= box.x + 1.0 and box.x + box.width <= frame.x + frame.width + 1.0
}

fn hidden_sides(tab: BrowserTab) -> List<Text> { tab.texts(css(".more button:enabled")) }

fn on_a_phone(take tab: BrowserTab) -> BrowserTab {
  tab.resize(390, 800)
  tab.visit("/?step=pickups")
  tab
}

test "a phone opens on Theo's pickup, and shows on which side there's more of the day" {
  tab = on_a_phone(open_example())
  expect is_in_sight(tab, ".kid-1 .handover")
  expect measured(tab, ".kid-1 .handover") == ["11:45–12:45"]
  expect hidden_sides(tab) == ["Earlier", "Later"]

  for _ in 0..2 { tab.click("Later") }
  expect is_in_sight(tab, ".kid-2 .handover") and not is_in_sight(tab, ".kid-1 .handover")
  expect hidden_sides(tab) == ["Earlier"]

  tab.scroll_by(css(".scroller"), -1000.0, 0.0)
  expect is_in_sight(tab, ".axis > :first-child")
  expect hidden_sides(tab) == ["Later"]

  // Friday's first pickup is at 13:15.
  open_day(tab, 5)
  expect is_in_sight(tab, ".kid-1 .handover")
}

test "the first pickup is in sight however late it is, even with nobody to make it" {
  tab = on_a_phone(open_with(family_of([mia(:ibexes, [each(Part.all)])], [])))
  expect is_in_sight(tab, ".handover")
}

test "the timeline follows the first pickup when a suggestion moves it" {
  tab = on_a_phone(open_with(family_of([mia(:chicks, [:morning])], [ana(["15:00–17:00"])])))
  tab.click("Book Mia in for the rest of the day (+€60)")
  expect is_in_sight(tab, ".handover")
}

test "a wide window hides nothing, until it's made narrow" {
  tab = open_example(step: :pickups)
  expect is_in_sight(tab, ".axis") and tab.count(css(".more")) == 0
  tab.resize(390, 800)
  expect is_in_sight(tab, ".kid-1 .handover") and hidden_sides(tab) == ["Earlier", "Later"]
  tab.resize(1280, 800)
  expect is_in_sight(tab, ".axis") and tab.count(css(".more")) == 0
}

test "a drop-off ends at its own time, and a phone still opens on the first pickup" {
  children = [early(mia(:ibexes, [:morning])), on_time(leo(:foxes, [:afternoon]))]
  tab = on_a_phone(open_with(family_of(children, [ana(["8:00–13:00", "15:00–17:00"])])))
  expect tab.texts(css(".arrival")) == ["Ana", "Nobody"]
  expect measured(tab, ".arrival") == ["8:00–8:45", "12:30–13:30"]
  expect measured(tab, ".track .alone") == ["12:30–13:30"]
  expect measured(tab, ".minded") == ["8:45–9:00"]
  expect measured(tab, ".stop .dropped").map(span => span.first_bytes(4)) == ["8:45"]
  expect is_in_sight(tab, ".kid-0 .handover") and not is_in_sight(tab, ".kid-0 .arrival")
}
