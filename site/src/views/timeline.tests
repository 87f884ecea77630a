import test_tabs { BrowserTab, css }
import ./browsing { open_day, open_example }

with test_tabs

// Measures each of the things that match against the chart's axis, which runs from 9:00 to 17:00.
fn measured(tab: BrowserTab, selector: Str) -> List<Text> {
  axis = tab.bounding_box(css(".axis"))
  tab.bounding_boxes(css(selector)).map(box => {
    [from, to] = [box.x, box.x + box.width].map(
      x => (540.0 + (x - axis.x) * 480.0 / axis.width).round().to_int_clamped(0, 1440)
    ) else panic("two ends")
    hours(from, to)
  })
}

test "the bars are drawn at their own times" {
  tab = open_example(address: "/?step=pickups")
  open_day(tab, 3)
  expect tab.texts(css(".lane.kid-0 .bar"))
    == ["Meadow Lift", "Meadow Lift", "Nobody", "Tom Keller"]
  expect measured(tab, ".lane.kid-2 .bar:not(.handover)")
    == ["9:00–12:00", "12:00–13:30", "13:30–16:00"]
  expect measured(tab, ".track .alone") == ["12:00–13:30"]

  // Ana isn't free on Wednesdays, which leaves Tom and Rosa.
  expect measured(tab, ".track .free") == ["15:00–17:00", "11:00–14:00"]
  expect measured(tab, ".track .walk") == ["15:49–16:00"]
  expect measured(tab, ".stop .bib").map(span => span.first_bytes(5)) == ["15:45", "16:00", "11:45"]
}

test "the line across the chart is at the rehearsal's time" {
  tab = open_example(address: "/?step=pickups")
  tab.type("Time of day", "870")
  expect measured(tab, ".playhead")[0].starts_with("14:30")
}
