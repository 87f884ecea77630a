import test_tabs { BrowserTab, css, role }
import ./browsing { open_day, open_example, saved_family }

with test_tabs

fn open_gap(day: Int) -> BrowserTab {
  tab = open_example(address: "/?step=pickups")
  open_day(tab, day)
  tab
}

fn offered(tab: BrowserTab) -> List<Text> { tab.texts(css(".fixes button:not(.link)")) }

test "Wednesday's lunch can be covered in four ways" {
  expect offered(open_gap(3)) == [
    "Book lunch club for Mia (+€22)",
    "Mark Ana Keller as free 12:00–13:30",
    "Mark Tom Keller as free 12:00–13:30",
    "Approve Rosa Marín to collect Mia, all week",
  ]
}

test "each suggestion covers the day, and can be undone" {
  day = each(3, 4)
  tab = open_gap(day)
  before = saved_family(tab)
  expect offered(tab).size == 4
  for wording in offered(tab) {
    tab.click(wording)
    expect tab.texts(css(".state"))[day - 1] == "Covered" and tab.count(css(".gap")) == 0
    tab.click("Undo")
    expect saved_family(tab) == before
  }
}

test "a suggestion costs what it says" {
  tab = open_gap(4)
  tab.click("Book Juno in for the rest of the day (+€60)")
  tab.click(role(:tab, "Sessions"))
  expect tab.texts(css(".total strong")) == ["€1,269"]
}
