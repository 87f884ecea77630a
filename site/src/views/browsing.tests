// Opens the page and reads it back, for the tests of any step.
import json
import test_tabs { BrowserTab, css, open_tab }
import ../rules/builders { family_of }
import ../rules/family { Adult, Child, Family }
import ./steps { Step }

pub fn address_of(step: Step) -> Text { "/?step={step.name}" }

// Opens the page with this family already saved.
pub fn open_with(family: Family, step: Step? = none) -> BrowserTab {
  tab = open_tab(step.map(address_of) else "/")
  tab.store(:local, "family", json.encode(family))
  tab.reload()
  tab
}

pub fn open_step(step: Step, children: List<Child>, adults: List<Adult>) -> BrowserTab {
  open_with(family_of(children, adults), step: step)
}

pub fn saved_family(tab: BrowserTab) -> Family {
  json.try_decode<Family>(tab.stored(:local, "family") else "") else panic("nothing is saved")
}

pub fn open_example(step: Step? = none) -> BrowserTab {
  tab = open_tab("/")
  tab.click("Try an example family")
  if step is some(chosen) { tab.visit(address_of(chosen)) }
  tab
}

// The days are numbered from 1, for Monday.
pub fn open_day(tab: BrowserTab, number: Int) {
  tab.click(css(".days [role=tab]:nth-child({number})"))
}

pub fn collectors(tab: BrowserTab) -> List<Text> { tab.texts(css(".pickup .chooser > button")) }

pub fn bringers(tab: BrowserTab) -> List<Text> { tab.texts(css(".drop-off .chooser > button")) }

// Reads each of the day's jobs as its time, child, kind, place and adult.
pub fn job_rows(tab: BrowserTab) -> List<Text> {
  tab.texts(css("ol :is(.time, .who > *, .chooser > button)")).chunks(5).map(row => row.join(" | "))
}

// Goes to the last step to find out.
pub fn does_print(tab: BrowserTab) -> Bool {
  tab.visit("/?step=print")
  tab.count(css(".sheet")) > 0
}

// Mends the example's two gaps, and goes to the last step.
pub fn open_finished_example() -> BrowserTab {
  tab = open_example(step: :pickups)
  open_day(tab, 3)
  tab.click("Book lunch club for Mia (+€22)")
  open_day(tab, 4)
  tab.click("Mark Tom Keller as free 12:00–12:15")
  tab.visit("/?step=print")
  tab
}
