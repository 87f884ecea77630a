// Undo and Redo, in any order with the changes that they take back.
import test_tabs { BrowserTab, css }
import ./views/browsing { open_day, open_example, saved_family }

with test_tabs

// The buttons whose change is announced in a notice.
table Announced | step: Str  | button: Str {
  child_removed | "children" | "Remove Theo"
  adult_removed | "adults"   | "Remove Ana Keller"
  suggestion    | "pickups"  | "Approve Rosa Marín to collect Mia, all week"
  cleared       | "children" | "Start over"
}

fn Announced.open(self) -> BrowserTab {
  tab = open_example(address: "/?step={@step}")
  if self == :suggestion { open_day(tab, 3) }
  tab
}

// What a parent can do from any step. The example starts in the first of the two weeks.
type Move = first_week | second_week | undo | redo

fn Move.make(self, tab: BrowserTab) {
  match self {
    :first_week => tab.type("Your week", "Mar 8 – Mar 12, 2027")
    :second_week => tab.type("Your week", "Mar 15 – Mar 19, 2027")
    :undo => if tab.is_enabled("Undo the last change") { tab.click("Undo the last change") }
    :redo => if tab.is_enabled("Redo") { tab.click("Redo") }
  }
}

test "a notice's Undo takes back its own change, or says why not and changes nothing" (
  change: Announced,
  moves: [Move?; 4],
) {
  set_time_limit(120s)

  tab = change.open()
  before = saved_family(tab)
  tab.click(change.button)
  announced = saved_family(tab)
  for move in moves { (move else continue).make(tab) }

  latest = saved_family(tab)
  tab.click("Undo")
  expect saved_family(tab) == if latest == announced { before } else { latest }
  expect tab.has_text(css("body"), "The form has changed since then.") == (latest != announced)
}
