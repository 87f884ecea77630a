import test_tabs { css }
import ../rules/builders { adults_named, mia, on_time }
import ./browsing { open_step }

test "adults are listed with commas on the registration, and as a sentence on a daily list"
    with test_tabs {
  adults = adults_named(["Ana", "Ben", "Cy", "Di"])
  tab = open_step(:print, [on_time(mia(:foxes, [:morning]))], adults)
  expect tab.texts(css("[aria-label='Ana’s daily list'] footer p"))
    == ["Mia, Foxes. If you’re held up, call Ben (555 0102) or Cy (555 0103) or Di (555 0104)."]

  tab.click("Registration")
  expect tab.texts(css(".sheet h3")) == ["Registration"]
  expect tab.texts(css(".child dd:nth-of-type(3)"))
    == ["Ana (555 0101), Ben (555 0102), Cy (555 0103), Di (555 0104)"]
}
