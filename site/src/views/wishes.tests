import json
import test_tabs { BrowserTab, css, open_tab, role }
import ../rules/builders {
  adult, all_day, ana, answers, ben, child, date, every_child, family_of, leo, mia, on_time, sam,
  theo, wishing,
}
import ../rules/calendar { Day }
import ../rules/family { AdultId, Part, Slot }
import ../rules/groups { Group }
import ../rules/skills { Answer, Skill }
import ./browsing { collectors, does_print, job_rows, open_example, open_with, saved_family }

with test_tabs

// Mia is an 8-year-old Fox, and Leo a 6-year-old Otter.
fn siblings(others: List<Child> = []) -> Family {
  children = [
    Child { ..mia(:foxes, [:morning]), born: date("2018-06-01") },
    leo(:otters, [:morning]),
  ] + others
  Family { ..family_of(children.map(on_time), [ana(["8:00–17:00"])]), week: date("2027-03-08") }
}

fn little_theo() -> Child {
  Child { ..theo(:chicks, [:morning]), born: date("2022-06-01") }
}

fn open_menu(tab: BrowserTab, name: Str) {
  tab.click(css("article[aria-label='{name}'] .wish > button"))
}

fn pick(tab: BrowserTab, name: Str, option: Str) {
  open_menu(tab, name)
  tab.click(role(:option, option))
}

// Opens the form, and has Mia choose Leo.
fn open_wished(family: Family) -> BrowserTab {
  tab = open_with(family)
  pick(tab, "Mia", "Leo")
  tab
}

fn pass(tab: BrowserTab, name: Str) -> List<Text> {
  tab.texts(css("[aria-label='Group for {name}'] :is(h4, .companion, dd)"))
}

fn groups(tab: BrowserTab) -> List<Text> { tab.texts(css(".pass h4")) }

fn wishes(tab: BrowserTab) -> List<Text> { tab.texts(css(".wish > button")) }

fn refusals(tab: BrowserTab) -> List<Text> { tab.texts(css(".refusal")) }

const nobody = "Nobody in particular"
const kept = "We’ll keep the wish until it can be granted."

test "a child who chooses her brother joins his group, and one adult can then do it all" {
  tab = open_with(siblings(), step: :pickups)
  expect collectors(tab) == ["Ana", "Nobody"] and not does_print(tab)

  tab.visit("/")
  leos_pass = tab.texts(css("[aria-label='Group for Leo']"))
  expect wishes(tab) == [nobody, nobody]
  pick(tab, "Mia", "Leo")
  expect wishes(tab) == ["Leo", nobody] and refusals(tab).is_empty()
  expect pass(tab, "Mia") == ["Otters", "Skis with Leo", "Meadow Lift", "9:15–12:00", "13:30–15:45"]
  expect tab.texts(css("[aria-label='Group for Leo']")) == leos_pass

  tab.click("Next: Sessions")
  expect tab.texts(css("article hgroup p")) == List.filled(2, "Otters, at the Meadow Lift")
  tab.visit("/?step=pickups")
  expect job_rows(tab) == [
    "9:15 | Mia | Drop-off | Meadow Lift | Ana",
    "9:15 | Leo | Drop-off | Meadow Lift | Ana",
    "12:00 | Mia | Pickup | Meadow Lift | Ana",
    "12:00 | Leo | Pickup | Meadow Lift | Ana",
  ]
  expect does_print(tab) and tab.texts(css(".sum strong")) == ["€90"]
  expect tab.texts(css(".child :is(header > :not(.bib), dd:nth-of-type(2))")) == [
    "Mia", "Skis with Leo", "🦦 Otters, at the Meadow Lift", "Can ride a drag lift alone.",
    "Leo", "🦦 Otters, at the Meadow Lift", "Can stop when asked.",
  ]
  expect tab.texts(css(".sheet footer p > strong:first-child:not(.sum *)"))
    == ["Mia, Otters.", "Leo, Otters."]
}

test "a wish is taken back by Undo, or by choosing nobody" {
  tab = open_wished(siblings())
  if each(true, false) { tab.click("Undo the last change") } else { pick(tab, "Mia", nobody) }
  expect pass(tab, "Mia") == ["Foxes", "Larch Chair", "9:00–12:00", "13:30–16:00"]
  expect wishes(tab) == [nobody, nobody] and saved_family(tab) == siblings()
}

test "a child follows her companion to another group, and keeps her own answers" {
  tab = open_wished(siblings())
  tab.click(css("#child-2 button", text: "Never skied"))
  if each(true, false) { tab.reload() }
  expect pass(tab, "Mia")
    == ["Squirrels", "Skis with Leo", "Snow Garden", "9:30–11:45", "13:15–15:30"]
  expect pass(tab, "Leo") == ["Squirrels", "Snow Garden", "9:30–11:45", "13:15–15:30"]
  expect saved_family(tab).children[0] == wishing(siblings().children[0], 2)
}

test "a child stays in her companion's group after he has gone home" {
  var family = siblings()
  for part in all_day { family.children[0].book(:monday, part, true) }
  tab = open_wished(family)
  tab.click("Next: Sessions")
  expect tab.texts(css("[aria-label='Mia'] .line small"))
    == ["9:15–12:00 · €45", "12:00–13:30 · €22", "13:30–15:45 · €38"]
  tab.visit("/?step=pickups")
  expect job_rows(tab)[2..]
    == ["12:00 | Leo | Pickup | Meadow Lift | Ana", "15:45 | Mia | Pickup | Meadow Lift | Ana"]
}

test "removing the companion ends the wish, and only the notice's Undo brings it back" {
  tab = open_wished(siblings())
  wished = saved_family(tab)
  tab.click("Remove Leo")
  expect pass(tab, "Mia") == ["Foxes", "Larch Chair", "9:00–12:00", "13:30–16:00"]
  expect wishes(tab).is_empty() and refusals(tab).is_empty()
  if each(true, false) {
    tab.click("Undo")
    expect saved_family(tab) == wished and pass(tab, "Mia")[..2] == ["Otters", "Skis with Leo"]
  } else {
    tab.click("Add a child")
    expect wishes(tab) == [nobody, nobody] and refusals(tab).is_empty()
  }
}

fn options(tab: BrowserTab, name: Str) -> (List<Text>, List<Text>) {
  open_menu(tab, name)
  enabled = tab.texts(css("[role=option]:not(:disabled, [aria-disabled=true])"))
  reasons = tab.texts(css("[role=option]:is(:disabled, [aria-disabled=true]) small"))
  tab.press("escape")
  (enabled, reasons)
}

test "several may choose one companion, but there are no chains" {
  tab = open_with(siblings(others: [
    Child { ..sam(:ibexes, [:morning]), born: date("2017-06-01") },
  ]))
  expect options(tab, "Leo") == ([nobody, "Mia", "Sam"], [])
  pick(tab, "Mia", "Leo")
  expect options(tab, "Leo")
    == ([nobody], ["has chosen Leo", "Leo has been chosen, so can’t choose"])
  expect options(tab, "Sam") == ([nobody, "Leo"], ["has chosen Leo"])

  pick(tab, "Sam", "Leo")
  expect groups(tab) == ["Otters", "Otters", "Otters"]
  expect options(tab, "Leo") == ([nobody], ["has chosen Leo", "has chosen Leo"])
  expect options(tab, "Sam") == ([nobody, "Leo"], ["has chosen Leo"])
}

test "a tab that hasn't heard of another's change can't make a chain, or choose a child who has gone" {
  tab = open_with(siblings())
  var elsewhere = siblings()
  if each(true, false) {
    elsewhere.choose_companion(ChildId(2), ChildId(1))
  } else {
    elsewhere.remove_child(ChildId(2))
  }

  open_menu(tab, "Mia")
  tab.store(:local, "family", json.encode(elsewhere), is_heard: false)
  tab.click(role(:option, "Leo"))
  expect saved_family(tab) == elsewhere
}

test "a wish for a group of another age has no effect, and holds nothing up" {
  var family = siblings(others: [little_theo()])
  family.adults.push(ben(["8:00–17:00"]))
  tab = open_with(family)
  pick(tab, "Mia", "Theo")
  expect wishes(tab)[0] == "Theo"
  expect pass(tab, "Mia") == ["Foxes", "Larch Chair", "9:00–12:00", "13:30–16:00"]
  expect refusals(tab)
    == ["Mia can’t join Theo in the Chicks, who are aged 3 to 5 when the week begins. {kept}"]
  expect options(tab, "Theo").0 == [nobody]

  expect does_print(tab)
  sheets = tab.texts(css(".sheet"))
  expect sheets == open_with(family, step: :print).texts(css(".sheet"))
}

test "a birthday can put a wish out of reach for one week" {
  var family = siblings()
  family.children[0].born = date("2017-03-09")
  tab = open_wished(family)
  expect groups(tab) == ["Otters", "Otters"]
  tab.type("Your week", "Mar 15 – Mar 19, 2027")
  expect groups(tab) == ["Wolves", "Otters"] and not tab.is_visible("Skis with Leo")
  expect refusals(tab)
    == ["Mia can’t join Leo in the Otters, who are aged 6 to 9 when the week begins. {kept}"]
  tab.type("Your week", "Mar 8 – Mar 12, 2027")
  expect groups(tab) == ["Otters", "Otters"] and tab.is_visible("Skis with Leo")
  expect refusals(tab).is_empty()
}

test "a wish for a harder group waits until the child's answers allow it" {
  tab = open_with(siblings())
  pick(tab, "Leo", "Mia")
  expect groups(tab) == ["Foxes", "Otters"] and not tab.is_visible("Skis with Mia")
  expect refusals(tab)
    == ["Leo can’t join Mia in the Foxes, which is a harder group than Leo’s answers allow. {kept}"]
  for skill in ["turn", "lift"] { tab.click(css("#answer-2-{skill}-yes")) }
  expect groups(tab) == ["Foxes", "Foxes"] and tab.is_visible("Skis with Mia")
  expect refusals(tab).is_empty()
}

test "a wish waits while either child has no group" {
  var family = siblings()
  unplaced = each(0, 1)
  family.children[unplaced].born = none
  tab = open_wished(family)
  expect groups(tab)
    == if unplaced == 0 { ["No group yet", "Otters"] } else { ["Foxes", "No group yet"] }
  expect refusals(tab) == ["{family.children[unplaced].name} has no group yet. {kept}"]
}

// What's said of Mia's skill by her pass, the Print step's warning and the registration.
fn skill_remarks(tab: BrowserTab) -> List<Text> {
  stamps = tab.texts(css("#child-1 .stamp"))
  tab.click(role(:tab, "Print"))
  printed = tab.texts(css(".unsettled, .child:first-of-type dd:nth-of-type(2)"))
  tab.click(role(:tab, "Children"))
  stamps + printed
}

fn conflict_only(said: Str) -> List<Text> {
  [
    "Skill answers conflict",
    "Mia’s skill answers still conflict, and the registration says so.",
    "The answers conflict: {said}.",
  ]
}

fn held_back(said: Str) -> List<Text> {
  [
    "Easier group until settled",
    "Mia’s skill answers still conflict, so these sheets use the easier group. Settling them may change the drop-offs and pickups.",
    "In the easier group until the answers are settled: {said}.",
  ]
}

// There's an adult for each child, so that the form prints whatever their groups are.
fn with_three_adults(family: Family) -> Family {
  Family { ..family, adults: [10, 11, 12].map(id => adult(id, every_child)) }
}

fn conflicted() -> Family {
  var family = with_three_adults(siblings(others: [little_theo()]))
  family.children[0].answers = answers("yyyyny")
  family
}

const red_without_parallel =
  "said to ski a red run in control, but perhaps not to ski a blue run with parallel skis"

test "with a granted wish, a conflict is mentioned, but not as the reason for the group" {
  tab = open_wished(conflicted())
  expect pass(tab, "Mia")[..2] == ["Otters", "Skis with Leo"]
  expect skill_remarks(tab) == conflict_only(red_without_parallel)

  (answer, skill) = each(
    ("Can ski a blue run with parallel skis", "Can ski a red run in control."),
    ("Can’t ski a red run in control yet", "Can ride a drag lift alone."),
  )
  tab.click(answer)
  expect pass(tab, "Mia")[..2] == ["Otters", "Skis with Leo"] and skill_remarks(tab) == [skill]
}

test "with a granted wish, the pass mentions a blank answer only once the conflict is settled" {
  var family = siblings()
  family.children[0].answers = answers("yyy ny")
  tab = open_wished(family)
  expect pass(tab, "Mia")[..2] == ["Otters", "Skis with Leo"]
  expect tab.texts(css(".stamp")) == ["Skill answers conflict"]
  expect tab.has_text(css(".query"), "Until that’s settled, we’ll go by the easier answer.")
  expect not does_print(tab)
  expect tab.texts(css(".todos li, .unsettled")) == ["Mia has skill questions left to answer"]

  tab.visit("/")
  tab.click("Can’t ski a red run in control yet")
  expect tab.texts(css(".stamp")) == ["1 question to go"]
}

test "without a granted wish, a conflict is the reason for the easier group" {
  tab = open_wished(conflicted())
  pick(tab, "Mia", each(nobody, "Theo"))
  expect groups(tab)[0] == "Foxes" and skill_remarks(tab) == held_back(red_without_parallel)
}

test "a conflict is always mentioned, and explains the group just when no wish does" (
  given: [Answer?; 6],
  leos_group: Group,
  has_no_wish: Bool,
) {
  set_time_limit(120s)

  var wisher = mia(:foxes, [:morning])
  for skill in Skill.all { wisher.answers.set(skill, given[Int(skill)] else :yes) }
  children = [if has_no_wish { wisher } else { wishing(wisher, 2) }, leo(leos_group, [:morning])]
  remarks = skill_remarks(open_with(with_three_adults(family_of(children, []))))

  is_granted = not has_no_wish
    and leos_group.band == :juniors
    and Skill.all[..leos_group.stage.needs].all(skill => wisher.answers.has(skill))
  if wisher.answers.conflict() is some(conflict) {
    said = "said to {conflict.harder.can}, but perhaps not to {conflict.easier.can}"
    expect remarks == if is_granted { conflict_only(said) } else { held_back(said) }
  } else {
    expect remarks.size == 1 and not remarks[0].contains("answers")
  }
}

// The page wrote this before it took wishes, and showed the plan that's below.
const older_form = `{"week":"2027-03-08","children":[{"id":1,"name":"Mia","born":"2021-01-01","answers":{"given":["yes","yes","yes","yes","no","no"]},"booked":[["monday","morning"]],"notes":"","drop_off":"on_time"},{"id":2,"name":"Leo","born":"2021-01-01","answers":{"given":["yes","yes","no","no","no","no"]},"booked":[["monday","morning"]],"notes":"","drop_off":"on_time"}],"adults":[{"id":10,"name":"Ana","phone":"555 0110","approved_for":[1,2],"free":[{"days":["monday"],"from":480,"to":1020}]},{"id":11,"name":"Ben","phone":"555 0111","approved_for":[1,2],"free":[{"days":["monday"],"from":480,"to":1020}]}],"requests":[{"slot":{"child":1,"day":"monday","part":"morning"},"kind":"drop_off","adult":11}],"next_id":100}`

test "an older form opens whole with no wishes, and has the groups and the plan that it had" {
  children = [mia(:foxes, [:morning]), leo(:otters, [:morning])].map(on_time)
  adults = [ana(["8:00–17:00"], approved_for: [1, 2]), ben(["8:00–17:00"], approved_for: [1, 2])]
  var family = family_of(children, adults)
  family.week = date("2027-03-08")
  family.request(Slot { child: ChildId(1), day: :monday, part: :morning }, :drop_off, AdultId(11))
  tab = open_tab("/")
  tab.store(:local, "family", older_form)
  tab.reload()
  expect saved_family(tab) == family
  expect wishes(tab) == [nobody, nobody] and groups(tab) == ["Foxes", "Otters"]
  tab.visit("/?step=pickups")
  expect job_rows(tab) == [
    "9:00 | Mia | Drop-off | Larch Chair | Ben",
    "9:15 | Leo | Drop-off | Meadow Lift | Ana",
    "12:00 | Mia | Pickup | Larch Chair | Ana",
    "12:00 | Leo | Pickup | Meadow Lift | Ben",
  ]
}

test "the example has no wishes, and an only child has no menu" {
  tab = open_example()
  expect wishes(tab) == [nobody, nobody, nobody]
  expect tab.count(css("label", text: "Ski with")) == 3
  expect open_with(family_of([mia(:foxes, [])], [])).count(css(".wish")) == 0
}

test "seven children can choose one with a long name, and it all fits a small phone" {
  set_time_limit(120s)

  name = "Wolfeschlegelsteinhausenbergerdorff"
  booked = Set.of(Day.all.flat_map(day => [(day, Part.morning), (day, Part.afternoon)]))
  others = [Group.otters, :foxes, :ibexes, :foxes, :ibexes, :squirrels, :eagles]
  children = [Child { ..child(1, :otters, []), name }]
    + List.filled_by(7, i => wishing(child(i + 2, others[i], []), 1))
  adults = List.filled_by(5, i => adult(10 + i, every_child))
  tab = open_with(family_of(children.map(it => on_time(Child { ..it, booked })), adults))
  tab.resize(320, 740)
  expect groups(tab) == List<Text>.filled(6, "Otters") + ["Squirrels", "Eagles"]
  expect refusals(tab).size == 2 and not tab.overflows_horizontally(css("html"))

  open_menu(tab, name)
  menu = tab.bounding_box(css("[role=listbox]"))
  expect menu.x >= 0.0 and menu.x + menu.width <= 320.0
  expect not tab.overflows_horizontally(css("[role=listbox]"))
  tab.press("escape")

  expect does_print(tab) and not tab.overflows_horizontally(css("html"))
  expect tab.texts(css(".sheet .companion")) == List.filled(5, "Skis with {name}")
}
