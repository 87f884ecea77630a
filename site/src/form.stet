// The form's state. It's saved in the browser at every change, and all else is derived from it.
import locale
import storage
import time
import extra/undo
import widgets/toasts
import ./rules/calendar { Day, coming_weeks }
import ./rules/checklist
import ./rules/family { Adult, AdultId, Child, ChildId, Family }
import ./rules/plan { plan_day }

fn local_today() -> time.Date { locale.local_date(Clock.now()) else time.date(Clock.now()) }

pub var today = local_today()

// A tab can stay open for weeks. One long sleep until midnight wouldn't count the time for which
// the device is asleep.
task follow_the_date {
  loop {
    await sleep(1m)
    @today = local_today()
  }
}

var history = undo.History<Family>.new(max_steps: 200)

// The field that's being filled in, so that typing a name is one step to undo.
var last_field: Text? = none

live store = storage.slot(
  "family",
  Family { week: coming_weeks(@today)[0] },
  on.outside_change: forget_history(),
)

pub live family = @store.value
pub live plans = Day.all.map(day => plan_day(@family, day))
pub live todos = checklist.todos(@family, @plans)
pub live can_undo = @history.can_undo()
pub live can_redo = @history.can_redo()
pub live is_unreadable = @store.is_unreadable

// Returns the form as it was. Changes that follow one another in the same `field` are undone
// together.
pub fn change(make_change: pure fn(edit Family), field: Text? = none) -> ignorable Family {
  before = @store.change(it => {
    original = copy it
    make_change(edit it)
    original
  })

  if before != @family {
    if field is none or field != @last_field { @history.record(before) }
    @last_field = field
  }

  before
}

pub fn change_child(id: ChildId, make_change: pure fn(edit Child), field: Str? = none) {
  change(it => it.change_child(id, make_change), field: field.map(name => "{name} {Int(id)}"))
}

pub fn change_adult(id: AdultId, make_change: pure fn(edit Adult), field: Str? = none) {
  change(it => it.change_adult(id, make_change), field: field.map(name => "{name} {Int(id)}"))
}

// Whatever is entered from now on is a new step, even if it's in the same field as the last.
pub fn begin_entry() { @last_field = none }

pub fn undo() {
  var shown = newest()
  if @history.undo(edit shown) { @store.set(shown) }
  @last_field = none
}

pub fn redo() {
  var shown = newest()
  if @history.redo(edit shown) { @store.set(shown) }
  @last_field = none
}

// A tab that was frozen may have missed another's change. Reading it now also forgets the history.
fn newest() -> Family {
  @store.read_again()
  @family
}

// Undoing past another tab's change would erase it.
fn forget_history() {
  @history.clear()
  @last_field = none
}

// Makes a change, and shows a notice with a button that takes it back.
pub fn change_and_announce(news: Text, make_change: pure fn(edit Family)) {
  before = change(make_change)
  offer_undo(news, before, @family)
}

// By the time that the button is pressed, the latest step in the history may be another one. So
// this puts the form back by a change of its own.
action offer_undo(news: Text, before: Family, after: Family) {
  overlap if running

  if not await toasts.show_with_button(news, "Undo") { return }
  found = change(it => if it == after { it = copy before })
  if found != after {
    toasts.show(
      "The form has changed since then. The arrow at the top undoes one change at a time."
    )
  }
}
