// The form's state. It's saved in the browser at every change, and all else is derived from it.
import locale
import storage
import time { Date }
import ./rules/calendar { Day, coming_weeks }
import ./rules/checklist
import ./rules/family { Adult, AdultId, Child, ChildId, Family }
import ./rules/plan { plan_day }

pub var today = locale.local_date(Clock.now()) else time.date(Clock.now())

live store = storage.slot("family", Family { week: coming_weeks(@today)[0] })

pub live family = @store.value
pub live plans = Day.all.map(day => plan_day(@family, day))
pub live todos = checklist.todos(@family, @plans)

pub fn change(make_change: pure fn(edit Family)) { @store.change(make_change) }

pub fn change_adult(id: AdultId, make_change: pure fn(edit Adult)) {
  change(it => it.change_adult(id, make_change))
}

pub fn change_child(id: ChildId, make_change: pure fn(edit Child)) {
  change(it => it.change_child(id, make_change))
}
