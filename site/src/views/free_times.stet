// The editor for the days and hours in which one adult is free.
import icons { Icon }
import widgets/range_slider { Range, Slider }
import ../form
import ../rules/calendar { Day, clock, day_ends, day_starts, hours }
import ../rules/family { Adult, AdultId, FreeTime }
import ./clicks { is_first_click }
import ./swipes { SwipeGuard }

const step_minutes = 15

fn change_time(
  adult: AdultId,
  position: Int,
  make_change: pure fn(edit FreeTime),
  field: Str? = none,
) {
  form.change_adult(adult, it => {
    if position < it.free.size { make_change(edit it.free[position]) }
  }, field: field)
}

fn remove_time(adult: AdultId, position: Int) {
  form.change_adult(adult, it => {
    if position < it.free.size { _ = it.free.remove(position) }
  })
}

// It starts with no days, so that adding it doesn't make the adult free by accident.
fn add_time(adult: AdultId) {
  form.change_adult(adult, it => it.free.push(FreeTime { ..FreeTime.all_week(), days: Set() }))
}

pub view FreeTimes(adult: Adult) {
  <div class="times" tabindex="-1">
    <h4>"Free to be at a meeting point"</h4>
    for position, time in adult.free key position {
      <TimeRow adult={adult} position={position} time={time}/>
    }
    if adult.free.is_empty() {
      <p class="muted">"Never free, so we’ll give them no drop-offs or pickups."</p>
    }
    <button
      class="ghost small"
      aria-label="Add other hours for {adult.title()}"
      on.click={add_time(adult.id)}
    >
      <Icon name={icons.plus}/>"Add other hours"
    </button>
  </div>
}

view TimeRow(adult: Adult, position: Int, time: FreeTime) {
  // These are the hours that are shown. Under a finger, they aren't saved yet.
  var range = Range { low: time.from, high: time.to }
  var is_touched = false
  live label = "{adult.title()}, hours {position + 1}"

  fn set_day(day: Day, is_free: Bool) {
    change_time(adult.id, position, it => it.set_day(day, is_free))
  }

  fn save_hours() {
    (from, to) = (@range.low, @range.high)
    change_time(
      adult.id,
      position,
      it => it = FreeTime { ..it, from, to },
      field: "hours {position}",
    )
  }

  // A finger doesn't bring the focus, so nothing else would make each touch a step to undo.
  fn save_touch() {
    form.begin_entry()
    save_hours()
  }

  fn show_saved_hours() { @range = Range { low: time.from, high: time.to } }

  // The saved hours can also change without the slider, as when an earlier row is removed.
  task follow_saved_hours {
    restart on time.from, time.to

    show_saved_hours()
  }

  <div class="time" role="group" aria-label={@label}>
    <header>
      <div class="days">
        for day in Day.all {
          <label>
            <input
              type="checkbox"
              aria-label="{@label}: {day.label}"
              checked={time.days.has(day)}
              on.change={set_day(day, checked)}
            />
            {day.short}
          </label>
        }
      </div>
      <strong class="end">
        if time.days.is_empty() { "Pick the days" } else { {hours(@range.low, @range.high)} }
      </strong>
      <button
        class="ghost icon small"
        aria-label="Remove {@label}"
        on.click={if is_first_click(event) { remove_time(adult.id, position) }}
      >
        <Icon name={icons.x}/>
      </button>
    </header>
    <SwipeGuard is_touched={edit @is_touched} on.keep={save_touch()} on.revert={show_saved_hours()}>
      <HoursSlider
        label={@label}
        range={edit @range}
        on.change={if not @is_touched { save_hours() }}
      />
    </SwipeGuard>
  </div>
}

fn percent_along(minute: Int) -> F64 {
  F64(minute - day_starts) * 100.0 / F64(day_ends - day_starts)
}

view HoursSlider(label: Str, edit range: Range, on.change) {
  var is_new = true

  // A touch has no count of clicks, so a slider that has just appeared lets a second tap go by.
  task outlast_a_double_tap {
    await sleep(500ms)
    @is_new = false
  }

  // A press moves the thumb before it brings the focus, which mustn't split the drag into two steps
  // to undo.
  <Slider
    aria-label="{label}: times"
    low_label="{label}: from"
    high_label="{label}: until"
    class="hours"
    class.new={@is_new}
    style.--from="{percent_along(@range.low)}%"
    style.--to="{percent_along(@range.high)}%"
    min={day_starts}
    max={day_ends}
    step={step_minutes}
    value={edit @range}
    on.input={on.change()}
    on.focusin={event.stop_propagation()}
    on.mousedown={if not is_first_click(event) { event.prevent_default() }}
  />
  <div class="scale" aria-hidden="true">
    for minute in day_starts..=day_ends by 60 { <span>{clock(minute)}</span> }
  </div>
}
