// The editor for the days and hours in which one adult is free.
import icons { Icon }
import widgets/range_slider { Range, Slider }
import ../form
import ../rules/calendar { Day, clock, hours }
import ../rules/family { Adult, AdultId, FreeTime, earliest_free, latest_free }
import ./clicks { is_first_click }

const step_minutes = 15

fn change_time(
  adult: AdultId,
  position: Int,
  make_change: pure fn(edit FreeTime),
  field: Str? = none,
) {
  form.change_adult(adult, it => {
    if position < it.free.size { make_change(edit it.free[position]) }
  }, field: field)
}

fn remove_time(adult: AdultId, position: Int) {
  form.change_adult(adult, it => {
    if position < it.free.size { _ = it.free.remove(position) }
  })
}

// It starts with no days, so that adding it doesn't make the adult free by accident.
fn add_time(adult: AdultId) {
  form.change_adult(adult, it => it.free.push(FreeTime { ..FreeTime.all_week(), days: Set() }))
}

pub view FreeTimes(adult: Adult) {
  <div class="times" tabindex="-1">
    <h4>"Free to be at a meeting point"</h4>
    for position, time in adult.free key position {
      <TimeRow adult={adult} position={position} time={time}/>
    }
    if adult.free.is_empty() {
      <p class="muted">"Never free, so we’ll give them no drop-offs or pickups."</p>
    }
    <button
      class="ghost small"
      aria-label="Add other hours for {adult.title()}"
      on.click={add_time(adult.id)}
    >
      <Icon name={icons.plus}/>"Add other hours"
    </button>
  </div>
}

view TimeRow(adult: Adult, position: Int, time: FreeTime) {
  live label = "{adult.title()}, hours {position + 1}"

  fn set_day(day: Day, is_free: Bool) {
    change_time(adult.id, position, it => it.set_day(day, is_free))
  }

  fn set_hours(range: Range) {
    change_time(
      adult.id,
      position,
      it => it = FreeTime { ..it, from: range.low, to: range.high },
      field: "hours {position}",
    )
  }

  <div class="time" role="group" aria-label={@label}>
    <header>
      <div class="days">
        for day in Day.all {
          <label>
            <input
              type="checkbox"
              aria-label="{@label}: {day.label}"
              checked={time.days.has(day)}
              on.change={set_day(day, checked)}
            />
            {day.short}
          </label>
        }
      </div>
      <strong class="end">
        if time.days.is_empty() { "Pick the days" } else { {hours(time.from, time.to)} }
      </strong>
      <button
        class="ghost icon small"
        aria-label="Remove {@label}"
        on.click={if is_first_click(event) { remove_time(adult.id, position) }}
      >
        <Icon name={icons.x}/>
      </button>
    </header>
    <HoursSlider label={@label} time={time} on.change={set_hours(value)}/>
  </div>
}

view HoursSlider(label: Str, time: FreeTime, on.change: Range) {
  var range = Range { low: time.from, high: time.to }
  var is_new = true

  // A touch has no count of clicks, so a slider that has just appeared lets a second tap go by.
  task outlast_a_double_tap {
    await sleep(500ms)
    @is_new = false
  }

  // The saved hours can also change without the slider, as when an earlier row is removed.
  task follow_saved_hours {
    restart on time.from, time.to

    @range = Range { low: time.from, high: time.to }
  }

  // A press moves the thumb before it brings the focus, which mustn't split the drag into two steps
  // to undo.
  <Slider
    aria-label="{label}: times"
    low_label="{label}: from"
    high_label="{label}: until"
    class.new={@is_new}
    min={earliest_free}
    max={latest_free}
    step={step_minutes}
    value={edit @range}
    on.input={on.change(@range)}
    on.focusin={event.stop_propagation()}
    on.mousedown={if not is_first_click(event) { event.prevent_default() }}
  />
  <div class="scale" aria-hidden="true">
    for minute in earliest_free..=latest_free by 60 { <span>{clock(minute)}</span> }
  </div>
}
