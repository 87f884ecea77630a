// The editor for the days and hours in which one adult is free.
import icons { Icon }
import widgets/range_slider { Range, Slider }
import ../form
import ../rules/calendar { Day, clock, day_ends, day_starts, hours }
import ../rules/family { Adult, AdultId, FreeTime }
import ./clicks { is_first_click }
import ./swipes { SwipeGuard, swipe_guard }

const step_minutes = 15

fn change_time(
  adult: AdultId,
  position: Int,
  make_change: pure fn(edit FreeTime),
  field: Str? = none,
) {
  form.change_adult(adult, it => {
    if position < it.free.size { make_change(edit it.free[position]) }
  }, field: field)
}

fn remove_time(adult: AdultId, position: Int) {
  form.change_adult(adult, it => {
    if position < it.free.size { _ = it.free.remove(position) }
  })
}

// It starts with no days, so that adding it doesn't make the adult free by accident.
fn add_time(adult: AdultId) {
  form.change_adult(adult, it => it.free.push(FreeTime { ..FreeTime.all_week(), days: Set() }))
}

pub view FreeTimes(adult: Adult) {
  <div class="times" tabindex="-1">
    <h4>"Free to be at a meeting point"</h4>
    for position, time in adult.free key position {
      <TimeRow adult={adult} position={position} time={time}/>
    }
    if adult.free.is_empty() {
      <p class="muted">"Never free, so we’ll give them no drop-offs or pickups."</p>
    }
    <button
      class="ghost small"
      aria-label="Add other hours for {adult.title()}"
      on.click={add_time(adult.id)}
    >
      <Icon name={icons.plus}/>"Add other hours"
    </button>
  </div>
}

view TimeRow(adult: Adult, position: Int, time: FreeTime) {
  live label = "{adult.title()}, hours {position + 1}"

  // A finger doesn't bring the focus, so nothing else would make each touch a step to undo.
  live guard = swipe_guard(
    Range { low: time.from, high: time.to },
    on.keep: save_hours(value),
    on.lift: form.begin_entry(),
  )

  fn set_day(day: Day, is_free: Bool) {
    change_time(adult.id, position, it => it.set_day(day, is_free))
  }

  fn save_hours(range: Range) {
    change_time(
      adult.id,
      position,
      it => it = FreeTime { ..it, from: range.low, to: range.high },
      field: "hours {position}",
    )
  }

  <div class="time" role="group" aria-label={@label}>
    <header>
      <div class="days">
        for day in Day.all {
          <label>
            <input
              type="checkbox"
              aria-label="{@label}: {day.label}"
              checked={time.days.has(day)}
              on.change={set_day(day, checked)}
            />
            {day.short}
          </label>
        }
      </div>
      <strong class="end">
        if time.days.is_empty() {
          "Pick the days"
        } else {
          {hours(@guard.shown.low, @guard.shown.high)}
        }
      </strong>
      <button
        class="ghost icon small"
        aria-label="Remove {@label}"
        on.click={if is_first_click(event) { remove_time(adult.id, position) }}
      >
        <Icon name={icons.x}/>
      </button>
    </header>
    <SwipeGuard guard={@guard}>
      <HoursSlider label={@label} range={@guard.shown} on.slide={@guard.slide(value)}/>
    </SwipeGuard>
  </div>
}

fn percent_along(minute: Int) -> F64 {
  F64(minute - day_starts) * 100.0 / F64(day_ends - day_starts)
}

view HoursSlider(label: Str, range: Range, on.slide: Range) {
  var is_new = true

  // Stet's slider needs a var to move.
  var thumbs = range

  task follow_the_range {
    restart on range

    @thumbs = range
  }

  // A touch has no count of clicks, so a slider that has just appeared lets a second tap go by.
  task outlast_a_double_tap {
    await sleep(500ms)
    @is_new = false
  }

  // A press moves the thumb before it brings the focus, which mustn't split the drag into two steps
  // to undo.
  <Slider
    aria-label="{label}: times"
    low_label="{label}: from"
    high_label="{label}: until"
    class="hours"
    class.new={@is_new}
    style.--from="{percent_along(range.low)}%"
    style.--to="{percent_along(range.high)}%"
    min={day_starts}
    max={day_ends}
    step={step_minutes}
    value={edit @thumbs}
    on.input={on.slide(@thumbs)}
    on.focusin={event.stop_propagation()}
    on.mousedown={if not is_first_click(event) { event.prevent_default() }}
  />
  <div class="scale" aria-hidden="true">
    for minute in day_starts..=day_ends by 60 { <span>{clock(minute)}</span> }
  </div>
}
