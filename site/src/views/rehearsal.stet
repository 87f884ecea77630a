// Plays a planned day out on the map.
import icons { Icon }
import ../form
import ../rules/calendar { clock, day_starts }
import ../rules/plan { Plan }
import ./figures { Figures, narration }
import ./resort_map { ResortMap }
import ./swipes { SwipeGuard, swipe_guard }

const rehearsal_ends = 16.0 * 60.0 + 15.0

// The day slows down around the stops, which are the part worth watching.
fn minutes_a_second(plan: Plan, now: F64) -> F64 {
  is_busy = plan.jobs().any(it => it.stop_times().any(time => -16.0 < now - F64(time) < 5.0))
  if is_busy { 7.0 } else { 50.0 }
}

// The time of day that a rehearsal has reached. Moving its slider stops it, but while a finger
// might only be scrolling, it just waits.
pub helper rehearsal_time(plan: Plan, opens_at: F64) {
  var reached = opens_at
  var is_started = false

  pub live guard = swipe_guard(@reached, on.keep: (@reached, @is_started) = (value, false))
  pub live now = @guard.shown
  pub live is_playing = @is_started and not @guard.is_holding

  task play {
    run while @is_playing

    var last_frame = await Window.next_frame()
    while @reached < rehearsal_ends {
      frame = await Window.next_frame()

      // A hidden tab gets no frames, so the gap is limited.
      seconds = min(frame - last_frame, 100.0) / 1000.0
      last_frame = frame
      @reached = min(@reached + seconds * minutes_a_second(plan, @reached), rehearsal_ends)
    }

    @is_started = false
  }

  pub fn toggle() {
    if @reached >= rehearsal_ends { @reached = F64(day_starts) }
    @is_started = not @is_playing
  }
}

pub view Rehearsal(plan: Plan, time: rehearsal_time) {
  live minute = time.now.floor().to_int_clamped(0, 1440)

  <section class="panel rehearsal" aria-label="Rehearsal">
    <ResortMap><Figures plan={plan} now={time.now}/></ResortMap>
    <div class="controls">
      <button class="primary" on.click={time.toggle()}>
        <Icon name={if time.is_playing { icons.pause } else { icons.play }}/>
        if time.is_playing { "Pause" } else { "Rehearse" }
      </button>
      <SwipeGuard guard={time.guard}>
        <input
          type="range"
          aria-label="Time of day"
          aria-valuetext={clock(@minute)}
          min={day_starts}
          max={rehearsal_ends}
          value={@minute}
          on.input={time.guard.slide(F64(value))}
        />
      </SwipeGuard>
      <strong class="clock">{clock(@minute)}</strong>
    </div>
    <ul class="narration">
      for child in form.family.children {
        <li>
          <strong>{child.title()}</strong>" {narration(form.family, plan, child.id, time.now)}"
        </li>
      }
    </ul>
  </section>
}
