// Plays a planned day out on the map.
import icons { Icon }
import ../form
import ../rules/calendar { clock, day_starts }
import ../rules/plan { Plan }
import ./figures { Figures, narration }
import ./resort_map { ResortMap }
import ./swipes { SwipeGuard }

const rehearsal_ends = 16.0 * 60.0 + 15.0

// The day slows down around the stops, which are the part worth watching.
fn minutes_a_second(plan: Plan, now: F64) -> F64 {
  is_busy = plan.jobs().any(it => it.stops().any(time => -16.0 < now - F64(time) < 5.0))
  if is_busy { 7.0 } else { 50.0 }
}

pub view Rehearsal(plan: Plan, edit now: F64) {
  var is_playing = false
  var is_touched = false

  // The time, and whether it was playing, before a finger moved the slider.
  var before_touch: (F64, Bool)? = none
  live minute = @now.floor().to_int_clamped(0, 1440)

  task play {
    run while @is_playing

    var last_frame = await Window.next_frame()
    while @now < rehearsal_ends {
      frame = await Window.next_frame()

      // A hidden tab gets no frames, so the gap is limited.
      seconds = min(frame - last_frame, 100.0) / 1000.0
      last_frame = frame
      @now = min(@now + seconds * minutes_a_second(plan, @now), rehearsal_ends)
    }

    @is_playing = false
  }

  fn toggle() {
    if @now >= rehearsal_ends { @now = F64(day_starts) }
    @is_playing = not @is_playing
  }

  fn scrub(to: Int) {
    if @is_touched and @before_touch is none { @before_touch = (@now, @is_playing) }
    (@now, @is_playing) = (F64(to), false)
  }

  fn revert() { (@now, @is_playing) = @before_touch.take() else return }

  <section class="panel rehearsal" aria-label="Rehearsal">
    <ResortMap><Figures plan={plan} now={@now}/></ResortMap>
    <div class="controls">
      <button class="primary" on.click={toggle()}>
        <Icon name={if @is_playing { icons.pause } else { icons.play }}/>
        if @is_playing { "Pause" } else { "Rehearse" }
      </button>
      <SwipeGuard is_touched={edit @is_touched} on.keep={@before_touch = none} on.revert={revert()}>
        <input
          type="range"
          aria-label="Time of day"
          aria-valuetext={clock(@minute)}
          min={day_starts}
          max={rehearsal_ends}
          value={@minute}
          on.input={scrub(value)}
        />
      </SwipeGuard>
      <strong class="clock">{clock(@minute)}</strong>
    </div>
    <ul class="narration">
      for child in form.family.children {
        <li><strong>{child.title()}</strong>" {narration(form.family, plan, child.id, @now)}"</li>
      }
    </ul>
  </section>
}
