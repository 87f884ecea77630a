// One day as a chart, with a row for each child's sessions and one for each adult's errands.
import icons { Icon }
import page
import ../form
import ../rules/agenda { legs_between, stops_of }
import ../rules/calendar { clock, day_ends, day_starts, hours }
import ../rules/family { Adult, Child }
import ../rules/jobs { Job }
import ../rules/plan { Plan }
import ../rules/sessions { first_session }
import ./people { Bib, color_of }

fn percent(minutes: Int) -> F64 { F64(minutes) * 100.0 / F64(day_ends - day_starts) }

// Something that's drawn along a row, from one time to another.
view Span(from: Int, to: Int, children: view(), ...div) {
  <div style.left="{percent(from - day_starts)}%" style.width="{percent(to - from)}%" ...>
    children()
  </div>
}

pub view Timeline(plan: Plan, now: F64) {
  <section class="panel">
    <header>
      <h3>"{plan.day.label} at a glance"</h3>
      <ul class="legend end" aria-hidden="true">
        <li><i class="free"></i>"Free"</li>
        <li><i class="dropped"></i>"Drop-off"</li>
        <li><i class="collected"></i>"Pickup or return"</li>
        <li><i class="walk"></i>"Walking"</li>
        <li><i class="alone"></i>"Nobody"</li>
      </ul>
    </header>
    <Scroller opens_on={plan.pickups.first()?.time else day_starts}>
      <div class="lane">
        <span class="name"></span>
        <div class="axis" aria-hidden="true">
          for minute in day_starts..day_ends by 60 {
            <Span from={minute} to={minute + 60}>{clock(minute)}</Span>
          }
        </div>
      </div>
      for child in form.family.children { <ChildLane plan={plan} child={child}/> }
      for adult in form.family.adults { <AdultLane plan={plan} adult={adult}/> }
      <div class="playhead-area">
        <div class="playhead" style.left="{(now - F64(day_starts)) * percent(1)}%"></div>
      </div>
    </Scroller>
  </section>
}

// A little of the lesson shows before its pickup.
const lead_in_minutes = 30

// On a screen that's too narrow for the whole day, this brings a time into sight, and shows on
// which side there's more.
view Scroller(opens_on: Int, children: view()) {
  // These are all in pixels.
  var width = 0.0
  var chart_width = 0.0
  var day_width = 0.0
  var scrolled = 0.0

  live hidden = @chart_width - @width
  live has_earlier = @scrolled >= 1.0
  live has_later = @hidden - @scrolled >= 1.0

  // A press moves by most of the hours that are in sight, so that none is skipped.
  live stride = 0.8 * (@day_width - @hidden)

  fn scroll_to(left: F64) {
    Window.scroll("timeline", left.round().to_int() else return, 0)
  }

  task follow_the_width {
    await page.watch_rect("#timeline", found => if found is some(box) { @width = box.width })
  }

  task bring_into_sight {
    run while @width > 0.0
    restart on opens_on, @width

    @chart_width = (page.rect("#timeline .chart") else return).width
    @day_width = (page.rect("#timeline .axis") else return).width
    scroll_to(@day_width * percent(opens_on - lead_in_minutes - day_starts) / 100.0)
  }

  if @has_earlier or @has_later {
    <div class="more">
      <button class="small" disabled={not @has_earlier} on.click={scroll_to(@scrolled - @stride)}>
        <Icon name={icons.arrow_left}/>"Earlier"
      </button>
      <button class="small" disabled={not @has_later} on.click={scroll_to(@scrolled + @stride)}>
        "Later"<Icon name={icons.arrow_right}/>
      </button>
    </div>
  }
  <div class="frame" class.has-earlier={@has_earlier} class.has-later={@has_later}>
    <div
      id="timeline"
      class="scroller"
      tabindex="0"
      role="group"
      aria-label="Timeline"
      on.scroll={@scrolled = event.left}
    >
      <div class="chart">children()</div>
    </div>
  </div>
}

view ChildLane(plan: Plan, child: Child) {
  <div class="lane child kid-{color_of(child.id)}">
    <span class="name"><Bib child={child.id}/><span>{child.title()}</span></span>
    <div class="track">
      for session in plan.sessions if session.slot.child == child.id key session.slot {
        <Span
          from={session.start}
          to={session.end}
          class="bar part-{session.slot.part.name}"
          data-tip={hours(session.start, session.end)}
        >
          if session.slot.part == :lunch { "Lunch club" } else { {session.place.label} }
        </Span>
      }
      for drop_off in plan.drop_offs if drop_off.slot.child == child.id key drop_off.slot {
        <Arrival plan={plan} drop_off={drop_off}/>
      }
      for pickup in plan.pickups if pickup.slot.child == child.id key pickup.slot {
        <Handover pickup={pickup} adult={plan.rota.adult_for(pickup)}/>
      }
    </div>
  </div>
}

view Arrival(plan: Plan, drop_off: Job) {
  adult = plan.rota.adult_for(drop_off)
  first = first_session(drop_off.slot.child, plan.sessions) else return

  // It's drawn up to an hour long, to leave room for the name.
  <Span
    from={max(drop_off.time - 60, day_starts)}
    to={drop_off.time}
    class="bar arrival"
    class.alone={adult is none}
    data-tip="Drop-off at {clock(drop_off.time)}: {adult?.title() else "Nobody"}"
  >
    <span>{adult?.title() else "Nobody"}</span>
  </Span>
  if drop_off.time < first.start {
    <Span
      from={drop_off.time}
      to={first.start}
      class="minded"
      data-tip="Minded by the club {hours(drop_off.time, first.start)}"
    ></Span>
  }
}

view Handover(pickup: Job, adult: Adult?) {
  // A pickup with no return is drawn an hour long, to leave room for the name.
  <Span
    from={pickup.time}
    to={pickup.back_at else (pickup.time + 60)}
    class="bar handover"
    class.alone={adult is none}
    class.brief={pickup.back_at is none}
  >
    <span>{adult?.title() else "Nobody"}</span>
  </Span>
}

view AdultLane(plan: Plan, adult: Adult) {
  live stops = stops_of(plan, adult.id)

  <div class="lane adult">
    <span class="name"><span>{adult.title()}</span></span>
    <div class="track">
      for position, time in adult.free if time.days.has(plan.day) key position {
        <Span
          from={time.from}
          to={time.to}
          class="free"
          data-tip="Free {hours(time.from, time.to)}"
        ></Span>
      }
      for leg in legs_between(@stops) key leg.to {
        <Span
          from={leg.leave_by}
          to={leg.to.time}
          class="walk"
          data-tip="{leg.minutes} min from the {leg.from.place.label}"
        ></Span>
      }
      for minute in Set.of(@stops.map(stop => stop.time)) {
        <Span from={minute} to={minute} class="stop">
          for stop in @stops if stop.time == minute key stop.child {
            <span class.dropped={stop.errand == :bring}><Bib child={stop.child}/></span>
          }
        </Span>
      }
    </div>
  </div>
}
