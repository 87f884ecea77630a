// A drop-off or pickup that nobody can make, with each adult's reason.
import icons { Icon }
import ../form
import ../rules/calendar { clock, hours }
import ../rules/family { Adult, Family }
import ../rules/jobs { Job }
import ../rules/plan { Plan }
import ../rules/resort { walk }
import ../rules/rota { Obstacle, busy_hours }
import ../rules/walks { closest_stops, has_time_to_walk }
import ./suggestions { Suggestions }

// Returns the rest of a sentence that begins with the adult's name.
pub fn explain(obstacle: Obstacle, adult: Adult, job: Job, family: Family) -> Text {
  match obstacle {
    :not_approved => "isn’t approved for {family.child_name(job.slot.child)}"
    :not_free if job.kind == :drop_off or job.back_at is not none =>
      "isn’t free for all of {hours(job.starts_at(), job.done_at())}"
    :not_free => "isn’t free at {clock(job.time)}"
    :clash(other) => explain_clash(adult, job, other, family)
  }
}

fn explain_clash(adult: Adult, job: Job, other: Job, family: Family) -> Text {
  (mine, theirs) = closest_stops(job, other)
  name = family.child_name(other.slot.child)
  errand = match other.kind {
    :drop_off => "brings {name} to"
    :pickup if theirs == other.time => "collects {name} at"
    :pickup => "brings {name} back to"
  }

  other_stop = "{errand} the {other.place.label} at {clock(theirs)}"
  if has_time_to_walk(job, other) and busy_hours(adult, job, [other]) is some((from, to)) {
    return "{other_stop}, and isn’t free {hours(from, to)} to walk between the two"
  }

  time_left = if mine == theirs { "no time" } else { "{(mine - theirs).abs()} minutes" }
  "{other_stop}, which leaves {time_left} for a walk of {walk(job.place, other.place)} minutes"
}

fn heading(family: Family, plan: Plan, job: Job) -> Str {
  var clashing = List<Job>()
  for adult in family.adults {
    if plan.rota.obstacle(adult, job) is some(:clash(other)) { clashing.push(other) }
  }

  if clashing.any(other => other.kind != job.kind) { return "Clashing drop-off and pickup" }
  match job.kind {
    :drop_off => if clashing.is_empty() { "Uncovered drop-off" } else { "Clashing drop-offs" }
    :pickup if not clashing.is_empty() => "Clashing pickups"
    :pickup => if job.back_at is none { "Uncovered pickup" } else { "Uncovered lunch hour" }
  }
}

pub view Gap(plan: Plan, job: Job) {
  live name = form.family.child_name(job.slot.child)

  <article class="panel gap">
    <div class="what">
      <p class="kind">
        <Icon name={icons.triangle_alert}/>
        {heading(form.family, plan, job)}
      </p>
      <h3>
        if job.kind == :drop_off {
          "Nobody brings {@name} to the {job.place.label} at {clock(job.time)}"
        } else if job.back_at is some(back) {
          "Nobody has {@name} from {clock(job.time)} to {clock(back)}, at the {job.place.label}"
        } else {
          "Nobody collects {@name} at {clock(job.time)}, at the {job.place.label}"
        }
      </h3>
      <ul>
        for adult in form.family.adults {
          obstacle = plan.rota.obstacle(adult, job) else continue
          <li>
            <strong>{adult.title()}</strong>" {explain(obstacle, adult, job, form.family)}."
          </li>
        }
        if form.family.adults.is_empty() { <li>"You haven’t named any adults yet."</li> }
      </ul>
    </div>
    <Suggestions plan={plan} job={job}/>
  </article>
}
