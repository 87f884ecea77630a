// A drop-off or pickup that nobody can make, with each adult's reason.
import icons { Icon }
import ../form
import ../rules/calendar { clock }
import ../rules/family { Adult, Family }
import ../rules/jobs { Job }
import ../rules/plan { Plan }
import ./suggestions { Suggestions }
import ./wording { explain }

fn heading(family: Family, plan: Plan, job: Job) -> Str {
  var clashing = List<Job>()
  for adult in family.adults {
    if plan.rota.obstacle(adult, job) is some(:clash(other)) { clashing.push(other) }
  }

  if clashing.any(other => other.kind != job.kind) { return "Clashing drop-off and pickup" }
  match job.kind {
    :drop_off => if clashing.is_empty() { "Uncovered drop-off" } else { "Clashing drop-offs" }
    :pickup if not clashing.is_empty() => "Clashing pickups"
    :pickup => if job.back_at is none { "Uncovered pickup" } else { "Uncovered lunch hour" }
  }
}

pub view Gap(plan: Plan, job: Job) {
  live name = form.family.child_name(job.slot.child)

  <article class="panel gap">
    <div class="what">
      <p class="kind">
        <Icon name={icons.triangle_alert}/>
        {heading(form.family, plan, job)}
      </p>
      <h3>
        if job.kind == :drop_off {
          "Nobody brings {@name} to the {job.place.label} at {clock(job.time)}"
        } else if job.back_at is some(back) {
          "Nobody has {@name} from {clock(job.time)} to {clock(back)}, at the {job.place.label}"
        } else {
          "Nobody collects {@name} at {clock(job.time)}, at the {job.place.label}"
        }
      </h3>
      <ul>
        for adult in form.family.adults {
          obstacle = plan.rota.obstacle(adult, job) else continue
          <li>
            <strong>{adult.title()}</strong>" {explain(obstacle, adult, job, form.family)}."
          </li>
        }
        if form.family.adults.is_empty() { <li>"You haven’t named any adults yet."</li> }
      </ul>
    </div>
    <Suggestions plan={plan} job={job}/>
  </article>
}
