// A day's drop-offs and pickups in order, each with a menu from which the parent can choose the
// adult.
import icons { Icon }
import widgets/menus
import ../form
import ../rules/calendar { clock }
import ../rules/family { Adult, AdultId }
import ../rules/jobs { Job }
import ../rules/plan { Plan }
import ./people { Bib }
import ./wording { explain }

pub view JobList(plan: Plan) {
  <section class="panel">
    <header><h3>"{plan.day.label}’s drop-offs and pickups"</h3></header>
    <ol>
      for job in plan.jobs() key job.id() { <JobRow plan={plan} job={job}/> }
    </ol>
    for child in form.family.children if child.drop_off == :not_planned {
      if plan.sessions.any(session => session.slot.child == child.id) {
        <p class="unplanned">
          <Bib child={child.id}/>
          "{child.title()}’s drop-off isn’t planned. Your family arranges it."
        </p>
      }
    }
    <p class="note">
      "Choose an adult yourself, and we’ll fit the rest around them. A child’s drop-offs are set on the Sessions step."
    </p>
  </section>
}

view JobRow(plan: Plan, job: Job) {
  live adult = plan.rota.adult_for(job)
  live requested = form.family.requested(job.slot, job.kind)

  <li class={if job.kind == :drop_off { "drop-off" } else { "pickup" }}>
    <strong class="time">{clock(job.time)}</strong>
    <Bib child={job.slot.child}/>
    <p class="who">
      <strong>{form.family.child_name(job.slot.child)}</strong>
      <KindBadge job={job}/>
      <small>
        {job.place.label}
        if job.back_at is some(back) { " · lunch, then back by {clock(back)}" }
      </small>
    </p>
    <Chooser plan={plan} job={job} adult={@adult} requested={@requested}/>
    if @requested is some(id) and @adult?.id != id and form.family.adult(id) is some(wanted) {
      <p class="passed-over">"You chose {wanted.title()}, who can’t make this one now."</p>
    }
  </li>
}

view KindBadge(job: Job) {
  live is_early = form.family.child(job.slot.child)?.drop_off == :early

  if job.kind == :drop_off {
    <span class="badge primary">
      <Icon name={icons.log_in}/>
      if @is_early { "Early drop-off" } else { "Drop-off" }
    </span>
  } else {
    <span class="badge"><Icon name={icons.log_out}/>"Pickup"</span>
  }
}

fn request(job: Job, adult: AdultId?) { form.change(it => it.request(job.slot, job.kind, adult)) }

view Chooser(plan: Plan, job: Job, adult: Adult?, requested: AdultId?) {
  live name = adult?.title() else "Nobody"
  live verb = if job.kind == :drop_off { "brings" } else { "collects" }

  <div class="chooser" class.open={adult is none}>
    <menus.Select aria-label="Who {@verb} {form.family.child_name(job.slot.child)} at {clock(job.time)}">
      view label() {
        if requested is not none and requested == adult?.id { <Icon name={icons.pin}/> }
        {@name}
      }
      <menus.Option selected={requested is none} on.click={request(job, none)}>
        "Let the form choose"
      </menus.Option>
      for candidate in form.family.adults {
        obstacle = plan.rota.obstacle(candidate, job)

        // A clash doesn't rule an adult out, since their other job is then shared out afresh.
        <menus.Option
          selected={requested == candidate.id}
          disabled={obstacle is some(:not_approved | :not_free)}
          on.click={request(job, candidate.id)}
        >
          <span class="option">
            {candidate.title()}
            if obstacle is some(reason) {
              <small>{explain(reason, candidate, job, form.family)}</small>
            }
          </span>
        </menus.Option>
      }
    </menus.Select>
  </div>
}
