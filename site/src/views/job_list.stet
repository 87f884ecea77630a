// A day's pickups in order, each with a menu from which the parent can choose the adult.
import icons { Icon }
import widgets/menus
import ../form
import ../rules/calendar { clock }
import ../rules/family { Adult, AdultId }
import ../rules/plan { Plan }
import ../rules/sessions { Job }
import ./gaps { explain }
import ./people { Bib }

pub view JobList(plan: Plan) {
  <section class="panel">
    <header><h3>"{plan.day.label}’s pickups"</h3></header>
    <ol>
      for job in plan.pickups key job.slot { <JobRow plan={plan} job={job}/> }
    </ol>
    <p class="note">
      "Choose an adult yourself, and we’ll fit the other pickups around them. We don’t plan the first drop-off of a child’s day, which anyone may do."
    </p>
  </section>
}

view JobRow(plan: Plan, job: Job) {
  live adult = plan.rota.adult_for(job)
  live requested = form.family.requested(job.slot, job.kind)

  <li class="pickup">
    <strong class="time">{clock(job.time)}</strong>
    <Bib child={job.slot.child}/>
    <p class="who">
      <strong>{form.family.child_name(job.slot.child)}</strong>
      <small>
        {job.place.label}
        if job.back_at is some(back) { " · lunch, then back by {clock(back)}" }
      </small>
    </p>
    <Chooser plan={plan} job={job} adult={@adult} requested={@requested}/>
    if @requested is some(id) and @adult?.id != id and form.family.adult(id) is some(wanted) {
      <p class="passed-over">"You chose {wanted.title()}, who can’t make this one now."</p>
    }
  </li>
}

fn request(job: Job, adult: AdultId?) { form.change(it => it.request(job.slot, job.kind, adult)) }

view Chooser(plan: Plan, job: Job, adult: Adult?, requested: AdultId?) {
  live name = adult?.title() else "Nobody"

  <div class="chooser" class.open={adult is none}>
    <menus.Select aria-label="Who collects {form.family.child_name(job.slot.child)} at {clock(job.time)}">
      view label() {
        if requested is not none and requested == adult?.id { <Icon name={icons.pin}/> }
        {@name}
      }
      <menus.Option selected={requested is none} on.click={request(job, none)}>
        "Let the form choose"
      </menus.Option>
      for candidate in form.family.adults {
        obstacle = plan.rota.obstacle(candidate, job)

        // A clash doesn't rule an adult out, since their other pickup is then shared out afresh.
        <menus.Option
          selected={requested == candidate.id}
          disabled={obstacle is some(:not_approved | :not_free)}
          on.click={request(job, candidate.id)}
        >
          <span class="option">
            {candidate.title()}
            if obstacle is some(reason) {
              <small>{explain(reason, candidate, job, form.family)}</small>
            }
          </span>
        </menus.Option>
      }
    </menus.Select>
  </div>
}
