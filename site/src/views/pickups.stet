// The fourth step, which goes through the week's drop-offs and pickups a day at a time.
import icons { Icon }
import widgets/tabs
import ../form
import ../rules/agenda { has_tight_walk, stops_of }
import ../rules/calendar { Day }
import ../rules/family { Family }
import ../rules/placement { group_of }
import ../rules/plan { Plan }
import ./gaps { Gap }
import ./job_list { JobList }
import ./rehearsal { Rehearsal, rehearsal_time }
import ./steps { StepTitle }
import ./tight_walks { TightWalks }
import ./timeline { Timeline }
import ./wording { counted }

var day = Day.monday

pub fn show_day(chosen: Day) { @day = chosen }

pub view Pickups() {
  live plan = form.plans[Int(@day)]

  <div class="step">
    <StepTitle title="Can someone make every drop-off and pickup?">
      {verdict(form.family, form.plans)}
    </StepTitle>
    <Unplaced/>
    <tabs.Tabs
      id="days"
      class="days"
      aria-label="Days"
      items={Day.all}
      selected={@day}
      on.select={@day = value}
    >
      view label(shown) { <DayLabel plan={form.plans[Int(shown)]}/> }
    </tabs.Tabs>
    <tabs.Panel id="days">
      if @plan.sessions.is_empty() {
        <p class="empty">"There are no sessions to check on {@day.label}."</p>
      } else {
        <DayPlan plan={@plan} key={@day}/>
      }
    </tabs.Panel>
  </div>
}

fn verdict(family: Family, plans: [Plan]) -> Text {
  total = counted(plans.sum(plan => plan.drop_offs.size), plans.sum(plan => plan.pickups.size))
  open = plans.sum(plan => plan.open().size)
  if total.is_empty() {
    return "Once a child has a group and a session, their drop-offs and pickups will be here."
  }

  if open == 0 and family.children.any(child => group_of(family, child) is none) {
    return "We can’t tell until every child has a group."
  }

  if open == 0 {
    return "Yes. The week has {total}, and each has an approved adult with time to get there."
  }

  "Not yet. The week has {total}, with nobody for {open}."
}

view Unplaced() {
  for child in form.family.children if group_of(form.family, child) is none {
    <p class="alert warning">
      "{child.title()} has no group yet, so their drop-offs and pickups haven’t been checked."
    </p>
  }
}

view DayLabel(plan: Plan) {
  live open = plan.open().size
  live is_tight = form.family.adults.any(adult => has_tight_walk(stops_of(plan, adult.id)))

  <strong>"{plan.day.short} {form.family.date_of(plan.day).day}"</strong>
  if plan.sessions.is_empty() {
    <span class="state">"No sessions"</span>
  } else if @open == 0 {
    <span class="state success"><Icon name={icons.circle_check}/>"Covered"</span>
  } else {
    <span class="state danger"><Icon name={icons.triangle_alert}/>"{@open} open"</span>
  }
  if @is_tight {
    <span class="tight"><Icon name={icons.footprints}/>"Tight walk"</span>
  }
}

// The map opens on the day's first open job, or else on its first pickup.
fn telling_moment(plan: Plan) -> F64 { F64((plan.open() + plan.pickups).first()?.time else 720) }

view DayPlan(plan: Plan) {
  live time = rehearsal_time(plan, telling_moment(plan))

  <div class="step" tabindex="-1">
    for job in plan.open() key job.id() { <Gap plan={plan} job={job}/> }
    for adult in form.family.adults { <TightWalks plan={plan} adult={adult}/> }
    <div class="side-by-side">
      <JobList plan={plan}/>
      <Rehearsal plan={plan} time={@time}/>
    </div>
    <Timeline plan={plan} now={@time.now}/>
  </div>
}
