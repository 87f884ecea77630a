// A child's lift pass, which shows their group as the answers come in.
import ../form
import ../rules/calendar { hours }
import ../rules/family { Child }
import ../rules/groups { Group, oldest, youngest }
import ../rules/placement { group_of, skis_with }
import ./wording { conflict_remarks }

pub view Pass(child: Child) {
  live age = child.age(form.family.week)

  <aside class="pass" aria-label="Group for {child.title()}">
    if group_of(form.family, child) is some(group) and @age is some(age) {
      <Placed child={child} group={group} age={age}/>
    } else {
      <div class="face blank">
        <span class="mascot" aria-hidden="true">"🎿"</span>
        <h4>"No group yet"</h4>
        <p>{why_unplaced(@age)}</p>
      </div>
    }
  </aside>
}

fn why_unplaced(age: Int?) -> Text {
  years = age else return "Enter a date of birth to see the group."
  if not (0 <= years < 100) { return "Check the date of birth." }
  "The club takes ages {youngest} to {oldest}, and your child will be {years} when the week begins."
}

view Placed(child: Child, group: Group, age: Int) {
  times = group.timetable()

  <div class="face" aria-live="polite">
    <span class="mascot" key={group} aria-hidden="true">{group.mascot}</span>
    <h4>{group.label}</h4>
    <p>"{group.stage.label} · Age {age}"</p>
    if skis_with(form.family, child) is some(companion) {
      <p class="companion">"Skis with {companion.title()}"</p>
    }
    if conflict_remarks(form.family, child) is some(remarks) {
      <strong class="stamp">{remarks.on_pass}</strong>
    } else if child.answers.unanswered() > 0 {
      <strong class="stamp">
        "{child.answers.unanswered().with_noun("question", "questions")} to go"
      </strong>
    }
  </div>
  <dl>
    <div><dt>"Meets at"</dt><dd>{group.place.label}</dd></div>
    <div><dt>"Morning"</dt><dd>{hours(times.opens, times.noon)}</dd></div>
    <div><dt>"Afternoon"</dt><dd>{hours(times.resumes, times.closes)}</dd></div>
  </dl>
  <ol aria-label="Groups for ages {group.band.from} to {group.band.to}">
    for other in Group.all if other.band == group.band {
      <li class="stage-{other.stage.name}" aria-current={if other == group { "true" }}>
        {other.label}
      </li>
    }
  </ol>
}
