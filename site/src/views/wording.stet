// The wording that more than one view needs.
import locale
import time { Date }
import ../rules/calendar { clock, hours }
import ../rules/family { Adult, Child, Family }
import ../rules/jobs { Job }
import ../rules/placement { skis_with }
import ../rules/resort { walk }
import ../rules/rota { Obstacle, busy_hours }
import ../rules/walks { closest_times, has_time_to_walk }

pub fn euros(amount: Int) -> Text { "€{amount.with_commas()}" }

pub fn week_title(monday: Date) -> Text {
  friday = monday.plus_days(4) else monday
  "{locale.date(monday, :month_and_day)} – {locale.date(friday)}"
}

pub fn counted(drop_offs: Int, pickups: Int) -> Text {
  var counts = List<Text>()
  if drop_offs > 0 { counts.push(drop_offs.with_noun("drop-off", "drop-offs")) }
  if pickups > 0 { counts.push(pickups.with_noun("pickup", "pickups")) }
  counts.join(" and ")
}

// What each place says of a conflict in a child's answers.
pub data ConflictRemarks { on_pass: Text, before_printing: Text, on_registration: Text }

// Returns none if there's no conflict. One is the reason for a child's group unless a wish has been
// granted, since then the group is the same however it's settled.
pub fn conflict_remarks(family: Family, child: Child) -> ConflictRemarks? {
  conflict = try child.answers.conflict()
  warning = "{child.title()}’s skill answers still conflict"
  said = "said to {conflict.harder.can}, but perhaps not to {conflict.easier.can}"
  if skis_with(family, child) is none {
    ConflictRemarks {
      on_pass: "Easier group until settled",
      before_printing: "{warning}, so these sheets use the easier group. Settling them may change the drop-offs and pickups.",
      on_registration: "In the easier group until the answers are settled: {said}.",
    }
  } else {
    ConflictRemarks {
      on_pass: "Skill answers conflict",
      before_printing: "{warning}, and the registration says so.",
      on_registration: "The answers conflict: {said}.",
    }
  }
}

// Says why an adult can't do a job, as the rest of a sentence that begins with their name.
pub fn explain(obstacle: Obstacle, adult: Adult, job: Job, family: Family) -> Text {
  match obstacle {
    :not_approved => "isn’t approved for {family.child_name(job.slot.child)}"
    :not_free if job.kind == :drop_off or job.back_at is not none =>
      "isn’t free for all of {hours(job.starts_at(), job.done_at())}"
    :not_free => "isn’t free at {clock(job.time)}"
    :clash(other) => explain_clash(adult, job, other, family)
  }
}

fn explain_clash(adult: Adult, job: Job, other: Job, family: Family) -> Text {
  (mine, theirs) = closest_times(job, other)
  name = family.child_name(other.slot.child)
  errand = match other.kind {
    :drop_off => "brings {name} to"
    :pickup if theirs == other.time => "collects {name} at"
    :pickup => "brings {name} back to"
  }

  other_stop = "{errand} the {other.place.label} at {clock(theirs)}"
  if has_time_to_walk(job, other) and busy_hours(adult, job, [other]) is some((from, to)) {
    return "{other_stop}, and isn’t free {hours(from, to)} to walk between the two"
  }

  time_left = if mine == theirs { "no time" } else { "{(mine - theirs).abs()} minutes" }
  "{other_stop}, which leaves {time_left} for a walk of {walk(job.place, other.place)} minutes"
}
