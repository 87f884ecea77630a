// Looks for the way of sharing out a day's jobs that leaves the fewest pickups open, and then the
// fewest drop-offs. It only proposes, and the rota has the last word, so a mistake here can't send
// the wrong adult.
import ./family { Adult }
import ./jobs { Job, Round }
import ./rota { Duty, Rota, is_free_to_walk }
import ./walks { has_time_to_walk }

// A set of jobs, with a bit for each position in their list.
type Picks = u32

fn only(position: Int) -> Picks { u32(1) << position }

// Proposes duties for the jobs that the rota doesn't cover yet.
pub fn propose(rota: Rota, adults: [Adult], jobs: [Job]) -> List<Duty> {
  claim every duty in result { jobs.has(duty.job) }

  // Leaving out those that nobody could make lets the search stop as soon as it has covered the
  // rest.
  open =
    jobs.filter(job => not rota.covers(job) and adults.any(it => rota.obstacle(it, job) is none))

  // The rounds can't clash, so they're searched separately. That leaves at most two jobs for each
  // child in a search.
  Round.all.flat_map(round => share_out(rota, adults, open.filter(job => job.round() == round)))
}

fn share_out(rota: Rota, adults: [Adult], jobs: [Job]) -> List<Duty> {
  claim every duty in result { jobs.has(duty.job) }

  // For each set that the adults so far can cover between them, this has the share of each adult.
  var ways = Map<Picks, List<Picks>>()
  ways[0] = []
  for adult in adults {
    if ways.has(only(jobs.size) - 1) { break }
    ways = with_another_adult(ways, fullest_shares(rota, adult, jobs))
  }

  var pickups: Picks = 0
  for position, job in jobs {
    if job.kind == :pickup { pickups |= only(position) }
  }

  // The sort is stable, so of the sets with the most pickups, the largest stays first.
  best = fullest(ways.keys()).sorted_by(covered => -(covered & pickups).count_ones())[0]
  var duties = List<Duty>()
  for at, share in ways[best] {
    for position, job in jobs {
      if (share & only(position)) != 0 { duties.push(Duty { adult: adults[at], job }) }
    }
  }

  duties
}

// The largest sets are extended first, so an adult is only asked for what those before can't do.
// The order also settles ties, so a change to it would change the plans of saved forms.
fn with_another_adult(ways: Map<Picks, List<Picks>>, shares: [Picks]) -> Map<Picks, List<Picks>> {
  var extended = Map<Picks, List<Picks>>()
  for covered in fullest(ways.keys()) {
    for share in shares.map(it => it & ~covered).sorted() {
      if not extended.has(covered | share) { extended[covered | share] = ways[covered] + [share] }
    }
  }

  extended
}

// Returns the sets that aren't part of another, from the largest. The rest can't lead to the best
// plan, since they leave open, or to a later adult, a job that an earlier one could have had.
fn fullest(sets: [Picks]) -> List<Picks> {
  var kept = List<Picks>()
  for picks in sets.sorted_by(it => -it.count_ones()) {
    if not kept.any(it => (picks & ~it) == 0) { kept.push(picks) }
  }

  kept
}

// Returns the fullest sets of jobs that this adult could do, on top of those that they already
// have.
fn fullest_shares(rota: Rota, adult: Adult, jobs: [Job]) -> List<Picks> {
  var shares: List<Picks> = [0]
  for position, job in jobs {
    if rota.obstacle(adult, job) is not none { continue }

    // The shares so far hold only earlier jobs.
    var clashing: Picks = 0
    for at, other in jobs[..position] {
      if not (has_time_to_walk(job, other) and is_free_to_walk(adult, job, other)) {
        clashing |= only(at)
      }
    }

    shares = fullest(shares + shares.map(share => (share & ~clashing) | only(position)))
  }

  shares
}
