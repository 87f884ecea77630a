// The walks that an adult would have between two jobs.
import ./calendar { Minute }
import ./jobs { Job }
import ./resort { walk }

// Whether one adult has time to walk between these two, counting any returns.
pub fn has_time_to_walk(job: Job, other: Job) -> Bool {
  spec minutes = walk(job.place, other.place)
  claim result
    == ((job.time - other.time).abs() >= minutes
      and (if job.back_at is some(back) { (back - other.time).abs() >= minutes })
      and (if other.back_at is some(back) { (back - job.time).abs() >= minutes })
      and (if job.back_at is some(a) and other.back_at is some(b) { (a - b).abs() >= minutes }))

  job.stop_times().all(
    mine => other.stop_times().all(theirs => (mine - theirs).abs() >= walk(job.place, other.place))
  )
}

// After a longer gap than this, there's no telling where the adult will be coming from.
pub const longest_errand_gap = 45

// Returns the start and end of each gap in which an adult who had both jobs would be going
// straight from a stop of one to a stop of the other.
pub fn walking_gaps(job: Job, other: Job) -> List<(Minute, Minute)> {
  if job.place == other.place { return [] }

  job.stop_times()
    .flat_map(mine => other.stop_times()
      .map(theirs => if mine < theirs { (mine, theirs) } else { (theirs, mine) }))
    .filter(((from, to)) => to - from <= longest_errand_gap)
}

// Returns the time of a stop of each job, for the two that are nearest to each other.
pub fn closest_times(job: Job, other: Job) -> (Minute, Minute) {
  pairs = job.stop_times().flat_map(mine => other.stop_times().map(theirs => (mine, theirs)))
  pairs.min_by(((mine, theirs)) => (mine - theirs).abs()) else panic("every job has a stop")
}
