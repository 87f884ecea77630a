// A job is a drop-off or a pickup. This says where and when it needs an adult.
import ./calendar { Minute }
import ./family { JobKind, Slot }
import ./resort { Place }
import ./sessions { Session }

// What an adult has to do before a child's first session, or at the end of a session. If the child
// has another lesson after a pickup, the adult keeps them over lunch and has them at the same
// meeting point again by `back_at`.
pub data Job { kind: JobKind, slot: Slot, place: Place, time: Minute, back_at: Minute? }
  where kind == :pickup or back_at is none

// A job is still the same one when its time changes, as when a child is made early.
pub fn Job.id(self) -> (Slot, JobKind) { (@slot, @kind) }

// The claims about handovers all rest on this, so it has one of its own.
pub fn Job.ends(self, session: Session) -> Bool {
  claim result
    == (@kind == :pickup and (@slot, @place, @time) == (session.slot, session.place, session.end))

  @kind == :pickup and @slot == session.slot and @place == session.place and @time == session.end
}

// A day's jobs come in three rounds, which are so far apart that no walk joins one to the next.
pub type Round = opening | midday | closing

pub fn Job.round(self) -> Round {
  match (@kind, @slot.part) {
    (:drop_off, :morning) => :opening
    (:pickup, :afternoon) => :closing
    else => :midday
  }
}

// Bringing or collecting a child takes a few minutes, so it's no use being free only from when the
// lesson starts, or until it ends.
pub const handover_minutes = 15

// The adult has to be free from then until `done_at`.
pub fn Job.starts_at(self) -> Minute {
  claim result == if @kind == :drop_off { max(@time - 15, 0) } else { @time }

  if @kind == :drop_off { max(@time - handover_minutes, 0) } else { @time }
}

pub fn Job.done_at(self) -> Minute {
  claim if @kind == :drop_off { result == @time }
  claim if @kind == :pickup {
    if @back_at is some(back) { result == back } else { result == min(@time + 15, 1440) }
  }

  if @kind == :drop_off { return @time }
  @back_at else min(@time + handover_minutes, 1440)
}

// The times at which the adult has to be at the meeting point.
pub fn Job.stop_times(self) -> List<Minute> {
  if @back_at is some(back) { [@time, back] } else { [@time] }
}
