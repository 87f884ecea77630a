import ./calendar { day_ends, day_starts }
import ./drop_offs { drop_offs_for }
import ./family { DropOff, Part }
import ./groups { Group }
import ./pickups { pickups_for }

test "the free times that can be entered reach every job" (
  group: Group,
  parts: List<Part>,
  drop_off: DropOff,
) {
  for job in drop_offs_for(group, parts, drop_off) + pickups_for(group, parts) {
    expect day_starts <= job.starts_at() < job.done_at() <= day_ends
  }
}
