import ./builders { adult }
import ./family { ChildId, Slot }
import ./resort { Place }

fn pickup(child: Int, place: Place, time: Int) -> Job {
  Job {
    kind: :pickup,
    slot: Slot { child: ChildId(child), day: :monday, part: :morning },
    place,
    time,
    back_at: none,
  }
}

test "approval for one child isn't approval for another" {
  var rota = Rota()
  expect rota.obstacle(adult(10, [1]), pickup(2, :garden, 705)) == :not_approved
  expect not rota.assign(adult(10, [1]), pickup(2, :garden, 705))
}

test "an adult who has to leave as the lesson ends can't collect" {
  var ana = adult(10, [1])
  ana.free[0].to = 705
  expect Rota().obstacle(ana, pickup(1, :garden, 705)) == :not_free
  ana.free[0].to = 720
  expect Rota().obstacle(ana, pickup(1, :garden, 705)) is none
}

test "lunch takes an adult who is free for all of it" {
  var ana = adult(10, [1])
  lunch = Job { ..pickup(1, :garden, 705), back_at: 795 }
  ana.free[0].to = 780
  expect Rota().obstacle(ana, lunch) == :not_free
  ana.free[0].to = 795
  expect Rota().obstacle(ana, lunch) is none
}

test "an 18 minute walk doesn't fit in 15, in either order, but another adult can go" {
  (garden, larch) = (pickup(1, :garden, 705), pickup(2, :larch, 720))
  for (first, second) in [(garden, larch), (larch, garden)] {
    var rota = Rota()
    expect rota.assign(adult(10, [1, 2]), first)
    expect rota.obstacle(adult(10, [1, 2]), second) == :clash(first)
    expect not rota.assign(adult(11, [1, 2]), first)
    expect rota.assign(adult(11, [1, 2]), second)
  }
}
