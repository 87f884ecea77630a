// A slider's thumb jumps to a finger as soon as that lands, before anyone can tell whether it has
// come to scroll. So what a finger does to a slider only counts once it lifts.

// A tap can stray by fewer pixels than this.
const tap_reach = 16.0

// A finger that lands this soon after the page has moved has come to stop it.
const glide_time = 100ms

data Landing { finger: Int, x: F64, y: F64, stops_the_page: Bool }

fn Landing.is_drag_or_tap(self, lift: PointerEvent) -> Bool {
  is_drag = (lift.client_x - @x).abs() >= tap_reach
  is_tap = (lift.client_y - @y).abs() < tap_reach and not @stops_the_page
  lift.id == @finger and (is_drag or is_tap)
}

// Goes around a slider. `on.keep` says to keep what the finger did, and `on.revert` to take back
// whatever hasn't been kept.
pub view SwipeGuard(edit is_touched: Bool, children: view(), on.keep, on.revert) {
  var landing: Landing? = none

  action glide() {
    restart if running

    await sleep(glide_time)
  }

  task follow_the_page {
    loop {
      await Window.wait_for(["scroll"])
      glide()
    }
  }

  fn land(at: PointerEvent) {
    @landing = Landing {
      finger: at.id,
      x: at.client_x,
      y: at.client_y,
      stops_the_page: glide.running,
    }
  }

  fn lift(at: PointerEvent) {
    if @is_touched and @landing is some(landing) and landing.is_drag_or_tap(at) { on.keep() }
  }

  fn end_touch() {
    @is_touched = false
    on.revert()
  }

  // The pointer is canceled as the page begins to scroll, so it never lifts. But the slider can go
  // on following the finger until the touch ends.
  <div
    style.display="contents"
    on.pointerdown={land(event)}
    on.pointerup={lift(event)}
    on.pointercancel={on.revert()}
    on.touchstart={@is_touched = true}
    on.touchend={end_touch()}
    on.touchcancel={end_touch()}
  >
    children()
  </div>
}
