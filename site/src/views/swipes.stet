// A slider's thumb jumps to a finger as soon as that lands, before anyone can tell whether it has
// come to scroll. So what a finger does to a slider only counts once it lifts.

// A tap can stray by fewer pixels than this.
const tap_reach = 16.0

// A finger that lands this soon after the page has moved has come to stop it.
const glide_time = 100ms

data Landing { finger: Int, x: F64, y: F64, stops_the_page: Bool }

fn Landing.is_drag_or_tap(self, lift: PointerEvent) -> Bool {
  is_drag = (lift.client_x - @x).abs() >= tap_reach
  is_tap = (lift.client_y - @y).abs() < tap_reach and not @stops_the_page
  lift.id == @finger and (is_drag or is_tap)
}

// Stands between a slider and the value that its owner has `kept`. The slider draws `shown`, and
// reports each move to `slide`. A move by the mouse or a key goes straight on to `on.keep`. A
// finger's is held here, and goes on only if it lifts from a drag or a tap, just after `on.lift`.
// So the owner never has anything to take back.
pub helper swipe_guard<T: Copy + Equal + Owned>(kept: T, on.keep: T, on.lift) {
  var is_touched = false
  var landing: Landing? = none
  var held: T? = none

  pub live shown = @held else kept
  pub live is_holding = @held is not none

  pub fn slide(to: T) {
    if @is_touched { @held = to } else { on.keep(to) }
  }

  // A change from elsewhere, such as another tab, shows at once.
  task follow_the_owner {
    restart on kept

    @held = none
  }

  action glide() {
    restart if running

    await sleep(glide_time)
  }

  task follow_the_page {
    loop {
      await Window.wait_for(["scroll"])
      glide()
    }
  }

  // The rest are for SwipeGuard to call.
  pub fn land(at: PointerEvent) {
    @landing = Landing {
      finger: at.id,
      x: at.client_x,
      y: at.client_y,
      stops_the_page: glide.running,
    }
  }

  pub fn lift(at: PointerEvent) {
    if @is_touched and @landing is some(landing) and landing.is_drag_or_tap(at) {
      on.lift()
      on.keep(@held.take() else return)
    }
  }

  pub fn let_go() { @held = none }

  pub fn begin_touch() { @is_touched = true }

  pub fn end_touch() { (@is_touched, @held) = (false, none) }
}

// Goes around the slider, and tells its guard what the fingers do.
pub view SwipeGuard<T: Copy + Equal + Owned>(guard: swipe_guard<T>, children: view()) {
  // The pointer is canceled as the page begins to scroll, so it never lifts. But the slider can go
  // on following the finger until the touch ends.
  <div
    style.display="contents"
    on.pointerdown={guard.land(event)}
    on.pointerup={guard.lift(event)}
    on.pointercancel={guard.let_go()}
    on.touchstart={guard.begin_touch()}
    on.touchend={guard.end_touch()}
    on.touchcancel={guard.end_touch()}
  >
    children()
  </div>
}
