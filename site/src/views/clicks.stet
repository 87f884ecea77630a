// The first half of a double click can put something else under the pointer: the next row's button,
// the next step's slider, or a button that now does the opposite. Such controls ignore the second
// half, which was never meant for them.
pub fn is_first_click(event: PointerEvent) -> Bool { event.click_count <= 1 }
