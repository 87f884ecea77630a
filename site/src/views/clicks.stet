// When a button takes its own row away, the next row's button slides under the pointer. Such
// buttons ignore the second half of a double click, which was never meant for them.
pub fn is_first_click(event: PointerEvent) -> Bool { event.click_count <= 1 }
