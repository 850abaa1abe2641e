// Whether a click is the second half of a double click, which nobody has aimed. The first half may
// have changed a list or opened a dialog, so it can land on someone else's row, or on an answer.
pub fn is_repeat(click: PointerEvent) -> Bool { click.click_count > 1 }
