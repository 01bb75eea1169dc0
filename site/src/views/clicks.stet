// The guard against double clicks, for the buttons that pour, choose a jar and take back.

// Sending, pouring and taking back each rearrange the page, so another button may appear under the
// second half of a double click.
pub fn is_deliberate(event: PointerEvent) -> Bool { event.click_count < 2 }
