// How soon a press has to follow another to be the second half of a double press.

const double_press_ms = 500.0

// The times are events' time stamps.
pub fn is_too_soon(first: F64, second: F64) -> Bool { (second - first).round() < double_press_ms }
