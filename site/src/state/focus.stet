// Where the keyboard's focus is.

// Whether it's on an element that matches the selector.
pub fn is_on(selector: Str) -> Bool { is_found(":is({selector}):focus") }

// Whether it's on one, or on anything inside one.
pub fn is_within(selector: Str) -> Bool { is_found(":is({selector}):focus-within") }

pub fn is_in_a_field() -> Bool { is_on("input, textarea") }

fn is_found(selector: Str) -> Bool { not Window.find(selector, "").is_empty() }
