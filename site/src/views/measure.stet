// How much of a width something takes up, as a style gives it.
pub fn percent(part: Int, whole: Int) -> F64 { F64(part) * 100.0 / F64(whole) }
