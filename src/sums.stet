// Arithmetic on scores and weights, whose totals only have the input's size for a limit.

// A total can only outgrow 64 bits if there are billions of words.
pub fn too_large() -> never { panic("the transcripts are too large to add up") }

pub inline fn plus(a: Int, b: Int) -> Int { a.checked_add(b) else too_large() }

pub inline fn times(a: Int, b: Int) -> Int { a.checked_mul(b) else too_large() }
