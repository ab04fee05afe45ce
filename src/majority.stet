// The two thresholds that the rules use. They only differ when a panel is split evenly.
// Spec functions do this arithmetic for themselves, so that a slip here can't change them too.

pub inline fn is_over_half(count: Int, total: Int) -> Bool { 2 * i128(count) > total }

pub inline fn is_at_least_half(count: Int, total: Int) -> Bool { 2 * i128(count) >= total }
