// Finds a range of keys in a sorted list, by binary search.

// Returns the items whose keys are from `start` up to `end`, which is left out. The items have to
// be in order of key. The bounds are wide enough to lie past the latest time that a file can have.
pub fn between<T>(items: [T], start: i128, end: i128, key: fn(T) -> Int) -> [T] {
  later = items[items.partition_point(item => key(item) < start)..]
  later[..later.partition_point(item => key(item) < end)]
}
