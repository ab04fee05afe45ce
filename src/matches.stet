// Finds a longest common subsequence of two long sequences, in linear memory.
//
// The diff library is only exact for small inputs. On larger ones it relies on items that occur
// once in each, and a misheard word can then throw it off by whole pages. So Hirschberg's algorithm
// halves the problem until the library is exact.
import diff

const max_exact_diff = 500

// A position in each of the two sequences.
pub data Position { left: Size, right: Size }

pub spec fn is_before(a: Position, b: Position) -> Bool { a.left < b.left and a.right < b.right }

// The matches are in order, and all come before these indexes.
pub spec fn rise_to(found: [Position], left: Int, right: Int) -> Bool {
  every at, each in found {
    each.left < left and each.right < right and (at == 0 or is_before(found[at - 1], each))
  }
}

// The diff library says this of its answer, but has no claim to that effect.
fn bad_diff() -> never { panic("a diff's matches are in range and in order") }

pub fn find(left: [Int], right: [Int]) -> List<Position> {
  claim rise_to(result, left.size, right.size)

  var found = List<Position>()
  add_matches(edit found, left, right, Position { left: 0, right: 0 })
  found
}

fn add_matches(edit found: List<Position>, left: [Int], right: [Int], start: Position) {
  proved require rise_to(found, start.left, start.right)
  proved require max(start.left + left.size, start.right + right.size) <= 1 << 56
  claim rise_to(found, start.left + left.size, start.right + right.size)

  if left.size + right.size <= max_exact_diff {
    for change in diff.items(left, right) {
      :same(l, r) = change else continue
      if l >= left.size or r >= right.size { bad_diff() }
      next = Position { left: start.left + l, right: start.right + r }
      if found.last() is some(last) and (next.left <= last.left or next.right <= last.right) {
        bad_diff()
      }

      found.push(next)
    }
  } else if left.size == 1 {
    if right.find(left[0]) is some(r) { found.push(Position { ..start, right: start.right + r }) }
  } else if left.size > 1 {
    l = left.size / 2
    r = best_split(left[..l], left[l..], right)
    add_matches(edit found, left[..l], right[..r], start)
    add_matches(edit found, left[l..], right[r..], Position {
      left: start.left + l,
      right: start.right + r,
    })
  }
}

// Returns how much of `right` should go with `front`, leaving the rest for `back`.
fn best_split(front: [Int], back: [Int], right: [Int]) -> Size {
  before = common_lengths(front, right)
  after = common_lengths(back.reversed(), right.reversed())
  var best = 0
  for at in 1..=right.size {
    if before[at] + after[right.size - at] > before[best] + after[right.size - best] { best = at }
  }

  best
}

// Returns the length of the longest common subsequence of `left` and each prefix of `right`. This
// is the bit-parallel algorithm of Crochemore and others, where a zero bit marks a step up.
fn common_lengths(left: [Int], right: [Int]) -> List<Int> {
  claim result.size == right.size + 1 and every length in result { 0 <= length <= right.size }

  var places = Map<Int, List<Size>>()
  for at, id in right {
    invariant every _, found in places {
      every place in found { place < right.size }
    }

    places.get_or_insert(id, []).push(at)
  }

  var bits = List.filled(right.size.ceil_div(64), ~u64(0)), mask = List.filled(bits.size, u64(0))
  for id in left {
    matching = places.get(id) else continue
    for at in matching { mask[at / 64] |= u64(1) << (at % 64) }
    var carry: u64 = 0
    for i, edit word in bits {
      partial = word +% (word & mask[i])
      sum = partial +% carry
      carry = u64(Int(partial < word) | Int(sum < partial))
      word = sum | (word & ~mask[i])
      mask[i] = 0
    }
  }

  var lengths: List<Int> = [0]
  for at in 0..right.size {
    invariant every length in lengths { 0 <= length <= at }

    lengths.push(lengths[at] + 1 - Int((bits[at / 64] >> (at % 64)) & 1))
  }

  lengths
}
