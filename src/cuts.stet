// Divides a long alignment into pieces, since the exact search takes time and memory in proportion
// to the product of the two lengths. This only matters when listeners share few time marks.
import ./matches { Position }

// Two sequences of a few hundred items are searched whole.
const max_uncut_pairs = 1 << 16

// The most pairs in a piece, even if there's no good place to cut it. The exception is a piece with
// few items of one sequence, which lies around a passage that only the other has.
const max_piece_pairs = 1 << 22
const few_items = 512

// A cut needs this many matching items on each side of it, in a run with twice as many words.
const margin = 2

// Where one side lacks a passage, the matches beside it may be with another copy of a stock phrase,
// and only the exact search can tell. So cuts stay this many matches away.
const clearance = 64

// Once a piece has this many items of each sequence, it's cut even without that clearance.
const long_piece = 256

spec fn reaches(end: Position, start: Position) -> Bool {
  start.left <= end.left and start.right <= end.right
}

pub spec fn are_in_order(ends: [Position]) -> Bool {
  every j, end in ends {
    every i in 0..j { reaches(end, ends[i]) }
  }
}

// Returns the end of each piece, in order. The last is the end of both sequences. An item below
// zero is a time or a sound, which listeners may put on either side of a word.
pub fn piece_ends(left: [Int], right: [Int]) -> List<Position> {
  claim are_in_order(result)
  claim result.last() is some(end) and end.left == left.size and end.right == right.size

  var ends = List<Position>()
  if i128(left.size) * right.size > max_uncut_pairs {
    var run = 0, expected = Position { left: 0, right: 0 }
    all_found = matches.find(left, right)
    for at, found in all_found {
      invariant at == all_found.size or reaches(all_found[at], expected)
      invariant are_in_order(ends) and every end in ends {
        end.left + margin <= expected.left and end.right + margin <= expected.right
      }

      if found != expected { run = 0 }
      expected = Position { left: found.left + 1, right: found.right + 1 }
      if left[found.left] < 0 { continue }
      run += 1
      if run % (2 * margin) != 0 { continue }
      start = ends.last() else Position { left: 0, right: 0 }
      is_long = min(found.left - start.left, found.right - start.right) >= long_piece
      if is_long or is_in_step(all_found, at) {
        add_piece(edit ends, Position {
          left: expected.left - margin,
          right: expected.right - margin,
        })
      }
    }
  }

  add_piece(edit ends, Position { left: left.size, right: right.size })
  ends
}

// Returns whether neither side skips a passage near this match. Either may, past the first or last.
fn is_in_step(all_found: [Position], at: Size) -> Bool {
  if at < clearance or at + clearance >= all_found.size { return false }
  for next in at - clearance + 1..=at + clearance {
    (a, b) = (all_found[next - 1], all_found[next])
    if ((b.left - a.left) - (b.right - a.right)).abs() >= 2 * margin { return false }
  }

  true
}

// A piece that's still too large has next to nothing in common, so it's divided evenly.
fn add_piece(edit ends: List<Position>, end: Position) {
  proved require are_in_order(ends) and every each in ends { reaches(end, each) }
  claim are_in_order(ends)
  claim ends.last() == end

  start = ends.last() else Position { left: 0, right: 0 }
  (left, right) = (end.left - start.left, end.right - start.right)
  if i128(left) * right <= max_piece_pairs or min(left, right) <= few_items {
    ends.push(end)
    return
  }

  add_piece(edit ends, Position {
    left: (start.left + end.left) / 2,
    right: (start.right + end.right) / 2,
  })

  add_piece(edit ends, end)
}
