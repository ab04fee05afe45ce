// Divides a long alignment into pieces, since the exact search takes time and memory in proportion
// to the product of the two lengths. This only matters when listeners share few time marks.
import ./matches { Position }

// Two sequences of a few hundred items are searched whole.
const max_uncut_pairs = 1 << 16

// The most pairs in a piece, even if there's no good place to cut it.
const max_piece_pairs = 1 << 22

// A cut needs this many matching items on each side of it, in a run with twice as many words.
const margin = 2

spec fn reaches(end: Position, start: Position) -> Bool {
  start.left <= end.left and start.right <= end.right
}

spec fn are_in_order(ends: [Position]) -> Bool {
  every j, end in ends {
    every i in 0..j { reaches(end, ends[i]) }
  }
}

// Returns the end of each piece, in order. The last is the end of both sequences. An item below
// zero is a time or a sound, which listeners may put on either side of a word.
pub fn piece_ends(left: [Int], right: [Int]) -> List<Position> {
  claim are_in_order(result)
  claim result.last() is some(end) and end.left == left.size and end.right == right.size

  var ends = List<Position>()
  if i128(left.size) * right.size > max_uncut_pairs {
    var run = 0, expected = Position { left: 0, right: 0 }
    all_found = matches.find(left, right)
    for at, found in all_found {
      invariant at == all_found.size or reaches(all_found[at], expected)
      invariant are_in_order(ends) and every end in ends {
        end.left + margin <= expected.left and end.right + margin <= expected.right
      }

      if found != expected { run = 0 }
      expected = Position { left: found.left + 1, right: found.right + 1 }
      if left[found.left] < 0 { continue }
      run += 1
      if run % (2 * margin) == 0 {
        add_piece(edit ends, Position {
          left: expected.left - margin,
          right: expected.right - margin,
        })
      }
    }
  }

  add_piece(edit ends, Position { left: left.size, right: right.size })
  ends
}

// A piece that's still too large has next to nothing in common, so it's divided evenly.
fn add_piece(edit ends: List<Position>, end: Position) {
  proved require are_in_order(ends) and every each in ends { reaches(end, each) }
  claim are_in_order(ends)
  claim ends.last() == end

  start = ends.last() else Position { left: 0, right: 0 }
  if i128(end.left - start.left) * (end.right - start.right) <= max_piece_pairs {
    ends.push(end)
    return
  }

  add_piece(edit ends, Position {
    left: (start.left + end.left) / 2,
    right: (start.right + end.right) / 2,
  })

  add_piece(edit ends, end)
}
