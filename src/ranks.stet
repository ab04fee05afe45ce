// Ranks fix where items go in an alignment, whatever their likeness. Items of one rank share a
// column, and lower ranks come first. An item with no rank is free to go anywhere.
import ./alignment { Cell }
import ./cuts { are_in_order }
import ./matches { Position }

// `turn` numbers the panel's timed turns in order, and `item` the items of that turn. An item with
// a loose rank can go anywhere between the lower and higher ones that aren't loose.
pub data Rank { turn: Int, item: Int = 0, is_loose: Bool = false }

pub Rank is Ordered

pub type Ranks = Map<Cell, Rank>

// Divides an alignment so that two items of one rank make a piece of their own. A rank that only
// the right has is in a piece with the free items that lie between lower and higher ones on the
// left. The last piece ends where both sequences do.
pub fn piece_ends(left: [Rank?], right: [Rank?]) -> List<Position> {
  claim are_in_order(result)
  claim result.last() is some(end) and end.left == left.size and end.right == right.size

  // Only free items lie from `low` up to `high`.
  var ends = List<Position>(), low = 0, high = 0
  for at, each in right {
    invariant 0 <= low <= high <= left.size and are_in_order(ends)
    invariant every end in ends { end.left <= high and end.right <= at }

    rank = each else continue
    while high < left.size and not (left[high] is some(own) and own >= rank) {
      if left[high] is not none { low = high + 1 }
      high += 1
    }

    is_paired = high < left.size and left[high] == rank
    start = Position { left: if is_paired { high } else { low }, right: at }
    if ends.last() is some(last) and last.left > start.left {
      _ = ends.pop()  // The item before is among the same free ones, and so shares its piece.
    } else if ends.last() != start {
      ends.push(start)
    }

    if is_paired { (low, high) = (high + 1, high + 1) }
    ends.push(Position { left: high, right: at + 1 })
  }

  ends.push(Position { left: left.size, right: right.size })
  ends
}
