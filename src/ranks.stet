// Ranks fix where items go in an alignment, whatever their likeness. Items of one rank share a
// column, and lower ranks come first. An item with no rank is free to go anywhere.
import ./align { Cell }
import ./cuts { are_in_order }
import ./matches { Position }

pub type Rank = (Int, Int)

pub type Ranks = Map<Cell, Rank>

// Divides an alignment so that each ranked item on the right is a piece of its own, along with the
// one of that rank on the left, if there is one. The last piece ends where both sequences do.
pub fn piece_ends(left: [Rank?], right: [Rank?]) -> List<Position> {
  claim are_in_order(result)
  claim result.last() is some(end) and end.left == left.size and end.right == right.size

  var ends = List<Position>(), next = 0
  for at, each in right {
    invariant 0 <= next <= left.size and are_in_order(ends)
    invariant every end in ends { end.left <= next and end.right <= at }

    rank = each else continue
    next += left[next..].find_where(other => other is some(own) and own >= rank)
      else (left.size - next)
    start = Position { left: next, right: at }
    if ends.last() != start { ends.push(start) }
    if next < left.size and left[next] == rank { next += 1 }
    ends.push(Position { left: next, right: at + 1 })
  }

  ends.push(Position { left: left.size, right: right.size })
  ends
}
