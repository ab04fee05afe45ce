import random

// The textbook table, a row at a time.
fn plain_length(left: [Int], right: [Int]) -> Int {
  var row = List.filled(right.size + 1, 0)
  for a in left {
    var next: List<Int> = [0]
    for at, b in right {
      next.push(if a == b { row[at] + 1 } else { max(row[at + 1], next[at]) })
    }

    row = next
  }

  row[right.size]
}

test "the matches are in order, and there are as many as there can be" {
  (left_size, right_size) = each((0, 600), (1, 600), (600, 1), (64, 640), (700, 650), (30, 30))
  kinds = each(1, 2, 20, 2000)
  var rng = random.new(kinds)
  left = List.filled_by(left_size, _ => Int(rng.below(kinds)))
  right = List.filled_by(right_size, _ => Int(rng.below(kinds)))
  found = find(left, right)
  expect found.size == plain_length(left, right)
  for at, place in found {
    expect left[place.left] == right[place.right]
    if at > 0 {
      expect found[at - 1].left < place.left and found[at - 1].right < place.right
    }
  }
}
