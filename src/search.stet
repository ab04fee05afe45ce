// Searches for the best way to fit one listener's row of items among the columns of the others.
import ./alignment { Cell }
import ./cuts
import ./likeness { Features }
import ./matches { Position }
import ./ranks { Ranks }
import ./sums { plus }

part proofs/search

// An item, with all that the search needs to know of it.
pub data Token { cell: Cell, features: Features, is_unclear: Bool }

// A path goes through the columns and the row together. Each step puts the row's next token in the
// next column, passes that column by, or gives the token a new column.
pub type Step = pair | skip_column | add_column

// Listeners seldom put a sound at quite the same word. So any other score counts this many times
// over, and sounds only choose among the best ways to line up the rest.
const above_sounds = 1 << 20

// Ranked items go where their ranks say, and only the pieces between them are searched.
pub fn path(columns: [List<Token>], row: [Token], fixed: Ranks) -> List<Step> {
  proved require every column in columns { is_tidy(column) }
  claim is_path(result, columns, row)

  if fixed.is_empty() { return steps_in_pieces(columns, row) }
  left = columns.map(column => rank_of(column, fixed))
  right = row.map(token => copy fixed.get(token.cell))
  var steps = List<Step>(), start = Position { left: 0, right: 0 }
  ends = ranks.piece_ends(left, right)
  for at, end in ends {
    invariant at == 0 or start == ends[at - 1]

    is_fixed_pair = end.left == start.left + 1
      and end.right == start.right + 1
      and right[start.right] is some(rank)
      and left[start.left] == rank
      and columns[start.left][0].features.kind == row[start.right].features.kind
    piece: List<Step> = if is_fixed_pair {
      [:pair]
    } else {
      steps_in_pieces(columns[start.left..end.left], row[start.right..end.right])
    }

    proof paths_join(steps, piece, columns[..end.left], row[..end.right], start.left, start.right)
    steps.append(piece)
    start = end
  }

  steps
}

fn rank_of(column: [Token], fixed: Ranks) -> ranks.Rank? {
  for token in column {
    if fixed.get(token.cell) is some(rank) and not rank.is_loose { return rank }
  }

  none
}

// The exact search is too slow for long sequences, so those are cut up first.
fn steps_in_pieces(columns: [List<Token>], row: [Token]) -> List<Step> {
  proved require every column in columns { is_tidy(column) }
  claim is_path(result, columns, row)

  column_ids = columns.map(column => column[0].features.id())
  var steps = List<Step>(), start = Position { left: 0, right: 0 }
  ends = cuts.piece_ends(column_ids, row.map(token => token.features.id()))
  for at, end in ends {
    invariant at == 0 or start == ends[at - 1]

    piece = best_steps(columns[start.left..end.left], row[start.right..end.right])
    proof paths_join(steps, piece, columns[..end.left], row[..end.right], start.left, start.right)
    steps.append(piece)
    start = end
  }

  steps
}

// Finds the steps with the highest total score, by the Needleman-Wunsch algorithm.
fn best_steps(columns: [List<Token>], row: [Token]) -> List<Step> {
  proved require every column in columns { is_tidy(column) }
  claim is_path(result, columns, row)

  table = last_steps(columns, row)
  var steps = List<Step>(), c = columns.size, t = row.size
  while c > 0 or t > 0 {
    invariant is_path(steps.reversed(), columns[c..], row[t..])

    step = table[c * (row.size + 1) + t]
    steps.push(step)
    if step is not :add_column { c -= 1 }
    if step is not :skip_column { t -= 1 }
  }

  steps.reversed()
}

// Returns the last step of the best path through each number of columns, and each number of tokens.
fn last_steps(columns: [List<Token>], row: [Token]) -> List<Step> {
  proved require every column in columns { is_tidy(column) }
  claim result.size == (columns.size + 1) * (row.size + 1)
  claim is_table(result, columns, row)

  // Words that one side lacks most likely fell where that side couldn't make anything out, so
  // speech that's left alone scores a little beside an unclear mark.
  skip_bonus = beside(row.map(token => unclear_bonus([token])))
  add_bonus = beside(columns.map(column => unclear_bonus(column)))

  // scores[t] is the best total for the columns so far and the first t tokens.
  width = row.size + 1
  var scores: List<Int> = [0], table = List.filled(width, Step.add_column)
  for t, token in row { scores.push(plus(scores[t], if_speech(token, add_bonus[0]))) }
  for c, column in columns {
    var diagonal = 0
    for t in 0..width {
      invariant table.size == (c + 1) * width + t and is_table(table, columns, row)

      var best = plus(scores[t], if_speech(column[0], sums.times(skip_bonus[t], column.size)))
      var step = Step.skip_column
      if t > 0 {
        added = plus(scores[t - 1], if_speech(row[t - 1], add_bonus[c + 1]))
        if added > best { (best, step) = (added, :add_column) }
        if pair_score(column, row[t - 1]) is some(score) and plus(diagonal, score) >= best {
          (best, step) = (plus(diagonal, score), :pair)
        }
      }

      diagonal = replace(edit scores[t], best)
      proof index_splits(c + 1, t, width)
      table.push(step)
    }
  }

  table
}

fn pair_score(column: [Token], token: Token) -> Int? {
  proved require is_tidy(column)
  claim (result is not none) == can_pair(column, token)

  if column[0].features.kind != token.features.kind { return none }
  total = column.sum(other => likeness.score(other.features, token.features))
  if token.features.kind is :sound { total } else { sums.times(total, above_sounds) }
}

// Returns none for a sound, which unclear speech reaches past.
fn unclear_bonus(column: [Token]) -> Int? {
  if column.any(token => token.features.kind is :sound) { return none }
  sums.times(column.count(token => token.is_unclear), above_sounds)
}

// Returns the larger bonus beside each place: the one before each item, and the one after the last.
// A bonus fades by the least amount at each sound, so that words stay on its own side if they can.
fn beside(bonuses: [Int?]) -> List<Int> {
  claim result.size == bonuses.size + 1

  var larger = List.filled(bonuses.size + 1, 0), after = 0
  for at, bonus in bonuses { larger[at + 1] = bonus else (max(larger[at], 1) - 1) }
  for at, bonus in reverse bonuses {
    after = bonus else (max(after, 1) - 1)
    larger[at] = max(larger[at], after)
  }

  larger
}

fn if_speech(token: Token, bonus: Int) -> Int {
  if token.features.kind is :speech { bonus } else { 0 }
}
