// Lines up the listeners' items in columns, each of which stands for one moment of the recording.
import ./cuts
import ./likeness { Features, Vocabulary }
import ./matches { Position }
import ./transcript { Item, Time, Transcript }

// The item at `index` in the transcript of `listener`.
pub data Cell { listener: Size, index: Size }

pub fn Cell.item(self, transcripts: [Transcript]) -> read Item { transcripts[@listener][@index] }

// A column has at most one cell for each listener, and its items are all of one kind.
pub type Column = List<Cell>

type Token { cell: Cell, features: Features, is_unclear: Bool }

type Step = pair | skip_column | add_column

// Every item is in exactly one column, and each listener's items stay in their order. Two cells in
// `apart` aren't matched if they give one word to different speakers.
pub fn columns(transcripts: [Transcript], apart: Set<Cell> = Set()) -> List<Column> {
  var columns = List<Column>(), starts = List.filled(transcripts.size, 0)
  for time in shared_times(transcripts) {
    ends = List.filled_by(transcripts.size, listener => {
      ahead = transcripts[listener][starts[listener]..].find_where(item => item == :time(time))
      starts[listener] + (ahead else panic("every listener has each shared time, in order"))
    })

    columns.append(align_stretch(transcripts, starts, ends, apart))
    columns.push(List.filled_by(ends.size, listener => Cell { listener, index: ends[listener] }))
    starts = ends.map(end => end + 1)
  }

  columns.append(align_stretch(transcripts, starts, transcripts.map(items => items.size), apart))
  columns
}

fn shared_times(transcripts: [Transcript]) -> List<Time> {
  var counts = Map<Time, Int>()
  for items in transcripts {
    for item in items {
      if item is :time(time) { counts.increment(time) }
    }
  }

  counts.keys().filter(time => counts.get(time) == transcripts.size)
}

// Each listener's items from `starts[listener]` up to `ends[listener]` make one row.
fn align_stretch(
  transcripts: [Transcript],
  starts: [Int],
  ends: [Int],
  apart: Set<Cell>,
) -> List<Column> {
  var vocabulary = Vocabulary(), rows = List<List<Token>>()
  for listener, items in transcripts {
    var row = List<Token>()
    for index in starts[listener]..ends[listener] {
      cell = Cell { listener, index }
      features = vocabulary.features(items[index], apart.has(cell))
      row.push(Token { cell, features, is_unclear: items[index].is_unclear() })
    }

    if not row.is_empty() { rows.push(row) }
  }

  // The clearest and fullest rows go first, since they give the others the most to hold on to.
  rows.sort_by(row => (row.count(token => token.is_unclear), -row.size))

  // The early rows were placed without seeing the later ones, so each is then placed again.
  var columns = List<List<Token>>()
  for _ in 0..2 {
    for row in rows {
      listener = row[0].cell.listener
      for edit column in columns { column.retain(token => token.cell.listener != listener) }
      columns.retain(column => not column.is_empty())
      columns = add_row(columns, row)
    }
  }

  columns.map(column => column.map(token => token.cell))
}

fn add_row(take columns: List<List<Token>>, row: [Token]) -> List<List<Token>> {
  var result = List<List<Token>>(), next_column = 0, next_token = 0
  for step in steps_in_pieces(columns, row) {
    var column = List<Token>()
    if step is not :add_column {
      column = replace(edit columns[next_column], [])
      next_column += 1
    }

    if step is not :skip_column {
      column.push(row[next_token])
      next_token += 1
    }

    result.push(column)
  }

  result
}

fn steps_in_pieces(columns: [List<Token>], row: [Token]) -> List<Step> {
  column_ids = columns.map(column => column[0].features.id())
  var steps = List<Step>(), start = Position { left: 0, right: 0 }
  for end in cuts.piece_ends(column_ids, row.map(token => token.features.id())) {
    steps.append(best_steps(columns[start.left..end.left], row[start.right..end.right]))
    start = end
  }

  steps
}

// Finds the steps with the highest total score, by the Needleman-Wunsch algorithm.
fn best_steps(columns: [List<Token>], row: [Token]) -> List<Step> {
  // Words that one side lacks most likely fell where that side couldn't make anything out, so
  // speech that's left alone scores a little beside an unclear mark.
  skip_bonus = beside(row.map(token => Int(token.is_unclear)))
  add_bonus = beside(columns.map(column => column.count(token => token.is_unclear)))

  // scores[t] is the best total for the columns so far and the first t tokens.
  width = row.size + 1
  var scores: List<Int> = [0], last_steps = List.filled(width, Step.add_column)
  for t, token in row { scores.push(scores[t] + if_speech(token, add_bonus[0])) }
  for c, column in columns {
    var diagonal = 0
    for t in 0..width {
      var best = scores[t] + if_speech(column[0], skip_bonus[t] * column.size)
      var step = Step.skip_column
      if t > 0 {
        added = scores[t - 1] + if_speech(row[t - 1], add_bonus[c + 1])
        if added > best { (best, step) = (added, :add_column) }
        if pair_score(column, row[t - 1]) is some(score) and diagonal + score >= best {
          (best, step) = (diagonal + score, :pair)
        }
      }

      diagonal = replace(edit scores[t], best)
      last_steps.push(step)
    }
  }

  var steps = List<Step>(), at = last_steps.size - 1
  while at > 0 {
    steps.push(last_steps[at])
    at -= match last_steps[at] {
      :pair => width + 1
      :skip_column => width
      :add_column => 1
    }
  }

  steps.reversed()
}

fn pair_score(column: [Token], token: Token) -> Int? {
  if column[0].features.kind != token.features.kind { return none }
  column.sum(other => likeness.score(other.features, token.features))
}

// Returns the larger neighbor of each place: the one before each count, and the one after the last.
fn beside(counts: [Int]) -> List<Int> {
  List.filled_by(counts.size + 1, at => max(counts.get(at - 1) else 0, counts.get(at) else 0))
}

fn if_speech(token: Token, bonus: Int) -> Int {
  if token.features.kind is :speech { bonus } else { 0 }
}
