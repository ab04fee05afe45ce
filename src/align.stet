// Lines up the listeners' items in columns, each of which stands for one moment of the recording.
import ./likeness { Features, Vocabulary }
import ./transcript { Time, Transcript, is_unclear_at }

// The item at `index` in the transcript of `listener`.
pub data Cell { listener: Size, index: Size }

// A column has at most one cell for each listener, and its items are all of one kind.
pub type Column = List<Cell>

type Token { cell: Cell, features: Features }

// One listener's items between two shared time marks. `is_unclear` says, for the place before each
// token and the one after the last, whether the listener couldn't make out what was said there.
type Row { listener: Size, tokens: List<Token>, is_unclear: List<Bool> }

type Step = pair | skip_column | add_column

// Every item is in exactly one column, and each listener's items stay in their order.
pub fn columns(transcripts: [Transcript]) -> List<Column> {
  var columns = List<Column>(), starts = List.filled(transcripts.size, 0)
  for time in shared_times(transcripts) {
    ends = List.filled_by(transcripts.size, listener => {
      ahead = transcripts[listener][starts[listener]..].find_where(item => item == :time(time))
      starts[listener] + (ahead else panic("every listener has each shared time, in order"))
    })

    columns.append(align_stretch(transcripts, starts, ends))
    columns.push(List.filled_by(ends.size, listener => Cell { listener, index: ends[listener] }))
    starts = ends.map(end => end + 1)
  }

  columns.append(align_stretch(transcripts, starts, transcripts.map(items => items.size)))
  columns
}

fn shared_times(transcripts: [Transcript]) -> List<Time> {
  var counts = Map<Time, Int>()
  for items in transcripts {
    for item in items {
      if item is :time(time) { counts.increment(time) }
    }
  }

  counts.keys().filter(time => counts.get(time) == transcripts.size)
}

fn align_stretch(transcripts: [Transcript], starts: [Int], ends: [Int]) -> List<Column> {
  var vocabulary = Vocabulary(), rows = List<Row>()
  for listener, items in transcripts {
    rows.push(Row(listener, items, starts[listener], ends[listener], edit vocabulary))
  }

  // The clearest and fullest rows go first, since they give the others the most to hold on to.
  rows.sort_by(row => (row.is_unclear.count(is_unclear => is_unclear), -row.tokens.size))

  // The early rows were placed without seeing the later ones, so each is then placed again.
  var columns = List<List<Token>>()
  for _ in 0..2 {
    for row in rows {
      for edit column in columns { column.retain(token => token.cell.listener != row.listener) }
      columns.retain(column => not column.is_empty())
      columns = add_row(columns, row)
    }
  }

  columns.map(column => column.map(token => token.cell))
}

fn Row.new(
  listener: Size,
  items: Transcript,
  start: Size,
  end: Size,
  edit vocabulary: Vocabulary,
) -> Row {
  var tokens = List<Token>()
  for index in start..end {
    tokens.push(Token {
      cell: Cell { listener, index },
      features: vocabulary.features(items[index]),
    })
  }

  is_unclear = List.filled_by(tokens.size + 1, at => is_unclear_at(items, start + at))
  Row { listener, tokens, is_unclear }
}

fn add_row(take columns: List<List<Token>>, row: Row) -> List<List<Token>> {
  var result = List<List<Token>>(), next_column = 0, next_token = 0
  for step in best_steps(columns, row.tokens, row.is_unclear) {
    var column = List<Token>()
    if step is not :add_column {
      column = replace(edit columns[next_column], [])
      next_column += 1
    }

    if step is not :skip_column {
      column.push(row.tokens[next_token])
      next_token += 1
    }

    result.push(column)
  }

  result
}

// Finds the steps with the highest total score, by the Needleman-Wunsch algorithm.
fn best_steps(columns: [List<Token>], tokens: [Token], is_unclear: [Bool]) -> List<Step> {
  // scores[t] is the best total for the columns so far and the first t tokens.
  width = tokens.size + 1
  var scores = List.filled(width, 0), last_steps = List.filled(width, Step.add_column)
  for column in columns {
    var diagonal = 0
    for t in 0..width {
      var best = scores[t] + skip_score(column, is_unclear[t]), step = Step.skip_column
      if t > 0 {
        if scores[t - 1] > best { (best, step) = (scores[t - 1], :add_column) }
        if pair_score(column, tokens[t - 1]) is some(score) and diagonal + score >= best {
          (best, step) = (diagonal + score, :pair)
        }
      }

      diagonal = replace(edit scores[t], best)
      last_steps.push(step)
    }
  }

  var steps = List<Step>(), at = last_steps.size - 1
  while at > 0 {
    steps.push(last_steps[at])
    at -= match last_steps[at] {
      :pair => width + 1
      :skip_column => width
      :add_column => 1
    }
  }

  steps.reversed()
}

fn pair_score(column: [Token], token: Token) -> Int? {
  if column[0].features.kind != token.features.kind { return none }
  column.sum(other => likeness.score(other.features, token.features))
}

// Words that a listener lacks most likely fell where that listener couldn't make anything out.
fn skip_score(column: [Token], is_unclear: Bool) -> Int {
  if is_unclear and column[0].features.kind is :speech { column.size } else { 0 }
}
