// Lines up the listeners' items in columns, each of which stands for one moment of the recording.
import ./alignment {
  Cell, Column, are_columns, is_alignment, is_cell, is_mark, is_placed, is_shared, item_at,
}
import ./anchors
import ./endings
import ./likeness { Vocabulary, kind_of }
import ./marks
import ./ranks { Ranks }
import ./search { Step, Token, can_pair, is_path, is_tidy }
import ./transcript { Item, Time, Transcript, are_in_time_order, times_increase }

part proofs/align

// Two cells in `apart` aren't matched if they give one word to different speakers. `may_stop_early`
// is true of whole files, and not of parts that are lined up by themselves.
pub fn columns(
  transcripts: [Transcript],
  apart: Set<Cell> = Set(),
  may_stop_early: Bool = false,
) -> List<Column> {
  proved require are_in_time_order(transcripts)

  // Every item is placed once and in order, and each shared time has a column of its own.
  claim is_alignment(transcripts, result)

  times = shared_times(transcripts)
  var columns = List<Column>(), starts = List.filled(transcripts.size, 0)
  for at, time in times {
    invariant starts.size == transcripts.size
    invariant every listener, start in starts { 0 <= start <= transcripts[listener].size }
    invariant every listener, start in starts {
      if at == 0 {
        start == 0
      } else {
        transcripts[listener].get(start - 1) == :time(times[at - 1])
      }
    }

    invariant every cell: Cell { is_placed(columns, cell) == is_below(cell, starts) }
    invariant every done in 0..at {
      any column in columns { is_mark(transcripts, column, times[done]) }
    }

    ends = find_marks(transcripts, starts, time)
    stretch = align_stretch(transcripts, starts, ends, apart, may_stop_early: false)
    proof columns_join(transcripts, columns, stretch, starts)
    columns.append(stretch)
    mark = List.filled_by(ends.size, listener => Cell { listener, index: ends[listener] })
    proof columns_join(transcripts, columns, [mark], ends)
    columns.push(mark)
    starts = ends.map(end => end + 1)
  }

  last =
    align_stretch(transcripts, starts, transcripts.map(items => items.size), apart, may_stop_early)
  proof columns_join(transcripts, columns, last, starts)
  columns.append(last)
  columns
}

// Returns the index of this time in each transcript.
fn find_marks(transcripts: [Transcript], starts: [Int], time: Time) -> List<Int> {
  proved require starts.size == transcripts.size
  proved require every listener, items in transcripts {
    0 <= starts[listener]
      and any index in starts[listener]..items.size { items[index] == :time(time) }
  }

  claim result.size == transcripts.size
  claim every listener, end in result {
    starts[listener] <= end and transcripts[listener].get(end) == :time(time)
  }

  List.filled_by(transcripts.size, listener => {
    ahead = transcripts[listener][starts[listener]..].find_where(item => item == :time(time))
    starts[listener] + (ahead else never)
  })
}

pub fn shared_times(transcripts: [Transcript]) -> List<Time> {
  proved require are_in_time_order(transcripts)
  claim is_rising(result)
  claim every time: Time { result.has(time) == is_shared(transcripts, time) }

  var shared = times_in(transcripts.first() else return [])
  for at, items in transcripts {
    invariant every time: Time {
      shared.has(time)
        == (transcripts[0].has(:time(time))
          and every done in 0..at { transcripts[done].has(:time(time)) })
    }

    marked = Set.of(times_in(items))
    shared.retain(time => marked.has(time))
  }

  shared
}

fn times_in(items: [Item]) -> List<Time> {
  claim if times_increase(items) { is_rising(result) }
  claim every time: Time { result.has(time) == items.has(:time(time)) }

  items.filter_map(item => if item is :time(time) { time } else { none })
}

// The stretch is each listener's items from `starts[listener]` up to `ends[listener]`.
fn align_stretch(
  transcripts: [Transcript],
  starts: [Int],
  ends: [Int],
  apart: Set<Cell>,
  may_stop_early: Bool,
) -> List<Column> {
  proved require is_stretch(transcripts, starts, ends)
  claim are_columns(transcripts, result)
  claim every cell: Cell { is_placed(result, cell) == is_between(cell, starts, ends) }

  in_step = if anchors.are_out_of_step(transcripts, starts, ends) {
    none
  } else {
    word_for_word(transcripts, starts, ends, apart)
  }

  var columns = in_step else by_likeness(transcripts, starts, ends, apart)
  if may_stop_early {
    columns = rearranged(transcripts, starts, ends, columns, endings.moves(transcripts, columns))
  }

  rearranged(transcripts, starts, ends, columns, marks.moves(transcripts, columns))
}

// Lines up the stretch again with these items moved, and the others as they were.
fn rearranged(
  transcripts: [Transcript],
  starts: [Int],
  ends: [Int],
  take columns: List<Column>,
  take moves: Ranks,
) -> List<Column> {
  proved require is_stretch(transcripts, starts, ends) and are_columns(transcripts, columns)
  proved require every cell: Cell { is_placed(columns, cell) == is_between(cell, starts, ends) }
  claim are_columns(transcripts, result)
  claim every cell: Cell { is_placed(result, cell) == is_between(cell, starts, ends) }

  if moves.is_empty() { return columns }
  for place, column in columns {
    invariant every earlier in columns[..place] {
      every cell in earlier { moves.has(cell) }
    }

    for cell in column { _ = moves.get_or_insert(cell, ranks.column_rank(place)) }
  }

  placed = in_rank_order(rows_of(transcripts, starts, ends, Set(), Map()), moves)
  result = placed.map(column => column.map(token => token.cell))
  proof cells_follow_tokens(transcripts, placed, result)
  result
}

// If everyone wrote the same words, no likeness of names, times or sounds may pull them out of
// line. Returns none if they didn't, or if any has to be kept apart.
fn word_for_word(
  transcripts: [Transcript],
  starts: [Int],
  ends: [Int],
  apart: Set<Cell>,
) -> List<Column>? {
  proved require is_stretch(transcripts, starts, ends)
  claim if result is some(found) {
    are_columns(transcripts, found)
      and every cell: Cell { is_placed(found, cell) == is_between(cell, starts, ends) }
  }

  var columns = List<Column>(), done = copy starts
  loop {
    invariant is_stretch(transcripts, starts, done) and is_stretch(transcripts, done, ends)
    invariant are_columns(transcripts, columns)
    invariant every cell: Cell { is_placed(columns, cell) == is_between(cell, starts, done) }

    next = next_words(transcripts, done, ends)
    between = by_likeness(transcripts, done, next, apart)
    proof columns_join(transcripts, columns, between, done)
    columns.append(between)
    if next == ends { return columns }

    word = List.filled_by(next.size, listener => Cell { listener, index: next[listener] })
    if word.any(cell => cell.index == ends[cell.listener] or apart.has(cell)) { return none }
    keys = word.map(cell => cell.item(transcripts).guesses().map(guess => guess.key))
    if keys.any(each => each != keys[0]) { return none }
    proof columns_join(transcripts, columns, [word], next)
    columns.push(word)
    done = next.map(index => index + 1)
  }
}

// Returns the index of each listener's first speech in the stretch, or its end if they have none.
fn next_words(transcripts: [Transcript], starts: [Int], ends: [Int]) -> List<Int> {
  proved require is_stretch(transcripts, starts, ends)
  claim is_stretch(transcripts, starts, result) and is_stretch(transcripts, result, ends)
  claim every listener, index in result {
    index == ends[listener] or transcripts[listener][index] is :speech(_, _)
  }

  List.filled_by(transcripts.size, listener => {
    items = transcripts[listener][starts[listener]..ends[listener]]
    starts[listener] + (items.find_where(item => item is :speech(_, _)) else items.size)
  })
}

// Each listener's items make one row, which is placed where it best matches the others.
fn by_likeness(
  transcripts: [Transcript],
  starts: [Int],
  ends: [Int],
  apart: Set<Cell>,
) -> List<Column> {
  proved require is_stretch(transcripts, starts, ends)
  claim are_columns(transcripts, result)
  claim every cell: Cell { is_placed(result, cell) == is_between(cell, starts, ends) }

  fixed = anchors.find(transcripts, starts, ends, apart)
  var rows = rows_of(transcripts, starts, ends, apart, fixed)
  spec unsorted = rows

  // The clearest and fullest rows go first, since they give the others the most to hold on to.
  rows.sort_by(row => (row.count(token => token.is_unclear), -row.size))
  prove every token: Token { holds(rows, token) == holds(unsorted, token) }
  placed = place_rows(rows, fixed)
  columns = placed.map(column => column.map(token => token.cell))
  proof cells_follow_tokens(transcripts, placed, columns)
  columns
}

fn rows_of(
  transcripts: [Transcript],
  starts: [Int],
  ends: [Int],
  apart: Set<Cell>,
  fixed: Ranks,
) -> List<List<Token>> {
  proved require is_stretch(transcripts, starts, ends)
  claim are_rows(result)
  claim every token: Token {
    if holds(result, token) {
      is_token(transcripts, token) and is_between(token.cell, starts, ends)
    }
  }

  claim every cell: Cell {
    if is_between(cell, starts, ends) {
      any row in result {
        any token in row { token.cell == cell }
      }
    }
  }

  var vocabulary = Vocabulary(), rows = List<List<Token>>()
  for listener, items in transcripts {
    invariant every row in rows {
      every token in row {
        token.cell.listener < listener
          and is_token(transcripts, token)
          and is_between(token.cell, starts, ends)
      }
    }

    var row = List<Token>()
    for index in starts[listener]..ends[listener] {
      invariant row.size == index - starts[listener]
      invariant every at, token in row {
        token.cell.listener == listener
          and token.cell.index == starts[listener] + at
          and is_token(transcripts, token)
      }

      cell = Cell { listener, index }
      features = vocabulary.features(items[index], apart.has(cell), fixed.has(cell))
      row.push(Token { cell, features, is_unclear: items[index].is_unclear() })
    }

    prove every cell: Cell {
      if cell.listener == listener and is_between(cell, starts, ends) {
        row[cell.index - starts[listener]].cell == cell
      }
    }

    if not row.is_empty() { rows.push(row) }
  }

  rows
}

// The ranked items go in first. The early rows are placed without seeing the rest of the later
// ones, so each is then placed again.
fn place_rows(rows: [List<Token>], fixed: Ranks) -> List<List<Token>> {
  proved require are_rows(rows)
  claim are_tidy(result)
  claim every token: Token { holds(result, token) == holds(rows, token) }

  var columns = in_rank_order(rows, fixed)
  for pass in 0..2 {
    for at, row in rows {
      invariant every token: Token {
        holds(columns, token) == any k in 0..rows.size {
          (pass > 0 or k < at or fixed.has(token.cell)) and rows[k].has(token)
        }
      }

      columns = add_row(without(columns, row[0].cell.listener), row, fixed)
    }
  }

  columns
}

// Lines up just the items that have a rank.
fn in_rank_order(rows: [List<Token>], fixed: Ranks) -> List<List<Token>> {
  proved require are_rows(rows)
  claim are_tidy(result)
  claim every token: Token {
    holds(result, token) == (holds(rows, token) and fixed.has(token.cell))
  }

  var columns = List<List<Token>>()
  for at, row in rows {
    invariant are_tidy(columns) and every token: Token {
      holds(columns, token) == (holds(rows[..at], token) and fixed.has(token.cell))
    }

    ranked = row.filter(token => fixed.has(token.cell))
    if not ranked.is_empty() { columns = add_row(columns, ranked, fixed) }
  }

  columns
}

fn without(take columns: List<List<Token>>, listener: Size) -> List<List<Token>> {
  proved require are_tidy(columns)
  claim are_tidy(result)
  claim every token: Token {
    holds(result, token) == (holds(old columns, token) and token.cell.listener != listener)
  }

  for edit column in columns { column.retain(token => token.cell.listener != listener) }

  prove every column in columns { column.is_empty() or is_tidy(column) }
  prove every j in 0..columns.size {
    every i in 0..j { tokens_precede(columns[i], columns[j]) }
  }

  columns.retain(column => not column.is_empty())
  columns
}

fn add_row(take columns: List<List<Token>>, row: [Token], fixed: Ranks) -> List<List<Token>> {
  proved require are_tidy(columns) and is_row(row)
  proved require every column in columns {
    every token in column { token.cell.listener != row[0].cell.listener }
  }

  claim are_tidy(result)
  claim every token: Token {
    holds(result, token) == (holds(old columns, token) or row.has(token))
  }

  spec given = columns
  steps = search.path(columns, row, fixed)
  var result = List<List<Token>>(), next_column = 0, next_token = 0
  for at, step in steps {
    // The result has just what the steps so far have used up.
    invariant is_blend(result, given, row, next_column, next_token)
    invariant every c in next_column..given.size { columns[c] == given[c] }
    invariant is_path(steps[at..], given[next_column..], row[next_token..])

    spec (c, t) = (next_column, next_token)
    var column = List<Token>()
    if step is not :add_column {
      column = replace(edit columns[next_column], [])
      next_column += 1
    }

    if step is not :skip_column {
      column.push(row[next_token])
      next_token += 1
    }

    proof blend_grows(result, given, row, c, t, step, column)
    result.push(column)
  }

  result
}
