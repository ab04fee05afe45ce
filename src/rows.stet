// Lines up a stretch by likeness. Each listener's items make one row, and the rows are added to the
// columns one at a time.
import ./alignment { Cell, Column, are_columns, is_cell, is_placed, item_at }
import ./anchors
import ./likeness { Vocabulary, kind_of }
import ./ranks { Ranks }
import ./search { Step, Token, can_pair, is_path, is_tidy }
import ./stretches { Stretch, is_in, is_stretch, line_up }
import ./transcript { Transcript }

part proofs/rows

// Two cells in `apart` aren't matched if they give one word to different speakers.
pub fn by_likeness(transcripts: [Transcript], stretch: Stretch, apart: Set<Cell>) -> List<Column> {
  proved require is_stretch(transcripts, stretch)
  claim line_up(transcripts, result, stretch)

  // Going word for word asks for what lies between each two words, which is usually nothing.
  if stretch.starts == stretch.ends { return [] }
  fixed = anchors.find(transcripts, stretch, apart)
  var rows = rows_of(transcripts, stretch, apart, fixed)
  spec unsorted = rows

  // The clearest and fullest rows go first, since they give the others the most to hold on to.
  rows.sort_by(row => (row.count(token => token.is_unclear), -row.size))
  prove every token: Token { holds(rows, token) == holds(unsorted, token) }
  placed = place_rows(rows, fixed)
  columns = placed.map(column => column.map(token => token.cell))
  proof cells_follow_tokens(transcripts, placed, columns)
  columns
}

fn rows_of(
  transcripts: [Transcript],
  stretch: Stretch,
  apart: Set<Cell>,
  fixed: Ranks,
) -> List<List<Token>> {
  proved require is_stretch(transcripts, stretch)
  claim are_rows(result)
  claim every token: Token {
    if holds(result, token) { is_token(transcripts, token) and is_in(token.cell, stretch) }
  }

  claim every cell: Cell {
    if is_in(cell, stretch) {
      any row in result {
        any token in row { token.cell == cell }
      }
    }
  }

  var vocabulary = Vocabulary(), rows = List<List<Token>>()
  for listener, items in transcripts {
    invariant every row in rows {
      every token in row {
        token.cell.listener < listener
          and is_token(transcripts, token)
          and is_in(token.cell, stretch)
      }
    }

    var row = List<Token>()
    for index in stretch.starts[listener]..stretch.ends[listener] {
      invariant row.size == index - stretch.starts[listener]
      invariant every at, token in row {
        token.cell.listener == listener
          and token.cell.index == stretch.starts[listener] + at
          and is_token(transcripts, token)
      }

      cell = Cell { listener, index }
      features = vocabulary.features(items[index], apart.has(cell), fixed.has(cell))
      row.push(Token { cell, features, is_unclear: items[index].is_unclear() })
    }

    prove every cell: Cell {
      if cell.listener == listener and is_in(cell, stretch) {
        row[cell.index - stretch.starts[listener]].cell == cell
      }
    }

    if not row.is_empty() { rows.push(row) }
  }

  rows
}

// The ranked items go in first. The early rows are placed without seeing the rest of the later
// ones, so each is then placed again.
fn place_rows(rows: [List<Token>], fixed: Ranks) -> List<List<Token>> {
  proved require are_rows(rows)
  claim are_tidy(result)
  claim every token: Token { holds(result, token) == holds(rows, token) }

  var columns = in_rank_order(rows, fixed)
  for pass in 0..2 {
    for at, row in rows {
      invariant every token: Token {
        holds(columns, token) == any k in 0..rows.size {
          (pass > 0 or k < at or fixed.has(token.cell)) and rows[k].has(token)
        }
      }

      columns = add_row(without(columns, row[0].cell.listener), row, fixed)
    }
  }

  columns
}

// Lines up just the items that have a rank.
fn in_rank_order(rows: [List<Token>], fixed: Ranks) -> List<List<Token>> {
  proved require are_rows(rows)
  claim are_tidy(result)
  claim every token: Token {
    holds(result, token) == (holds(rows, token) and fixed.has(token.cell))
  }

  var columns = List<List<Token>>()
  for at, row in rows {
    invariant are_tidy(columns) and every token: Token {
      holds(columns, token) == (holds(rows[..at], token) and fixed.has(token.cell))
    }

    ranked = row.filter(token => fixed.has(token.cell))
    if not ranked.is_empty() { columns = add_row(columns, ranked, fixed) }
  }

  columns
}

fn without(take columns: List<List<Token>>, listener: Size) -> List<List<Token>> {
  proved require are_tidy(columns)
  claim are_tidy(result)
  claim every token: Token {
    holds(result, token) == (holds(old columns, token) and token.cell.listener != listener)
  }

  for edit column in columns { column.retain(token => token.cell.listener != listener) }

  prove every column in columns { column.is_empty() or is_tidy(column) }
  prove every j in 0..columns.size {
    every i in 0..j { tokens_precede(columns[i], columns[j]) }
  }

  columns.retain(column => not column.is_empty())
  columns
}

fn add_row(take columns: List<List<Token>>, row: [Token], fixed: Ranks) -> List<List<Token>> {
  proved require are_tidy(columns) and is_row(row)
  proved require every column in columns {
    every token in column { token.cell.listener != row[0].cell.listener }
  }

  claim are_tidy(result)
  claim every token: Token {
    holds(result, token) == (holds(old columns, token) or row.has(token))
  }

  spec given = columns
  steps = search.path(columns, row, fixed)
  var result = List<List<Token>>(), next_column = 0, next_token = 0
  for at, step in steps {
    // The result has just what the steps so far have used up.
    invariant is_blend(result, given, row, next_column, next_token)
    invariant every c in next_column..given.size { columns[c] == given[c] }
    invariant is_path(steps[at..], given[next_column..], row[next_token..])

    spec (c, t) = (next_column, next_token)
    var column = List<Token>()
    if step is not :add_column {
      column = replace(edit columns[next_column], [])
      next_column += 1
    }

    if step is not :skip_column {
      column.push(row[next_token])
      next_token += 1
    }

    proof blend_grows(result, given, row, c, t, step, column)
    result.push(column)
  }

  result
}
