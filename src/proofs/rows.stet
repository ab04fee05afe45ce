// What holds of the tokens while rows are being added to the columns.
part of rows

spec fn is_row(row: [Token]) -> Bool {
  row.size > 0 and every j, token in row {
    token.cell.listener == row[0].cell.listener
      and every i in 0..j { row[i].cell.index < token.cell.index }
  }
}

spec fn tokens_precede(earlier: [Token], later: [Token]) -> Bool {
  every a in earlier {
    every b in later {
      a.cell.listener != b.cell.listener or a.cell.index < b.cell.index
    }
  }
}

spec fn are_tidy(columns: [List<Token>]) -> Bool {
  (every column in columns { is_tidy(column) }) and every j in 0..columns.size {
    every i in 0..j { tokens_precede(columns[i], columns[j]) }
  }
}

spec fn holds(lists: [List<Token>], token: Token) -> Bool {
  any list in lists { list.has(token) }
}

spec fn are_rows(rows: [List<Token>]) -> Bool {
  (every row in rows { is_row(row) }) and every j in 0..rows.size {
    every i in 0..j { rows[i][0].cell.listener != rows[j][0].cell.listener }
  }
}

spec fn is_token(transcripts: [Transcript], token: Token) -> Bool {
  is_cell(transcripts, token.cell)
    and token.features.kind == kind_of(item_at(transcripts, token.cell))
}

// `blend` has just the tokens of the first `c` columns, and the first `t` of the row.
spec fn is_blend(
  blend: [List<Token>],
  columns: [List<Token>],
  row: [Token],
  c: Int,
  t: Int,
) -> Bool {
  opaque
  0 <= c <= columns.size and 0 <= t <= row.size and are_tidy(blend) and every token: Token {
    holds(blend, token)
      == ((any i in 0..c { columns[i].has(token) }) or any i in 0..t { row[i] == token })
  }
}

proof fn blend_grows(
  blend: [List<Token>],
  columns: [List<Token>],
  row: [Token],
  c: Int,
  t: Int,
  step: Step,
  column: [Token],
) {
  spec dc = Int(step is not :add_column)
  spec dt = Int(step is not :skip_column)

  require are_tidy(columns), is_row(row), is_blend(blend, columns, row, c, t)
  require every each in columns {
    every token in each { token.cell.listener != row[0].cell.listener }
  }

  require 0 <= c <= columns.size - dc, 0 <= t <= row.size - dt
  require match step {
    :pair => can_pair(columns[c], row[t]) and column == columns[c] + [row[t]]
    :skip_column => column == columns[c]
    :add_column => column == [row[t]]
  }

  claim is_blend(blend + [column], columns, row, c + dc, t + dt)

  prove every earlier in blend {
    every token in earlier { holds(blend, token) }
  }
}

proof fn cells_follow_tokens(transcripts: [Transcript], placed: [List<Token>], columns: [Column]) {
  require are_tidy(placed), columns == placed.map(column => column.map(token => token.cell))
  require every token: Token {
    if holds(placed, token) { is_token(transcripts, token) }
  }

  claim are_columns(transcripts, columns)
  claim every token: Token {
    if holds(placed, token) { is_placed(columns, token.cell) }
  }

  claim every column in columns {
    every cell in column {
      any token: Token { holds(placed, token) and token.cell == cell }
    }
  }
}
