// What holds of the steps of a path, and of the table that they're read from.
part of search

pub spec fn is_tidy(column: [Token]) -> Bool {
  column.size > 0
    and column.all_distinct(token => token.cell.listener)
    and every token in column { can_pair(column, token) }
}

pub spec fn can_pair(column: [Token], token: Token) -> Bool {
  column.size > 0 and column[0].features.kind == token.features.kind
}

// The steps use up the columns and the row exactly, and pair only items of one kind.
pub spec fn is_path(steps: [Step], columns: [List<Token>], row: [Token]) -> Bool {
  decreases steps.size

  if steps.size == 0 { return columns.size == 0 and row.size == 0 }
  match steps[0] {
    :pair => columns.size > 0
      and row.size > 0
      and can_pair(columns[0], row[0])
      and is_path(steps[1..], columns[1..], row[1..])
    :skip_column => columns.size > 0 and is_path(steps[1..], columns[1..], row)
    :add_column => row.size > 0 and is_path(steps[1..], columns, row[1..])
  }
}

proof fn paths_join(
  front: [Step],
  back: [Step],
  columns: [List<Token>],
  row: [Token],
  c: Int,
  t: Int,
) {
  require 0 <= c <= columns.size, 0 <= t <= row.size
  require is_path(front, columns[..c], row[..t]), is_path(back, columns[c..], row[t..])
  decreases front.size
  claim is_path(front + back, columns, row)

  if front.size > 0 {
    dc = Int(front[0] is not :add_column)
    dt = Int(front[0] is not :skip_column)
    paths_join(front[1..], back, columns[dc..], row[dt..], c - dc, t - dt)
  }
}

// The step can be the last of a path through `c` columns and `t` tokens.
spec fn can_end(step: Step, columns: [List<Token>], row: [Token], c: Int, t: Int) -> Bool {
  match step {
    :pair => 0 < c <= columns.size and 0 < t <= row.size and can_pair(columns[c - 1], row[t - 1])
    :skip_column => c > 0
    :add_column => t > 0 or c == 0
  }
}

spec fn is_table(table: [Step], columns: [List<Token>], row: [Token]) -> Bool {
  every at, step in table {
    can_end(step, columns, row, at / (row.size + 1), at % (row.size + 1))
  }
}

proof fn index_splits(c: Int, t: Int, width: Int) {
  require 0 <= c, 0 <= t < width
  claim (c * width + t) / width == c and (c * width + t) % width == t
}
