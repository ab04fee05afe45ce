// What holds of the groups while they're being gathered, and of a group's rows.
part of overlap

// Cell `i` of the column at `p` comes before cell `at` of the one at `place`.
spec fn is_done(p: Int, i: Int, place: Int, at: Int) -> Bool {
  p < place or (p == place and i < at)
}

spec fn are_done(columns: [Column], groups: [Group], place: Int, at: Int) -> Bool {
  every group in groups {
    every stray in group.strays {
      stray.place < columns.size
        and group.strays[0].place <= stray.place
        and any i, cell in columns[stray.place] {
          cell == stray.cell and is_done(stray.place, i, place, at)
        }
    }
  }
}

spec fn are_apart(groups: [Group]) -> Bool {
  every j in 0..groups.size {
    every i in 0..j { are_disjoint(groups[i].strays, groups[j].strays) }
  }
}

spec fn are_open(
  transcripts: [Transcript],
  columns: [Column],
  groups: [Group],
  open: Map<Reading, Size>,
  end: Int,
) -> Bool {
  every name: Reading {
    if open.get(name) is some(at) {
      at < groups.size
        and every stray in groups[at].strays { is_unbroken(transcripts, columns, stray.place, end) }
    }
  }
}

spec fn is_sound(
  transcripts: [Transcript],
  columns: [Column],
  entries: [Entry?],
  state: Gathering,
  place: Int,
  at: Int,
) -> Bool {
  (every group in state.groups { is_group(transcripts, columns, entries, group.strays) })
    and are_apart(state.groups)
    and are_done(columns, state.groups, place, at)
}

// `after` is `before` with the stray added to the speaker's open group, or else to a new one.
spec fn is_added(before: Gathering, after: Gathering, name: Reading, stray: Stray) -> Bool {
  at: Int = before.open.get(name) else before.groups.size
  earlier: [Stray] = if at < before.groups.size { before.groups[at].strays } else { [] }
  at <= before.groups.size
    and after.groups.size == max(before.groups.size, at + 1)
    and after.groups[at].strays == earlier + [stray]
    and (every g, group in before.groups { g == at or after.groups[g] == group })
    and (every g, group in before.groups { not group.is_scattered or after.groups[g].is_scattered })
    and (earlier.size == 0
      or earlier[0].place >= stray.place
      or earlier[0].place > before.last_kept
      or after.groups[at].is_scattered)
    and after.open.get(name) is some(now)
    and now == at
    and (every other: Reading {
      other == name or after.open.get(other) == before.open.get(other)
    })
    and after.last_kept == before.last_kept
}

proof fn adding_is_sound(
  transcripts: [Transcript],
  columns: [Column],
  entries: [Entry?],
  before: Gathering,
  after: Gathering,
  name: Reading,
  stray: Stray,
  at: Int,
) {
  require are_columns(transcripts, columns), is_added(before, after, name, stray)
  require stray.place < columns.size, columns[stray.place].get(at) == stray.cell
  require are_unspent(transcripts, columns, entries, [stray]),
    stray.is_unclear.size == transcripts.size
  require is_sound(transcripts, columns, entries, before, stray.place, at)
  require are_open(transcripts, columns, before.groups, before.open, stray.place + 1)
  claim is_sound(transcripts, columns, entries, after, stray.place, at + 1)
  claim are_open(transcripts, columns, after.groups, after.open, stray.place + 1)

  prove not is_boundary(transcripts, columns[stray.place])
  prove every group in before.groups {
    every other in group.strays { other.cell != stray.cell and other.place <= stray.place }
  }

  prove every group in after.groups { are_unspent(transcripts, columns, entries, group.strays) }
  prove every group in after.groups { group.strays.all_distinct(each => each.cell) }
}

proof fn ballots_follow_rows(
  transcripts: [Transcript],
  group: [Stray],
  rows: [List<Stray>],
  items: [Transcript],
  columns: [Column],
  ballots: [Ballot],
) {
  require are_strays(transcripts, group), are_rows(rows, group), rows.size == transcripts.size
  require items.size == rows.size, every listener, row in rows { items[listener].size == row.size }
  require is_alignment(items, columns), ballots.size == columns.size
  require every at, ballot in ballots { is_picked(ballot.strays, rows, columns[at]) }
  claim are_ballots(transcripts, group, ballots)

  prove every at, ballot in ballots {
    every i, stray in ballot.strays {
      group.has(stray) and stray.cell.listener == columns[at][i].listener
    }
  }

  prove every listener, row in rows {
    every index in 0..row.size {
      is_cell(items, Cell { listener, index }) and is_placed(columns, Cell { listener, index })
    }
  }

  prove every row in rows {
    every stray in row {
      any ballot in ballots { ballot.strays.has(stray) }
    }
  }
}

spec fn is_picked(strays: [Stray], rows: [List<Stray>], column: [Cell]) -> Bool {
  strays.size == column.size and every i, cell in column {
    cell.listener < rows.size and rows[cell.listener].get(cell.index) == strays[i]
  }
}

// Each listener's row has just their strays, once each.
spec fn are_rows(rows: [List<Stray>], strays: [Stray]) -> Bool {
  (every listener, row in rows {
    row.all_distinct(stray => stray.cell)
      and every stray in row { stray.cell.listener == listener and strays.has(stray) }
  })
    and every stray in strays {
      stray.cell.listener < rows.size and rows[stray.cell.listener].has(stray)
    }
}
