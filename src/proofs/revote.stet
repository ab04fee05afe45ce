// What holds of the groups while they're being gathered, and of a group's rows.
part of revote

// Cell `i` of the column at `p` comes before cell `at` of the one at `place`.
spec fn is_done(p: Int, i: Int, place: Int, at: Int) -> Bool {
  p < place or (p == place and i < at)
}

spec fn are_done(columns: [Column], groups: [Group], place: Int, at: Int) -> Bool {
  every group in groups {
    every stray in group.strays {
      stray.place < columns.size
        and group.strays[0].place <= stray.place
        and any i, cell in columns[stray.place] {
          cell == stray.cell and is_done(stray.place, i, place, at)
        }
    }
  }
}

spec fn are_apart(groups: [Group]) -> Bool {
  every j in 0..groups.size {
    every i in 0..j { are_disjoint(groups[i].strays, groups[j].strays) }
  }
}

spec fn are_open(
  transcripts: [Transcript],
  columns: [Column],
  groups: [Group],
  open: Map<Reading, Size>,
  end: Int,
) -> Bool {
  every name: Reading {
    if open.get(name) is some(at) {
      at < groups.size
        and every stray in groups[at].strays { is_unbroken(transcripts, columns, stray.place, end) }
    }
  }
}

spec fn is_sound(
  transcripts: [Transcript],
  columns: [Column],
  entries: [Entry?],
  state: Gathering,
  place: Int,
  at: Int,
) -> Bool {
  (every group in state.groups { is_group(transcripts, columns, entries, group.strays) })
    and are_apart(state.groups)
    and are_done(columns, state.groups, place, at)
}

// `after` is `before` with the stray added to the speaker's open group, or else to a new one.
spec fn is_added(before: Gathering, after: Gathering, name: Reading, stray: Stray) -> Bool {
  at: Int = before.open.get(name) else before.groups.size
  earlier: [Stray] = if at < before.groups.size { before.groups[at].strays } else { [] }
  at <= before.groups.size
    and after.groups.size == max(before.groups.size, at + 1)
    and after.groups[at].strays == earlier + [stray]
    and (every g, group in before.groups { g == at or after.groups[g] == group })
    and (every g, group in before.groups { not group.is_scattered or after.groups[g].is_scattered })
    and (earlier.size == 0
      or earlier[0].place >= stray.place
      or earlier[0].place > before.last_kept
      or after.groups[at].is_scattered)
    and after.open.get(name) is some(now)
    and now == at
    and (every other: Reading {
      other == name or after.open.get(other) == before.open.get(other)
    })
    and after.last_kept == before.last_kept
}

proof fn adding_is_sound(
  transcripts: [Transcript],
  columns: [Column],
  entries: [Entry?],
  before: Gathering,
  after: Gathering,
  name: Reading,
  stray: Stray,
  at: Int,
) {
  require are_columns(transcripts, columns), is_added(before, after, name, stray)
  require stray.place < columns.size, columns[stray.place].get(at) == stray.cell
  require are_unspent(transcripts, columns, entries, [stray]),
    stray.is_unclear.size == transcripts.size
  require is_sound(transcripts, columns, entries, before, stray.place, at)
  require are_open(transcripts, columns, before.groups, before.open, stray.place + 1)
  claim is_sound(transcripts, columns, entries, after, stray.place, at + 1)
  claim are_open(transcripts, columns, after.groups, after.open, stray.place + 1)

  prove not is_boundary(transcripts, columns[stray.place])
  prove every group in before.groups {
    every other in group.strays { other.cell != stray.cell and other.place <= stray.place }
  }

  prove every group in after.groups { are_unspent(transcripts, columns, entries, group.strays) }
  prove every group in after.groups { group.strays.all_distinct(each => each.cell) }
}

// A left-out word is in its speaker's open group until its gap ends, and so shares a group with
// each later one in that gap. The places before `end` have closed what they close.
spec fn is_complete(
  transcripts: [Transcript],
  columns: [Column],
  entries: [Entry?],
  state: Gathering,
  place: Int,
  at: Int,
  end: Int,
) -> Bool {
  every name: Reading {
    every p, column in columns {
      every i, a in column {
        if is_done(p, i, place, at) and is_left_out(transcripts, columns, entries, p, i, name) {
          is_open = state.open.get(name) is some(g)
            and g < state.groups.size
            and has_stray(state.groups[g].strays, p, a)
          (is_open or not is_gap(transcripts, columns, entries, p, end, name))
            and every q, later in columns {
              every j, b in later {
                if p < q
                    and is_done(q, j, place, at)
                    and is_left_out(transcripts, columns, entries, q, j, name)
                    and is_gap(transcripts, columns, entries, p, q + 1, name) {
                  any group in state.groups {
                    has_stray(group.strays, p, a) and has_stray(group.strays, q, b)
                  }
                }
              }
            }
        }
      }
    }
  }
}

proof fn adding_is_complete(
  transcripts: [Transcript],
  columns: [Column],
  entries: [Entry?],
  before: Gathering,
  after: Gathering,
  name: Reading,
  stray: Stray,
  at: Int,
) {
  require is_added(before, after, name, stray), is_given_to(item_at(transcripts, stray.cell), name)
  require stray.place < columns.size, columns[stray.place].get(at) == stray.cell
  require is_complete(transcripts, columns, entries, before, stray.place, at, stray.place + 1)
  claim is_complete(transcripts, columns, entries, after, stray.place, at + 1, stray.place + 1)

  prove every other: Reading {
    if is_given_to(item_at(transcripts, stray.cell), other) { other == name }
  }

  prove every g, group in before.groups {
    every each in group.strays { has_stray(after.groups[g].strays, each.place, each.cell) }
  }

  prove after.open.get(name) is some(g)
    and has_stray(after.groups[g].strays, stray.place, stray.cell)
}

spec fn are_flagged(entries: [Entry?], state: Gathering, end: Int) -> Bool {
  not has_kept_word(entries, state.last_kept + 1, end) and every group in state.groups {
    group.is_scattered or every a in group.strays {
      every b in group.strays {
        a.place >= b.place or not has_kept_word(entries, a.place, b.place + 1)
      }
    }
  }
}

proof fn ballots_follow_rows(
  transcripts: [Transcript],
  group: [Stray],
  rows: [List<Stray>],
  items: [Transcript],
  columns: [Column],
  ballots: [Ballot],
) {
  require are_strays(transcripts, group), are_rows(rows, group), rows.size == transcripts.size
  require items.size == rows.size, every listener, row in rows { items[listener].size == row.size }
  require is_alignment(items, columns), ballots.size == columns.size
  require every at, ballot in ballots { is_picked(ballot.strays, rows, columns[at]) }
  claim are_ballots(transcripts, group, ballots)

  prove every at, ballot in ballots {
    every i, stray in ballot.strays {
      group.has(stray) and stray.cell.listener == columns[at][i].listener
    }
  }

  prove every listener, row in rows {
    every index in 0..row.size {
      is_cell(items, Cell { listener, index }) and is_placed(columns, Cell { listener, index })
    }
  }

  prove every row in rows {
    every stray in row {
      any ballot in ballots { ballot.strays.has(stray) }
    }
  }
}

spec fn is_picked(strays: [Stray], rows: [List<Stray>], column: [Cell]) -> Bool {
  strays.size == column.size and every i, cell in column {
    cell.listener < rows.size and rows[cell.listener].get(cell.index) == strays[i]
  }
}

// Each listener's row has just their strays, once each.
spec fn are_rows(rows: [List<Stray>], strays: [Stray]) -> Bool {
  (every listener, row in rows {
    row.all_distinct(stray => stray.cell)
      and every stray in row { stray.cell.listener == listener and strays.has(stray) }
  })
    and every stray in strays {
      stray.cell.listener < rows.size and rows[stray.cell.listener].has(stray)
    }
}
