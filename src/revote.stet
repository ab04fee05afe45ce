// When two people talk at once, listeners put one's words at different points among the other's,
// and the vote can leave them out at every point. This gathers such words for a second vote.
import ./align
import ./alignment {
  Cell, Column, are_columns, is_alignment, is_cell, is_column, is_placed, item_at,
}
import ./merge { Entry }
import ./transcript { Item, Reading, Transcript, is_unclear_at }
import ./vote { Decision, is_backed, keeps_word, wins }

part proofs/revote

// Speech that the first vote left out, from the column at `place`. `is_unclear` says, of each
// listener, whether they couldn't make out what was said there.
pub data Stray { cell: Cell, place: Size, is_unclear: List<Bool> }

// One speaker's strays, with no kept word of that speaker and no shared time among them.
// `is_scattered` is true if another speaker's kept word puts them at several places.
type Group { strays: List<Stray> = [], is_scattered: Bool = false }

// `open` has the index of the group that each speaker's next stray would join. `last_kept` is the
// place of the latest kept word, which may be that stray's own place.
type Gathering { groups: List<Group> = [], open: Map<Reading, Size> = Map(), last_kept: Int = -1 }

// One column of a second vote. `is_unclear` is as for a Stray, but covers all of their places.
pub data Ballot { strays: List<Stray>, is_unclear: List<Bool> }

// None of them counts toward its own column's outcome, by any of its alternatives.
spec fn are_unspent(
  transcripts: [Transcript],
  columns: [Column],
  entries: [Entry?],
  strays: [Stray],
) -> Bool {
  every stray in strays {
    columns.get(stray.place) is some(column)
      and column.has(stray.cell)
      and entries.get(stray.place) is some(some(:speech(_, decision)))
      and transcripts.get(stray.cell.listener) is some(items)
      and items.get(stray.cell.index) is some(:speech(_, guesses))
      and every guess in guesses {
        guess.key is :nothing or every winner in decision.winners { winner.key != guess.key }
      }
  }
}

// The column is a time that every listener marked.
pub spec fn is_boundary(transcripts: [Transcript], column: [Cell]) -> Bool {
  column.size > 0
    and item_at(transcripts, column[0]) is :time(time)
    and alignment.is_mark(transcripts, column, time)
}

pub spec fn is_unbroken(
  transcripts: [Transcript],
  columns: [Column],
  start: Int,
  end: Int,
) -> Bool {
  every place, column in columns {
    if start <= place < end { not is_boundary(transcripts, column) }
  }
}

pub spec fn are_strays(transcripts: [Transcript], strays: [Stray]) -> Bool {
  strays.all_distinct(stray => stray.cell) and every stray in strays {
    item_at(transcripts, stray.cell) is :speech(_, _) and stray.is_unclear.size == transcripts.size
  }
}

pub spec fn is_group(
  transcripts: [Transcript],
  columns: [Column],
  entries: [Entry?],
  strays: [Stray],
) -> Bool {
  are_strays(transcripts, strays)
    and are_unspent(transcripts, columns, entries, strays)
    and every a in strays {
      every b in strays { is_unbroken(transcripts, columns, a.place, b.place + 1) }
    }
}

pub spec fn are_disjoint(some_strays: [Stray], others: [Stray]) -> Bool {
  every a in some_strays {
    every b in others { a.cell != b.cell }
  }
}

spec fn is_given_to(item: Item, name: Reading) -> Bool {
  item is :speech(names, _)
    and name is :word(_)
    and (any guess in names { guess.key == name })
    and every guess in names { guess.key is not :word(_) or guess.key == name }
}

// The listener gave cell `i` of this column to just this speaker, and the vote left it out.
spec fn is_left_out(
  transcripts: [Transcript],
  columns: [Column],
  entries: [Entry?],
  place: Int,
  i: Int,
  name: Reading,
) -> Bool {
  columns.get(place) is some(column)
    and column.get(i) is some(cell)
    and is_given_to(item_at(transcripts, cell), name)
    and item_at(transcripts, cell) is :speech(_, guesses)
    and entries.get(place) is some(some(:speech(some(_), decision)))
    and not is_backed(decision, guesses)
}

// These places have no shared time, and no kept word that the result may give to this speaker.
spec fn is_gap(
  transcripts: [Transcript],
  columns: [Column],
  entries: [Entry?],
  start: Int,
  end: Int,
  name: Reading,
) -> Bool {
  is_unbroken(transcripts, columns, start, end) and every place, entry in entries {
    if start <= place < end and entry is some(:speech(some(speaker), decision)) {
      not (keeps_word(decision) and wins(speaker, name))
    }
  }
}

spec fn has_kept_word(entries: [Entry?], start: Int, end: Int) -> Bool {
  any place, entry in entries {
    start <= place < end and entry is some(:speech(some(_), decision)) and keeps_word(decision)
  }
}

spec fn has_stray(strays: [Stray], place: Int, cell: Cell) -> Bool {
  any stray in strays { stray.place == place and stray.cell == cell }
}

// One speaker's left-out words are in one group, if only others' kept words part them.
pub spec fn gathers_calls(
  transcripts: [Transcript],
  columns: [Column],
  entries: [Entry?],
  groups: [List<Stray>],
) -> Bool {
  opaque
  every name: Reading {
    every q, later in columns {
      every p in 0..q {
        every i, a in columns[p] {
          every j, b in later {
            if is_left_out(transcripts, columns, entries, p, i, name)
                and is_left_out(transcripts, columns, entries, q, j, name)
                and is_gap(transcripts, columns, entries, p, q + 1, name)
                and has_kept_word(entries, p, q + 1) {
              any group in groups { has_stray(group, p, a) and has_stray(group, q, b) }
            }
          }
        }
      }
    }
  }
}

// Returns the groups of strays that get a second vote. `entries` has each column's first outcome.
pub fn scattered(
  transcripts: [Transcript],
  columns: [Column],
  entries: [Entry?],
) -> List<List<Stray>> {
  proved require are_columns(transcripts, columns) and entries.size == columns.size

  // A word isn't gathered if it already counts toward the result, or twice, or across a shared
  // time.
  claim every group in result { is_group(transcripts, columns, entries, group) }
  claim every j in 0..result.size {
    every i in 0..j { are_disjoint(result[i], result[j]) }
  }

  claim gathers_calls(transcripts, columns, entries, result)

  var state = Gathering {}, next = List.filled(transcripts.size, 0)
  for place, column in columns {
    invariant is_sound(transcripts, columns, entries, state, place, 0)
    invariant are_open(transcripts, columns, state.groups, state.open, place)
    invariant is_complete(transcripts, columns, entries, state, place, 0, place)
    invariant are_flagged(entries, state, place) and are_within(transcripts, next)

    if is_shared_time(transcripts, column) { state.open.clear() }
    if entries[place] is some(:speech(some(speaker), decision)) {
      owners = owners_of(transcripts, column, speaker, decision)
      close(edit state.open, owners)
      if decision.has_word() { state.last_kept = place }
      prove every name in owners {
        not is_gap(transcripts, columns, entries, place, place + 1, name)
      }

      for at, cell in column {
        invariant is_sound(transcripts, columns, entries, state, place, at)
        invariant are_open(transcripts, columns, state.groups, state.open, place + 1)
        invariant is_complete(transcripts, columns, entries, state, place, at, place + 1)

        name = left_out_speaker(cell.item(transcripts), decision, owners) else continue
        stray = Stray { cell, place, is_unclear: unclear_at(transcripts, next) }
        spec before = state
        spec added = stray
        state.add(name, stray)
        proof adding_is_sound(transcripts, columns, entries, before, state, name, added, at)
        proof adding_is_complete(transcripts, columns, entries, before, state, name, added, at)
      }
    }

    for cell in column { next[cell.listener] = cell.index + 1 }
  }

  state.groups.filter(group => group.is_scattered).map(group => group.strays)
}

fn close(edit open: Map<Reading, Size>, names: [Reading]) {
  claim every name: Reading {
    open.get(name) == if names.has(name) { none } else { (old open).get(name) }
  }

  for name in names { open.swap_remove(name) }
}

fn Gathering.add(edit self, name: Reading, take stray: Stray) {
  proved require (@open.get(name) else 0) <= @groups.size
  claim is_added(old self, self, name, old stray)

  at = @open.get_or_insert(name, @groups.size)
  if at == @groups.size { @groups.push(Group {}) }
  edit group = @groups[at]
  if group.strays.first() is some(first)
      and first.place < stray.place
      and first.place <= @last_kept {
    group.is_scattered = true
  }

  group.strays.push(stray)
}

pub fn is_shared_time(transcripts: [Transcript], column: Column) -> Bool {
  proved require is_column(transcripts, column)
  claim result == is_boundary(transcripts, column)

  first = column[0].item(transcripts)
  first is :time(_)
    and column.size == transcripts.size
    and column.all(cell => cell.item(transcripts) == first)
}

// Returns whose word the column keeps, if it keeps one. A call that lost here can sway the vote on
// the speaker, so a name doesn't count if all who wrote the kept word gave it to someone else.
fn owners_of(
  transcripts: [Transcript],
  column: Column,
  speaker: Decision,
  decision: Decision,
) -> List<Reading> {
  proved require is_column(transcripts, column)
  claim every name in result { keeps_word(decision) and wins(speaker, name) }

  if not decision.has_word() { return [] }
  speaker.winners.map(winner => winner.key).filter(name => column.any(cell => {
    item = cell.item(transcripts)
    decision.is_backed_by(item.guesses()) and (speaker_of(item) else name) == name
  }))
}

// Returns the item's speaker, if it's a stray. One that lost to a word of its own speaker isn't,
// since it's another hearing of that word.
fn left_out_speaker(item: Item, decision: Decision, owners: [Reading]) -> Reading? {
  if decision.is_backed_by(item.guesses()) { return none }
  name = try speaker_of(item)
  if owners.has(name) { none } else { name }
}

// Returns the name that the listener gave, doubted or not, unless they gave several.
pub fn speaker_of(item: Item) -> Reading? {
  claim every name: Reading { (result == name) == is_given_to(item, name) }

  :speech(guesses, _) = item else return none
  name = try guesses.first_where(guess => guess.key is :word(_))
  if guesses.any(guess => guess.key is :word(_) and guess.key != name.key) { return none }
  name.key
}

pub spec fn are_within(rows: [Transcript], next: [Int]) -> Bool {
  next.size == rows.size and every listener, row in rows { 0 <= next[listener] <= row.size }
}

pub fn unclear_at(rows: [Transcript], next: [Int]) -> List<Bool> {
  proved require are_within(rows, next)

  List.filled_by(rows.size, listener => is_unclear_at(rows[listener], next[listener]))
}

pub spec fn cells_of(strays: [Stray]) -> [Cell] { strays.map(stray => stray.cell) }

// Each of the group's strays is on just one ballot, and no ballot has two from one listener.
pub spec fn are_ballots(transcripts: [Transcript], group: [Stray], ballots: [Ballot]) -> Bool {
  (every ballot in ballots {
    is_column(transcripts, cells_of(ballot.strays))
      and every stray in ballot.strays { group.has(stray) }
  })
    and (every stray in group {
      any ballot in ballots { ballot.strays.has(stray) }
    })
    and every j in 0..ballots.size {
      every i in 0..j { are_disjoint(ballots[i].strays, ballots[j].strays) }
    }
}

// Lines up a group's strays as if they had all been written at one place.
pub fn ballots(transcripts: [Transcript], group: [Stray]) -> List<Ballot> {
  proved require are_strays(transcripts, group)
  claim are_ballots(transcripts, group, result)
  claim every ballot in result { ballot.is_unclear.size == transcripts.size }

  var rows = List.filled(transcripts.size, List<Stray>())
  for at, stray in group {
    invariant rows.size == transcripts.size and are_rows(rows, group[..at])

    rows[stray.cell.listener].push(stray)
  }

  items = rows.map(row => row.map(stray => copy stray.cell.item(transcripts)))
  prove every listener, row in rows { items[listener].size == row.size }
  columns = align.phrases(items)
  var ballots = List<Ballot>(), next = List.filled(rows.size, 0)
  for at, column in columns {
    invariant ballots.size == at and are_within(items, next)

    strays = column.map(cell => rows[cell.listener][cell.index])
    var is_unclear = unclear_at(items, next)
    for listener, edit each in is_unclear {
      each = each or strays.any(stray => stray.is_unclear[listener])
    }

    ballots.push(Ballot { strays, is_unclear })
    for cell in column { next[cell.listener] = cell.index + 1 }
  }

  proof ballots_follow_rows(transcripts, group, rows, items, columns, ballots)
  ballots
}

// Returns the place for each ballot's decision. All go at the earliest place where a listener wrote
// any of what won. If nothing won, each stays where it was first written, for the list to point to.
pub fn places(transcripts: [Transcript], ballots: [Ballot], decisions: [Decision]) -> List<Size> {
  proved require decisions.size == ballots.size
  proved require every ballot in ballots {
    ballot.strays.size > 0 and every stray in ballot.strays { is_cell(transcripts, stray.cell) }
  }

  claim result.size == ballots.size
  claim every place in result {
    any ballot in ballots {
      any stray in ballot.strays { stray.place == place }
    }
  }

  var earliest = List<Size>(), winning = List<Size>()
  for at, ballot in ballots {
    // If none of the strays backs a winner, a word says more of the place than unclear speech does.
    first = ballot.strays.min_by(stray => {
      item = stray.cell.item(transcripts)
      (not decisions[at].is_backed_by(item.guesses()), item.is_unclear(), stray.place)
    })

    place = (first else never).place
    earliest.push(place)
    if not decisions[at].is_silence() { winning.push(place) }
  }

  if winning.min() is some(start) { List.filled(ballots.size, start) } else { earliest }
}
