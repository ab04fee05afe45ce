// Votes on who is speaking. There's one vote for a whole turn, so that the speaker doesn't flicker
// at each word that some listener missed.
import ./alignment { Cell, Column, is_column, item_at }
import ./majority { is_at_least_half }
import ./transcript { Guess, Transcript }
import ./vote { Decision, is_outcome }

// The speaker that each listener gave for a turn.
pub type Names = Map<Size, List<Guess>>

// `size` counts columns.
pub data Turn { size: Size, names: Names }

// Each name is one that its listener gave in these columns, and nobody gave a different one there.
spec fn are_names_in(transcripts: [Transcript], columns: [Column], names: Names) -> Bool {
  (every listener, name in names {
    any column in columns {
      any cell in column {
        cell.listener == listener
          and item_at(transcripts, cell) is :speech(given, _)
          and given == name
      }
    }
  })
    and every column in columns {
      every cell in column { is_counted(transcripts, cell, names) }
    }
}

spec fn is_counted(transcripts: [Transcript], cell: Cell, names: Names) -> Bool {
  :speech(given, _) = item_at(transcripts, cell) else return true
  names.get(cell.listener) is some(name) and are_alike(name, given)
}

spec fn are_alike(a: [Guess], b: [Guess]) -> Bool {
  a.size == b.size
    and every at, guess in a { guess.key == b[at].key and guess.weight == b[at].weight }
}

// A turn doesn't reach across a place where at least half marked a time, as they have at every time
// that the transcript keeps.
spec fn is_turn(transcripts: [Transcript], columns: [Column], names: Names) -> Bool {
  are_names_in(transcripts, columns, names) and every at, column in columns {
    at == 0
      or 2 * column.size < transcripts.size
      or any cell in column { item_at(transcripts, cell) is not :time(_) }
  }
}

pub spec fn name_poll(names: Names) -> [Guess] {
  claim every guess in result {
    any _, name in names { name.has(guess) }
  }

  claim every _, name in names {
    every guess in name { guess.key is :nothing or result.has(guess) }
  }

  names.values().flat_map(name => name).filter(guess => guess.key is not :nothing)
}

// The speaker is the outcome of a vote on a turn around this place, with one name for each listener
// who wrote any of that turn.
pub spec fn is_speaker_at(
  transcripts: [Transcript],
  columns: [Column],
  place: Int,
  speaker: Decision,
) -> Bool {
  opaque
  any start: Size {
    any turn: Turn {
      start <= place < start + turn.size
        and is_speaker_of(transcripts, columns, start, turn, speaker)
    }
  }
}

pub spec fn is_speaker_of(
  transcripts: [Transcript],
  columns: [Column],
  start: Size,
  turn: Turn,
  speaker: Decision,
) -> Bool {
  opaque
  start + turn.size <= columns.size
    and is_turn(transcripts, columns[start..start + turn.size], turn.names)
    and is_outcome(speaker, name_poll(turn.names), turn.names.size)
    and not speaker.is_moved
}

pub spec fn names_anyone(transcripts: [Transcript], columns: [Column]) -> Bool {
  any column in columns {
    any cell in column {
      item_at(transcripts, cell) is :speech(name, _) and any guess in name { guess.key is :word(_) }
    }
  }
}

proof fn names_are_polled(transcripts: [Transcript], columns: [Column], names: Names) {
  require are_names_in(transcripts, columns, names)
  claim if names_anyone(transcripts, columns) {
    any guess in name_poll(names) { guess.key is :word(_) }
  }

  prove if names_anyone(transcripts, columns) {
    any _, name in names {
      any guess in name { guess.key is :word(_) }
    }
  }
}

// Returns the speaker for each column.
pub fn decide(transcripts: [Transcript], columns: [Column]) -> List<Decision?> {
  proved require every column in columns { is_column(transcripts, column) }
  claim result.size == columns.size
  claim every place, speaker in result {
    if speaker is some(named) {
      is_speaker_at(transcripts, columns, place, named)
    } else {
      not names_anyone(transcripts, columns)
    }
  }

  var speakers = List<Decision?>(), has_names = false
  while speakers.size < columns.size {
    invariant speakers.size <= columns.size
    invariant has_names or not names_anyone(transcripts, columns[..speakers.size])
    invariant every place, speaker in speakers {
      speaker is some(named) and is_speaker_at(transcripts, columns, place, named)
    }

    start = speakers.size
    turn = first_turn(transcripts, columns[start..])
    guesses = turn.names.values().flat_map(name => name).filter(guess => guess.key is not :nothing)
    if guesses.any(guess => guess.key is :word(_)) { has_names = true }
    decision = vote.decide(guesses, turn.names.size)
    prove is_turn(transcripts, columns[start..start + turn.size], turn.names)
    prove guesses == name_poll(turn.names)
    prove is_speaker_of(transcripts, columns, start, turn, decision)
    proof names_are_polled(transcripts, columns[start..start + turn.size], turn.names)
    prove has_names or not names_anyone(transcripts, columns[start..start + turn.size])
    prove every place in start..start + turn.size {
      is_speaker_at(transcripts, columns, place, decision)
    }

    speakers.grow_by(turn.size, decision)
  }

  if has_names { speakers } else { List.filled(columns.size, none) }
}

// A turn lasts until any listener names another speaker, or at least half of them mark a time. It
// also ends at a word whose writers all missed the turn so far, or have marked a time since.
fn first_turn(transcripts: [Transcript], columns: [Column]) -> Turn {
  proved require every column in columns { is_column(transcripts, column) }
  claim min(1, columns.size) <= result.size <= columns.size
  claim is_turn(transcripts, columns[..result.size], result.names)

  var names: Names = Map(), carrying_on = Set<Size>()
  for at, column in columns {
    invariant is_turn(transcripts, columns[..at], names)

    ends_here = column.any(cell => match cell.item(transcripts) {
      :time(_) => at > 0 and is_at_least_half(column.size, transcripts.size)
      :speech(speaker, _) =>
        names.get(cell.listener) is some(known) and not is_same_name(known, speaker)
      :sound(_) => false
    })

    is_fresh = column[0].item(transcripts) is :speech(_, _)
      and not names.is_empty()
      and not column.any(cell => carrying_on.has(cell.listener))
    if ends_here or is_fresh { return Turn { size: at, names } }
    spec before = names
    for done, cell in column {
      invariant are_names_in(transcripts, columns[..at] + [column[..done]], names)
      invariant every later in column[done..] {
        names.get(later.listener) == before.get(later.listener)
      }

      match cell.item(transcripts) {
        :time(_) => _ = carrying_on.swap_remove(cell.listener)
        :speech(speaker, _) => {
          names[cell.listener] = speaker
          carrying_on.add(cell.listener)
        }
        :sound(_) => {}
      }
    }
  }

  Turn { size: columns.size, names }
}

pub fn is_same_name(a: [Guess], b: [Guess]) -> Bool {
  claim result == are_alike(a, b)

  if a.size != b.size { return false }
  for at, guess in a {
    if guess.key != b[at].key or guess.weight != b[at].weight { return false }
  }

  true
}
