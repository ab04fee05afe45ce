// Merges transcripts, by a vote on each column of their alignment.
import ./align { Cell, Column }
import ./echoes
import ./overlap { Stray }
import ./speakers { Turn, is_speaker_at, is_speaker_of, name_poll }
import ./transcript { Guess, Item, Reading, Time, Transcript, certain }
import ./poll { sound_poll, speech_poll }
import ./vote { Decision, is_outcome }

// `speaker` is none if nobody on the panel names any speaker. Speech can be decided as `nothing`,
// which is how a close call to leave a word out reaches the list for another listen.
pub type Entry = time(Time) | speech(speaker: Decision?, Decision) | sound(Decision)

spec fn guesses_in(item: Item) -> [Guess] {
  match item {
    :time(_) => []
    :speech(speaker, guesses) => speaker + guesses
    :sound(guesses) => guesses
  }
}

// A word, a name or a sound has to be one that some listener wrote, letter for letter.
spec fn was_written(transcripts: [Transcript], reading: Reading) -> Bool {
  reading is :unclear | :nothing or any items in transcripts {
    any item in items {
      any guess in guesses_in(item) { guess.reading == reading }
    }
  }
}

spec fn was_undoubted(transcripts: [Transcript], key: Reading) -> Bool {
  key is :unclear | :nothing or any items in transcripts {
    any item in items {
      any guess in guesses_in(item) { guess.key == key and guess.weight == certain }
    }
  }
}

spec fn is_faithful(transcripts: [Transcript], decision: Decision) -> Bool {
  every winner in decision.winners {
    was_written(transcripts, winner.reading)
      and (not decision.is_sure or was_undoubted(transcripts, winner.key))
  }
}

spec fn are_genuine(transcripts: [Transcript], guesses: [Guess]) -> Bool {
  every guess in guesses {
    was_written(transcripts, guess.reading)
      and (guess.weight != certain or was_undoubted(transcripts, guess.key))
  }
}

spec fn is_faithful_entry(transcripts: [Transcript], entry: Entry) -> Bool {
  match entry {
    :time(_) => true
    :speech(none, decision) | :sound(decision) => is_faithful(transcripts, decision)
    :speech(some(speaker), decision) =>
      is_faithful(transcripts, speaker) and is_faithful(transcripts, decision)
  }
}

spec fn are_faithful(transcripts: [Transcript], entries: [Entry]) -> Bool {
  every entry in entries { is_faithful_entry(transcripts, entry) }
}

proof fn polls_are_genuine(transcripts: [Transcript], cells: [Cell], is_unclear: [Bool]) {
  claim are_genuine(transcripts, speech_poll(transcripts, cells, is_unclear))
  claim are_genuine(transcripts, sound_poll(transcripts, cells))

  prove are_genuine(transcripts, poll.written(transcripts, cells))
}

proof fn outcome_is_faithful(
  transcripts: [Transcript],
  decision: Decision,
  guesses: [Guess],
  listeners: Int,
) {
  require are_genuine(transcripts, guesses), is_outcome(decision, guesses, listeners)
  claim is_faithful(transcripts, decision)
}

proof fn speaker_is_faithful(
  transcripts: [Transcript],
  columns: [Column],
  place: Int,
  speaker: Decision,
) {
  require is_speaker_at(transcripts, columns, place, speaker)
  claim is_faithful(transcripts, speaker)

  prove every start: Size {
    every turn: Turn {
      if is_speaker_of(transcripts, columns, start, turn, speaker) {
        is_faithful(transcripts, speaker)
      }
    }
  } by {
    turn_is_faithful(transcripts, columns, start, turn, speaker)
  }
}

proof fn turn_is_faithful(
  transcripts: [Transcript],
  columns: [Column],
  start: Size,
  turn: Turn,
  speaker: Decision,
) {
  require is_speaker_of(transcripts, columns, start, turn, speaker)
  claim is_faithful(transcripts, speaker)

  prove every _, name in turn.names { are_genuine(transcripts, name) }

  outcome_is_faithful(transcripts, speaker, name_poll(turn.names), turn.names.size)
}

pub fn merge(transcripts: [Transcript]) -> List<Entry> {
  // Nothing is invented, and nothing is sure that every listener doubted.
  claim every entry in result { is_faithful_entry(transcripts, entry) }

  var columns = align.columns(transcripts), entries = vote_on(transcripts, columns)
  apart = echoes.to_keep_apart(transcripts, columns, entries)
  if apart.is_empty() { return entries }

  // The first try is freed before the second is made.
  (columns, entries) = ([], [])
  vote_on(transcripts, align.columns(transcripts, apart))
}

fn vote_on(transcripts: [Transcript], columns: [Column]) -> List<Entry> {
  proved require align.is_alignment(transcripts, columns)
  claim are_faithful(transcripts, result)

  outcomes = first_vote(transcripts, columns)

  // For each column, the entries that go just before it, and how many of its cells were gathered.
  var moved_in = List.filled(columns.size, List<Entry>()), moved_out = List.filled(columns.size, 0)
  for group in overlap.scattered(transcripts, columns, outcomes) {
    invariant every moved in moved_in { are_faithful(transcripts, moved) }

    for (place, entry) in second_vote(transcripts, group) {
      invariant every moved in moved_in { are_faithful(transcripts, moved) }

      moved_in[place].push(entry)
    }

    for stray in group { moved_out[stray.place] += 1 }
  }

  var entries = List<Entry>()
  for place, outcome in take outcomes {
    invariant are_faithful(transcripts, entries)

    for entry in moved_in[place] {
      invariant are_faithful(transcripts, entries)

      keep(edit entries, entry)
    }

    if outcome is some(entry) and moved_out[place] < columns[place].size {
      keep(edit entries, entry)
    }
  }

  entries
}

// Returns each column's outcome, which is none for a time that isn't kept.
fn first_vote(transcripts: [Transcript], columns: [Column]) -> List<Entry?> {
  proved require align.is_alignment(transcripts, columns)
  claim result.size == columns.size
  claim every outcome in result {
    if outcome is some(entry) { is_faithful_entry(transcripts, entry) }
  }

  names = decide_speakers(transcripts, columns)
  var entries = List<Entry?>(), next = List.filled(transcripts.size, 0), latest: Time? = none
  for at, column in columns {
    match transcripts[column[0].listener][column[0].index] {
      :time(_) => if agreed_time(transcripts, column) is some(time) and (latest else -1) < time {
        latest = time
        entries.push(:time(time))
      } else {
        entries.push(none)
      }
      :sound(_) => {
        decision = poll.decide_sound(transcripts, column)
        proof polls_are_genuine(transcripts, column, [])
        proof outcome_is_faithful(
          transcripts,
          decision,
          sound_poll(transcripts, column),
          transcripts.size,
        )
        entries.push(:sound(decision))
      }
      :speech(_, _) => {
        is_unclear = overlap.unclear_at(transcripts, next)
        entries.push(:speech(names[at], decide_speech(transcripts, column, is_unclear)))
      }
    }

    for cell in column { next[cell.listener] = cell.index + 1 }
  }

  entries
}

// Returns each entry with the index of the column that it goes before.
fn second_vote(transcripts: [Transcript], group: [Stray]) -> List<(Size, Entry)> {
  proved require overlap.are_strays(transcripts, group)
  claim every placed in result { is_faithful_entry(transcripts, placed.1) }

  // What's kept this way is never plain.
  claim every placed in result {
    placed.1 is :speech(_, decision)
      and (decision.is_silence() or (decision.is_moved and not decision.is_sure))
  }

  ballots = overlap.ballots(transcripts, group)
  columns = ballots.map(ballot => ballot.strays.map(stray => stray.cell))
  names = decide_speakers(transcripts, columns)
  decisions = List.filled_by(ballots.size, at => {
    decide_speech(transcripts, columns[at], ballots[at].is_unclear).moved()
  })

  places = overlap.places(transcripts, ballots, decisions)
  List.filled_by(ballots.size, at => (places[at], :speech(names[at], decisions[at])))
}

// Takes the middle time, or the earlier of two, so that it's one that a listener wrote.
fn agreed_time(transcripts: [Transcript], column: Column) -> Time? {
  if 2 * column.size < transcripts.size { return none }
  times = column.map(cell => {
    :time(time) = transcripts[cell.listener][cell.index] else panic("a column is of one kind")
    time
  })

  times.sorted()[(times.size - 1) / 2]
}

fn decide_speech(transcripts: [Transcript], column: Column, is_unclear: [Bool]) -> Decision {
  claim is_faithful(transcripts, result)

  decision = poll.decide_speech(transcripts, column, is_unclear)
  proof polls_are_genuine(transcripts, column, is_unclear)
  proof outcome_is_faithful(
    transcripts,
    decision,
    speech_poll(transcripts, column, is_unclear),
    transcripts.size,
  )
  decision
}

fn keep(edit entries: List<Entry>, take entry: Entry) {
  if entry is :speech(speaker, decision) and not is_worth_keeping(entries, speaker, decision) {
    return
  }

  entries.push(entry)
}

// Drops what the panel is sure wasn't said, and the repeats within one stretch of unclear speech.
fn is_worth_keeping(entries: [Entry], speaker: Decision?, decision: Decision) -> Bool {
  if decision.is_sure and decision.is_silence() { return false }
  some(:speech(last_speaker, last)) = entries.last() else return true
  not (decision.is_unclear() and decision.reads_as(last) and is_same_speaker(speaker, last_speaker))
}

pub fn is_same_speaker(a: Decision?, b: Decision?) -> Bool {
  if a is some(first) and b is some(second) { first.reads_as(second) } else { a == b }
}

fn decide_speakers(transcripts: [Transcript], columns: [Column]) -> List<Decision?> {
  proved require every column in columns { align.is_column(transcripts, column) }
  claim every speaker in result {
    if speaker is some(named) { is_faithful(transcripts, named) }
  }

  found = speakers.decide(transcripts, columns)
  prove every place, speaker in found {
    if speaker is some(named) { is_faithful(transcripts, named) }
  } by {
    if speaker is some(each) { speaker_is_faithful(transcripts, columns, place, each) }
  }

  found
}
