// Merges transcripts, by a vote on each column of their alignment.
import ./align { Cell, Column, is_alignment, is_cell, is_column, is_shared, item_at, precedes }
import ./echoes
import ./overlap { Stray, is_boundary }
import ./poll { guesses_at, sound_poll, speech_poll, written }
import ./speakers { Turn, is_speaker_at, is_speaker_of, name_poll, names_anyone }
import ./transcript { Guess, Item, Reading, Time, Transcript, certain, times_increase }
import ./vote { Decision, is_backed, is_outcome, keeps_word, support, wins }

part rules, proofs/merge

// `speaker` is none if nobody on the panel names any speaker. Speech can be decided as `nothing`,
// which is how a close call to leave a word out reaches the list for another listen.
pub type Entry = time(Time) | speech(speaker: Decision?, Decision) | sound(Decision)

pub fn merge(transcripts: [Transcript]) -> List<Entry> {
  proved require are_in_time_order(transcripts)

  // Nothing is invented, and nothing is sure that every listener doubted.
  claim every entry in result { is_faithful_entry(transcripts, entry) }

  var columns = align.columns(transcripts), entries = vote_on(transcripts, columns)
  apart = echoes.to_keep_apart(transcripts, columns, entries)
  if apart.is_empty() { return entries }

  // The first try is freed before the second is made.
  (columns, entries) = ([], [])
  vote_on(transcripts, align.columns(transcripts, apart))
}

fn vote_on(transcripts: [Transcript], columns: [Column]) -> List<Entry> {
  proved require are_in_time_order(transcripts) and is_alignment(transcripts, columns)
  claim are_faithful(transcripts, result)

  outcomes = first_vote(transcripts, columns)

  // For each column, the entries that go just before it, and how many of its cells were gathered.
  var moved_in = List.filled(columns.size, List<Entry>()), moved_out = List.filled(columns.size, 0)
  for group in overlap.scattered(transcripts, columns, outcomes) {
    invariant every moved in moved_in { are_faithful(transcripts, moved) }

    for (place, entry) in second_vote(transcripts, group) {
      invariant every moved in moved_in { are_faithful(transcripts, moved) }

      moved_in[place].push(entry)
    }

    for stray in group { moved_out[stray.place] += 1 }
  }

  var entries = List<Entry>()
  for place, outcome in take outcomes {
    invariant are_faithful(transcripts, entries)

    for entry in moved_in[place] {
      invariant are_faithful(transcripts, entries)

      keep(edit entries, entry)
    }

    if outcome is some(entry) and moved_out[place] < columns[place].size {
      keep(edit entries, entry)
    }
  }

  entries
}

// Returns each column's outcome, which is none for a time that isn't kept.
fn first_vote(transcripts: [Transcript], columns: [Column]) -> List<Entry?> {
  proved require are_in_time_order(transcripts) and is_alignment(transcripts, columns)
  claim are_first_votes(transcripts, columns, result)
  claim every outcome in result {
    if outcome is some(entry) { is_faithful_entry(transcripts, entry) }
  }

  names = speakers.decide(transcripts, columns)
  var entries = List<Entry?>(), next = List.filled(transcripts.size, 0), latest: Time? = none
  for at, column in columns {
    invariant entries.size == at
    invariant every place, outcome in entries {
      if outcome is some(entry) {
        is_first_vote(transcripts, columns, place, entry) and is_faithful_entry(transcripts, entry)
      } else {
        not is_boundary(transcripts, columns[place])
          and item_at(transcripts, columns[place][0]) is :time(_)
      }
    }

    invariant if latest is some(time) {
      any place in 0..at {
        any cell in columns[place] { item_at(transcripts, cell) == :time(time) }
      }
    }

    outcome: Entry? = match column[0].item(transcripts) {
      :time(_) => if agreed_time(transcripts, column) is some(time) and (latest else -1) < time {
        latest = time
        :time(time)
      } else {
        prove not is_boundary(transcripts, column) by { everyone_is_in(transcripts, column) }
        none
      }
      :sound(_) => :sound(poll.decide_sound(transcripts, column))
      :speech(_, _) => {
        is_unclear = overlap.unclear_at(transcripts, next)
        :speech(names[at], poll.decide_speech(transcripts, column, is_unclear))
      }
    }

    prove if outcome is some(entry) { is_first_vote(transcripts, columns, at, entry) }
    proof if outcome is some(entry) { vote_is_faithful(transcripts, columns, at, entry) }
    entries.push(outcome)
    for cell in column { next[cell.listener] = cell.index + 1 }
  }

  entries
}

// Returns each entry with the index of the column that it goes before.
fn second_vote(transcripts: [Transcript], group: [Stray]) -> List<(Size, Entry)> {
  proved require overlap.are_strays(transcripts, group)
  claim every placed in result { is_faithful_entry(transcripts, placed.1) }

  // What's kept this way is never plain.
  claim every placed in result {
    placed.1 is :speech(_, decision)
      and (decision.is_silence() or (decision.is_moved and not decision.is_sure))
  }

  ballots = overlap.ballots(transcripts, group)
  columns = ballots.map(ballot => ballot.strays.map(stray => stray.cell))
  names = speakers.decide(transcripts, columns)
  decisions = List.filled_by(
    ballots.size,
    at => decide_again(transcripts, columns[at], ballots[at].is_unclear),
  )
  places = overlap.places(transcripts, ballots, decisions)
  prove every at in 0..ballots.size {
    is_faithful_entry(transcripts, :speech(names[at], decisions[at]))
  } by {
    vote_is_faithful(transcripts, columns, at, :speech(names[at], decisions[at]))
  }

  List.filled_by(ballots.size, at => (places[at], :speech(names[at], decisions[at])))
}

fn decide_again(transcripts: [Transcript], column: Column, is_unclear: List<Bool>) -> Decision {
  claim is_outcome(result, speech_poll(transcripts, column, is_unclear), transcripts.size)
  claim result.is_silence() or (result.is_moved and not result.is_sure)

  poll.decide_speech(transcripts, column, is_unclear).moved()
}

// Takes the middle time, or the earlier of two, so that it's one that a listener wrote.
fn agreed_time(transcripts: [Transcript], column: Column) -> Time? {
  claim (result is none) == (2 * column.size < transcripts.size)
  claim if result is some(time) {
    any cell in column { item_at(transcripts, cell) == :time(time) }
  }

  if 2 * column.size < transcripts.size { return none }
  times = column.map(cell => {
    :time(time) = cell.item(transcripts) else panic("a column is of one kind")
    time
  })

  times.sorted()[(times.size - 1) / 2]
}

fn keep(edit entries: List<Entry>, take entry: Entry) {
  if entry is :speech(speaker, decision) and not is_worth_keeping(entries, speaker, decision) {
    return
  }

  entries.push(entry)
}

// Drops what the panel is sure wasn't said, and the repeats within one stretch of unclear speech.
fn is_worth_keeping(entries: [Entry], speaker: Decision?, decision: Decision) -> Bool {
  if decision.is_sure and decision.is_silence() { return false }
  some(:speech(last_speaker, last)) = entries.last() else return true
  not (decision.is_unclear() and decision.reads_as(last) and is_same_speaker(speaker, last_speaker))
}

pub fn is_same_speaker(a: Decision?, b: Decision?) -> Bool {
  if a is some(first) and b is some(second) { first.reads_as(second) } else { a == b }
}
