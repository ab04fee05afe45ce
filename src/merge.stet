// Merges transcripts, by a vote on each column of their alignment.
import ./align
import ./alignment { Cell, Column, is_alignment, is_cell, is_column, is_shared, item_at, precedes }
import ./realign
import ./losses { Loss, are_losses }
import ./majority { is_at_least_half, is_over_half }
import ./revote { Ballot, Stray, is_boundary, is_unbroken }
import ./poll { guesses_at, sound_poll, speech_poll, written }
import ./speakers { Turn, is_speaker_at, is_speaker_of, name_poll, names_anyone }
import ./transcript { Guess, Item, Reading, Time, Transcript, are_in_time_order, certain }
import ./vote { Decision, has_share, is_backed, is_outcome, keeps_word, support, wins }

part rules, proofs/merge

// `speaker` is none if nobody on the panel names any speaker. Speech can be decided as `nothing`,
// which is how a close call to leave a word out reaches the list for another listen.
pub type Entry = time(Time) | speech(speaker: Decision?, Decision) | sound(Decision)

// `place` is the index of the column that the entry goes at, or just before.
pub data Vote { place: Size, cells: Column, entry: Entry }

fn Vote.new(place: Size, take cells: Column, take entry: Entry) -> Vote {
  Vote { place, cells, entry }
}

// `places` has the place of each entry's vote, which shows where the losses lie among the entries.
pub data Merged { entries: List<Entry>, places: List<Size>, losses: List<Loss> }
  where places.size == entries.size

pub fn merge(transcripts: [Transcript]) -> Merged {
  proved require are_in_time_order(transcripts)
  claim is_merge(transcripts, result.entries)
  claim accounts_for_words(transcripts, result)
  claim have_faithful_speakers(transcripts, result.entries)

  var columns = align.files(transcripts)
  var votes = all_votes(transcripts, columns)
  var apart = realign.to_keep_apart(transcripts, columns, votes), is_settled = apart.is_empty()

  // Keeping words apart can garble a stretch, which is then tried again without that. A try that
  // isn't the last takes cells out of `apart`, and none are ever added, so this ends.
  while not is_settled {
    // Each try is freed before the next is made.
    (columns, votes) = ([], [])
    columns = align.files(transcripts, apart)
    votes = all_votes(transcripts, columns)
    rejoined = realign.to_rejoin(transcripts, columns, votes, apart)
    apart.remove_all(Set.of(rejoined))
    is_settled = rejoined.is_empty()
  }

  result_of(transcripts, columns, votes)
}

fn result_of(transcripts: [Transcript], columns: [Column], take votes: List<Vote>) -> Merged {
  proved require are_in_time_order(transcripts) and are_fair_votes(transcripts, columns, votes)
  claim is_merge(transcripts, result.entries)
    and have_faithful_speakers(transcripts, result.entries)
  claim accounts_for_words(transcripts, result)

  spec held = votes
  proof votes_do_no_harm(transcripts, columns, votes)
  lost = losses.find(transcripts, columns, votes)
  proof words_are_kept_or_lost(transcripts, columns, votes, lost)
  var entries = List<Entry>(), places = List<Size>()
  for at, vote in take votes {
    invariant entries == shown(held[..at]) and places.size == entries.size

    keep(edit entries, take vote.entry)
    if places.size < entries.size { places.push(vote.place) }
  }

  Merged { entries, places, losses: lost }
}

fn all_votes(transcripts: [Transcript], columns: [Column]) -> List<Vote> {
  proved require are_in_time_order(transcripts) and is_alignment(transcripts, columns)
  claim are_fair_votes(transcripts, columns, result)

  outcomes = first_vote(transcripts, columns)
  spec first = outcomes
  groups = revote.scattered(transcripts, columns, outcomes)
  gathered = Set.of(groups.flat_map(group => group.map(stray => stray.cell)))
  var votes = second_votes(transcripts, groups, proof_only(columns), proof_only(outcomes))
  spec second = votes
  prove every cell: Cell { gathered.has(cell) == is_gathered(groups, cell) }
  for place, outcome in take outcomes {
    // Each column so far has had its vote, and shares no word with an earlier one.
    invariant is_filled_to(transcripts, columns, second, votes, place)

    spec before = votes
    if outcome is some(entry) and columns[place].any(cell => not gathered.has(cell)) {
      votes.push(Vote(place, columns[place], entry))
      proof first_vote_is_added(
        transcripts,
        columns,
        first,
        groups,
        second,
        before,
        votes[before.size],
      )
    } else {
      proof column_is_passed(transcripts, columns, first, groups, second, votes, place)
    }
  }

  // The sort is stable, so what a second vote put at a place goes before that column's own outcome.
  spec unsorted = votes
  votes.sort_by_int(vote => vote.place)
  proof order_is_free(transcripts, columns, unsorted, votes)
  prove are_voted_again(transcripts, columns, groups, votes)
  votes
}

fn second_votes(
  transcripts: [Transcript],
  groups: [List<Stray>],
  columns: ProofOnly<List<Column>>,
  outcomes: ProofOnly<List<Entry?>>,
) -> List<Vote> {
  proved require are_groups(transcripts, columns, outcomes, groups)
  claim are_second_votes(transcripts, columns, groups, result)

  var votes = List<Vote>()
  for at, group in groups {
    more = second_vote(transcripts, group)
    proof group_is_added(transcripts, columns, outcomes, groups, at, votes, more)
    votes.append(more)
  }

  votes
}

// Returns each column's outcome, which is none for a time that isn't kept.
fn first_vote(transcripts: [Transcript], columns: [Column]) -> List<Entry?> {
  proved require are_in_time_order(transcripts) and is_alignment(transcripts, columns)
  claim are_first_votes(transcripts, columns, result)
  claim every outcome in result {
    if outcome is some(entry) { has_faithful_speaker(transcripts, entry) }
  }

  names = speakers.decide(transcripts, columns)
  is_late = late_times(transcripts, columns)
  var entries = List<Entry?>(), next = List.filled(transcripts.size, 0), latest: Time? = none
  for at, column in columns {
    invariant entries.size == at and revote.are_within(transcripts, next)
    invariant every place, outcome in entries {
      if outcome is some(entry) {
        is_first_vote(transcripts, columns, place, entry)
          and has_faithful_speaker(transcripts, entry)
      } else {
        not is_boundary(transcripts, columns[place])
          and item_at(transcripts, columns[place][0]) is :time(_)
      }
    }

    invariant if latest is some(time) {
      any place in 0..at {
        any cell in columns[place] { item_at(transcripts, cell) == :time(time) }
      }
    }

    outcome: Entry? = match column[0].item(transcripts) {
      :time(_) => if agreed_time(transcripts, column) is some(time)
          and (latest else -1) < time
          and not is_late[at] {
        latest = time
        :time(time)
      } else {
        prove not is_boundary(transcripts, column) by { everyone_is_in(transcripts, column) }
        none
      }
      :sound(_) => :sound(poll.decide_sound(transcripts, column))
      :speech(_, _) => {
        is_unclear = revote.unclear_at(transcripts, next)
        :speech(names[at], poll.decide_speech(transcripts, column, is_unclear))
      }
    }

    prove if outcome is some(entry) { is_first_vote(transcripts, columns, at, entry) }
    proof if outcome is some(entry) { speaker_is_faithful(transcripts, columns, at, entry) }
    entries.push(outcome)
    for cell in column { next[cell.listener] = cell.index + 1 }
  }

  entries
}

fn second_vote(transcripts: [Transcript], group: [Stray]) -> List<Vote> {
  proved require revote.are_strays(transcripts, group)
  claim are_votes_on_group(transcripts, group, result)

  ballots = revote.ballots(transcripts, group)
  columns = ballots.map(ballot => ballot.strays.map(stray => stray.cell))
  names = speakers.decide(transcripts, columns)
  decisions = List.filled_by(
    ballots.size,
    at => decide_again(transcripts, columns[at], ballots[at].is_unclear),
  )
  places = revote.places(transcripts, ballots, decisions)
  votes = List.filled_by(ballots.size, at => {
    Vote(places[at], columns[at], :speech(names[at], decisions[at]))
  })

  proof ballots_are_voted_on(transcripts, group, ballots, columns, votes)
  votes
}

fn decide_again(transcripts: [Transcript], column: Column, is_unclear: List<Bool>) -> Decision {
  proved require is_column(transcripts, column) and is_unclear.size == transcripts.size
  claim is_outcome(result, speech_poll(transcripts, column, is_unclear), transcripts.size)
  claim result.is_silence() or (result.is_moved and not result.is_sure)

  poll.decide_speech(transcripts, column, is_unclear).moved()
}

// Takes the middle time, or the earlier of two, so that it's one that a listener wrote.
fn agreed_time(transcripts: [Transcript], column: Column) -> Time? {
  proved require is_column(transcripts, column) and item_at(transcripts, column[0]) is :time(_)
  claim (result is none) == (2 * column.size < transcripts.size)
  claim if result is some(time) {
    any cell in column { item_at(transcripts, cell) == :time(time) }
  }

  if not is_at_least_half(column.size, transcripts.size) { return none }
  times = column.map(cell => {
    :time(time) = cell.item(transcripts) else never
    time
  })

  times.sorted()[(times.size - 1) / 2]
}

// Returns whether each column is a time that would displace a later one which most marked exactly.
fn late_times(transcripts: [Transcript], columns: [Column]) -> List<Bool> {
  proved require every column in columns { is_column(transcripts, column) }
  claim result.size == columns.size
  claim every place, is_late in result {
    not (is_late and is_boundary(transcripts, columns[place]))
  }

  var is_late = List.filled(columns.size, false), limit: Time? = none
  for place, column in reverse columns {
    if column[0].item(transcripts) is not :time(_) { continue }
    time = agreed_time(transcripts, column) else continue
    exact = column.count(cell => cell.item(transcripts) == :time(time))
    prove if is_boundary(transcripts, column) {
      every cell in column { item_at(transcripts, cell) == :time(time) }
    }

    prove if is_boundary(transcripts, column) { exact == column.size }
    if is_over_half(exact, transcripts.size) {
      limit = time
    } else {
      is_late[place] = limit is some(next) and time >= next
    }
  }

  is_late
}

fn keep(edit entries: List<Entry>, take entry: Entry) {
  claim entries
    == if is_omitted(old entries, old entry) { old entries } else { old entries + [old entry] }

  if entry is :speech(speaker, decision) and not is_worth_keeping(entries, speaker, decision) {
    return
  }

  entries.push(entry)
}

// Drops what the panel is sure wasn't said, and the repeats within one stretch of unclear speech.
fn is_worth_keeping(entries: [Entry], speaker: Decision?, decision: Decision) -> Bool {
  if decision.is_sure and decision.is_silence() { return false }
  some(:speech(last_speaker, last)) = entries.last() else return true
  not (decision.is_unclear() and decision.reads_as(last) and is_same_speaker(speaker, last_speaker))
}

pub fn is_same_speaker(a: Decision?, b: Decision?) -> Bool {
  if a is some(first) and b is some(second) { first.reads_as(second) } else { a == b }
}
