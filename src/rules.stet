// What a merge promises, in terms of what the listeners wrote.
part of merge

// Each winner is among these guesses, letter for letter. It's only sure if one of them was.
spec fn is_faithful(decision: Decision, guesses: [Guess]) -> Bool {
  every winner in decision.winners {
    (winner.reading is :unclear | :nothing
        or any guess in guesses { guess.reading == winner.reading })
      and (not decision.is_sure
        or winner.key is :unclear | :nothing
        or any guess in guesses { guess.key == winner.key and guess.weight == certain })
  }
}

// A word or a sound has to be faithful to what was written in its very own vote.
spec fn is_as_heard(transcripts: [Transcript], vote: Vote) -> Bool {
  :speech(_, decision) | :sound(decision) = vote.entry else return true
  is_faithful(decision, written(transcripts, vote.cells))
}

spec fn names_in(item: Item) -> [Guess] {
  if item is :speech(names, _) { names } else { [] }
}

spec fn names_given(transcripts: [Transcript]) -> [Guess] {
  transcripts.flat_map(items => items.flat_map(item => names_in(item)))
}

// A speaker is voted on for a whole turn, so their name needn't be in any one word's vote. It has
// to be faithful to the names in the files. This is all that's promised of a second vote's speaker.
spec fn has_faithful_speaker(transcripts: [Transcript], entry: Entry) -> Bool {
  :speech(some(speaker), _) = entry else return true
  is_faithful(speaker, names_given(transcripts))
}

spec fn have_faithful_speakers(transcripts: [Transcript], entries: [Entry]) -> Bool {
  every entry in entries { has_faithful_speaker(transcripts, entry) }
}

// The entry is the outcome of a vote on just these cells, which are at most one from each listener.
spec fn is_vote_on(transcripts: [Transcript], cells: [Cell], entry: Entry) -> Bool {
  opaque
  is_column(transcripts, cells) and match entry {
    :time(time) => any cell in cells { item_at(transcripts, cell) == :time(time) }
    :sound(decision) => item_at(transcripts, cells[0]) is :sound(_)
      and is_outcome(decision, sound_poll(transcripts, cells), transcripts.size)
    :speech(_, decision) => item_at(transcripts, cells[0]) is :speech(_, _)
      and any is_unclear: List<Bool> {
        is_outcome(decision, speech_poll(transcripts, cells, is_unclear), transcripts.size)
      }
  }
}

spec fn has_true_speaker(
  transcripts: [Transcript],
  columns: [Column],
  place: Int,
  entry: Entry,
) -> Bool {
  match entry {
    :speech(some(speaker), _) => is_speaker_at(transcripts, columns, place, speaker)
    :speech(none, _) => not names_anyone(transcripts, columns)
    :time(_) | :sound(_) => true
  }
}

spec fn is_first_vote(
  transcripts: [Transcript],
  columns: [Column],
  place: Int,
  entry: Entry,
) -> Bool {
  columns.get(place) is some(column)
    and is_vote_on(transcripts, column, entry)
    and has_true_speaker(transcripts, columns, place, entry)
    and not (entry is :speech(_, decision) | :sound(decision) and decision.is_moved)
}

// Every column has an outcome, except perhaps a time that isn't shared.
spec fn are_first_votes(transcripts: [Transcript], columns: [Column], outcomes: [Entry?]) -> Bool {
  outcomes.size == columns.size and every place, column in columns {
    if outcomes[place] is some(entry) {
      is_first_vote(transcripts, columns, place, entry)
    } else {
      not is_boundary(transcripts, column)
        and every cell in column { item_at(transcripts, cell) is :time(_) }
    }
  }
}

pub spec fn is_silent(decision: Decision) -> Bool {
  every winner in decision.winners { winner.key is :nothing }
}

spec fn is_never_plain(entry: Entry) -> Bool {
  entry is :speech(_, decision)
    and (is_silent(decision) or (decision.is_moved and not decision.is_sure))
}

// Its cells come from the stretch that it's put in, and what it keeps is never plain.
spec fn is_second_vote(transcripts: [Transcript], columns: [Column], vote: Vote) -> Bool {
  is_vote_on(transcripts, vote.cells, vote.entry)
    and is_never_plain(vote.entry)
    and every cell in vote.cells {
      any origin, column in columns {
        column.has(cell)
          and is_unbroken(
            transcripts,
            columns,
            min(origin, vote.place),
            max(origin, vote.place) + 1,
          )
      }
    }
}

spec fn is_own_vote(transcripts: [Transcript], columns: [Column], vote: Vote) -> Bool {
  columns.get(vote.place) is some(column)
    and vote.cells == column
    and is_first_vote(transcripts, columns, vote.place, vote.entry)
}

spec fn are_true_votes(transcripts: [Transcript], columns: [Column], votes: [Vote]) -> Bool {
  every vote in votes {
    has_faithful_speaker(transcripts, vote.entry)
      and (is_own_vote(transcripts, columns, vote) or is_second_vote(transcripts, columns, vote))
  }
}

spec fn are_in_order(votes: [Vote]) -> Bool {
  every j, later in votes {
    every i in 0..j { votes[i].place <= later.place }
  }
}

// A word has at least as much behind it as silence, even if all who wrote nothing vote for silence.
spec fn has_leading_word(transcripts: [Transcript], cells: [Cell]) -> Bool {
  guesses = written(transcripts, cells)
  against = support(guesses, :nothing) + poll.absent(transcripts.size, cells).size * certain
  any guess in guesses {
    guess.key is :word(_) and support(guesses, guess.key) >= against
  }
}

// A column's own vote stands, unless it's of a time that isn't shared, or all its items lost and
// are in other votes.
spec fn is_voted_on(
  transcripts: [Transcript],
  columns: [Column],
  votes: [Vote],
  place: Int,
) -> Bool {
  column = columns.get(place) else return true
  (any vote in votes {
    vote.place == place and is_own_vote(transcripts, columns, vote)
  })
    or (not is_boundary(transcripts, column)
      and every cell in column { item_at(transcripts, cell) is :time(_) })
    or (not has_leading_word(transcripts, column) and every cell in column {
      item_at(transcripts, cell) is :speech(_, _) and any vote in votes { vote.cells.has(cell) }
    })
}

// Each word of a call that lost at several places is in a second vote.
spec fn calls_are_voted_on(transcripts: [Transcript], columns: [Column], votes: [Vote]) -> Bool {
  opaque
  any outcomes: List<Entry?> {
    any groups: List<List<Stray>> {
      are_first_votes(transcripts, columns, outcomes)
        and revote.gathers_calls(transcripts, columns, outcomes, groups)
        and are_voted_again(transcripts, columns, groups, votes)
    }
  }
}

spec fn are_voted_again(
  transcripts: [Transcript],
  columns: [Column],
  groups: [List<Stray>],
  votes: [Vote],
) -> Bool {
  every group in groups {
    every stray in group {
      any vote in votes {
        vote.cells.has(stray.cell) and is_second_vote(transcripts, columns, vote)
      }
    }
  }
}

spec fn counts_toward(transcripts: [Transcript], cell: Cell, vote: Vote) -> Bool {
  vote.cells.has(cell) and match vote.entry {
    :time(_) => true
    :speech(_, decision) | :sound(decision) => is_backed(decision, guesses_at(transcripts, cell))
  }
}

spec fn share_no_word(transcripts: [Transcript], a: Vote, b: Vote) -> Bool {
  every cell: Cell {
    not (counts_toward(transcripts, cell, a) and counts_toward(transcripts, cell, b))
  }
}

// No listener's word counts toward two words of the result, by any of its alternatives.
spec fn count_once(transcripts: [Transcript], votes: [Vote]) -> Bool {
  every j in 0..votes.size {
    every i in 0..j { share_no_word(transcripts, votes[i], votes[j]) }
  }
}

// Every shared time is there, and all that was voted on is on the side where its listener wrote it.
spec fn keep_to_shared_times(transcripts: [Transcript], votes: [Vote]) -> Bool {
  every time: Time {
    if is_shared(transcripts, time) { is_divided_at(transcripts, votes, time) }
  }
}

spec fn is_divided_at(transcripts: [Transcript], votes: [Vote], time: Time) -> Bool {
  any at, mark in votes {
    mark.entry == :time(time)
      and alignment.is_mark(transcripts, mark.cells, time)
      and divides(votes, at)
  }
}

spec fn divides(votes: [Vote], at: Int) -> Bool {
  votes.get(at) is some(mark)
    and (every i in 0..at { precedes(votes[i].cells, mark.cells) })
    and every i in at + 1..votes.size { precedes(mark.cells, votes[i].cells) }
}

pub spec fn reads_alike(a: Decision, b: Decision) -> Bool {
  a.is_sure == b.is_sure
    and a.winners.size == b.winners.size
    and every key: Reading { wins(a, key) == wins(b, key) }
}

pub spec fn are_named_alike(a: Decision?, b: Decision?) -> Bool {
  if a is some(first) and b is some(second) {
    reads_alike(first, second)
  } else {
    a is none and b is none
  }
}

// Only two things are omitted: sure silence, and a repeat of the same speaker's unclear mark.
spec fn is_omitted(before: [Entry], entry: Entry) -> Bool {
  :speech(speaker, decision) = entry else return false
  (decision.is_sure and is_silent(decision))
    or (wins(decision, :unclear)
      and before.last() is some(:speech(last_speaker, last))
      and reads_alike(decision, last)
      and are_named_alike(speaker, last_speaker))
}

spec fn shown(votes: [Vote]) -> [Entry] {
  claim every entry in result {
    any vote in votes { vote.entry == entry }
  }

  claim every vote in votes {
    result.has(vote.entry)
      or (vote.entry is :speech(_, decision)
        and ((decision.is_sure and is_silent(decision)) or wins(decision, :unclear)))
  }

  last = votes.last() else return []
  before = shown(votes[..votes.size - 1])
  if is_omitted(before, last.entry) { before } else { before + [last.entry] }
}

// No time or sound is lost, and nor is a word that's level with silence or ahead of it.
spec fn is_kept(transcripts: [Transcript], entries: [Entry], vote: Vote) -> Bool {
  if vote.entry is :speech(_, decision) {
    not has_leading_word(transcripts, vote.cells)
      or (not is_silent(decision) and not wins(decision, :unclear) and entries.has(vote.entry))
  } else {
    entries.has(vote.entry)
  }
}

// What the votes on an alignment have to meet, before they're turned into entries.
spec fn are_fair_votes(transcripts: [Transcript], columns: [Column], votes: [Vote]) -> Bool {
  is_alignment(transcripts, columns)
    and are_true_votes(transcripts, columns, votes)
    and are_in_order(votes)
    and count_once(transcripts, votes)
    and calls_are_voted_on(transcripts, columns, votes)
    and every place in 0..columns.size { is_voted_on(transcripts, columns, votes, place) }
}

// Besides being fair, the votes do no harm: nothing is invented, lost or moved past a shared time.
spec fn is_merge_by(
  transcripts: [Transcript],
  entries: [Entry],
  columns: [Column],
  votes: [Vote],
) -> Bool {
  opaque
  are_fair_votes(transcripts, columns, votes)
    and entries == shown(votes)
    and (every vote in votes {
      is_as_heard(transcripts, vote) and is_kept(transcripts, entries, vote)
    })
    and keep_to_shared_times(transcripts, votes)
}

// The entries come from fair votes on some alignment. That it's a good alignment is only tested.
pub spec fn is_merge(transcripts: [Transcript], entries: [Entry]) -> Bool {
  opaque
  any columns: List<Column> {
    any votes: List<Vote> { is_merge_by(transcripts, entries, columns, votes) }
  }
}

pub spec fn is_noted_sound(transcripts: [Transcript], cell: Cell, key: Reading) -> Bool {
  key is :sound(_)
    and item_at(transcripts, cell) is :sound(guesses)
    and any guess in guesses { guess.key == key }
}

// The listener wrote this word, doubted or not, with no alternative.
spec fn is_sole_word(transcripts: [Transcript], cell: Cell, key: Reading) -> Bool {
  key is :word(_) and item_at(transcripts, cell) is :speech(_, [only]) and only.key == key
}

spec fn are_kept_or_lost(transcripts: [Transcript], entries: [Entry], lost: [Loss]) -> Bool {
  every cell: Cell {
    every key: Reading {
      if is_sole_word(transcripts, cell, key) {
        (any entry in entries { entry is :speech(_, decision) and wins(decision, key) })
          or any loss in lost { loss.cell == cell }
      }
    }
  }
}

// Every word that a listener wrote, other than as an alternative, is in the result or its losses.
pub spec fn accounts_for_words(transcripts: [Transcript], merged: Merged) -> Bool {
  losses.are_cells(transcripts, merged.losses)
    and are_kept_or_lost(transcripts, merged.entries, merged.losses)
}

pub spec fn last_time(entries: [Entry]) -> Time? {
  last = entries.last() else return none
  if last is :time(time) { time } else { last_time(entries[..entries.size - 1]) }
}
