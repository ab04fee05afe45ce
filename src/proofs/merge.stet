// Why the votes keep the rules in rules.stet.
part of merge

proof fn speaker_is_faithful(
  transcripts: [Transcript],
  columns: [Column],
  place: Int,
  entry: Entry,
) {
  require has_true_speaker(transcripts, columns, place, entry)
  claim has_faithful_speaker(transcripts, entry)

  if entry is :speech(some(speaker), _) {
    prove every start: Size {
      every turn: Turn {
        if is_speaker_of(transcripts, columns, start, turn, speaker) {
          is_faithful(speaker, names_given(transcripts))
        }
      }
    } by {
      turn_is_faithful(transcripts, columns, start, turn, speaker)
    }
  }
}

proof fn turn_is_faithful(
  transcripts: [Transcript],
  columns: [Column],
  start: Size,
  turn: Turn,
  speaker: Decision,
) {
  require is_speaker_of(transcripts, columns, start, turn, speaker)
  claim is_faithful(speaker, names_given(transcripts))

  prove is_faithful(speaker, name_poll(turn.names))
  prove every cell: Cell {
    every guess in names_in(item_at(transcripts, cell)) { names_given(transcripts).has(guess) }
  }

  prove every _, name in turn.names {
    every guess in name { names_given(transcripts).has(guess) }
  }
}

proof fn everyone_is_in(transcripts: [Transcript], column: [Cell]) {
  require is_column(transcripts, column)
  claim every listener in 0..transcripts.size {
    column.size != transcripts.size or any cell in column { cell.listener == listener }
  } by {
    pigeonhole_in_range(
      column.map(cell => Int(cell.listener)) + [listener],
      each => each,
      0,
      transcripts.size,
    )
  }
}

spec fn is_gathered(groups: [List<Stray>], cell: Cell) -> Bool {
  any group in groups {
    any stray in group { stray.cell == cell }
  }
}

spec fn are_groups(
  transcripts: [Transcript],
  columns: [Column],
  outcomes: [Entry?],
  groups: [List<Stray>],
) -> Bool {
  (every group in groups { revote.is_group(transcripts, columns, outcomes, group) })
    and every j in 0..groups.size {
      every i in 0..j { revote.are_disjoint(groups[i], groups[j]) }
    }
}

spec fn are_votes_on_group(transcripts: [Transcript], group: [Stray], votes: [Vote]) -> Bool {
  (every at, vote in votes {
    is_vote_on(transcripts, vote.cells, vote.entry)
      and has_true_speaker(transcripts, votes.map(each => each.cells), at, vote.entry)
      and has_faithful_speaker(transcripts, vote.entry)
      and is_never_plain(vote.entry)
      and (any stray in group { stray.place == vote.place })
      and every cell in vote.cells {
        any stray in group { stray.cell == cell }
      }
  })
    and (every stray in group {
      any vote in votes { vote.cells.has(stray.cell) }
    })
    and count_once(transcripts, votes)
}

proof fn ballots_are_voted_on(
  transcripts: [Transcript],
  group: [Stray],
  ballots: [Ballot],
  columns: [Column],
  votes: [Vote],
) {
  require revote.are_ballots(transcripts, group, ballots), votes.size == ballots.size
  require columns == ballots.map(ballot => revote.cells_of(ballot.strays))
  require every at, vote in votes { vote.cells == columns[at] and is_never_plain(vote.entry) }
  require every at, vote in votes { is_vote_on(transcripts, columns[at], vote.entry) }
  require every at, vote in votes { has_true_speaker(transcripts, columns, at, vote.entry) }
  require every vote in votes {
    any stray in group { stray.place == vote.place }
  }

  claim are_votes_on_group(transcripts, group, votes)

  prove every at, vote in votes { has_faithful_speaker(transcripts, vote.entry) } by {
    speaker_is_faithful(transcripts, columns, at, vote.entry)
  }

  prove every at, ballot in ballots {
    every stray in ballot.strays { votes[at].cells.has(stray.cell) }
  }

  prove every at, vote in votes {
    every cell in vote.cells {
      any stray in ballots[at].strays { stray.cell == cell }
    }
  }

  prove votes.map(vote => vote.cells) == columns
  prove count_once(transcripts, votes)
}

spec fn are_second_votes(
  transcripts: [Transcript],
  columns: [Column],
  groups: [List<Stray>],
  votes: [Vote],
) -> Bool {
  (every vote in votes {
    has_faithful_speaker(transcripts, vote.entry)
      and is_second_vote(transcripts, columns, vote)
      and every cell in vote.cells { is_gathered(groups, cell) }
  })
    and (every cell: Cell {
      if is_gathered(groups, cell) {
        any vote in votes { vote.cells.has(cell) }
      }
    })
    and count_once(transcripts, votes)
}

proof fn group_is_added(
  transcripts: [Transcript],
  columns: [Column],
  outcomes: [Entry?],
  groups: [List<Stray>],
  at: Int,
  votes: [Vote],
  more: [Vote],
) {
  require are_groups(transcripts, columns, outcomes, groups), 0 <= at < groups.size
  require are_second_votes(transcripts, columns, groups[..at], votes)
  require are_votes_on_group(transcripts, groups[at], more)
  claim are_second_votes(transcripts, columns, groups[..at + 1], votes + more)

  prove every vote in more { is_second_vote(transcripts, columns, vote) }
}

// `votes` has the second votes, and the first votes of the columns before `end`.
spec fn is_filled_to(
  transcripts: [Transcript],
  columns: [Column],
  second: [Vote],
  votes: [Vote],
  end: Int,
) -> Bool {
  are_true_votes(transcripts, columns, votes)
    and count_once(transcripts, votes)
    and second.size <= votes.size
    and (every at, vote in votes {
      if at < second.size {
        vote == second[at]
      } else {
        vote.place < end and is_own_vote(transcripts, columns, vote)
      }
    })
    and every place in 0..end { is_voted_on(transcripts, columns, votes, place) }
}

proof fn gathered_cells_lost(
  transcripts: [Transcript],
  columns: [Column],
  outcomes: [Entry?],
  groups: [List<Stray>],
  place: Int,
) {
  require alignment.are_columns(transcripts, columns),
    are_groups(transcripts, columns, outcomes, groups)
  require 0 <= place < columns.size
  claim every cell in columns[place] {
    if is_gathered(groups, cell) {
      outcomes.get(place) is some(some(:speech(_, decision)))
        and not is_backed(decision, guesses_at(transcripts, cell))
    }
  }
}

proof fn first_vote_is_added(
  transcripts: [Transcript],
  columns: [Column],
  outcomes: [Entry?],
  groups: [List<Stray>],
  second: [Vote],
  votes: [Vote],
  vote: Vote,
) {
  require alignment.are_columns(transcripts, columns),
    are_groups(transcripts, columns, outcomes, groups)
  require are_second_votes(transcripts, columns, groups, second)
  require is_filled_to(transcripts, columns, second, votes, vote.place)
  require outcomes.get(vote.place) is some(some(entry)) and entry == vote.entry
  require is_own_vote(transcripts, columns, vote), has_faithful_speaker(transcripts, vote.entry)
  claim is_filled_to(transcripts, columns, second, votes + [vote], vote.place + 1)

  gathered_cells_lost(transcripts, columns, outcomes, groups, vote.place)
}

proof fn column_is_passed(
  transcripts: [Transcript],
  columns: [Column],
  outcomes: [Entry?],
  groups: [List<Stray>],
  second: [Vote],
  votes: [Vote],
  place: Int,
) {
  require alignment.are_columns(transcripts, columns),
    are_groups(transcripts, columns, outcomes, groups)
  require are_first_votes(transcripts, columns, outcomes), 0 <= place < columns.size
  require are_second_votes(transcripts, columns, groups, second)
  require is_filled_to(transcripts, columns, second, votes, place)
  require outcomes[place] is none or every cell in columns[place] { is_gathered(groups, cell) }
  claim is_filled_to(transcripts, columns, second, votes, place + 1)

  gathered_cells_lost(transcripts, columns, outcomes, groups, place)
  if outcomes[place] is some(entry) { leading_word_wins(transcripts, columns[place], entry) }

  prove is_voted_on(transcripts, columns, votes, place)
}

proof fn leading_word_wins(transcripts: [Transcript], cells: [Cell], entry: Entry) {
  require is_vote_on(transcripts, cells, entry)
  claim if entry is :speech(_, decision) and has_leading_word(transcripts, cells) {
    is_won(transcripts, cells, decision)
  }

  if entry is :speech(_, decision) and has_leading_word(transcripts, cells) {
    prove every is_unclear: List<Bool> {
      if is_outcome(decision, speech_poll(transcripts, cells, is_unclear), transcripts.size) {
        is_won(transcripts, cells, decision)
      }
    } by {
      poll.blanks_back_no_word(transcripts, cells, is_unclear)
      vote.word_beats_silence(
        decision,
        speech_poll(transcripts, cells, is_unclear),
        transcripts.size,
      )
    }
  }
}

spec fn is_won(transcripts: [Transcript], cells: [Cell], decision: Decision) -> Bool {
  not is_silent(decision)
    and not wins(decision, :unclear)
    and any cell in cells { is_backed(decision, guesses_at(transcripts, cell)) }
}

proof fn order_is_free(
  transcripts: [Transcript],
  columns: [Column],
  votes: [Vote],
  sorted: [Vote],
) {
  require is_permutation(sorted, votes),
    are_true_votes(transcripts, columns, votes),
    count_once(transcripts, votes)
  require every place in 0..columns.size { is_voted_on(transcripts, columns, votes, place) }
  claim are_true_votes(transcripts, columns, sorted), count_once(transcripts, sorted)
  claim every place in 0..columns.size { is_voted_on(transcripts, columns, sorted, place) }
}

proof fn vote_is_as_heard(transcripts: [Transcript], held: Vote) {
  require is_vote_on(transcripts, held.cells, held.entry)
  claim is_as_heard(transcripts, held)

  if held.entry is :speech(_, decision) {
    prove every is_unclear: List<Bool> {
      if is_outcome(decision, speech_poll(transcripts, held.cells, is_unclear), transcripts.size) {
        is_faithful(decision, written(transcripts, held.cells))
      }
    } by {
      // The poll also has absent listeners' votes, but none of those is for a word.
      poll.blanks_back_no_word(transcripts, held.cells, is_unclear)
    }
  }
}

proof fn boundary_divides(transcripts: [Transcript], columns: [Column], votes: [Vote], at: Int) {
  require alignment.are_columns(transcripts, columns),
    are_true_votes(transcripts, columns, votes),
    are_in_order(votes),
    count_once(transcripts, votes)
  require 0 <= at < votes.size
  require is_own_vote(transcripts, columns, votes[at]), is_boundary(transcripts, votes[at].cells)
  claim divides(votes, at)
}

proof fn votes_do_no_harm(transcripts: [Transcript], columns: [Column], votes: [Vote]) {
  require are_fair_votes(transcripts, columns, votes)
  claim every held in votes {
    is_as_heard(transcripts, held) and is_kept(transcripts, shown(votes), held)
  } by {
    vote_is_as_heard(transcripts, held)
    leading_word_wins(transcripts, held.cells, held.entry)
  }

  claim keep_to_shared_times(transcripts, votes)

  prove every place, column in columns {
    every time: Time {
      if alignment.is_mark(transcripts, column, time) { is_divided_at(transcripts, votes, time) }
    }
  } by {
    mark_is_kept(transcripts, columns, votes, place, time)
  }
}

proof fn mark_is_kept(
  transcripts: [Transcript],
  columns: [Column],
  votes: [Vote],
  place: Int,
  time: Time,
) {
  require alignment.are_columns(transcripts, columns), are_true_votes(transcripts, columns, votes)
  require are_in_order(votes), count_once(transcripts, votes)
  require 0 <= place < columns.size, alignment.is_mark(transcripts, columns[place], time)
  require is_voted_on(transcripts, columns, votes, place)
  claim is_divided_at(transcripts, votes, time)

  if votes.find_where(vote => vote.place == place and is_own_vote(transcripts, columns, vote))
      is some(at) {
    boundary_divides(transcripts, columns, votes, at)
  }
}

spec fn has_sound_share(entries: [Entry], key: Reading) -> Bool {
  any entry in entries { entry is :sound(decision) and has_share(decision, key) }
}

pub proof fn sound_has_share(
  transcripts: [Transcript],
  entries: [Entry],
  cell: Cell,
  key: Reading,
) {
  require is_merge(transcripts, entries), is_noted_sound(transcripts, cell, key)
  claim has_sound_share(entries, key)

  prove every columns: List<Column> {
    every votes: List<Vote> {
      if is_merge_by(transcripts, entries, columns, votes) { has_sound_share(entries, key) }
    }
  } by {
    sound_is_voted_on(transcripts, entries, columns, votes, cell, key)
  }
}

proof fn sound_is_voted_on(
  transcripts: [Transcript],
  entries: [Entry],
  columns: [Column],
  votes: [Vote],
  cell: Cell,
  key: Reading,
) {
  require is_merge_by(transcripts, entries, columns, votes), is_noted_sound(transcripts, cell, key)
  claim has_sound_share(entries, key)

  prove alignment.is_placed(columns, cell)
  prove every held in votes {
    if held.cells.has(cell) { held.entry is :sound(decision) and has_share(decision, key) }
  } by {
    sound_is_polled(transcripts, held, cell, key)
  }
}

proof fn sound_is_polled(transcripts: [Transcript], held: Vote, cell: Cell, key: Reading) {
  require is_vote_on(transcripts, held.cells, held.entry), held.cells.has(cell)
  require is_noted_sound(transcripts, cell, key)
  claim held.entry is :sound(decision) and has_share(decision, key)
}

proof fn words_are_kept_or_lost(
  transcripts: [Transcript],
  columns: [Column],
  votes: [Vote],
  lost: [Loss],
) {
  require are_true_votes(transcripts, columns, votes), are_losses(transcripts, votes, lost)
  claim are_kept_or_lost(transcripts, shown(votes), lost)

  prove every held in votes {
    if held.entry is :speech(_, decision) and keeps_word(decision) { shown(votes).has(held.entry) }
  } by {
    word_is_not_unclear(transcripts, held)
  }
}

proof fn word_is_not_unclear(transcripts: [Transcript], held: Vote) {
  require is_vote_on(transcripts, held.cells, held.entry)
  claim if held.entry is :speech(_, decision) and keeps_word(decision) {
    not wins(decision, :unclear)
  }
}
