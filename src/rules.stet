// What a merge promises, in terms of what the listeners wrote.
part of merge

spec fn guesses_in(item: Item) -> [Guess] {
  match item {
    :time(_) => []
    :speech(speaker, guesses) => speaker + guesses
    :sound(guesses) => guesses
  }
}

// A word, a name or a sound has to be one that some listener wrote, letter for letter.
spec fn was_written(transcripts: [Transcript], reading: Reading) -> Bool {
  reading is :unclear | :nothing or any items in transcripts {
    any item in items {
      any guess in guesses_in(item) { guess.reading == reading }
    }
  }
}

spec fn was_undoubted(transcripts: [Transcript], key: Reading) -> Bool {
  key is :unclear | :nothing or any items in transcripts {
    any item in items {
      any guess in guesses_in(item) { guess.key == key and guess.weight == certain }
    }
  }
}

spec fn is_faithful(transcripts: [Transcript], decision: Decision) -> Bool {
  every winner in decision.winners {
    was_written(transcripts, winner.reading)
      and (not decision.is_sure or was_undoubted(transcripts, winner.key))
  }
}

spec fn are_genuine(transcripts: [Transcript], guesses: [Guess]) -> Bool {
  every guess in guesses {
    was_written(transcripts, guess.reading)
      and (guess.weight != certain or was_undoubted(transcripts, guess.key))
  }
}

spec fn is_faithful_entry(transcripts: [Transcript], entry: Entry) -> Bool {
  match entry {
    :time(_) => true
    :speech(none, decision) | :sound(decision) => is_faithful(transcripts, decision)
    :speech(some(speaker), decision) =>
      is_faithful(transcripts, speaker) and is_faithful(transcripts, decision)
  }
}

spec fn are_faithful(transcripts: [Transcript], entries: [Entry]) -> Bool {
  every entry in entries { is_faithful_entry(transcripts, entry) }
}

pub spec fn are_in_time_order(transcripts: [Transcript]) -> Bool {
  every items in transcripts { times_increase(items) }
}

// The entry is the outcome of a vote on just these cells, which are at most one from each listener.
spec fn is_vote_on(transcripts: [Transcript], cells: [Cell], entry: Entry) -> Bool {
  is_column(transcripts, cells) and match entry {
    :time(time) => any cell in cells { item_at(transcripts, cell) == :time(time) }
    :sound(decision) => item_at(transcripts, cells[0]) is :sound(_)
      and is_outcome(decision, sound_poll(transcripts, cells), transcripts.size)
    :speech(_, decision) => item_at(transcripts, cells[0]) is :speech(_, _)
      and any is_unclear: List<Bool> {
        is_outcome(decision, speech_poll(transcripts, cells, is_unclear), transcripts.size)
      }
  }
}

spec fn has_true_speaker(
  transcripts: [Transcript],
  columns: [Column],
  place: Int,
  entry: Entry,
) -> Bool {
  match entry {
    :speech(some(speaker), _) => is_speaker_at(transcripts, columns, place, speaker)
    :speech(none, _) => not names_anyone(transcripts, columns)
    :time(_) | :sound(_) => true
  }
}

spec fn is_first_vote(
  transcripts: [Transcript],
  columns: [Column],
  place: Int,
  entry: Entry,
) -> Bool {
  columns.get(place) is some(column)
    and is_vote_on(transcripts, column, entry)
    and has_true_speaker(transcripts, columns, place, entry)
    and not (entry is :speech(_, decision) | :sound(decision) and decision.is_moved)
}

// Every column has an outcome, except perhaps a time that isn't shared.
spec fn are_first_votes(transcripts: [Transcript], columns: [Column], outcomes: [Entry?]) -> Bool {
  outcomes.size == columns.size and every place, column in columns {
    if outcomes[place] is some(entry) {
      is_first_vote(transcripts, columns, place, entry)
    } else {
      not is_boundary(transcripts, column)
        and every cell in column { item_at(transcripts, cell) is :time(_) }
    }
  }
}
