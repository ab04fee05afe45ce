// Why the votes keep the rules in rules.stet.
part of merge

proof fn polls_are_genuine(transcripts: [Transcript], cells: [Cell], is_unclear: [Bool]) {
  claim are_genuine(transcripts, speech_poll(transcripts, cells, is_unclear))
  claim are_genuine(transcripts, sound_poll(transcripts, cells))

  prove are_genuine(transcripts, poll.written(transcripts, cells))
}

proof fn outcome_is_faithful(
  transcripts: [Transcript],
  decision: Decision,
  guesses: [Guess],
  listeners: Int,
) {
  require are_genuine(transcripts, guesses), is_outcome(decision, guesses, listeners)
  claim is_faithful(transcripts, decision)
}

proof fn speaker_is_faithful(
  transcripts: [Transcript],
  columns: [Column],
  place: Int,
  speaker: Decision,
) {
  require is_speaker_at(transcripts, columns, place, speaker)
  claim is_faithful(transcripts, speaker)

  prove every start: Size {
    every turn: Turn {
      if is_speaker_of(transcripts, columns, start, turn, speaker) {
        is_faithful(transcripts, speaker)
      }
    }
  } by {
    turn_is_faithful(transcripts, columns, start, turn, speaker)
  }
}

proof fn turn_is_faithful(
  transcripts: [Transcript],
  columns: [Column],
  start: Size,
  turn: Turn,
  speaker: Decision,
) {
  require is_speaker_of(transcripts, columns, start, turn, speaker)
  claim is_faithful(transcripts, speaker)

  prove every _, name in turn.names { are_genuine(transcripts, name) }

  outcome_is_faithful(transcripts, speaker, name_poll(turn.names), turn.names.size)
}

proof fn vote_is_faithful(transcripts: [Transcript], columns: [Column], place: Int, entry: Entry) {
  require 0 <= place < columns.size, is_vote_on(transcripts, columns[place], entry)
  require has_true_speaker(transcripts, columns, place, entry)
  claim is_faithful_entry(transcripts, entry)

  cells = columns[place]
  if entry is :speech(some(speaker), _) {
    speaker_is_faithful(transcripts, columns, place, speaker)
  }

  if entry is :sound(decision) {
    polls_are_genuine(transcripts, cells, [])
    outcome_is_faithful(transcripts, decision, sound_poll(transcripts, cells), transcripts.size)
  }

  if entry is :speech(_, decision) {
    prove every is_unclear: List<Bool> {
      if is_outcome(decision, speech_poll(transcripts, cells, is_unclear), transcripts.size) {
        is_faithful(transcripts, decision)
      }
    } by {
      polls_are_genuine(transcripts, cells, is_unclear)
      outcome_is_faithful(
        transcripts,
        decision,
        speech_poll(transcripts, cells, is_unclear),
        transcripts.size,
      )
    }
  }
}

proof fn everyone_is_in(transcripts: [Transcript], column: [Cell]) {
  require is_column(transcripts, column)
  claim every listener in 0..transcripts.size {
    column.size != transcripts.size or any cell in column { cell.listener == listener }
  } by {
    pigeonhole_in_range(
      column.map(cell => Int(cell.listener)) + [listener],
      each => each,
      0,
      transcripts.size,
    )
  }
}
