// Collects the guesses for each vote, from the listeners' items at that place.
import ./alignment { Cell, Column, is_cell, is_column, item_at }
import ./transcript { Guess, Item, Reading, Transcript, certain }
import ./vote { Decision, is_outcome, support }

pub spec fn guesses_at(transcripts: [Transcript], cell: Cell) -> [Guess] {
  match item_at(transcripts, cell) {
    :time(_) => []
    :speech(_, guesses) | :sound(guesses) => guesses
  }
}

// The guesses of each cell, once.
pub spec fn written(transcripts: [Transcript], cells: [Cell]) -> [Guess] {
  claim every guess in result {
    any cell in cells { guesses_at(transcripts, cell).has(guess) }
  }

  cells.flat_map(cell => guesses_at(transcripts, cell))
}

// A vote that isn't for any word.
spec fn blank(is_unclear: Bool) -> Guess {
  reading: Reading = if is_unclear { :unclear } else { :nothing }
  Guess { reading, key: reading, weight: certain }
}

pub spec fn absent(listeners: Int, cells: [Cell]) -> [Int] {
  range_list(0, listeners).filter(listener => not cells.any(cell => cell.listener == listener))
}

// Each listener votes once: as they wrote, or with a blank if they wrote nothing here.
pub spec fn speech_poll(transcripts: [Transcript], cells: [Cell], is_unclear: [Bool]) -> [Guess] {
  written(transcripts, cells)
    + absent(transcripts.size, cells).map(listener => blank(is_unclear.get(listener) == true))
}

pub proof fn blanks_back_no_word(transcripts: [Transcript], cells: [Cell], is_unclear: [Bool]) {
  spec own = written(transcripts, cells)
  spec all = speech_poll(transcripts, cells, is_unclear)
  claim every guess in own { all.has(guess) }
  claim every guess in all {
    if guess.key is not :unclear | :nothing {
      own.has(guess) and support(all, guess.key) == support(own, guess.key)
    }
  }

  claim support(all, :nothing)
    <= support(own, :nothing) + absent(transcripts.size, cells).size * certain
}

// A listener with nothing in the column votes for silence, unless `is_unclear` is true of them.
pub fn decide_speech(transcripts: [Transcript], column: Column, is_unclear: [Bool]) -> Decision {
  proved require is_column(transcripts, column) and is_unclear.size == transcripts.size
  claim is_outcome(result, speech_poll(transcripts, column, is_unclear), transcripts.size)
  claim not result.is_moved

  var guesses = written_guesses(transcripts, column)
  for listener in 0..transcripts.size {
    invariant guesses
      == written(transcripts, column)
        + absent(listener, column).map(each => blank(is_unclear.get(each) == true))

    if column.any(cell => cell.listener == listener) { continue }
    guesses.push(Guess(if is_unclear[listener] { :unclear } else { :nothing }))
  }

  vote.decide(guesses, transcripts.size)
}

pub spec fn sound_poll(transcripts: [Transcript], cells: [Cell]) -> [Guess] {
  written(transcripts, cells).filter(guess => guess.key is not :nothing)
}

// A listener who didn't note a sound has no vote against it, but still counts in the panel's size.
pub fn decide_sound(transcripts: [Transcript], column: Column) -> Decision {
  proved require is_column(transcripts, column)
  claim is_outcome(result, sound_poll(transcripts, column), transcripts.size)
  claim not result.is_moved

  guesses = written_guesses(transcripts, column).filter(guess => guess.key is not :nothing)
  vote.decide(guesses, transcripts.size)
}

fn written_guesses(transcripts: [Transcript], column: Column) -> List<Guess> {
  proved require is_column(transcripts, column)
  claim result == written(transcripts, column)

  var guesses = List<Guess>()
  for cell in column { guesses.extend(cell.item(transcripts).guesses()) }
  guesses
}
