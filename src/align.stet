// Lines up the listeners' items in columns. Each stretch between shared times has these passes:
//
// 1. Its items are matched: word for word if everyone wrote the same words, and otherwise by
//    likeness, around the timed turns that most wrote (anchors.stet).
// 2. An unfinished file's last words move back to the start that they copy (endings.stet). It takes
//    the columns of the first pass to see where the two files fell out of step.
// 3. Each time mark moves up to its listener's next word (marks.stet). This comes last, since a
//    word that moved afterward would leave its mark behind.
import ./alignment { Cell, Column, is_alignment, is_mark, is_placed }
import ./anchors
import ./endings
import ./marks
import ./rows { by_likeness }
import ./slots
import ./stretches { Stretch, columns_join, is_below, is_done_up_to, is_stretch, line_up }
import ./transcript { Transcript, are_in_time_order, has_no_time, have_same_keys }

// Lines up the listeners' whole files. Two cells in `apart` aren't matched if they give one word to
// different speakers.
pub fn files(transcripts: [Transcript], apart: Set<Cell> = Set()) -> List<Column> {
  proved require are_in_time_order(transcripts)

  // Every item is placed once and in order, and each shared time has a column of its own.
  claim is_alignment(transcripts, result)

  times = stretches.shared_times(transcripts)
  var columns = List<Column>(), rest = stretches.whole(transcripts)
  for at, time in times {
    invariant every listener, start in rest.starts {
      if at == 0 {
        start == 0
      } else {
        transcripts[listener].get(start - 1) == :time(times[at - 1])
      }
    }

    invariant every cell: Cell { is_placed(columns, cell) == is_below(cell, rest.starts) }
    invariant every done in 0..at {
      any column in columns { is_mark(transcripts, column, times[done]) }
    }

    stretch = rest.before_time(transcripts, time)
    found = with_marks_moved(transcripts, stretch, matched(transcripts, stretch, apart))
    proof columns_join(transcripts, columns, found, stretch.starts)
    columns.append(found)
    mark = stretch.next_cells()
    rest.skip_past(mark)
    proof columns_join(transcripts, columns, [mark], stretch.ends)
    columns.push(mark)
  }

  // Every file reaches the last shared time, so only this stretch can have one that stops early.
  ending = with_endings_moved(transcripts, rest, matched(transcripts, rest, apart))
  last = with_marks_moved(transcripts, rest, ending)
  proof columns_join(transcripts, columns, last, rest.starts)
  columns.append(last)
  columns
}

// Lines up short phrases by themselves, such as a listener's alternatives or the copies of a call.
pub fn phrases(transcripts: [Transcript]) -> List<Column> {
  proved require every items in transcripts { has_no_time(items) }
  claim is_alignment(transcripts, result)

  matched(transcripts, stretches.whole(transcripts), Set())
}

fn matched(transcripts: [Transcript], stretch: Stretch, apart: Set<Cell>) -> List<Column> {
  proved require is_stretch(transcripts, stretch)
  claim line_up(transcripts, result, stretch)

  if anchors.are_out_of_step(transcripts, stretch) {
    return by_likeness(transcripts, stretch, apart)
  }

  word_for_word(transcripts, stretch, apart) else by_likeness(transcripts, stretch, apart)
}

fn with_endings_moved(
  transcripts: [Transcript],
  stretch: Stretch,
  take columns: List<Column>,
) -> List<Column> {
  proved require is_stretch(transcripts, stretch) and line_up(transcripts, columns, stretch)
  claim line_up(transcripts, result, stretch)

  moves = endings.moves(transcripts, columns)
  slots.rearranged(transcripts, stretch, columns, moves)
}

fn with_marks_moved(
  transcripts: [Transcript],
  stretch: Stretch,
  take columns: List<Column>,
) -> List<Column> {
  proved require is_stretch(transcripts, stretch) and line_up(transcripts, columns, stretch)
  claim line_up(transcripts, result, stretch)

  if not stretch.has_marks(transcripts) { return columns }
  moves = marks.moves(transcripts, columns)
  slots.rearranged(transcripts, stretch, columns, moves)
}

// If everyone wrote the same words, no likeness of names, times or sounds may pull them out of
// line. Returns none if they didn't, or if any has to be kept apart.
fn word_for_word(transcripts: [Transcript], stretch: Stretch, apart: Set<Cell>) -> List<Column>? {
  proved require is_stretch(transcripts, stretch)
  claim if result is some(found) { line_up(transcripts, found, stretch) }

  var columns = List<Column>(), rest = copy stretch
  loop {
    invariant is_done_up_to(transcripts, columns, stretch, rest)

    pause = rest.before_speech(transcripts)
    between = by_likeness(transcripts, pause, apart)
    proof columns_join(transcripts, columns, between, pause.starts)
    columns.append(between)
    if pause == rest { return columns }

    word = pause.next_cells()
    if word.any(cell => cell.index == rest.ends[cell.listener] or apart.has(cell)) { return none }
    first = word[0].item(transcripts).guesses()
    if not word.all(cell => have_same_keys(cell.item(transcripts).guesses(), first)) { return none }
    rest.skip_past(word)
    proof columns_join(transcripts, columns, [word], pause.ends)
    columns.push(word)
  }
}
