// A time mark belongs just before the next word that its listener wrote. Likeness alone can leave
// it before words that they missed, where it would count for another turn.
import ./alignment { Cell, Column, is_column }
import ./majority { is_at_least_half }
import ./ranges
import ./slots { Moves, Slot }
import ./transcript { Reading, Time, Transcript, are_near, keys_of }

// What a listener wrote after a mark, as far as their next one.
type Mark {
  cell: Cell,
  place: Size,
  time: Time,
  following: List<(Cell, Size)> = [],  // each item, with its place
  speaker: List<Reading>? = none,      // of the first word
  first_word: List<Reading>? = none,
  is_unclear: Bool = false,    // unclear speech came before any word, and may cover others' words
  word_place: Size? = none,    // the first place where at least half of the panel wrote anything
  agreed_place: Size? = none,  // the first of those where another listener has the same word
}

// Returns the new slots of the items that have to move.
pub fn moves(transcripts: [Transcript], columns: [Column]) -> Moves {
  proved require every column in columns { is_column(transcripts, column) }

  marks = marks_in(transcripts, columns)
  var by_target = Map<Size, List<Mark>>(), moved: Moves = Map()
  for at, mark in marks {
    if target_place(marks, at) is some(target) { by_target.get_or_insert(target, []).push(mark) }
  }

  var last_kept = -1
  for place, column in columns {
    if by_target.get(place) is some(group) and group.last() is some(last) {
      slot = if last.place > last_kept {
        slots.in_column(last.place)
      } else {
        missed_start(marks, group, last.place, place, moved) else slots.mark_before(place)
      }

      for mark in group { mark.move_to(slot, edit moved) }
    }

    if may_be_kept(transcripts, column) { last_kept = place }
  }

  moved
}

fn may_be_kept(transcripts: [Transcript], column: Column) -> Bool {
  proved require is_column(transcripts, column)

  is_at_least_half(column.size, transcripts.size) and column[0].item(transcripts) is not :time(_)
}

// Returns them in order of place.
fn marks_in(transcripts: [Transcript], columns: [Column]) -> List<Mark> {
  proved require every column in columns { is_column(transcripts, column) }

  var marks = List<Mark>(), latest = Map<Size, Size>()
  for place, column in columns {
    for cell in column {
      invariant every _, at in latest { at < marks.size }

      item = cell.item(transcripts)
      if item is :time(time) {
        latest[cell.listener] = marks.size
        marks.push(Mark { cell, place, time })
        continue
      }

      at = latest.get(cell.listener) else continue
      edit mark = marks[at]
      mark.following.push((cell, place))
      if item is :speech(names, guesses) and mark.speaker is none {
        mark.speaker = keys_of(names)
        mark.first_word = keys_of(guesses)
      }

      if item.is_unclear() { mark.is_unclear = true }
      if item.is_unclear() or not may_be_kept(transcripts, column) { continue }
      if mark.word_place is none and not mark.is_unclear { mark.word_place = place }
      keys = keys_of(item.guesses())
      if column.count(other => keys_of(other.item(transcripts).guesses()) == keys) > 1 {
        mark.agreed_place = place
        latest.swap_remove(cell.listener)
      }
    }
  }

  marks
}

// Returns the place of the word that this mark goes before. That's its listener's next, unless the
// times show that the words after it were lined up with the wrong turn.
fn target_place(marks: [Mark], at: Size) -> Size? {
  proved require at < marks.size

  mark = marks[at]
  others = ranges.between(marks, mark.place, mark.place + 1, place_of)
    .filter(other => other.cell != mark.cell)
  near = others.filter(other => are_near(other.time, mark.time))
  if near.is_empty() and not others.is_empty() {
    return place_of_near_word(marks, mark) else mark.word_place
  }

  // The other listener may have marked a silence, and then the word.
  if near.any(other => other.following.is_empty()) { return none }

  // A repeated word may be matched with a later copy.
  own = try mark.word_place
  twins = near.filter(other => other.time == mark.time or other.first_word == mark.first_word)
  min(own, twins.filter_map(other => other.word_place).min() else own)
}

// A stray word may be matched with a turn that its listener missed. So this looks for a near mark
// as far as their first agreed word, and returns the place of its word.
fn place_of_near_word(marks: [Mark], mark: Mark) -> Size? {
  end = try mark.agreed_place
  for other in ranges.between(marks, mark.place + 1, end, place_of) {
    if are_near(other.time, mark.time) and other.word_place is some(place) and place <= end {
      return place
    }
  }

  none
}

fn place_of(mark: Mark) -> Int { mark.place }

// The group's listeners all missed the words before `target`. If those follow a mark with their
// time, or nearly that and their speaker, they're the start of the same turn. Returns that mark's
// slot.
fn missed_start(marks: [Mark], group: [Mark], start: Size, target: Size, moved: Moves) -> Slot? {
  other = try ranges.between(marks, start, target, place_of).last_where(mark => {
    (mark.word_place else -1) < target
      and not group.any(own => own.cell.listener == mark.cell.listener)
  })

  if not group.any(
    own => own.time == other.time
      or (are_near(own.time, other.time) and own.speaker == other.speaker)
  ) {
    return none
  }

  moved.get(other.cell) else slots.in_column(other.place)
}

// What the listener wrote after the mark has to stay after it.
fn Mark.move_to(self, slot: Slot, edit moved: Moves) {
  if slot == slots.in_column(@place) { return }
  moved[@cell] = slot
  for (cell, place) in @following {
    if slots.in_column(place) < slot { moved[cell] = slot.carrying(place) }
  }
}
