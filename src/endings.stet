// A file that stops early can have its last words matched with later copies in a longer file, since
// they're just as alike. That would hide what it lacks, so this moves them back.
import ./alignment { Cell, Column, is_column }
import ./omissions { min_stretch }
import ./slots { Moves, Slot }
import ./transcript { Item, Transcript, have_same_keys, key_of }

type SlottedItem { cell: Cell, item: read Item, slot: Slot }

// Returns the new slots of the items that have to move. The columns end the recording.
pub fn moves(transcripts: [Transcript], columns: [Column]) -> Moves {
  proved require every column in columns { is_column(transcripts, column) }

  var rows = List.filled(transcripts.size, List<SlottedItem>()), moved: Moves = Map()
  for place, column in columns {
    for cell in column {
      rows[cell.listener].push(SlottedItem {
        cell,
        item: cell.item(transcripts),
        slot: slots.in_column(place),
      })
    }
  }

  // Moving one pair's words can part them from a third listener's. Slots only fall, so this ends.
  var is_settled = false
  while not is_settled {
    is_settled = true
    for short in 0..rows.size {
      if not rows.any(row => stops_short(rows[short], row)) { continue }
      for long in 0..rows.size {
        if long == short { continue }
        (own, other) = parting(rows[short], rows[long]) else continue
        rows.edit_two(short, long, (a, b) => rejoin(edit a[own..], edit b[other..], edit moved))
        is_settled = false
      }
    }
  }

  moved
}

// A file that's only a little shorter may just have missed a word, or have put a call earlier.
fn stops_short(short: [SlottedItem], long: [SlottedItem]) -> Bool {
  long.size - short.size >= min_stretch or (is_start(short, long) and not is_start(long, short))
}

// Finds the first place where two rows fall out of step, although all that's left of the short one
// is just what comes next in the long one. Returns the index in each.
fn parting(short: [SlottedItem], long: [SlottedItem]) -> (Size, Size)? {
  claim if result is some((own, other)) { own < short.size and other < long.size }

  var own = 0, other = 0, was_in_step = true
  while own < short.size and other < long.size {
    (a, b) = (short[own].slot, long[other].slot)
    if a != b and was_in_step and is_start(short[own..], long[other..]) { return (own, other) }
    was_in_step = a == b
    if a <= b { own += 1 }
    if b <= a { other += 1 }
  }

  none
}

fn is_start(short: [SlottedItem], long: [SlottedItem]) -> Bool {
  same = common_size(short, long)
  same == short.size or (long.get(same) is some(next) and begins_phrase(short[same..], next.item))
}

fn common_size(short: [SlottedItem], long: [SlottedItem]) -> Size {
  claim result <= min(short.size, long.size)

  var size = 0
  while size < short.size and size < long.size and is_same(short[size].item, long[size].item) {
    size += 1
  }

  size
}

fn is_same(a: Item, b: Item) -> Bool {
  match a {
    :time(_) => a == b
    :speech(names, words) => b is :speech(others, _)
      and have_same_keys(names, others)
      and have_same_keys(words, b.guesses())
    :sound(sounds) => b is :sound(others) and have_same_keys(sounds, others)
  }
}

// A file may stop inside a phrase that the glossary has joined into one word in the other.
fn begins_phrase(words: [SlottedItem], joined: Item) -> Bool {
  var rest = wording(joined) else return false
  for word in words {
    text = wording(word.item) else return false
    rest = rest.strip_prefix("{text} ") else return false
  }

  true
}

fn wording(item: Item) -> Text? {
  :speech(_, [only]) = item else return none
  if key_of(only.reading) is :word(text) { text } else { none }
}

// Gives each pair the earlier of its slots. The words of a cut phrase go straight after its first.
fn rejoin(edit short: [SlottedItem], edit long: [SlottedItem], edit moved: Moves) {
  pairs = min(common_size(short, long) + 1, min(short.size, long.size))
  var slot = slots.in_column(0)
  for at, edit own in short {
    if at < pairs {
      slot = min(own.slot, long[at].slot)
      long[at].move_to(slot, edit moved)
    } else {
      slot = min(own.slot, slot.next_word())
    }

    own.move_to(slot, edit moved)
  }
}

fn SlottedItem.move_to(edit self, slot: Slot, edit moved: Moves) {
  @slot = slot
  moved[@cell] = slot
}
