// A file that stops early can have its last words matched with later copies in a longer file, since
// they're just as alike. That would hide what it lacks, so this moves them back.
import ./alignment { Cell, Column, is_column }
import ./omissions { min_stretch }
import ./ranks { Rank, Ranks, column_rank }
import ./sums
import ./transcript { Item, Transcript, key_of, keys_of }

type Placed { cell: Cell, item: read Item, rank: Rank }

// Returns the new ranks of the items that have to move. The columns end the recording.
pub fn moves(transcripts: [Transcript], columns: [Column]) -> Ranks {
  proved require every column in columns { is_column(transcripts, column) }

  var rows = List.filled(transcripts.size, List<Placed>()), moved: Ranks = Map()
  for place, column in columns {
    for cell in column {
      rows[cell.listener].push(Placed {
        cell,
        item: cell.item(transcripts),
        rank: column_rank(place),
      })
    }
  }

  // Moving one pair's words can part them from a third listener's. Ranks only fall, so this ends.
  var is_settled = false
  while not is_settled {
    is_settled = true
    for short in 0..rows.size {
      if not rows.any(row => stops_short(rows[short], row)) { continue }
      for long in 0..rows.size {
        if long == short { continue }
        (own, other) = parting(rows[short], rows[long]) else continue
        rows.edit_two(short, long, (a, b) => rejoin(edit a[own..], edit b[other..], edit moved))
        is_settled = false
      }
    }
  }

  moved
}

// A file that's only a little shorter may just have missed a word, or have put a call earlier.
fn stops_short(short: [Placed], long: [Placed]) -> Bool {
  long.size - short.size >= min_stretch or (is_start(short, long) and not is_start(long, short))
}

// Finds the first place where two rows fall out of step, although all that's left of the short one
// is just what comes next in the long one. Returns the index in each.
fn parting(short: [Placed], long: [Placed]) -> (Size, Size)? {
  claim if result is some((own, other)) { own < short.size and other < long.size }

  var own = 0, other = 0, was_in_step = true
  while own < short.size and other < long.size {
    (a, b) = (short[own].rank, long[other].rank)
    if a != b and was_in_step and is_start(short[own..], long[other..]) { return (own, other) }
    was_in_step = a == b
    if a <= b { own += 1 }
    if b <= a { other += 1 }
  }

  none
}

fn is_start(short: [Placed], long: [Placed]) -> Bool {
  same = common_size(short, long)
  same == short.size or (long.get(same) is some(next) and begins_phrase(short[same..], next.item))
}

fn common_size(short: [Placed], long: [Placed]) -> Size {
  claim result <= min(short.size, long.size)

  var size = 0
  while size < short.size and size < long.size and is_same(short[size].item, long[size].item) {
    size += 1
  }

  size
}

fn is_same(a: Item, b: Item) -> Bool {
  match a {
    :time(_) => a == b
    :speech(names, words) => b is :speech(others, _)
      and keys_of(names) == keys_of(others)
      and keys_of(words) == keys_of(b.guesses())
    :sound(sounds) => b is :sound(others) and keys_of(sounds) == keys_of(others)
  }
}

// A file may stop inside a phrase that the glossary has joined into one word in the other.
fn begins_phrase(words: [Placed], joined: Item) -> Bool {
  var rest = wording(joined) else return false
  for word in words {
    text = wording(word.item) else return false
    rest = rest.strip_prefix("{text} ") else return false
  }

  true
}

fn wording(item: Item) -> Text? {
  :speech(_, [only]) = item else return none
  if key_of(only.reading) is :word(text) { text } else { none }
}

// Gives each pair the earlier of its ranks. The words of a cut phrase go straight after its first.
fn rejoin(edit short: [Placed], edit long: [Placed], edit moved: Ranks) {
  pairs = min(common_size(short, long) + 1, min(short.size, long.size))
  var rank = Rank { place: 0 }
  for at, edit own in short {
    if at < pairs {
      rank = min(own.rank, long[at].rank)
      long[at].move_to(rank, edit moved)
    } else {
      rank = min(own.rank, Rank { ..rank, index: sums.plus(rank.index, 1) })
    }

    own.move_to(rank, edit moved)
  }
}

fn Placed.move_to(edit self, rank: Rank, edit moved: Ranks) {
  @rank = rank
  moved[@cell] = rank
}
