// Listeners may have one word at one place under different names for two reasons. Someone took one
// voice for another, or someone's call was matched with the sentence that it was spoken over. This
// finds where the files show a call, so that all the rest can be taken for wrong names.
import random
import ./alignment { Column, is_column }
import ./majority { is_at_least_half, is_over_half }
import ./revote { speaker_of }
import ./transcript { Item, Reading, Transcript }

// The keys of a name and a word.
pub data Said { speaker: Reading, word: Reading }

// The columns from `start` up to `end`.
pub data Span { start: Size, end: Size } where start <= end

// Where listeners put a call at different points. In `moved`, that changed the order of their
// words. In `repeated` it needn't have, as when "zero" is called over "zero zero".
pub data Calls { moved: List<Span>, repeated: List<Span> }

// A Said, as numbers that are quick to compare. Each has a random `mark`, so that two listeners'
// totals of them are level when they've given each speaker the same words, in any order.
type Word { speaker: Size, key: Size, mark: u64 }

// A listener's word, in the column at `place`. It's extra if at least half of the panel has nothing
// there, which isn't so of a word that one of them misheard or gave to the wrong speaker.
type WordSpot { listener: Size, place: Size, word: Word, is_extra: Bool }

pub spec fn are_within(spans: [Span], size: Int) -> Bool {
  every span in spans { span.end <= size }
}

spec fn lie_within(spots: [WordSpot], size: Int) -> Bool {
  every spot in spots { spot.place < size }
}

pub fn said_in(item: Item) -> Said? {
  guess = try item.guesses().first_where(guess => guess.key is :word(_))
  Said { speaker: try speaker_of(item), word: guess.key }
}

pub fn find(transcripts: [Transcript], columns: [Column]) -> Calls {
  proved require every column in columns { is_column(transcripts, column) }
  claim are_within(result.moved, columns.size) and are_within(result.repeated, columns.size)

  places = spots_of(transcripts, columns)
  var moved = extra_words(places, transcripts.size)
  for second in 0..transcripts.size {
    for first in 0..second {
      moved.append(swaps(places, [first, second]).filter(span => {
        here = places[span.start..span.end]
        words_of(here, first).map(word => word.key) != words_of(here, second).map(word => word.key)
      }))
    }
  }

  // Equal turns with wrong names can look the same, so it takes everyone, and one turn.
  everyone: List<Size> = List.filled_by(transcripts.size, listener => listener)
  repeated = swaps(places, everyone)
    .filter(span => not columns[span.start..span.end].any(column => {
      column.size == transcripts.size and column[0].item(transcripts) is :time(_)
    }))

  Calls { moved, repeated: joined(repeated) }
}

// Makes one span of those that overlap or touch.
pub fn joined(spans: [Span]) -> List<Span> {
  claim every span in result {
    any given in spans { span.end == given.end }
  }

  var all = List<Span>()
  for span in spans.sorted_by(span => span.start) {
    if edit all.last() is some(last) and span.start <= last.end {
      last.end = max(last.end, span.end)
    } else {
      all.push(span)
    }
  }

  all
}

// Returns each column's words, apart from those that aren't one speaker's.
fn spots_of(transcripts: [Transcript], columns: [Column]) -> List<List<WordSpot>> {
  proved require every column in columns { is_column(transcripts, column) }
  claim result.size == columns.size and every spots in result { lie_within(spots, columns.size) }

  var ids = Map<Reading, Size>(), words = Map<Said, Word>(), rng = random.new(0)
  var places = List<List<WordSpot>>()
  for place, column in columns {
    var spots = List<WordSpot>()
    for cell in column {
      said = said_in(cell.item(transcripts)) else continue
      word = words.get_or_insert_by(said, () => {
        speaker = ids.get_or_insert(said.speaker, ids.size)
        key = ids.get_or_insert(said.word, ids.size)
        Word { speaker, key, mark: u64(rng.below(1 << 62)) }
      })

      is_extra = is_at_least_half(transcripts.size - column.size, transcripts.size)
      spots.push(WordSpot { listener: cell.listener, place, word, is_extra })
    }

    places.push(spots)
  }

  places
}

// Returns the spans over which these listeners wrote the same words for one speaker, and the same
// for the others, but put them together differently.
fn swaps(places: [List<WordSpot>], listeners: [Size]) -> List<Span> {
  claim are_within(result, places.size)

  // `leads` is how far each listener's total is from the first's. Where that's back to what it was
  // at an earlier place, they've written the same words since.
  var leads = List.filled(listeners.size, u64(0)), seen = Map<List<u64>, Size>()
  var spans = List<Span>()
  for place, spots in places {
    invariant every _, earlier in seen { earlier <= place }

    if listeners.all(listener => mark_of(spots, listener) == mark_of(spots, listeners[0])) {
      continue
    }

    seen[leads] = place
    for at, edit lead in leads {
      lead = lead +% mark_of(spots, listeners[at]) -% mark_of(spots, listeners[0])
    }

    start = seen.get(leads) else continue
    if is_swap(listeners.map(listener => words_of(places[start..place + 1], listener))) {
      spans.push(Span { start, end: place + 1 })
    }
  }

  spans
}

fn mark_of(spots: [WordSpot], listener: Size) -> u64 {
  spots.first_where(spot => spot.listener == listener)?.word.mark else 0
}

fn words_of(places: [List<WordSpot>], listener: Size) -> List<Word> {
  places.filter_map(spots => spots.first_where(spot => spot.listener == listener)?.word)
}

// Returns whether the rows are the same once one speaker's words are moved to the end.
fn is_swap(rows: [List<Word>]) -> Bool {
  speakers = Set.of(rows.flat_map(row => row.map(word => word.speaker)))
  speakers.any(speaker => {
    parted = rows.map(row => row.sorted_by(word => word.speaker == speaker))
    parted.all(row => row == parted[0])
  })
}

// Finds the calls that slips keep from being exact swaps. Returns the span of each extra word's
// copies, which have to lie between the same kept words of its speaker, or be one of those.
fn extra_words(places: [List<WordSpot>], listeners: Size) -> List<Span> {
  proved require every spots in places { lie_within(spots, places.size) }
  claim are_within(result, places.size)

  var spans = List<Span>(), gaps = Map<Size, List<WordSpot>>()
  for spots in places {
    invariant every _, gap in gaps { lie_within(gap, places.size) }

    for spot in spots {
      invariant every _, gap in gaps { lie_within(gap, places.size) }

      gaps.get_or_insert(spot.word.speaker, []).push(spot)
    }

    for kept in kept_spots(spots, listeners) {
      invariant every _, gap in gaps { lie_within(gap, places.size) }
      invariant are_within(spans, places.size)

      edit gap = gaps.get_or_insert(kept.word.speaker, [])
      spans.append(in_gap(gap, listeners, proof_only(places.size)))
      gap.retain(spot => spot.place == kept.place)
    }
  }

  for _, gap in gaps {
    invariant are_within(spans, places.size)

    spans.append(in_gap(gap, listeners, proof_only(places.size)))
  }

  spans
}

// If over half of the panel wrote one word here, returns a copy of it for each name that most of
// them gave. No name needs a majority, or a panel that's split on names would never end a gap.
fn kept_spots(spots: [WordSpot], listeners: Size) -> List<WordSpot> {
  copies = spots.filter(own => {
    is_over_half(spots.count(spot => spot.word.key == own.word.key), listeners)
  })

  by_name = copies.group_by(spot => spot.word).values()
  most = by_name.map(named => named.size).max() else return []
  by_name.filter_map(named => if named.size == most { named.first() } else { none })
}

fn in_gap(gap: [WordSpot], listeners: Size, size: ProofOnly<Size>) -> List<Span> {
  proved require lie_within(gap, size)
  claim are_within(result, size)

  if not gap.any(spot => spot.is_extra) { return [] }
  var spans = List<Span>()
  for _, copies in gap.group_by(spot => spot.word) {
    invariant are_within(spans, size)

    prove lie_within(copies, size)
    for own in copies {
      if not own.is_extra { continue }
      nearest = nearest_places(copies, own)
      if is_over_half(nearest.size, listeners)
          and nearest.min() is some(start)
          and nearest.max() is some(last)
          and start < last {
        spans.push(Span { start, end: last + 1 })
      }
    }
  }

  spans
}

// Returns where each listener's nearest copy is, unless `own`'s listener has another copy there.
fn nearest_places(copies: [WordSpot], own: WordSpot) -> List<Size> {
  claim every place in result {
    any spot in copies { spot.place == place }
  }

  taken = Set.of(
    copies.filter(spot => spot.listener == own.listener and spot != own).map(spot => spot.place)
  )
  var nearest = Map<Size, Size>()
  for spot in copies.sorted_by(spot => (spot.place - own.place).abs()) {
    if not (taken.has(spot.place) or nearest.has(spot.listener)) {
      nearest[spot.listener] = spot.place
    }
  }

  nearest.values()
}
