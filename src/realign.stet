// A call often repeats words of the sentence that it's spoken over. The alignment then matches one
// listener's call with another's sentence, which is usually harmless. But it can leave a speaker
// outvoted at every place, and so give away a word that most of the panel heard them say, or
// give them one that nobody did. This finds where that has happened, so that those words can be
// lined up again.
import ./alignment { Cell, Column, is_cell, is_column }
import ./call_spans { Said, Span, said_in }
import ./merge { Vote }
import ./revote { is_shared_time }
import ./ranges
import ./sums
import ./transcript { Guess, Item, Reading, Transcript, keys_of }
import ./vote { Decision }

// Some columns in a row, and the votes at their places. `start` is the place of the first.
type Excerpt { columns: [Column], votes: [Vote], start: Int = 0 }

// The span counts from the excerpt's own first column.
fn Excerpt.within(self, span: Span) -> Excerpt {
  proved require span.end <= @columns.size

  (start, end) = (sums.plus(@start, span.start), sums.plus(@start, span.end))
  votes = ranges.between(@votes, start, end, vote => vote.place)
  Excerpt { columns: @columns[span.start..span.end], votes, start }
}

fn Excerpt.cells(self) -> List<Cell> { @columns.flat_map(column => column) }

// Returns the cells to keep apart. A word is agreed if over half of the panel wrote it for its
// speaker. A stretch's agreed words are kept apart if, where listeners placed a call differently,
// two of them were matched across speakers and `votes` lacks or adds any. Such a match anywhere
// else is a wrong name, and stays.
pub fn to_keep_apart(transcripts: [Transcript], columns: [Column], votes: [Vote]) -> Set<Cell> {
  proved require every column in columns { is_column(transcripts, column) }

  whole = Excerpt { columns, votes }
  Set.of(stretch_spans(transcripts, columns)
    .flat_map(span => { in_stretch(transcripts, whole.within(span)) }))
}

// Returns the cells that mustn't be kept apart after all, because everyone wrote the same words in
// their stretch, and `votes` now has other words there.
pub fn to_rejoin(
  transcripts: [Transcript],
  columns: [Column],
  votes: [Vote],
  apart: Set<Cell>,
) -> List<Cell> {
  proved require every column in columns { is_column(transcripts, column) }

  whole = Excerpt { columns, votes }
  stretch_spans(transcripts, columns).flat_map(span => {
    stretch = whole.within(span)
    cells = stretch.cells()
    is_garbled = cells.any(cell => apart.has(cell)) and garbles(transcripts, cells, stretch.votes)
    if is_garbled { cells.filter(cell => apart.has(cell)) } else { [] }
  })
}

// Compares `votes` with a vote on each word in turn, if everyone wrote the same ones.
fn garbles(transcripts: [Transcript], cells: [Cell], votes: [Vote]) -> Bool {
  proved require every cell in cells { is_cell(transcripts, cell) }

  var rows = List.filled(transcripts.size, List<List<Guess>>())
  for cell in cells {
    if cell.item(transcripts) is :speech(_, guesses) { rows[cell.listener].push(guesses) }
  }

  first = rows.first() else return false
  if rows.any(row => row.size != first.size or row.map(keys_of) != first.map(keys_of)) {
    return false
  }

  in_step =
    List.filled_by(first.size, at => { vote.decide(rows.flat_map(row => row[at]), rows.size) })

  voted = votes.filter_map(vote => if vote.entry is :speech(_, decision) { decision } else { none })
  words_kept(voted) != words_kept(in_step)
}

// A tie is a set, since its printed order depends on spellings and on house style.
fn words_kept(decisions: [Decision]) -> List<Set<Reading>> {
  decisions
    .filter(decision => not decision.is_silence())
    .map(decision => Set.of(decision.winners.map(winner => winner.key)))
}

fn stretch_spans(transcripts: [Transcript], columns: [Column]) -> List<Span> {
  proved require every column in columns { is_column(transcripts, column) }
  claim call_spans.are_within(result, columns.size)

  var spans = List<Span>(), start = 0
  for end, column in columns {
    if not is_shared_time(transcripts, column) { continue }
    spans.push(Span { start, end })
    start = end
  }

  spans + [Span { start, end: columns.size }]
}

fn in_stretch(transcripts: [Transcript], stretch: Excerpt) -> List<Cell> {
  proved require every column in stretch.columns { is_column(transcripts, column) }

  columns = stretch.columns
  if columns.all(column => echoes_in(transcripts, column).is_empty()) { return [] }

  // Repeated words may as well be wrong names, so they're only taken for a call if it was lost.
  found = call_spans.find(transcripts, columns)
  lost = found.repeated.filter(span => lacks_word(transcripts, stretch.within(span)))
  spans = call_spans.joined(found.moved + lost)
  if spans.is_empty() { return [] }

  agreed = agreed_counts(transcripts, stretch.cells())
  is_harmed = spans.any(span => {
    call = stretch.within(span)
    echoes = call.columns.flat_map(column => echoes_in(transcripts, column))
    echoes.any(((own, other)) => agreed.has(own) and agreed.has(other))
      and (lacks_word(transcripts, call) or adds_word(transcripts, call))
  })

  if not is_harmed { return [] }
  var in_calls = Set<Size>(), apart = List<Cell>()
  for span in spans {
    for place in span.start..span.end { in_calls.add(place) }
  }

  for place, column in columns {
    if not in_calls.has(place) and not echoes_in(transcripts, column).is_empty() { continue }
    apart.extend(
      column.filter(cell => said_in(cell.item(transcripts)) is some(said) and agreed.has(said))
    )
  }

  apart
}

// Only the call's own words are counted, so that slips elsewhere can't hide a loss, or feign one.
fn lacks_word(transcripts: [Transcript], call: Excerpt) -> Bool {
  proved require every column in call.columns { is_column(transcripts, column) }

  kept = kept_counts(call.votes)
  agreed_counts(transcripts, call.cells()).any((said, count) => (kept.get(said) else 0) < count)
}

// Returns whether the votes plainly give a speaker some word more often than any listener did.
fn adds_word(transcripts: [Transcript], call: Excerpt) -> Bool {
  proved require every column in call.columns { is_column(transcripts, column) }

  plain = call.votes.filter(vote => {
    vote.entry is :speech(some(speaker), decision) and speaker.is_sure and decision.is_sure
  })

  written = counts_of(transcripts, call.cells())
  kept_counts(plain).any((said, count) => {
    written.get(said) is some(by_listener) and by_listener.all(own => own < count)
  })
}

// Returns each pair in the column that's one word, by any of its alternatives, given to different
// speakers.
fn echoes_in(transcripts: [Transcript], column: Column) -> List<(Said, Said)> {
  proved require is_column(transcripts, column)

  :speech(names, _) = column[0].item(transcripts) else return []
  if column.all(cell => cell.item(transcripts) is :speech(each, _) and each == names) { return [] }
  var echoes = List<(Said, Said)>()
  for a in column {
    own = said_in(a.item(transcripts)) else continue
    for b in column {
      other = said_in(b.item(transcripts)) else continue
      if own.speaker != other.speaker and share_word(a.item(transcripts), b.item(transcripts)) {
        echoes.push((own, other))
      }
    }
  }

  echoes
}

fn share_word(a: Item, b: Item) -> Bool {
  a.guesses().any(own => own.key is :word(_) and b.guesses().any(other => other.key == own.key))
}

// Returns how many times over half of the panel heard each speaker say each word, if they did.
fn agreed_counts(transcripts: [Transcript], cells: [Cell]) -> Map<Said, Int> {
  proved require every cell in cells { is_cell(transcripts, cell) }

  var agreed = Map<Said, Int>()
  for said, by_listener in counts_of(transcripts, cells) {
    middle = by_listener.sorted()[(by_listener.size - 1) / 2]
    if middle > 0 { agreed[said] = middle }
  }

  agreed
}

// Returns how many times each listener gave each speaker each word.
fn counts_of(transcripts: [Transcript], cells: [Cell]) -> Map<Said, List<Int>> {
  proved require every cell in cells { is_cell(transcripts, cell) }
  claim every _, by_listener in result { by_listener.size > 0 }

  var counts = Map<Said, List<Int>>()
  for cell in cells {
    invariant every _, by_listener in counts { by_listener.size == transcripts.size > 0 }

    said = said_in(cell.item(transcripts)) else continue
    counts.get_or_insert_by(said, () => List.filled(transcripts.size, 0))[cell.listener] += 1
  }

  counts
}

// A tie counts for each of its words and speakers, since it's listed for another listen.
fn kept_counts(votes: [Vote]) -> Map<Said, Int> {
  var kept = Map<Said, Int>()
  for vote in votes {
    :speech(some(speaker), decision) = vote.entry else continue
    for name in speaker.winners {
      for word in decision.winners { kept.increment(Said { speaker: name.key, word: word.key }) }
    }
  }

  kept
}
