// A call often repeats words of the sentence that it's spoken over. The alignment then matches one
// listener's call with another's sentence, which is usually harmless. But it can leave a speaker
// outvoted at every place, and so give away a word that most of the panel heard them say. This
// finds where that has happened, so that those words can be lined up again.
import ./align { Cell, Column, is_cell, is_column }
import ./merge { Entry }
import ./overlap { is_shared_time, speaker_of }
import ./transcript { Item, Reading, Time, Transcript }

// The keys of a name and a word.
type Said { speaker: Reading, word: Reading }

// Returns the cells to keep apart. A word is agreed if over half of the panel wrote it for its
// speaker, between the same shared times. A stretch's agreed words are kept apart if two of them
// were matched across speakers, and `entries` lacks any of them.
pub fn to_keep_apart(transcripts: [Transcript], columns: [Column], entries: [Entry]) -> Set<Cell> {
  proved require every column in columns { is_column(transcripts, column) }

  var apart = Set<Cell>(), first_column = 0, first_entry = 0
  for place, column in columns {
    if not is_shared_time(transcripts, column) { continue }
    :time(time) = column[0].item(transcripts) else never
    end = first_entry + count_before(entries[first_entry..], time)
    apart.extend(in_stretch(transcripts, columns[first_column..place], entries[first_entry..end]))
    (first_column, first_entry) = (place, end)
  }

  apart.extend(in_stretch(transcripts, columns[first_column..], entries[first_entry..]))
  apart
}

fn count_before(entries: [Entry], time: Time) -> Size {
  entries.find_where(entry => entry is :time(mark) and mark >= time) else entries.size
}

fn in_stretch(transcripts: [Transcript], columns: [Column], entries: [Entry]) -> List<Cell> {
  proved require every column in columns { is_column(transcripts, column) }

  echoes = columns.flat_map(column => echoes_in(transcripts, column))
  if echoes.is_empty() { return [] }

  cells = columns.flat_map(column => column)
  agreed = agreed_counts(transcripts, cells)
  if not echoes.any(((own, other)) => agreed.has(own) and agreed.has(other)) { return [] }

  kept = kept_counts(entries)
  if agreed.all((said, count) => (kept.get(said) else 0) >= count) { return [] }
  cells.filter(cell => said_in(cell.item(transcripts)) is some(said) and agreed.has(said))
}

fn said_in(item: Item) -> Said? {
  guess = try item.guesses().first_where(guess => guess.key is :word(_))
  Said { speaker: try speaker_of(item), word: guess.key }
}

// Returns each pair in the column that's one word, given to different speakers.
fn echoes_in(transcripts: [Transcript], column: Column) -> List<(Said, Said)> {
  proved require is_column(transcripts, column)

  :speech(names, _) = column[0].item(transcripts) else return []
  if column.all(cell => cell.item(transcripts) is :speech(each, _) and each == names) { return [] }
  words = column.filter_map(cell => said_in(cell.item(transcripts)))
  words.flat_map(own => {
    words.filter(other => other.word == own.word and other != own).map(other => (own, other))
  })
}

// Returns how many times over half of the panel heard each speaker say each word, if they did.
fn agreed_counts(transcripts: [Transcript], cells: [Cell]) -> Map<Said, Int> {
  proved require every cell in cells { is_cell(transcripts, cell) }

  var counts = Map<Said, List<Int>>(), agreed = Map<Said, Int>()
  for cell in cells {
    invariant every _, by_listener in counts { by_listener.size == transcripts.size > 0 }

    said = said_in(cell.item(transcripts)) else continue
    counts.get_or_insert_by(said, () => List.filled(transcripts.size, 0))[cell.listener] += 1
  }

  for said, by_listener in counts {
    middle = by_listener.sorted()[(by_listener.size - 1) / 2]
    if middle > 0 { agreed[said] = middle }
  }

  agreed
}

// A tie counts for each of its words and speakers, since it's listed for another listen.
fn kept_counts(entries: [Entry]) -> Map<Said, Int> {
  var kept = Map<Said, Int>()
  for entry in entries {
    :speech(some(speaker), decision) = entry else continue
    for name in speaker.winners {
      for word in decision.winners { kept.increment(Said { speaker: name.key, word: word.key }) }
    }
  }

  kept
}
