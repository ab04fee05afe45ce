// Decides which of the words that the transcript leaves out still need another listen. Each may
// have lost its own vote clearly, so this looks at them together.
import ./losses { Loss }
import ./majority { is_over_half }
import ./merge { Entry, Merged, last_time }
import ./poll
import ./report
import ./sums
import ./transcript { Guess, Reading, Time, Transcript }
import ./vote { Decision, has_share }

part proofs/omissions

// A gap is listed if one listener lost this many words in it.
pub const min_stretch = 10

// An unplaced word's decision has just that word's share of the panel.
pub type Finding = stretch(words: Size) | unplaced(key: Reading, Decision)

// Where a left-out word lies in the result: just before `entry`, or beside it if it lost to it.
pub data Spot { entry: Size, is_beside: Bool = false }

pub data Omission { place: Size, spot: Spot, finding: Finding }

// A word in the passage that begins at `start`.
type PassageWord { start: Time?, key: Reading }

// One left-out copy of a word. It has several guesses if several alternatives have that word.
type Hearing { word: PassageWord, listener: Size, place: Size, spot: Spot, guesses: List<Guess> }

pub spec fn start_at(entries: [Entry], spot: Spot) -> Time? {
  last_time(entries[..min(spot.entry, entries.size)])
}

pub spec fn is_spot(entries: [Entry], spot: Spot) -> Bool {
  if spot.is_beside {
    entries.get(spot.entry) is some(:speech(_, decision)) and not merge.is_silent(decision)
  } else {
    spot.entry <= entries.size
  }
}

pub spec fn are_located(entries: [Entry], omissions: [Omission]) -> Bool {
  every omission in omissions { is_spot(entries, omission.spot) }
}

spec fn has_lost(
  transcripts: [Transcript],
  merged: Merged,
  listener: Int,
  word: PassageWord,
) -> Bool {
  word.key is :word(_) and any loss in merged.losses {
    loss.cell.listener == listener
      and start_at(merged.entries, spot_of(merged, loss.place)) == word.start
      and any guess in poll.guesses_at(transcripts, loss.cell) { guess.key == word.key }
  }
}

spec fn is_agreed(transcripts: [Transcript], merged: Merged, word: PassageWord) -> Bool {
  panel = range_list(0, transcripts.size)
  2 * panel.count(listener => has_lost(transcripts, merged, listener, word)) > transcripts.size
}

spec fn names(entries: [Entry], omission: Omission, word: PassageWord) -> Bool {
  start_at(entries, omission.spot) == word.start
    and omission.finding is :unplaced(key, decision)
    and key == word.key
    and has_share(decision, key)
}

// A word that over half of the listeners lost in one passage is among that passage's omissions.
pub spec fn cover_agreed_words(
  transcripts: [Transcript],
  merged: Merged,
  omissions: [Omission],
) -> Bool {
  opaque
  every word: PassageWord {
    if is_agreed(transcripts, merged, word) {
      any omission in omissions { names(merged.entries, omission, word) }
    }
  }
}

// Returns them in the order that they're listed in.
pub fn find(transcripts: [Transcript], merged: Merged) -> List<Omission> {
  proved require losses.are_cells(transcripts, merged.losses)
  claim are_located(merged.entries, result) and cover_agreed_words(transcripts, merged, result)

  found = stretches(merged, transcripts.size) + unplaced_words(transcripts, merged)
  found.sorted_by(omission => (omission.place, omission.finding.spellings()))
}

// A stretch has none, and so comes before the words at its place.
fn Finding.spellings(self) -> List<Text> {
  match self {
    :stretch(_) => []
    :unplaced(_, decision) => decision.shares.map(share => report.reading_text(share.reading))
  }
}

// A word that lost to one of the transcript's lies at that word, and not in a gap.
fn stretches(merged: Merged, listeners: Size) -> List<Omission> {
  claim are_located(merged.entries, result)

  var word_places = List<Size>(), found = List<Omission>()
  for at, entry in merged.entries {
    if entry is :speech(_, decision) and not decision.is_silence() {
      word_places.push(merged.places[at])
    }
  }

  in_gaps = merged.losses.filter(loss => not spot_of(merged, loss.place).is_beside)
  for gap in in_gaps.chunks_by(loss => word_places.partition_point(place => place <= loss.place)) {
    var words = 0
    for listener in 0..listeners {
      words = max(words, gap.count(loss => loss.cell.listener == listener))
    }

    if words < min_stretch { continue }
    place = gap[0].place
    found.push(Omission { place, spot: stretch_spot(merged, place), finding: :stretch(words) })
  }

  found
}

// A stretch is listed before any close vote that left out its first word.
fn stretch_spot(merged: Merged, place: Size) -> Spot {
  claim is_spot(merged.entries, result)

  var entry = spot_of(merged, place).entry
  while entry > 0
      and merged.places[entry - 1] == place
      and merged.entries[entry - 1] is :speech(_, decision)
      and decision.is_silence() {
    entry -= 1
  }

  Spot { entry }
}

fn unplaced_words(transcripts: [Transcript], merged: Merged) -> List<Omission> {
  proved require losses.are_cells(transcripts, merged.losses)
  claim are_located(merged.entries, result) and cover_agreed_words(transcripts, merged, result)

  by_word = hearings(transcripts, merged).group_by(hearing => hearing.word)
  prove every word: PassageWord {
    every listener: Int {
      if has_lost(transcripts, merged, listener, word) {
        by_word.get(word) is some(copies) and has_copy(copies, listener, word)
      }
    }
  }

  var found = List<Omission>()
  for word, copies in by_word {
    invariant are_located(merged.entries, found)
    invariant every each: PassageWord {
      if is_agreed(transcripts, merged, each) and not _rest.has(each) {
        any omission in found { names(merged.entries, omission, each) }
      }
    }

    prove if is_agreed(transcripts, merged, word) {
      2 * range_list(0, transcripts.size).count(each => has_copy(copies, each, word))
        > transcripts.size
    }

    decision = weigh(word, copies, transcripts.size) else continue
    found.push(Omission {
      place: copies[0].place,
      spot: copies[0].spot,
      finding: :unplaced(word.key, decision),
    })
  }

  found
}

fn hearings(transcripts: [Transcript], merged: Merged) -> List<Hearing> {
  proved require losses.are_cells(transcripts, merged.losses)
  claim every hearing in result {
    is_spot(merged.entries, hearing.spot)
      and start_at(merged.entries, hearing.spot) == hearing.word.start
      and is_copy_of(hearing, hearing.word)
  }

  claim every word: PassageWord {
    every listener: Int {
      if has_lost(transcripts, merged, listener, word) { has_copy(result, listener, word) }
    }
  }

  starts = passage_starts(merged.entries)
  var found = List<Hearing>()
  for at, loss in merged.losses {
    invariant every earlier in merged.losses[..at] {
      are_copied(
        found,
        earlier.cell.listener,
        start_at(merged.entries, spot_of(merged, earlier.place)),
        poll.guesses_at(transcripts, earlier.cell),
      )
    }

    spot = spot_of(merged, loss.place)
    found.append(copies_in(loss.cell.item(transcripts).guesses(), loss, spot, starts[spot.entry]))
  }

  found
}

fn copies_in(written: [Guess], loss: Loss, spot: Spot, start: Time?) -> List<Hearing> {
  claim are_copied(result, loss.cell.listener, start, written)
  claim every hearing in result {
    hearing.spot == spot and hearing.word.start == start and is_copy_of(hearing, hearing.word)
  }

  written.filter(guess => guess.key is :word(_)).map(guess => Hearing {
    word: PassageWord { start, key: guess.key },
    listener: loss.cell.listener,
    place: loss.place,
    spot,
    guesses: written.filter(each => each.key == guess.key),
  })
}

// Counts each listener's surest copy. Returns none unless over half of the listeners have one.
fn weigh(word: PassageWord, copies: [Hearing], listeners: Size) -> Decision? {
  proved require every hearing in copies { is_copy_of(hearing, word) }
  claim (result is not none)
    == (2 * range_list(0, listeners).count(each => has_copy(copies, each, word)) > listeners)
  claim if result is some(decision) { has_share(decision, word.key) }

  var guesses = List<Guess>(), count = 0
  for listener in 0..listeners {
    invariant count == range_list(0, listener).count(each => has_copy(copies, each, word))
    invariant count == 0 or any guess in guesses { guess.key == word.key }

    own = copies.filter(hearing => hearing.listener == listener)
    surest = own.max_by(hearing => hearing.weight()) else continue
    guesses.extend(surest.guesses)
    count += 1
  }

  if is_over_half(count, listeners) { vote.decide(guesses, listeners) } else { none }
}

fn Hearing.weight(self) -> Int {
  var total = 0
  for guess in @guesses { total = sums.plus(total, guess.weight) }
  total
}

// Returns the latest time before each entry, and then the last of all.
fn passage_starts(entries: [Entry]) -> List<Time?> {
  claim result.size == entries.size + 1
  claim every at, start in result { start == last_time(entries[..at]) }

  var starts: List<Time?> = [none]
  for at, entry in entries {
    starts.push(if entry is :time(time) { time } else { starts[at] })
  }

  starts
}

// What a second vote puts at a place goes just before it, so no word lost to that.
fn spot_of(merged: Merged, place: Size) -> Spot {
  claim is_spot(merged.entries, result)

  end = merged.places.partition_point(each => each <= place)
  if end > 0
      and merged.places[end - 1] == place
      and merged.entries[end - 1] is :speech(_, decision)
      and not (decision.is_silence() or decision.is_moved) {
    return Spot { entry: end - 1, is_beside: true }
  }

  Spot { entry: end }
}
