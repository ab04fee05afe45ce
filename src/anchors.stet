// Finds the turns that have a sure place in a stretch, so that the rest can be lined up around
// them. By likeness alone, a turn that one listener missed is matched with one that another missed.
import ./alignment { Cell }
import ./majority { is_over_half }
import ./ranges
import ./ranks { Rank, Ranks }
import ./stretches { Stretch, is_stretch }
import ./sums
import ./transcript { Item, Reading, Transcript, are_near, keys_of, near }

// A listener's items from one of their time marks up to the next.
type TimedTurn {
  listener: Size,
  time: Int,
  earlier: Int?,  // the listener's mark before this one
  later: Int?,    // and their mark after it
  position: Int,  // how many of the listener's words in the stretch come before it
  items: List<TurnItem>,
  speech: Speech,
}

// One of a turn's items, and what it is if it's a sound.
type TurnItem { cell: Cell, sound: Readings? }

// A turn as it lies in its file, from index `start`. `later` is the time of the mark that ends it.
type RawTurn { listener: Size, start: Size, items: [Item], later: Int? }
  where start + items.size <= 1 << 56

// What's said in a turn, in forms that are quick to compare.
type Speech {
  wording: Size,      // equal for turns with the same words
  naming: Size,       // equal for turns that give them to the same speakers
  keys: Readings,     // of all its words' guesses
  speaker: Readings,  // of its first word
}

// Gives a number to each different wording and naming in a stretch.
type Numbering { wordings: Map<Wording, Size> = Map(), namings: Map<List<Readings>, Size> = Map() }

// The keys of an item's guesses.
type Readings = List<Reading>

// A turn's words. Their speakers only count if it may have a call that has to be kept apart.
type Wording { words: List<Readings>, naming: Size? }

// Several listeners' hearings of one turn, in order of time.
type Hearings = List<TimedTurn> where it.size > 0

// For each word, the listeners who wrote each turn that has it.
type WritersByWord = Map<Reading, Set<List<Size>>>

// Stands for the time of whatever comes before a listener's first mark. It's near no real one.
const lead_in = -2 * near

// Gives one rank to all the copies of each item in an agreed turn, which is one that over half of
// the panel wrote. What a listener wrote around one that they missed gets a loose rank, by its
// time.
pub fn find(transcripts: [Transcript], stretch: Stretch, apart: Set<Cell>) -> Ranks {
  proved require is_stretch(transcripts, stretch)

  groups = matched(turns_in(transcripts, stretch, apart))
  var ranks: Ranks = Map()
  for number, hearings in groups {
    if is_agreed(hearings, transcripts.size) { add_ranks(edit ranks, number, hearings) }
  }

  if ranks.is_empty() { return ranks }
  for listener in 0..transcripts.size {
    var start = 0
    for end in 0..=groups.size {
      if groups.get(end) is some(hearings)
          and not (is_agreed(hearings, transcripts.size) and has(hearings, listener)) {
        continue
      }

      if has_missed(groups[start..end], listener, transcripts.size) {
        for number in start..end {
          add_loose_ranks(edit ranks, number, groups[number], listener)
        }
      }

      start = end + 1
    }
  }

  ranks
}

fn is_agreed(hearings: Hearings, listeners: Size) -> Bool { is_over_half(hearings.size, listeners) }

fn has(hearings: Hearings, listener: Size) -> Bool {
  hearings.any(turn => turn.listener == listener)
}

// The groups lie between two of this listener's agreed turns. Returns whether they have others, and
// the listener missed them all. Otherwise the listener may have misheard one or left out its mark.
fn has_missed(groups: [Hearings], listener: Size, listeners: Size) -> Bool {
  if not groups.any(hearings => is_agreed(hearings, listeners)) { return false }
  own = groups.filter(hearings => has(hearings, listener))
  own_words = writers_by_word(own)
  not own_words.is_empty() and not groups.any(other => {
    keys = other[0].speech.keys
    if is_agreed(other, listeners) {
      shares_word(own_words, keys + [:unclear], other) or shares_time(own, other)
    } else {
      shares_word(own_words, keys, other)
    }
  })
}

fn writers_by_word(groups: [Hearings]) -> WritersByWord {
  var found: WritersByWord = Map()
  for hearings in groups {
    for key in hearings[0].speech.keys { found.get_or_insert(key, Set()).add(writers(hearings)) }
  }

  found
}

// Returns whether any of these keys is in a turn that could be a hearing of `other`.
fn shares_word(own_words: WritersByWord, keys: [Reading], other: Hearings) -> Bool {
  keys.any(key => {
    own_words.get(key) is some(panels) and panels.any(panel => are_strangers(panel, other))
  })
}

// Returns whether a turn that could be a hearing of `other` has its time, or a near one and its
// speaker.
fn shares_time(own: [Hearings], other: Hearings) -> Bool {
  time = i128(other[0].time)
  nearby = ranges.between(own, time - near, time + near + 1, hearings => hearings[0].time)
  nearby.any(hearings => {
    first = hearings[0]
    are_strangers(writers(hearings), other)
      and other.any(turn => turn.time == first.time or turn.speech.speaker == first.speech.speaker)
  })
}

fn writers(hearings: Hearings) -> List<Size> { hearings.map(turn => turn.listener) }

// Two turns are never one if somebody wrote both.
fn are_strangers(listeners: [Size], hearings: Hearings) -> Bool {
  not listeners.any(listener => has(hearings, listener))
}

// Returns whether lining up the stretch word for word would split a turn that over half of the
// panel wrote identically, as when each listener misses a different one of some equal turns.
pub fn are_out_of_step(transcripts: [Transcript], stretch: Stretch) -> Bool {
  proved require is_stretch(transcripts, stretch)

  identical_turns(turns_in(transcripts, stretch, Set())).any(hearings => {
    is_agreed(hearings, transcripts.size)
      and hearings.any(turn => turn.position != hearings[0].position)
  })
}

// Returns the turns in order of time, or none at all if the stretch has no marks.
fn turns_in(transcripts: [Transcript], stretch: Stretch, apart: Set<Cell>) -> List<TimedTurn> {
  proved require is_stretch(transcripts, stretch)

  if not stretch.has_marks(transcripts) { return [] }
  var turns = List<TimedTurn>(), numbering = Numbering {}
  for listener in 0..transcripts.size {
    var time = lead_in, earlier: Int? = none, position = 0
    for raw in split_at_marks(transcripts, stretch, listener) {
      (items, later) = (raw.turn_items(), raw.later)
      speech = numbering.speech_in(raw.items, items.any(each => apart.has(each.cell)))
      turns.push(TimedTurn { listener, time, earlier, later, position, items, speech })
      words = raw.items.count(item => item is :speech(_, _))
      (earlier, time, position) = (time, later else time, sums.plus(position, words))
    }
  }

  turns.sort_by_int(turn => turn.time)
  turns
}

// The first turn is what comes before the listener's first mark, even if that's nothing.
fn split_at_marks(transcripts: [Transcript], stretch: Stretch, listener: Size) -> List<RawTurn> {
  proved require is_stretch(transcripts, stretch) and listener < transcripts.size

  (own, end) = (transcripts[listener][..], stretch.ends[listener])
  var turns = List<RawTurn>(), start = stretch.starts[listener]
  for index in stretch.starts[listener]..end {
    :time(time) = own[index] else continue
    turns.push(RawTurn { listener, start, items: own[start..index], later: time })
    start = index
  }

  turns.push(RawTurn { listener, start, items: own[start..end], later: none })
  turns
}

fn RawTurn.turn_items(self) -> List<TurnItem> {
  List.filled_by(@items.size, at => TurnItem {
    cell: Cell { listener: @listener, index: @start + at },
    sound: if @items[at] is :sound(guesses) { keys_of(guesses) } else { none },
  })
}

fn Numbering.speech_in(edit self, items: [Item], has_word_kept_apart: Bool) -> Speech {
  var words = List<Readings>(), names = List<Readings>()
  for item in items {
    :speech(speaker, guesses) = item else continue
    words.push(keys_of(guesses))
    names.push(keys_of(speaker))
  }

  keys = words.flat_map(word => word).filter(key => key is not :nothing)
  has_call = has_word_kept_apart and names.any(name => name != names[0])
  naming = @namings.get_or_insert(names, @namings.size)
  typed = Wording { words, naming: if has_call { naming } else { none } }
  wording = @wordings.get_or_insert(typed, @wordings.size)
  Speech { wording, naming, keys, speaker: names.first() else [] }
}

// Groups the turns that have the same words at nearly the same time, or at any if they're only
// written once. The groups come in an order that fits every listener's own.
fn matched(turns: [TimedTurn]) -> List<Hearings> {
  var groups = List<Hearings>()
  for _, alike in turns.group_by(turn => turn.speech.wording) {
    if Hearings.of(alike) is some(all) and is_one_turn(all) {
      groups.push(all)
      continue
    }

    for run in take close_runs(alike) {
      if is_one_turn(run) { groups.push(run) } else { groups.append(identical_turns(run)) }
    }
  }

  groups.sort_by_int(hearings => hearings[0].time)
  groups
}

fn close_runs(turns: [TimedTurn]) -> List<Hearings> {
  var runs = List<Hearings>()
  for turn in turns {
    if edit runs.last() is some(run) and are_near(run[run.size - 1].time, turn.time) {
      run.push(turn)
    } else {
      runs.push([turn])
    }
  }

  runs
}

// If any of them marked another time from the first to the last, these may be neighboring turns,
// such as a call and its readback.
fn is_one_turn(run: Hearings) -> Bool {
  (first, last) = (run[0].time, run[run.size - 1].time)
  run.all(turn => {
    not (turn.earlier is some(before) and before >= first)
      and not (turn.later is some(after) and after <= last)
  })
}

// Groups the turns that have exactly the same time and words. If that leaves any alone, the times
// may only agree by chance, as with one listener's call and another's readback, so speakers count
// too.
fn identical_turns(turns: [TimedTurn]) -> List<Hearings> {
  has_lone_turn =
    turns.group_by(turn => (turn.time, turn.speech.wording)).any((_, same) => same.size == 1)
  turns
    .group_by(
      turn => (turn.time, turn.speech.wording, if has_lone_turn { turn.speech.naming } else { 0 })
    )
    .filter_map((_, same) => Hearings.of(same))
}

// Sounds are left to likeness, unless everyone has the same ones at the same points.
fn add_ranks(edit ranks: Ranks, number: Int, hearings: Hearings) {
  sounds = hearings.map(turn => turn.items.map(each => each.sound))
  has_same_sounds = sounds.all(each => each == sounds[0])
  for turn in hearings {
    for at, own in turn.items.filter(each => has_same_sounds or each.sound is none) {
      ranks[own.cell] = Rank { turn: number, item: at }
    }
  }
}

fn add_loose_ranks(edit ranks: Ranks, number: Int, hearings: Hearings, listener: Size) {
  turn = hearings.first_where(turn => turn.listener == listener) else return
  for each in turn.items { ranks[each.cell] = Rank { turn: number, is_loose: true } }
}
