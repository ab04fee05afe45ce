// Finds the turns that have a sure place in a stretch, so that the rest can be lined up around
// them. By likeness alone, a turn that one listener missed is matched with one that another missed.
import ./alignment { Cell }
import ./majority { is_over_half }
import ./ranges
import ./ranks { Rank, Ranks }
import ./stretches { Stretch, is_stretch }
import ./transcript { Reading, Transcript, are_near, keys_of, near }

// A listener's items from one of their time marks up to the next.
type Turn {
  listener: Size,
  time: Int,
  earlier: Int?,      // the listener's mark before this one
  later: Int?,        // and their mark after it
  position: Size,     // how many of the listener's words in the stretch come before it
  wording: Size,      // equal for turns with the same words
  naming: Size,       // equal for turns that give them to the same speakers
  keys: Readings,     // of all its words' guesses
  speaker: Readings,  // of its first word
  parts: List<Part>,
}

// One of a turn's items, and what it is if it's a sound.
type Part { cell: Cell, sound: Readings? = none }

// The keys of an item's guesses.
type Readings = List<Reading>

// A turn's words. Their speakers only count if it may have a call that has to be kept apart.
type Wording { words: List<Readings>, naming: Size? }

// Several listeners' hearings of one turn, in order of time.
type Hearings = List<Turn> where it.size > 0

// Stands for the time of whatever comes before a listener's first mark. It's near no real one.
const lead_in = -2 * near

// Gives one rank to all the copies of each item in an agreed turn, which is one that over half of
// the panel wrote. What a listener wrote around one that they missed gets a loose rank, by its
// time.
pub fn find(transcripts: [Transcript], stretch: Stretch, apart: Set<Cell>) -> Ranks {
  proved require is_stretch(transcripts, stretch)

  groups = matched(turns_in(transcripts, stretch, apart))
  var ranks: Ranks = Map()
  for number, hearings in groups {
    if is_agreed(hearings, transcripts.size) { add_ranks(edit ranks, number, hearings) }
  }

  if ranks.is_empty() { return ranks }
  for listener in 0..transcripts.size {
    var start = 0
    for end in 0..=groups.size {
      if groups.get(end) is some(hearings)
          and not (is_agreed(hearings, transcripts.size) and has(hearings, listener)) {
        continue
      }

      if has_missed(groups[start..end], listener, transcripts.size) {
        for number in start..end {
          add_loose_ranks(edit ranks, number, groups[number], listener)
        }
      }

      start = end + 1
    }
  }

  ranks
}

fn is_agreed(hearings: Hearings, listeners: Size) -> Bool { is_over_half(hearings.size, listeners) }

fn has(hearings: Hearings, listener: Size) -> Bool {
  hearings.any(turn => turn.listener == listener)
}

// The groups lie between two of this listener's agreed turns. Returns whether they have others, and
// the listener missed them all. Otherwise the listener may have misheard one or left out its mark.
fn has_missed(groups: [Hearings], listener: Size, listeners: Size) -> Bool {
  if not groups.any(hearings => is_agreed(hearings, listeners)) { return false }
  own = groups.filter(hearings => has(hearings, listener))
  var writers_of = Map<Reading, Set<List<Size>>>()
  for hearings in own {
    for key in hearings[0].keys { writers_of.get_or_insert(key, Set()).add(writers(hearings)) }
  }

  // Two turns are never one if somebody wrote both, so only strangers' turns are compared.
  not writers_of.is_empty() and groups.all(other => {
    is_missed = is_agreed(other, listeners)
    keys = if is_missed { other[0].keys + [:unclear] } else { other[0].keys }
    has_its_words = keys.any(key => {
      writers_of.get(key) is some(panels) and panels.any(panel => are_strangers(panel, other))
    })

    time = i128(other[0].time)
    nearby = ranges.between(own, time - near, time + near + 1, hearings => hearings[0].time)
    has_its_time = nearby.any(hearings => {
      are_strangers(writers(hearings), other)
        and other.any(turn => turn.time == hearings[0].time or turn.speaker == hearings[0].speaker)
    })

    not (has_its_words or (is_missed and has_its_time))
  })
}

fn writers(hearings: Hearings) -> List<Size> { hearings.map(turn => turn.listener) }

fn are_strangers(listeners: [Size], hearings: Hearings) -> Bool {
  not listeners.any(listener => has(hearings, listener))
}

// Returns whether lining up the stretch word for word would split a turn that over half of the
// panel wrote identically, as when each listener misses a different one of some equal turns.
pub fn are_out_of_step(transcripts: [Transcript], stretch: Stretch) -> Bool {
  proved require is_stretch(transcripts, stretch)

  identical_turns(turns_in(transcripts, stretch, Set())).any(hearings => {
    is_agreed(hearings, transcripts.size)
      and hearings.any(turn => turn.position != hearings[0].position)
  })
}

// Returns the turns in order of time, or none at all if the stretch has no marks.
fn turns_in(transcripts: [Transcript], stretch: Stretch, apart: Set<Cell>) -> List<Turn> {
  proved require is_stretch(transcripts, stretch)

  var has_marks = false
  for listener, items in transcripts {
    if items[stretch.starts[listener]..stretch.ends[listener]].any(item => item is :time(_)) {
      has_marks = true
    }
  }

  if not has_marks { return [] }
  var turns = List<Turn>()
  var wordings = Map<Wording, Size>()
  var namings = Map<List<Readings>, Size>()
  for listener, items in transcripts {
    var time = lead_in, earlier: Int? = none
    var words = List<Readings>(), names = List<Readings>(), parts = List<Part>(), position = 0
    for index in stretch.starts[listener]..=stretch.ends[listener] {
      cell = Cell { listener, index }
      item = items[..stretch.ends[listener]].get(index)
      if item is some(:sound(guesses)) {
        parts.push(Part { cell, sound: keys_of(guesses) })
      } else if item is some(:speech(speaker, guesses)) {
        words.push(keys_of(guesses))
        names.push(keys_of(speaker))
        parts.push(Part { cell })
      } else {
        later: Int? = if item is some(:time(mark)) { mark } else { none }
        naming = namings.get_or_insert(names, namings.size)
        has_call = names.any(name => name != names[0]) and parts.any(part => apart.has(part.cell))
        keys = words.flat_map(word => word).filter(key => key is not :nothing)
        typed = Wording { words, naming: if has_call { naming } else { none } }
        wording = wordings.get_or_insert(typed, wordings.size)
        speaker = names.first() else []
        turns.push(Turn {
          listener,
          time,
          earlier,
          later,
          position,
          wording,
          naming,
          keys,
          speaker,
          parts,
        })

        position += names.size
        (earlier, time) = (time, later else time)
        (words, names, parts) = ([], [], [Part { cell }])
      }
    }
  }

  turns.sort_by_int(turn => turn.time)
  turns
}

// Groups the turns that have the same words at nearly the same time, or at any if they're only
// written once. The groups come in an order that fits every listener's own.
fn matched(turns: [Turn]) -> List<Hearings> {
  var groups = List<Hearings>()
  for _, alike in turns.group_by(turn => turn.wording) {
    if Hearings.of(alike) is some(all) and is_one_turn(all) {
      groups.push(all)
      continue
    }

    for run in take close_runs(alike) {
      if is_one_turn(run) { groups.push(run) } else { groups.append(identical_turns(run)) }
    }
  }

  groups.sort_by_int(hearings => hearings[0].time)
  groups
}

fn close_runs(turns: [Turn]) -> List<Hearings> {
  var runs = List<Hearings>()
  for turn in turns {
    if edit runs.last() is some(run) and are_near(run[run.size - 1].time, turn.time) {
      run.push(turn)
    } else {
      runs.push([turn])
    }
  }

  runs
}

// If any of them marked another time from the first to the last, these may be neighboring turns,
// such as a call and its readback.
fn is_one_turn(run: Hearings) -> Bool {
  (first, last) = (run[0].time, run[run.size - 1].time)
  run.all(turn => {
    not (turn.earlier is some(before) and before >= first)
      and not (turn.later is some(after) and after <= last)
  })
}

// Groups the turns that have exactly the same time and words. If that leaves any alone, the times
// may only agree by chance, as with one listener's call and another's readback, so speakers count
// too.
fn identical_turns(turns: [Turn]) -> List<Hearings> {
  has_lone_turn = turns.group_by(turn => (turn.time, turn.wording)).any((_, same) => same.size == 1)
  turns
    .group_by(turn => (turn.time, turn.wording, if has_lone_turn { turn.naming } else { 0 }))
    .filter_map((_, same) => Hearings.of(same))
}

// Sounds are left to likeness, unless everyone has the same ones at the same points.
fn add_ranks(edit ranks: Ranks, number: Int, hearings: Hearings) {
  sounds = hearings.map(turn => turn.parts.map(part => part.sound))
  has_same_sounds = sounds.all(each => each == sounds[0])
  for turn in hearings {
    for item, part in turn.parts.filter(part => has_same_sounds or part.sound is none) {
      ranks[part.cell] = Rank { turn: number, item }
    }
  }
}

fn add_loose_ranks(edit ranks: Ranks, number: Int, hearings: Hearings, listener: Size) {
  turn = hearings.first_where(turn => turn.listener == listener) else return
  for part in turn.parts { ranks[part.cell] = Rank { turn: number, is_loose: true } }
}
