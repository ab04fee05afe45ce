// When two people talk at once, listeners put one's words at different points among the other's,
// and the vote can leave them out at every point. This gathers such words for a second vote.
import ./align { Cell, Column }
import ./merge { Entry }
import ./transcript { Item, Reading, Transcript, is_unclear_at }
import ./vote { Decision }

// Speech that the first vote left out, from the column at `place`. `is_unclear` says, of each
// listener, whether they couldn't make out what was said there.
pub data Stray { cell: Cell, place: Size, is_unclear: List<Bool> }

// One speaker's strays, with no kept word of that speaker and no shared time among them.
// `is_scattered` is true if another speaker's kept word puts them at several places.
type Group { strays: List<Stray> = [], is_scattered: Bool = false }

// One column of a second vote. `is_unclear` is as for a Stray, but covers all of their places.
pub data Ballot { strays: List<Stray>, is_unclear: List<Bool> }

spec fn are_unspent(
  transcripts: [Transcript],
  columns: [Column],
  entries: [Entry?],
  strays: [Stray],
) -> Bool {
  every stray in strays {
    columns.get(stray.place) is some(column)
      and column.has(stray.cell)
      and entries.get(stray.place) is some(some(:speech(_, decision)))
      and transcripts.get(stray.cell.listener) is some(items)
      and items.get(stray.cell.index) is some(:speech(_, guesses))
      and every guess in guesses {
        guess.key is :nothing or every winner in decision.winners { winner.key != guess.key }
      }
  }
}

// Returns the groups of strays that get a second vote. `entries` has each column's first outcome.
pub fn scattered(
  transcripts: [Transcript],
  columns: [Column],
  entries: [Entry?],
) -> List<List<Stray>> {
  // A word that already counts toward the result, by any of its alternatives, isn't gathered.
  claim every group in result { are_unspent(transcripts, columns, entries, group) }

  // `open` has the index of the group that each speaker's next stray would join.
  var groups = List<Group>(), open = Map<Reading, Size>()
  var next = List.filled(transcripts.size, 0), last_kept = -1
  for place, column in columns {
    invariant every group in groups { are_unspent(transcripts, columns, entries, group.strays) }

    if is_shared_time(transcripts, column) { open.clear() }
    if entries[place] is some(:speech(some(speaker), decision)) {
      owners = owners_of(transcripts, column, speaker, decision)
      for name in owners { open.swap_remove(name) }
      if decision.has_word() { last_kept = place }
      for cell in column {
        invariant every group in groups { are_unspent(transcripts, columns, entries, group.strays) }

        name = left_out_speaker(cell.item(transcripts), decision, owners) else continue
        at = open.get_or_insert(name, groups.size)
        if at == groups.size { groups.push(Group {}) }
        groups[at].add(Stray { cell, place, is_unclear: unclear_at(transcripts, next) }, last_kept)
      }
    }

    for cell in column { next[cell.listener] = cell.index + 1 }
  }

  groups.filter(group => group.is_scattered).map(group => group.strays)
}

// `last_kept` is the place of the latest kept word, which may be the stray's own place.
fn Group.add(edit self, take stray: Stray, last_kept: Int) {
  if @strays.first() is some(first) and first.place < stray.place and first.place <= last_kept {
    @is_scattered = true
  }

  @strays.push(stray)
}

pub fn is_shared_time(transcripts: [Transcript], column: Column) -> Bool {
  first = column[0].item(transcripts)
  first is :time(_) and column.count(cell => cell.item(transcripts) == first) == transcripts.size
}

// Returns whose word the column keeps, if it keeps one. A call that lost here can sway the vote on
// the speaker, so a name doesn't count if all who wrote the kept word gave it to someone else.
fn owners_of(
  transcripts: [Transcript],
  column: Column,
  speaker: Decision,
  decision: Decision,
) -> List<Reading> {
  if not decision.has_word() { return [] }
  speaker.winners.map(winner => winner.key).filter(name => column.any(cell => {
    item = cell.item(transcripts)
    decision.is_backed_by(item.guesses()) and (speaker_of(item) else name) == name
  }))
}

// Returns the item's speaker, if it's a stray. One that lost to a word of its own speaker isn't,
// since it's another hearing of that word.
fn left_out_speaker(item: Item, decision: Decision, owners: [Reading]) -> Reading? {
  if decision.is_backed_by(item.guesses()) { return none }
  name = try speaker_of(item)
  if owners.has(name) { none } else { name }
}

// Returns the name that the listener gave, doubted or not, unless they gave several.
pub fn speaker_of(item: Item) -> Reading? {
  :speech(guesses, _) = item else return none
  name = try guesses.first_where(guess => guess.key is :word(_))
  if guesses.any(guess => guess.key is :word(_) and guess.key != name.key) { return none }
  name.key
}

pub fn unclear_at(rows: [Transcript], next: [Int]) -> List<Bool> {
  List.filled_by(rows.size, listener => is_unclear_at(rows[listener], next[listener]))
}

// Lines up a group's strays as if they had all been written at one place.
pub fn ballots(transcripts: [Transcript], group: [Stray]) -> List<Ballot> {
  var rows = List.filled(transcripts.size, List<Stray>())
  for stray in group { rows[stray.cell.listener].push(stray) }
  items = rows.map(row => row.map(stray => copy stray.cell.item(transcripts)))

  var ballots = List<Ballot>(), next = List.filled(rows.size, 0)
  for column in align.columns(items) {
    strays = column.map(cell => rows[cell.listener][cell.index])
    var is_unclear = unclear_at(items, next)
    for listener, edit each in is_unclear {
      each = each or strays.any(stray => stray.is_unclear[listener])
    }

    ballots.push(Ballot { strays, is_unclear })
    for cell in column { next[cell.listener] = cell.index + 1 }
  }

  ballots
}

// Returns the place for each ballot's decision. All go at the earliest place where a listener wrote
// any of what won. If nothing won, each stays where it was first written, for the list to point to.
pub fn places(transcripts: [Transcript], ballots: [Ballot], decisions: [Decision]) -> List<Size> {
  var earliest = List<Size>(), winning = List<Size>()
  for at, ballot in ballots {
    // If none of the strays backs a winner, a word says more of the place than unclear speech does.
    first = ballot.strays.min_by(stray => {
      item = stray.cell.item(transcripts)
      (not decisions[at].is_backed_by(item.guesses()), item.is_unclear(), stray.place)
    })

    place = (first else panic("a column isn't empty")).place
    earliest.push(place)
    if not decisions[at].is_silence() { winning.push(place) }
  }

  if winning.min() is some(start) { List.filled(ballots.size, start) } else { earliest }
}
