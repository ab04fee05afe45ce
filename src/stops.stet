// Finds what stops a glossary's writing. Where everyone typed the same words, each file is given
// the others' stops, so that a wrong name or a stray mark can't have them joined in different ways.
import ./drafts { Draft, Part, is_draft, is_part }
import ./glossary { Glossary }
import ./transcript { Guess, Item, Reading, Time, stop_in }

// What can follow a word. A glossary may let a writing run past a `mark` that ends a sentence. A
// `barrier` is a curly bracket or a bar, a time, a sound, unclear speech or a change of speaker.
pub type Stop = mark(Char) | barrier

// The stops after a phrase's items, by index, where a word's own spelling doesn't show them.
pub type Stops = Map<Size, List<Stop>>

// A word of a draft. `begins_rival` is true if it follows the words of another alternative.
type Typed { key: read Reading, begins_rival: Bool, place: Place, stops: List<Stop> }

// The item at `index` in a part of a draft, or in one of that part's alternatives.
type Place { part: Size, alternative: Size, index: Size }

// All the stops that a listener's word is to have.
type Change { listener: Size, place: Place, stops: List<Stop> }

pub fn after(word: Str, index: Size, stops: Stops) -> List<Stop> {
  if stops.get(index) is some(given) { return given }
  if stop_in(word) is some(mark) { [:mark(mark)] } else { [] }
}

spec fn is_same_but_for_stops(a: Part, b: Part) -> Bool {
  match a {
    :time(_) => a == b
    :phrase(items, _) => b is :phrase(others, _) and items == others
    :alternatives(alternatives) => b is :alternatives(others)
      and alternatives.size == others.size
      and every at, each in alternatives {
        each.items == others[at].items and each.weight == others[at].weight
      }
  }
}

pub fn share(edit written: [Draft], shared: Set<Time>, terms: Glossary) {
  proved require every draft in written { is_draft(draft) }
  claim every draft in written { is_draft(draft) }

  // No word, name, time, sound or confidence changes.
  claim every listener, draft in written {
    draft.size == (old written)[listener].size
      and every at, part in draft { is_same_but_for_stops((old written)[listener][at], part) }
  }

  if not terms.has_words() { return }
  for change in take changes_to(written, shared, terms) {
    edit draft = written.get(change.listener) else panic("a change is for a listener")
    edit part = draft.get(change.place.part) else panic("a word is in a part")
    set_stops(edit part, change.place, change.stops)
  }
}

fn changes_to(written: [Draft], shared: Set<Time>, terms: Glossary) -> List<Change> {
  var changes = List<Change>(), starts = List.filled(written.size, 0)
  for _ in 0..shared.size + 1 {
    var rows = List<List<Typed>>()
    for listener, draft in written {
      var row = List<Typed>()
      for at in starts[listener]..draft.size {
        starts[listener] = at + 1
        if draft[at] is :time(time) and shared.has(time) { break }
        row.append(words_in(draft[at], at, terms))
      }

      rows.push(row)
    }

    changes.append(changes_in(rows))
  }

  changes
}

// Each row has one listener's words between the same shared times.
fn changes_in(rows: [List<Typed>]) -> List<Change> {
  first = rows.first() else return []
  if rows.any(row => not are_same_words(row, first)) { return [] }
  var changes = List<Change>()
  for at, word in first {
    if rows.all(row => row[at].stops == word.stops) { continue }
    stops = Set.of(rows.flat_map(row => row[at].stops)).keys()
    for listener, row in rows {
      changes.push(Change { listener, place: row[at].place, stops })
    }
  }

  changes
}

fn are_same_words(a: [Typed], b: [Typed]) -> Bool {
  if a.size != b.size { return false }
  for at, word in a {
    if word.key != b[at].key or word.begins_rival != b[at].begins_rival { return false }
  }

  true
}

fn words_in(part: Part, at: Size, terms: Glossary) -> List<Typed> {
  match part {
    :time(_) => []
    :phrase(items, stops) => phrase_words(items, stops, at, 0, terms)
    :alternatives(alternatives) => {
      var words = List<Typed>()
      for alternative, each in alternatives {
        var more = phrase_words(each.items, each.stops, at, alternative, terms)
        if edit more.first() is some(first) { first.begins_rival = not words.is_empty() }
        words.append(more)
      }

      words
    }
  }
}

fn phrase_words(
  items: [Item],
  stops: Stops,
  part: Size,
  alternative: Size,
  terms: Glossary,
) -> List<Typed> {
  var words = List<Typed>()
  for index, item in items {
    :speech(names, [Guess { reading: :word(word), key, .. }]) = item else continue
    runs_on = items.get(index + 1) is some(:speech(next, [Guess { reading: :word(_), .. }]))
      and terms.is_one_speaker(names, next)
    words.push(Typed {
      key,
      begins_rival: false,
      place: Place { part, alternative, index },
      stops: if runs_on { after(word, index, stops) } else { [:barrier] },
    })
  }

  words
}

fn set_stops(edit part: Part, place: Place, take stops: List<Stop>) {
  proved require is_part(part)
  claim is_part(part) and is_same_but_for_stops(old part, part)

  match edit part {
    :time(_) => panic("a time has no words")
    :phrase(_, own) => own[place.index] = stops
    :alternatives(alternatives) => {
      edit each = alternatives.get(place.alternative) else panic("a word is in an alternative")
      each.stops[place.index] = stops
    }
  }
}
