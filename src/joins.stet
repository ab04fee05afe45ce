// Turns the panel's drafts into transcripts, in which an entry's writings are one reading. A
// writing of several words is only joined where the panel also wrote its entry in another way.
import ./align
import ./drafts { Draft, OuterStops, Part, is_draft }
import ./glossary { Glossary, Match }
import ./transcript { Guess, Item, Time, Transcript, are_in_time_order, times_increase }

// The entries in one stretch between shared times. `varied` has those written in several ways.
type Stretch { first_writings: Map<Size, Size> = Map(), varied: Set<Size> = Set() }

// `stretches` is by the shared time that each begins at, and only has those with a writing.
type Usage { shared: Set<Time>, stretches: Map<Time?, Stretch> }

pub fn transcripts_of(take written: List<Draft>, terms: Glossary) -> List<Transcript> {
  proved require every draft in written { is_draft(draft) }
  claim result.size == (old written).size and are_in_time_order(result)

  usage = usage_in(written, terms)
  var transcripts = List<Transcript>()
  for draft in take written { transcripts.push(transcript_of(draft, terms, usage)) }
  transcripts
}

fn usage_in(written: [Draft], terms: Glossary) -> Usage {
  proved require every draft in written { is_draft(draft) }

  shared = Set.of(align.shared_times(written.map(draft => marks_in(draft))))
  var stretches = Map<Time?, Stretch>()
  for draft in written {
    var start: Time? = none
    for part in draft {
      if part is :time(time) and shared.has(time) { start = time }
      found = matches_in(part, terms)
      if not found.is_empty() { stretches.get_or_insert(start, Stretch {}).note(found) }
    }
  }

  Usage { shared, stretches }
}

fn Stretch.note(edit self, found: [Match]) {
  for each in found {
    first = @first_writings.get_or_insert(each.entry, each.writing)
    if first != each.writing { @varied.add(each.entry) }
  }
}

fn marks_in(draft: [Part]) -> Transcript {
  claim if is_draft(draft) { times_increase(result) }

  draft.filter_map(part => if part is :time(time) { Item.time(time) } else { none })
}

fn matches_in(part: Part, terms: Glossary) -> List<Match> {
  match part {
    :time(_) => []
    :phrase(items, stops) => terms.find(items, stops)
    :alternatives(alternatives) => alternatives.flat_map(each => terms.find(each.items, Map()))
  }
}

fn transcript_of(take draft: Draft, terms: Glossary, usage: Usage) -> Transcript {
  proved require is_draft(draft)
  claim times_increase(result)

  var items = List<Item>(), start: Time? = none
  for part in take draft {
    if part is :time(time) and usage.shared.has(time) { start = time }
    items.append(with_terms(part, terms, usage, start).items())
  }

  items
}

fn with_terms(take part: Part, terms: Glossary, usage: Usage, start: Time?) -> Part {
  match edit part {
    :time(_) => {}
    :phrase(items, stops) => rewrite(edit items, stops, terms, usage, start)
    :alternatives(alternatives) => for edit each in alternatives {
      rewrite(edit each.items, Map(), terms, usage, start)
    }
  }

  part
}

fn rewrite(edit items: List<Item>, stops: OuterStops, terms: Glossary, usage: Usage, start: Time?) {
  if usage.stretches.get(start) is some(stretch) and not stretch.varied.is_empty() {
    to_join = terms.find(items, stops)
      .filter(found => found.end - found.start > 1 and stretch.varied.has(found.entry))
    if not to_join.is_empty() { items = with_joins(replace(edit items, []), to_join) }
  }

  terms.apply(edit items)
}

fn with_joins(take items: List<Item>, to_join: [Match]) -> List<Item> {
  var joined = List<Item>(), next = 0
  for at, item in take items {
    joined.push(item)
    if to_join.get(next) is some(found) and found.end == at + 1 {
      words = joined.split_off(joined.size - (found.end - found.start))
      joined.push(as_one_word(words))
      next += 1
    }
  }

  joined
}

fn as_one_word(items: [Item]) -> Item {
  :speech(speaker, _) = items[0] else never
  var words = List<Str>(), weight = transcript.certain
  for item in items {
    :speech(_, [Guess { reading: :word(word), weight: own, .. }]) = item else never
    words.push(word)
    weight = min(weight, own)
  }

  :speech(speaker, [Guess(:word(words.join(" ")), weight)])
}
