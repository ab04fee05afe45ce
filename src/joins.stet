// Turns the panel's drafts into transcripts, in which an entry's writings are one reading. A
// writing of several words is only joined where the panel also wrote its entry in another way.
import ./drafts { Draft, Part, is_draft, is_part }
import ./glossary { Glossary, Match, are_matches, is_word }
import ./hedges { is_phrase }
import ./report
import ./stops { Stops }
import ./stretches { shared_times }
import ./transcript { Guess, Item, Time, Transcript, are_in_time_order, times_increase }

// The entries in one stretch between shared times. `varied` has those written in several ways.
type StretchUsage { first_writings: Map<Size, Size> = Map(), varied: Set<Size> = Set() }

// `stretches` is by the shared time that each begins at, and only has those with a writing.
type Usage { shared: Set<Time>, stretches: Map<Time?, StretchUsage> }

pub fn transcripts_of(take written: List<Draft>, terms: Glossary) -> List<Transcript> {
  proved require every draft in written { is_draft(draft) }
  claim result.size == (old written).size and are_in_time_order(result)

  shared = Set.of(shared_times(written.map(draft => marks_in(draft))))
  stops.share(edit written, shared, terms)
  usage = usage_in(written, shared, terms)
  var transcripts = List<Transcript>()
  for draft in take written { transcripts.push(transcript_of(draft, terms, usage)) }
  transcripts
}

fn usage_in(written: [Draft], take shared: Set<Time>, terms: Glossary) -> Usage {
  var stretches = Map<Time?, StretchUsage>()
  for draft in written {
    var start: Time? = none
    for part in draft {
      if part is :time(time) and shared.has(time) { start = time }
      found = matches_in(part, terms)
      if not found.is_empty() { stretches.get_or_insert(start, StretchUsage {}).note(found) }
    }
  }

  Usage { shared, stretches }
}

fn StretchUsage.note(edit self, found: [Match]) {
  for each in found {
    first = @first_writings.get_or_insert(each.entry, each.writing)
    if first != each.writing { @varied.add(each.entry) }
  }
}

fn marks_in(draft: [Part]) -> Transcript {
  claim if is_draft(draft) { times_increase(result) }

  draft.filter_map(part => if part is :time(time) { Item.time(time) } else { none })
}

fn matches_in(part: Part, terms: Glossary) -> List<Match> {
  match part {
    :time(_) => []
    :phrase(items, stops) => terms.find(items, stops)
    :alternatives(alternatives) => alternatives.flat_map(each => terms.find(each.items, each.stops))
  }
}

fn transcript_of(take draft: Draft, terms: Glossary, usage: Usage) -> Transcript {
  proved require is_draft(draft)
  claim times_increase(result)

  var items = List<Item>(), start: Time? = none
  for at, part in take draft {
    invariant every item in items {
      if item is :time(time) { (old draft)[..at].has(:time(time)) }
    }

    if part is :time(time) and usage.shared.has(time) { start = time }
    items.append(with_terms(part, terms, usage, start).items())
  }

  items
}

fn with_terms(take part: Part, terms: Glossary, usage: Usage, start: Time?) -> Part {
  proved require is_part(part)
  claim is_part(result)
    and if old part is :time(_) { result == old part } else { result is not :time(_) }

  match edit part {
    :time(_) => {}
    :phrase(items, stops) => rewrite(edit items, stops, terms, usage, start)
    :alternatives(alternatives) => for edit each in alternatives {
      rewrite(edit each.items, each.stops, terms, usage, start)
    }
  }

  part
}

fn rewrite(edit items: List<Item>, stops: Stops, terms: Glossary, usage: Usage, start: Time?) {
  proved require is_phrase(items)

  // A glossary never adds, drops, moves or respells a word or a mark.
  claim is_phrase(items) and wording(items) == wording(old items)

  if usage.stretches.get(start) is some(stretch) and not stretch.varied.is_empty() {
    to_join = terms.find(items, stops)
      .filter(found => found.end - found.start > 1 and stretch.varied.has(found.entry))
    if not to_join.is_empty() { items = with_joins(replace(edit items, []), to_join) }
  }

  terms.apply(edit items)
}

// A phrase's words and marks, each with a space after it.
spec fn wording(items: [Item]) -> [u8] { items.flat_map(item => spelled(item) + " ") }

spec fn spelled(item: Item) -> [u8] {
  match item {
    :speech(_, [only]) | :sound([only]) => report.notation_of(only.reading)
    else => ""
  }
}

fn with_joins(take items: List<Item>, to_join: [Match]) -> List<Item> {
  proved require is_phrase(items) and are_matches(items, to_join)
  claim is_phrase(result) and wording(result) == wording(old items)

  var joined = List<Item>(), words = List<Item>(), next = 0
  for at, item in take items {
    invariant wording(joined) + wording(words) == wording((old items)[..at])
    invariant if to_join.get(next) is some(found) {
      at < found.end and (words.is_empty() or found.start < at)
    } else {
      words.is_empty()
    }

    if to_join.get(next) is some(found) and found.start <= at {
      words.push(item)
      if at + 1 < found.end { continue }
      joined.push(as_one_word(words))
      words.clear()
      next += 1
    } else {
      joined.push(item)
    }
  }

  joined
}

fn as_one_word(words: [Item]) -> Item {
  proved require words.size > 0 and every word in words { is_word(word) }
  claim is_word(result) and wording([result]) == wording(words)

  // It's just as sure as its least sure word.
  claim every word in words { result.guesses()[0].weight <= word.guesses()[0].weight }
  claim any word in words { result.guesses()[0].weight == word.guesses()[0].weight }

  :speech(speaker, [first]) = words[0] else never
  var text = report.reading_text(first.reading), weight = first.weight
  for at in 1..words.size {
    invariant text.bytes + " " == wording(words[..at])
    invariant every word in words[..at] { weight <= word.guesses()[0].weight }

    guess = words[at].guesses()[0]
    text.add(" {report.reading_text(guess.reading)}")
    weight = min(weight, guess.weight)
  }

  :speech(speaker, [Guess(:word(text), weight)])
}
