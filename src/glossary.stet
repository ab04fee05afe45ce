// Reads a glossary, whose entries each list the writings of one word, speaker or sound.
import unicode
import ./glossary_lines { LocatedWriting, Writing, fault_at, read_entry }
import ./notation
import ./speakers
import ./stops { Stop, Stops }
import ./transcript { Guess, Item, Reading, key_of, stop_in }

// The writings are kept as a tree, with a branch for each word, so that looking one up takes no
// longer in a large glossary. Speakers have a root of their own, since their keys are words too.
pub type Glossary { nodes: List<Node> = [Node {}, Node {}] }
  claim @nodes.size > speaker_root
  claim every node in @nodes {
    every _, next in node.next { next < @nodes.size }
  }

const root = 0
const speaker_root = 1

// If a writing ends here, `entry` is its entry, and `passes` has the marks that it may run past.
type Node {
  next: Map<Reading, Size> = Map(),
  entry: GlossaryEntry? = none,
  passes: List<Pass> = [],
}

// In house style, `preferred` is the node where the entry's first writing ends.
type GlossaryEntry { id: Size, key: Reading, preferred: Size? }

// Which writing a vote prints: the one with most confidence behind it, or its entry's first.
pub type Style = majority | house

// A stop after the word at `index` in a writing.
type Pass { index: Size, stop: Stop }

// The items from `start` up to `end` are a writing. `writing` and `entry` only serve to tell one
// from another.
pub data Match { start: Size, end: Size, writing: Size, entry: Size }

pub spec fn is_word(item: Item) -> Bool { item is :speech(_, [only]) and only.reading is :word(_) }

spec fn is_match(items: [Item], found: Match) -> Bool {
  found.start < found.end <= items.size
    and every at in found.start..found.end { is_word(items[at]) }
}

// Each is some words in a row, so it has no sound or unclear speech, and no two overlap.
pub spec fn are_matches(items: [Item], matches: [Match]) -> Bool {
  every j, later in matches {
    is_match(items, later) and every i in 0..j { matches[i].end <= later.start }
  }
}

spec fn are_written_alike(a: [Guess], b: [Guess]) -> Bool {
  a.size == b.size and every at, guess in a {
    guess.reading == b[at].reading and guess.weight == b[at].weight
  }
}

// They have the same spellings and the same confidence, and can only differ in what a glossary
// sets.
pub spec fn is_written_alike(a: Item, b: Item) -> Bool {
  match a {
    :time(_) => a == b
    :speech(names, guesses) => b is :speech(other_names, others)
      and are_written_alike(names, other_names)
      and are_written_alike(guesses, others)
    :sound(guesses) => b is :sound(others) and are_written_alike(guesses, others)
  }
}

pub fn Glossary.new() -> Glossary { Glossary {} }

pub fn read(text: Str, style: Style = :majority) -> Glossary {
  var glossary = Glossary()
  for index, line in notation.lines_of(text) {
    if notation.is_comment(line) or unicode.trim(line).is_empty() { continue }
    glossary.add_entry(index, read_entry(line), style) catch fault {
      fail fault.on_line(index, line)
    }
  }

  glossary
}

// The entry takes the key of its least writing, which no other entry has, whatever their order.
fn Glossary.add_entry(edit self, id: Size, writings: [LocatedWriting], style: Style) {
  least = writings.min_by(each => each.writing.words) else return
  var ends = List<Size>()
  for each in writings { ends.push(@add_path(each.writing)) }
  for at, end in ends {
    if @nodes[end].entry is not none { fail fault_at(writings[at].offset, :repeated_writing) }
  }

  preferred: Size? = if style is :house { ends[0] } else { none }
  entry = GlossaryEntry { id, key: whole_key(least.writing), preferred }
  for end in ends { @nodes[end].entry = entry }
}

// Returns the node where the writing ends.
fn Glossary.add_path(edit self, writing: Writing) -> Size {
  claim result < @nodes.size and @nodes.size >= (old @nodes).size

  start: Size = if writing.kind is :speaker { speaker_root } else { root }
  var at = start
  for word in writing.words {
    fresh = @nodes.size
    at = @nodes[at].next.get_or_insert(key_of(writing.reading(word)), fresh)
    if at == fresh { @nodes.push(Node {}) }
  }

  for index, word in writing.words {
    if stop_in(word) is some(mark) {
      @nodes[at].passes.push_unique(Pass { index, stop: :mark(mark) })
    }
  }

  // Once its words are joined, it's looked up as one word.
  @nodes[start].next[whole_key(writing)] = at
  at
}

fn whole_key(writing: Writing) -> Reading { key_of(writing.reading(writing.words.join(" "))) }

pub fn Glossary.has_words(self) -> Bool { not @nodes[root].next.is_empty() }

// Reads a phrase from the left, and finds the longest writing of words that fits at each point.
pub fn Glossary.find(self, items: [Item], given: Stops) -> List<Match> {
  claim are_matches(items, result)

  if not @has_words() { return [] }
  var found = List<Match>(), start = 0
  while start < items.size {
    if @longest_at(items, given, start) is some(longest) {
      found.push(longest)
      start = longest.end
    } else {
      start += 1
    }
  }

  found
}

fn Glossary.longest_at(self, items: [Item], given: Stops, start: Size) -> Match? {
  claim if result is some(found) { found.start == start and is_match(items, found) }

  var longest: Match? = none, at = root, passed = List<Pass>()
  for end in start..items.size {
    :speech(names, [Guess { reading: :word(word), key, .. }]) = items[end] else break
    at = @nodes[at].next.get(key) else break
    if end > start and items[start] is :speech(first, _) and not @is_one_speaker(first, names) {
      break
    }

    node = @nodes[at]
    if node.entry is some(entry) and passed.all(pass => node.passes.has(pass)) {
      longest = Match { start, end: end + 1, writing: at, entry: entry.id }
    }

    for stop in stops.after(word, end, given) { passed.push(Pass { index: end - start, stop }) }
  }

  longest
}

pub fn Glossary.is_one_speaker(self, a: [Guess], b: [Guess]) -> Bool {
  if a == b { return true }
  var first = copy a, second = copy b
  @set_keys(edit first, speaker_root)
  @set_keys(edit second, speaker_root)
  speakers.is_same_name(first, second)
}

// Gives each name, word and sound that's in an entry the key of that entry.
pub fn Glossary.apply(self, edit items: [Item]) {
  claim every at, item in items { is_written_alike((old items)[at], item) }

  for edit item in items {
    match edit item {
      :time(_) => {}
      :speech(names, guesses) => {
        @set_keys(edit names, speaker_root)
        @set_keys(edit guesses, root)
      }
      :sound(guesses) => @set_keys(edit guesses, root)
    }
  }
}

fn Glossary.set_keys(self, edit guesses: [Guess], start: Size) {
  proved require start < @nodes.size
  claim are_written_alike(old guesses, guesses)

  if @nodes[start].next.is_empty() { return }
  for edit guess in guesses {
    end = @nodes[start].next.get(guess.key) else continue
    entry = @nodes[end].entry else continue
    guess.is_preferred = entry.preferred == end
    if entry.key != guess.key { (guess.key, guess.has_other_key) = (entry.key, true) }
  }
}
