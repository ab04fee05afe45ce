// Reads a glossary, whose entries each list the writings of one word, speaker or sound.
import unicode
import ./notation { Fault, Writing }
import ./transcript { Guess, Item, Reading, key_of }

// The writings are kept as a tree, with a branch for each word, so that looking one up takes no
// longer in a large glossary. Speakers have a root of their own, since their keys are words too.
pub type Glossary { nodes: List<Node> = [Node {}, Node {}] }
  claim @nodes.size > speaker_root
  claim every node in @nodes {
    every _, next in node.next { next < @nodes.size }
  }

const root = 0
const speaker_root = 1

// `entry` is the key of the entry that has the writing which ends here, if there is one.
type Node { next: Map<Reading, Size> = Map(), entry: Reading? = none }

// `offset` counts bytes from the start of the line.
type Placed { offset: Size, writing: Writing }

pub fn Glossary.new() -> Glossary { Glossary {} }

pub fn read(text: Str) -> Glossary {
  var glossary = Glossary()
  for index, line in notation.lines_of(text) {
    if notation.is_comment(line) or unicode.trim(line).is_empty() { continue }
    glossary.add_entry(read_entry(line)) catch fault { fail fault.on_line(index, line) }
  }

  glossary
}

fn read_entry(line: Str) -> List<Placed> {
  var writings = List<Placed>(), start = 0
  for end in writing_ends(line) {
    piece = line.slice(start, end) else panic("= is a whole character")
    (_, text) = unicode.split_prefix_where(piece, c => c.is_space())
    offset = end - text.size
    writing = notation.read_writing(text) catch fault {
      fail Fault { ..fault, offset: offset + fault.offset }
    }

    if writings.first() is some(first) and first.writing.kind != writing.kind {
      fail Fault { offset, problem: :mixed_entry }
    }

    writings.push(Placed { offset, writing })
    start = end + 1
  }

  if writings is [only] { fail Fault { offset: only.offset, problem: :one_writing } }
  writings
}

// A sound's description may have an = of its own.
fn writing_ends(line: Str) -> List<Size> {
  var ends = List<Size>(), is_in_brackets = false
  for at, byte in line.bytes {
    if byte is '[' | ']' { is_in_brackets = byte == '[' }
    if byte == '=' and not is_in_brackets { ends.push(at) }
  }

  ends + [line.size]
}

// The entry takes the key of its least writing, which no other entry has, whatever their order.
fn Glossary.add_entry(edit self, writings: [Placed]) {
  least = writings.min_by(each => each.writing.words) else return
  entry = key_of(least.writing.reading(least.writing.words.join(" ")))
  ends = writings.map(each => @add_path(each.writing))
  for at, end in ends {
    if @nodes[end].entry is not none {
      fail Fault { offset: writings[at].offset, problem: :repeated_writing }
    }
  }

  for end in ends { @nodes[end].entry = entry }
}

// Returns the node where the writing ends.
fn Glossary.add_path(edit self, writing: Writing) -> Size {
  var at: Size = if writing.kind is :speaker { speaker_root } else { root }
  for word in writing.words {
    fresh = @nodes.size
    at = @nodes[at].next.get_or_insert(key_of(writing.reading(word)), fresh)
    if at == fresh { @nodes.push(Node {}) }
  }

  at
}

// Gives each name, word and sound that's in an entry the key of that entry.
pub fn Glossary.apply(self, edit items: [Item]) {
  for edit item in items {
    match edit item {
      :time(_) => {}
      :speech(names, guesses) => {
        @set_keys(edit names, speaker_root)
        @set_keys(edit guesses, root)
      }
      :sound(guesses) => @set_keys(edit guesses, root)
    }
  }
}

fn Glossary.set_keys(self, edit guesses: [Guess], start: Size) {
  proved require start < @nodes.size

  for edit guess in guesses {
    end = @nodes[start].next.get(guess.key) else continue
    if @nodes[end].entry is some(entry) { (guess.key, guess.is_in_glossary) = (entry, true) }
  }
}
