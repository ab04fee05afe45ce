// Reads one line of a glossary. Its writings are in the plain part of the listeners' notation.
import scan { Scanner }
import ./mistakes { Fault }
import ./notation { Problem, is_at_plain, read_plain, skip_spaces }
import ./transcript { Guess, Reading }

// A speaker's name or a sound's description is one of `words`, and the only one.
pub data Writing { kind: WritingKind, words: List<Text> }

pub type WritingKind = speech | speaker | sound

pub fn Writing.reading(self, text: Str) -> Reading {
  if @kind is :sound { :sound(text) } else { :word(text) }
}

// `offset` counts bytes from the start of the line.
pub data LocatedWriting { offset: Size, writing: Writing }

pub type GlossaryProblem =
  | in_notation(Problem)
  | one_writing
  | empty_writing
  | mixed_entry
  | mixed_writing
  | not_plain
  | repeated_writing

pub fn GlossaryProblem.message(self) -> Str {
  match self {
    :in_notation(problem) => problem.message
    :one_writing => "an entry needs two or more writings, with = between them"
    :empty_writing => "expected a writing here"
    :mixed_entry => "an entry is for words, speakers or sounds alone"
    :mixed_writing => "a writing is some words, one speaker or one sound"
    :not_plain => "a writing can't have a time, a doubt, alternatives or [unclear]"
    :repeated_writing => "an earlier line has this writing too"
  }
}

pub fn fault_at(offset: Size, problem: GlossaryProblem) -> Fault<GlossaryProblem> {
  Fault { offset, problem }
}

pub fn read_entry(line: Str) -> List<LocatedWriting> {
  var writings = List<LocatedWriting>(), s = scan.new(line)
  loop {
    _ = skip_spaces(edit s)
    offset = s.offset()
    writing = read_writing(eat_writing(edit s)) catch fault {
      fail Fault { ..fault, offset: offset + fault.offset }
    }

    if writings.first() is some(first) and first.writing.kind != writing.kind {
      fail fault_at(offset, :mixed_entry)
    }

    writings.push(LocatedWriting { offset, writing })
    if not s.eat("=") { break }
  }

  if writings is [only] { fail fault_at(only.offset, :one_writing) }
  writings
}

// Reads up to the next =, unless that's in a sound's description.
fn eat_writing(edit s: Scanner) -> Str {
  var is_in_brackets = false
  s.eat_chars_while(c => {
    if c is '[' | ']' { is_in_brackets = c == '[' }
    is_in_brackets or c != '='
  })
}

fn read_writing(text: Str) -> Writing {
  var s = scan.new(text), writing = Writing { kind: :speech, words: [] }
  while skip_spaces(edit s) {
    offset = s.offset()
    if not is_at_plain(s) { fail fault_at(offset, :not_plain) }
    items = read_plain(edit s, []) catch fault {
      fail fault_at(fault.offset, :in_notation(fault.problem))
    }

    [item] = items else continue
    [Guess { reading: :word(word) | :sound(word), .. }] =
      item.guesses() else fail fault_at(offset, :not_plain)

    var kind: WritingKind = if item is :sound(_) { :sound } else { :speech }
    if s.eat(":") {
      if kind is :sound or (writing.kind is :speech and not writing.words.is_empty()) {
        fail fault_at(s.offset() - 1, :in_notation(:misplaced_speaker))
      }

      kind = :speaker
    }

    if not (writing.words.is_empty() or (writing.kind is :speech and kind is :speech)) {
      fail fault_at(offset, :mixed_writing)
    }

    writing.kind = kind
    writing.words.push(word)
  }

  if writing.words.is_empty() { fail fault_at(0, :empty_writing) }
  writing
}
