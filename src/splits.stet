// Finds a bracket that splits a word or a number, as in `(un)able` or `-(5)`. The pieces would vote
// as words that nobody wrote, so it's a mistake.
//
// notation.stet reports each piece of a line as it reads it. Two pieces of text only meet, with
// nothing to end a word between them, at a round or curly bracket or a speaker's colon.
import unicode
import ./mistakes { Fault }
import ./notation { Problem }
import ./transcript { is_punctuation, sign_in, starts_with_digit }

// The text just before a point, as far as what comes next could be part of it. `start` is its
// offset in the line.
type Stub { kind: StubKind, start: Size }

// A `number` ends in a digit, and a `clock` is a number and then a colon.
type StubKind = nothing | sign | word | number | clock

const no_stub = Stub { kind: :nothing, start: 0 }

// There can be several stubs, since each alternative leaves one of its own.
pub type SplitFinder { stubs: List<Stub>, pub readonly first_split: Fault<Problem>? = none }

// The stubs before some alternatives, and those that the finished ones have left.
pub type Fork { before: List<Stub>, after: List<Stub> = [] }

pub fn SplitFinder.new() -> SplitFinder { SplitFinder { stubs: [no_stub] } }

pub fn SplitFinder.end_word(edit self) {
  @stubs.clear()
  @stubs.push(no_stub)
}

// Notes a word, or punctuation that stands alone.
pub fn SplitFinder.add_text(edit self, text: Str, offset: Size) {
  (lead, bare) = unicode.split_prefix_where(text, is_punctuation)
  for edit stub in @stubs {
    if @first_split is none and problem_after(stub.kind, lead, bare) is some(problem) {
      @first_split = Fault { offset: stub.start, problem }
    }

    stub = if stub.kind is :word | :number {
      Stub { kind: :word, start: stub.start }
    } else {
      Stub { kind: kind_of(lead, bare), start: offset }
    }
  }

  if @stubs.size > 1 { @stubs = one_of_each(@stubs) }
}

// A speaker's colon ends a word, unless it could be the one in 10:30.
pub fn SplitFinder.add_colon(edit self) {
  for edit stub in @stubs {
    stub = if stub.kind is :number { Stub { kind: :clock, start: stub.start } } else { no_stub }
  }
}

pub fn SplitFinder.begin_alternatives(self) -> Fork { Fork { before: @stubs } }

pub fn SplitFinder.next_alternative(edit self, edit fork: Fork) {
  fork.after.append(replace(edit @stubs, fork.before))
}

pub fn SplitFinder.end_alternatives(edit self, fork: Fork) {
  @stubs = one_of_each(@stubs + fork.after)
}

// Stubs of one kind find the same mistakes, and would multiply at each set of alternatives.
fn one_of_each(stubs: [Stub]) -> List<Stub> { Map.of(stubs, stub => (stub.kind, stub)).values() }

// `lead` is the punctuation that some text starts with, and `bare` is the rest.
fn problem_after(kind: StubKind, lead: Str, bare: Str) -> Problem? {
  match kind {
    :sign if starts_with_digit(bare) and sign_in(lead) == lead => :sign_outside
    :word | :number if not bare.is_empty() => :split_word
    :clock if lead.is_empty() and starts_with_digit(bare) => :split_word
    else => none
  }
}

fn kind_of(lead: Str, bare: Str) -> StubKind {
  last = bare.bytes.last() else return if sign_in(lead).is_empty() { :nothing } else { :sign }
  if starts_with_digit(bare) and last.is_digit() { :number } else { :word }
}
