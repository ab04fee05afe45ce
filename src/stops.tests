// Where everyone typed the same words, what stops a writing in one file stops it in all of them.
import random
import ./joins
import ./notation
import ./results { output }
import ./samples { glossary_of }

const terms = """
  15 = fifteen = one five
  150 = one five zero
  No. 2 = number two = II
  A: = Ann:
  """

// Returns whether the first listener's `phrase` becomes one word.
fn is_joined(phrase: Str, texts: [Str]) -> Bool {
  joins.transcripts_of(texts.map(text => notation.read_draft(text)), glossary_of(terms))[0]
    .any(item => item.guesses().any(guess => guess.reading == :word(phrase)))
}

test "one listener's wrong name or time inside a writing adds no word" {
  texts: List<Text> = [
    "[00:05] CAPT: Flaps one\nFO: five miles at 15\n"
      + "[00:20] CAPT: Pitch 15, flaps one [00:22] five set.\n",
    "[00:05] CAPT: Flaps one\nCAPT: five miles at 15\n"
      + "[00:20] CAPT: Pitch 15, flaps one five set.\n",
  ]

  expect output(texts, "15 = one five\n") == """
    [00:05] CAPT: Flaps one
    \{CAPT|FO}: five miles at 15
    [00:20] CAPT: Pitch 15, flaps one
    [00:22] CAPT: five set.

    # Listen again to 1 passage.
    #
    # From [00:05] to [00:20]
    #   speaker tied after "Flaps one": CAPT 50% | FO 50%

    """
}

test "every kind of stop is shared" {
  stopped = each(
    "one\nB: five",
    "one\n(A): five",
    "one [0:02] five",
    "one [0:01] five",
    "one [sound: a] five",
    "one [unclear] five",
    "One. Five",
    "(one)? five",
    `{one|-} five`,
    `one {-|five}`,
  )
  plain = "[0:01] A: one five 15"
  expect not is_joined("one five", [plain, plain, "[0:01] A: {stopped} 15"])
}

test "what stops nobody's writing doesn't stop another's" {
  other = each("one\nAnn: five", "(One,) five", "one five.", "[unclear] one five\nB:")
  expect is_joined("one five", ["A: one five 15", "A: {other} 15"])
}

test "a mark that the glossary has there is no stop, and doesn't excuse another" {
  expect is_joined("no 2", ["no 2 II", each("No. 2 II", "(No). 2 II")])
  expect not is_joined("No. 2", ["No. 2 II", each("no? 2 II", "No. [sound: a] 2 II")])
}

test "stops are shared inside alternatives" {
  expect is_joined("one five", [`{a|one five} 15`, `{a|one five ~20} 15`])
  expect not is_joined("one five", [`{a|one five} 15`, `{a|one. five} 15`])
  expect not is_joined("one five", [`{a|one five} 15`, `{a|one [sound: a] five} 15`])
}

test "a stopped writing isn't found, but a shorter one may be" {
  expect is_joined("one five", ["one five zero 15 150", "one five. zero 15 150"])
  expect not is_joined("no 2", ["no 2 number two", "no 2 number. two"])
}

test "nothing is shared where anyone typed other words" {
  other = each("one five 15 a", "one five", "one five fifteen", "15 one five", `one {five|15}`)
  expect is_joined("one five", ["one five 15", "one. five 15", other])
  expect is_joined("one five", ["one five 15", `{one|five} 15`])
}

test "each stretch between shared times is compared by itself" {
  expect not is_joined("one five", ["a [0:01] one five 15 [0:02]", "[0:01] one. five 15 [0:02] b"])
  expect is_joined("one five", ["a [0:01] one five 15", "[0:02] one. five 15"])
  expect is_joined("one five", ["one five 15 [0:01] one five", "one five 15 [0:01] one. five"])
}

test "if everyone typed the same words, no name, time or mark changes them" (seed: u32) {
  var rng = random.new(seed)
  vocabulary = ["one", "five", "one five", "zero", "15", "150", "no 2", "number two"]
  typed = List.filled_by(rng.below(8), _ => vocabulary[rng.below(vocabulary.size)]).join(" ")
  texts = List.filled_by(2 + rng.below(4), listener => {
    marks: List<Text> = [".", "?", "\nA:", "\nB:", " [sound: a]", " [0:0{listener}]"]
    words = typed.words().map(word => "{word}{marks.get(rng.below(24)) else ""}")
    "A: {words.join(" ")}"
  })

  kept = samples.items_of(output(texts, terms)).filter(item => item is :speech(_, _))
  expect kept.map(item => item.guesses().map(guess => guess.key))
    == typed.words().map(word => List.filled(1, Reading.word(word)))
}
