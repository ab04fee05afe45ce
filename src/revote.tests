import ./merge { Entry }
import ./results { brief, entries_of, output, said_by, speech_in }
import ./samples { Call, Crosstalk, Piece, items_of, sentence, talked_over, with_shared_words }
import ./transcript { Guess, Reading, Transcript, percent }
import ./vote { Decision, Share }

test "a call that everyone placed differently is kept, at the earliest place" {
  texts: List<Text> = [
    "[00:10] FO: Birds!\nCAPT: Turn left heading two four zero.\n[00:15] TWR: Roger.",
    "[00:10] CAPT: Turn left heading\nFO: Birds!\nCAPT: two four zero.\n[00:15] TWR: Roger.",
    "[00:10] CAPT: Turn left heading two four zero.\nFO: Birds!\n[00:15] TWR: Roger.",
  ]

  expect output(texts) == """
    [00:10] FO: (Birds!)
    CAPT: Turn left heading two four zero.
    [00:15] TWR: Roger.

    # Listen again to 1 passage.
    #
    # From [00:10] to [00:15]
    #   placed differently at first: Birds! 100%

    """
}

test "the second vote weighs each word of a call" {
  texts: List<Text> = [
    "[00:10] CAPT: Turn left heading two four zero and climb to five thousand feet.\n"
      + "FO: Check speed\n[00:20] TWR: Roger.",
    "[00:10] CAPT: Turn left heading\nFO: Check speed\n"
      + "CAPT: two four zero and climb to five thousand feet.\n[00:20] TWR: Roger.",
    "[00:10] CAPT: Turn left heading two four zero and climb\nFO: Check seat\n"
      + "CAPT: to five thousand feet.\n[00:20] TWR: Roger.",
    "[00:10] CAPT: Turn left heading\nFO: Check speed\n"
      + "CAPT: two four zero and climb to five thousand feet.\n[00:20] TWR: Roger.",
    "[00:10] CAPT: Turn left heading two four zero and climb to five thousand feet.\n"
      + "FO: Check speed\n[00:20] TWR: Roger.",
  ]

  expect output(texts) == """
    [00:10] CAPT: Turn left heading
    FO: (Check speed)
    CAPT: two four zero and climb to five thousand feet.
    [00:20] TWR: Roger.

    # Listen again to 1 passage.
    #
    # From [00:10] to [00:20]
    #   placed differently after "Turn left heading": Check 100%
    #   placed differently after "left heading (Check)": speed 80% | seat 20%

    """
}

test "a listener who didn't write the call votes against it" {
  texts: List<Text> = [
    "[00:10] CAPT: Turn left heading two four zero.\n[00:15] TWR: Roger.",
    "[00:10] CAPT: Turn left heading two four zero.\nFO: Birds!\n[00:15] TWR: Roger.",
    "[00:10] CAPT: Turn left heading\nFO: Birds!\nCAPT: two four zero.\n[00:15] TWR: Roger.",
  ]

  expect output(texts) == """
    [00:10] CAPT: Turn left heading
    FO: (Birds!)
    CAPT: two four zero.
    [00:15] TWR: Roger.

    # Listen again to 1 passage.
    #
    # From [00:10] to [00:15]
    #   placed differently after "Turn left heading": Birds! 67% | no word 33%

    """
}

test "a doubted call counts by its confidence" {
  texts: List<Text> = [
    "[00:10] CAPT: Turn left heading two four zero.\nFO: (Birds! ~80)\n[00:15] TWR: Roger.",
    "[00:10] FO: (Birds!)\nCAPT: Turn left heading two four zero.\n[00:15] TWR: Roger.",
    "[00:10] CAPT: Turn left heading\nFO: (Birds!)\nCAPT: two four zero.\n[00:15] TWR: Roger.",
  ]

  expect output(texts) == """
    [00:10] FO: (Birds!)
    CAPT: Turn left heading two four zero.
    [00:15] TWR: Roger.

    # Listen again to 1 passage.
    #
    # From [00:10] to [00:15]
    #   placed differently at first: Birds! 60%

    """
}

test "a tie in the second vote is shown as alternatives" {
  texts: List<Text> = [
    "[00:10] CAPT: Turn left heading two four zero.\nFO: Birds!\n[00:15] TWR: Roger.",
    "[00:10] CAPT: Turn left heading two four zero.\n[00:15] TWR: Roger.",
    "[00:10] FO: Birds!\nCAPT: Turn left heading two four zero.\n[00:15] TWR: Roger.",
    "[00:10] CAPT: Turn left heading two four zero.\n[00:15] TWR: Roger.",
  ]

  expect output(texts) == """
    [00:10] FO: \{Birds!|-}
    CAPT: Turn left heading two four zero.
    [00:15] TWR: Roger.

    # Listen again to 1 passage.
    #
    # From [00:10] to [00:15]
    #   tied at first: Birds! 50% | no word 50%

    """
}

test "a call that wins at its own place is left alone" {
  texts: List<Text> = [
    "[00:10] FO: Birds!\nCAPT: Turn left heading two four zero.\n[00:15] TWR: Roger.",
    "[00:10] CAPT: Turn left heading two four zero.\nFO: Birds!\n[00:15] TWR: Roger.",
    "[00:10] CAPT: Turn left heading two four zero.\nFO: Birds!\n[00:15] TWR: Roger.",
  ]

  expect output(texts) == """
    [00:10] CAPT: Turn left heading two four zero.
    FO: Birds!
    [00:15] TWR: Roger.

    # Nothing needs another listen.

    """
}

test "a call isn't gathered across a shared time" {
  texts: List<Text> = [
    "[00:10] CAPT: Turn left heading\nFO: Birds!\nCAPT: two four zero.\n[00:15] TWR: Roger.",
    "[00:10] CAPT: Turn left heading two four zero.\n[00:15] TWR: Roger.\nFO: Birds!",
    "[00:10] CAPT: Turn left heading two four zero.\n[00:15] TWR: Roger.",
  ]

  expect output(texts) == """
    [00:10] CAPT: Turn left heading two four zero.
    [00:15] TWR: Roger.

    # Nothing needs another listen.

    """
}

test "words aren't gathered across their speaker's kept words" {
  texts: List<Text> = [
    "[00:10] FO: Uh flaps set.\nCAPT: Turn left heading two four zero.\nFO: Gear up.\n"
      + "[00:15] TWR: Roger.",
    "[00:10] FO: flaps set.\nCAPT: Turn left heading two four zero.\nFO: Gear up. Uh\n"
      + "[00:15] TWR: Roger.",
    "[00:10] FO: flaps set.\nCAPT: Turn left heading two four zero.\nFO: Gear up.\n"
      + "[00:15] TWR: Roger.",
  ]

  expect output(texts) == """
    [00:10] FO: flaps set.
    CAPT: Turn left heading two four zero.
    FO: Gear up.
    [00:15] TWR: Roger.

    # Listen again to 1 passage.
    #
    # From [00:10] to [00:15]
    #   not placed at first: Uh 67%

    """
}

test "a doubted name counts as that name, and the speaker is voted on as usual" {
  expect brief(["(B): x\nA: a b c d", "A: a b\nb: x\nA: c d", "A: a b c d\nB: x"])
    == "B: (x) / A: a b c d / placed differently at first: x 100%"
  expect brief(["(B): x\nA: a b c d", "A: a b\n(B): x\nA: c d", "A: a b c d"])
    == "(B): (x) / A: a b c d / speaker doubtful at first: B 50% / "
      + "placed differently at first: x 67% | no word 33%"
}

test "words aren't gathered unless they were given to one speaker" {
  expect brief(["x a b c d", "a b x c d", "a b c d x"]) == "a b c d / not placed at first: x 100%"
  expect brief([
    "B: x\nA: a b c d",
    "A: a b c d\n{each("C", "[unclear]", `{B|C}`)}: x",
    "A: a b c d",
  ]) == "A: a b c d / not placed at first: x 67%"
}

test "a word that loses the second vote doesn't decide the place" {
  expect brief(["B: y\nA: a b c d", "A: a b\nB: x\nA: c d", "A: a b c d\nB: x"])
    == `A: a b / B: (x) / A: c d / placed differently after "a b": x 67% | y 33%`
}

test "a call that a listener split is written once, in order" {
  expect brief(["B: x\nA: a b c d e f\nB: y", "A: a b c\nB: x y\nA: d e f", "A: a b c d e f"])
    == "B: (x y) / A: a b c d e f / placed differently at first: x 67% | no word 33% / "
      + `placed differently after "(x)": y 67% | no word 33%`
}

test "a word that loses again without a majority against it is listed once" {
  expect brief(["A: a b\nB: (x)\nA: c d", "A: a b c d\nB: (x)", "A: a b c d", "A: a b c d"])
    == `A: a b c d / left out after "a b": no word 50% | x 25%`
  expect brief(["B: (x)\nA: a b c d\nB: (y)", "A: a b c d"])
    == "A: a b c d / left out at first: no word 50% | x 25% / "
      + `left out after "b c d": no word 50% | y 25%`
}

test "a call is gathered where it took the place of the other speaker's word" {
  expect brief(["B: x\nA: b c d e", "A: a b\nB: x\nA: d e", "A: a b c d\nB: x"])
    == "B: (x) / A: a b c d e / placed differently at first: x 100%"

  // Here the call ties the vote on who said "b".
  expect brief(["B: (x)\nA: a b c d", "A: a\nB: (x)\nA: c d"]).starts_with("B: (x) / A: a / ")
}

test "other hearings of a speaker's kept words aren't gathered" {
  expect brief(["B: p x\nA: a b\nB: r s", "B: p q\nA: a b\nB: x s", "B: p q\nA: a b\nB: r s"])
    == `B: p q / A: a b / B: r s / not placed after "p": x 67%`
}

test "a word with alternatives isn't gathered if one of them won" {
  expect brief(["A: a\nB: \{b|x}\nA: c d", "A: a b c d\nB: x", "A: a b c d"]) == "A: a b c d"
}

test "unclear speech where the call was put is no vote against it, and doesn't divide it" {
  expect brief([
    "B: x\nA: a b c d e f",
    "A: a b c\nB: x\nA: d e f",
    "A: a b c d e f\nB: x",
    "A: a b c [unclear] e f",
    "A: a b c d e f",
  ]) == "B: (x) / A: a b c d e f / placed differently at first: x 60% | [unclear] 20% | no word 20%"

  // The first vote leaves {[unclear]|-} at the middle call.
  expect brief([
    "B: x\nA: a b c d e f g h",
    "A: a b\nB: x\nA: c [unclear] e f g h",
    "A: a b c d\nB: x\nA: e f g h",
    "A: a b c d [unclear] f\nB: x\nA: g h",
    "A: a b c d e f g h\nB: x",
  ]) == "B: (x) / A: a b c d e f g h / placed differently at first: x 100%"
}

test "a time that isn't shared doesn't stop the gathering" {
  expect brief(["B: x\nA: a b [0:01] c d", "A: a b [0:02] c d\nB: x", "A: a b [0:03] c d"])
    == "B: (x) / A: a b / [00:02] A: c d / placed differently at first: x 67% | no word 33%"
}

fn has_word(decisions: [Decision], word: Str) -> Bool {
  decisions.any(decision => decision.winners.any(winner => winner.reading == :word(word)))
}

type CallPoints = List<u8> where 1 <= it.size <= 7

test "nobody's words are lost, wherever the listeners put a call" (
  points: CallPoints,
  a: u8,
  b: u8,
) {
  words = sentence.words().list()[..1 + a % 12]
  call = "check speed birds ahead watch out".words().list()[..1 + b % 6]
  entries = entries_of(points.map(at => talked_over(words, call.join(" "), at % (words.size + 1))))
  expect words.all(word => has_word(said_by(entries, "CAPT"), word))
  expect call.all(word => has_word(said_by(entries, "FO"), word))
}

type DrawnCalls = List<Call> where 3 <= it.size <= 5

fn speech_of(call: [Piece]) -> Text {
  call
    .filter(piece => items_of(piece.text) is [:speech(_, _), ..])
    .map(piece => piece.text)
    .join(" ")
}

type Tally { winners: List<Share>, shares: List<Share> }

// Returns the votes on the first officer's speech. A sure and a doubtful [unclear] in a row count
// as one, since a second vote makes both doubtful, and equal marks are written once.
fn votes(entries: [Entry]) -> List<Tally> {
  var votes = List<Tally>(), last: Decision? = none
  for decision in said_by(entries, "FO") {
    is_repeat =
      last is some(before) and Decision { ..before, is_sure: decision.is_sure }.reads_as(decision)
    if not (is_repeat and decision.is_unclear()) {
      votes.push(Tally { winners: decision.winners, shares: decision.shares })
    }

    last = decision
  }

  votes
}

test "calls that are far apart get the vote that they'd have had at one place" (calls: DrawnCalls) {
  words = sentence.words().list().flat_map(word => [word, word, word])
  apart =
    entries_of(List.filled_by(calls.size, at => talked_over(words, speech_of(calls[at]), 9 * at)))

  // The time keeps a shorter call from reading as a file that stops early.
  together = entries_of(calls.map(call => "FO: {speech_of(call)} [0:01]"))
  (found, expected) = (votes(apart), votes(together))

  // If nothing wins, each close call is listed where it was written, so the order can differ.
  if said_by(together, "FO").all(each => each.is_silence()) {
    expect found.size == expected.size
    expect found.all(a => found.count(b => a == b) == expected.count(b => a == b))
  } else {
    expect found == expected
  }

  expect said_by(apart, "FO").all(each => not each.is_sure)
  expect said_by(apart, "CAPT").count(each => each.is_sure) == words.size
}

test "no listener's word counts toward two words of the result" (hearings: Crosstalk) {
  transcripts = hearings.map(hearing => items_of(hearing.text()))
  var unspent = Map<Reading, Int>()
  for item in transcripts.flat_map(items => items) {
    for guess in item.guesses() { unspent.get_or_insert(guess.key, 0) += guess.weight }
  }

  for entry in merge.merge(transcripts).entries {
    :speech(_, decision) = entry else continue
    for winner in decision.winners {
      if winner.key is :word(_) { unspent[winner.key] -= winner.weight }
    }
  }

  expect unspent.all((_, weight) => weight >= 0)
}

// Every drawn weight is a multiple of this, which leaves 22 bits for telling copies apart.
const weight_step = 10 * percent

// Takes a different power of two off the weight of each copy of a word, so that a total shows just
// which copies are in it. Returns the full weights of each word's copies.
fn mark_copies(edit transcripts: [Transcript]) -> Map<Reading, List<Int>> {
  var copies = Map<Reading, List<Int>>()
  for edit items in transcripts {
    for edit item in items {
      :speech(speaker, guesses) = item else continue
      item = :speech(speaker, guesses.map(guess => {
        if guess.key is not :word(_) { return guess }
        edit weights = copies.get_or_insert(guess.key, [])
        weights.push(guess.weight)
        Guess { ..guess, weight: guess.weight - (1 << (weights.size - 1)) }
      }))
    }
  }

  copies
}

fn expect_each_copy_counts_once(texts: [Text]) {
  var transcripts = texts.map(text => items_of(text)), spent = Map<Reading, Int>()
  copies = mark_copies(edit transcripts)
  for winner in speech_in(merge.merge(transcripts).entries).flat_map(decision => decision.winners) {
    weights = copies.get(winner.key) else continue
    counted = (-winner.weight).floor_mod(weight_step)
    full = List.filled_by(weights.size, at => weights[at] * ((counted >> at) & 1)).sum()
    edit used = spent.get_or_insert(winner.key, 0)
    expect winner.weight == full - counted and (used & counted) == 0
    used |= counted
  }
}

test "no copy of a word counts twice, whatever other copies go unused" (hearings: Crosstalk) {
  texts = hearings.map(hearing => hearing.text())
  expect_each_copy_counts_once(texts)
  expect_each_copy_counts_once(texts.map(text => with_shared_words(text)))
}
