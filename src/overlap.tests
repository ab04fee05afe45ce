import ./merge { Entry }
import ./notation
import ./panel { Source }
import ./samples { Piece, sentence, talked_over }
import ./vote { Decision, Share }

// Returns all that the command prints for these listeners' files.
fn output(texts: [Text]) -> Text {
  sources = List.filled_by(texts.size, at => Source { name: "{at}", text: texts[at] })
  :merged(text) = panel.combine(sources) else panic("a sample was refused")
  text
}

test "a call that everyone placed differently is kept, at the earliest place" {
  texts: List<Text> = [
    "[00:10] FO: Birds!\nCAPT: Turn left heading two four zero.\n[00:15] TWR: Roger.",
    "[00:10] CAPT: Turn left heading\nFO: Birds!\nCAPT: two four zero.\n[00:15] TWR: Roger.",
    "[00:10] CAPT: Turn left heading two four zero.\nFO: Birds!\n[00:15] TWR: Roger.",
  ]

  expect output(texts) == """
    [00:10] FO: (Birds!)
    CAPT: Turn left heading two four zero.
    [00:15] TWR: Roger.

    # Listen again to 1 passage.
    #
    # From [00:10] to [00:15]
    #   placed differently at first: Birds! 100%

    """
}

test "the second vote weighs each word of a call" {
  texts: List<Text> = [
    "[00:10] CAPT: Turn left heading two four zero and climb to five thousand feet.\n"
      + "FO: Check speed\n[00:20] TWR: Roger.",
    "[00:10] CAPT: Turn left heading\nFO: Check speed\n"
      + "CAPT: two four zero and climb to five thousand feet.\n[00:20] TWR: Roger.",
    "[00:10] CAPT: Turn left heading two four zero and climb\nFO: Check seat\n"
      + "CAPT: to five thousand feet.\n[00:20] TWR: Roger.",
    "[00:10] CAPT: Turn left heading\nFO: Check speed\n"
      + "CAPT: two four zero and climb to five thousand feet.\n[00:20] TWR: Roger.",
    "[00:10] CAPT: Turn left heading two four zero and climb to five thousand feet.\n"
      + "FO: Check speed\n[00:20] TWR: Roger.",
  ]

  expect output(texts) == """
    [00:10] CAPT: Turn left heading
    FO: (Check speed)
    CAPT: two four zero and climb to five thousand feet.
    [00:20] TWR: Roger.

    # Listen again to 1 passage.
    #
    # From [00:10] to [00:20]
    #   placed differently after "Turn left heading": Check 100%
    #   placed differently after "left heading (Check)": speed 80% | seat 20%

    """
}

test "a listener who didn't write the call votes against it" {
  texts: List<Text> = [
    "[00:10] CAPT: Turn left heading two four zero.\n[00:15] TWR: Roger.",
    "[00:10] CAPT: Turn left heading two four zero.\nFO: Birds!\n[00:15] TWR: Roger.",
    "[00:10] CAPT: Turn left heading\nFO: Birds!\nCAPT: two four zero.\n[00:15] TWR: Roger.",
  ]

  expect output(texts) == """
    [00:10] CAPT: Turn left heading
    FO: (Birds!)
    CAPT: two four zero.
    [00:15] TWR: Roger.

    # Listen again to 1 passage.
    #
    # From [00:10] to [00:15]
    #   placed differently after "Turn left heading": Birds! 67% | no word 33%

    """
}

test "a doubted call counts by its confidence" {
  texts: List<Text> = [
    "[00:10] CAPT: Turn left heading two four zero.\nFO: (Birds! ~80)\n[00:15] TWR: Roger.",
    "[00:10] FO: (Birds!)\nCAPT: Turn left heading two four zero.\n[00:15] TWR: Roger.",
    "[00:10] CAPT: Turn left heading\nFO: (Birds!)\nCAPT: two four zero.\n[00:15] TWR: Roger.",
  ]

  expect output(texts) == """
    [00:10] FO: (Birds!)
    CAPT: Turn left heading two four zero.
    [00:15] TWR: Roger.

    # Listen again to 1 passage.
    #
    # From [00:10] to [00:15]
    #   placed differently at first: Birds! 60%

    """
}

test "a tie in the second vote is shown as alternatives" {
  texts: List<Text> = [
    "[00:10] CAPT: Turn left heading two four zero.\nFO: Birds!\n[00:15] TWR: Roger.",
    "[00:10] CAPT: Turn left heading two four zero.\n[00:15] TWR: Roger.",
    "[00:10] FO: Birds!\nCAPT: Turn left heading two four zero.\n[00:15] TWR: Roger.",
    "[00:10] CAPT: Turn left heading two four zero.\n[00:15] TWR: Roger.",
  ]

  expect output(texts) == """
    [00:10] FO: \{Birds!|-}
    CAPT: Turn left heading two four zero.
    [00:15] TWR: Roger.

    # Listen again to 1 passage.
    #
    # From [00:10] to [00:15]
    #   tied at first: Birds! 50% | no word 50%

    """
}

test "a call that wins at its own place is left alone" {
  texts: List<Text> = [
    "[00:10] FO: Birds!\nCAPT: Turn left heading two four zero.\n[00:15] TWR: Roger.",
    "[00:10] CAPT: Turn left heading two four zero.\nFO: Birds!\n[00:15] TWR: Roger.",
    "[00:10] CAPT: Turn left heading two four zero.\nFO: Birds!\n[00:15] TWR: Roger.",
  ]

  expect output(texts) == """
    [00:10] CAPT: Turn left heading two four zero.
    FO: Birds!
    [00:15] TWR: Roger.

    # Nothing needs another listen.

    """
}

test "a call isn't gathered across a shared time" {
  texts: List<Text> = [
    "[00:10] CAPT: Turn left heading\nFO: Birds!\nCAPT: two four zero.\n[00:15] TWR: Roger.",
    "[00:10] CAPT: Turn left heading two four zero.\n[00:15] TWR: Roger.\nFO: Birds!",
    "[00:10] CAPT: Turn left heading two four zero.\n[00:15] TWR: Roger.",
  ]

  expect output(texts) == """
    [00:10] CAPT: Turn left heading two four zero.
    [00:15] TWR: Roger.

    # Nothing needs another listen.

    """
}

test "words aren't gathered across their speaker's kept words" {
  texts: List<Text> = [
    "[00:10] FO: Uh flaps set.\nCAPT: Turn left heading two four zero.\nFO: Gear up.\n"
      + "[00:15] TWR: Roger.",
    "[00:10] FO: flaps set.\nCAPT: Turn left heading two four zero.\nFO: Gear up. Uh\n"
      + "[00:15] TWR: Roger.",
    "[00:10] FO: flaps set.\nCAPT: Turn left heading two four zero.\nFO: Gear up.\n"
      + "[00:15] TWR: Roger.",
  ]

  expect output(texts) == """
    [00:10] FO: flaps set.
    CAPT: Turn left heading two four zero.
    FO: Gear up.
    [00:15] TWR: Roger.

    # Nothing needs another listen.

    """
}

fn merged(texts: [Text]) -> List<Entry> { merge.merge(texts.map(text => notation.read(text))) }

// Returns the decisions on speech that the result gives, or may give, to this speaker.
fn said_by(entries: [Entry], name: Str) -> List<Decision> {
  entries.filter_map(entry => {
    :speech(some(speaker), decision) = entry else return none
    if speaker.winners.any(winner => winner.reading == :word(name)) { decision } else { none }
  })
}

fn has_word(decisions: [Decision], word: Str) -> Bool {
  decisions.any(decision => decision.winners.any(winner => winner.reading == :word(word)))
}

type Points = List<u8> where 1 <= it.size <= 7

test "nobody's words are lost, wherever the listeners put a call" (points: Points, a: u8, b: u8) {
  words = sentence.words().list()[..1 + a % 12]
  call = "check speed birds ahead watch out".words().list()[..1 + b % 6]
  entries = merged(points.map(at => talked_over(words, call.join(" "), at % (words.size + 1))))
  expect words.all(word => has_word(said_by(entries, "CAPT"), word))
  expect call.all(word => has_word(said_by(entries, "FO"), word))
}

type Call = List<Piece> where it.size <= 3
type Calls = List<Call> where 3 <= it.size <= 5

fn speech_of(call: [Piece]) -> Text {
  call
    .filter(piece => notation.read(piece.text) is [:speech(_, _), ..])
    .map(piece => piece.text)
    .join(" ")
}

type Vote { winners: List<Share>, shares: List<Share> }

// Returns the votes on the first officer's speech. A sure and a doubtful [unclear] in a row count
// as one, since a second vote makes both doubtful, and equal marks are written once.
fn votes(entries: [Entry]) -> List<Vote> {
  var votes = List<Vote>(), last: Decision? = none
  for decision in said_by(entries, "FO") {
    is_repeat =
      last is some(before) and Decision { ..before, is_sure: decision.is_sure }.reads_as(decision)
    if not (is_repeat and decision.is_unclear()) {
      votes.push(Vote { winners: decision.winners, shares: decision.shares })
    }

    last = decision
  }

  votes
}

test "calls that are far apart get the vote that they'd have had at one place" (calls: Calls) {
  words = sentence.words().list().flat_map(word => [word, word, word])
  apart = merged(List.filled_by(calls.size, at => talked_over(words, speech_of(calls[at]), 9 * at)))
  together = merged(calls.map(call => "FO: {speech_of(call)}"))
  (found, expected) = (votes(apart), votes(together))

  // If nothing wins, each close call is listed where it was written, so the order can differ.
  if said_by(together, "FO").all(each => each.is_silence()) {
    expect found.size == expected.size
    expect found.all(a => found.count(b => a == b) == expected.count(b => a == b))
  } else {
    expect found == expected
  }

  expect said_by(apart, "FO").all(each => not each.is_sure)
  expect said_by(apart, "CAPT").count(each => each.is_sure) == words.size
}
