// Listeners who disagree about who spoke.
import random
import ./merge { Entry }
import ./results { brief, entries_of, output, said_by, speech_in, words_kept }
import ./samples { phrases, talked_over, with_slips }
import ./transcript { Reading }
import ./turns { DrawnTurn }

test "a word isn't doubled when two listeners each give a turn to the other pilot" {
  texts: List<Text> = [
    "[00:21] FO: Trim five point two units.\n[00:37] FO: Cleared for takeoff, runway two seven.",
    "[00:22] FO: Trim five point two units.\n[00:38] CAPT: Cleared for takeoff, runway two seven.",
    "[00:20] CAPT: Trim five point two units.\n[00:39] FO: Cleared for takeoff, runway two seven.",
  ]

  expect output(texts) == """
    [00:21] FO: Trim five point two units.
    [00:38] FO: Cleared for takeoff, runway two seven.

    # Nothing needs another listen.

    """
}

test "a readback that everyone wrote stays whole, whoever they gave it to" {
  texts: List<Text> = [
    "[00:12] CAPT: Flight controls checked, flaps fifteen, green light.\n[00:15] FO: Fifteen, green light.",
    "[00:11] CAPT: Flight controls checked, flaps fifteen, green light.\n[00:16] CAPT: Fifteen, green light.",
    "[00:13] FO: Flight controls checked, flaps fifteen, green light.\n[00:17] CAPT: Fifteen, green light.",
  ]

  expect output(texts) == """
    [00:12] CAPT: Flight controls checked, flaps fifteen, green light.
    [00:16] CAPT: Fifteen, green light.

    # Nothing needs another listen.

    """
}

test "wrong names add no word in files with no times" {
  texts: List<Text> = [
    "FO: Is that the trim warning?\nTWR: Say again.\nFO: No, it is not the trim.",
    "CAPT: Is that the trim warning?\nTWR: Say again.\nFO: No, it is not the trim.",
    "FO: Is that the trim warning?\nTWR: Say again.\nCAPT: No, it is not the trim.",
  ]

  expect output(texts) == """
    FO: Is that the trim warning?
    TWR: Say again.
    FO: No, it is not the trim.

    # Nothing needs another listen.

    """
}

test "wrong names add no word when five listeners get several wrong" {
  texts: List<Text> = [
    "[01:05] FO: Gear up.\n[01:25] FO: Left two four zero, up to five thousand.",
    "[01:06] CAPT: Gear up.\n[01:26] FO: Left two four zero, up to five thousand.",
    "[01:07] FO: Gear up.\n[01:27] CAPT: Left two four zero, up to five thousand.",
    "[01:08] CAPT: Gear up.\n[01:28] FO: Left two four zero, up to five thousand.",
    "[01:09] FO: Gear up.\n[01:29] FO: Left two four zero, up to five thousand.",
  ]

  expect output(texts) == """
    [01:07] FO: Gear up.
    [01:27] FO: Left two four zero, up to five thousand.

    # Nothing needs another listen.

    """
}

test "a word that's misheard, missed or doubted beside a wrong name gets its usual vote" {
  texts: List<Text> = [
    "[00:21] FO: Trim nine point two units.\n[00:37] FO: Cleared for takeoff, runway two seven.",
    "[00:22] FO: Trim five point two units.\n[00:38] CAPT: Cleared takeoff, runway two seven.",
    "[00:20] CAPT: Trim five point two units.\n[00:39] FO: Cleared for takeoff, (runway) two seven.",
  ]

  expect output(texts) == """
    [00:21] FO: Trim five point two units.
    [00:38] FO: Cleared for takeoff, runway two seven.

    # Nothing needs another listen.

    """
}

test "a real call is still kept beside wrong names" {
  texts: List<Text> = [
    "[00:21] FO: Trim five point two units.\n[00:37] FO: Cleared for takeoff, runway two seven.\n"
      + "[00:50] FO: Birds!\nCAPT: Turn left heading two four zero.",
    "[00:22] FO: Trim five point two units.\n[00:38] CAPT: Cleared for takeoff, runway two seven.\n"
      + "[00:50] CAPT: Turn left heading\nFO: Birds!\nCAPT: two four zero.",
    "[00:20] CAPT: Trim five point two units.\n[00:39] FO: Cleared for takeoff, runway two seven.\n"
      + "[00:50] CAPT: Turn left heading two four zero.\nFO: Birds!",
  ]

  expect output(texts) == """
    [00:21] FO: Trim five point two units.
    [00:38] FO: Cleared for takeoff, runway two seven.
    [00:50] FO: (Birds!)
    CAPT: Turn left heading two four zero.

    # Listen again to 1 passage.
    #
    # From [00:50] to the end
    #   placed differently at first: Birds! 100%

    """
}

test "equal turns are wrong names, unless everyone could have heard a call over one turn" {
  expect brief(["FO: check\nCAPT: check", "CAPT: check\nFO: check", "FO: check\nFO: check"])
    == "FO: check check"

  // Each listener gives the captain a different turn.
  (between, expected) = each(
    ("\nTWR: go\n", "FO: check / TWR: go / FO: check / TWR: go / FO: check"),
    ("\n", "CAPT: (check) / FO: check check / placed differently at first: check 100%"),
  )

  panel = List.filled_by(3, listener => List.filled_by(3, at => {
    DrawnTurn {
      second: 60 * at,
      name: if at == listener { "CAPT" } else { "FO" },
      words: ["check"],
    }
  }))

  expect brief(panel.map(turns => text_of(turns, none).trim().replace("\n", between))) == expected
  expect brief(texts_of(panel, is_timed: true))
    == "[00:01] FO: check / [01:01] FO: check / [02:01] FO: check"
}

// Returns each listener's turns. They have the same words, but one crew turn in `odds` goes to the
// other pilot.
fn hearings(
  edit rng: random.Rng,
  listeners: Size,
  turns: Size,
  odds: Int,
) -> List<List<DrawnTurn>> {
  script = List.filled_by(turns, at => DrawnTurn {
    second: 60 * at,
    name: ["CAPT", "FO", "CAPT", "FO", "TWR"][rng.below(5)],
    words: phrases[rng.below(phrases.size)].words().map(word => "{word}"),
  })

  List.filled_by(listeners, _ => script.map(turn => {
    if turn.name == "TWR" or rng.below(odds) > 0 { return turn }
    DrawnTurn { ..turn, name: if turn.name == "FO" { "CAPT" } else { "FO" } }
  }))
}

// Each turn is marked this many seconds late, or has no time.
fn text_of(turns: [DrawnTurn], late: Int?) -> Text {
  lines =
    turns.map(turn => if late is some(seconds) { turn.line(seconds) } else { turn.untimed_line() })
  "{lines.join("\n")}\n"
}

// No two listeners have the same time.
fn texts_of(panel: [List<DrawnTurn>], is_timed: Bool) -> List<Text> {
  List.filled_by(panel.size, at => text_of(panel[at], if is_timed { at } else { none }))
}

fn words_in(turns: [DrawnTurn]) -> List<Text> { turns.flat_map(turn => turn.words) }

// Expects the result to have just these words, in order, with no tie among them.
fn expect_words(entries: [Entry], words: [Text]) {
  found = entries.filter_map(entry => {
    :speech(_, decision) = entry else return none
    if decision.is_silence() { none } else { decision.winners.map(winner => winner.reading) }
  })

  expect found == words.map(word => List.filled(1, Reading.word(word)))
}

test "disagreeing about who spoke never adds, drops or reorders a word" (
  seed: u32,
  is_timed: Bool,
) {
  var rng = random.new(seed)
  panel = hearings(edit rng, listeners: 2 + rng.below(6), turns: 2 + rng.below(7), odds: 3)
  expect_words(entries_of(texts_of(panel, is_timed)), words_in(panel[0]))
}

// These fit a call too, and lining them up as one can add a word.
test "no word changes if each listener gives the captain a different one of some equal turns" {
  (listeners, turns) = each((3, 3), (4, 3), (5, 3), (4, 4))
  words: List<Text> = ["gear", "up"]
  for number in 0..turns.pow(listeners) {
    picks = List.filled_by(listeners, listener => number / turns.pow(listener) % turns)
    if not picks.is_sorted() { continue }
    panel = picks.map(pick => List.filled_by(turns, at => {
      DrawnTurn { second: 60 * at, name: if at == pick { "CAPT" } else { "FO" }, words }
    }))

    expect_words(entries_of(texts_of(panel, is_timed: false)), words_in(panel[0]))
  }
}

test "each turn goes to the name that most gave it, at the middle time" (seed: u32) {
  var rng = random.new(seed)
  panel = hearings(edit rng, listeners: 3 + 2 * rng.below(3), turns: 2 + rng.below(7), odds: 3)
  voted = List.filled_by(panel[0].size, at => {
    panel.map(turns => turns[at]).sorted_by(turn => turn.name)[panel.size / 2]
  })

  expect output(texts_of(panel, is_timed: true)) == output([text_of(voted, panel.size / 2)])
}

test "a listener's slip is outvoted, whatever names are wrong around it" (
  seed: u32,
  is_timed: Bool,
) {
  var rng = random.new(seed)
  var panel = hearings(edit rng, listeners: 3 + rng.below(5), turns: 2 + rng.below(7), odds: 3)
  words = words_in(panel[0])
  (listener, turn) = (rng.below(panel.size), rng.below(panel[0].size))
  at = rng.below(panel[listener][turn].words.size)
  edit word = panel[listener][turn].words[at]
  word = each("", "({word})", words[rng.below(words.size)])
  expect_words(entries_of(texts_of(panel, is_timed)), words)
}

// No time is shared, so the call and the wrong names are lined up together.
test "a call that repeats its sentence is kept among wrong names" (seed: u32, is_timed: Bool) {
  var rng = random.new(seed)
  panel = hearings(edit rng, listeners: 3 + rng.below(3), turns: 2 + rng.below(20), odds: 4)
  sentence = "turn left heading two four zero".words().list()
  start = rng.below(sentence.size)
  call = sentence[start..].first_items(1 + rng.below(3))
  crosstalk = panel.map(_ => {
    "TWR: say again\nCAPT: roger\nFO: wilco\n"
      + talked_over(sentence, call.join(" "), rng.below(sentence.size + 1))
  })

  texts = texts_of(panel, is_timed)
  entries = entries_of(List.filled_by(panel.size, at => texts[at] + crosstalk[at]))
  end = entries.find_where(entry => {
    entry is :speech(_, decision) and decision.winners[0].reading == :word("say")
  }) else panic("the tower is heard")

  expect_words(entries[..end], words_in(panel[0]))
  for (name, words) in [("CAPT", sentence), ("FO", copy call)] {
    kept = said_by(entries[end..], name).flat_map(decision => decision.winners)
    expect words.all(word => kept.any(winner => winner.reading == :word(word)))
  }
}

test "a listener who swaps the pilots throughout doesn't shift a checklist by a turn" {
  entries =
    entries_of(["CAPT: check\nFO: check\n".repeat(10), "FO: check\nCAPT: check\n".repeat(10)])
  expect_words(entries, List.filled(20, "check"))
}

test "a wrong name doesn't let a sound split a word in two" {
  texts: List<Text> = ["FO: check [sound: click]", "CAPT: [sound: click] check"]
  expect_words(entries_of(each(texts, texts.reversed())), ["check"])
}

// The turns are much alike, and listeners put sounds and times of their own anywhere among them.
test "the same words are always lined up word for word" (seed: u32) {
  var rng = random.new(seed)
  choices: List<Text> = ["check", "set"]
  variety = 1 + rng.below(choices.size)
  words = List.filled_by(1 + rng.below(40), _ => choices[rng.below(variety)])
  texts = List.filled_by(2 + rng.below(3), listener => {
    var text = "", pilot = rng.below(2)
    for at, word in words {
      pilot = if rng.below(20) == 0 { pilot } else { 1 - pilot }
      time = if rng.below(4) == 0 { "[{at}:0{listener}]" } else { "" }
      sound = if rng.below(4) == 0 { "[sound: click]" } else { "" }
      text.add("{time} {["CAPT", "FO"][pilot]}: {sound} {word}\n")
    }

    text
  })

  expect_words(entries_of(texts), words)
}

test "stray words don't scatter a sentence when the panel is split on who is who" {
  texts: List<Text> = [
    "A: flaps fifteen\nB: roger\nA: positive rate\nB: flaps fifteen\nA: runway two uh seven",
    "B: flaps fifteen\nA: roger uh\nB: positive rate\nA: flaps fifteen\nB: runway two seven",
    "A: flaps fifteen\nB: roger\nA: positive rate uh\nB: flaps fifteen\nA: runway two seven",
    "B: flaps fifteen\nA: roger\nB: positive rate\nA: flaps fifteen\nB: runway two seven",
  ]

  expect words_kept(texts) == "flaps fifteen roger positive rate flaps fifteen runway two seven"
}

// Each listener keeps to one way of naming the pilots, so no name need ever have a majority.
test "slips are outvoted, however the panel is split on who is who" (seed: u32) {
  var rng = random.new(seed)
  words = List.filled_by(3 * (2 + rng.below(40)), at => "w{at % 21}")
  namings = [["CAPT", "FO"], ["FO", "CAPT"], ["[unclear]", "[unclear]"], ["P1", "P2"]]
  variety = 2 + rng.below(3)
  panel = with_slips(edit rng, words, listeners: 3 + rng.below(4))
  texts = List.filled_by(panel.size, listener => {
    turns = List.filled_by(words.size / 3, at => DrawnTurn {
      second: 60 * at,
      name: namings[listener % variety][at % 2],
      words: panel[listener][3 * at..3 * at + 3],
    })

    text_of(turns, none)
  })

  expect words_kept(texts) == words.join(" ")
}

type Speaker = capt | fo | twr
type CockpitWord = flaps | fifteen | fifty | set | check
type Slip = right | missed | misheard | doubted | misheard_in_doubt | unclear

// `slip` is how the listener who names the wrong speaker hears the word.
data Spoken { word: CockpitWord, slip: Slip }
type Phrase = List<Spoken> where 1 <= it.size <= 4
data SpokenTurn { speaker: Speaker, phrase: Phrase }
type SpokenTurns = List<SpokenTurn> where 1 <= it.size <= 5

// Nobody talks at once. One listener gives the turn at `wrong_turn` to `wrong_speaker`.
data Conversation { turns: SpokenTurns, wrong_turn: u8, wrong_speaker: Speaker }

fn Spoken.as_heard(self) -> Text {
  match @slip {
    :right => @word.name
    :missed => ""
    :misheard => "uh"
    :doubted => "({@word.name})"
    :misheard_in_doubt => "(uh)"
    :unclear => "[unclear]"
  }
}

fn Conversation.text(self, is_misnamed: Bool = false, has_slips: Bool = false) -> Text {
  var text = ""
  for at, turn in @turns {
    is_wrong = is_misnamed and at == @wrong_turn % @turns.size
    speaker = if is_wrong { @wrong_speaker } else { turn.speaker }
    words = turn.phrase.map(each => if has_slips { each.as_heard() } else { "{each.word.name}" })
    text.add("{speaker.name}: {words.join(" ")}\n")
  }

  text
}

test "a wrong name adds no word, and puts none in doubt" (talk: Conversation) {
  others = List.filled(each(1..5), talk.text())
  found = speech_in(entries_of(others + [talk.text(is_misnamed: true)]))
  expect found == speech_in(entries_of(others + [talk.text()]))
}

test "one listener's wrong name is outvoted without a trace" (talk: Conversation) {
  others = List.filled(each(2..5), talk.text())
  expect output(others + [talk.text(is_misnamed: true)]) == output(others)
}

// A listener's mishearings lose to what they took for another speaker's words, and so are gathered.
test "a second vote keeps no mishearing that's under a wrong name" (talk: Conversation) {
  others = List.filled(each(2..5), talk.text())
  found = speech_in(entries_of(others + [talk.text(is_misnamed: true, has_slips: true)]))
  expect found.all(decision => decision.is_sure and not decision.is_moved)
  expect found.map(decision => decision.winners[0].reading)
    == talk.turns.flat_map(turn => turn.phrase.map(spoken => Reading.word(spoken.word.name)))
}

test "a second vote keeps no mishearing under a wrong name, even if others made out nothing" (
  talk: Conversation,
) {
  unclear = talk.turns.map(turn => "{turn.speaker.name}: [unclear]").join("\n")
  others = List.filled(2, talk.text()) + List.filled(each(1..4), unclear)
  found = speech_in(entries_of(others + [talk.text(is_misnamed: true, has_slips: true)]))
  expect not found.any(decision => decision.is_moved and decision.has_word())
}

// README.md gives this as a limit.
test "a second vote can add a mark of unclear speech under a wrong name" {
  expect brief(["A: a b c d", "B: (x) b c (y)", "A: [unclear]"])
    .starts_with(`B: {[unclear]|-} / A: (a) b c (d) / tied at first: [unclear] 33% | no word 33%`)
}
