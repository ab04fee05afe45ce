// Whole merges with a glossary. An entry's writings are one reading, in the alignment, the votes
// and the list.
import random
import ./glossary { Style }
import ./results { brief, output }
import ./samples { Crosstalk, Panel, drawn_texts, items_of, unused_terms, used_terms }
import ./transcript { Guess }

test "words, speakers and sounds that are written in three ways" {
  terms = "# Cockpit terms\n"
    + "15 = fifteen = one five\n"
    + "takeoff = take-off = take off\n"
    + "\n"
    + "CAPT: = Captain:\n"
    + "[sound: click] = [sound: switch click]\n"
  texts: List<Text> = [
    "[00:05] CAPT: Flaps 15, cleared for takeoff. [sound: click]",
    "[00:05] Captain: Flaps fifteen, cleared for take off. [sound: switch click]",
    "[00:05] Captain: Flaps one five, cleared for take-off. [sound: switch click]",
  ]

  expect output(texts, terms) == """
    [00:05] Captain: Flaps 15, cleared for take off. [sound: switch click]

    # Nothing needs another listen.

    """
}

test "writings in doubts and alternatives" {
  terms = "15 = fifteen = one five\n50 = fifty = five zero"
  texts: List<Text> = [
    "[00:10] FO: Flaps one (five ~80) set.\n[00:20] CAPT: Speed 50 knots.",
    "[00:10] FO: Flaps (15) set.\n[00:20] CAPT: Speed fifteen knots.",
    "[00:10] FO: Flaps \{fifteen|15} set.\n[00:20] CAPT: Speed \{five zero|one five} knots.",
  ]

  expect output(texts, terms) == """
    [00:10] FO: Flaps (15) set.
    [00:20] CAPT: Speed \{50|fifteen} knots.

    # Listen again to 2 passages.
    #
    # From [00:10] to [00:20]
    #   doubtful after "Flaps": 15 77%
    #
    # From [00:20] to the end
    #   tied after "Speed": 50 50% | fifteen 50%

    """
}

test "a heading that nobody wrote in digits is settled word by word" {
  terms = "240 = two four zero\n2 = two\n4 = four\n0 = zero"
  texts: List<Text> = [
    "[00:10] TWR: Heading two four zero now.\n"
      + "[00:20] FO: Heading 240 now.\n"
      + "[00:30] TWR: Squawk (two four zero) now.\n",
    "[00:10] TWR: Heading two four now.\n"
      + "[00:20] FO: Heading two four zero now.\n"
      + "[00:30] TWR: Squawk 2 4 0 now.\n",
    "[00:10] TWR: Heading four zero now.\n"
      + "[00:20] FO: Heading two five zero now.\n"
      + "[00:30] TWR: Squawk two four zero now.\n",
  ]

  expect output(texts, terms) == """
    [00:10] TWR: Heading two four zero now.
    [00:20] FO: Heading 240 now.
    [00:30] TWR: Squawk two four zero now.

    # Nothing needs another listen.

    """
}

test "the longest writing, up to the end of a sentence" {
  terms = "15 = one five\n150 = one five zero\nNo. 2 = number two"
  texts: List<Text> = [
    "[00:05] CAPT: Flaps one. (Five) miles, speed 150, pitch 15.\nFO: Start No. 2 engine.",
    "[00:05] CAPT: Flaps one. (Five) miles, speed one five zero, pitch one\n"
      + "five.\n"
      + "FO: Start number two engine.\n",
    "[00:05] CAPT: Flaps one. (Five) miles, speed (one five zero), pitch one five.\n"
      + "FO: Start (number two) engine.\n",
  ]

  expect output(texts, terms) == """
    [00:05] CAPT: Flaps one. (Five) miles, speed 150, pitch one five.
    FO: Start number two engine.

    # Listen again to 1 passage.
    #
    # From [00:05] to the end
    #   doubtful after "Flaps one.": Five 50%

    """
}

test "a call that's written in two ways gets one second vote" {
  terms = "V1 = vee one\nFO: = F/O:"
  texts: List<Text> = [
    "[00:10] FO: V1\nCAPT: Turn left heading two four zero.\n[00:15] TWR: Roger.",
    "[00:10] CAPT: Turn left heading\nF/O: vee one\nCAPT: two four zero.\n[00:15] TWR: Roger.",
    "[00:10] CAPT: Turn left heading two four zero.\nF/O: vee one\n[00:15] TWR: Roger.",
  ]

  expect output(texts, terms) == """
    [00:10] F/O: (vee one)
    CAPT: Turn left heading two four zero.
    [00:15] TWR: Roger.

    # Listen again to 1 passage.
    #
    # From [00:10] to [00:15]
    #   placed differently at first: vee one 100%

    """
}

test "a writing that isn't placed, and a spoken word that's also a speaker" {
  terms = "5000 = 5,000 = five thousand\nvee one = V1 = v1\nCAPT: = Captain:"
  texts: List<Text> = [
    "[00:10] Climb five thousand feet V1 and turn left now.\n[00:15] Thanks, captain.",
    "[00:10] Climb five thousand feet and turn left now. vee one\n[00:15] Thanks, capt.",
    "[00:10] Climb 5,000 feet and turn left now.\n[00:15] Thanks, (captain).",
  ]

  expect output(texts, terms) == """
    [00:10] Climb five thousand feet and turn left now.
    [00:15] Thanks, (captain.)

    # Listen again to 2 passages.
    #
    # From [00:10] to [00:15]
    #   not placed after "Climb five thousand feet": V1 67%
    #
    # From [00:15] to the end
    #   doubtful after "Thanks,": captain. 50% | capt. 33%

    """
}

test "entries that are written in only one way change nothing" (panel: Panel, hearings: Crosstalk) {
  for texts in drawn_texts(panel, hearings) { expect output(texts, unused_terms) == output(texts) }
}

test "the order of the files, the lines and their writings changes nothing" (
  panel: Panel,
  hearings: Crosstalk,
  seed: u8,
) {
  terms = if seed % 2 == 0 { "{used_terms}\nCAPT: = FO:" } else { "{used_terms}\nFO: = Aide:" }
  var rng = random.new(seed), entries = terms.lines().map(line => line.split('=').list())
  rng.shuffle(edit entries)
  for edit writings in entries { rng.shuffle(edit writings) }
  shuffled = entries.map(writings => writings.join("=")).join("\n")
  for texts in drawn_texts(panel, hearings) {
    var others = copy texts
    rng.shuffle(edit others)
    expect output(others, shuffled) == output(texts, terms)
  }
}

test "the output reads back, with no word that nobody wrote" (panel: Panel, hearings: Crosstalk) {
  for texts in drawn_texts(panel, hearings) {
    written = texts.flat_map(text => guesses_in(text))
    printed = Style.all.flat_map(style => guesses_in(output(texts, used_terms, style)))
    for guess in printed {
      expect guess.key is :unclear | :nothing or written.any(each => each.reading == guess.reading)
    }
  }
}

fn guesses_in(text: Str) -> List<Guess> { items_of(text).flat_map(item => copy item.guesses()) }

test "a panel that only differs in its writings has nothing to listen to again" (seed: u32) {
  entries = ["15=fifteen=one five", "V1=vee one=v 1", "[sound: click]=[sound: switch click]"]
  var rng = random.new(seed), texts = List.filled(1 + rng.below(5), Text())
  for second in 0..3 {
    for edit text in texts {
      text.add("\n[0:0{second}] {["CAPT:", "Pilot:"][rng.below(2)]}")
    }

    for _ in 0..rng.below(8) {
      writings = entries[rng.below(entries.size)].split('=').list()
      for edit text in texts { text.add(" {writings[rng.below(writings.size)]}") }
    }
  }

  printed = output(texts, "CAPT: = Pilot:\n{entries.join("\n")}")
  expect printed.ends_with("# Nothing needs another listen.\n")
}

test "a writing stays doubtful if everyone doubted any part of it" {
  doubted = each("(one ~99) five", "one (five ~99)", `{one five|fifteen}`)
  transcript = output([doubted, doubted, "(15 ~99)"], "15 = fifteen = one five").cut('\n').0
  expect transcript.starts_with("(") and transcript.ends_with(")")
}

const short_terms = """
  15 = fifteen
  50 = fifty
  CAPT: = Captain: = Pilot:
  [sound: click] = [sound: switch click]
  """

test "writings vote together, and are printed as most of their confidence wrote them" {
  expect brief(["flaps 15", "flaps Fifteen,", "flaps (Fifteen,)"], short_terms) == "flaps Fifteen,"
  expect brief(["flaps 15", "flaps fifteen"], short_terms) == "flaps 15"
  expect brief(["(15 ~60)", "(fifteen ~70)", "fifty"], short_terms)
    == "(fifteen) / doubtful at first: fifteen 43% | fifty 33%"
}

test "a reading that everyone doubted stays doubtful" {
  expect brief([`{15|fifteen}`, `{fifteen|15}`], short_terms) == "(15) / doubtful at first: 15 100%"
}

test "writings are lined up together, in alternatives too" {
  expect brief(["15 a", "fifteen b c", "d 15 c"], short_terms) == "15 c"
  expect brief([`{15 set|fifteen}`], short_terms)
    == `(15) {set|-} / doubtful at first: 15 100% / tied after "(15)": set 50% | no word 50%`
}

test "speakers and sounds have entries of their own" {
  texts: List<Text> = ["CAPT: a [sound: click]", "Pilot: a [sound: Switch click.]"]
  expect brief(texts, short_terms) == "CAPT: a [sound: Switch click.]"
  expect brief(["capt", "captain"], short_terms)
    == `{capt|captain} / tied at first: capt 50% | captain 50%`
  expect brief(["15: a", "fifteen: a"], short_terms).starts_with(`{15|fifteen}: a`)
  expect brief(["[sound: 15]", "[sound: fifteen]"], short_terms).starts_with(`{[sound: 15]|`)
}

test "a speaker's writings are one speaker, in a turn and in a second vote" {
  expect brief(["CAPT: a\nPilot: b", "CAPT: a b", "Captain: a\nCAPT: b"], short_terms)
    == "CAPT: a b"
  texts: List<Text> = [
    "CAPT: 15\nFO: a b c d",
    "FO: a b\nPilot: fifteen\nFO: c d",
    "FO: a b c d\nPilot: 15",
  ]
  expect brief(texts, short_terms)
    == "Pilot: (15) / FO: a b c d / placed differently at first: 15 100%"
}

test "a word that most listeners lost is listed, however they wrote it" {
  expect brief(["(15) a b c d", "a b c d fifteen", "a b c d"], short_terms)
    == "a b c d / not placed at first: fifteen 50%"
}

test "ties and level percentages go by the printed spellings, as without a glossary" {
  expect brief(["fifty", "fifteen"], "50 = fifty") == brief(["fifty", "fifteen"])
  expect brief(["Fifteen", "50"], short_terms)
    == `{50|Fifteen} / tied at first: 50 50% | Fifteen 50%`
  expect brief(["Fifteen", "a"], short_terms) == `{a|Fifteen} / tied at first: a 50% | Fifteen 50%`
  expect brief(["z", "z", "fifteen", "50"], short_terms)
    == "(z) / doubtful at first: z 50% | 50 25% | fifteen 25%"
}

test "a mishearing is lined up by the letters that were written" {
  texts: List<Text> = ["fifteen knots", "fifty"]
  expect brief(texts).starts_with(`{fifteen|fifty} {knots|-}`)
  expect brief(texts, short_terms) == brief(texts)
}

test "a tie between speakers is the same tie, whichever writings are printed" {
  expect brief(["CAPT: a\nFO: b", "FO: a\nPilot: b"], short_terms)
    == `{CAPT|FO}: a b / speaker tied at first: CAPT 50% | FO 50%`
}
