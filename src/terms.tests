// Whole merges with a glossary.
import random
import ./glossary { Style }
import ./joins
import ./merge { Entry }
import ./notation
import ./omissions { Omission }
import ./report
import ./results { output }
import ./samples { Crosstalk, Panel, glossary_of, items_of, texts_of, with_shared_words }
import ./transcript { Guess }
import ./vote { Decision, Share }

test "words, speakers and sounds that are written in three ways" {
  terms = "# Cockpit terms\n"
    + "15 = fifteen = one five\n"
    + "takeoff = take-off = take off\n"
    + "\n"
    + "CAPT: = Captain:\n"
    + "[sound: click] = [sound: switch click]\n"
  texts: List<Text> = [
    "[00:05] CAPT: Flaps 15, cleared for takeoff. [sound: click]",
    "[00:05] Captain: Flaps fifteen, cleared for take off. [sound: switch click]",
    "[00:05] Captain: Flaps one five, cleared for take-off. [sound: switch click]",
  ]

  expect output(texts, terms) == """
    [00:05] Captain: Flaps 15, cleared for take off. [sound: switch click]

    # Nothing needs another listen.

    """
}

test "writings in doubts and alternatives" {
  terms = "15 = fifteen = one five\n50 = fifty = five zero"
  texts: List<Text> = [
    "[00:10] FO: Flaps one (five ~80) set.\n[00:20] CAPT: Speed 50 knots.",
    "[00:10] FO: Flaps (15) set.\n[00:20] CAPT: Speed fifteen knots.",
    "[00:10] FO: Flaps \{fifteen|15} set.\n[00:20] CAPT: Speed \{five zero|one five} knots.",
  ]

  expect output(texts, terms) == """
    [00:10] FO: Flaps (15) set.
    [00:20] CAPT: Speed \{50|fifteen} knots.

    # Listen again to 2 passages.
    #
    # From [00:10] to [00:20]
    #   doubtful after "Flaps": 15 77%
    #
    # From [00:20] to the end
    #   tied after "Speed": 50 50% | fifteen 50%

    """
}

test "a heading that nobody wrote in digits is settled word by word" {
  terms = "240 = two four zero\n2 = two\n4 = four\n0 = zero"
  texts: List<Text> = [
    "[00:10] TWR: Heading two four zero now.\n"
      + "[00:20] FO: Heading 240 now.\n"
      + "[00:30] TWR: Squawk (two four zero) now.\n",
    "[00:10] TWR: Heading two four now.\n"
      + "[00:20] FO: Heading two four zero now.\n"
      + "[00:30] TWR: Squawk 2 4 0 now.\n",
    "[00:10] TWR: Heading four zero now.\n"
      + "[00:20] FO: Heading two five zero now.\n"
      + "[00:30] TWR: Squawk two four zero now.\n",
  ]

  expect output(texts, terms) == """
    [00:10] TWR: Heading two four zero now.
    [00:20] FO: Heading 240 now.
    [00:30] TWR: Squawk two four zero now.

    # Nothing needs another listen.

    """
}

test "the longest writing, up to the end of a sentence" {
  terms = "15 = one five\n150 = one five zero\nNo. 2 = number two"
  texts: List<Text> = [
    "[00:05] CAPT: Flaps one. (Five) miles, speed 150, pitch 15.\nFO: Start No. 2 engine.",
    "[00:05] CAPT: Flaps one. (Five) miles, speed one five zero, pitch one\n"
      + "five.\n"
      + "FO: Start number two engine.\n",
    "[00:05] CAPT: Flaps one. (Five) miles, speed (one five zero), pitch one five.\n"
      + "FO: Start (number two) engine.\n",
  ]

  expect output(texts, terms) == """
    [00:05] CAPT: Flaps one. (Five) miles, speed 150, pitch one five.
    FO: Start number two engine.

    # Listen again to 1 passage.
    #
    # From [00:05] to the end
    #   doubtful after "Flaps one.": Five 50%

    """
}

test "a call that's written in two ways gets one second vote" {
  terms = "V1 = vee one\nFO: = F/O:"
  texts: List<Text> = [
    "[00:10] FO: V1\nCAPT: Turn left heading two four zero.\n[00:15] TWR: Roger.",
    "[00:10] CAPT: Turn left heading\nF/O: vee one\nCAPT: two four zero.\n[00:15] TWR: Roger.",
    "[00:10] CAPT: Turn left heading two four zero.\nF/O: vee one\n[00:15] TWR: Roger.",
  ]

  expect output(texts, terms) == """
    [00:10] F/O: (vee one)
    CAPT: Turn left heading two four zero.
    [00:15] TWR: Roger.

    # Listen again to 1 passage.
    #
    # From [00:10] to [00:15]
    #   placed differently at first: vee one 100%

    """
}

test "a writing that isn't placed, and a spoken word that's also a speaker" {
  terms = "5000 = 5,000 = five thousand\nvee one = V1 = v1\nCAPT: = Captain:"
  texts: List<Text> = [
    "[00:10] Climb five thousand feet V1 and turn left now.\n[00:15] Thanks, captain.",
    "[00:10] Climb five thousand feet and turn left now. vee one\n[00:15] Thanks, capt.",
    "[00:10] Climb 5,000 feet and turn left now.\n[00:15] Thanks, (captain).",
  ]

  expect output(texts, terms) == """
    [00:10] Climb five thousand feet and turn left now.
    [00:15] Thanks, (captain.)

    # Listen again to 2 passages.
    #
    # From [00:10] to [00:15]
    #   not placed after "Climb five thousand feet": V1 67%
    #
    # From [00:15] to the end
    #   doubtful after "Thanks,": captain. 50% | capt. 33%

    """
}

// The samples only have each entry's first writing. The others sort and look unlike it.
const unused_terms = """
  fifteen = 2
  fifty = 1 = five zero
  flaps = zz
  flaps set = config
  slats = a
  turn left = port
  zero = fiftyish
  CAPT: = Pilot:
  FO: = Aide:
  [sound: thump] = [sound: bang]
  """

test "entries that are written in only one way change nothing" (panel: Panel, hearings: Crosstalk) {
  for texts in drawn_texts(panel, hearings) { expect output(texts, unused_terms) == output(texts) }
}

test "entries that are written in only one way change nothing, whichever writing is first" (
  panel: Panel,
  hearings: Crosstalk,
) {
  reversed = unused_terms.lines().map(line => line.split('=').list().reversed().join("="))
  for texts in drawn_texts(panel, hearings) {
    expect output(texts, unused_terms, :house) == output(texts)
    expect output(texts, reversed.join("\n"), :house) == output(texts)
  }
}

fn drawn_texts(panel: Panel, hearings: Crosstalk) -> List<List<Text>> {
  [
    texts_of(panel),
    hearings.map(hearing => hearing.text()),
    hearings.map(hearing => with_shared_words(hearing.text())),
  ]
}

// The samples have several writings of each entry.
const used_terms = """
  fifteen = flaps set = heading two
  fifty = slats = flaps fifteen = four zero
  flaps = turn = left
  [sound: click] = [sound: thump]
  """

test "the order of the files, the lines and their writings changes nothing" (
  panel: Panel,
  hearings: Crosstalk,
  seed: u8,
) {
  terms = if seed % 2 == 0 { "{used_terms}\nCAPT: = FO:" } else { "{used_terms}\nFO: = Aide:" }
  var rng = random.new(seed), entries = terms.lines().map(line => line.split('=').list())
  rng.shuffle(edit entries)
  for edit writings in entries { rng.shuffle(edit writings) }
  shuffled = entries.map(writings => writings.join("=")).join("\n")
  for texts in drawn_texts(panel, hearings) {
    var others = copy texts
    rng.shuffle(edit others)
    expect output(others, shuffled) == output(texts, terms)
  }
}

test "in house style, no order matters but which writing is first" (
  panel: Panel,
  hearings: Crosstalk,
  seed: u8,
) {
  var rng = random.new(seed), entries = used_terms.lines().map(line => line.split('=').list())
  rng.shuffle(edit entries)
  for edit writings in entries { rng.shuffle(edit writings[1..]) }
  shuffled = entries.map(writings => writings.join("=")).join("\n")
  for texts in drawn_texts(panel, hearings) {
    var others = copy texts
    rng.shuffle(edit others)
    expect output(others, shuffled, :house) == output(texts, used_terms, :house)
  }
}

test "house style changes no winner, doubt, percentage or point" (
  panel: Panel,
  hearings: Crosstalk,
  seed: u8,
) {
  var rng = random.new(seed)
  var entries = "{used_terms}\nCAPT: = Pilot:".lines().map(line => line.split('=').list())
  for edit writings in entries { rng.shuffle(edit writings) }
  terms = entries.map(writings => writings.join("=")).join("\n")
  for drawn in drawn_texts(panel, hearings) {
    texts = drawn.map(text => if rng.below(2) == 0 { text.replace("CAPT", "Pilot") } else { text })
    expect unspelled(texts, terms, :house) == unspelled(texts, terms, :majority)
    expect point_count(output(texts, terms, :house)) == point_count(output(texts, terms))
  }
}

fn point_count(text: Str) -> Int { text.lines().count(line => line.starts_with("#")) }

// Returns all that the output is made from, with keys for its spellings.
fn unspelled(texts: [Text], terms: Str, style: Style) -> (List<Entry>, Set<Omission>) {
  drafts = texts.map(text => notation.read_draft(text))
  transcripts = joins.transcripts_of(drafts, glossary_of(terms, style))
  merged = merge.merge(transcripts)
  entries = merged.entries.map(entry => match entry {
    :time(_) => copy entry
    :speech(speaker, decision) => Entry.speech(speaker.map(by_key), by_key(decision))
    :sound(decision) => Entry.sound(by_key(decision))
  })

  omitted = omissions.find(transcripts, merged).map(omission => match omission.finding {
    :stretch(_) => copy omission
    :unplaced(key, decision) => Omission { ..omission, finding: :unplaced(key, by_key(decision)) }
  })

  (entries, Set.of(omitted))
}

fn by_key(decision: Decision) -> Decision {
  Decision { ..decision, winners: keyed(decision.winners), shares: keyed(decision.shares) }
}

fn keyed(shares: [Share]) -> List<Share> {
  shares
    .sorted_by(share => (-share.weight, report.reading_text(share.key)))
    .map(share => Share { ..share, reading: share.key })
}

test "the output reads back, with no word that nobody wrote" (panel: Panel, hearings: Crosstalk) {
  for texts in drawn_texts(panel, hearings) {
    written = texts.flat_map(text => guesses_in(text))
    printed = Style.all.flat_map(style => guesses_in(output(texts, used_terms, style)))
    for guess in printed {
      expect guess.key is :unclear | :nothing or written.any(each => each.reading == guess.reading)
    }
  }
}

fn guesses_in(text: Str) -> List<Guess> { items_of(text).flat_map(item => copy item.guesses()) }

test "a panel that only differs in its writings has nothing to listen to again" (seed: u32) {
  entries = ["15=fifteen=one five", "V1=vee one=v 1", "[sound: click]=[sound: switch click]"]
  var rng = random.new(seed), texts = List.filled(1 + rng.below(5), Text())
  for second in 0..3 {
    for edit text in texts {
      text.add("\n[0:0{second}] {["CAPT:", "Pilot:"][rng.below(2)]}")
    }

    for _ in 0..rng.below(8) {
      writings = entries[rng.below(entries.size)].split('=').list()
      for edit text in texts { text.add(" {writings[rng.below(writings.size)]}") }
    }
  }

  printed = output(texts, "CAPT: = Pilot:\n{entries.join("\n")}")
  expect printed.ends_with("# Nothing needs another listen.\n")
}

test "a writing stays doubtful if everyone doubted any part of it" {
  doubted = each("(one ~99) five", "one (five ~99)", `{one five|fifteen}`)
  transcript = output([doubted, doubted, "(15 ~99)"], "15 = fifteen = one five").cut('\n').0
  expect transcript.starts_with("(") and transcript.ends_with(")")
}
