// House style prints an entry's first writing, in each vote where a listener wrote it.
import random
import ./glossary { Style }
import ./joins
import ./merge { Entry }
import ./notation
import ./omissions { Omission }
import ./report
import ./results { brief, output }
import ./samples { Crosstalk, Panel, drawn_texts, glossary_of, unused_terms, used_terms }
import ./vote { Decision, Share }

test "house style applies to a word, a phrase, a speaker and a sound" {
  terms = "15 = fifteen = one five\n"
    + "takeoff = take-off = take off\n"
    + "CAPT: = Captain:\n"
    + "[sound: click] = [sound: switch click]\n"
  texts: List<Text> = [
    "[00:05] CAPT: Flaps 15, cleared for takeoff. [sound: click]\n",
    "[00:05] Captain: Flaps fifteen, cleared for take off. [sound: switch click]\n",
    "[00:05] Captain: Flaps fifteen, cleared for take off. [sound: switch click]\n",
  ]

  expect output(texts, terms, :house) == """
    [00:05] CAPT: Flaps 15, cleared for takeoff. [sound: click]

    # Nothing needs another listen.

    """
  expect output(texts, terms) == """
    [00:05] Captain: Flaps fifteen, cleared for take off. [sound: switch click]

    # Nothing needs another listen.

    """
}

test "house style applies to a tie, in the transcript and the list" {
  terms = "15 = fifteen\nfifty = 50\n"
  texts: List<Text> = [
    "[00:10] FO: Speed (15 ~40) knots (now).\n",
    "[00:10] FO: Speed fifteen knots (now).\n",
    "[00:10] FO: Speed (fifty ~40) knots (now).\n",
    "[00:10] FO: Speed 50 knots (now).\n",
  ]

  expect output(texts, terms, :house) == """
    [00:10] FO: Speed \{15|fifty} knots (now)

    # Listen again to 1 passage.
    #
    # From [00:10] to the end
    #   tied after "Speed": 15 35% | fifty 35%
    #   doubtful after "Speed \{15|fifty} knots": now 50%

    """
}

test "a first writing that's spelled in several ways" {
  terms = "takeoff = take-off\n15 = fifteen\n"
  texts: List<Text> = [
    "[00:05] CAPT: (Takeoff, ~30) flaps (15) set.\n",
    "[00:05] CAPT: (takeoff, ~60) flaps (fifteen ~80) set.\n",
    "[00:05] CAPT: take-off, flaps (fifteen ~80) set.\n",
  ]

  expect output(texts, terms, :house) == """
    [00:05] CAPT: takeoff, flaps (15) set.

    # Listen again to 1 passage.
    #
    # From [00:05] to the end
    #   doubtful after "takeoff, flaps": 15 70%

    """
}

test "house style applies to a second vote and its speaker" {
  terms = "V1 = vee one\nFO: = F/O:\n"
  texts: List<Text> = [
    "[00:10] FO: V1\nCAPT: Turn left heading two four zero.\n[00:15] TWR: Roger.\n",
    "[00:10] CAPT: Turn left heading\nF/O: vee one\nCAPT: two four zero.\n[00:15] TWR: Roger.\n",
    "[00:10] CAPT: Turn left heading two four zero.\nF/O: vee one\n[00:15] TWR: Roger.\n",
  ]

  expect output(texts, terms, :house) == """
    [00:10] FO: (V1)
    CAPT: Turn left heading two four zero.
    [00:15] TWR: Roger.

    # Listen again to 1 passage.
    #
    # From [00:10] to [00:15]
    #   placed differently at first: V1 100%

    """
}

test "first writings of several words, and one that isn't placed" {
  terms = "five thousand = 5000\nvee one = V1\n"
  texts: List<Text> = [
    "[00:10] Climb 5000 feet V1 and turn left now.\n",
    "[00:10] Climb 5000 feet and turn left now. vee one\n",
    "[00:10] Climb five thousand feet and turn left now.\n",
  ]

  expect output(texts, terms, :house) == """
    [00:10] Climb five thousand feet and turn left now.

    # Listen again to 1 passage.
    #
    # From [00:10] to the end
    #   not placed after "Climb five thousand feet": vee one 67%

    """
}

const house_terms = """
  15 = fifteen = one five
  fifty = 50
  2 = two
  No. 2 = number two
  CAPT: = Captain:
  [sound: click] = [sound: switch click]
  """

fn styled(texts: [Text]) -> Text { brief(texts, house_terms, :house) }

test "one listener's first writing is enough, however they doubted it" {
  expect styled(["fifteen", "fifteen", each("15", "(15 ~1)", `{a ~90|15}`)]) == "15"
  expect styled(["Captain: a", "Captain: a", each("CAPT: a", `{CAPT|FO}: a`)]) == "CAPT: a"
}

test "a first writing's spellings compete as usual, and the glossary's own has no say" {
  expect styled(["50", "50", "(fifty)", "(Fifty. ~60)"]) == "Fifty."
  expect styled(["number two", "number two", "no 2"]) == "no 2"
}

test "a first writing that nobody in the vote wrote isn't supplied" {
  expect styled(["one five", "fifteen", "one five"]) == "one five"
  expect styled(["Captain: fifteen [sound: switch click]"])
    == "Captain: fifteen [sound: switch click]"
  expect styled(["fifteen a 15", "fifteen a fifteen"]) == "fifteen a 15"
}

test "a phrase that isn't joined is printed a word at a time" {
  expect styled(["one five", "one five"]) == "one five"
  expect styled(["number two", "number two", "number. 2"]) == "number 2"
}

test "ties, level percentages and unplaced words are ordered by what's printed" {
  expect styled(["50", "(50)", "(fifty)", "a", "a"])
    == `{a|fifty} / tied at first: a 40% | fifty 40%`
  expect styled(["z", "z", "z", "fifteen", "(fifteen)", "(15)", "a", "a"])
    == "(z) / doubtful at first: z 38% | 15 25% | a 25%"
  expect styled([`{50|a} w x y z`, `w x y z {fifty ~40|a ~40}`, "w x y z"])
    == "w x y z / not placed at first: a 30% / not placed at first: fifty 30%"
}

test "a reading that loses is in house style on the list" {
  texts: List<Text> = ["a", "a", "a", "a", "fifteen", "fifteen", "15", "b"]
  expect styled(texts) == "(a) / doubtful at first: a 50% | 15 38% | b 12%"
}

// Whether a call is kept here depends on comparing the result, ties and all, with what was written.
test "putting a tie in another order doesn't change what's kept beside it" {
  ties = each([`{15|a}`, `{fifteen|a}`], [`{a|15}`, `{a|fifteen}`])
  texts: List<Text> = [
    "CAPT: check\nFO: check check {ties[0]}",
    "FO: check\nCAPT: check\nFO: check {ties[1]}",
    "FO: check check\nCAPT: check\nFO: {ties[1]}",
  ]

  expect styled(texts) == brief(texts, house_terms)
    .replace("a|fifteen", "15|a")
    .replace("a 50% | fifteen 50%", "15 50% | a 50%")
}

test "entries that are written in only one way change nothing, whichever writing is first" (
  panel: Panel,
  hearings: Crosstalk,
) {
  reversed = unused_terms.lines().map(line => line.split('=').list().reversed().join("="))
  for texts in drawn_texts(panel, hearings) {
    expect output(texts, unused_terms, :house) == output(texts)
    expect output(texts, reversed.join("\n"), :house) == output(texts)
  }
}

test "in house style, no order matters but which writing is first" (
  panel: Panel,
  hearings: Crosstalk,
  seed: u8,
) {
  var rng = random.new(seed), entries = used_terms.lines().map(line => line.split('=').list())
  rng.shuffle(edit entries)
  for edit writings in entries { rng.shuffle(edit writings[1..]) }
  shuffled = entries.map(writings => writings.join("=")).join("\n")
  for texts in drawn_texts(panel, hearings) {
    var others = copy texts
    rng.shuffle(edit others)
    expect output(others, shuffled, :house) == output(texts, used_terms, :house)
  }
}

test "house style changes no winner, doubt, percentage or point" (
  panel: Panel,
  hearings: Crosstalk,
  seed: u8,
) {
  var rng = random.new(seed)
  var entries = "{used_terms}\nCAPT: = Pilot:".lines().map(line => line.split('=').list())
  for edit writings in entries { rng.shuffle(edit writings) }
  terms = entries.map(writings => writings.join("=")).join("\n")
  for drawn in drawn_texts(panel, hearings) {
    texts = drawn.map(text => if rng.below(2) == 0 { text.replace("CAPT", "Pilot") } else { text })
    expect unspelled(texts, terms, :house) == unspelled(texts, terms, :majority)
    expect point_count(output(texts, terms, :house)) == point_count(output(texts, terms))
  }
}

fn point_count(text: Str) -> Int { text.lines().count(line => line.starts_with("#")) }

// Returns all that the output is made from, with keys for its spellings.
fn unspelled(texts: [Text], terms: Str, style: Style) -> (List<Entry>, Set<Omission>) {
  drafts = texts.map(text => notation.read_draft(text))
  transcripts = joins.transcripts_of(drafts, glossary_of(terms, style))
  merged = merge.merge(transcripts)
  entries = merged.entries.map(entry => match entry {
    :time(_) => copy entry
    :speech(speaker, decision) => Entry.speech(speaker.map(by_key), by_key(decision))
    :sound(decision) => Entry.sound(by_key(decision))
  })

  omitted = omissions.find(transcripts, merged).map(omission => match omission.finding {
    :stretch(_) => copy omission
    :unplaced(key, decision) => Omission { ..omission, finding: :unplaced(key, by_key(decision)) }
  })

  (entries, Set.of(omitted))
}

fn by_key(decision: Decision) -> Decision {
  Decision { ..decision, winners: keyed(decision.winners), shares: keyed(decision.shares) }
}

fn keyed(shares: [Share]) -> List<Share> {
  shares
    .sorted_by(share => (-share.weight, report.reading_text(share.key)))
    .map(share => Share { ..share, reading: share.key })
}
