// House style prints an entry's first writing, in each vote where a listener wrote it.
import ./results { brief, output }

test "house style applies to a word, a phrase, a speaker and a sound" {
  terms = "15 = fifteen = one five\n"
    + "takeoff = take-off = take off\n"
    + "CAPT: = Captain:\n"
    + "[sound: click] = [sound: switch click]\n"
  texts: List<Text> = [
    "[00:05] CAPT: Flaps 15, cleared for takeoff. [sound: click]\n",
    "[00:05] Captain: Flaps fifteen, cleared for take off. [sound: switch click]\n",
    "[00:05] Captain: Flaps fifteen, cleared for take off. [sound: switch click]\n",
  ]

  expect output(texts, terms, :house) == """
    [00:05] CAPT: Flaps 15, cleared for takeoff. [sound: click]

    # Nothing needs another listen.

    """
  expect output(texts, terms) == """
    [00:05] Captain: Flaps fifteen, cleared for take off. [sound: switch click]

    # Nothing needs another listen.

    """
}

test "house style applies to a tie, in the transcript and the list" {
  terms = "15 = fifteen\nfifty = 50\n"
  texts: List<Text> = [
    "[00:10] FO: Speed (15 ~40) knots (now).\n",
    "[00:10] FO: Speed fifteen knots (now).\n",
    "[00:10] FO: Speed (fifty ~40) knots (now).\n",
    "[00:10] FO: Speed 50 knots (now).\n",
  ]

  expect output(texts, terms, :house) == """
    [00:10] FO: Speed \{15|fifty} knots (now)

    # Listen again to 1 passage.
    #
    # From [00:10] to the end
    #   tied after "Speed": 15 35% | fifty 35%
    #   doubtful after "Speed \{15|fifty} knots": now 50%

    """
}

test "a first writing that's spelled in several ways" {
  terms = "takeoff = take-off\n15 = fifteen\n"
  texts: List<Text> = [
    "[00:05] CAPT: (Takeoff, ~30) flaps (15) set.\n",
    "[00:05] CAPT: (takeoff, ~60) flaps (fifteen ~80) set.\n",
    "[00:05] CAPT: take-off, flaps (fifteen ~80) set.\n",
  ]

  expect output(texts, terms, :house) == """
    [00:05] CAPT: takeoff, flaps (15) set.

    # Listen again to 1 passage.
    #
    # From [00:05] to the end
    #   doubtful after "takeoff, flaps": 15 70%

    """
}

test "house style applies to a second vote and its speaker" {
  terms = "V1 = vee one\nFO: = F/O:\n"
  texts: List<Text> = [
    "[00:10] FO: V1\nCAPT: Turn left heading two four zero.\n[00:15] TWR: Roger.\n",
    "[00:10] CAPT: Turn left heading\nF/O: vee one\nCAPT: two four zero.\n[00:15] TWR: Roger.\n",
    "[00:10] CAPT: Turn left heading two four zero.\nF/O: vee one\n[00:15] TWR: Roger.\n",
  ]

  expect output(texts, terms, :house) == """
    [00:10] FO: (V1)
    CAPT: Turn left heading two four zero.
    [00:15] TWR: Roger.

    # Listen again to 1 passage.
    #
    # From [00:10] to [00:15]
    #   placed differently at first: V1 100%

    """
}

test "first writings of several words, and one that isn't placed" {
  terms = "five thousand = 5000\nvee one = V1\n"
  texts: List<Text> = [
    "[00:10] Climb 5000 feet V1 and turn left now.\n",
    "[00:10] Climb 5000 feet and turn left now. vee one\n",
    "[00:10] Climb five thousand feet and turn left now.\n",
  ]

  expect output(texts, terms, :house) == """
    [00:10] Climb five thousand feet and turn left now.

    # Listen again to 1 passage.
    #
    # From [00:10] to the end
    #   not placed after "Climb five thousand feet": vee one 67%

    """
}

const entries = """
  15 = fifteen = one five
  fifty = 50
  2 = two
  No. 2 = number two
  CAPT: = Captain:
  [sound: click] = [sound: switch click]
  """

fn styled(texts: [Text]) -> Text { brief(texts, entries, :house) }

test "one listener's first writing is enough, however they doubted it" {
  expect styled(["fifteen", "fifteen", each("15", "(15 ~1)", `{a ~90|15}`)]) == "15"
  expect styled(["Captain: a", "Captain: a", each("CAPT: a", `{CAPT|FO}: a`)]) == "CAPT: a"
}

test "a first writing's spellings compete as usual, and the glossary's own has no say" {
  expect styled(["50", "50", "(fifty)", "(Fifty. ~60)"]) == "Fifty."
  expect styled(["number two", "number two", "no 2"]) == "no 2"
}

test "a first writing that nobody in the vote wrote isn't supplied" {
  expect styled(["one five", "fifteen", "one five"]) == "one five"
  expect styled(["Captain: fifteen [sound: switch click]"])
    == "Captain: fifteen [sound: switch click]"
  expect styled(["fifteen a 15", "fifteen a fifteen"]) == "fifteen a 15"
}

test "a phrase that isn't joined is printed a word at a time" {
  expect styled(["one five", "one five"]) == "one five"
  expect styled(["number two", "number two", "number. 2"]) == "number 2"
}

test "ties, level percentages and unplaced words are ordered by what's printed" {
  expect styled(["50", "(50)", "(fifty)", "a", "a"])
    == `{a|fifty} / tied at first: a 40% | fifty 40%`
  expect styled(["z", "z", "z", "fifteen", "(fifteen)", "(15)", "a", "a"])
    == "(z) / doubtful at first: z 38% | 15 25% | a 25%"
  expect styled([`{50|a} w x y z`, `w x y z {fifty ~40|a ~40}`, "w x y z"])
    == "w x y z / not placed at first: a 30% / not placed at first: fifty 30%"
}

test "a reading that loses is in house style on the list" {
  texts: List<Text> = ["a", "a", "a", "a", "fifteen", "fifteen", "15", "b"]
  expect styled(texts) == "(a) / doubtful at first: a 50% | 15 38% | b 12%"
}

// Whether a call is kept here depends on comparing the result, ties and all, with what was written.
test "putting a tie in another order doesn't change what's kept beside it" {
  ties = each([`{15|a}`, `{fifteen|a}`], [`{a|15}`, `{a|fifteen}`])
  texts: List<Text> = [
    "CAPT: check\nFO: check check {ties[0]}",
    "FO: check\nCAPT: check\nFO: check {ties[1]}",
    "FO: check check\nCAPT: check\nFO: {ties[1]}",
  ]

  expect styled(texts) == brief(texts, entries)
    .replace("a|fifteen", "15|a")
    .replace("a 50% | fifteen 50%", "15 50% | a 50%")
}
