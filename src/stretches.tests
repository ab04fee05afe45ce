// Long runs of words that too few listeners wrote, as when the others' files stop early.
import random
import ./results { brief, output }
import ./report
import ./samples { items_of }
import ./transcript { Item }

const flaps = "[00:05] CAPT: Flaps fifteen.\n"

const fire =
  "[00:12] FO: Engine fire, left side!\n[00:14] CAPT: I have control, run the checklist.\n"

test "what unfinished files erase is listed" {
  expect output([flaps + fire, flaps, flaps]) == """
    [00:05] CAPT: Flaps fifteen.

    # Listen again to 1 passage.
    #
    # From [00:05] to the end
    #   stretch left out after "Flaps fifteen.": 10 words

    """
}

test "files with only comments still vote, and what they erase is listed" {
  expect output(["# Ann\n", flaps + fire, "# Cho\n"]) == """

    # Listen again to 1 passage.
    #
    # From the start to the end
    #   stretch left out at first: 12 words

    """
}

test "a gap is listed once, with the most words that one listener lost" {
  heard: List<Text> = ["", fire, "", fire.replace("the", "the fire"), ""]
  expect output(heard.map(middle => "{flaps}{middle}[00:30] TWR: Roger.")) == """
    [00:05] CAPT: Flaps fifteen.
    [00:30] TWR: Roger.

    # Listen again to 1 passage.
    #
    # From [00:05] to [00:30]
    #   stretch left out after "Flaps fifteen.": 11 words

    """
}

test "nine words are simply outvoted, and so is a word that only half of the panel wrote" {
  texts: List<Text> = [
    "[00:10] Birds! Turn left heading two four zero.\n[00:15] Roger.",
    "[00:10] Turn left heading two four zero. Birds!\n[00:15] Roger.",
    "[00:10] Turn left heading two four zero.\n[00:15] Roger.\n"
      + "Engine fire, left side! I have control, run checklist.",
    "[00:10] Turn left heading two four zero.\n[00:15] Roger.",
  ]

  expect output(texts) == """
    [00:10] Turn left heading two four zero.
    [00:15] Roger.

    # Nothing needs another listen.

    """
}

const first_five = "c d e f g"
const last_five = "h i j k l"
const ten_words = `stretch left out after "a": 10 words`

test "times and sounds don't end a gap, and the line is in its first word's passage" {
  others = "a [sound: bang] [0:01]"
  expect brief(["a {first_five} [sound: bang] [0:01] {last_five}", others, others])
    == "a [sound: bang] / [00:01] / {ten_words}"
  expect output(["{others} {first_five} {last_five}", others, others]).ends_with(
    "1 passage.\n#\n# From [00:01] to the end\n#   stretch left out at first: 10 words\n"
  )
}

test "a word, a tie or kept unclear speech ends a gap" {
  // Without the times, the unclear mark would cover the words beside it, and they'd be kept.
  middle = each("x", `{x|y}`, "[0:01] [unclear] [0:02]")
  others = "a {middle} z"
  expect brief(["a {first_five} {middle} {last_five} z", others, others])
    == brief([others, others, others])
}

test "a word that a second vote keeps ends a gap, and isn't itself left out" {
  others: List<Text> = ["A: a w x\nB: birds\nA: y z", "A: a w x y z\nB: birds"]
  kept = `A: a / B: (birds) / A: w x y z / placed differently after "a": birds 100%`
  expect brief(others + ["A: a {first_five}\nB: birds\nA: {last_five} w x y z"]) == kept
  expect brief(others + ["A: a\nB: birds\nA: {first_five} {last_five} w x y z"])
    == kept + ` / stretch left out after "a (birds)": 10 words`
}

test "a mishearing of a kept word isn't in a gap, and left-out unclear speech isn't a word" {
  expect brief(["a {first_five} {last_five}", "a b", "a b"]) == "a b"
  expect brief(["a {first_five} [unclear] i j k l", "a", "a"]) == "a"
}

test "an unclear mark that won at many places is one word, at the first of them" {
  others = List.filled(3, Text("a [unclear] z")) + List.filled(2, Text("a z"))
  expect brief(others + ["a b {first_five} {last_five} z"])
    == `a ([unclear]) z / unclear after "a": [unclear] 50% | no word 33% | b 17% / `
      + `stretch left out after "a ([unclear])": 10 words`
}

test "at one place, a stretch comes first, then the vote, then a word that isn't placed" {
  expect brief(["a {first_five} {last_five} x y z", "a x y z c", "a x y z"])
    == "a x y z / {ten_words} / " + `not placed after "a": c 67%`
  expect brief(["a {first_five} {last_five}", "a (c)", "a", "a"])
    == "a / {ten_words} / " + `left out after "a": no word 50% | c 38%`
}

// At most two of five or more listeners write any words of their own. So those are sure to lose,
// and the whole list can be worked out without an alignment.
test "a gap is listed just when one listener lost ten words or more in it" (seed: u32) {
  var rng = random.new(seed), expected = List<Text>()
  var texts = List.filled(5 + rng.below(3), Text("# A listener\n")), seconds = 0, serial = 0
  for gap in 0..1 + rng.below(5) {
    var place: Text = "at first", first_place: Text? = none, counts = [0, 0]
    if gap > 0 {
      for edit text in texts { text.add("a{gap} b{gap} c{gap} ") }
      place = "after \"a{gap} b{gap} c{gap}\""
    }

    for _ in 0..rng.below(30) {
      if rng.below(10) == 0 {
        seconds += 1
        for edit text in texts { text.add(report.time_text(1000 * seconds)) }
        place = "at first"
        continue
      }

      serial += 1
      forms: List<Text> = ["x{serial} ", "(x{serial} ~5) ", "\{x{serial}|y{serial}|-} "]
      listener = rng.below(2)
      texts[listener].add(forms[rng.below(forms.size)])
      counts[listener] += 1
      first_place = first_place else place
    }

    most = max(counts[0], counts[1])
    if most >= 10 and first_place is some(start) {
      expected.push("stretch left out {start}: {most} words")
    }
  }

  expect output(texts).lines().filter_map(line => line.strip_prefix("#   ")).join("\n")
    == expected.join("\n")
}

const later = """
  [03:20] FO: Engine fire, number two.
  [03:25] CAPT: Airport is fifteen miles. Shut it down. Declare an emergency.
  """

// Without the later times, the short files stop partway through a timed turn.
fn rest_of_flight(is_timed: Bool) -> Text {
  if is_timed { later } else { later.replace("[03:20] ", "").replace("[03:25] ", "") }
}

test "unfinished files don't hide the rest if their last word is said again" {
  expect output([flaps, flaps, flaps + rest_of_flight(each(true, false))]) == """
    [00:05] CAPT: Flaps fifteen.

    # Listen again to 1 passage.
    #
    # From [00:05] to the end
    #   stretch left out after "Flaps fifteen.": 14 words

    """
}

test "an unfinished file's last word counts where it was said, and not at a later copy" {
  text = output([flaps, flaps + rest_of_flight(each(true, false))])
  expect text.starts_with(flaps)
    and text.contains(`CAPT: {Airport|-} {is|-} {fifteen|-} {miles.|-}`)
}

// Draws a recording's words from a few, each with any time or name that comes before it.
fn recording(edit rng: random.Rng, size: Size) -> List<Text> {
  words = ["one", "five", "zero", "set", "[sound: click] up", "[unclear] go"]
  (variety, odds) = (1 + rng.below(words.size), [3, 10, 1000][rng.below(3)])
  List.filled_by(size, at => {
    time: Text = if rng.below(odds) == 0 { report.time_text(2000 * at) } else { "" }
    name = if at == 0 or rng.below(5) == 0 { ["\nCAPT:", "\nFO:"][rng.below(2)] } else { "" }
    "{time}{name} {words[rng.below(variety)]} "
  })
}

// A sound is never voted out, so those are left aside.
fn transcript_in(text: Str) -> List<Item> { items_of(text).filter(item => item is not :sound(_)) }

test "if most files are the start of another, that start is kept and the rest listed" (seed: u32) {
  var rng = random.new(seed)
  whole = recording(edit rng, size: 11 + rng.below(each(20, 400)))
  end = 1 + rng.below(whole.size - 10)
  start = whole[..end].join("")
  short = 2 + rng.below(3)
  text = output(List.filled(short, start) + List.filled(1 + rng.below(short - 1), whole.join("")))
  expect transcript_in(text) == transcript_in(output([start]))
  expect text.contains("stretch left out") and text.contains(": {whole.size - end} words\n")
}

test "files that stop at different points keep just what most of them reached" (seed: u32) {
  var rng = random.new(seed)
  whole = recording(edit rng, size: 2 + rng.below(40))
  ends = List.filled_by(3 + 2 * rng.below(2), _ => 1 + rng.below(whole.size))
  expect transcript_in(output(ends.map(end => whole[..end].join(""))))
    == transcript_in(output([whole[..ends.sorted()[ends.size / 2]].join("")]))
}

test "an earlier slip, or another time, doesn't hide where a file stops" {
  short = each("[00:06] CAPT: Flaps fifteen.", "[00:05] CAPT: Uh Flaps fifteen.")
  expect output([short, short, flaps + rest_of_flight(false)]).ends_with(": 14 words\n")
}

test "stopping inside a phrase that the glossary joins doesn't hide where a file stops" {
  short: Text = "CAPT: Heading two four"
  whole = "{short} zero. Shut down number two. We have four minutes. Hold on 240 now."
  expect brief([short, short, whole], "240 = two four zero")
    == "{short} / " + `stretch left out after "Heading two four": 12 words`
}
