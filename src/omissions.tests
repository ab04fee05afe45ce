// Left-out words that are listed. The first tests are of those that most listeners wrote in a
// passage, but that lost wherever they were put.
import random
import ./results { brief, output }

test "a word that everyone heard, but at different points, is listed" {
  texts: List<Text> = [
    "[00:10] Birds! Turn left heading two four zero.\n[00:15] Roger.",
    "[00:10] Turn left heading Birds! two four zero.\n[00:15] Roger.",
    "[00:10] Turn left heading two four zero. Birds!\n[00:15] Roger.",
  ]

  expect output(texts) == """
    [00:10] Turn left heading two four zero.
    [00:15] Roger.

    # Listen again to 1 passage.
    #
    # From [00:10] to [00:15]
    #   not placed at first: Birds! 100%

    """
}

test "a word is listed as not placed whoever was named, and even if it was doubted" {
  texts: List<Text> = [
    "[00:10] CAPT: Turn left heading two four zero.\n[00:15] TWR: Roger.",
    "[00:10] CAPT: Turn left heading\nFE: (Check speed)\nCAPT: two four zero.\n[00:15] TWR: Roger.",
    "[00:10] CAPT: Turn left heading two four zero.\nFO: Check speed\n[00:15] TWR: Roger.",
  ]

  expect output(texts) == """
    [00:10] CAPT: Turn left heading two four zero.
    [00:15] TWR: Roger.

    # Listen again to 1 passage.
    #
    # From [00:10] to [00:15]
    #   not placed after "Turn left heading": Check 50%
    #   not placed after "Turn left heading": speed 50%

    """
}

test "a word is skipped if a line of its passage already gives it a percentage" {
  texts: List<Text> = [
    "[00:20] TWR: Squawk one two three\n[00:25] TWR: Turn (left) now.",
    "[00:20] TWR: Squawk two three one\n[00:25] TWR: Turn (left ~10) now.",
    "[00:20] TWR: Squawk two one three\n[00:25] TWR: Turn right now.",
  ]

  expect output(texts) == """
    [00:20] TWR: Squawk two three
    [00:25] TWR: Turn (right) now.

    # Listen again to 2 passages.
    #
    # From [00:20] to [00:25]
    #   not placed after "Squawk": one 100%
    #
    # From [00:25] to the end
    #   doubtful after "Turn": right 33% | left 20%

    """
}

test "a word's percentage on a later line counts as listing it, but not one in another passage" {
  expect brief(["x a b c (x)", "a b x c (x)", "a b c (x)"])
    == `a b c (x) / doubtful after "a b c": x 50%`
  expect brief(["x a b c [0:01] (x)", "a b x c [0:01] (x)", "a b c [0:01] (x)"])
    == "a b c / [00:01] (x) / not placed at first: x 67% / doubtful at first: x 50%"
}

test "a speaker's percentage isn't the word's" {
  expect brief(["(tower): tower a b c", "(tower): a b c tower", "(tower): a b c"])
    == "(tower): a b c / not placed at first: tower 67% / speaker doubtful at first: tower 50%"
}

test "a time that isn't shared ends a passage only if the result keeps it" {
  expect brief(["x a b [0:01] c d", "a b [0:02] c d x", "a b c d"]) == "a b / [00:01] c d"
  expect brief(["x a b [0:01] c d", "a b c d x", "a b c d"])
    == "a b c d / not placed at first: x 67%"
}

test "alternatives count by their shares, but only if all of them lost" {
  expect brief([`a {x|y} c d`, "a b c d x", "a b c d"]) == `a b c d / not placed after "a": x 50%`
  expect brief([`a {x|b} c d`, "a b c d x", "a b c d"]) == "a b c d"
  expect brief([`{y x|x} a b c`, "a b c x", "a b c"]) == "a b c / not placed at first: x 67%"
}

test "a word is spelled as most of its confidence spelled it" {
  expect brief(["(X!) a b c d", "a b x, c d", "a b c d (X! ~40)"])
    == "a b c d / not placed at first: x, 63%"
  expect brief(["x a b X c d", "a b c d (X)", "a b c d"]) == "a b c d / not placed at first: x 50%"
}

test "at one place, the words come after that place's own line, in character order" {
  expect brief(["(A): \{y|x} b c d", "(A): a b c d y x", "(A): a b c d"])
    == "(A): a b c d / speaker doubtful at first: A 50% / not placed at first: x 50% / "
      + "not placed at first: y 50%"
}

test "a word that loses its second vote is listed where it was written, unless that vote is" {
  expect brief(["B: x\nA: a b c d e f", "A: a b\nB: y\nA: c d e f", "A: a b c d\nB: x\nA: e f y"])
    == "B: (x) / A: a b c d e f / placed differently at first: x 67% | y 33%"
  expect brief(["B: x\nA: a b c d e f", "A: a b\nB: x y\nA: c d e f", "A: a b c d\nB: x\nA: e f y"])
    == "B: (x) / A: a b c d e f / placed differently at first: x 100% / "
      + `not placed after "(x) a b": y 67%`
}

// Each stray word is written by one listener, with three words that all wrote on either side. So
// it's sure to lose, and the whole list can be worked out without an alignment.
test "just the words that most lost are listed, at their first copy and by their surest ones" (
  seed: u32,
) {
  var rng = random.new(seed), expected = List<Text>()
  var texts = List.filled(3 + rng.below(4), Text())
  for passage in 0..3 {
    var first = Map<Text, Text>(), surest = Map<Text, List<Int>>()
    for at in 0..rng.below(16) {
      (before, word) = ("a{at} b{at} c{at}", "x{rng.below(3)}")
      (listener, confidence) = (rng.below(texts.size), 10 * (1 + rng.below(10)))
      for edit text in texts { text.add("{before} ") }
      texts[listener].add(if confidence == 100 { "{word} " } else { "({word} ~{confidence}) " })
      _ = first.get_or_insert(word, before)
      edit best = surest.get_or_insert(word, List.filled(texts.size, 0))[listener]
      best = max(best, confidence)
    }

    for edit text in texts { text.add("a b c [0:0{passage}] ") }
    for word, confidences in surest {
      if 2 * confidences.count(each => each > 0) <= texts.size { continue }
      percent = confidences.sum().mul_div(1, texts.size, :half_even) else panic("it's at most 100")
      expected.push("not placed after \"{first[word]}\": {word} {percent}%")
    }
  }

  expect brief(texts).split_text(" / ").filter(line => line.contains("%")).join("\n")
    == expected.join("\n")
}

// Listeners miss, misplace, repeat, doubt and misname words. Each passage has its own, so that
// one from another passage can't stand in for a lost one.
test "a word that most listeners wrote in a passage is in the transcript or on the list" (
  seed: u32,
) {
  var rng = random.new(seed), writers = Map<Text, Set<Int>>()
  var texts = List.filled(1 + rng.below(6), Text())
  names = if seed % 2 == 0 { ["", "", ""] } else { ["\nA:", "\nB:", "\n\{A|B}:"] }
  marks = names[..] + ["[unclear]", "[sound: click]", `{uh|um}`]
  for listener, edit text in texts {
    for passage in 0..3 {
      var words = List.filled_by(9, at => "w{passage}{at}")
      for _ in 0..rng.below(3) { words.remove(rng.below(words.size)) }
      for _ in 0..rng.below(4) {
        words.insert(rng.below(words.size + 1), "x{passage}{rng.below(2)}")
      }

      text.add(" [0:0{passage}]")
      for word in words {
        writers.get_or_insert(word, Set()).add(listener)
        text.add(if rng.below(8) == 0 { " ({word} ~{1 + rng.below(99)})" } else { " {word}" })
        if rng.below(8) == 0 { text.add(" {marks[rng.below(marks.size)]}") }
      }
    }
  }

  printed = output(texts)
  for word, listeners in writers {
    if 2 * listeners.size > texts.size { expect printed.contains(word) }
  }
}

// The rest are about long runs of words that too few listeners wrote.
const flaps = "[00:05] CAPT: Flaps fifteen.\n"

const fire =
  "[00:12] FO: Engine fire, left side!\n[00:14] CAPT: I have control, run the checklist.\n"

test "what unfinished files erase is listed" {
  expect output([flaps + fire, flaps, flaps]) == """
    [00:05] CAPT: Flaps fifteen.

    # Listen again to 1 passage.
    #
    # From [00:05] to the end
    #   stretch left out after "Flaps fifteen.": 10 words

    """
}

test "files with only comments still vote, and what they erase is listed" {
  expect output(["# Ann\n", flaps + fire, "# Cho\n"]) == """

    # Listen again to 1 passage.
    #
    # From the start to the end
    #   stretch left out at first: 12 words

    """
}

test "a gap is listed once, with the most words that one listener lost" {
  heard: List<Text> = ["", fire, "", fire.replace("the", "the fire"), ""]
  expect output(heard.map(middle => "{flaps}{middle}[00:30] TWR: Roger.")) == """
    [00:05] CAPT: Flaps fifteen.
    [00:30] TWR: Roger.

    # Listen again to 1 passage.
    #
    # From [00:05] to [00:30]
    #   stretch left out after "Flaps fifteen.": 11 words

    """
}

test "nine words are simply outvoted, and so is a word that only half of the panel wrote" {
  texts: List<Text> = [
    "[00:10] Birds! Turn left heading two four zero.\n[00:15] Roger.",
    "[00:10] Turn left heading two four zero. Birds!\n[00:15] Roger.",
    "[00:10] Turn left heading two four zero.\n[00:15] Roger.\n"
      + "Engine fire, left side! I have control, run checklist.",
    "[00:10] Turn left heading two four zero.\n[00:15] Roger.",
  ]

  expect output(texts) == """
    [00:10] Turn left heading two four zero.
    [00:15] Roger.

    # Nothing needs another listen.

    """
}

const first_five = "c d e f g"
const last_five = "h i j k l"
const ten_words = `stretch left out after "a": 10 words`

test "times and sounds don't end a gap, and the line is in its first word's passage" {
  others = "a [sound: bang] [0:01]"
  expect brief(["a {first_five} [sound: bang] [0:01] {last_five}", others, others])
    == "a [sound: bang] / [00:01] / {ten_words}"
  expect output(["{others} {first_five} {last_five}", others, others]).ends_with(
    "1 passage.\n#\n# From [00:01] to the end\n#   stretch left out at first: 10 words\n"
  )
}

test "a word, a tie or kept unclear speech ends a gap" {
  // Without the times, the unclear mark would cover the words beside it, and they'd be kept.
  middle = each("x", `{x|y}`, "[0:01] [unclear] [0:02]")
  others = "a {middle} z"
  expect brief(["a {first_five} {middle} {last_five} z", others, others])
    == brief([others, others, others])
}

test "a word that a second vote keeps ends a gap, and isn't itself left out" {
  others: List<Text> = ["A: a w x\nB: birds\nA: y z", "A: a w x y z\nB: birds"]
  kept = `A: a / B: (birds) / A: w x y z / placed differently after "a": birds 100%`
  expect brief(others + ["A: a {first_five}\nB: birds\nA: {last_five} w x y z"]) == kept
  expect brief(others + ["A: a\nB: birds\nA: {first_five} {last_five} w x y z"])
    == kept + ` / stretch left out after "a (birds)": 10 words`
}

test "a mishearing of a kept word isn't in a gap, and left-out unclear speech isn't a word" {
  expect brief(["a {first_five} {last_five}", "a b", "a b"]) == "a b"
  expect brief(["a {first_five} [unclear] i j k l", "a", "a"]) == "a"
}

test "an unclear mark that won at many places is one word, at the first of them" {
  others = List.filled(3, Text("a [unclear] z")) + List.filled(2, Text("a z"))
  expect brief(others + ["a b {first_five} {last_five} z"])
    == `a ([unclear]) z / unclear after "a": [unclear] 50% | no word 33% | b 17% / `
      + `stretch left out after "a ([unclear])": 10 words`
}

test "at one place, a stretch comes first, then the vote, then a word that isn't placed" {
  expect brief(["a {first_five} {last_five} x y z", "a x y z c", "a x y z"])
    == "a x y z / {ten_words} / " + `not placed after "a": c 67%`
  expect brief(["a {first_five} {last_five}", "a (c)", "a", "a"])
    == "a / {ten_words} / " + `left out after "a": no word 50% | c 38%`
}

// At most two of five or more listeners write any words of their own. So those are sure to lose,
// and the whole list can be worked out without an alignment.
test "a gap is listed just when one listener lost ten words or more in it" (seed: u32) {
  var rng = random.new(seed), expected = List<Text>()
  var texts = List.filled(5 + rng.below(3), Text("# A listener\n")), seconds = 0, serial = 0
  for gap in 0..1 + rng.below(5) {
    var place: Text = "at first", first_place: Text? = none, counts = [0, 0]
    if gap > 0 {
      for edit text in texts { text.add("a{gap} b{gap} c{gap} ") }
      place = "after \"a{gap} b{gap} c{gap}\""
    }

    for _ in 0..rng.below(30) {
      if rng.below(10) == 0 {
        seconds += 1
        for edit text in texts { text.add(report.time_text(1000 * seconds)) }
        place = "at first"
        continue
      }

      serial += 1
      forms: List<Text> = ["x{serial} ", "(x{serial} ~5) ", "\{x{serial}|y{serial}|-} "]
      listener = rng.below(2)
      texts[listener].add(forms[rng.below(forms.size)])
      counts[listener] += 1
      first_place = first_place else place
    }

    most = max(counts[0], counts[1])
    if most >= 10 and first_place is some(start) {
      expected.push("stretch left out {start}: {most} words")
    }
  }

  expect output(texts).lines().filter_map(line => line.strip_prefix("#   ")).join("\n")
    == expected.join("\n")
}
