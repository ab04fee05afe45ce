// Long runs of words that too few listeners wrote, as when the others' files stop early.
import random
import ./results { output }
import ./report

const flaps = "[00:05] CAPT: Flaps fifteen.\n"

const fire =
  "[00:12] FO: Engine fire, left side!\n[00:14] CAPT: I have control, run the checklist.\n"

test "what unfinished files erase is listed" {
  expect output([flaps + fire, flaps, flaps]) == """
    [00:05] CAPT: Flaps fifteen.

    # Listen again to 1 passage.
    #
    # From [00:05] to the end
    #   stretch left out after "Flaps fifteen.": 10 words

    """
}

// At most two of five or more listeners write any words of their own. So those are sure to lose,
// and the whole list can be worked out without an alignment.
test "a gap is listed just when one listener lost ten words or more in it" (seed: u32) {
  var rng = random.new(seed), expected = List<Text>()
  var texts = List.filled(5 + rng.below(3), Text("# A listener\n")), seconds = 0, serial = 0
  for gap in 0..1 + rng.below(5) {
    var place: Text = "at first", first_place: Text? = none, counts = [0, 0]
    if gap > 0 {
      for edit text in texts { text.add("a{gap} b{gap} c{gap} ") }
      place = "after \"a{gap} b{gap} c{gap}\""
    }

    for _ in 0..rng.below(30) {
      if rng.below(10) == 0 {
        seconds += 1
        for edit text in texts { text.add(report.time_text(1000 * seconds)) }
        place = "at first"
        continue
      }

      serial += 1
      forms: List<Text> = ["x{serial} ", "(x{serial} ~5) ", "\{x{serial}|y{serial}|-} "]
      listener = rng.below(2)
      texts[listener].add(forms[rng.below(forms.size)])
      counts[listener] += 1
      first_place = first_place else place
    }

    most = max(counts[0], counts[1])
    if most >= 10 and first_place is some(start) {
      expected.push("stretch left out {start}: {most} words")
    }
  }

  expect output(texts).lines().filter_map(line => line.strip_prefix("#   ")).join("\n")
    == expected.join("\n")
}
