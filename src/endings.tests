// Files that stop early.
import random
import ./report
import ./results { brief, output }
import ./samples { items_of }

const flaps = "[00:05] CAPT: Flaps fifteen.\n"

const later = """
  [03:20] FO: Engine fire, number two.
  [03:25] CAPT: Airport is fifteen miles. Shut it down. Declare an emergency.
  """

// Without the later times, the short files stop partway through a timed turn.
fn rest_of_flight(is_timed: Bool) -> Text {
  if is_timed { later } else { later.replace("[03:20] ", "").replace("[03:25] ", "") }
}

test "unfinished files don't hide the rest if their last word is said again" {
  expect output([flaps, flaps, flaps + rest_of_flight(each(true, false))]) == """
    [00:05] CAPT: Flaps fifteen.

    # Listen again to 1 passage.
    #
    # From [00:05] to the end
    #   stretch left out after "Flaps fifteen.": 14 words

    """
}

test "an unfinished file's last word counts where it was said, and not at a later copy" {
  text = output([flaps, flaps + rest_of_flight(each(true, false))])
  expect text.starts_with(flaps)
    and text.contains(`CAPT: {Airport|-} {is|-} {fifteen|-} {miles.|-}`)
}

// Draws a recording's words from a few, each with any time or name that comes before it.
fn recording(edit rng: random.Rng, size: Size) -> List<Text> {
  words = ["one", "five", "zero", "set", "[sound: click] up", "[unclear] go"]
  (variety, odds) = (1 + rng.below(words.size), [3, 10, 1000][rng.below(3)])
  List.filled_by(size, at => {
    time: Text = if rng.below(odds) == 0 { report.time_text(2000 * at) } else { "" }
    name = if at == 0 or rng.below(5) == 0 { ["\nCAPT:", "\nFO:"][rng.below(2)] } else { "" }
    "{time}{name} {words[rng.below(variety)]} "
  })
}

// A sound is never voted out, so those are left aside.
fn transcript_in(text: Str) -> List<Item> { items_of(text).filter(item => item is not :sound(_)) }

test "if most files are the start of another, that start is kept and the rest listed" (seed: u32) {
  var rng = random.new(seed)
  whole = recording(edit rng, size: 11 + rng.below(each(20, 400)))
  end = 1 + rng.below(whole.size - 10)
  start = whole[..end].join("")
  short = 2 + rng.below(3)
  text = output(List.filled(short, start) + List.filled(1 + rng.below(short - 1), whole.join("")))
  expect transcript_in(text) == transcript_in(output([start]))
  expect text.contains("stretch left out") and text.contains(": {whole.size - end} words\n")
}

test "files that stop at different points keep just what most of them reached" (seed: u32) {
  var rng = random.new(seed)
  whole = recording(edit rng, size: 2 + rng.below(40))
  ends = List.filled_by(3 + 2 * rng.below(2), _ => 1 + rng.below(whole.size))
  expect transcript_in(output(ends.map(end => whole[..end].join(""))))
    == transcript_in(output([whole[..ends.sorted()[ends.size / 2]].join("")]))
}

test "an earlier slip, or another time, doesn't hide where a file stops" {
  short = each("[00:06] CAPT: Flaps fifteen.", "[00:05] CAPT: Uh Flaps fifteen.")
  expect output([short, short, flaps + rest_of_flight(false)]).ends_with(": 14 words\n")
}

test "stopping inside a phrase that the glossary joins doesn't hide where a file stops" {
  short: Text = "CAPT: Heading two four"
  whole = "{short} zero. Shut down number two. We have four minutes. Hold on 240 now."
  expect brief([short, short, whole], "240 = two four zero")
    == "{short} / " + `stretch left out after "Heading two four": 12 words`
}
