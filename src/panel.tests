import random
import ./results { outcome, output }
import ./samples { Crosstalk, Panel, items_of, text_of, texts_of, with_shared_words }
import ./transcript { Guess, certain }

test "the files' order, names and comments change nothing" (panel: Panel, seed: u8) {
  expect_any_order(texts_of(panel), seed)
}

fn expect_any_order(texts: [Text], seed: u8) {
  var rng = random.new(seed), others = texts.map(text => "# {rng.below(9)}\n\n{text}")
  rng.shuffle(edit others)
  expect outcome(texts) is :merged(_) and outcome(others) == outcome(texts)
}

// Returns the guesses at words, sounds and speakers' names.
fn all_guesses(text: Str) -> List<Guess> {
  items_of(text).flat_map(item => match item {
    :speech(speaker, guesses) => speaker + guesses
    else => copy item.guesses()
  })
}

test "the output reads back, with nothing invented and nothing surer than it was" (panel: Panel) {
  expect_faithful(texts_of(panel))
}

fn expect_faithful(texts: [Text]) {
  written = texts.flat_map(text => all_guesses(text))
  for guess in all_guesses(output(texts)) {
    if guess.reading is :unclear | :nothing { continue }
    expect written.any(each => each.reading == guess.reading)
    if guess.weight == certain {
      expect written.any(each => each.key == guess.key and each.weight == certain)
    }
  }
}

test "the output has every shared time, and only times that were written" (panel: Panel) {
  transcripts = panel.map(script => items_of(text_of(script)))
  printed = items_of(output(texts_of(panel)))
  for item in transcripts[0] {
    if item is :time(_) and transcripts.all(items => items.has(item)) { expect printed.has(item) }
  }

  for item in printed {
    if item is :time(_) { expect transcripts.any(items => items.has(item)) }
  }
}

test "every mark of doubt in the output has its line in the list" (panel: Panel) {
  expect_doubts_listed(texts_of(panel))
}

// The kinds of line that aren't about a marked word or sound of the transcript.
const unmarked = ["speaker", "left out", "sound disputed", "not placed"]

fn expect_doubts_listed(texts: [Text]) {
  text = output(texts)
  var listed = Map<Text, Int>(), heading = ""
  for line in text.lines() {
    if line.strip_prefix("# From ") is some(range) { heading = range.cut_text(" to ").0 }
    if line.starts_with("#   ") and not unmarked.any(kind => line.contains(kind)) {
      listed.increment(heading)
    }
  }

  var marked = Map<Text, Int>(), start = "the start"
  for item in items_of(text) {
    if item is :time(time) { start = report.time_text(time) }
    if item.guesses().any(guess => guess.weight < certain or guess.key is :unclear) {
      marked.increment(start)
    }
  }

  expect listed == marked
}

test "the rules on order, invention and listing hold when two people talk at once" (
  hearings: Crosstalk,
  seed: u8,
) {
  texts = hearings.map(hearing => hearing.text())
  expect_any_order(texts, seed)
  expect_faithful(texts)
  expect_doubts_listed(texts)
}

test "the rules on order, invention and listing hold when a call shares words with the sentence" (
  hearings: Crosstalk,
  seed: u8,
) {
  texts = hearings.map(hearing => with_shared_words(hearing.text()))
  expect_any_order(texts, seed)
  expect_faithful(texts)
  expect_doubts_listed(texts)
}

// Scraps of notation, which can be joined in ways that no listener is likely to write.
const scraps = [
  "a",
  "B",
  "1",
  "2:3",
  "é",
  "\u{301}",
  "-",
  ".",
  "’",
  "%",
  ":",
  " ",
  " ",
  "\u{a0}",
  "\n",
  "\r",
  "(1)",
  `{a|1|-}`,
  `{[unclear]|[sound: a]}`,
  "[unclear]",
  `[sound: (|}#~:]`,
  "[sound: .]",
  "[0:01]",
]

type Jumble = List<u8> where it.size <= 10
type Jumbles = List<Jumble> where it.size <= 5

test "the rules on order, invention and listing hold for any files that aren't refused" (
  jumbles: Jumbles,
  seed: u8,
) {
  texts = jumbles
    .map(jumble => jumble.map(pick => scraps[pick % scraps.size]).join(""))
    .filter(text => outcome([text]) is :merged(_))
  if texts.is_empty() { return }
  expect_any_order(texts, seed)
  expect_faithful(texts)
  expect_doubts_listed(texts)
}

test "listeners who all agree get their own transcript back" (
  words: List<samples.Piece>,
  extra: u8,
) {
  sure = words.filter(piece => piece is :flaps | :fifteen | :fifty | :click | :next_second)
  text = text_of(sure.first_items(30))
  printed = output(List.filled(1 + extra % 4, text))
  expect items_of(printed) == items_of(text)
  expect printed.ends_with("# Nothing needs another listen.\n")
}

test "a comment ends at a carriage return" {
  texts: List<Text> = ["# Ann\rCAPT: flaps\r", "# Bob\rCAPT: flaps\r", "CAPT: flaps\n"]
  expect output(texts).starts_with("CAPT: flaps\n")
}

test "a file can be two parts that each begin with a byte-order mark" {
  expect output(["\u{feff}A: go\n\u{feff}[0:05] B: stop"]).starts_with("A: go\n[00:05] B: stop\n")
}

test "how a file ends its lines changes nothing" (panel: Panel) {
  texts = texts_of(panel).map(text => "# Ann\n{text}\n# more\nFO: set")
  end = each("\r\n", "\r", "\u{b}", "\u{c}", "\u{85}", "\u{2028}", "\u{2029}", "\n\u{feff}")
  expect outcome(texts.map(text => text.replace("\n", end))) == outcome(texts)
}

test "files agree however they write their times, capitals and line ends" {
  texts: List<Text> = [
    "\u{feff}# Microphone 2\r\n[1:05.250] TWR: Slot is 10:30.\r\n[61:05] FO: Roger.\r\n",
    "[01:05.25] TWR: Slot is\n10:30. [1:01:05] FO: Roger.\n",
    "[01:05.25] twr: slot is 10:30\n[1:01:05] fo: ROGER\n",
  ]

  expect output(texts) == """
    [01:05.25] TWR: Slot is 10:30.
    [01:01:05] FO: Roger.

    # Nothing needs another listen.

    """
}
