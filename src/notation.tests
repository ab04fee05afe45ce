import ./mistakes { Mistake }
import ./samples

fn read(text: Str) -> List<Item> { samples.items_of(text) }

fn said(speaker: Str, word: Str) -> Item { :speech([Guess(:word(speaker))], [Guess(:word(word))]) }

fn readings(text: Str) -> List<Reading> {
  read(text).flat_map(item => item.guesses().map(guess => guess.reading))
}

test "times, speakers, words, sounds and unclear speech" {
  expect read("# Ann's copy\r\n[00:05] CAPT: flaps\n\n  set. [Sound:  loud   click]\nFO:[unclear]")
    == [
      :time(5000),
      said("CAPT", "flaps"),
      said("CAPT", "set."),
      :sound([Guess(:sound("loud click"))]),
      :speech([Guess(:word("FO"))], [Guess(:unclear)]),
    ]
}

test "the speaker is unclear until someone is named" {
  expect read("hello") == [:speech([Guess(:unclear)], [Guess(:word("hello"))])]
  expect read("CAPT:\n[unclear]: hello") == read("hello")
}

test "a speaker may follow a time or a sound" {
  expect read("A: one [0:01] B: two") == [said("A", "one"), :time(1000), said("B", "two")]
  expect read("[sound: click] A: one")[1] == said("A", "one")
}

test "the forms of a time" {
  expect read("[1:05] [01:05.25] [ 61:05 ] [1:01:05.007]")
    == [:time(65_000), :time(65_250), :time(3_665_000), :time(3_665_007)]
  expect read("[0:01] [00:01.0]") == [:time(1000)]
  bad = each("5", "1:5", "1:60", "1:05.", "1:05.1234", "1:1:05", "1:00:00:00", "1:+5", "1:05 x")
  expect read("[{bad}]") fails Mistake { problem: :bad_time, .. }
}

expect read("[9223372036854775807:00]") fails Mistake { problem: :bad_time, .. }
expect readings("A: at 10:30:15, - ... 95%") == [:word("at"), :word("10:30:15,"), :word("95%")]
expect read("1: go") == [said("1", "go")]

test "a mistake is reported with its place" {
  expect read("[0:02]\né [0:01]") fails Mistake { line: 2, column: 3, problem: :time_goes_back }
  expect read("First Officer: go") fails Mistake { column: 14, problem: :misplaced_speaker, .. }
  expect read(each("A: B: go", "[sound: x]: go")) fails Mistake { problem: :misplaced_speaker, .. }
  expect read("go [unclear") fails Mistake { column: 4, problem: :unclosed, .. }
  expect read(each("[mumble]", "[sound:]", "[]")) fails Mistake { problem: :unknown_mark, .. }
  expect read(each("go]", "#2 engine", "go # now", ": go")) fails Mistake {
    problem: :stray_mark,
    ..,
  }

  expect read(each("a\u{1b}b", "[sound: \u{7}]")) fails Mistake { problem: :control_character, .. }
}

test "any text is read or refused" (text: Text) {
  _ = read(text) catch mistake { expect mistake.line >= 1 and mistake.column >= 1 }
}

// Shows each item as its guesses, with their confidence in whole percent.
fn weighed(text: Str) -> Text { read(text).map(item => shown(item.guesses())).join(" ") }

fn shown(guesses: [Guess]) -> Text {
  guesses
    .map(guess => {
      name: Str = match guess.reading {
        :word(text) | :sound(text) => text
        :unclear => "?"
        :nothing => "-"
      }

      "{name}={guess.weight / transcript.percent}"
    })
    .join("|")
}

test "a doubt counts half, unless it states its confidence" {
  expect weighed("a (b c), (d ~80) (e~5%) ([sound: f])") == "a=100 b=50 c=50 d=80 e=5 f=50"
}

test "alternatives share what isn't stated" {
  expect weighed(`{a|b} {a|b|c|-} {a|}`) == "a=50|b=50 a=25|b=25|c=25|-=25 a=50|-=50"
  expect weighed(`{a ~70|b|c} {a ~10|- ~20}`) == "a=70|b=15|c=15 a=10|-=20"
  expect weighed(`{a ~70 | [unclear] ~30}`) == "a=70|?=30"
}

test "alternatives of several words are lined up" {
  expect weighed(`{all right|right}`) == "all=50|-=50 right=50|right=50"
  expect weighed(`{off ~60|[sound: cough]}`) == "-=60|cough=40 off=60|-=40"
}

test "a speaker can be doubted" {
  expect read("(FO ~70): a") is [:speech(names, _)] and shown(names) == "FO=70"
  expect read(`{CAPT|FO}: a`) is [:speech(names, _)] and shown(names) == "CAPT=50|FO=50"
  expect read("(First Officer): a") fails Mistake { problem: :misplaced_speaker, .. }
}

test "mistakes in doubts and alternatives" {
  expect read(each("a (b", `a {b|c`, "a (b ~5")) fails Mistake { column: 3, problem: :unclosed, .. }
  expect read(each("(a|b)", `(a}`, `{a|b)`, "a ~50")) fails Mistake { problem: :stray_mark, .. }
  expect read(each("((a))", `{(a)|b}`, "(a [0:01])")) fails Mistake { problem: :nested, .. }
  expect read(each("()", `{-|}`, "(~50)")) fails Mistake { problem: :empty_brackets, .. }
  expect read(`{a/b}`) fails Mistake { problem: :one_alternative, .. }
  expect read(each(`{a ~60|b ~41}`, `{a ~60|b ~40|c}`)) fails Mistake {
    problem: :too_confident,
    ..,
  }
}

test "a confidence is a whole number from 1 to 99, at the end" {
  stated = each("0", "100", "", "-5", "0.5", "50 b", "99999999999999999999")
  expect read("(a ~{stated})") fails Mistake { column: 4, problem: :bad_confidence, .. }
}

test "damaged notation is read or refused" (position: u8, replacement: Ascii?) {
  whole = `[0:01.5] {A ~60|B}: (go 10:30 ~70) {a b|[unclear]|-} [sound: x]`
  at = Int(position) % whole.size
  damaged: Text = if replacement is some(c) {
    "{whole[..at]}{Char(c)}{whole[at + 1..]}"
  } else {
    whole[..at]
  }

  _ = read(damaged) catch mistake { expect mistake.column <= damaged.size + 1 }
}

test "a sign isn't dropped from a number in brackets" {
  expect read(`-{5|15} degrees`) fails Mistake { column: 1, .. }
}

test "punctuation before a bracket is dropped only if it isn't the number's sign" {
  (before, number) = (each("", "\"", "...", "…"), each("(5)", "( 5 ~80)", `{5|15}`))
  expect read("{before}{number}") == read(number)
  expect read("{before}{each("-", ".", "-.")}{number}") fails Mistake { column: 1, .. }
  expect read("{before}-(go)") == read("(go)")
}

test "a clock time in quotes isn't a speaker" {
  expect read("A: slot is\n\"10:30\" now")[2] == said("A", "\"10:30\"")
}

test "a number with colons is one word, wherever it is and whatever is around it" {
  number = each("10:30", "1:02:03", "10:30-10:45", "9:30am-1:00pm", "1.5:1")
  word = "{each("", "\"", "“", "...", "-")}{number}{each("", ".", "\"")}"
  expect read("A:{each("\n", " ", " [0:01] ", " at ")}{word}").last() == said("A", word)
}

expect read("P1:250") == [said("P1", "250")]

test "a bracket inside a word or a number is refused" {
  split = each("(un)able", "5.(2)", "fif(teen)", "-(.5)", `-{.5|.6}`, `{un|-}able`, "(10):30")
  expect read("CAPT: We are\n{split}") fails Mistake { line: 2, .. }
}

test "a bracket may touch mere punctuation, or a speaker's colon" {
  expect read(each(`CAPT: "(go),"`, "CAPT:(go)")) == read("CAPT: (go)")
}

fn word_keys(text: Str) -> List<Reading> {
  read("A: at {text}")
    .flat_map(item => item.guesses().map(guess => guess.key))
    .filter(key => key is :word(_))
}

// Every cut of each text is tried, with the middle part doubted or as either of two alternatives.
test "brackets are refused just where they would change the words" {
  text = each("unable", "-5.2,", "-.5", "…5", `"go,"`, "take-off now.", "it's 5%", "10:30 - 5")
  (open, close) =
    each(("(", ")"), ("(", " ~80)"), ("\{", "|[sound: x]}"), ("\{[sound: x] ~5 | ", " }"))
  cuts = List.filled_by(text.size + 1, at => text.first_bytes(at).size)
  for end in cuts {
    for start in cuts.filter(at => at < end) {
      (before, inside, after) = (text[..start], text[start..end], text[end..])
      if inside.chars.all(is_punctuation) or inside != inside.trim() { continue }
      is_harmless = (word_keys("{before} {inside} {after}") == word_keys(text)) catch _ { false }
      marked = "{before}{open}{inside}{close}{after}"
      if is_harmless {
        expect word_keys(marked) == word_keys(text)
      } else {
        expect word_keys(marked) fails Mistake { .. }
      }
    }
  }
}

test "a word can't run from one pair of brackets into the next" {
  (first, second) = (each("(5)", `{5|6}`, `{5|[unclear]}`), each("(2)", `{-|2}`))
  expect read("{first}{each("", ".", ":", `{-|[sound: x]}`)}{second}") fails Mistake { .. }
  expect read("{first}{each(" ", ", ", "[sound: x]")}{second}").last() == read(second).last()
}

test "a split word is reported only if its line has no other mistake, and then just the first" {
  expect read("(un)able (go") fails Mistake { column: 10, problem: :unclosed, .. }
  expect read("a -(5) (un)able") fails Mistake { column: 3, problem: :sign_outside, .. }
}
