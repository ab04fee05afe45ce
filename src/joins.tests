import random
import ./notation
import ./report
import ./results { brief }
import ./samples { glossary_of }
import ./transcript { Reading, percent }

const terms = """
  15 = fifteen = one five
  150 = one five zero
  2 = two
  No. 2 = number two
  no way = never
  A: = Ann:
  """

// Returns the first listener's items, with a slash between them.
fn first_of(texts: [Str], text: Str = terms) -> Text {
  transcripts_of(texts.map(each => notation.read_draft(each)), glossary_of(text))[0]
    .filter(item => item is not :time(_))
    .map(item => item.guesses().map(guess => report.reading_text(guess.reading)).join("|"))
    .join("/")
}

test "words are joined just if their entry is also written in another way" {
  expect first_of(["one five", each("15", "Fifteen.", `{50|15}`)]) == "one five"
  expect first_of(["one five 15"]) == "one five/15"
  expect first_of(["one five", each("One, five.", "150", "15: a", "[sound: 15]")]) == "one/five"
}

test "words are only joined for another writing between the same shared times" {
  expect first_of(["one five [0:01] one five", "[0:01] 15"]) == "one/five/one five"
  expect first_of(["one five [0:01] one five", "[0:02] 15"]) == "one five/one five"
  expect first_of(["one five [0:01]", "[0:01] 15", "a"]) == "one five"
}

test "the longest writing is found first, from the left" {
  expect first_of(["one five zero one five", "15 150"]) == "one five zero/one five"
  expect first_of(["one five zero", "15"]) == "one/five/zero"
  expect first_of(["one five. zero", "15 150"]) == "one five./zero"
  expect first_of(["a b c", "x y"], "a b = x\nb c = y") == "a b/c"
  expect first_of(["a b c", "y"], "a b d = x\nb c = y") == "a/b c"
}

test "the words of a writing that isn't joined can match others, but weren't found" {
  expect brief(["number two", "2"], terms).starts_with(`{number|-} 2 /`)
  expect first_of(["take off", "takeoff power"], "takeoff = take off\ntakeoff power = TOGA")
    == "take/off"
}

test "a writing runs across round brackets, lines and the same speaker's name" {
  between = each(" ", "  - ", " ... ", "\n", "\n# More\n\n", "\nA: ", "\nAnn: ")
  (first, last) = (each("one", "(one)"), each("five", "(five ~80)"))
  expect first_of(["A: {first}{between}{last}", "15"]) == "one five"
}

test "a writing stops at a time, a sound, unclear speech, a curly bracket or another speaker" {
  between = each("[0:01]", "[sound: a]", "[unclear]", "([unclear])", "\nB:", "\n(A):")
  expect first_of(["A: one {between} five", "15"]).ends_with("/five")
  expect first_of([each(`one {five|nine}`, `{one|-} five`, `{one|a} {five|b}`), "15"])
    .contains("/five")
}

test "a writing stops at the end of a sentence, unless the glossary has that mark there" {
  stop = each(".", "?", "!", "...", ".\"", "?”")
  expect first_of(["one{stop} five", "15"]) == "one{stop}/five"
  expect first_of(["\"one, five{stop}", "15"]) == "\"one, five{stop}"
  expect first_of(["No. 2 no 2 no? 2", "number two"]) == "No. 2/no 2/no?/2"
  expect first_of(["No. Way", "never"]) == "No./Way"
  expect first_of(["No. 2", "II"], each("no 2 = No. 2 = II", "No. 2 = no 2 = II")) == "No. 2"
}

test "a sentence can end just outside a round bracket" {
  expect first_of(["set {each("(one).", "(one ~80)?\"", "(one.),")} five", "15"]).ends_with("/five")
  expect first_of([each("(one), five", "(one) . five", "(set). one five"), "15"])
    .ends_with("one five")
  expect first_of(["(No). 2 (no)! 2", "number two"]) == "No 2/no/2"
}

expect first_of(["[0:01] one\n[0:01] five", "[0:01] 15"]) == "one/five"

test "each alternative is read by itself, before they're lined up" {
  expect first_of([`{one five|15}`]) == "one five|15"
  expect first_of([`{one|five}`, "15"]) == "one|five"
  expect first_of([`{set one five|fifteen|-}`]) == "set|-|-/one five|fifteen|-"
}

test "a joined writing is as sure as its least sure word" {
  expect brief(["(one ~80) (five ~30) zero", "(150 ~10)"], terms)
    == "(one five zero) / doubtful at first: one five zero 20%"
}

test "a joined writing is one word in a tie, a quotation and a stretch" {
  expect brief(["number two 2 No. 2", "No. 2 2 never"], terms)
    .starts_with(`No. 2 2 {never|No. 2} /`)
  expect brief(["a b one five (c)", "a b one five (c)", "a b 15 (c)"], terms)
    == `a b one five (c) / doubtful after "a b one five": c 50%`
  expect brief(["15 b c d e f g h one five", "# none", "# none"], terms) == ""
  expect brief(["15 a b c d e f g h one five", "# none", "# none"], terms)
    == "stretch left out at first: 10 words"
}

// The rest of this file is a slow model of the rules, which works on drawn words and not on text.
// `is_stopped` is true if another listener's copy is final, and that counts for this one.
data DrawnWord { letter: Text, is_final: Bool, confidence: Int, is_stopped: Bool = false }

type DrawnToken =
  | word(DrawnWord)
  | either(List<DrawnWord>, List<DrawnWord>)
  | time(Int)
  | speaker(Text)
  | sound

// A word of a transcript. `meaning` is its entry, or else its letter.
data Heard { text: Text, confidence: Int, meaning: Text }

// Words that a writing may run across. `side` is which alternative they're in, if any.
data Run { stretch: Int, side: Int?, words: List<DrawnWord> }

data Term { entry: Int, words: List<DrawnWord> }

fn DrawnWord.text(self) -> Text {
  if @is_final { "{@letter}." } else { @letter }
}

fn spaced(words: [DrawnWord]) -> Text { words.map(word => word.text()).join(" ") }

fn letters(words: [DrawnWord]) -> Text { words.map(word => word.letter).join("") }

fn drawn_words(edit rng: random.Rng, most: Size, confidence: Int) -> List<DrawnWord> {
  List.filled_by(1 + rng.below(most), _ => {
    DrawnWord { letter: ["a", "b", "c"][rng.below(3)], is_final: rng.below(6) == 0, confidence }
  })
}

fn drawn_terms(edit rng: random.Rng) -> List<Term> {
  var found = List<Term>()
  for _ in 0..12 {
    words = drawn_words(edit rng, 3, 100)
    if found.any(term => letters(term.words) == letters(words)) { continue }
    found.push(Term { entry: rng.below(3), words })
  }

  found.filter(term => found.count(other => other.entry == term.entry) > 1)
}

fn drawn_tokens(edit rng: random.Rng) -> List<DrawnToken> {
  var tokens = List<DrawnToken>()
  for second in 0..3 {
    if rng.below(4) > 0 { tokens.push(:time(second)) }
    for _ in 0..rng.below(10) {
      tokens.push(match rng.below(16) {
        0 => :either(drawn_words(edit rng, 3, 50), drawn_words(edit rng, 3, 50))
        1 | 2 => :speaker(["A", "Ann", "B"][rng.below(3)])
        3 => :sound
        else => :word(drawn_words(edit rng, 1, [100, 100, 70, 40][rng.below(4)])[0])
      })
    }
  }

  tokens
}

// Returns the same words, with other full stops and without some of the other marks.
fn retyped(edit rng: random.Rng, tokens: [DrawnToken]) -> List<DrawnToken> {
  tokens.filter_map(token => match token {
    :word(word) => DrawnToken.word(with_drawn_stops(edit rng, [word])[0])
    :either(left, right) =>
      DrawnToken.either(with_drawn_stops(edit rng, left), with_drawn_stops(edit rng, right))
    else => if rng.below(3) > 0 { token } else { none }
  })
}

fn with_drawn_stops(edit rng: random.Rng, words: [DrawnWord]) -> List<DrawnWord> {
  words.map(word => DrawnWord { ..word, is_final: rng.below(8) == 0 })
}

fn DrawnToken.text(self) -> Text {
  match self {
    :word(word) if word.confidence < 100 => "({word.text()} ~{word.confidence})"
    :word(word) => word.text()
    :either(left, right) => "\{{spaced(left)}|{spaced(right)}}"
    :time(second) => "[0:0{second}]"
    :speaker(name) => "\n{name}:"
    :sound => "[sound: a]"
  }
}

fn runs_in(tokens: [DrawnToken], everyone: [List<DrawnToken>]) -> List<Run> {
  var runs = List<Run>(), stretch = -1, name = "", last_name: Text? = none
  for token in tokens {
    match token {
      :word(word) => {
        if last_name != name { runs.push(Run { stretch, side: none, words: [] }) }
        runs[runs.size - 1].words.push(word)
      }
      :either(left, right) => {
        runs.push(Run { stretch, side: 0, words: left })
        runs.push(Run { stretch, side: 1, words: right })
      }
      :time(second) => if everyone.all(others => others.has(token)) { stretch = second }
      :speaker(given) => name = if given == "Ann" { "A" } else { given }
      :sound => {}
    }

    if token is not :speaker(_) {
      last_name = if token is :word(_) { name } else { none }
    }
  }

  runs
}

fn typed(runs: [Run]) -> Text {
  runs.map(run => "{if run.side == 1 { "|" } else { "" }}{letters(run.words)}").join("")
}

// Where everyone typed the same words, cuts these runs where anyone's end, and notes their marks.
fn with_others_stops(own: [Run], everyone: [List<Run>]) -> List<Run> {
  own.chunks_by(run => run.stretch).flat_map(runs => {
    rows = everyone.map(others => others.filter(run => run.stretch == runs[0].stretch))
    if rows.any(row => typed(row) != typed(runs)) { return copy runs }
    var cut = List<Run>(), done = 0
    for run in runs {
      for word in run.words {
        if rows.any(row => begins_run(row, done)) { cut.push(Run { ..run, words: [] }) }
        is_stopped = rows.any(row => row.flat_map(each => each.words)[done].is_final)
        cut[cut.size - 1].words.push(DrawnWord { ..word, is_stopped })
        done += 1
      }
    }

    cut
  })
}

fn begins_run(runs: [Run], word: Int) -> Bool {
  first = runs.first() else return false
  word == 0 or begins_run(runs[1..], word - first.words.size)
}

// Divides the words into writings, and single words that are in none.
fn pieces_of(words: [DrawnWord], all: [Term]) -> List<(Term?, List<DrawnWord>)> {
  if words.is_empty() { return [] }
  longest: Term? = all.filter(term => fits(term, words)).max_by(term => term.words.size)
  size = longest?.words.size else 1
  [(longest, copy words[..size])] + pieces_of(words[size..], all)
}

fn fits(term: Term, words: [DrawnWord]) -> Bool {
  if not letters(words).starts_with(letters(term.words)) { return false }
  for at in 0..term.words.size - 1 {
    if (words[at].is_final or words[at].is_stopped) and not term.words[at].is_final { return false }
  }

  true
}

fn modeled(run: Run, all_runs: [Run], all: [Term]) -> List<Heard> {
  found = all_runs
    .filter(other => other.stretch == run.stretch)
    .flat_map(other => pieces_of(other.words, all).filter_map(piece => piece.0))
  pieces_of(run.words, all).flat_map(((longest, words)) => {
    is_joined =
      longest is some(term) and found.any(each => each.entry == term.entry and each != term)
    groups: List<List<DrawnWord>> = if is_joined { [words] } else { words.map(word => [word]) }
    groups.map(group => Heard {
      text: spaced(group),
      confidence: group.map(word => word.confidence).min() else panic("it has a word"),
      meaning: all
          .first_where(term => letters(term.words) == letters(group))
          .map(term => "{term.entry}")
        else letters(group),
    })
  })
}

test "drawn panels and glossaries are joined as the model says" (seed: u32, is_retyped: Bool) {
  var rng = random.new(seed), keys = Set<(Text, Reading)>()
  all = drawn_terms(edit rng)
  entries = all.group_by(term => term.entry).values()
  lines = entries.map(entry => entry.map(term => spaced(term.words)).join(" = "))
  script = drawn_tokens(edit rng)
  everyone = List.filled_by(1 + rng.below(3), _ => {
    if is_retyped { retyped(edit rng, script) } else { drawn_tokens(edit rng) }
  })

  written = everyone.map(tokens => notation.read_draft(tokens.map(token => token.text()).join(" ")))
  transcripts = transcripts_of(written, glossary_of("A: = Ann:\n{lines.join("\n")}"))
  own_runs = everyone.map(tokens => runs_in(tokens, everyone))
  runs = own_runs.map(own => with_others_stops(own, own_runs))
  for listener, items in transcripts {
    for side in 0..2 {
      expected = runs[listener]
        .filter(run => (run.side else side) == side)
        .flat_map(run => modeled(run, runs.flat_map(each => each), all))
      guesses = items
        .filter_map(item => item.guesses().get(side) else item.guesses().first())
        .filter(guess => guess.key is :word(_))
      expect guesses.map(guess => (report.reading_text(guess.reading), guess.weight / percent))
        == expected.map(heard => (heard.text, heard.confidence))
      for at, guess in guesses { keys.add((expected[at].meaning, guess.key)) }
    }
  }

  for (meaning, key) in keys {
    expect keys.all(((other, other_key)) => (meaning == other) == (key == other_key))
  }
}
