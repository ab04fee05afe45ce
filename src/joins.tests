import ./notation
import ./report
import ./results { brief }

const terms = """
  15 = fifteen = one five
  150 = one five zero
  2 = two
  No. 2 = number two
  no way = never
  A: = Ann:
  """

// Returns the first listener's items, with a slash between them.
fn first_of(texts: [Str], text: Str = terms) -> Text {
  transcripts_of(texts.map(each => notation.read_draft(each)), glossary.read(text))[0]
    .filter(item => item is not :time(_))
    .map(item => item.guesses().map(guess => report.reading_text(guess.reading)).join("|"))
    .join("/")
}

test "words are joined just if their entry is also written in another way" {
  expect first_of(["one five", each("15", "Fifteen.", `{50|15}`)]) == "one five"
  expect first_of(["one five 15"]) == "one five/15"
  expect first_of(["one five", each("One, five.", "150", "15: a", "[sound: 15]")]) == "one/five"
}

test "that has to be between the same shared times" {
  expect first_of(["one five [0:01] one five", "[0:01] 15"]) == "one/five/one five"
  expect first_of(["one five [0:01] one five", "[0:02] 15"]) == "one five/one five"
  expect first_of(["one five [0:01]", "[0:01] 15", "a"]) == "one five"
}

test "the longest writing is found first, from the left" {
  expect first_of(["one five zero one five", "15 150"]) == "one five zero/one five"
  expect first_of(["one five zero", "15"]) == "one/five/zero"
  expect first_of(["one five. zero", "15 150"]) == "one five./zero"
  expect first_of(["a b c", "x y"], "a b = x\nb c = y") == "a b/c"
  expect first_of(["a b c", "y"], "a b d = x\nb c = y") == "a/b c"
}

test "the words of a writing that isn't joined can match others, but weren't found" {
  expect brief(["number two", "2"], terms).starts_with(`{number|-} 2 /`)
  expect first_of(["take off", "takeoff power"], "takeoff = take off\ntakeoff power = TOGA")
    == "take/off"
}

test "a writing runs across round brackets, lines and the same speaker's name" {
  between = each(" ", "  - ", " ... ", "\n", "\n# More\n\n", "\nA: ", "\nAnn: ")
  (first, last) = (each("one", "(one)"), each("five", "(five ~80)"))
  expect first_of(["A: {first}{between}{last}", "15"]) == "one five"
}

test "but not across other marks, or a change of speaker" {
  between = each("[0:01]", "[sound: a]", "[unclear]", "([unclear])", "\nB:", "\n(A):")
  expect first_of(["A: one {between} five", "15"]).ends_with("/five")
  expect first_of([each(`one {five|nine}`, `{one|-} five`, `{one|a} {five|b}`), "15"])
    .contains("/five")
}

test "nor past the end of a sentence, unless the glossary has that mark there" {
  stop = each(".", "?", "!", "...", ".\"", "?”")
  expect first_of(["one{stop} five", "15"]) == "one{stop}/five"
  expect first_of(["\"one, five{stop}", "15"]) == "\"one, five{stop}"
  expect first_of(["No. 2 no 2 no? 2", "number two"]) == "No. 2/no 2/no?/2"
  expect first_of(["No. Way", "never"]) == "No./Way"
  expect first_of(["No. 2", "II"], each("no 2 = No. 2 = II", "No. 2 = no 2 = II")) == "No. 2"
}

test "a sentence can end just outside a round bracket" {
  expect first_of(["set {each("(one).", "(one ~80)?\"", "(one.),")} five", "15"]).ends_with("/five")
  expect first_of([each("(one), five", "(one) . five", "(set). one five"), "15"])
    .ends_with("one five")
  expect first_of(["(No). 2 (no)! 2", "number two"]) == "No 2/no/2"
}

expect first_of(["[0:01] one\n[0:01] five", "[0:01] 15"]) == "one/five"

test "each alternative is read by itself, before they're lined up" {
  expect first_of([`{one five|15}`]) == "one five|15"
  expect first_of([`{one|five}`, "15"]) == "one|five"
  expect first_of([`{set one five|fifteen|-}`]) == "set|-|-/one five|fifteen|-"
}

test "a joined writing is as sure as its least sure word" {
  expect brief(["(one ~80) (five ~30) zero", "(150 ~10)"], terms)
    == "(one five zero) / doubtful at first: one five zero 20%"
}

test "a joined writing is one word in a tie, a quotation and a stretch" {
  expect brief(["number two 2 No. 2", "No. 2 2 never"], terms)
    .starts_with(`No. 2 2 {never|No. 2} /`)
  expect brief(["a b one five (c)", "a b one five (c)", "a b 15 (c)"], terms)
    == `a b one five (c) / doubtful after "a b one five": c 50%`
  expect brief(["15 b c d e f g h one five", "# none", "# none"], terms) == ""
  expect brief(["15 a b c d e f g h one five", "# none", "# none"], terms)
    == "stretch left out at first: 10 words"
}
