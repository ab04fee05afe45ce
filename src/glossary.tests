import ./glossary_lines { GlossaryProblem }
import ./mistakes { Mistake }

fn mistake_in(text: Str) -> Mistake<GlossaryProblem>? {
  _ = read(text) catch mistake { return mistake }
  none
}

fn at(line: Int, column: Int, problem: GlossaryProblem) -> Mistake<GlossaryProblem>? {
  Mistake { line, column, problem }
}

test "entries of words, speakers and sounds, with comments and blank lines" {
  lines = [
    "\u{feff}# Terms",
    "15 = fifteen=one  five",
    " \u{a0}",
    "CAPT: = Captain:",
    "captain = skipper",
    "[sound: captain] = [Sound: a = b (loud)]",
    "10:30 = half past ten",
  ]

  expect mistake_in(lines.join(each("\n", "\r\n", "\r", "\u{2028}"))) is none
}

expect mistake_in(each("", "\n", "# Nothing yet")) is none

test "a line needs two writings, and none may be empty" {
  expect mistake_in("a = b\n\n  one five") == at(3, 3, :one_writing)
  expect mistake_in("[sound: a = b]") == at(1, 1, :one_writing)
  expect mistake_in(each("= a = b", "=")) == at(1, 1, :empty_writing)
  expect mistake_in(each("é = ", "a = = b", "a = ...", "a = - = b")) == at(1, 5, :empty_writing)
}

test "a line can't mix words, speakers and sounds" {
  kinds = ["a", "b:", "[sound: c]"]
  (first, second) = (kinds[each(0..3)], kinds[each(0..3)])
  expected = if first == second { none } else { at(1, first.size + 4, :mixed_entry) }
  expect mistake_in("{first} = {second}") == expected
}

test "a writing can't mix words, speakers and sounds" {
  writing =
    each("A: go", "go [sound: a]", "[sound: a] go", "[sound: a] [sound: b]", "[sound: a] A:")
  expect mistake_in("x = {writing}")?.problem == :mixed_writing
}

test "a writing has no time, doubt, alternatives or unclear speech" {
  mark = each("[0:05]", "(b)", "(b ~80)", `{b|c}`, "[unclear]", "(B):", "[unclear]:")
  expect mistake_in("a = {mark}") == at(1, 5, :not_plain)
  expect mistake_in("a = one {mark}") == at(1, 9, :not_plain)
}

test "what a transcript would refuse is refused" {
  expect mistake_in(each("a = b # c", "a = b ~5", "a = b | c", "a = b )"))
    == at(1, 7, :in_notation(:stray_mark))
  expect mistake_in("#2 = number two") == at(1, 1, :in_notation(:stray_mark))
  expect mistake_in("FO: = First Officer:") == at(1, 20, :in_notation(:misplaced_speaker))
  expect mistake_in("[sound: a]: = B:") == at(1, 11, :in_notation(:misplaced_speaker))
  expect mistake_in("a = [mumble]") == at(1, 5, :in_notation(:unknown_mark))
  expect mistake_in("a = [sound: b = c") == at(1, 5, :in_notation(:unclosed))
  expect mistake_in("a = b\u{7}") == at(1, 6, :in_notation(:control_character))
}

test "a writing can be repeated on its own line, but not on a later one" {
  expect mistake_in("15 = fifteen\n# Fifty\n50 = Fifteen,") == at(3, 6, :repeated_writing)
  expect mistake_in(each("No. 2 = a\nno 2 = b", "A: = B:\nb: = C:", "a = b\na = b"))
    == at(2, 1, :repeated_writing)
  expect mistake_in("[sound: a b] = [sound: c]\n[sound: A, b] = [sound: d]")
    == at(2, 1, :repeated_writing)
  expect mistake_in("vee one = V1 = v1\n15 = 15\n150 = one five zero\none five = 1 5") is none
}

test "any text is read or refused" (text: Text, other: Text) {
  if mistake_in("{text}={other}") is some(mistake) {
    expect mistake.line >= 1 and mistake.column >= 1
  }
}
