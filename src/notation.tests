fn said(speaker: Str, word: Str) -> Item { :speech([Guess(:word(speaker))], [Guess(:word(word))]) }

fn readings(text: Str) -> List<Reading> {
  read(text).flat_map(item => item.guesses().map(guess => guess.reading))
}

test "times, speakers, words, sounds and unclear speech" {
  expect read("# Ann's copy\r\n[00:05] CAPT: flaps\n\n  set. [Sound:  loud   click]\nFO:[unclear]")
    == [
      :time(5000),
      said("CAPT", "flaps"),
      said("CAPT", "set."),
      :sound([Guess(:sound("loud click"))]),
      :speech([Guess(:word("FO"))], [Guess(:unclear)]),
    ]
}

test "the speaker is unclear until someone is named" {
  expect read("hello") == [:speech([Guess(:unclear)], [Guess(:word("hello"))])]
  expect read("CAPT:\n[unclear]: hello") == read("hello")
}

test "a speaker may follow a time or a sound" {
  expect read("A: one [0:01] B: two") == [said("A", "one"), :time(1000), said("B", "two")]
  expect read("[sound: click] A: one")[1] == said("A", "one")
}

test "the forms of a time" {
  expect read("[1:05] [01:05.25] [ 61:05 ] [1:01:05.007]")
    == [:time(65_000), :time(65_250), :time(3_665_000), :time(3_665_007)]
  expect read("[0:01] [00:01.0]") == [:time(1000)]
  bad = each("5", "1:5", "1:60", "1:05.", "1:05.1234", "1:1:05", "1:00:00:00", "1:+5", "1:05 x")
  expect read("[{bad}]") fails Mistake { problem: :bad_time, .. }
}

expect read("[9223372036854775807:00]") fails Mistake { problem: :bad_time, .. }
expect readings("A: at 10:30:15, - ... 95%") == [:word("at"), :word("10:30:15,"), :word("95%")]
expect read("1: go") == [said("1", "go")]

test "a mistake is reported with its place" {
  expect read("[0:02]\né [0:01]") fails Mistake { line: 2, column: 3, problem: :time_goes_back }
  expect read("First Officer: go") fails Mistake { column: 14, problem: :misplaced_speaker, .. }
  expect read(each("A: B: go", "[sound: x]: go")) fails Mistake { problem: :misplaced_speaker, .. }
  expect read("go [unclear") fails Mistake { column: 4, problem: :unclosed, .. }
  expect read(each("[mumble]", "[sound:]", "[]")) fails Mistake { problem: :unknown_mark, .. }
  expect read(each("go]", "#2 engine", "go # now", ": go")) fails Mistake {
    problem: :stray_mark,
    ..,
  }

  expect read(each("a\u{1b}b", "[sound: \u{7}]")) fails Mistake { problem: :control_character, .. }
}

test "any text is read or refused" (text: Text) {
  _ = read(text) catch mistake { expect mistake.line >= 1 and mistake.column >= 1 }
}
