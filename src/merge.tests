import ./report
import ./samples { items_of }

// Returns the merged transcript, with " / " between its lines.
fn transcript_of(texts: [Str]) -> Text {
  report.transcript_text(merge(texts.map(text => items_of(text))).entries).lines().join(" / ")
}

test "the majority's words are kept" {
  expect transcript_of(["flaps fifteen", "uh flaps fifty set", "flaps fifteen set"])
    == "flaps fifteen set"
}

test "a tie is shown as alternatives" {
  expect transcript_of(["the flaps fifty", "flaps fifteen"]) == `{the|-} flaps {fifteen|fifty}`
}

test "words that everyone doubted stay doubtful" {
  expect transcript_of(["go (up now ~95)", "go (up ~95) (now ~95)", `go {up|on} (now)`])
    == "go (up now)"
}

test "one mark of unclear speech stands for any number of words" {
  expect transcript_of(["set one two three now", "set [unclear] now", "set [unclear] now"])
    == "set (one two three) now"
  expect transcript_of(["a b c", "a b c", "[unclear] [sound: bang]"]) == "a b c ([sound: bang])"
  expect transcript_of(["a b c", "[sound: bang] [unclear]", "[sound: bang] [unclear]"])
    == "[sound: bang] (a b c)"
  expect transcript_of(["[unclear] [unclear] go", "[unclear] go"]) == "[unclear] go"
}

test "unclear speech doesn't reach past other words or a time" {
  expect transcript_of(["a go b", "[unclear] go", "[unclear] go"]) == "(a) go"
  expect transcript_of(["a [0:01] b", "[unclear] [0:01]", "[unclear] [0:01]"]) == "(a) / [00:01]"
}

test "a sound is never voted out, but is doubtful without a majority" {
  expect transcript_of(["a [sound: click]", "a", "a"]) == "a ([sound: click])"
  expect transcript_of(["a [sound: click]", "a [sound: Click]", "a"]) == "a [sound: Click]"
  expect transcript_of(["[sound: bang]", "[sound: thump]"]) == `{[sound: bang]|[sound: thump]}`
  expect transcript_of([`{[sound: bang] ~10|-}`]) == "([sound: bang])"
}

test "speakers are voted on" {
  expect transcript_of(["A: go\nB: yes", "A: go yes", "a: go\nB: yes"]) == "A: go / B: yes"
  expect transcript_of(["A: go", "B: go"]) == `{A|B}: go`
  expect transcript_of(["(A): go", "(A ~90): go"]) == "(A): go"
  expect transcript_of(["go\nA: yes", "go yes", "go yes"]) == "[unclear]: go / (A): yes"
}

test "a missed word doesn't split a turn, and a dropped turn leaves no trace" {
  expect transcript_of(["A: a b c", "B: a c"]) == `{A|B}: a {b|-} c`
  expect transcript_of(["A: a\nB: uh\nA: c", "A: a c", "A: a c"]) == "A: a c"
}

test "a speaker's vote doesn't reach across a shared time" {
  expect transcript_of(["A: a [0:01] b", "[0:01] B: b"]) == `A: {a|-} / [00:01] {A|B}: b`
}

test "a time is kept where at least half of the panel marked one" {
  expect transcript_of(["a [0:11] b", "a [0:12] b", "a [0:19] b"]) == "a / [00:12] b"
  expect transcript_of(["a [0:12] b", "a [0:11] b", "a b"]) == "a / [00:11] b"
  expect transcript_of(["a [0:12] b", "a b"]) == "a / [00:12] b"
  expect transcript_of(["a [0:12] b", "a b", "a b"]) == "a b"
}

expect transcript_of(["a b c [0:20] d e f g h i", "a b c d e f [0:10] g h i"])
  == "a b c / [00:20] d e f g h i"

expect transcript_of(["[0:01] [sound: chime] A: go"]) == "[00:01] [sound: chime] / A: go"

test "a plain word elsewhere doesn't lift a doubt" {
  expect transcript_of(["(fifteen ~99) [0:01] fifteen", "(fifteen ~99) [0:01] fifteen"])
    == "(fifteen) / [00:01] fifteen"
}

test "a number and its negative aren't one word after an ellipsis" {
  expect transcript_of(["...-5 degrees", "5 degrees"]) == `{...-5|5} degrees`
  expect transcript_of(["…240 knots", "240 knots"]) == "240 knots"
}
