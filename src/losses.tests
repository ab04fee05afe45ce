import ./report
import ./samples { items_of }

// Returns the first guess of each word that's left out.
fn lost(texts: [Str]) -> Text {
  transcripts = texts.map(text => items_of(text))
  merge.merge(transcripts).losses
    .map(loss => report.reading_text(loss.cell.item(transcripts).guesses()[0].reading))
    .join(" ")
}

test "a word is left out whatever it lost to" {
  expect lost(["a x b c", "a b y", "a b c"]) == "x y"
  expect lost(["a (x) b", "a [unclear] b", "a [unclear] b", "a b"]) == "x"
}

test "ties, sounds and unclear speech aren't left-out words" {
  expect lost(["a x b y", "a b z"]) == ""
  expect lost(["a [unclear] b [sound: x]", "a b [sound: y]", "a b [sound: y]"]) == ""
}

test "alternatives are left out if all of their words lost" {
  expect lost([`a {x|b} {y|z} d {w|-}`, "a b c d", "a b c d"]) == "y w"
}

test "a word that a second vote keeps isn't left out, and one that loses again is" {
  expect lost(["B: y\nA: a b c d", "A: a b\nB: x\nA: c d", "A: a b c d\nB: x"]) == "y"
}
