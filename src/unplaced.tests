// Words that most listeners wrote in a passage, but that lost wherever they were put.
import random
import ./results { output }

test "a word that everyone heard, but at different points, is listed" {
  texts: List<Text> = [
    "[00:10] Birds! Turn left heading two four zero.\n[00:15] Roger.",
    "[00:10] Turn left heading Birds! two four zero.\n[00:15] Roger.",
    "[00:10] Turn left heading two four zero. Birds!\n[00:15] Roger.",
  ]

  expect output(texts) == """
    [00:10] Turn left heading two four zero.
    [00:15] Roger.

    # Listen again to 1 passage.
    #
    # From [00:10] to [00:15]
    #   not placed at first: Birds! 100%

    """
}

// Listeners miss, misplace, repeat, doubt and misname words. Each passage has its own, so that
// one from another passage can't stand in for a lost one.
test "a word that most listeners wrote in a passage is in the transcript or on the list" (
  seed: u32,
) {
  var rng = random.new(seed), writers = Map<Text, Set<Int>>()
  var texts = List.filled(1 + rng.below(6), Text())
  names = if seed % 2 == 0 { ["", "", ""] } else { ["\nA:", "\nB:", "\n\{A|B}:"] }
  marks = names[..] + ["[unclear]", "[sound: click]", `{uh|um}`]
  for listener, edit text in texts {
    for passage in 0..3 {
      var words = List.filled_by(9, at => "w{passage}{at}")
      for _ in 0..rng.below(3) { words.remove(rng.below(words.size)) }
      for _ in 0..rng.below(4) {
        words.insert(rng.below(words.size + 1), "x{passage}{rng.below(2)}")
      }

      text.add(" [0:0{passage}]")
      for word in words {
        writers.get_or_insert(word, Set()).add(listener)
        text.add(if rng.below(8) == 0 { " ({word} ~{1 + rng.below(99)})" } else { " {word}" })
        if rng.below(8) == 0 { text.add(" {marks[rng.below(marks.size)]}") }
      }
    }
  }

  printed = output(texts)
  for word, listeners in writers {
    if 2 * listeners.size > texts.size { expect printed.contains(word) }
  }
}
