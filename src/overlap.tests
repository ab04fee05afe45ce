import ./panel { Source }

// Returns all that the command prints for these listeners' files.
fn output(texts: [Text]) -> Text {
  sources = List.filled_by(texts.size, at => Source { name: "{at}", text: texts[at] })
  :merged(text) = panel.combine(sources) else panic("a sample was refused")
  text
}

test "a call that everyone placed differently is kept, at the earliest place" {
  texts: List<Text> = [
    "[00:10] FO: Birds!\nCAPT: Turn left heading two four zero.\n[00:15] TWR: Roger.",
    "[00:10] CAPT: Turn left heading\nFO: Birds!\nCAPT: two four zero.\n[00:15] TWR: Roger.",
    "[00:10] CAPT: Turn left heading two four zero.\nFO: Birds!\n[00:15] TWR: Roger.",
  ]

  expect output(texts) == """
    [00:10] FO: (Birds!)
    CAPT: Turn left heading two four zero.
    [00:15] TWR: Roger.

    # Listen again to 1 passage.
    #
    # From [00:10] to [00:15]
    #   placed differently at first: Birds! 100%

    """
}

test "the second vote weighs each word of a call" {
  texts: List<Text> = [
    "[00:10] CAPT: Turn left heading two four zero and climb to five thousand feet.\n"
      + "FO: Check speed\n[00:20] TWR: Roger.",
    "[00:10] CAPT: Turn left heading\nFO: Check speed\n"
      + "CAPT: two four zero and climb to five thousand feet.\n[00:20] TWR: Roger.",
    "[00:10] CAPT: Turn left heading two four zero and climb\nFO: Check seat\n"
      + "CAPT: to five thousand feet.\n[00:20] TWR: Roger.",
    "[00:10] CAPT: Turn left heading\nFO: Check speed\n"
      + "CAPT: two four zero and climb to five thousand feet.\n[00:20] TWR: Roger.",
    "[00:10] CAPT: Turn left heading two four zero and climb to five thousand feet.\n"
      + "FO: Check speed\n[00:20] TWR: Roger.",
  ]

  expect output(texts) == """
    [00:10] CAPT: Turn left heading
    FO: (Check speed)
    CAPT: two four zero and climb to five thousand feet.
    [00:20] TWR: Roger.

    # Listen again to 1 passage.
    #
    # From [00:10] to [00:20]
    #   placed differently after "Turn left heading": Check 100%
    #   placed differently after "left heading (Check)": speed 80% | seat 20%

    """
}

test "a listener who didn't write the call votes against it" {
  texts: List<Text> = [
    "[00:10] CAPT: Turn left heading two four zero.\n[00:15] TWR: Roger.",
    "[00:10] CAPT: Turn left heading two four zero.\nFO: Birds!\n[00:15] TWR: Roger.",
    "[00:10] CAPT: Turn left heading\nFO: Birds!\nCAPT: two four zero.\n[00:15] TWR: Roger.",
  ]

  expect output(texts) == """
    [00:10] CAPT: Turn left heading
    FO: (Birds!)
    CAPT: two four zero.
    [00:15] TWR: Roger.

    # Listen again to 1 passage.
    #
    # From [00:10] to [00:15]
    #   placed differently after "Turn left heading": Birds! 67% | no word 33%

    """
}

test "a doubted call counts by its confidence" {
  texts: List<Text> = [
    "[00:10] CAPT: Turn left heading two four zero.\nFO: (Birds! ~80)\n[00:15] TWR: Roger.",
    "[00:10] FO: (Birds!)\nCAPT: Turn left heading two four zero.\n[00:15] TWR: Roger.",
    "[00:10] CAPT: Turn left heading\nFO: (Birds!)\nCAPT: two four zero.\n[00:15] TWR: Roger.",
  ]

  expect output(texts) == """
    [00:10] FO: (Birds!)
    CAPT: Turn left heading two four zero.
    [00:15] TWR: Roger.

    # Listen again to 1 passage.
    #
    # From [00:10] to [00:15]
    #   placed differently at first: Birds! 60%

    """
}

test "a tie in the second vote is shown as alternatives" {
  texts: List<Text> = [
    "[00:10] CAPT: Turn left heading two four zero.\nFO: Birds!\n[00:15] TWR: Roger.",
    "[00:10] CAPT: Turn left heading two four zero.\n[00:15] TWR: Roger.",
    "[00:10] FO: Birds!\nCAPT: Turn left heading two four zero.\n[00:15] TWR: Roger.",
    "[00:10] CAPT: Turn left heading two four zero.\n[00:15] TWR: Roger.",
  ]

  expect output(texts) == """
    [00:10] FO: \{Birds!|-}
    CAPT: Turn left heading two four zero.
    [00:15] TWR: Roger.

    # Listen again to 1 passage.
    #
    # From [00:10] to [00:15]
    #   tied at first: Birds! 50% | no word 50%

    """
}

test "a call that wins at its own place is left alone" {
  texts: List<Text> = [
    "[00:10] FO: Birds!\nCAPT: Turn left heading two four zero.\n[00:15] TWR: Roger.",
    "[00:10] CAPT: Turn left heading two four zero.\nFO: Birds!\n[00:15] TWR: Roger.",
    "[00:10] CAPT: Turn left heading two four zero.\nFO: Birds!\n[00:15] TWR: Roger.",
  ]

  expect output(texts) == """
    [00:10] CAPT: Turn left heading two four zero.
    FO: Birds!
    [00:15] TWR: Roger.

    # Nothing needs another listen.

    """
}

test "a call isn't gathered across a shared time" {
  texts: List<Text> = [
    "[00:10] CAPT: Turn left heading\nFO: Birds!\nCAPT: two four zero.\n[00:15] TWR: Roger.",
    "[00:10] CAPT: Turn left heading two four zero.\n[00:15] TWR: Roger.\nFO: Birds!",
    "[00:10] CAPT: Turn left heading two four zero.\n[00:15] TWR: Roger.",
  ]

  expect output(texts) == """
    [00:10] CAPT: Turn left heading two four zero.
    [00:15] TWR: Roger.

    # Nothing needs another listen.

    """
}

test "words aren't gathered across their speaker's kept words" {
  texts: List<Text> = [
    "[00:10] FO: Uh flaps set.\nCAPT: Turn left heading two four zero.\nFO: Gear up.\n"
      + "[00:15] TWR: Roger.",
    "[00:10] FO: flaps set.\nCAPT: Turn left heading two four zero.\nFO: Gear up. Uh\n"
      + "[00:15] TWR: Roger.",
    "[00:10] FO: flaps set.\nCAPT: Turn left heading two four zero.\nFO: Gear up.\n"
      + "[00:15] TWR: Roger.",
  ]

  expect output(texts) == """
    [00:10] FO: flaps set.
    CAPT: Turn left heading two four zero.
    FO: Gear up.
    [00:15] TWR: Roger.

    # Nothing needs another listen.

    """
}
