// Words that most listeners wrote in a passage, but that lost wherever they were put.
import ./results { output }

test "a word that everyone heard, but at different points, is listed" {
  texts: List<Text> = [
    "[00:10] Birds! Turn left heading two four zero.\n[00:15] Roger.",
    "[00:10] Turn left heading Birds! two four zero.\n[00:15] Roger.",
    "[00:10] Turn left heading two four zero. Birds!\n[00:15] Roger.",
  ]

  expect output(texts) == """
    [00:10] Turn left heading two four zero.
    [00:15] Roger.

    # Listen again to 1 passage.
    #
    # From [00:10] to [00:15]
    #   not placed at first: Birds! 100%

    """
}
