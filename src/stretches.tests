// Long runs of words that too few listeners wrote, as when the others' files stop early.
import ./results { output }

const flaps = "[00:05] CAPT: Flaps fifteen.\n"

const fire =
  "[00:12] FO: Engine fire, left side!\n[00:14] CAPT: I have control, run the checklist.\n"

test "what unfinished files erase is listed" {
  expect output([flaps + fire, flaps, flaps]) == """
    [00:05] CAPT: Flaps fifteen.

    # Listen again to 1 passage.
    #
    # From [00:05] to the end
    #   stretch left out after "Flaps fifteen.": 10 words

    """
}
