// Listeners who disagree about who spoke.
import ./results { output }

test "a word isn't doubled when two listeners each give a turn to the other pilot" {
  texts: List<Text> = [
    "[00:21] FO: Trim five point two units.\n[00:37] FO: Cleared for takeoff, runway two seven.",
    "[00:22] FO: Trim five point two units.\n[00:38] CAPT: Cleared for takeoff, runway two seven.",
    "[00:20] CAPT: Trim five point two units.\n[00:39] FO: Cleared for takeoff, runway two seven.",
  ]

  expect output(texts) == """
    [00:21] FO: Trim five point two units.
    [00:38] FO: Cleared for takeoff, runway two seven.

    # Nothing needs another listen.

    """
}

test "a readback that everyone wrote stays whole, whoever they gave it to" {
  texts: List<Text> = [
    "[00:12] CAPT: Flight controls checked, flaps fifteen, green light.\n[00:15] FO: Fifteen, green light.",
    "[00:11] CAPT: Flight controls checked, flaps fifteen, green light.\n[00:16] CAPT: Fifteen, green light.",
    "[00:13] FO: Flight controls checked, flaps fifteen, green light.\n[00:17] CAPT: Fifteen, green light.",
  ]

  expect output(texts) == """
    [00:12] CAPT: Flight controls checked, flaps fifteen, green light.
    [00:16] CAPT: Fifteen, green light.

    # Nothing needs another listen.

    """
}

test "wrong names add no word in files with no times" {
  texts: List<Text> = [
    "FO: Is that the trim warning?\nTWR: Say again.\nFO: No, it is not the trim.",
    "CAPT: Is that the trim warning?\nTWR: Say again.\nFO: No, it is not the trim.",
    "FO: Is that the trim warning?\nTWR: Say again.\nCAPT: No, it is not the trim.",
  ]

  expect output(texts) == """
    FO: Is that the trim warning?
    TWR: Say again.
    FO: No, it is not the trim.

    # Nothing needs another listen.

    """
}

test "nor do they when five listeners get several wrong" {
  texts: List<Text> = [
    "[01:05] FO: Gear up.\n[01:25] FO: Left two four zero, up to five thousand.",
    "[01:06] CAPT: Gear up.\n[01:26] FO: Left two four zero, up to five thousand.",
    "[01:07] FO: Gear up.\n[01:27] CAPT: Left two four zero, up to five thousand.",
    "[01:08] CAPT: Gear up.\n[01:28] FO: Left two four zero, up to five thousand.",
    "[01:09] FO: Gear up.\n[01:29] FO: Left two four zero, up to five thousand.",
  ]

  expect output(texts) == """
    [01:07] FO: Gear up.
    [01:27] FO: Left two four zero, up to five thousand.

    # Nothing needs another listen.

    """
}

test "a word that's misheard, missed or doubted beside a wrong name gets its usual vote" {
  texts: List<Text> = [
    "[00:21] FO: Trim nine point two units.\n[00:37] FO: Cleared for takeoff, runway two seven.",
    "[00:22] FO: Trim five point two units.\n[00:38] CAPT: Cleared takeoff, runway two seven.",
    "[00:20] CAPT: Trim five point two units.\n[00:39] FO: Cleared for takeoff, (runway) two seven.",
  ]

  expect output(texts) == """
    [00:21] FO: Trim five point two units.
    [00:38] FO: Cleared for takeoff, runway two seven.

    # Nothing needs another listen.

    """
}

test "a real call is still kept beside wrong names" {
  texts: List<Text> = [
    "[00:21] FO: Trim five point two units.\n[00:37] FO: Cleared for takeoff, runway two seven.\n"
      + "[00:50] FO: Birds!\nCAPT: Turn left heading two four zero.",
    "[00:22] FO: Trim five point two units.\n[00:38] CAPT: Cleared for takeoff, runway two seven.\n"
      + "[00:50] CAPT: Turn left heading\nFO: Birds!\nCAPT: two four zero.",
    "[00:20] CAPT: Trim five point two units.\n[00:39] FO: Cleared for takeoff, runway two seven.\n"
      + "[00:50] CAPT: Turn left heading two four zero.\nFO: Birds!",
  ]

  expect output(texts) == """
    [00:21] FO: Trim five point two units.
    [00:38] FO: Cleared for takeoff, runway two seven.
    [00:50] FO: (Birds!)
    CAPT: Turn left heading two four zero.

    # Listen again to 1 passage.
    #
    # From [00:50] to the end
    #   placed differently at first: Birds! 100%

    """
}
