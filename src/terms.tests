// Whole merges with a glossary.
import ./results { output }

test "words, speakers and sounds that are written in three ways" {
  terms = "# Cockpit terms\n"
    + "15 = fifteen = one five\n"
    + "takeoff = take-off = take off\n"
    + "\n"
    + "CAPT: = Captain:\n"
    + "[sound: click] = [sound: switch click]\n"
  texts: List<Text> = [
    "[00:05] CAPT: Flaps 15, cleared for takeoff. [sound: click]",
    "[00:05] Captain: Flaps fifteen, cleared for take off. [sound: switch click]",
    "[00:05] Captain: Flaps one five, cleared for take-off. [sound: switch click]",
  ]

  expect output(texts, terms) == """
    [00:05] Captain: Flaps 15, cleared for take off. [sound: switch click]

    # Nothing needs another listen.

    """
}

test "writings in doubts and alternatives" {
  terms = "15 = fifteen = one five\n50 = fifty = five zero"
  texts: List<Text> = [
    "[00:10] FO: Flaps one (five ~80) set.\n[00:20] CAPT: Speed 50 knots.",
    "[00:10] FO: Flaps (15) set.\n[00:20] CAPT: Speed fifteen knots.",
    "[00:10] FO: Flaps \{fifteen|15} set.\n[00:20] CAPT: Speed \{five zero|one five} knots.",
  ]

  expect output(texts, terms) == """
    [00:10] FO: Flaps (15) set.
    [00:20] CAPT: Speed \{50|fifteen} knots.

    # Listen again to 2 passages.
    #
    # From [00:10] to [00:20]
    #   doubtful after "Flaps": 15 77%
    #
    # From [00:20] to the end
    #   tied after "Speed": 50 50% | fifteen 50%

    """
}

test "a heading that nobody wrote in digits is settled word by word" {
  terms = "240 = two four zero\n2 = two\n4 = four\n0 = zero"
  texts: List<Text> = [
    "[00:10] TWR: Heading two four zero now.\n"
      + "[00:20] FO: Heading 240 now.\n"
      + "[00:30] TWR: Squawk (two four zero) now.\n",
    "[00:10] TWR: Heading two four now.\n"
      + "[00:20] FO: Heading two four zero now.\n"
      + "[00:30] TWR: Squawk 2 4 0 now.\n",
    "[00:10] TWR: Heading four zero now.\n"
      + "[00:20] FO: Heading two five zero now.\n"
      + "[00:30] TWR: Squawk two four zero now.\n",
  ]

  expect output(texts, terms) == """
    [00:10] TWR: Heading two four zero now.
    [00:20] FO: Heading 240 now.
    [00:30] TWR: Squawk two four zero now.

    # Nothing needs another listen.

    """
}

test "the longest writing, up to the end of a sentence" {
  terms = "15 = one five\n150 = one five zero\nNo. 2 = number two"
  texts: List<Text> = [
    "[00:05] CAPT: Flaps one. (Five) miles, speed 150, pitch 15.\nFO: Start No. 2 engine.",
    "[00:05] CAPT: Flaps one. (Five) miles, speed one five zero, pitch one\n"
      + "five.\n"
      + "FO: Start number two engine.\n",
    "[00:05] CAPT: Flaps one. (Five) miles, speed (one five zero), pitch one five.\n"
      + "FO: Start (number two) engine.\n",
  ]

  expect output(texts, terms) == """
    [00:05] CAPT: Flaps one. (Five) miles, speed 150, pitch one five.
    FO: Start number two engine.

    # Listen again to 1 passage.
    #
    # From [00:05] to the end
    #   doubtful after "Flaps one.": Five 50%

    """
}

test "a call that's written in two ways gets one second vote" {
  terms = "V1 = vee one\nFO: = F/O:"
  texts: List<Text> = [
    "[00:10] FO: V1\nCAPT: Turn left heading two four zero.\n[00:15] TWR: Roger.",
    "[00:10] CAPT: Turn left heading\nF/O: vee one\nCAPT: two four zero.\n[00:15] TWR: Roger.",
    "[00:10] CAPT: Turn left heading two four zero.\nF/O: vee one\n[00:15] TWR: Roger.",
  ]

  expect output(texts, terms) == """
    [00:10] F/O: (vee one)
    CAPT: Turn left heading two four zero.
    [00:15] TWR: Roger.

    # Listen again to 1 passage.
    #
    # From [00:10] to [00:15]
    #   placed differently at first: vee one 100%

    """
}

test "a writing that isn't placed, and a spoken word that's also a speaker" {
  terms = "5000 = 5,000 = five thousand\nvee one = V1 = v1\nCAPT: = Captain:"
  texts: List<Text> = [
    "[00:10] Climb five thousand feet V1 and turn left now.\n[00:15] Thanks, captain.",
    "[00:10] Climb five thousand feet and turn left now. vee one\n[00:15] Thanks, capt.",
    "[00:10] Climb 5,000 feet and turn left now.\n[00:15] Thanks, (captain).",
  ]

  expect output(texts, terms) == """
    [00:10] Climb five thousand feet and turn left now.
    [00:15] Thanks, (captain.)

    # Listen again to 2 passages.
    #
    # From [00:10] to [00:15]
    #   not placed after "Climb five thousand feet": V1 67%
    #
    # From [00:15] to the end
    #   doubtful after "Thanks,": captain. 50% | capt. 33%

    """
}
