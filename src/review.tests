import ./results { output }
import ./samples { items_of }

fn listed(texts: [Str]) -> Text {
  transcripts = texts.map(text => items_of(text))
  merged = merge.merge(transcripts)
  list_text(merged.entries, omissions.find(transcripts, merged))
}

fn points(texts: [Str]) -> List<Text> {
  listed(texts).lines().filter_map(line => line.strip_prefix("#   ").map(point => "{point}"))
}

expect listed(["A: a b", "A: a b", "B: x b c"]) == "# Nothing needs another listen.\n"

test "a passage runs between the nearest time marks" {
  expect listed(["(a) [0:01] b [0:02] c (d) [0:03] (e)"]) == """
    # Listen again to 3 passages.
    #
    # From the start to [00:01]
    #   doubtful at first: a 50%
    #
    # From [00:02] to [00:03]
    #   doubtful after "c": d 50%
    #
    # From [00:03] to the end
    #   doubtful at first: e 50%

    """
}

test "each kind of concern, with every reading's share of the panel" {
  expect points(["a b c d e", "a b c d f"]) == [`tied after "b c d": e 50% | f 50%`]
  expect points(["a", "(b)", "[unclear]"]) == ["doubtful at first: a 33% | [unclear] 33% | b 17%"]
  expect points(["a (b)", "a"]) == [`left out after "a": no word 50% | b 25%`]
  expect points(["[unclear]", "[unclear]"]) == ["unclear at first: [unclear] 100%"]
  expect points(["a [sound: pop]", "a"]) == [`sound doubtful after "a": [sound: pop] 50%`]
}

test "a speaker is listed once for each turn in each passage" {
  expect points(["A: a b [0:01] c", "B: a b [0:01] c"])
    == ["speaker tied at first: A 50% | B 50%", "speaker tied at first: A 50% | B 50%"]
  expect points(["A: a\n[unclear]: b"]) == [`speaker unclear after "a": [unclear] 100%`]
}

test "words that only one listener made out are listed, as is speech that nobody did" {
  texts: List<Text> = [
    "[00:10] TWR: Squawk four two now.\n[00:20] FO: [unclear]\n",
    "[00:10] TWR: Squawk [unclear] now.\n[00:20] FO: [unclear]\n",
    "[00:10] TWR: Squawk [unclear] now.\n[00:20] FO: [unclear]\n",
  ]

  expect output(texts) == """
    [00:10] TWR: Squawk (four two) now.
    [00:20] FO: [unclear]

    # Listen again to 2 passages.
    #
    # From [00:10] to [00:20]
    #   doubtful after "Squawk": [unclear] 67% | four 33%
    #   doubtful after "Squawk (four)": [unclear] 67% | two 33%
    #
    # From [00:20] to the end
    #   unclear at first: [unclear] 100%

    """
}

test "stated and unstated confidences add up to each reading's percentage" {
  texts: List<Text> = [
    "CAPT: Flaps \{fifteen ~70|fifty} (please)\n",
    "CAPT: Flaps \{fifteen|fifty ~50|five ~20}\n",
  ]

  expect output(texts) == """
    CAPT: Flaps (fifteen)

    # Listen again to 1 passage.
    #
    # From the start to the end
    #   doubtful after "Flaps": fifteen 50% | fifty 40% | five 10%
    #   left out after "Flaps (fifteen)": no word 50% | please 25%

    """
}

test "a speaker that everyone doubted is listed, as is a tie over a number's sign" {
  texts: List<Text> = ["(FO): Trim -5 units\n", "(FO ~90): Trim 5 units\n"]

  expect output(texts) == """
    (FO): Trim \{-5|5} units

    # Listen again to 1 passage.
    #
    # From the start to the end
    #   speaker doubtful at first: FO 70%
    #   tied after "Trim": -5 50% | 5 50%

    """
}
