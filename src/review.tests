import ./samples { items_of }

fn listed(texts: [Str]) -> Text {
  transcripts = texts.map(text => items_of(text))
  merged = merge.merge(transcripts)
  list_text(merged.entries, omissions.find(transcripts, merged))
}

fn points(texts: [Str]) -> List<Text> {
  listed(texts).lines().filter_map(line => line.strip_prefix("#   ").map(point => "{point}"))
}

expect listed(["A: a b", "A: a b", "B: x b c"]) == "# Nothing needs another listen.\n"

test "a passage runs between the nearest time marks" {
  expect listed(["(a) [0:01] b [0:02] c (d) [0:03] (e)"]) == """
    # Listen again to 3 passages.
    #
    # From the start to [00:01]
    #   doubtful at first: a 50%
    #
    # From [00:02] to [00:03]
    #   doubtful after "c": d 50%
    #
    # From [00:03] to the end
    #   doubtful at first: e 50%

    """
}

test "each kind of concern, with every reading's share of the panel" {
  expect points(["a b c d e", "a b c d f"]) == [`tied after "b c d": e 50% | f 50%`]
  expect points(["a", "(b)", "[unclear]"]) == ["doubtful at first: a 33% | [unclear] 33% | b 17%"]
  expect points(["a (b)", "a"]) == [`left out after "a": no word 50% | b 25%`]
  expect points(["[unclear]", "[unclear]"]) == ["unclear at first: [unclear] 100%"]
  expect points(["a [sound: pop]", "a"]) == [`sound doubtful after "a": [sound: pop] 50%`]
}

test "a speaker is listed once for each turn in each passage" {
  expect points(["A: a b [0:01] c", "B: a b [0:01] c"])
    == ["speaker tied at first: A 50% | B 50%", "speaker tied at first: A 50% | B 50%"]
  expect points(["A: a\n[unclear]: b"]) == [`speaker unclear after "a": [unclear] 100%`]
}
