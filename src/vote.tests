import ./samples { items_of }

// Each text is one listener's hearing of the same place, or "-" for a listener who heard nothing.
fn voted(texts: [Str]) -> Text {
  guesses = texts.flat_map(text => {
    if items_of(text) is [item] { copy item.guesses() } else { [Guess(:nothing)] }
  })

  decision = decide(guesses, texts.size)
  names = decision.winners.map(winner => match winner.reading {
    :word(text) | :sound(text) => text
    :unclear => "?"
    :nothing => "-"
  })

  "{if decision.is_sure { "sure" } else { "unsure" }} {names.join("|")}"
}

test "the most confidence wins, and is sure with over half of the panel's weight" {
  expect voted(["a", "a", "b"]) == "sure a"
  expect voted(["a", "a", "b", "c"]) == "unsure a"
  expect voted(["a", "(a ~1)"]) == "sure a"
  expect voted(["a", "(b ~40)", "(b ~40)"]) == "unsure a"
  expect voted(["a", "(b ~60)", "(b ~60)"]) == "unsure b"
  expect voted(["a", "-", "-"]) == "sure -"
  expect voted(["(a)", "-"]) == "unsure -"
}

test "a tie keeps every leader" {
  expect voted(["b", "a"]) == "unsure a|b"
  expect voted(["-", "c", "(a)", "(a)", "(b)"]) == "unsure a|c|-"
}

test "thirds add up to a whole" {
  expect voted([`{a|b|c}`, `{a|b|c}`, `{a|b|c}`, "d"]) == "unsure a|b|c|d"
}

expect voted(["(a ~99)", "(a ~99)", `{a ~99|b}`]) == "unsure a"

test "unclear speech gives way to a word, and competes with silence" {
  expect voted(["(a ~10)", "[unclear]", "[unclear]"]) == "unsure a"
  expect voted(["[unclear]", "[unclear]"]) == "sure ?"
  expect voted(["[unclear]", "-"]) == "unsure ?|-"
  expect voted(["[unclear]", "-", "-"]) == "sure -"
  expect voted(["(a)", "[unclear]", "[unclear]", "-"]) == "unsure ?"
}

test "spellings of one word vote together, and the favorite is kept" {
  expect voted(["Set.", "set", "set", "sat", "sat"]) == "sure set"
  expect voted(["set", "Set."]) == "sure Set." and voted(["Set.", "set"]) == "sure Set."
}
