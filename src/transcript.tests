fn are_same(a: Str, b: Str) -> Bool { Guess(:word(a)).key == Guess(:word(b)).key }

test "case, quotes and punctuation around a word don't make it another word" {
  expect are_same("set", each("Set", "SET.", "\"set,\"", "set?!", "...set", "set--", "“set”"))
  expect are_same("we're", "We’re") and are_same("caf\u{e9}", "CAFE\u{301}")
  expect are_same("5", each("5.", "...5", "\"5\""))
}

test "signs, points and inner punctuation count" {
  expect not are_same("5", each("-5", ".5", "5%", "+5"))
  expect not are_same("1.5", "15") and not are_same("we're", "were")
}

test "a sound's description is compared like words, but is never a word" {
  expect Guess(:sound("Stall warning.")).key == Guess(:sound("stall warning")).key
  expect Guess(:sound("click")).key != Guess(:word("click")).key
}

test "whatever punctuation is around two numbers, they're one word just if their signs match" {
  signs = ["", "-", ".", "-."]
  (own, other) = (signs[each(0..4)], signs[each(0..4)])
  before = each("", "\"", "“", "„", "‹", "¿", "...", "…", "\"...", "...\"")
  after = each("", ".", ",\"", "›", "…", "--")
  expect are_same("{before}{own}5{after}", "{other}5") == (own == other)
}
