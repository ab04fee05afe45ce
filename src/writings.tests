// An entry's writings are one reading, in the alignment, the votes and the list.
import ./results { brief }

const terms = """
  15 = fifteen
  50 = fifty
  CAPT: = Captain: = Pilot:
  [sound: click] = [sound: switch click]
  """

test "writings vote together, and are printed as most of their confidence wrote them" {
  expect brief(["flaps 15", "flaps Fifteen,", "flaps (Fifteen,)"], terms) == "flaps Fifteen,"
  expect brief(["flaps 15", "flaps fifteen"], terms) == "flaps 15"
  expect brief(["(15 ~60)", "(fifteen ~70)", "fifty"], terms)
    == "(fifteen) / doubtful at first: fifteen 43% | fifty 33%"
}

test "a reading that everyone doubted stays doubtful" {
  expect brief([`{15|fifteen}`, `{fifteen|15}`], terms) == "(15) / doubtful at first: 15 100%"
}

test "writings are lined up together, in alternatives too" {
  expect brief(["15 a", "fifteen b c", "d 15 c"], terms) == "15 c"
  expect brief([`{15 set|fifteen}`], terms)
    == `(15) {set|-} / doubtful at first: 15 100% / tied after "(15)": set 50% | no word 50%`
}

test "speakers and sounds have entries of their own" {
  texts: List<Text> = ["CAPT: a [sound: click]", "Pilot: a [sound: Switch click.]"]
  expect brief(texts, terms) == "CAPT: a [sound: Switch click.]"
  expect brief(["capt", "captain"], terms)
    == `{capt|captain} / tied at first: capt 50% | captain 50%`
  expect brief(["15: a", "fifteen: a"], terms).starts_with(`{15|fifteen}: a`)
  expect brief(["[sound: 15]", "[sound: fifteen]"], terms).starts_with(`{[sound: 15]|`)
}

test "a speaker's writings are one speaker, in a turn and in a second vote" {
  expect brief(["CAPT: a\nPilot: b", "CAPT: a b", "Captain: a\nCAPT: b"], terms) == "CAPT: a b"
  texts: List<Text> = [
    "CAPT: 15\nFO: a b c d",
    "FO: a b\nPilot: fifteen\nFO: c d",
    "FO: a b c d\nPilot: 15",
  ]
  expect brief(texts, terms) == "Pilot: (15) / FO: a b c d / placed differently at first: 15 100%"
}

test "a word that most listeners lost is listed, however they wrote it" {
  expect brief(["(15) a b c d", "a b c d fifteen", "a b c d"], terms)
    == "a b c d / not placed at first: fifteen 50%"
}

test "ties and level percentages go by the printed spellings, as without a glossary" {
  expect brief(["fifty", "fifteen"], "50 = fifty") == brief(["fifty", "fifteen"])
  expect brief(["Fifteen", "50"], terms) == `{50|Fifteen} / tied at first: 50 50% | Fifteen 50%`
  expect brief(["Fifteen", "a"], terms) == `{a|Fifteen} / tied at first: a 50% | Fifteen 50%`
  expect brief(["z", "z", "fifteen", "50"], terms)
    == "(z) / doubtful at first: z 50% | 50 25% | fifteen 25%"
}

test "a mishearing is lined up by the letters that were written" {
  texts: List<Text> = ["fifteen knots", "fifty"]
  expect brief(texts).starts_with(`{fifteen|fifty} {knots|-}`)
  expect brief(texts, terms) == brief(texts)
}

test "a tie between speakers is the same tie, whichever writings are printed" {
  expect brief(["CAPT: a\nFO: b", "FO: a\nPilot: b"], terms)
    == `{CAPT|FO}: a b / speaker tied at first: CAPT 50% | FO 50%`
}
