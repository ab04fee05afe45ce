import random
import ./merge { Entry }
import ./results { brief, entries_of, said_by }
import ./samples { sentence, talked_over }

// Returns each listener's text, with the call at that listener's point in the captain's words.
fn hearings(words: [Str], call: Str, points: [Int]) -> List<Text> {
  points.map(point => talked_over(words, call, point))
}

test "a call that repeats a word of the sentence isn't given to the other speaker" {
  expect brief(hearings(["now", "turn", "left"], "left", [1, 2, 3, 0, 3]))
    == "FO: (left) / CAPT: now turn left / placed differently at first: left 100%"
}

test "a call that repeats a word keeps its speaker, although a listener misheard it" {
  words = ["now", "turn", "left"]
  expect brief(hearings(words, "left", [3, 1, 2, 3]) + hearings(words, "yes", [1]))
    == `CAPT: now / FO: (left) / CAPT: turn left / placed differently after "now": left 80% | yes 20%`
}

test "a readback doesn't lose its last word to the sentence" {
  expect brief(hearings(sentence.words().list()[..6], "four zero", [6, 6, 2, 5, 5]))
    == "CAPT: turn left heading two four / FO: four zero / CAPT: zero / "
      + `not placed after "turn left": zero 60%`
}

test "a call and a sentence stay matched where that loses nothing" {
  expect brief(hearings(sentence.words().list()[..6], "four zero", [6, 5, 4]))
    == "CAPT: turn left heading two / FO: four zero / CAPT: four zero"
}

test "a call is kept even if everyone's words come in the same order" {
  expect brief(hearings(["seven", "zero", "zero"], "zero", [1, 2, 3]))
    .starts_with("CAPT: seven / FO: (zero) / CAPT: zero zero / ")
}

test "a call is kept if its copies could pass for words that each listener missed" {
  expect brief(hearings(["pull", "up", "pull", "up"], "up", [4, 2, 4, 0, 1]))
    .starts_with("FO: (up) / CAPT: pull up pull up / ")
}

test "a call is kept if it hid a word of the sentence from one listener" {
  texts = hearings(sentence.words().list()[..6], "birds two", [0, 3])
    + hearings(["turn", "left", "heading", "four", "zero"], "birds two", [3])
  expect brief(texts) == "CAPT: turn left heading / FO: birds two / CAPT: two four zero"
}

test "only the stretch that gave a word away is lined up again" {
  lossy = hearings(["now", "turn", "left"], "left", [1, 2, 3, 0, 3])
  harmless = hearings(["now", "turn", "left"], "turn left", [1, 1, 2, 3, 3])
  (first, second) = each((lossy, harmless), (harmless, lossy))
  entries = entries_of(List.filled_by(5, at => "{first[at]} [0:01] {second[at]}"))
  expect entries == entries_of(first) + [:time(1000)] + entries_of(second)
}

// Expects the result to give the speaker each of these words, as often as it's among them.
fn expect_kept(entries: [Entry], name: Str, words: [Str]) {
  kept = said_by(entries, name).flat_map(decision => decision.winners)
  for word in words {
    expect kept.count(winner => winner.reading == :word(word)) >= words.count(each => each == word)
  }
}

type Points = List<u8> where 2 <= it.size <= 7
type Picks = List<u8> where 1 <= it.size <= 3

test "nobody's words are lost if a call shares some" (points: Points, picks: Picks, size: u8) {
  words = sentence.words().list()[..1 + size % 8]
  choices = words + ["check", "speed"]
  call = picks.map(pick => choices[pick % choices.size])
  entries = entries_of(hearings(words, call.join(" "), points.map(at => at % (words.size + 1))))
  expect_kept(entries, "CAPT", words)
  expect_kept(entries, "FO", call)
}

// Only about one drawn panel in a hundred needs a second try, so this has every small one.
test "nobody's words are lost, wherever five listeners put a readback" {
  words = sentence.words().list()[..4]
  (start, end) = each((0, 1), (2, 3), (3, 4), (0, 2), (2, 4), (1, 4))
  for number in 0..5.pow(5) {
    points = List.filled_by(5, listener => number / 5.pow(listener) % 5)
    if not points.is_sorted() { continue }
    entries = entries_of(hearings(words, words[start..end].join(" "), points))
    expect_kept(entries, "CAPT", words)
    expect_kept(entries, "FO", words[start..end])
  }
}

test "alternatives that everyone typed alike don't hide a call" {
  last = each(`{right|left}`, `{left|right}`)
  expect brief([
    "CAPT: check\nFO: check check {last}",
    "FO: check\nCAPT: check\nFO: check {last}",
    "FO: check check\nCAPT: check\nFO: {last}",
  ])
    == `CAPT: (check) / FO: check check {left|right} / placed differently at first: check 100% / `
      + `tied after "(check) check check": left 50% | right 50%`
}

const hedges = [
  `{right|left}`,
  `{left ~70|right}`,
  `{left ~30|right}`,
  `{-|uh}`,
  `{uh ~30|-}`,
  `say {[unclear]|left} again`,
  `{turn right|left}`,
]

test "a call is kept whatever alternatives everyone typed beside it" (points: Points, size: u8) {
  words = List.filled(2 + size % 3, Str("zero"))
  texts = hearings(words, "zero", points.map(at => at % (words.size + 1)))
  hedged = "TWR: {each(hedges)}\n"
  entries =
    entries_of(texts.map(text => if size < 128 { hedged + text } else { "{text}\n{hedged}" }))
  expect said_by(entries, "FO") == said_by(entries_of(texts), "FO")
  expect said_by(entries, "CAPT") == said_by(entries_of(texts), "CAPT")
}

test "a call is kept if it's itself alternatives, in any order" (points: Points, size: u8) {
  words = List.filled(2 + size % 3, Str("zero"))
  call = each(`{zero|hero}`, `{hero|zero}`, `{hero ~30|zero}`, `{zero ~30|hero}`)
  entries = entries_of(hearings(words, call, points.map(at => at % (words.size + 1))))
  expect not said_by(entries, "FO").all(decision => decision.is_silence())
  expect_kept(entries, "CAPT", words)
}

// Expects no word to be plainly this speaker's more often than it's among these.
fn expect_no_more(entries: [Entry], name: Str, words: [Str]) {
  plain = entries.filter_map(entry => {
    :speech(some(speaker), decision) = entry else return none
    is_theirs = speaker.is_sure and speaker.winners[0].reading == :word(name)
    if is_theirs and decision.is_sure { decision.winners[0].reading } else { none }
  })

  for reading in plain {
    expect plain.count(each => each == reading) <= words.count(word => reading == :word(word))
  }
}

const question = "is that the trim warning"

test "a call's word isn't given to the sentence as well" {
  words = question.words().list()
  expect_no_more(entries_of(hearings(words, "it is the trim", [0, 2, 5])), "CAPT", words)
}

// README.md has the limit for a sentence that repeats its own words.
test "nobody plainly gets a word more often than it was written for them" (seed: u32) {
  var rng = random.new(seed)
  words = each(question, "turn left heading two four zero").words().list()
  var call: List<Str> = ["it"]
  for word in words {
    if rng.below(5) < 3 { call.push(word) }
  }

  points = List.filled_by(3 + rng.below(3), _ => Int(rng.below(words.size + 1)))
  entries = entries_of(hearings(words, call.join(" "), points))
  expect_no_more(entries, "CAPT", words)
  expect_no_more(entries, "FO", call)
}
