// Timed turns that some listeners missed.
import random
import ./results { brief, entries_of, output, speakers_in }
import ./samples { items_of, phrases }
import ./transcript { Item, certain }
import ./turns { checks, files, named, script }

test "a turn is kept, at its time, when each listener misses a different one" {
  gear = "[00:10] CAPT: Gear up."
  fire = "[01:10] {each("CAPT", "FO")}: Engine fire!"
  turn = "[02:10] TWR: Turn left."
  expect brief(["{gear} / {turn}", "{gear} / {fire}", "{fire} / {turn}"])
    == "{gear} / {fire} / {turn}"
}

test "if most wrote each turn, the result is as if nobody had missed any" (seed: u32) {
  var rng = random.new(seed)
  listeners = 3 + rng.below(5)
  choices: List<Str> = each([], copy phrases[..], copy checks[..])
  turns = script(edit rng, listeners, listeners / 2 + 1, max_gap: each(2, 60), choices)
  transcript = turns.map(turn => turn.line()).join("\n")
  expect output(files(turns, listeners, (turn, _) => turn.line())).starts_with("{transcript}\n\n")
}

fn is_plain(item: Item) -> Bool { item.guesses().all(guess => guess.weight == certain) }

test "a turn that most wrote keeps its time, speaker and words among any others" (seed: u32) {
  var rng = random.new(seed)
  listeners = 2 + rng.below(6)
  choices: List<Str> = each([], copy phrases[..], copy checks[..3])
  max_gap = each(2, 60)
  turns = script(edit rng, listeners, quorum: 1, max_gap, choices)
  text = output(files(turns, listeners, (turn, _) => turn.line()))
  for turn in turns {
    if 2 * turn.writers.size <= listeners { continue }

    // If another turn could be a hearing of this one, a second vote may put a listed call inside
    // it.
    if choices.is_empty() and max_gap == 60 { expect text.contains(turn.line()) }
    (own, plain) = (items_of(turn.line()), items_of(text).filter(is_plain))
    start = plain.find(own[0]) else panic("the time of {turn.line()} is kept")
    expect plain[start..].first_items(own.size) == own
  }
}

test "a turn that most wrote is kept if the listeners' times are a few seconds apart" (seed: u32) {
  var rng = random.new(seed)
  listeners = 3 + rng.below(4)
  turns = script(edit rng, listeners, listeners / 2 + 1, max_gap: 60, each([], copy phrases[..]))
  texts = files(turns, listeners, (turn, listener) => turn.line(late: listener))

  // With the very same words, README.md has the files lined up word for word instead.
  wordings =
    files(turns, listeners, (turn, _) => turn.words.join(" ")).map(text => text.replace("\n", " "))
  if wordings.all(wording => wording == wordings[0]) { return }
  lines = turns.map(turn => turn.line(late: turn.writers.sorted()[(turn.writers.size - 1) / 2]))
  expect output(texts) == output([lines.join("\n")])
}

test "a turn that half wrote stays at its own time, and out of one that some of them missed" {
  (gear, fire) = ("[00:10] CAPT: Gear up.", "[01:10] FO: Engine fire!")
  expect brief([gear, gear, gear, "{gear} / {fire}", fire, fire])
    .starts_with("{gear} / " + `[01:10] FO: {Engine|-} {fire!|-} / `)
}

test "a misheard turn counts as a hearing if it's near in time, or has some of the words" {
  sure = "[00:10] CAPT: Turn (left)"
  expect brief([sure, sure, each("[00:14] CAPT: Burn right", "[00:19] FO: Turn right")])
    .starts_with(`[00:10] CAPT: Turn {left|right} / `)
}

test "a time that only some marked isn't a boundary for the others' words" {
  marked = "[00:10] CAPT: Flaps / [00:40] FO: (fifteen)"
  unmarked = "[00:10] CAPT: Flaps / FO: fifty"
  expect brief([marked, marked, unmarked]).contains(`[00:40] FO: {fifteen|fifty}`)
  expect brief([marked, unmarked, unmarked]) == "[00:10] CAPT: Flaps / FO: fifty"
}

test "wrong names don't cost a turn that most wrote, even among equal ones" (seed: u32) {
  var rng = random.new(seed)
  listeners = 3 + rng.below(5)
  turns = script(edit rng, listeners, listeners / 2 + 1, max_gap: each(2, 60), checks[..3])
  habit = rng.below(1000)
  entries = entries_of(files(turns, listeners, (turn, listener) => named(turn, listener, habit)))
  alone = turns.flat_map(turn => {
    entries_of(turn.writers.sorted().map(listener => named(turn, listener, habit)))
  })

  expect speakers_in(entries) == speakers_in(alone)
}

test "a call isn't taken for another listener's readback at the same second" {
  texts = [10, 12, 9].map(second => {
    "[00:{second.zero_pad(2)}] CAPT: Flaps up. / [00:{second + 2}] FO: Flaps up."
  })

  expect brief(texts) == "[00:10] CAPT: Flaps up. / [00:12] FO: Flaps up."
}

test "a listener who missed a turn still votes against its words" {
  texts: List<Text> = [
    "[00:10] CAPT: Gear up.\n[00:40] FO: Engine (fire)\n",
    "[00:10] CAPT: Gear up.\n[00:40] FO: Engine (fire)\n",
    "[00:10] CAPT: Gear up.\n",
  ]

  expect output(texts) == """
    [00:10] CAPT: Gear up.
    [00:40] FO: Engine \{fire|-}

    # Listen again to 1 passage.
    #
    # From [00:40] to the end
    #   tied after "Engine": fire 33% | no word 33%

    """
}
