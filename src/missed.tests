// Listeners who missed a turn.
import random
import ./results { brief, entries_of, output, speakers_in }
import ./samples { items_of, phrases }
import ./transcript { Item, certain }
import ./turns { DrawnTurn, checks, files, named, script }

test "a turn is kept, at its time, when each listener misses a different one" {
  gear = "[00:10] CAPT: Gear up."
  fire = "[01:10] {each("CAPT", "FO")}: Engine fire!"
  turn = "[02:10] TWR: Turn left."
  expect brief(["{gear} / {turn}", "{gear} / {fire}", "{fire} / {turn}"])
    == "{gear} / {fire} / {turn}"
}

test "if most wrote each turn, the result is as if nobody had missed any" (seed: u32) {
  var rng = random.new(seed)
  listeners = 3 + rng.below(5)
  choices: List<Str> = each([], copy phrases[..], copy checks[..])
  turns = script(edit rng, listeners, listeners / 2 + 1, max_gap: each(2, 60), choices)
  transcript = turns.map(turn => turn.line()).join("\n")
  expect output(files(turns, listeners, (turn, _) => turn.line())).starts_with("{transcript}\n\n")
}

fn is_plain(item: Item) -> Bool { item.guesses().all(guess => guess.weight == certain) }

test "a turn that most wrote keeps its time, speaker and words among any others" (seed: u32) {
  var rng = random.new(seed)
  listeners = 2 + rng.below(6)
  choices: List<Str> = each([], copy phrases[..], copy checks[..3])
  max_gap = each(2, 60)
  turns = script(edit rng, listeners, quorum: 1, max_gap, choices)
  text = output(files(turns, listeners, (turn, _) => turn.line()))
  for turn in turns {
    if 2 * turn.writers.size <= listeners { continue }

    // If another turn could be a hearing of this one, a second vote may put a listed call inside
    // it.
    if choices.is_empty() and max_gap == 60 { expect text.contains(turn.line()) }
    (own, plain) = (items_of(turn.line()), items_of(text).filter(is_plain))
    start = plain.find(own[0]) else panic("the time of {turn.line()} is kept")
    expect plain[start..].first_items(own.size) == own
  }
}

test "a turn that most wrote is kept if the listeners' times are a few seconds apart" (seed: u32) {
  var rng = random.new(seed)
  listeners = 3 + rng.below(4)
  turns = script(edit rng, listeners, listeners / 2 + 1, max_gap: 60, each([], copy phrases[..]))
  texts = files(turns, listeners, (turn, listener) => turn.line(late: listener))

  // With the very same words, README.md has the files lined up word for word instead.
  wordings =
    files(turns, listeners, (turn, _) => turn.words.join(" ")).map(text => text.replace("\n", " "))
  if wordings.all(wording => wording == wordings[0]) { return }
  lines = turns.map(turn => turn.line(late: turn.writers.sorted()[(turn.writers.size - 1) / 2]))
  expect output(texts) == output([lines.join("\n")])
}

test "a turn that half wrote stays at its own time, and out of one that some of them missed" {
  (gear, fire) = ("[00:10] CAPT: Gear up.", "[01:10] FO: Engine fire!")
  expect brief([gear, gear, gear, "{gear} / {fire}", fire, fire])
    .starts_with("{gear} / " + `[01:10] FO: {Engine|-} {fire!|-} / `)
}

test "a misheard turn counts as a hearing if it's near in time, or has some of the words" {
  sure = "[00:10] CAPT: Turn (left)"
  expect brief([sure, sure, each("[00:14] CAPT: Burn right", "[00:19] FO: Turn right")])
    .starts_with(`[00:10] CAPT: Turn {left|right} / `)
}

test "a time that only some marked isn't a boundary for the others' words" {
  marked = "[00:10] CAPT: Flaps / [00:40] FO: (fifteen)"
  unmarked = "[00:10] CAPT: Flaps / FO: fifty"
  expect brief([marked, marked, unmarked]).contains(`[00:40] FO: {fifteen|fifty}`)
  expect brief([marked, unmarked, unmarked]) == "[00:10] CAPT: Flaps / FO: fifty"
}

test "those who missed a turn can't overrule those who heard it on its speaker" {
  captain: Text = "[00:10] CAPT: Gear up. / [00:40] CAPT: I have control."
  first_officer: Text = "[00:10] FO: Gear up. / [00:40] FO: I have control."
  missed: Text = "[00:10] FO: Gear up."
  expect brief([captain, captain, first_officer, missed, missed])
    == "[00:10] FO: Gear up. / [00:40] CAPT: I have control."
}

test "a listener who missed a turn can't remove a doubt about its speaker" {
  unsure: Text = `[00:10] {CAPT|FO}: Gear up. / [00:40] {CAPT|FO}: I have control.`
  expect brief([unsure, unsure, "[00:10] CAPT: Gear up."])
    == `[00:10] CAPT: Gear up. / [00:40] {CAPT|FO}: I have control. / `
      + "speaker tied at first: CAPT 50% | FO 50%"
}

test "a listener who missed a turn gets no say in it by writing a next one that's left out" {
  go: Text = "[00:10] A: go"
  expect brief([go, go, "[00:10] B: go / [00:20] B: uh", "[00:20] B: uh", "# Eve"]) == go
}

// A vote among just a turn's writers shows what they alone make of its speaker.
test "only those who wrote a turn have a say in its speaker" (seed: u32) {
  var rng = random.new(seed)
  listeners = 3 + rng.below(5)
  turns = script(edit rng, listeners, quorum: 1, max_gap: 60, [])
  habit = rng.below(1000)
  entries = entries_of(files(turns, listeners, (turn, listener) => named(turn, listener, habit)))
  for turn in turns {
    if 2 * turn.writers.size <= listeners { continue }
    alone = entries_of(turn.writers.sorted().map(listener => named(turn, listener, habit)))
    start = entries.find(alone[0]) else panic("the time of {turn.line()} is kept")
    expect speakers_in(entries[start..].first_items(alone.size)) == speakers_in(alone)
  }
}

test "a time that most marked is kept, although one of them missed the turn before" {
  gear = "[00:10] CAPT: Gear up."
  roger = "[00:20] FO: Roger."
  fire = each("Engine fire!", "uh Engine fire!", "[unclear] fire!", "fire!")
  expect brief([
    "{gear} / {roger} / [05:00] FO: Engine fire!",
    "{gear} / [05:04] FO: {fire}",
    "{gear} / {roger} / FO: Engine fire!",
  ]) == "{gear} / {roger} / [05:00] FO: Engine fire!"
}

test "a turn doesn't take the time of the next, from a listener who missed it" {
  expect brief(["B: go / A: Roger. / B: Engine fire!", "B: go / [05:04] B: Engine fire!"])
    .starts_with(`B: go / A: {Roger.|-} / [05:04] B: Engine fire!`)
}

test "a listener who only missed a turn's first word still marks its time" {
  expect brief(["[00:20] A: Roger, wilco", "[00:21] A: wilco", "A: Roger, wilco"])
    == "[00:20] A: Roger, wilco"
}

test "a time that most marked isn't displaced by others' later ones" {
  expect brief([
    "[00:19] TWR: check / [00:32] CAPT: set",
    "[00:32] CAPT: set",
    "[00:32] CAPT: set",
    "[00:38] TWR: check / [00:43] CAPT: set",
    "[00:38] TWR: check / [00:43] CAPT: set",
  ]) == "TWR: check / [00:32] CAPT: set"
}

fn any_word(edit rng: random.Rng) -> Text {
  List.filled_by(6, _ => "{Char(u8('a') + u8(rng.below(26)))}").join("")
}

// The turns that can be missed have longer ones between them, and the words are unlike. So they
// line up however few times are marked, which README.md doesn't promise of neighboring misses.
test "marks before one word count together, whatever their writers missed" (seed: u32) {
  var rng = random.new(seed), lines = List<Text>()
  listeners = 3 + rng.below(5)
  var texts = List.filled(listeners, Text("# A listener\n"))
  parity = rng.below(2)
  for at, drawn in script(edit rng, listeners, listeners / 2 + 1, max_gap: 60, []) {
    size = if at % 2 == parity { 1 + rng.below(4) } else { 6 }
    turn = DrawnTurn { ..drawn, words: List.filled_by(size, _ => any_word(edit rng)) }
    untimed = turn.untimed_line()
    var delays = List<Int>()
    for listener, edit text in texts {
      if at % 2 == parity and not turn.writers.has(listener) { continue }
      if rng.below(3) == 0 {
        text.add("{untimed}\n")
      } else {
        late = rng.below(20)
        delays.push(late)
        text.add("{turn.line(late)}\n")
      }
    }

    is_kept = 2 * delays.size >= listeners
    lines.push(if is_kept { turn.line(delays.sorted()[(delays.size - 1) / 2]) } else { untimed })
  }

  expect output(texts) == output([lines.join("\n")])
}

test "marks of one time stay together if a repeated word is matched with a later copy" {
  later = "[01:28] FO: roger / [02:18] TWR: go"
  expect brief([
    "CAPT: roger / {later}",
    "[00:57] CAPT: roger / {later}",
    "[00:57] FO: roger / TWR: go",
  ]) == "[00:57] CAPT: roger / {later}"
}

test "a mark isn't drawn to a far one whose turn its listener left unmarked" {
  expect brief([
    "[00:43] FO: Set. / [01:22] TWR: Go ahead. / CAPT: Gear is up. / FO: Checked.",
    "TWR: Go ahead. / [02:15] CAPT: Gear is up. / [02:50] FO: Checked.",
    "[00:40] FO: Set. / [02:49] FO: Checked.",
  ]) == "[00:40] FO: Set. / TWR: Go ahead. / CAPT: Gear is up. / [02:49] FO: Checked."
}

test "wrong names don't cost a turn that most wrote, even among equal ones" (seed: u32) {
  var rng = random.new(seed)
  listeners = 3 + rng.below(5)
  turns = script(edit rng, listeners, listeners / 2 + 1, max_gap: each(2, 60), checks[..3])
  habit = rng.below(1000)
  entries = entries_of(files(turns, listeners, (turn, listener) => named(turn, listener, habit)))
  alone = turns.flat_map(turn => {
    entries_of(turn.writers.sorted().map(listener => named(turn, listener, habit)))
  })

  expect speakers_in(entries) == speakers_in(alone)
}

test "a call isn't taken for another listener's readback at the same second" {
  texts = [10, 12, 9].map(second => {
    "[00:{second.zero_pad(2)}] CAPT: Flaps up. / [00:{second + 2}] FO: Flaps up."
  })

  expect brief(texts) == "[00:10] CAPT: Flaps up. / [00:12] FO: Flaps up."
}

test "a listener who missed a turn still votes against its words" {
  texts: List<Text> = [
    "[00:10] CAPT: Gear up.\n[00:40] FO: Engine (fire)\n",
    "[00:10] CAPT: Gear up.\n[00:40] FO: Engine (fire)\n",
    "[00:10] CAPT: Gear up.\n",
  ]

  expect output(texts) == """
    [00:10] CAPT: Gear up.
    [00:40] FO: Engine \{fire|-}

    # Listen again to 1 passage.
    #
    # From [00:40] to the end
    #   tied after "Engine": fire 33% | no word 33%

    """
}
