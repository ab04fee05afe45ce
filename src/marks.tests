// Which word a time mark counts at, and which times are then kept.
import random
import ./results { brief, output }
import ./turns { DrawnTurn, script }

test "a time that most marked is kept, although one of them missed the turn before" {
  gear = "[00:10] CAPT: Gear up."
  roger = "[00:20] FO: Roger."
  fire = each("Engine fire!", "uh Engine fire!", "[unclear] fire!", "fire!")
  expect brief([
    "{gear} / {roger} / [05:00] FO: Engine fire!",
    "{gear} / [05:04] FO: {fire}",
    "{gear} / {roger} / FO: Engine fire!",
  ]) == "{gear} / {roger} / [05:00] FO: Engine fire!"
}

test "a turn doesn't take the time of the next, from a listener who missed it" {
  expect brief(["B: go / A: Roger. / B: Engine fire!", "B: go / [05:04] B: Engine fire!"])
    .starts_with(`B: go / A: {Roger.|-} / [05:04] B: Engine fire!`)
}

test "a listener who only missed a turn's first word still marks its time" {
  expect brief(["[00:20] A: Roger, wilco", "[00:21] A: wilco", "A: Roger, wilco"])
    == "[00:20] A: Roger, wilco"
}

test "a time that most marked isn't displaced by others' later ones" {
  expect brief([
    "[00:19] TWR: check / [00:32] CAPT: set",
    "[00:32] CAPT: set",
    "[00:32] CAPT: set",
    "[00:38] TWR: check / [00:43] CAPT: set",
    "[00:38] TWR: check / [00:43] CAPT: set",
  ]) == "TWR: check / [00:32] CAPT: set"
}

fn any_word(edit rng: random.Rng) -> Text {
  List.filled_by(6, _ => "{Char(u8('a') + u8(rng.below(26)))}").join("")
}

// The turns that can be missed have longer ones between them, and the words are unlike. So they
// line up however few times are marked, which README.md doesn't promise of neighboring misses.
test "marks before one word count together, whatever their writers missed" (seed: u32) {
  var rng = random.new(seed), lines = List<Text>()
  listeners = 3 + rng.below(5)
  var texts = List.filled(listeners, Text("# A listener\n"))
  parity = rng.below(2)
  for at, drawn in script(edit rng, listeners, listeners / 2 + 1, max_gap: 60, []) {
    size = if at % 2 == parity { 1 + rng.below(4) } else { 6 }
    turn = DrawnTurn { ..drawn, words: List.filled_by(size, _ => any_word(edit rng)) }
    untimed = turn.untimed_line()
    var delays = List<Int>()
    for listener, edit text in texts {
      if at % 2 == parity and not turn.writers.has(listener) { continue }
      if rng.below(3) == 0 {
        text.add("{untimed}\n")
      } else {
        late = rng.below(20)
        delays.push(late)
        text.add("{turn.line(late)}\n")
      }
    }

    is_kept = 2 * delays.size >= listeners
    lines.push(if is_kept { turn.line(delays.sorted()[(delays.size - 1) / 2]) } else { untimed })
  }

  expect output(texts) == output([lines.join("\n")])
}

test "marks of one time stay together if a repeated word is matched with a later copy" {
  later = "[01:28] FO: roger / [02:18] TWR: go"
  expect brief([
    "CAPT: roger / {later}",
    "[00:57] CAPT: roger / {later}",
    "[00:57] FO: roger / TWR: go",
  ]) == "[00:57] CAPT: roger / {later}"
}

test "a mark isn't drawn to a far one whose turn its listener left unmarked" {
  expect brief([
    "[00:43] FO: Set. / [01:22] TWR: Go ahead. / CAPT: Gear is up. / FO: Checked.",
    "TWR: Go ahead. / [02:15] CAPT: Gear is up. / [02:50] FO: Checked.",
    "[00:40] FO: Set. / [02:49] FO: Checked.",
  ]) == "[00:40] FO: Set. / TWR: Go ahead. / CAPT: Gear is up. / [02:49] FO: Checked."
}
