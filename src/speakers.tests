// Who has a say in a turn's speaker.
import random
import ./results { brief, entries_of, speakers_in }
import ./turns { files, named, script }

test "those who missed a turn can't overrule those who heard it on its speaker" {
  captain: Text = "[00:10] CAPT: Gear up. / [00:40] CAPT: I have control."
  first_officer: Text = "[00:10] FO: Gear up. / [00:40] FO: I have control."
  missed: Text = "[00:10] FO: Gear up."
  expect brief([captain, captain, first_officer, missed, missed])
    == "[00:10] FO: Gear up. / [00:40] CAPT: I have control."
}

test "a listener who missed a turn can't remove a doubt about its speaker" {
  unsure: Text = `[00:10] {CAPT|FO}: Gear up. / [00:40] {CAPT|FO}: I have control.`
  expect brief([unsure, unsure, "[00:10] CAPT: Gear up."])
    == `[00:10] CAPT: Gear up. / [00:40] {CAPT|FO}: I have control. / `
      + "speaker tied at first: CAPT 50% | FO 50%"
}

test "a listener who missed a turn gets no say in it by writing a next one that's left out" {
  go: Text = "[00:10] A: go"
  expect brief([go, go, "[00:10] B: go / [00:20] B: uh", "[00:20] B: uh", "# Eve"]) == go
}

// A vote among just a turn's writers shows what they alone make of its speaker.
test "only those who wrote a turn have a say in its speaker" (seed: u32) {
  var rng = random.new(seed)
  listeners = 3 + rng.below(5)
  turns = script(edit rng, listeners, quorum: 1, max_gap: 60, [])
  habit = rng.below(1000)
  entries = entries_of(files(turns, listeners, (turn, listener) => named(turn, listener, habit)))
  for turn in turns {
    if 2 * turn.writers.size <= listeners { continue }
    alone = entries_of(turn.writers.sorted().map(listener => named(turn, listener, habit)))
    start = entries.find(alone[0]) else panic("the time of {turn.line()} is kept")
    expect speakers_in(entries[start..].first_items(alone.size)) == speakers_in(alone)
  }
}
