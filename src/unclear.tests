// Long stretches that most of the panel couldn't make out, in recordings with no shared times.
import random
import ./results { words_kept }
import ./samples { phrases }

fn numbered(prefix: Str, count: Size) -> Text {
  List.filled_by(count, at => "{prefix}{at}").join(" ")
}

test "what one listener made out isn't lost because a phrase in it comes again afterward" {
  (before, after) =
    (numbered("a", 200), "cleared for takeoff runway two seven {numbered("z", 200)}")
  hidden = "say again cleared for takeoff runway two seven negative hold position"
  texts = ["{before} {hidden} {after}"] + List.filled(2, "{before} [unclear] {after}")
  expect words_kept(texts) == "{before} ({hidden}) {after}"
}

test "an unclear mark covers all that it hid, in a recording of any length" (seed: u32) {
  var rng = random.new(seed)
  turns = List.filled_by(2 + rng.below(200), at => {
    if rng.below(2) == 0 { numbered("t{at}w", 1 + rng.below(6)) } else { phrases[rng.below(4)] }
  })

  start = rng.below(turns.size)
  end = min(start + 1 + rng.below(40), turns.size)
  hidden = (turns[..start] + ["[unclear]"] + turns[end..]).join(" ")
  kept = words_kept([turns.join(" "), hidden, hidden])
  expect kept.replace("(", "").replace(")", "") == turns.join(" ")
}
