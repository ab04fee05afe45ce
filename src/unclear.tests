// Long stretches that most of the panel couldn't make out, in recordings with no shared times.
import ./results { words_kept }

fn numbered(prefix: Str, count: Size) -> Text {
  List.filled_by(count, at => "{prefix}{at}").join(" ")
}

test "what one listener made out isn't lost because a phrase in it comes again afterward" {
  (before, after) =
    (numbered("a", 200), "cleared for takeoff runway two seven {numbered("z", 200)}")
  hidden = "say again cleared for takeoff runway two seven negative hold position"
  texts = ["{before} {hidden} {after}"] + List.filled(2, "{before} [unclear] {after}")
  expect words_kept(texts) == "{before} ({hidden}) {after}"
}
