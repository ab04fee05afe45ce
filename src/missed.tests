// Listeners who missed a turn.
import ./results { brief }

// Merges files that have " / " between their lines.
fn merged(texts: [Text]) -> Text { brief(texts.map(text => text.replace(" / ", "\n"))) }

test "a turn is kept, at its time, when each listener misses a different one" {
  gear = "[00:10] CAPT: Gear up."
  fire = "[01:10] {each("CAPT", "FO")}: Engine fire!"
  turn = "[02:10] TWR: Turn left."
  expect merged(["{gear} / {turn}", "{gear} / {fire}", "{fire} / {turn}"])
    == "{gear} / {fire} / {turn}"
}
