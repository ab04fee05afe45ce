// Drawn conversations, for the tests of listeners who miss a turn or name the wrong speaker.
import random
import ./report

// `writers` are the listeners who didn't miss it, in the tests where any do.
pub data DrawnTurn { second: Int, name: Text, words: List<Text>, writers: List<Size> = [] }

pub fn DrawnTurn.untimed_line(self) -> Text { "{@name}: {@words.join(" ")}" }

// The time mark is `late` seconds after the turn's own time.
pub fn DrawnTurn.line(self, late: Int = 0) -> Text {
  "{report.time_text(1000 * (@second + late))} {@untimed_line()}"
}

pub const checks = ["check", "check check", "set", "check [unclear]"]

// Draws turns that are up to `max_gap` seconds apart, and that at least `quorum` listeners wrote.
// They're made of the first few `choices`, or of words of their own if there are none.
pub fn script(
  edit rng: random.Rng,
  listeners: Size,
  quorum: Size,
  max_gap: Int,
  choices: [Str],
) -> List<DrawnTurn> {
  variety = 1 + rng.below(max(choices.size, 1))
  var second = 0
  List.filled_by(2 + rng.below(10), at => {
    second += max_gap - rng.below(max_gap / 2 + 1)
    var writers: List<Size> = List.filled_by(listeners, listener => listener)
    rng.shuffle(edit writers)
    writers.truncate(quorum + rng.below(2) * rng.below(listeners - quorum + 1))
    own = List.filled_by(1 + rng.below(4), word => "w{at}x{word}").join(" ")
    phrase: Text = choices.get(rng.below(variety)) else own
    words = phrase.words().map(word => "{word}")
    DrawnTurn { second, name: ["CAPT", "FO", "TWR"][rng.below(3)], words, writers }
  })
}

pub fn files(turns: [DrawnTurn], listeners: Size, line: fn(DrawnTurn, Size) -> Text) -> List<Text> {
  List.filled_by(listeners, listener => {
    heard = turns.filter(turn => turn.writers.has(listener))
    "# A listener\n" + heard.map(turn => line(turn, listener)).join("\n")
  })
}

// Each listener keeps to one name for a few minutes, so that the names don't show where turns end.
pub fn named(turn: DrawnTurn, listener: Size, habit: Int) -> Text {
  var rng = random.new(habit + 1000 * listener + 10_000 * (turn.second / 200))
  DrawnTurn { ..turn, name: ["CAPT", "CAPT", "FO", "(FO)", `{CAPT|FO}`][rng.below(5)] }.line()
}
