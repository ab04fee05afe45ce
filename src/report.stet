// Writes the merged transcript in the listeners' notation.
import ./merge { Entry, is_same_speaker }
import ./transcript { Reading, Time }
import ./vote { Decision }

type Line { time: Time? = none, speaker: Decision? = none, decisions: List<Decision> = [] }

pub fn transcript_text(entries: [Entry]) -> Text {
  var text = ""
  for line in lines(entries) { text.add("{line.text()}\n") }
  text
}

// A new line begins at each time mark and each change of speaker.
fn lines(entries: [Entry]) -> List<Line> {
  var lines = List<Line>(), line = Line {}
  for entry in entries {
    match entry {
      :time(time) => lines.push(replace(edit line, Line { time }))
      :sound(decision) => line.decisions.push(decision)
      :speech(_, decision) if decision.is_silence() => {}
      :speech(speaker, decision) => {
        if not is_same_speaker(speaker, line.speaker) {
          if not line.decisions.is_empty() { lines.push(replace(edit line, Line {})) }
          line.speaker = speaker
        }

        line.decisions.push(decision)
      }
    }
  }

  lines.push(line)
  lines.retain(each => each.time is not none or not each.decisions.is_empty())
  lines
}

fn Line.text(self) -> Text {
  var parts = List<Text>()
  if @time is some(time) { parts.push(time_text(time)) }
  if @speaker is some(speaker) { parts.push("{phrase_text([speaker])}:") }
  if not @decisions.is_empty() { parts.push(phrase_text(@decisions)) }
  parts.join(" ")
}

// Doubtful words in a row share one pair of parentheses.
pub fn phrase_text(decisions: [Decision]) -> Text {
  decisions.chunks_by(is_doubtful)
    .map(run => {
      text = run.map(winners_text).join(" ")
      if is_doubtful(run[0]) { "({text})" } else { text }
    })
    .join(" ")
}

fn is_doubtful(decision: Decision) -> Bool { not decision.is_sure and decision.winners.size == 1 }

fn winners_text(decision: Decision) -> Text {
  text = decision.winners.map(winner => reading_text(winner.reading)).join("|")
  if decision.winners.size > 1 { "\{{text}}" } else { text }
}

pub fn reading_text(reading: Reading) -> Text {
  match reading {
    :word(text) => text
    :sound(description) => "[sound: {description}]"
    :unclear => "[unclear]"
    :nothing => "-"
  }
}

pub fn time_text(time: Time) -> Text {
  seconds = time / 1000
  hours: Text = if seconds >= 3600 { "{(seconds / 3600).zero_pad(2)}:" } else { "" }
  var fraction = ".{(time % 1000).zero_pad(3)}"
  while fraction.ends_with("0") or fraction == "." { _ = fraction.pop() }
  "[{hours}{(seconds / 60 % 60).zero_pad(2)}:{(seconds % 60).zero_pad(2)}{fraction}]"
}
