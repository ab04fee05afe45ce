// Writes the merged transcript in the listeners' notation.
import ./merge { Entry, are_named_alike, is_same_speaker, is_silent }
import ./transcript { Reading, Time }
import ./vote { Decision }

type Line { time: Time? = none, speaker: Decision? = none, decisions: List<Decision> = [] }

pub spec fn notation_of(reading: Reading) -> [u8] {
  match reading {
    :word(text) => text.bytes
    :sound(description) => "[sound: ".bytes + description.bytes + "]"
    :unclear => "[unclear]"
    :nothing => "-"
  }
}

// A tie has all of its winners, as alternatives.
spec fn with_ties(decision: Decision) -> [u8] {
  readings = decision.winners.map(winner => notation_of(winner.reading)).join("|")
  if decision.winners.size > 1 { "\{".bytes + readings + "}" } else { readings }
}

spec fn is_unsure_at(decisions: [Decision], at: Int) -> Bool {
  decisions.get(at) is some(decision) and decision.winners is [_] and not decision.is_sure
}

// Parentheses open before the first of each run of unsure words, and close after its last.
spec fn with_doubts(decisions: [Decision], at: Int) -> [u8] {
  decision = decisions.get(at) else return ""
  if not is_unsure_at(decisions, at) { return with_ties(decision) }
  open: [u8] = if is_unsure_at(decisions, at - 1) { "" } else { "(" }
  close: [u8] = if is_unsure_at(decisions, at + 1) { "" } else { ")" }
  open + with_ties(decision) + close
}

spec fn with_marks(decisions: [Decision]) -> [u8] {
  range_list(0, decisions.size).map(at => with_doubts(decisions, at)).join(" ")
}

spec fn printed(line: Line) -> [u8] {
  time: [[u8]] = if line.time is some(mark) { [time_text(mark).bytes] } else { [] }
  speaker: [[u8]] = if line.speaker is some(name) { [with_marks([name]) + ":"] } else { [] }
  words: [[u8]] = if line.decisions.size > 0 { [with_marks(line.decisions)] } else { [] }
  (time + speaker + words).join(" ")
}

// The line's time, and then each of its words and sounds under its speaker.
spec fn contents(line: Line) -> [Entry] {
  time: [Entry] = if line.time is some(mark) { [:time(mark)] } else { [] }
  time + line.decisions.map(decision => Entry.speech(line.speaker, decision))
}

spec fn stands_for(found: Entry, entry: Entry) -> Bool {
  match entry {
    :time(_) => found == entry
    :sound(decision) => found is :speech(_, same) and same == decision
    :speech(speaker, decision) =>
      found is :speech(name, same) and same == decision and are_named_alike(speaker, name)
  }
}

spec fn without_silence(entries: [Entry]) -> [Entry] {
  entries.filter(entry => not (entry is :speech(_, decision) and is_silent(decision)))
}

spec fn stand_for(found: [Entry], entries: [Entry]) -> Bool {
  found.size == entries.size and every at, entry in entries { stands_for(found[at], entry) }
}

// All but silence is printed once and in order, with its marks and under its speaker.
pub spec fn is_transcript_of(text: [u8], entries: [Entry]) -> Bool {
  opaque
  any lines: List<Line> {
    stand_for(lines.flat_map(line => contents(line)), without_silence(entries))
      and text == lines.flat_map(line => printed(line) + "\n")
  }
}

pub fn transcript_text(entries: [Entry]) -> Text {
  claim is_transcript_of(result.bytes, entries)

  var text = ""
  found = lines(entries)
  for at, line in found {
    invariant text.bytes == found[..at].flat_map(each => printed(each) + "\n")

    text.add("{line.text()}\n")
  }

  text
}

// A new line begins at each time mark and each change of speaker.
fn lines(entries: [Entry]) -> List<Line> {
  claim stand_for(result.flat_map(line => contents(line)), without_silence(entries))

  var lines = List<Line>(), line = Line {}
  for at, entry in entries {
    invariant stand_for(
      lines.flat_map(each => contents(each)) + contents(line),
      without_silence(entries[..at]),
    )

    match entry {
      :time(time) => lines.push(replace(edit line, Line { time }))
      :sound(decision) => line.decisions.push(decision)
      :speech(_, decision) if decision.is_silence() => {}
      :speech(speaker, decision) => {
        if not is_same_speaker(speaker, line.speaker) {
          if not line.decisions.is_empty() { lines.push(replace(edit line, Line {})) }
          line.speaker = speaker
        }

        line.decisions.push(decision)
      }
    }
  }

  lines.push(line)
  proof filter_flat_map(
    lines,
    each => each.time is not none or not each.decisions.is_empty(),
    each => contents(each),
  )
  lines.retain(each => each.time is not none or not each.decisions.is_empty())
  lines
}

fn Line.text(self) -> Text {
  claim result.bytes == printed(self)

  var parts = List<Text>()
  if @time is some(time) { parts.push(time_text(time)) }
  if @speaker is some(speaker) { parts.push("{phrase_text([speaker])}:") }
  if not @decisions.is_empty() { parts.push(phrase_text(@decisions)) }
  parts.join(" ")
}

// Doubtful words in a row share one pair of parentheses.
pub fn phrase_text(decisions: [Decision]) -> Text {
  claim result.bytes == with_marks(decisions)

  List.filled_by(decisions.size, at => word_text(decisions, at)).join(" ")
}

fn word_text(decisions: [Decision], at: Size) -> Text {
  require at < decisions.size
  claim result.bytes == with_doubts(decisions, at)

  text = winners_text(decisions[at])
  if not is_doubtful(decisions[at]) { return text }
  open = if at > 0 and is_doubtful(decisions[at - 1]) { "" } else { "(" }
  close = if at + 1 < decisions.size and is_doubtful(decisions[at + 1]) { "" } else { ")" }
  "{open}{text}{close}"
}

fn is_doubtful(decision: Decision) -> Bool { not decision.is_sure and decision.winners.size == 1 }

fn winners_text(decision: Decision) -> Text {
  claim result.bytes == with_ties(decision)

  text = decision.winners.map(winner => reading_text(winner.reading)).join("|")
  if decision.winners.size > 1 { "\{{text}}" } else { text }
}

pub fn reading_text(reading: Reading) -> Text {
  claim result.bytes == notation_of(reading)

  match reading {
    :word(text) => text
    :sound(description) => "[sound: {description}]"
    :unclear => "[unclear]"
    :nothing => "-"
  }
}

pub fn time_text(time: Time) -> Text {
  seconds = time / 1000
  hours: Text = if seconds >= 3600 { "{(seconds / 3600).zero_pad(2)}:" } else { "" }
  var fraction = ".{(time % 1000).zero_pad(3)}"
  while fraction.ends_with("0") or fraction == "." { _ = fraction.pop() }
  "[{hours}{(seconds / 60 % 60).zero_pad(2)}:{(seconds % 60).zero_pad(2)}{fraction}]"
}
