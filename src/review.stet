// Lists the passages that need another listen. The list is written as comments, so that the whole
// output is still a transcript.
import ./merge { Entry, is_same_speaker }
import ./report { phrase_text, reading_text, time_text }
import ./transcript { Time }
import ./vote { Decision }

// How many of the words before a point are quoted, to help find it.
const context_size = 3

// What lies between two time marks. `start` and `end` are none at the ends of the recording.
type Passage { start: Time? = none, end: Time? = none, points: List<Point> = [] }

type Point { after: Text, subject: Subject, concern: Concern, decision: Decision }

table Subject | prefix: Str {
  speech      | ""
  speaker     | "speaker "
  sound       | "sound "
}

table Concern | label: Str {
  tie         | "tied"
  unclear     | "unclear"
  left_out    | "left out"
  doubtful    | "doubtful"
  moved       | "placed differently"
}

fn concern(decision: Decision) -> Concern? {
  // Only what the panel is sure of, and could make out, is let through.
  claim (result is none)
    == (decision.is_sure and decision.winners.size <= 1 and not decision.is_unclear())

  if decision.winners.size > 1 { return :tie }
  if decision.is_sure and not decision.is_unclear() { return none }
  if decision.is_moved { return :moved }
  if decision.is_unclear() { return :unclear }
  if decision.is_silence() { :left_out } else { :doubtful }
}

fn passages(entries: [Entry]) -> List<Passage> {
  var passages = List<Passage>(), passage = Passage {}
  var shown = List<Decision>(), last_speaker: Decision? = none
  for entry in entries {
    match entry {
      :time(time) => {
        passage.end = time
        passages.push(replace(edit passage, Passage { start: time }))
        shown.clear()
        last_speaker = none
      }
      :sound(decision) => {
        passage.check(shown, :sound, decision)
        shown.push(decision)
      }
      :speech(_, decision) if decision.is_silence() => passage.check(shown, :speech, decision)
      :speech(speaker, decision) => {
        if speaker is some(named) and not is_same_speaker(speaker, last_speaker) {
          passage.check(shown, :speaker, named)
          last_speaker = speaker
        }

        passage.check(shown, :speech, decision)
        shown.push(decision)
      }
    }
  }

  passages.push(passage)
  passages.retain(each => not each.points.is_empty())
  passages
}

// `shown` is what the transcript has in this passage so far.
fn Passage.check(edit self, shown: [Decision], subject: Subject, decision: Decision) {
  found = concern(decision) else return
  after = phrase_text(shown.last_items(context_size))
  @points.push(Point { after, subject, concern: found, decision })
}

pub fn list_text(entries: [Entry]) -> Text {
  listed = passages(entries)
  if listed.is_empty() { return "# Nothing needs another listen.\n" }

  var text = "# Listen again to {listed.size.with_noun("passage", "passages")}.\n"
  for passage in listed {
    start = passage.start.map(time_text) else "the start"
    end = passage.end.map(time_text) else "the end"
    text.add("#\n# From {start} to {end}\n")
    for point in passage.points { text.add("#   {point.text()}\n") }
  }

  text
}

fn Point.text(self) -> Text {
  place: Text = if @after.is_empty() { "at first" } else { "after \"{@after}\"" }
  shares = @decision.shares.map(share => {
    percent = share.weight.mul_div(100, @decision.full_weight, :half_even)
      else panic("a decision has at least one listener")
    name: Text = if share.key is :nothing { "no word" } else { reading_text(share.reading) }
    "{name} {percent}%"
  })

  "{@subject.prefix}{@concern.label} {place}: {shares.join(" | ")}"
}
