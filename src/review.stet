// Lists the passages that need another listen. The list is written as comments, so that the whole
// output is still a transcript.
import ./alignment { Cell }
import ./merge { Entry, is_merge, is_same_speaker, is_silent, last_time, reads_alike }
import ./omissions { Finding, Omission, Spot, are_located, start_at }
import ./report { phrase_text, reading_text, time_text }
import ./transcript { Reading, Time, Transcript }
import ./vote { Decision, has_share, wins }

part proofs/review

// How many of the words before a point are quoted, to help find it.
const context_size = 3

// What lies between two time marks. `start` and `end` are none at the ends of the recording.
type Passage { start: Time? = none, end: Time? = none, points: List<Point> = [] }

type Point { after: Text, topic: Topic }

type Topic = vote(Subject, Concern, Decision) | omission(Finding)

table Subject | prefix: Str {
  speech      | ""
  speaker     | "speaker "
  sound       | "sound "
}

table Concern | label: Str {
  tie         | "tied"
  unclear     | "unclear"
  left_out    | "left out"
  doubtful    | "doubtful"
  moved       | "placed differently"
  disputed    | "disputed"
}

// Only what the panel is sure of, and could make out, is let through.
spec fn is_in_doubt(decision: Decision) -> Bool {
  not decision.is_sure or decision.winners.size > 1 or wins(decision, :unclear)
}

// A sound that loses may be a second sound, and not a mishearing, so no majority settles its vote.
spec fn is_sound_in_doubt(decision: Decision) -> Bool {
  is_in_doubt(decision) or any share in decision.shares { not wins(decision, share.key) }
}

// A decision in doubt, in the passage that begins at `start`.
spec data Doubt { start: Time?, subject: Subject, decision: Decision }

// The speech and sounds in doubt, in order.
spec fn doubts_in(entries: [Entry]) -> [Doubt] {
  last = entries.last() else return []
  before = doubts_in(entries[..entries.size - 1])
  start = last_time(entries)
  match last {
    :speech(_, decision) if is_in_doubt(decision) =>
      before + [Doubt { start, subject: :speech, decision }]
    :sound(decision) if is_sound_in_doubt(decision) =>
      before + [Doubt { start, subject: :sound, decision }]
    else => before
  }
}

spec fn listed_in(passage: Passage) -> [Doubt] {
  passage.points.flat_map(point => doubts_at(passage.start, point))
}

spec fn doubts_at(start: Time?, point: Point) -> [Doubt] {
  if point.topic is :vote(subject, _, decision) { [Doubt { start, subject, decision }] } else { [] }
}

spec fn has_speaker(listed: [Doubt], start: Time?, speaker: Decision) -> Bool {
  not is_in_doubt(speaker) or any doubt in listed {
    doubt.start == start and doubt.subject is :speaker and reads_alike(doubt.decision, speaker)
  }
}

// Each word and sound in doubt has its own point, in its own passage, and no other has one. A
// speaker in doubt has one in each passage where they say anything.
spec fn are_all_listed(listed: [Doubt], entries: [Entry]) -> Bool {
  opaque
  listed.filter(doubt => doubt.subject is not :speaker) == doubts_in(entries)
    and every at, entry in entries {
      if entry is :speech(some(speaker), decision) and not is_silent(decision) {
        has_speaker(listed, last_time(entries[..at]), speaker)
      }
    }
}

// The point is that finding's own line, or a vote that gives its word a percentage.
spec fn covers(point: Point, finding: Finding) -> Bool {
  match point.topic {
    :omission(own) => own == finding
    :vote(subject, _, decision) =>
      subject is :speech and finding is :unplaced(key, _) and has_share(decision, key)
  }
}

spec fn mentions(passage: Passage, finding: Finding) -> Bool {
  any point in passage.points { covers(point, finding) }
}

spec fn is_noted(listed: [Passage], entries: [Entry], omission: Omission) -> Bool {
  any passage in listed {
    passage.start == start_at(entries, omission.spot) and mentions(passage, omission.finding)
  }
}

// Every sound that any listener noted is in the transcript, or has its share in a listed doubt.
pub proof fn no_sound_is_lost(
  transcripts: [Transcript],
  entries: [Entry],
  cell: Cell,
  key: Reading,
) {
  require is_merge(transcripts, entries), merge.is_noted_sound(transcripts, cell, key)
  claim (any entry in entries { entry is :sound(decision) and wins(decision, key) })
    or any doubt in doubts_in(entries) {
      doubt.subject is :sound and has_share(doubt.decision, key)
    }

  merge.sound_has_share(transcripts, entries, cell, key)
  sounds_are_doubted(entries)
}

fn concern(subject: Subject, decision: Decision) -> Concern? {
  claim (result is not none) == is_listed(subject, decision)

  if decision.winners.size > 1 { return :tie }
  if decision.is_sure and not decision.is_unclear() {
    return if subject is :sound and decision.has_loser() { :disputed } else { none }
  }

  if decision.is_moved { return :moved }
  if decision.is_unclear() { return :unclear }
  if decision.is_silence() { :left_out } else { :doubtful }
}

fn passages(entries: [Entry], omitted: [Omission]) -> List<Passage> {
  proved require are_located(entries, omitted)
  claim are_all_listed(result.flat_map(passage => listed_in(passage)), entries)
  claim every omission in omitted { is_noted(result, entries, omission) }

  by_spot = omitted.group_by(omission => omission.spot)
  var passages = List<Passage>(), passage = Passage {}
  var shown = List<Decision>(), last_speaker: Decision? = none
  for at, entry in entries {
    spec listed = passages.flat_map(each => listed_in(each)) + listed_in(passage)

    invariant passage.start == last_time(entries[..at])
    invariant are_all_listed(listed, entries[..at])
    invariant if last_speaker is some(named) { has_speaker(listed, passage.start, named) }
    invariant every omission in omitted {
      omission.spot.entry >= at
        or is_noted(passages, entries, omission)
        or (passage.start == start_at(entries, omission.spot)
          and mentions(passage, omission.finding))
    }

    spec before = passages.flat_map(each => listed_in(each)) + listed_in(passage)
    spec var names: List<Doubt> = []
    passage.note(shown, by_spot, Spot { entry: at })
    match entry {
      :time(time) => {
        passage.finish(time)
        passages.push(replace(edit passage, Passage { start: time }))
        shown.clear()
        last_speaker = none
      }
      :sound(decision) => {
        passage.check(shown, :sound, decision)
        shown.push(decision)
      }
      :speech(_, decision) if decision.is_silence() => passage.check(shown, :speech, decision)
      :speech(speaker, decision) => {
        if speaker is some(named) and not is_same_speaker(speaker, last_speaker) {
          passage.check(shown, :speaker, named)
          last_speaker = speaker
          spec names = if_in_doubt(passage.start, :speaker, named)
        }

        passage.check(shown, :speech, decision)
        passage.note(shown, by_spot, Spot { entry: at, is_beside: true })
        shown.push(decision)
      }
    }

    spec after = before + names + own_doubt(last_time(entries[..at]), entry)
    prove passages.flat_map(each => listed_in(each)) + listed_in(passage) == after
    prove if last_speaker is some(named) {
      has_speaker(before + names, passage.start, named) and has_speaker(after, passage.start, named)
    }

    prove entries[..at + 1] == entries[..at] + [entry]
    proof entry_is_listed(before, names, entries[..at], entry)
  }

  passage.note(shown, by_spot, Spot { entry: entries.size })
  passage.finish(none)
  passages.push(passage)
  prove are_all_listed(passages.flat_map(each => listed_in(each)), entries)
  proof filter_flat_map(passages, each => not each.points.is_empty(), each => listed_in(each))
  passages.retain(each => not each.points.is_empty())
  passages
}

// `shown` is what the transcript has in this passage so far.
fn Passage.check(edit self, shown: [Decision], subject: Subject, decision: Decision) {
  claim @start == old @start and keeps_mentions(old self, self)
  claim listed_in(self) == listed_in(old self) + if_in_doubt(@start, subject, decision)

  found = concern(subject, decision) else return
  @points.push(Point(shown, :vote(subject, found, decision)))
}

fn Passage.note(edit self, shown: [Decision], by_spot: Map<Spot, List<Omission>>, spot: Spot) {
  claim @start == old @start and listed_in(self) == listed_in(old self)
  claim keeps_mentions(old self, self)
  claim if by_spot.get(spot) is some(found) {
    every omission in found { mentions(self, omission.finding) }
  }

  here = by_spot.get(spot) else return
  for omission in here { @points.push(Point(shown, :omission(omission.finding))) }
}

fn Point.new(shown: [Decision], take topic: Topic) -> Point {
  Point { after: phrase_text(shown.last_items(context_size)), topic }
}

// A word isn't listed as not placed if it has its share in one of the passage's votes.
fn Passage.finish(edit self, end: Time?) {
  claim @start == old @start and listed_in(self) == listed_in(old self)
  claim keeps_mentions(old self, self)

  @end = end
  rated = rated_keys(@points)
  proof filter_flat_map(
    @points,
    point => not point.repeats(rated),
    point => doubts_at(@start, point),
  )
  @points.retain(point => not point.repeats(rated))
}

// A speaker's name isn't a word of the speech, even if it's spelled the same.
fn rated_keys(points: [Point]) -> Set<Reading> {
  claim every key: Reading {
    if result.has(key) {
      any point in points {
        point.topic is :vote(:speech, _, decision) and has_share(decision, key)
      }
    }
  }

  var keys = Set<Reading>()
  for point in points {
    :vote(:speech, _, decision) = point.topic else continue
    for share in decision.shares { keys.add(share.key) }
  }

  keys
}

fn Point.repeats(self, rated: Set<Reading>) -> Bool {
  @topic is :omission(:unplaced(key, _)) and rated.has(key)
}

spec fn printed(passage: Passage) -> [u8] {
  passage.heading().bytes
    + passage.points.flat_map(point => "#   ".bytes + point.text().bytes + "\n")
}

// The text has a line for each point, under its passage's heading.
pub spec fn is_list_for(text: [u8], entries: [Entry], omitted: [Omission]) -> Bool {
  opaque
  any listed: List<Passage> {
    are_all_listed(listed.flat_map(passage => listed_in(passage)), entries)
      and (every omission in omitted { is_noted(listed, entries, omission) })
      and text == title(listed.size).bytes + listed.flat_map(passage => printed(passage))
  }
}

pub fn list_text(entries: [Entry], omitted: [Omission]) -> Text {
  proved require are_located(entries, omitted)
  claim is_list_for(result.bytes, entries, omitted)

  listed = passages(entries, omitted)
  var text = title(listed.size)
  for at, passage in listed {
    invariant text.bytes == title(listed.size).bytes + listed[..at].flat_map(each => printed(each))

    text.add(passage.heading())
    spec headed = text
    for done, point in passage.points {
      invariant text.bytes
        == headed.bytes
          + passage.points[..done].flat_map(each => "#   ".bytes + each.text().bytes + "\n")

      text.add("#   {point.text()}\n")
    }
  }

  text
}

fn title(count: Size) -> Text {
  if count == 0 { return "# Nothing needs another listen.\n" }
  "# Listen again to {count.with_noun("passage", "passages")}.\n"
}

fn Passage.heading(self) -> Text {
  start = @start.map(time_text) else "the start"
  end = @end.map(time_text) else "the end"
  "#\n# From {start} to {end}\n"
}

fn Point.text(self) -> Text {
  place: Text = if @after.is_empty() { "at first" } else { "after \"{@after}\"" }
  match @topic {
    :vote(subject, found, decision) =>
      "{subject.prefix}{found.label} {place}: {shares_text(decision)}"
    :omission(:stretch(words)) => "stretch left out {place}: {words} words"
    :omission(:unplaced(_, decision)) => "not placed {place}: {shares_text(decision)}"
  }
}

fn shares_text(decision: Decision) -> Text {
  shares = decision.shares.map(share => {
    percent = share.weight.mul_div(100, decision.full_weight, :half_even) else never
    name: Text = if share.key is :nothing { "no word" } else { reading_text(share.reading) }
    "{name} {percent}%"
  })

  shares.join(" | ")
}
