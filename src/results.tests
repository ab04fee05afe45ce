// Ways to merge some listeners' texts and look at the result.
import ./glossary { Style }
import ./merge { Entry }
import ./panel { Outcome, Source }
import ./report
import ./samples { items_of }
import ./vote { Decision }

// Merges these listeners' files with a glossary's text, as the command does.
pub fn outcome(texts: [Text], terms: Str = "", style: Style = :majority) -> Outcome {
  sources = List.filled_by(texts.size, at => Source { name: "{at}", text: texts[at] })
  panel.combine(sources, Source { name: "terms", text: terms }, style)
}

// Returns all that the command prints.
pub fn output(texts: [Text], terms: Str = "", style: Style = :majority) -> Text {
  :merged(text) = outcome(texts, terms, style) else panic("a sample was refused")
  text
}

// Returns the transcript and then the list's points, with " / " between the lines. The texts may
// part their lines in that way too.
pub fn brief(texts: [Text], terms: Str = "", style: Style = :majority) -> Text {
  output(texts.map(text => text.replace(" / ", "\n")), terms, style)
    .lines()
    .filter_map(line => if line.starts_with("#") { line.strip_prefix("#   ") } else { line })
    .filter(line => not line.is_empty())
    .join(" / ")
}

pub fn entries_of(texts: [Text]) -> List<Entry> {
  merge.merge(texts.map(text => items_of(text))).entries
}

pub fn speech_in(entries: [Entry]) -> List<Decision> {
  entries.filter_map(entry => if entry is :speech(_, decision) { decision } else { none })
}

// Returns the decisions on speech that the result gives, or may give, to this speaker.
pub fn said_by(entries: [Entry], name: Str) -> List<Decision> {
  entries.filter_map(entry => {
    :speech(some(speaker), decision) = entry else return none
    if speaker.winners.any(winner => winner.reading == :word(name)) { decision } else { none }
  })
}

// Returns just the result's words, with their marks of doubt.
pub fn words_kept(texts: [Text]) -> Text {
  report.phrase_text(speech_in(entries_of(texts)).filter(decision => not decision.is_silence()))
}

pub fn speakers_in(entries: [Entry]) -> List<Decision?> {
  entries.map(entry => if entry is :speech(speaker, _) { speaker } else { none })
}
