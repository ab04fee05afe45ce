// Ways to merge some listeners' texts and look at the result.
import ./glossary { Style }
import ./merge { Entry }
import ./panel { Source }
import ./report
import ./samples { items_of }
import ./vote { Decision }

// Returns all that the command prints for these listeners' files, and a glossary's text.
pub fn output(texts: [Text], terms: Str = "", style: Style = :majority) -> Text {
  sources = List.filled_by(texts.size, at => Source { name: "{at}", text: texts[at] })
  :merged(text) = panel.combine(sources, Source { name: "terms", text: terms }, style)
    else panic("a sample was refused")
  text
}

// Returns the transcript and then the list's points, with " / " between the lines.
pub fn brief(texts: [Text], terms: Str = "", style: Style = :majority) -> Text {
  output(texts, terms, style)
    .lines()
    .filter_map(line => if line.starts_with("#") { line.strip_prefix("#   ") } else { line })
    .filter(line => not line.is_empty())
    .join(" / ")
}

pub fn merged(texts: [Text]) -> List<Entry> {
  merge.merge(texts.map(text => items_of(text))).entries
}

// Returns the decisions on speech that the result gives, or may give, to this speaker.
pub fn said_by(entries: [Entry], name: Str) -> List<Decision> {
  entries.filter_map(entry => {
    :speech(some(speaker), decision) = entry else return none
    if speaker.winners.any(winner => winner.reading == :word(name)) { decision } else { none }
  })
}

// Returns just the result's words, with their marks of doubt.
pub fn words_kept(texts: [Text]) -> Text {
  report.phrase_text(merged(texts).filter_map(entry => {
    if entry is :speech(_, decision) and not decision.is_silence() { decision } else { none }
  }))
}
