// The whole job, from the files' texts to what's printed.
import ./drafts { Draft }
import ./glossary { Glossary, Style }
import ./joins
import ./merge { Merged, is_merge }
import ./mistakes { Mistake }
import ./notation
import ./omissions { Omission }
import ./report { is_transcript_of }
import ./review { is_list_for }
import ./transcript { Transcript, are_in_time_order }

// One listener's file, or the glossary.
pub data Source { name: Text, text: Text }

pub const no_glossary = Source { name: "", text: "" }

// A refusal has a message for each file that can't be used.
pub type Outcome = merged(Text) | refused(List<Text>)

// The alignment depends on the order of the transcripts, so they're always put in this one. The
// wording comes first, so that a comment or a file's name can't sway the result.
type OrderedSource { wording: Text, name: Text, text: Text }

OrderedSource is Ordered

pub fn combine(
  sources: [Source],
  glossary_file: Source = no_glossary,
  style: Style = :majority,
) -> Outcome {
  combine_in_order(sources.map(ordered).sorted(), glossary_file, style)
}

pub proof fn order_of_files_is_ignored(
  a: [Source],
  b: [Source],
  glossary_file: Source,
  style: Style,
) {
  require is_permutation(a, b)

  claim if combine(a, glossary_file, style) returns first {
    if combine(b, glossary_file, style) returns second { first == second }
  }

  permutation_sorted(a.map(ordered).sorted(), b.map(ordered).sorted(), (x, y) => x < y)
}

fn ordered(source: Source) -> OrderedSource {
  OrderedSource { wording: notation.wording(source.text), name: source.name, text: source.text }
}

// The text is a merge of these transcripts, and then the list for that same merge.
spec fn is_output_for(text: [u8], transcripts: [Transcript]) -> Bool {
  opaque
  any merged: Merged {
    any body: Text {
      any list: Text {
        is_merge(transcripts, merged.entries)
          and is_transcript_of(body.bytes, merged.entries)
          and is_full_list(list.bytes, transcripts, merged)
          and text == body.bytes + "\n" + list.bytes
      }
    }
  }
}

// Each word is kept or lost, and the list has any that most listeners lost in one passage.
spec fn is_full_list(text: [u8], transcripts: [Transcript], merged: Merged) -> Bool {
  merge.accounts_for_words(transcripts, merged) and any omitted: List<Omission> {
    omissions.cover_agreed_words(transcripts, merged, omitted)
      and is_list_for(text, merged.entries, omitted)
  }
}

spec fn are_read_from(written: [Draft], sources: [OrderedSource]) -> Bool {
  written.size == sources.size and every at, source in sources {
    notation.read_draft(source.text) returns draft and draft == written[at]
  }
}

fn combine_in_order(sources: [OrderedSource], glossary_file: Source, style: Style) -> Outcome {
  // Each file is one listener, so none is skipped or counted twice.
  claim if result is :merged(text) {
    glossary.read(glossary_file.text, style) returns terms and any written: List<Draft> {
      are_read_from(written, sources)
        and is_output_for(text.bytes, joins.transcripts_of(written, terms))
    }
  }

  var written = List<Draft>(), refusals = List<Text>()
  terms = glossary.read(glossary_file.text, style) catch e {
    refusals.push(refusal(glossary_file.name, e, e.problem.message()))
    Glossary()
  }

  for at, source in sources {
    invariant refusals.size > 0 or are_read_from(written, sources[..at])

    // An empty file would vote against every word, and is more likely an accident than a hearing.
    if notation.is_blank(source.text) {
      refusals.push("{source.name}: the file is empty")
      continue
    }

    draft = notation.read_draft(source.text) catch e {
      refusals.push(refusal(source.name, e, e.problem.message))
      continue
    }

    written.push(draft)
  }

  if not refusals.is_empty() { return :refused(refusals.sorted()) }

  :merged(merged_text(joins.transcripts_of(written, terms)))
}

fn refusal<P>(name: Str, mistake: Mistake<P>, message: Str) -> Text {
  "{name}:{mistake.line}:{mistake.column}: {message}"
}

fn merged_text(transcripts: [Transcript]) -> Text {
  proved require are_in_time_order(transcripts)
  claim is_output_for(result.bytes, transcripts)

  merged = merge.merge(transcripts)
  omitted = omissions.find(transcripts, merged)
  "{report.transcript_text(merged.entries)}\n{review.list_text(merged.entries, omitted)}"
}
