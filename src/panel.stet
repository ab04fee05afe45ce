// The whole job, from the files' texts to what's printed.
import ./merge
import ./notation
import ./report
import ./review
import ./transcript { Transcript }

// One listener's file.
pub data Source { name: Text, text: Text }

// A refusal has a message for each file that can't be used.
pub type Outcome = merged(Text) | refused(List<Text>)

// The alignment depends on the order of the transcripts, so they're always put in this one. The
// wording comes first, so that a comment or a file's name can't sway the result.
type OrderedSource { wording: Text, name: Text, text: Text }

OrderedSource is Ordered

pub fn combine(sources: [Source]) -> Outcome { combine_in_order(sources.map(ordered).sorted()) }

pub proof fn order_of_files_is_ignored(a: [Source], b: [Source]) {
  require is_permutation(a, b)

  claim if combine(a) returns first {
    if combine(b) returns second { first == second }
  }

  permutation_sorted(a.map(ordered).sorted(), b.map(ordered).sorted(), (x, y) => x < y)
}

fn ordered(source: Source) -> OrderedSource {
  OrderedSource { wording: notation.wording(source.text), name: source.name, text: source.text }
}

fn combine_in_order(sources: [OrderedSource]) -> Outcome {
  var transcripts = List<Transcript>(), refusals = List<Text>()
  for source in sources {
    // An empty file would vote against every word, and is more likely an accident than a hearing.
    if source.text.lines().all(line => line.is_blank()) {
      refusals.push("{source.name}: the file is empty")
      continue
    }

    items = notation.read(source.text) catch e {
      refusals.push("{source.name}:{e.line}:{e.column}: {e.problem.message}")
      continue
    }

    transcripts.push(items)
  }

  if not refusals.is_empty() { return :refused(refusals.sorted()) }

  entries = merge.merge(transcripts)
  :merged("{report.transcript_text(entries)}\n{review.list_text(entries)}")
}
