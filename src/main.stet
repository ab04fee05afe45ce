// Reads the listeners' files, and prints the merged transcript.
must only panic explicitly

import cli
import io
import system
import ./glossary { Style }
import ./panel { Source }

// Merges several listeners' transcripts of one recording, and lists what needs another listen.
//
//   [01:05] CAPT: flaps       a time and a speaker
//   (fifteen) (fifteen ~80)   doubtful: 50% sure, or as stated
//   {fifteen|fifty ~30|-}     alternatives, where - is no word at all
//   [unclear] [sound: click]  unclear speech and a background sound
//
// With --glossary terms.txt, the writings on each line of that file vote together:
//
//   15 = fifteen = one five
//   CAPT: = Captain:
//   [sound: click] = [sound: switch click]
//
// Add --house-style to print each line's first writing, at each place where a listener wrote it.
data Options {
  files: Files,         // one transcript for each listener
  glossary: cli.File?,  // different writings of one word, speaker or sound
  house_style: Bool,    // prefer the first writing on each of the glossary's lines
} where not house_style or glossary is not none, "--house-style needs --glossary"

type Files = List<cli.File> where it.size > 0

Options is cli.Cli { files as "FILE", glossary as "--glossary FILE" }

type NamedTwice { first: Text, second: Text }
type GlossaryIsListener { name: Text }

fn read_options() -> Options {
  options = cli.read<Options>("panel-merge", reject_repeats: true)

  // `reject_repeats` only covers the options that take a value.
  args = Env.args()
  end = args.find_where(arg => arg == "--") else args.size
  if args[..end].count(arg => arg == "--house-style") > 1 {
    fail cli.invalid("panel-merge", "--house-style was given twice")
  }

  options
}

fn read_sources(files: [cli.File]) -> List<Source> {
  var sources = List<Source>()
  for at, file in files {
    sources.push(Source { name: "{file}", text: io.read_text(file.path()) })
    for earlier in files[..at] {
      if io.is_same_file(earlier.path(), file.path()) {
        fail NamedTwice { first: "{earlier}", second: "{file}" }
      }
    }
  }

  sources
}

fn read_glossary(options: Options) -> Source {
  file = options.glossary else return panel.no_glossary
  text = io.read_text(file.path())
  for listener in options.files {
    if io.is_same_file(listener.path(), file.path()) { fail GlossaryIsListener { name: "{file}" } }
  }

  Source { name: "{file}", text }
}

fn report_error(exit_code: u8, message: Str) -> u8 {
  io.report(exit_code, "panel-merge: {system.unquoted_line(message)}")
}

fn main() -> u8 {
  options = read_options() catch e { return cli.report(e) }

  // The files are read in order of name, so that even a failure doesn't depend on their order.
  files = options.files.sorted_by(file => "{file}")
  (sources, terms) = (read_sources(files), read_glossary(options)) catch e {
    return report_error(2, match e {
      io.Error(error) => error.unquoted()
      NamedTwice(names) =>
        "{names.first} and {names.second} are the same file, and would vote twice"
      GlossaryIsListener(file) => "{file.name} can't be both the glossary and a listener's file"
    })
  }

  style: Style = if options.house_style { :house } else { :majority }
  match panel.combine(sources, terms, style) {
    :merged(text) => {
      io.with_stdout(add => add(text)) catch e {
        return report_error(3, "the output is incomplete: {e}")
      }

      0
    }
    :refused(messages) => {
      for message in messages { _ = report_error(1, message) }
      1
    }
  }
}
