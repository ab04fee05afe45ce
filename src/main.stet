// Reads the listeners' files, and prints the merged transcript.
must only panic explicitly

import cli
import io
import system
import ./panel { Source }

// Merges several listeners' transcripts of one recording, and lists what needs another listen.
//
//   [01:05] CAPT: flaps       a time and a speaker
//   (fifteen) (fifteen ~80)   doubtful: 50% sure, or as stated
//   {fifteen|fifty ~30|-}     alternatives, where - is no word at all
//   [unclear] [sound: click]  unclear speech and a background sound
data Options {
  files: Files,  // one transcript for each listener
}

type Files = List<cli.File> where it.size > 0

Options is cli.Cli { files as "FILE" }

type NamedTwice { first: Text, second: Text }

fn read_sources(files: [cli.File]) -> List<Source> {
  var sources = List<Source>()
  for at, file in files {
    sources.push(Source { name: "{file}", text: io.read_text(file.path()) })
    for earlier in files[..at] {
      if io.is_same_file(earlier.path(), file.path()) {
        fail NamedTwice { first: "{earlier}", second: "{file}" }
      }
    }
  }

  sources
}

fn report_error(exit_code: u8, message: Str) -> u8 {
  io.report(exit_code, "panel-merge: {system.unquoted_line(message)}")
}

fn main() -> u8 {
  options = cli.read<Options>("panel-merge") catch e { return cli.report(e) }

  // The files are read in order of name, so that even a failure doesn't depend on their order.
  sources = read_sources(options.files.sorted_by(file => "{file}")) catch e {
    return report_error(2, match e {
      io.Error(error) => error.unquoted()
      NamedTwice(names) =>
        "{names.first} and {names.second} are the same file, and would vote twice"
    })
  }

  match panel.combine(sources) {
    :merged(text) => {
      io.with_stdout(add => add(text)) catch e {
        return report_error(3, "the output is incomplete: {e}")
      }

      0
    }
    :refused(messages) => {
      for message in messages { _ = report_error(1, message) }
      1
    }
  }
}
