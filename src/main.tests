// These tests run the real main on a simulated machine.
import server/scenarios { CommandResult, run_command, start_command, write_file }

fn with_tool(scene: fn()) {
  files = [
    ("ann", "[00:05] CAPT: flaps fifteen\n"),
    ("bob", "[00:05] CAPT: flaps fifty\n"),
    ("cho", "[00:05] CAPT: flaps (fifteen)\n"),
  ]

  scenarios.run(main, autostart: false, files: files.map(x => (x.0, x.1.bytes)), scene)
}

fn failure(exit_code: u8, messages: [Str]) -> CommandResult {
  CommandResult { exit_code, stderr: messages.map(message => "panel-merge: {message}\n").join("") }
}

test "merges the files, in any order" with scenarios {
  with_tool(() => {
    stdout = """
      [00:05] CAPT: flaps (fifteen)

      # Listen again to 1 passage.
      #
      # From [00:05] to the end
      #   doubtful after "flaps": fifteen 50% | fifty 33%

      """
    expect run_command(each("ann bob cho", "cho bob ann", "bob ann cho"))
      == CommandResult { stdout }
  })
}

const readme: [u8] = embed "../README.md"
const examples = embed "../examples/"

test "every command in README.md prints just what's shown below it" with scenarios {
  with_tool(() => {
    for (name, contents) in examples { write_file("examples/{name}", contents) }
    text = readme.utf8() else panic("it's UTF-8")
    sessions =
      text.split_text("```").filter_map(block => block.strip_prefix("\n$ out/panel-merge "))
    expect sessions.size == 5
    for session in sessions {
      (args, some(stdout)) = session.cut('\n') else panic("a command has a line of its own")
      expect run_command(args) == CommandResult { stdout }
    }
  })
}

test "README.md shows its glossary, and what that does" with scenarios {
  with_tool(() => {
    for (name, contents) in examples { write_file(name, contents) }
    args = "--glossary terms.txt flaps1.txt flaps2.txt flaps3.txt"
    expect run_command(args)
      == CommandResult { stdout: "Captain: Flaps 15\n\n# Nothing needs another listen.\n" }
    expect run_command("--house-style {args}")
      == CommandResult { stdout: "CAPT: Flaps 15\n\n# Nothing needs another listen.\n" }
    terms = scenarios.read_file("terms.txt") else panic("it's an example")
    expect readme.contains(terms.lines().map(line => "    {line}\n").join(""))
  })
}

test "every file with a mistake is named, and nothing is printed" with scenarios {
  with_tool(() => {
    write_file("bad", "# Dee\nCAPT: (flaps\n")
    write_file("empty", " \n")
    expect run_command(each("ann bad empty", "empty bad ann"))
      == failure(1, ["bad:2:7: this bracket isn't closed on its line", "empty: the file is empty"])
  })
}

test "one empty file, or one whose time goes back, is enough to refuse a panel" with scenarios {
  with_tool(() => {
    write_file("a.txt", "[00:10] CAPT: Gear up.\n")
    write_file("b.txt", "[00:10] CAPT: Gear up.\n[00:09] FO: Roger.\n")
    expect run_command("a.txt b.txt")
      == failure(1, ["b.txt:2:1: this time is earlier than the one before it"])
    write_file("a.txt", "CAPT: Gear up.\n")
    write_file("b.txt", " \n")
    expect run_command("a.txt b.txt") == failure(1, ["b.txt: the file is empty"])
  })
}

test "a file that can't be read" with scenarios {
  with_tool(() => {
    expect run_command(each("ann x y", "y x ann")) == failure(2, ["x: no such file or folder"])
    write_file("latin", [0xe9, 0x20])
    result = run_command("ann latin")
    expect result.exit_code == 2 and result.stdout == "" and result.stderr.contains("UTF-8")
  })
}

test "nobody votes twice" with scenarios {
  with_tool(() => {
    expect run_command("ann bob ./ann")
      == failure(2, ["./ann and ann are the same file, and would vote twice"])
    write_file("a.txt", "CAPT: Gear up.\n")
    write_file("b.txt", "CAPT: Gear down.\n")
    expect run_command("a.txt b.txt ./a.txt")
      == failure(2, ["./a.txt and a.txt are the same file, and would vote twice"])
  })
}

test "a glossary can be named anywhere among the files" with scenarios {
  with_tool(() => {
    write_file("terms", "fifty = fifteen\n")
    stdout = "[00:05] CAPT: flaps fifteen\n\n# Nothing needs another listen.\n"
    args = each("--glossary terms ann bob", "ann --glossary terms bob", "bob ann --glossary=terms")
    expect run_command(args) == CommandResult { stdout }
  })
}

test "an empty glossary changes nothing" with scenarios {
  with_tool(() => {
    write_file("terms", each("", "# None yet\n\n"))
    expect run_command("--glossary terms ann bob") == run_command("ann bob")
  })
}

test "a glossary's mistake is reported with the listeners'" with scenarios {
  with_tool(() => {
    write_file("g.txt", "15 = fifteen\n# Fifty\n50 = Fifteen\n")
    write_file("empty", "")
    message = "g.txt:3:6: an earlier line has this writing too"
    expect run_command("--glossary g.txt ann bob") == failure(1, [message])
    expect run_command("--glossary g.txt ann empty")
      == failure(1, ["empty: the file is empty", message])
  })
}

test "a glossary that's missing, given twice or also a listener's file" with scenarios {
  with_tool(() => {
    write_file("g.txt", "15 = fifteen\n")
    expect run_command("--glossary x ann") == failure(2, ["x: no such file or folder"])
    expect run_command("--glossary g.txt ann {each("g.txt", "./g.txt")}")
      == failure(2, ["g.txt can't be both the glossary and a listener's file"])
    twice = run_command("--glossary g.txt ann --glossary {each("g.txt", "bob")}")
    expect twice.exit_code == 2 and twice.stdout == "" and twice.stderr.contains("given twice")
  })
}

test "house style can be asked for anywhere among the arguments" with scenarios {
  with_tool(() => {
    write_file("terms", "fifty = fifteen\n")
    stdout = "[00:05] CAPT: flaps fifty\n\n# Nothing needs another listen.\n"
    args = each(
      "--house-style --glossary terms ann bob cho",
      "--glossary terms ann --house-style bob cho",
      "ann bob cho --glossary terms --house-style",
    )
    expect run_command(args) == CommandResult { stdout }
  })
}

test "house style that's given twice, or without a glossary" with scenarios {
  with_tool(() => {
    write_file("g.txt", "15 = fifteen\n")
    twice = run_command("--house-style --glossary g.txt ann --house-style")
    expect twice.exit_code == 2 and twice.stdout == "" and twice.stderr.contains("given twice")
    alone = run_command("--house-style ann bob")
    expect alone.exit_code == 2 and alone.stdout == "" and alone.stderr.contains("needs --glossary")
  })
}

test "a listener's file can be named --house-style" with scenarios {
  with_tool(() => {
    write_file("g.txt", "15 = fifteen\n")
    write_file("--house-style", "[00:05] CAPT: flaps 15\n")
    expect run_command("--house-style --glossary g.txt -- --house-style ann").exit_code == 0
  })
}

test "the command line" with scenarios {
  with_tool(() => {
    expect run_command("").exit_code == 2
    expect run_command("--help").stdout.contains("[unclear]")
    expect run_command("--help").stdout.contains(each("--glossary FILE", "15 = fifteen = one five"))
    expect run_command("--help").stdout.contains("--house-style")
  })
}

test "a reader that goes away ends the tool with 141" with scenarios {
  with_tool(() => {
    process = start_command("ann")
    process.close_output()
    expect process.wait_for_exit(1m) == 141
  })
}

test "a file with a bracket inside a word is refused" with scenarios {
  with_tool(() => {
    write_file("ann", "CAPT: We are (un)able\n")
    message = "ann:1:15: brackets go around a whole word or number, and can't stand inside one"
    expect run_command("ann bob cho") == failure(1, [message])
  })
}
