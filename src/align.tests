import ./samples { Panel, items_of, text_of }
import ./transcript { Item }

// Shows each column as its listeners' items, with _ for a listener who has none there.
fn aligned(texts: [Str]) -> Text {
  transcripts = texts.map(text => items_of(text))
  files(transcripts)
    .map(column => {
      List
        .filled_by(texts.size, listener => {
          cell = column.first_where(cell => cell.listener == listener) else return "_"
          shown(transcripts[listener][cell.index])
        })
        .join("/")
    })
    .join(" ")
}

fn shown(item: Item) -> Text {
  if item is :time(time) { return "{time / 1000}s" }
  match item.guesses()[0].reading {
    :word(text) | :sound(text) => text
    :unclear | :nothing => "?"
  }
}

expect aligned(["a b c", "a c", "a x c d"]) == "a/a/a b/_/x c/c/c _/_/d"
expect aligned(["", "a"]) == "_/a"

test "a misheard word goes opposite the one that it's most like" {
  expect aligned(["fifteen degrees", "fifty"]) == "fifteen/fifty degrees/_"
  expect aligned(["flaps fifteen", "fifty"]) == "flaps/_ fifteen/fifty"
}

test "a word goes with the same speaker's, other things being equal" {
  expect aligned(["A: check\nB: check", "A: check"]) == "check/check check/_"
  expect aligned(["A: check\nB: check", "B: check"]) == "check/_ check/check"
}

test "words never cross a shared time" {
  expect aligned(["a b [0:01] c", "a [0:01] b c"]) == "a/a b/_ 1s/1s _/b c/c"
}

test "other times are lined up like words, with the nearest" {
  expect aligned(["a [0:12] [0:50] b", "a [0:13] b", "a b"]) == "a/a/a 12s/13s/_ 50s/_/_ b/b/b"
}

test "a sound never goes opposite a word" {
  expect aligned(["click a", "[sound: click] a"]) == "_/click click/_ a/a"
}

test "missing words are put where the listener marked unclear speech" {
  expect aligned(["go [unclear]", "w x y z"]) == "go/w _/x _/y ?/z"
  expect aligned(["go [unclear]", "go [unclear]", "w x y z"]) == "go/go/w _/_/x _/_/y ?/?/z"
}

test "a later listener settles the order of a word and a sound" {
  expect aligned(["z q q q", "[sound: k] q q q", "z [sound: k] q"]).starts_with("z/_/z _/k/k ")
  expect aligned(["z q q q", "[sound: k] q q q", "[sound: k] z q"]).starts_with("_/k/k z/_/z ")
}

test "each item is placed once and in order, and none crosses a shared time" (panel: Panel) {
  transcripts = panel.map(script => items_of(text_of(script)))
  var placed = List.filled(panel.size, 0)
  for column in files(transcripts) {
    expect Set.of(column.map(cell => cell.listener)).size == column.size > 0
    first = transcripts[column[0].listener][column[0].index]
    for cell in column {
      item = transcripts[cell.listener][cell.index]
      expect cell.index == placed[cell.listener]
      placed[cell.listener] += 1
      expect (item is :time(_)) == (first is :time(_))
        and (item is :sound(_)) == (first is :sound(_))
      if item is :time(_) and transcripts.all(items => items.has(item)) {
        expect column.size == panel.size and item == first
      }
    }
  }

  expect placed == transcripts.map(items => items.size)
}
