import random
import ./samples { Panel, text_of }

fn combined(texts: [Text]) -> Outcome {
  combine(List.filled_by(texts.size, at => Source { name: "{at}", text: texts[at] }))
}

test "the files' order, names and comments change nothing" (panel: Panel, seed: u8) {
  texts = panel.map(script => text_of(script))
  var rng = random.new(seed), others = texts.map(text => "# {rng.below(9)}\n\n{text}")
  rng.shuffle(edit others)
  expect combined(texts) is :merged(_) and combined(others) == combined(texts)
}
