// Generated transcripts. They have few different pieces, so that listeners often agree or tie.

pub table Piece | text: Str {
  flaps         | "flaps"
  flaps_again   | "Flaps,"
  fifteen       | "fifteen"
  fifty         | "fifty"
  doubted       | "(fifteen)"
  nearly_sure   | "(flaps set ~90)"
  either        | "\{fifteen|fifty}"
  leaning       | "\{flaps set ~70|slats ~20|-}"
  unclear       | "[unclear]"
  click         | "[sound: click]"
  thump         | "[sound: thump]"
  captain       | "\nCAPT:"
  first_officer | "\nFO:"
  either_pilot  | "\n\{CAPT|FO}:"
  next_second   | ""
  later_second  | ""
}

pub type Script = List<Piece> where it.size <= 12
pub type Panel = List<Script> where 1 <= it.size <= 5

pub fn text_of(script: [Piece]) -> Text {
  var text = "[0:00]", seconds = 0
  for piece in script {
    text.add(" {piece.text}")
    if piece is :next_second | :later_second {
      seconds += if piece is :next_second { 1 } else { 2 }
      text.add("[0:{seconds.zero_pad(2)}]")
    }
  }

  text
}

pub const sentence = "turn left heading two four zero and climb to five thousand feet"

// Returns the captain's words, with the first officer's call written before the one at `point`.
pub fn talked_over(words: [Str], call: Str, point: Int) -> Text {
  "CAPT: {words[..point].join(" ")}\nFO: {call}\nCAPT: {words[point..].join(" ")}"
}
