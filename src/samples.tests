// Generated transcripts. They have few different pieces, so that listeners often agree or tie.
import random
import ./glossary { Glossary, Style }
import ./joins
import ./notation
import ./transcript { Transcript }

pub table Piece | text: Str {
  flaps         | "flaps"
  flaps_again   | "Flaps,"
  fifteen       | "fifteen"
  fifty         | "fifty"
  doubted       | "(fifteen)"
  nearly_sure   | "(flaps set ~90)"
  either        | "\{fifteen|fifty}"
  leaning       | "\{flaps set ~70|slats ~20|-}"
  unclear       | "[unclear]"
  click         | "[sound: click]"
  thump         | "[sound: thump]"
  captain       | "\nCAPT:"
  first_officer | "\nFO:"
  either_pilot  | "\n\{CAPT|FO}:"
  next_second   | ""
  later_second  | ""
}

pub type Script = List<Piece> where it.size <= 12
pub type Panel = List<Script> where 1 <= it.size <= 5

pub fn text_of(script: [Piece]) -> Text {
  var text = "[0:00]", seconds = 0
  for piece in script {
    text.add(" {piece.text}")
    if piece is :next_second | :later_second {
      seconds += if piece is :next_second { 1 } else { 2 }
      text.add("[0:{seconds.zero_pad(2)}]")
    }
  }

  text
}

pub fn texts_of(panel: Panel) -> List<Text> { panel.map(script => text_of(script)) }

// These share words, within a turn and between turns, as a cockpit's phrases do.
pub const phrases = [
  "trim five point two units",
  "cleared for takeoff runway two seven",
  "left two four zero up to five thousand",
  "flaps fifteen green light",
  "fifteen green light",
  "gear up",
  "pull up pull up",
  "check",
]

pub const sentence = "turn left heading two four zero and climb to five thousand feet"

// Returns the captain's words, with the first officer's call written before the one at `point`.
pub fn talked_over(words: [Str], call: Str, point: Int) -> Text {
  "CAPT: {words[..point].join(" ")}\nFO: {call}\nCAPT: {words[point..].join(" ")}"
}

// One listener's hearing of a call over the start of that sentence. `hidden` counts the captain's
// words that they missed because of it.
pub data CallHearing { call: Call, point: CallPoint, hidden: Hidden }

pub type Call = List<Piece> where it.size <= 3
type CallPoint = Int where 0 <= it <= 6
type Hidden = Int where 0 <= it <= 2
pub type Crosstalk = List<CallHearing> where 2 <= it.size <= 5

pub fn CallHearing.text(self) -> Text {
  var words = sentence.words().list()
  words.truncate(8)
  words.remove_range(@point, @point + @hidden)
  talked_over(words, text_of(@call).trim_prefix("[0:00]"), @point)
}

// Changes a hearing's sentence to have the words that calls are drawn from.
pub fn with_shared_words(text: Str) -> Text {
  text.replace("left heading two", "flaps set fifteen").replace("zero", "fifty")
}

// Returns each listener's hearing of these words. One word in five is missed, misheard, unclear or
// followed by another, each by just one listener, so a panel of three or more outvotes every slip.
pub fn with_slips(edit rng: random.Rng, words: [Text], listeners: Size) -> List<List<Text>> {
  var panel = List.filled(listeners, copy words)
  for at in rng.below(5)..words.size by 5 {
    slips: List<Text> = ["", "mumble", "[unclear]", "{words[at]} uh"]
    listener = rng.below(listeners)
    panel[listener][at] = slips[rng.below(slips.size)]
  }

  panel
}

// Returns one listener's items, with no glossary.
pub fn items_of(text: Str) -> Transcript {
  joins.transcripts_of([notation.read_draft(text)], Glossary())[0]
}

pub fn glossary_of(text: Str, style: Style = :majority) -> Glossary {
  glossary.read(text, style) catch _ { panic("a sample glossary was refused") }
}

pub fn drawn_texts(panel: Panel, hearings: Crosstalk) -> List<List<Text>> {
  [
    texts_of(panel),
    hearings.map(hearing => hearing.text()),
    hearings.map(hearing => with_shared_words(hearing.text())),
  ]
}

// The samples only have each entry's first writing. The others sort and look unlike it.
pub const unused_terms = """
  fifteen = 2
  fifty = 1 = five zero
  flaps = zz
  flaps set = config
  slats = a
  turn left = port
  zero = fiftyish
  CAPT: = Pilot:
  FO: = Aide:
  [sound: thump] = [sound: bang]
  """

// The samples have several writings of each entry.
pub const used_terms = """
  fifteen = flaps set = heading two
  fifty = slats = flaps fifteen = four zero
  flaps = turn = left
  [sound: click] = [sound: thump]
  """
