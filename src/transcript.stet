// What one listener wrote, apart from how it's written down.
import unicode

// A position in the recording, in milliseconds.
pub type Time = Int where it >= 0

// How far apart two listeners' times for one moment are expected to be, at most.
pub const near = 5000

// The weight of one percent of confidence. Every number up to 16 divides it, so that equal shares
// among alternatives add up exactly, and a tie isn't lost to rounding.
pub const percent = 720_720
pub const certain = 100 * percent

pub type Weight = Int where 0 <= it <= certain

// What could be heard at one place. A speaker's name is a `word` too.
pub type Reading = word(Text) | sound(Text) | unclear | nothing

// Guesses with the same key are the same reading, however they're spelled. `has_other_key` is true
// if the glossary has given it the key of another writing. `is_preferred` is true if house style
// is on, and this is its entry's first writing.
pub data Guess {
  reading: Reading,
  key: Reading,
  weight: Weight,
  has_other_key: Bool = false,
  is_preferred: Bool = false,
}

// Speech is one word or one unclear stretch. There are several guesses if the listener gave
// alternatives.
pub type Item =
  | time(Time)
  | speech(speaker: List<Guess>, guesses: List<Guess>)
  | sound(guesses: List<Guess>)

pub type Transcript = List<Item>

pub spec fn times_increase(items: [Item]) -> Bool {
  every j, later in items {
    every i in 0..j {
      if items[i] is :time(first) and later is :time(second) { first < second }
    }
  }
}

pub spec fn are_in_time_order(transcripts: [Transcript]) -> Bool {
  every items in transcripts { times_increase(items) }
}

pub spec fn has_no_time(items: [Item]) -> Bool {
  every item in items { item is not :time(_) }
}

pub fn are_near(a: Int, b: Int) -> Bool { -near <= i128(a) - b <= near }

pub fn Guess.new(take reading: Reading, weight: Weight = certain) -> Guess {
  key = key_of(reading)
  Guess { reading, key, weight }
}

// Returns the key that a reading has without a glossary. Only a glossary's words have spaces.
pub fn key_of(reading: Reading) -> Reading {
  match reading {
    :word(text) => :word(if text.has(' ') { phrase_key(text) } else { word_key(text) })
    :sound(text) => :sound(phrase_key(text))
    :unclear | :nothing => reading
  }
}

pub fn keys_of(guesses: [Guess]) -> List<Reading> { guesses.map(guess => guess.key) }

// Compares as `keys_of` would, without copying the keys.
pub fn have_same_keys(a: [Guess], b: [Guess]) -> Bool {
  if a.size != b.size { return false }
  for at, guess in a {
    if guess.key != b[at].key { return false }
  }

  true
}

fn phrase_key(text: Str) -> Text { unicode.words(text).map(word => word_key(word)).join(" ") }

pub fn is_punctuation(c: Char) -> Bool {
  is_quote(c) or c is '.' | ',' | ';' | '!' | '?' | '…' | '-' | '–' | '—'
}

fn is_quote(c: Char) -> Bool {
  c is '"' | '\'' | '“' | '”' | '„' | '‘' | '’' | '‚' | '«' | '»' | '‹' | '›' | '¿' | '¡'
}

// Returns the mark that ends a sentence at this word, which closing quotes may follow.
pub fn stop_in(word: Str) -> Char? {
  last = try unicode.split_suffix_where(word, is_quote).0.bytes.last()
  if last is '.' | '?' | '!' { Char(last) } else { none }
}

// A point or a dash at the start stays if a digit follows it, since .5 and -5 aren't 5.
fn word_key(word: Str) -> Text {
  (body, _) = unicode.split_suffix_where(word, is_punctuation)
  (lead, bare) = unicode.split_prefix_where(body, is_punctuation)
  sign = if starts_with_digit(bare) { sign_in(lead) } else { "" }
  unicode.name_key(sign + bare).replace("’", "'")
}

// Returns the end of this punctuation, as far as it would be part of a number that came next.
pub fn sign_in(punctuation: Str) -> Text {
  marks = punctuation.replace("...", "…").replace("..", "…")
  unicode.split_suffix_where(marks, c => c is '.' | ',' | '-' | '–' | '—').1
}

pub fn starts_with_digit(text: Str) -> Bool { text.get(0) is some(first) and first.is_digit() }

pub fn Item.guesses(self) -> [Guess] {
  match self {
    :time(_) => []
    :speech(_, guesses) | :sound(guesses) => guesses
  }
}

// Returns whether the place just before `items[at]` touches unclear speech. One such mark can stand
// for any number of words. It reaches past a sound, which may be what hid them, but not past a
// time.
pub fn is_unclear_at(items: [Item], at: Size) -> Bool {
  proved require at <= items.size

  before = items[..at].last_where(item => item is not :sound(_))
  after = items[at..].first_where(item => item is not :sound(_))
  (before is some(a) and a.is_unclear()) or (after is some(b) and b.is_unclear())
}

pub fn Item.is_unclear(self) -> Bool { @guesses().any(guess => guess.key is :unclear) }
