// Scores how likely two listeners' items are to be the same moment of the recording.
import ./transcript { Guess, Item, Reading, Time, are_near, key_of }

// Any pair scores more than an item left alone, so a misheard word lands opposite the right one.
// An exact match outweighs several such pairs, and a likeness never reaches an exact match.
const same_score = 16
const different_score = 3
const max_likeness = 6
const same_speaker_score = 1

// The exception is a word that two speakers each said, once the two have to be kept apart.
const kept_apart_score = -1

// Only items of one kind can share a column.
pub type Kind = time | speech | sound

pub spec fn kind_of(item: Item) -> Kind {
  match item {
    :time(_) => :time
    :speech(_, _) => :speech
    :sound(_) => :sound
  }
}

// An item, reduced to numbers that are quick to compare.
pub type Features {
  pub readonly kind: Kind,
  time: Time = 0,
  speaker: Int? = none,
  spellings: List<Spelling> = [],
  is_kept_apart: Bool = false,
  is_ranked: Bool = false,
}

// `pairs` has a bit for each pair of neighboring letters in what the listener wrote.
type Spelling { id: Int, pairs: u64 }

// Numbers the keys. Features can only be compared if they came from one Vocabulary.
pub type Vocabulary { ids: Map<Reading, Int> }

pub fn Vocabulary.new() -> Vocabulary { Vocabulary { ids: Map() } }

pub fn Vocabulary.features(
  edit self,
  item: Item,
  is_kept_apart: Bool,
  is_ranked: Bool,
) -> Features {
  claim result.kind == kind_of(item)

  var spellings = List<Spelling>()
  for guess in item.guesses() {
    if guess.key is not :nothing { spellings.push(@spelling(guess)) }
  }

  match item {
    :time(time) => Features { kind: :time, time, is_ranked }
    :sound(_) => Features { kind: :sound, spellings }
    :speech(names, _) => {
      speaker: Int? = if names is [only] { @id(only.key) } else { none }
      Features { kind: :speech, speaker, spellings, is_kept_apart }
    }
  }
}

inline fn Vocabulary.id(edit self, key: Reading) -> Int { @ids.get_or_insert(key, @ids.size) }

// The letters of an entry's other writings are no clue to a mishearing.
fn Vocabulary.spelling(edit self, guess: Guess) -> Spelling {
  pairs = if guess.has_other_key {
    letter_pairs(key_of(guess.reading))
  } else {
    letter_pairs(guess.key)
  }

  Spelling { id: @id(guess.key), pairs }
}

// Speech with the same id has the same first guess. Times are all -1, and sounds are all -2.
pub fn Features.id(self) -> Int {
  if @kind is :sound { -2 } else { @spellings.first()?.id else -1 }
}

fn letter_pairs(key: Reading) -> u64 {
  :word(text) | :sound(text) = key else return 0
  var pairs: u64 = 0, previous = 0
  for byte in text.bytes {
    pairs |= u64(1) << ((previous * 29 + Int(byte)) % 64)
    previous = Int(byte)
  }

  pairs
}

pub fn score(a: Features, b: Features) -> Int {
  require a.kind == b.kind
  claim kept_apart_score <= result <= same_score + same_speaker_score

  if a.kind is :time {
    if a.time == b.time { return same_score }

    // A far mark would be drawn into an agreed turn, and take the words after it along.
    if (a.is_ranked or b.is_ranked) and not are_near(a.time, b.time) { return 0 }
    seconds_apart = (a.time - b.time).abs() / 1000
    return different_score + max(max_likeness - seconds_apart, 0)
  }

  var best = different_score
  for x in a.spellings {
    for y in b.spellings { best = max(best, spelling_score(x, y)) }
  }

  if a.is_kept_apart and b.is_kept_apart and a.speaker != b.speaker and best == same_score {
    return kept_apart_score
  }

  if a.speaker is not none and a.speaker == b.speaker { best + same_speaker_score } else { best }
}

fn spelling_score(a: Spelling, b: Spelling) -> Int {
  claim result <= same_score

  if a.id == b.id { return same_score }
  common = (a.pairs & b.pairs).count_ones()
  if common == 0 { return different_score }
  different_score + max_likeness * 2 * common / (a.pairs.count_ones() + b.pairs.count_ones())
}
