// Weighs the panel's guesses at one place in the recording.
import ./majority { is_over_half }
import ./sums
import ./transcript { Guess, Reading, certain, key_of }

// The total weight of the guesses with one key, and their most favored spelling.
pub data Share { reading: Reading, key: Reading, weight: Int } where weight >= 0

// Several winners are a tie. `shares` has every reading, heaviest first, and `full_weight` is what
// one would have if all the listeners were certain of it. `is_moved` is true of speech that
// was kept by a second vote, because the listeners placed it differently.
pub data Decision {
  winners: List<Share>,
  is_sure: Bool,
  shares: List<Share>,
  full_weight: Int,
  is_moved: Bool = false,
} where shares.is_empty() or full_weight >= certain

// Twice the weight of this many guesses still fits in an Int.
const max_guesses = Int.max_value() / (2 * certain)

pub fn Decision.is_silence(self) -> Bool { @winners.all(winner => winner.key is :nothing) }

pub fn Decision.is_unclear(self) -> Bool { @winners.any(winner => winner.key is :unclear) }

pub fn Decision.has_word(self) -> Bool { @winners.any(winner => winner.key is :word(_)) }

pub fn Decision.has_loser(self) -> Bool {
  @shares.any(share => @winners.all(winner => winner.key != share.key))
}

// Returns whether any of these guesses counts toward what's written.
pub fn Decision.is_backed_by(self, guesses: [Guess]) -> Bool {
  @winners.any(
    winner => winner.key is not :nothing and guesses.any(guess => guess.key == winner.key)
  )
}

// Returns the outcome of a second vote. What it keeps is never sure, since its place is a guess.
pub fn Decision.moved(take self) -> Decision {
  if @is_silence() { self } else { Decision { ..self, is_sure: false, is_moved: true } }
}

// Returns whether two decisions came out the same, whatever their margins and spellings. With a
// glossary, other spellings can put a tie in another order.
pub fn Decision.reads_as(self, other: Decision) -> Bool {
  @is_sure == other.is_sure
    and @winners.size == other.winners.size
    and @has_winners_of(other)
    and other.has_winners_of(self)
}

fn Decision.has_winners_of(self, other: Decision) -> Bool {
  other.winners.all(winner => @winners.any(own => own.key == winner.key))
}

// The total confidence behind a reading.
pub spec fn support(guesses: [Guess], key: Reading) -> Int {
  claim 0 <= result <= guesses.size * certain

  guesses.sum(guess => if guess.key == key { guess.weight } else { 0 })
}

// If anyone in the vote wrote this reading in house style, it's spelled as one of them spelled it.
spec fn is_in_style(share: Share, guesses: [Guess]) -> Bool {
  not (any guess in guesses { guess.is_preferred and guess.key == share.key })
    or any guess in guesses {
      guess.is_preferred and guess.key == share.key and guess.reading == share.reading
    }
}

spec fn are_in_style(decision: Decision, guesses: [Guess]) -> Bool {
  (every winner in decision.winners { is_in_style(winner, guesses) })
    and every share in decision.shares { is_in_style(share, guesses) }
}

// There's a winner whenever there's a guess. Every reading has its true share, and is spelled as a
// listener spelled it.
spec fn has_true_shares(decision: Decision, guesses: [Guess]) -> Bool {
  decision.winners.is_empty() == guesses.is_empty()
    and (every winner in decision.winners { is_share_of(winner, guesses) })
    and (every share in decision.shares { is_share_of(share, guesses) })
    and every guess in guesses {
      any share in decision.shares { share.key == guess.key }
    }
}

pub spec fn wins(decision: Decision, key: Reading) -> Bool {
  any winner in decision.winners { winner.key == key }
}

pub spec fn has_share(decision: Decision, key: Reading) -> Bool {
  any share in decision.shares { share.key == key }
}

pub spec fn keeps_word(decision: Decision) -> Bool {
  any winner in decision.winners { winner.key is :word(_) }
}

// One of these guesses counts toward what's written.
pub spec fn is_backed(decision: Decision, guesses: [Guess]) -> Bool {
  any guess in guesses { guess.key is not :nothing and wins(decision, guess.key) }
}

// Apart from "I couldn't tell", every reading that loses has less behind it than any winner, and
// the winners are level. So a tie is never broken.
spec fn heaviest_win(decision: Decision, guesses: [Guess]) -> Bool {
  every winner in decision.winners {
    every guess in guesses {
      if wins(decision, guess.key) {
        support(guesses, guess.key) == support(guesses, winner.key)
      } else {
        guess.key is :unclear or support(guesses, guess.key) < support(guesses, winner.key)
      }
    }
  }
}

// "I couldn't tell" only competes with silence. So it never wins beside a word, or over one that
// has as much behind it as silence does.
spec fn unclear_gives_way(decision: Decision, guesses: [Guess]) -> Bool {
  if wins(decision, :unclear) {
    every guess in guesses {
      guess.key is :unclear | :nothing
        or (not wins(decision, guess.key)
          and support(guesses, guess.key) < support(guesses, :nothing))
    }
  } else {
    true
  }
}

// A sure reading stands alone, has over half of the panel's weight, and someone didn't doubt it.
spec fn is_clear_win(decision: Decision, guesses: [Guess], listeners: Int) -> Bool {
  decision.winners is [only]
    and 2 * support(guesses, only.key) > listeners * certain
    and any guess in guesses { guess.key == only.key and guess.weight == certain }
}

pub spec fn is_outcome(decision: Decision, guesses: [Guess], listeners: Int) -> Bool {
  opaque
  has_true_shares(decision, guesses)
    and are_in_style(decision, guesses)
    and heaviest_win(decision, guesses)
    and unclear_gives_way(decision, guesses)
    and decision.is_sure == (is_clear_win(decision, guesses, listeners) and not decision.is_moved)
    and decision.full_weight == listeners * certain
}

pub proof fn word_beats_silence(decision: Decision, guesses: [Guess], listeners: Int) {
  require is_outcome(decision, guesses, listeners)
  require any guess in guesses {
    guess.key is :word(_) and support(guesses, guess.key) >= support(guesses, :nothing)
  }

  claim not wins(decision, :unclear)
  claim any guess in guesses {
    guess.key is not :unclear | :nothing and wins(decision, guess.key)
  }
}

pub fn decide(guesses: [Guess], listeners: Size) -> Decision {
  proved require listeners > 0 or guesses.is_empty()
  claim has_true_shares(result, guesses) and are_in_style(result, guesses)
  claim heaviest_win(result, guesses)
  claim unclear_gives_way(result, guesses)
  claim result.is_sure == is_clear_win(result, guesses, listeners)
  claim is_outcome(result, guesses, listeners) and not result.is_moved

  if max(guesses.size, listeners) > max_guesses { sums.too_large() }
  shares = tally(guesses)
  winners = choose(shares)
  full_weight = listeners * certain
  is_sure = winners is [winner]
    and is_over_half(winner.weight, full_weight)
    and guesses.any(guess => guess.key == winner.key and guess.weight == certain)
  Decision { winners, is_sure, shares, full_weight }
}

spec fn is_share_of(share: Share, guesses: [Guess]) -> Bool {
  share.weight == support(guesses, share.key)
    and any guess in guesses { guess.reading == share.reading and guess.key == share.key }
}

fn tally(guesses: [Guess]) -> List<Share> {
  proved require guesses.size <= max_guesses
  claim every share in result { is_share_of(share, guesses) and is_in_style(share, guesses) }
  claim every guess in guesses {
    any share in result { share.key == guess.key }
  }

  var shares = List<Share>()
  for guess in guesses {
    if shares.any(share => share.key == guess.key) { continue }
    weight = guesses.sum(other => if other.key == guess.key { Int(other.weight) } else { 0 })
    shares.push(Share { reading: spelling(guesses, guess.key), key: guess.key, weight })
  }

  shares.sort_by(printed_order)
  if guesses.any(guess => guess.is_preferred) { in_house_style(shares, guesses) } else { shares }
}

// A share's own key may be that of a glossary's other writing, which mustn't sway the order.
fn printed_order(share: Share) -> (Int, (Int, Text)) {
  (-share.weight, alphabetical(key_of(share.reading)))
}

// This only chooses among the spellings in the vote, and so never supplies a word.
fn in_house_style(take shares: List<Share>, guesses: [Guess]) -> List<Share> {
  proved require guesses.size <= max_guesses
  proved require every share in shares { is_share_of(share, guesses) }
  claim every share in result { is_share_of(share, guesses) and is_in_style(share, guesses) }

  // Every reading is still there, with the weight that it had.
  claim result.size == (old shares).size and every before in old shares {
    any share in result { share.key == before.key and share.weight == before.weight }
  }

  preferred = guesses.filter(guess => guess.is_preferred)
  for edit share in shares {
    if preferred.any(guess => guess.key == share.key) {
      share.reading = spelling(preferred, share.key)
    }
  }

  shares.sort_by(printed_order)
  shares
}

fn spelling(guesses: [Guess], key: Reading) -> Reading {
  proved require guesses.size <= max_guesses and guesses.any(guess => guess.key == key)
  claim any guess in guesses { guess.reading == result and guess.key == key }

  favorite = guesses.filter(guess => guess.key == key).min_by(guess => {
    weight =
      guesses.sum(other => if other.reading == guess.reading { Int(other.weight) } else { 0 })
    (-weight, alphabetical(guess.reading))
  })

  (favorite else never).reading
}

fn alphabetical(reading: Reading) -> (Int, Text) {
  match reading {
    :word(text) | :sound(text) => (0, text)
    :unclear => (1, "")
    :nothing => (2, "")
  }
}

// A listener who couldn't make out the speech has no say in which words it had, but did hear
// something. So unclear speech never outweighs a word, and only competes with silence.
fn choose(shares: [Share]) -> List<Share> {
  claim result.is_empty() == shares.is_empty()
  claim every winner in result { shares.has(winner) }
  claim every winner in result {
    every other in result { other.weight == winner.weight }
  }

  claim every winner in result {
    every share in shares {
      result.has(share) or share.key is :unclear or share.weight < winner.weight
    }
  }

  claim if result.any(winner => winner.key is :unclear) {
    every share in shares {
      share.key is :unclear | :nothing
        or (not result.has(share)
          and any other in shares { other.key is :nothing and share.weight < other.weight })
    }
  }

  leaders = heaviest(shares.filter(share => share.key is not :unclear))
  if leaders.any(share => share.key is not :nothing) { return leaders }
  heaviest(shares.filter(share => share.key is :unclear | :nothing))
}

fn heaviest(shares: [Share]) -> List<Share> {
  claim result.is_empty() == shares.is_empty()
  claim every winner in result { shares.has(winner) }
  claim every winner in result {
    every share in shares { share.weight <= winner.weight }
  }

  claim every winner in result {
    every share in shares {
      if share.weight == winner.weight { result.has(share) }
    }
  }

  top = shares.max_by(share => share.weight) else return []
  shares.filter(share => share.weight == top.weight)
}
