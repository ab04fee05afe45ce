// What holds of the left-out copies of words, while they're being grouped.
part of omissions

spec fn is_copy_of(hearing: Hearing, word: PassageWord) -> Bool {
  hearing.word == word and any guess in hearing.guesses { guess.key == word.key }
}

spec fn has_copy(copies: [Hearing], listener: Int, word: PassageWord) -> Bool {
  any hearing in copies { hearing.listener == listener and hearing.word == word }
}

spec fn are_copied(copies: [Hearing], listener: Int, start: Time?, written: [Guess]) -> Bool {
  every guess in written {
    if guess.key is :word(_) {
      has_copy(copies, listener, PassageWord { start, key: guess.key })
    }
  }
}
