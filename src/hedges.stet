// Turns a listener's doubts and alternatives into weighted guesses.
import ./align
import ./stops { Stops }
import ./transcript { Guess, Item, Weight, certain, has_no_time, percent }

// A stated confidence. It stops short of 100, since a listener who is certain uses no brackets.
pub type Percent = Int where 1 <= it <= 99

// A phrase in brackets. It has no time marks, and each item has a single, certain guess.
pub data Choice { items: List<Item>, stated: Percent? }

// A choice in curly brackets, with its share of the listener's confidence.
pub data Alternative { items: List<Item>, weight: Weight, stops: Stops = Map() }

pub spec fn is_phrase(items: [Item]) -> Bool {
  every item in items { item is :speech(_, [_]) | :sound([_]) }
}

pub spec fn are_phrases(choices: [Alternative]) -> Bool {
  every choice in choices { is_phrase(choice.items) }
}

const default_doubt = 50

pub fn doubtful(choice: Choice) -> List<Item> {
  proved require is_phrase(choice.items)
  claim is_phrase(result)

  weight = (choice.stated else default_doubt) * percent
  choice.items.map(item => with_guesses(item, [Guess { ..item.guesses()[0], weight }]))
}

// Returns none if the stated confidences leave no room.
pub fn alternatives(choices: [Choice]) -> List<Alternative>? {
  proved require every choice in choices { is_phrase(choice.items) }
  claim if result is some(found) { are_phrases(found) }

  weights = try shares(choices.map(choice => choice.stated))
  List.filled_by(choices.size, at => Alternative { items: choices[at].items, weight: weights[at] })
}

// Alternatives may have several words, so they're aligned with each other as listeners are.
pub fn lined_up(choices: [Alternative]) -> List<Item> {
  proved require are_phrases(choices)
  claim has_no_time(result)

  align.phrases(choices.map(choice => choice.items)).map(column => {
    var guesses = choices.map(choice => Guess(:nothing, choice.weight))
    for cell in column {
      choice = choices[cell.listener]
      guesses[cell.listener] = Guess {
        ..choice.items[cell.index].guesses()[0],
        weight: choice.weight,
      }
    }

    with_guesses(choices[column[0].listener].items[column[0].index], guesses)
  })
}

// The alternatives with no stated confidence share equally what the others leave.
fn shares(stated: [Percent?]) -> List<Weight>? {
  total = stated.sum(each => each else 0)
  if total > 100 { return none }
  left = certain - total * percent
  unstated = stated.count(each => each is none)
  if left < unstated { return none }
  stated.map(each => if each is some(number) { number * percent } else { left / unstated })
}

fn with_guesses(item: Item, take guesses: List<Guess>) -> Item {
  proved require item is not :time(_)

  match item {
    :speech(speaker, _) => :speech(speaker, guesses)
    :sound(_) => :sound(guesses)
    :time(_) => never
  }
}
