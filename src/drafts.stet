// A listener's file as it's written, before the glossary is applied and alternatives are lined up.
import ./hedges { Alternative, are_phrases, is_phrase }
import ./stops { Stops }
import ./transcript { Item, Time, has_no_time }

// A phrase is what lies between time marks and curly brackets, on any number of lines. As it's
// read, its stops are the marks just outside its round brackets, which aren't part of any word.
pub type Part = time(Time) | phrase(List<Item>, Stops) | alternatives(List<Alternative>)

pub type Draft = List<Part>

pub spec fn is_part(part: Part) -> Bool {
  match part {
    :time(_) => true
    :phrase(items, _) => is_phrase(items)
    :alternatives(alternatives) => are_phrases(alternatives)
  }
}

pub spec fn is_draft(parts: [Part]) -> Bool {
  every j, later in parts {
    is_part(later) and every i in 0..j {
      if parts[i] is :time(first) and later is :time(second) { first < second }
    }
  }
}

pub fn Part.has_speech(self) -> Bool {
  match self {
    :time(_) => false
    :phrase(items, _) => has_speech(items)
    :alternatives(alternatives) => alternatives.any(each => has_speech(each.items))
  }
}

fn has_speech(items: [Item]) -> Bool { items.any(item => item is :speech(_, _)) }

pub fn Part.items(take self) -> List<Item> {
  proved require is_part(self)
  claim if old self is :time(time) { result == [:time(time)] } else { has_no_time(result) }

  match take self {
    :time(time) => [:time(time)]
    :phrase(items, _) => items
    :alternatives(alternatives) => hedges.lined_up(alternatives)
  }
}
