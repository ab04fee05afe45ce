// Reads a transcript. README.md describes the notation.
import scan { Scanner }
import unicode
import ./drafts { Draft, Part, is_draft, is_part }
import ./hedges { Alternative, Choice, Percent, are_phrases, is_phrase }
import ./mistakes { Fault }
import ./splits { SplitFinder }
import ./transcript { Guess, Item, Reading, Time, is_punctuation, starts_with_digit, stop_in }

pub table Problem   | message: Str {
  stray_mark        | "this character is a mark of the notation, and can't stand here"
  control_character | "control characters aren't allowed"
  unclosed          | "this bracket isn't closed on its line"
  unknown_mark      | "expected a time, [unclear] or [sound: description]"
  bad_time          | "expected a time such as [01:05], [01:05.25] or [1:01:05]"
  time_goes_back    | "this time is earlier than the one before it"
  misplaced_speaker | "a colon ends a speaker's name: one word, first on its line or after a time"
  nested            | "only words, [unclear] and sounds can stand inside ( ) or \{ }"
  empty_brackets    | "there's nothing in these brackets"
  one_alternative   | "alternatives need a | between them"
  bad_confidence    | "expected a confidence from ~1 to ~99, after the words that it's for"
  sign_outside      | "a number's sign or point goes inside the brackets"
  split_word        | "brackets go around a whole word or number, and can't stand inside one"
  too_confident     | "these confidences add up to over 100, or leave nothing for an alternative"
}

fn fault_at(offset: Size, problem: Problem) -> Fault<Problem> { Fault { offset, problem } }

const digits = ascii_set("0123456789")

// What carries over from one line to the next.
type Reader {
  parts: Draft = [],
  speaker: List<Guess> = [Guess(:unclear)],
  latest_time: Time? = none,
}
  claim is_draft(@parts)
  claim every part in @parts {
    if part is :time(time) { @latest_time is some(latest) and time <= latest }
  }

pub fn read_draft(text: Str) -> Draft {
  claim if succeeds { is_draft(result) }

  var reader = Reader {}
  for index, line in lines_of(text) {
    if is_comment(line) { continue }
    reader.read_line(line) catch fault { fail fault.on_line(index, line) }
  }

  take reader.parts
}

// Returns the text as one line, without its comments or any extra spaces.
pub fn wording(text: Str) -> Text {
  lines = lines_of(text).filter(line => not is_comment(line))
  lines.flat_map(line => unicode.words(line)).join(" ")
}

// Goes a line at a time, so as to stop at the first that isn't blank.
pub fn is_blank(text: Str) -> Bool {
  text.split('\n').all(part => lines_of(part).all(line => line.is_blank()))
}

// Whatever an editor shows as a new line has to end a comment. A file that was joined from parts
// can have a byte-order mark at the start of any line.
pub fn lines_of(text: Str) -> List<Str> {
  text.lines()
    .flat_map(line => unicode.split_where(line, is_line_end))
    .map(line => line.trim_prefix("\u{feff}"))
}

fn is_line_end(c: Char) -> Bool {
  c is '\r' | '\u{b}' | '\u{c}' | '\u{85}' | '\u{2028}' | '\u{2029}'
}

// A line such as "#2 engine" is refused later, so that speech is never skipped silently.
pub fn is_comment(line: Str) -> Bool {
  rest = unicode.trim(line).strip_prefix("#") else return false
  not starts_with_digit(rest)
}

fn Reader.read_line(edit self, line: Str) {
  var s = scan.new(line), finder = SplitFinder(), may_name_speaker = true
  while skip_spaces(edit s) {
    start = s.offset()
    if is_at_time(s) {
      @add_time(read_time(edit s), start)
      finder.end_word()
      may_name_speaker = true
      continue
    }

    is_doubted = s.peek() == '('
    part: Part = match s.peek() {
      '(' => :phrase(read_doubt(edit s, edit finder, @speaker), Map())
      '{' => :alternatives(read_alternatives(edit s, edit finder, @speaker))
      else => :phrase(read_piece(edit s, edit finder, @speaker), Map())
    }

    if s.eat(":") {
      misplaced = fault_at(s.offset() - 1, :misplaced_speaker)
      [:speech(_, names)] = part.items() else fail misplaced
      if not may_name_speaker { fail misplaced }
      finder.add_colon()
      @speaker = names
      may_name_speaker = false
    } else {
      if part.has_speech() { may_name_speaker = false }
      @add(part)
      if is_doubted and stop_ahead(s) is some(mark) { @add_stop(mark) }
    }

    if s.peek() is some(c) and c.is_space() { finder.end_word() }
  }

  // Any other mistake comes first, since a bracket that's out of place can look like a split.
  if finder.first_split is some(fault) { fail fault }
}

fn Reader.add(edit self, take part: Part) {
  proved require is_part(part) and part is not :time(_)

  if part is :phrase(_, _) and edit @parts.last() is some(:phrase(items, _)) {
    items.append(part.items())
  } else {
    @parts.push(part)
  }
}

fn Reader.add_stop(edit self, mark: Char) {
  if edit @parts.last() is some(:phrase(items, stops)) and not items.is_empty() {
    stops[items.size - 1] = [:mark(mark)]
  }
}

// Returns the mark that ends a sentence, if the scanner is at punctuation that will be dropped.
fn stop_ahead(s: Scanner) -> Char? {
  var ahead = copy s
  word = read_word(edit ahead)
  if word.chars.all(is_punctuation) { stop_in(word) } else { none }
}

// Two lines may begin at the same time. Only the first mark is kept, so times always increase.
// The second still ends a phrase.
fn Reader.add_time(edit self, time: Time, offset: Size) {
  if @latest_time is some(latest) {
    if time < latest { fail fault_at(offset, :time_goes_back) }
    if time == latest {
      @parts.push(:phrase([], Map()))
      return
    }
  }

  @latest_time = time
  @parts.push(:time(time))
}

// Returns whether anything is left on the line.
pub fn skip_spaces(edit s: Scanner) -> Bool {
  _ = s.eat_chars_while(c => c.is_space())
  not s.is_at_end()
}

fn is_at_time(s: Scanner) -> Bool {
  s.rest.strip_prefix("[") is some(inside) and starts_with_digit(inside.trim_start())
}

fn read_time(edit s: Scanner) -> Time {
  offset = s.offset()
  parse_time(read_brackets(edit s)) else fail fault_at(offset, :bad_time)
}

fn parse_time(text: Str) -> Time? {
  (clock, fraction) = text.cut('.')
  fields = clock.split(':').list()
  if fields.size is not 2..=3 { return none }

  var seconds = try fields[0].parse_digits(10)
  for field in fields[1..] {
    value = try field.parse_digits(10)
    if field.size != 2 or value >= 60 { return none }
    seconds = try (try seconds.checked_mul(60)).checked_add(value)
  }

  decimals = fraction else "0"
  if decimals.size is not 1..=3 { return none }
  milliseconds = try decimals.pad_end(3, '0').parse_digits(10)
  Time.of(try (try seconds.checked_mul(1000)).checked_add(milliseconds))
}

// Returns what's between square brackets, with single spaces between its words.
fn read_brackets(edit s: Scanner) -> Text {
  start = s.offset()
  _ = s.eat("[")
  inside = s.eat_chars_while(c => c is not '[' | ']' and not is_control(c))
  if s.peek() is some(c) and is_control(c) { fail fault_at(s.offset(), :control_character) }

  if not s.eat("]") { fail fault_at(start, :unclosed) }
  unicode.words(inside).join(" ")
}

fn read_doubt(edit s: Scanner, edit finder: SplitFinder, speaker: [Guess]) -> List<Item> {
  claim if succeeds { is_phrase(result) }

  offset = s.offset()
  _ = s.eat("(")
  choice = read_choice(edit s, edit finder, speaker)
  expect_close(edit s, ")", offset)
  if choice.items.is_empty() { fail fault_at(offset, :empty_brackets) }
  hedges.doubtful(choice)
}

fn read_alternatives(
  edit s: Scanner,
  edit finder: SplitFinder,
  speaker: [Guess],
) -> List<Alternative> {
  claim if succeeds { are_phrases(result) }

  offset = s.offset()
  _ = s.eat("\{")
  var fork = finder.begin_alternatives()
  var choices: List<Choice> = [read_choice(edit s, edit finder, speaker)]
  while s.eat("|") {
    finder.next_alternative(edit fork)
    choices.push(read_choice(edit s, edit finder, speaker))
  }

  finder.end_alternatives(fork)
  expect_close(edit s, "}", offset)
  if choices.all(choice => choice.items.is_empty()) { fail fault_at(offset, :empty_brackets) }

  if choices.size == 1 { fail fault_at(offset, :one_alternative) }
  hedges.alternatives(choices) else fail fault_at(offset, :too_confident)
}

// Reads a phrase and its confidence, and stops at a bar, a closing bracket or the end of the line.
fn read_choice(edit s: Scanner, edit finder: SplitFinder, speaker: [Guess]) -> Choice {
  claim if succeeds { is_phrase(result.items) }

  // Spaces just inside the brackets are only padding, so just those between pieces end a word.
  _ = skip_spaces(edit s)
  var items = List<Item>(), end = s.offset()
  while skip_spaces(edit s) and not is_at_end_of_choice(s) {
    offset = s.offset()
    if s.eat("~") {
      stated = read_confidence(edit s) else fail fault_at(offset, :bad_confidence)
      return Choice { items, stated }
    }

    if not is_at_plain(s) { fail fault_at(offset, :nested) }
    if offset > end { finder.end_word() }
    items.append(read_piece(edit s, edit finder, speaker))
    end = s.offset()
  }

  Choice { items, stated: none }
}

fn read_confidence(edit s: Scanner) -> Percent? {
  number = try s.eat_while(digits).parse_digits(10)
  _ = s.eat("%")
  if skip_spaces(edit s) and not is_at_end_of_choice(s) { return none }
  Percent.of(number)
}

fn is_at_end_of_choice(s: Scanner) -> Bool { s.peek() is '|' | ')' | '}' }

fn expect_close(edit s: Scanner, bracket: Str, opened_at: Size) {
  if s.is_at_end() { fail fault_at(opened_at, :unclosed) }
  if not s.eat(bracket) { fail fault_at(s.offset(), :stray_mark) }
}

// Reads as `read_plain` does, and tells the finder what was there.
fn read_piece(edit s: Scanner, edit finder: SplitFinder, speaker: [Guess]) -> List<Item> {
  claim if succeeds { is_phrase(result) }

  (offset, is_text) = (s.offset(), not s.rest.starts_with("["))
  items = read_plain(edit s, speaker)
  if is_text { finder.add_text(s.text_since(offset), offset) } else { finder.end_word() }
  items
}

pub fn is_at_plain(s: Scanner) -> Bool { not (is_at_time(s) or s.peek() is '(' | '{') }

// Reads a word, [unclear] or a sound. Punctuation that stands alone gives no item.
pub fn read_plain(edit s: Scanner, speaker: [Guess]) -> List<Item> {
  claim if succeeds { is_phrase(result) }

  offset = s.offset()
  if s.rest.starts_with("[") {
    reading = parse_mark(read_brackets(edit s)) else fail fault_at(offset, :unknown_mark)
    guesses: List<Guess> = [Guess(reading)]
    return [if reading is :sound(_) { :sound(guesses) } else { :speech(speaker, guesses) }]
  }

  word = read_word(edit s)
  if word.is_empty() {
    is_hidden = s.peek() is some(c) and is_control(c)
    fail fault_at(offset, if is_hidden { :control_character } else { :stray_mark })
  }

  if word.chars.all(is_punctuation) { [] } else { [:speech(speaker, [Guess(:word(word))])] }
}

fn parse_mark(inside: Str) -> Reading? {
  if inside.equals_no_case_ascii("unclear") { return :unclear }
  (name, rest) = inside.cut(':')
  description = (try rest).trim()
  if not name.trim().equals_no_case_ascii("sound") or description.is_empty() { return none }
  :sound(description)
}

// A colon belongs to a word only between two digits of a number, as in 10:30.
fn read_word(edit s: Scanner) -> Text {
  start = s.offset()
  _ = s.eat_chars_while(is_punctuation)
  is_number = starts_with_digit(s.rest)
  loop {
    part = s.eat_chars_while(c => not (c.is_space() or is_mark(c) or is_control(c)))
    ends_in_digit = part.bytes.last() is some(last) and last.is_digit()
    goes_on = s.rest.strip_prefix(":") is some(after) and starts_with_digit(after)
    if not (is_number and ends_in_digit and goes_on) { return s.text_since(start) }
    _ = s.eat(":")
  }
}

fn is_mark(c: Char) -> Bool {
  c is '[' | ']' | '(' | ')' | '{' | '}' | '|' | '~' | ':' | '#'
}

fn is_control(c: Char) -> Bool { c.is_unsafe_to_print() and not c.is_space() }
