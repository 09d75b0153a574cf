// Reads a card from the table that a team writes. A fact's name has a line to itself, and is
// followed by its rows. Each row is a range and its points. A # starts a comment, but can't come
// directly after a name.
//
//     form_seconds
//       2 or less    +40  # Nobody types this fast.
//       3 to 9       +15
//       10 or more     0
//       missing      +20
import unicode
import ./cards { Card, max_rows }
import ./facts { Band, Fact, Points, Range, max_edge }

pub table Mistake    | advice: Str {
  no_facts           | "a card needs at least one fact"
  row_before_fact    | "a row has to come after a fact's name, which is one word on its own line"
  repeated_fact      | "this fact is already in the card"
  bad_range          | "write a range as 2 or less, 3 to 9, 10, 11 or more, any or missing"
  edge_out_of_range  | "a range's ends have to be within 2,000,000,000 of zero"
  backward_range     | "a range's lower end has to come first"
  bad_points         | "a row has to end with its points, a whole number from -32,768 to 32,767"
  gap                | "no row has the numbers just below this range. List ranges from the lowest up"
  overlap            | "this range has to start just after the end of the one before it"
  no_highest_range   | "this fact needs a last range with no upper end, such as 10 or more"
  no_missing_row     | "this fact needs a row that gives its points when it's missing"
  second_missing_row | "this fact already has points for when it's missing"
  too_many_rows      | "a card can have at most 65,536 rows"
  invisible(Char)    | "remove the invisible character"
  hash_in_name       | "a fact's name can't hold a #. Put a space before a comment"
  bad_name           | "a fact's name can't start with a digit or a sign, or be any or missing"
}

// Stet only provides this if no case holds a value. A name alone can't make an `invisible`.
pub fn Mistake.from_name(name: Str) -> Mistake? {
  mistakes: [Mistake] = [
    :no_facts,
    :row_before_fact,
    :repeated_fact,
    :bad_range,
    :edge_out_of_range,
    :backward_range,
    :bad_points,
    :gap,
    :overlap,
    :no_highest_range,
    :no_missing_row,
    :second_missing_row,
    :too_many_rows,
    :hash_in_name,
    :bad_name,
  ]

  mistakes.first_where(mistake => mistake.name == name)
}

// Lines count from 1. If a fact lacks a row, the line is the one with the fact's name. Callers'
// patterns list both fields, so another field would stop their programs from building.
pub data BadCard { line: Int, mistake: Mistake }

pub BadCard is Shown {
  fn text(self) -> Text {
    code = if @mistake is :invisible(c) { " U+{Int(c).hex(4).upper_ascii()}" } else { "" }
    "line {@line}: {@mistake.advice}{code}"
  }
}

// A fact whose rows are still being read.
type Draft { line: Int, name: Text, bands: List<Band> = [], missing_points: Points? = none }
  claim @bands.is_empty() or @bands[0].range.low == Int.min_value()
  claim every band in @bands { has_usable_end(band.range) }
  claim every i in 1..@bands.size { @bands[i].range.follows(@bands[i - 1].range) }

spec fn has_usable_end(range: Range) -> Bool {
  range.high == Int.max_value() or -max_edge <= range.high <= max_edge
}

spec fn Draft.row_count(self) -> Int { @bands.size + Int(@missing_points is not none) }

// A name with an invisible character would look like the one in a signup, and not match it.
pub spec fn is_all_visible(name: Str) -> Bool {
  every c in name.char_list() {
    Int(c) > 0x1f and not (0x7f <= Int(c) <= 0x9f) and not unicode.is_default_ignorable(c)
  }
}

// A name that was cut short could be another fact's, which would then be scored in its place.
pub spec fn is_first_word(name: Str, text: Str) -> Bool {
  opaque

  any line in with_line_feeds(text).lines() { words_of(line).first() == name }
}

pub fn parse(text: Str) -> Card fails BadCard {
  claim if succeeds {
    every fact in result.facts { is_all_visible(fact.name) and is_first_word(fact.name, text) }
  }

  var facts = List<Fact>(), names = Set<Text>(), rows = 0
  var current: Draft? = none

  // `lines` drops one byte order mark from the very start.
  for index, whole_line in with_line_feeds(text).lines() {
    invariant rows == facts.sum(fact => fact.bands.size + 1) + (current?.row_count() else 0)
    invariant 0 <= rows <= max_rows
    invariant facts.all_distinct(fact => fact.name) and every fact in facts { names.has(fact.name) }
    invariant if current is some(open) {
      names.has(open.name) and every fact in facts { fact.name != open.name }
    }

    invariant every fact in facts { is_all_visible(fact.name) }
    invariant if current is some(open) { is_all_visible(open.name) }
    invariant every fact in facts { is_first_word(fact.name, text) }
    invariant if current is some(open) { is_first_word(open.name, text) }

    line = index + 1
    words = words_of(whole_line.cut('#').0)
    if words.is_empty() { continue }
    if first_invisible(words) is some(c) { fail BadCard { line, mistake: :invisible(c) } }

    if words is [name] and is_name(name) {
      if current is some(draft) { facts.push(draft.finish()) }

      // If a # cut the name short, the text can't show whether a comment was meant.
      if words_of(whole_line).first() != name { fail BadCard { line, mistake: :hash_in_name } }
      if names.has(name) { fail BadCard { line, mistake: :repeated_fact } }
      names.add(name)
      current = Draft { line, name }
    } else if words.size == 1 and (current?.has_all_rows() else true) {
      // No row could come here, so the word was meant as a name.
      fail BadCard { line, mistake: :bad_name }
    } else {
      edit draft = current else fail BadCard { line, mistake: :row_before_fact }
      draft.add_row(words) catch mistake { fail BadCard { line, mistake } }
      rows += 1
      if rows > max_rows { fail BadCard { line, mistake: :too_many_rows } }
    }
  }

  last = current else fail BadCard { line: 1, mistake: :no_facts }
  facts.push(last.finish())
  Card { facts }  // allow(slow-guard): it's one pass for each card.
}

// An editor may show any of these as a new line, so a comment mustn't run past one.
const other_line_breaks: [Str] = ["\r\n", "\r", "\u{b}", "\u{85}", "\u{2028}", "\u{2029}"]

fn with_line_feeds(text: Str) -> Text {
  var plain = copy text
  for line_break in other_line_breaks { plain = plain.replace(line_break, "\n") }
  plain
}

// Any Unicode space separates words. Most lines are ASCII, which is much quicker to split.
fn words_of(line: Str) -> List<Str> {
  if line.bytes.is_ascii() { line.words().list() } else { unicode.words(line) }
}

// Tabs and form feeds are allowed, since they separate words and are never inside one.
fn first_invisible(words: [Str]) -> Char? {
  claim (result is none) == every word in words { is_all_visible(word) }

  for word in words {
    if word.chars.first_where(is_invisible) is some(c) { return c }
  }

  none
}

fn is_invisible(c: Char) -> Bool {
  c is '\u{0}'..='\u{1f}' | '\u{7f}'..='\u{9f}' or unicode.is_default_ignorable(c)
}

// A word that could start a row isn't a name, so a row that lacks its points is reported as that.
fn is_name(word: Str) -> Bool {
  word != "missing" and word != "any" and word.get(0) is not some('0'..='9' | '+' | '-')
}

fn Draft.add_row(edit self, words: [Str]) fails Mistake {
  require words.size > 0

  claim if succeeds { @row_count() == (old self).row_count() + 1 }

  number = words[words.size - 1].to_int() else fail :bad_points
  points = Points.of(number) else fail :bad_points
  range_words = words[..words.size - 1]
  if range_words is ["missing"] {
    if @missing_points is not none { fail :second_missing_row }
    @missing_points = points
    return
  }

  range = parse_range(range_words)
  if @bands.last() is some(before) {
    if range.low <= before.range.high { fail :overlap }
    if range.low - 1 > before.range.high { fail :gap }
  } else if range.low != Int.min_value() {
    fail :gap
  }

  @bands.push(Band { range, points })
}

fn Draft.has_highest_range(self) -> Bool { @bands.last()?.range.high == Int.max_value() }

fn Draft.has_all_rows(self) -> Bool { @has_highest_range() and @missing_points is not none }

fn Draft.finish(self) -> Fact fails BadCard {
  claim if succeeds { result.bands.size + 1 == @row_count() }

  if not @has_highest_range() { fail BadCard { line: @line, mistake: :no_highest_range } }
  missing_points = @missing_points else fail BadCard { line: @line, mistake: :no_missing_row }

  // allow(slow-guard): it's one pass for each fact.
  Fact { name: @name, bands: @bands, missing_points }
}

fn parse_range(words: [Str]) -> Range fails Mistake {
  claim if succeeds { result.low <= result.high and has_usable_end(result) }

  range = match words {
    ["any"] => Range { low: Int.min_value(), high: Int.max_value() }
    [high, "or", "less"] => Range { low: Int.min_value(), high: parse_edge(high) }
    [low, "or", "more"] => Range { low: parse_edge(low), high: Int.max_value() }
    [low, "to", high] => Range { low: parse_edge(low), high: parse_edge(high) }
    [only] => Range { low: parse_edge(only), high: parse_edge(only) }
    else => fail :bad_range
  }

  if range.low > range.high { fail :backward_range }
  range
}

fn parse_edge(word: Str) -> Int fails Mistake {
  edge = word.to_int() else fail :bad_range
  if not (-max_edge <= edge <= max_edge) { fail :edge_out_of_range }
  edge
}
