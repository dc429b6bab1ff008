// Reads the two input files. Each has one item on a line, and # starts a comment.
//
//   An entry:  wages = 52000 verified
//   A check:   income: total = wages + interest - 2 * allowance
//   Another:   medical: allowed = max(0, bills - percent(7.5, agi))
import scan { Scanner }
import unicode
import ./forms { BoxId, Check, Entry, Form, Operand, Relation, Term }
import ./percent { Rate }

pub type Source = rules | form
pub data Mistake { source: Source, line: Int, message: Text }

const max_nesting = 20
const stray_bracket = "a ( has to follow min, max or percent"

const digits = ascii_set("0123456789")
const rate_bytes = ascii_set("0123456789.")
const name_bytes = ascii_set_where(c => c is 'a'..='z' | 'A'..='Z' | '0'..='9' | '_')

pub fn read_form(rules_text: Str, form_text: Str) -> Form {
  var entries = List<Entry>(), boxes = Map<Text, BoxId>()
  for_each_item(:form, form_text, (edit input) => {
    entry = read_entry(edit input)
    if boxes.has(entry.name) { fail input.error("the box {entry.name} is entered twice") }
    boxes[entry.name] = entries.size
    entries.push(entry)
  })

  var checks = List<Check>(), check_names = Set<Text>()
  for_each_item(:rules, rules_text, (edit input) => {
    check = read_check(edit input, boxes)
    if check_names.has(check.name) { fail input.error("two checks are named {check.name}") }
    check_names.add(check.name)
    checks.push(check)
  })

  Form { entries, checks, rules_text }
}

fn for_each_item(source: Source, text: Str, read_item: fn(edit Scanner) fails scan.ParseError) {
  for index, line in text.lines() {
    (item, comment) = line.cut('#')
    if inner_line_break(comment else "") is some(c) {
      message = "a line has to end with LF or CR LF, not {code_point(c)}"
      fail Mistake { source, line: index + 1, message }
    }

    // The old checker reads the rules too, and doesn't take these for blanks.
    if source is :rules and item.char_list().first_where(unicode.is_default_ignorable) is some(c) {
      message = "remove the invisible character {code_point(c)}"
      fail Mistake { source, line: index + 1, message }
    }

    if item.is_blank() { continue }
    var input = scan.new(item)
    read_item(edit input) catch e { fail Mistake { source, line: index + 1, message: e.message } }
  }
}

// An editor may show what follows one of these as a line of its own, but a comment would hide it.
fn inner_line_break(comment: Str) -> Char? {
  var line_break: Char? = none
  for c in comment.chars {
    if line_break is not none and not c.is_space() { return line_break }
    if c is '\r' | '\u{b}' | '\u{c}' | '\u{85}' | '\u{2028}' | '\u{2029}' { line_break = c }
  }

  none
}

fn code_point(c: Char) -> Text { "U+{Int(c).hex(4).upper_ascii()}" }

fn read_entry(edit input: Scanner) -> Entry {
  name = read_name(edit input, "the name of a box")
  if not input.eat_token("=") { fail input.error("expected = after the name of the box") }
  sign = if input.eat_token("-") { "-" } else { "" }
  amount = read_number(edit input, sign)
  is_verified = input.eat_keyword("verified", name_bytes)
  if input.skip_to_token() is not none {
    fail input.error("expected a whole number in plain digits, and then nothing or \"verified\"")
  }

  Entry { name, amount, is_verified }
}

fn read_check(edit input: Scanner, boxes: Map<Text, BoxId>) -> Check {
  if has_thousands_comma(input.rest) {
    fail input.error(
      "a number can't have a comma. If this one separates, a blank after the comma mends it"
    )
  }

  name = read_name(edit input, "the name of a check")
  if not input.eat_token(":") { fail input.error("expected : after the name of the check") }
  left = read_sum(edit input, boxes, 0)
  relation = read_relation(edit input)
  right = read_sum(edit input, boxes, 0)
  if input.skip_to_token() is not none { fail input.error("expected +, - or the end of the line") }

  Check { name, left, relation, right }
}

// Such a comma would be taken to separate two sums, so `min(a + 10,000)` would be at most 0.
fn has_thousands_comma(check: Str) -> Bool {
  var input = scan.new(check)
  while not input.is_at_end() {
    word = input.eat_while(name_bytes)
    is_number = not word.is_empty() and word.bytes.all(byte => byte.is_digit())
    if input.next() == ',' and is_number and input.rest.bytes.skip(0, digits) == 3 { return true }
  }

  false
}

fn read_relation(edit input: Scanner) -> Relation {
  for relation in Relation.all {
    if input.eat_token(relation.symbol) { return relation }
  }

  fail input.error("expected +, -, =, <= or >=")
}

// `depth` is how many brackets the sum is inside.
fn read_sum(edit input: Scanner, boxes: Map<Text, BoxId>, depth: Int) -> List<Term> {
  var terms = List<Term>()
  loop {
    is_negative = input.eat_token("-")
    if not is_negative and not terms.is_empty() and not input.eat_token("+") { break }
    terms.push(read_term(edit input, is_negative, boxes, depth))
  }

  if input.eat_token("(") { fail input.error(stray_bracket) }
  if depth == 0 and input.eat_token(")") { fail input.error("a ) has no ( before it") }
  terms
}

fn read_term(edit input: Scanner, is_negative: Bool, boxes: Map<Text, BoxId>, depth: Int) -> Term {
  var factor = if is_negative { -1 } else { 1 }
  if input.skip_to_token() is some(next) and next.is_digit() {
    factor = read_number(edit input, if is_negative { "-" } else { "" })
    if not input.eat_token("*") { return Term { factor, operand: :one } }
  }

  if input.eat_token("(") { fail input.error(stray_bracket) }
  name = read_name(edit input, "the name of a box")
  if input.eat_token("(") {
    return Term { factor, operand: read_call(edit input, name, boxes, depth + 1) }
  }

  box = boxes.get(name) else fail input.error("the form has no box named {name}")
  Term { factor, operand: :box(box) }
}

// Reads what follows a word and its opening bracket.
fn read_call(edit input: Scanner, word: Str, boxes: Map<Text, BoxId>, depth: Int) -> Operand {
  if word is not "min" | "max" | "percent" {
    fail input.error("expected min, max or percent before (, not {word}")
  }

  if depth > max_nesting {
    fail input.error("min, max and percent can only be nested {max_nesting} deep")
  }

  if word == "percent" {
    rate = read_rate(edit input)
    [sum] = read_sums(edit input, boxes, depth)
      else fail input.error("percent takes a rate and exactly one sum")

    return :percent(rate, sum)
  }

  [first, second] =
    read_sums(edit input, boxes, depth) else fail input.error("{word} takes exactly two sums")

  if word == "min" { :smaller(first, second) } else { :larger(first, second) }
}

// Reads sums with commas between them, and the closing bracket.
fn read_sums(edit input: Scanner, boxes: Map<Text, BoxId>, depth: Int) -> List<List<Term>> {
  var sums = List<List<Term>>()
  while not input.eat_token(")") {
    if not sums.is_empty() and not input.eat_token(",") {
      fail input.error("expected +, -, a comma or a closing )")
    }

    sums.push(read_sum(edit input, boxes, depth))
  }

  sums
}

// Reads a rate and the comma after it.
fn read_rate(edit input: Scanner) -> Rate {
  rate = parse_rate(input.eat_word(rate_bytes))
    else fail input.error("expected a rate from 0 to 1000, with no sign and up to four decimals")

  if not input.eat_token(",") {
    fail input.error("expected a comma and a sum after the rate")
  }

  rate
}

fn parse_rate(word: Str) -> Rate? {
  (units, after_point) = word.cut('.')
  decimals = after_point else "0"
  if units.is_empty() or not 1 <= decimals.size <= 4 { return none }
  Rate.of(try "{units}{decimals.pad_end(4, '0')}".to_int())
}

fn read_name(edit input: Scanner, what: Str) -> Text {
  if not (input.skip_to_token() is some(first) and first.is_letter()) {
    fail input.error("expected {what}")
  }

  input.eat_word(name_bytes)
}

fn read_number(edit input: Scanner, sign: Str) -> Int {
  word: Text = input.eat_word(digits)
  if word.is_empty() { fail input.error("expected a whole number") }
  "{sign}{word}".to_int() else fail input.error("{sign}{word} doesn't fit in 64 bits")
}
