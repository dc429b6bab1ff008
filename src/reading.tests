import tasks

fn mistake_in(rules: Str, entries: Str) -> Mistake? {
  _ = read_form(rules, entries) catch mistake { return mistake }
  none
}

test "entries and checks are read, around comments and blank lines" {
  form = read_form(
    "# Rules\r\n\r\ncap : -2*a + 7>=b_2 - 3 # why\r\n",
    "\u{feff}a=5\n\tb_2 = -7  verified # W-2",
  )

  expect form.entries == [
    Entry { name: "a", amount: 5, is_verified: false },
    Entry { name: "b_2", amount: -7, is_verified: true },
  ]
  expect form.checks == [
    Check {
      name: "cap",
      left: [Term { factor: -2, operand: :box(0) }, Term { factor: 7, operand: :one }],
      relation: :at_least,
      right: [Term { factor: 1, operand: :box(1) }, Term { factor: -3, operand: :one }],
    },
  ]
}

test "any 64-bit amount reads back" (amount: Int) {
  expect read_form("", "a = {amount}").entries[0].amount == amount
}

test "a mistake in the form is reported with its line" {
  trailing = "expected a whole number in plain digits, and then nothing or \"verified\""
  (line, message) = each(
    ("7a = 1", "expected the name of a box"),
    ("b 1", "expected = after the name of the box"),
    ("b =", "expected a whole number"),
    ("b = 1.50", trailing[..]),
    ("b = 1,000", trailing[..]),
    ("b = 1 verifed", trailing[..]),
    ("b = 9223372036854775808", "9223372036854775808 doesn't fit in 64 bits"),
    ("a = 1", "the box a is entered twice"),
  )

  expect mistake_in("", "a = 1\n\n{line}") == Mistake { source: :form, line: 3, message }
}

test "a mistake in the rules is reported with its line" {
  (line, message) = each(
    (": a = 1", "expected the name of a check"),
    ("a = 1", "expected : after the name of the check"),
    ("d: a < 1", "expected +, -, =, <= or >="),
    ("d: a * a = 1", "expected +, -, =, <= or >="),
    ("d: a == 1", "expected the name of a box"),
    ("d: a = 1 +", "expected the name of a box"),
    ("d: 0 <= a <= 9", "expected +, - or the end of the line"),
    ("d: a = b", "the form has no box named b"),
    ("c: a = 2", "two checks are named c"),
  )

  expect mistake_in("c: a = 1\n{line}", "a = 1") == Mistake { source: :rules, line: 2, message }
}

test "a mistake in a min, a max or a percent is reported with its line" {
  bad_rate = "expected a rate from 0 to 1000, with no sign and up to four decimals"
  unclosed = "expected +, -, a comma or a closing )"
  (right, message) = each(
    ("sum(a, 1)", "expected min, max or percent before (, not sum"),
    ("MIN(a, 1)", "expected min, max or percent before (, not MIN"),
    ("a (1)", "expected min, max or percent before (, not a"),
    ("min(a, 1", unclosed[..]),
    ("min(a, max(a, 1) # )", unclosed[..]),
    ("min(a 1)", unclosed[..]),
    ("min(a, 1.5)", unclosed[..]),
    ("min(a, 1))", "a ) has no ( before it"),
    ("min()", "min takes exactly two sums"),
    ("max(a)", "max takes exactly two sums"),
    ("min(a, 10, 0)", "min takes exactly two sums"),
    ("min(a, 1,)", "expected the name of a box"),
    ("min(a, b)", "the form has no box named b"),
    ("min", "the form has no box named min"),
    ("percent(5)", "expected a comma and a sum after the rate"),
    ("percent(5%, a)", "expected a comma and a sum after the rate"),
    ("percent(7 .5, a)", "expected a comma and a sum after the rate"),
    ("percent(5,)", "percent takes a rate and exactly one sum"),
    ("percent(7,5, a)", "percent takes a rate and exactly one sum"),
    ("percent(a, 5)", bad_rate[..]),
    ("percent(-5, a)", bad_rate[..]),
    ("percent(+5, a)", bad_rate[..]),
    ("percent(.5, a)", bad_rate[..]),
    ("percent(5., a)", bad_rate[..]),
    ("percent(1.2.3, a)", bad_rate[..]),
    ("percent(1.00000, a)", bad_rate[..]),
    ("percent(1000.0001, a)", bad_rate[..]),
    ("percent(99999999999999999999, a)", bad_rate[..]),
    ("1.5 * min(a, 1)", "expected +, - or the end of the line"),
    ("min(a, 1) * 2", "expected +, - or the end of the line"),
    ("(a + 1)", stray_bracket[..]),
    ("2 * (a + 1)", stray_bracket[..]),
    ("2 (a + 1)", stray_bracket[..]),
    ("min((a), 1)", stray_bracket[..]),
  )

  expect mistake_in("c: a = 1\nd: a = {right}", "a = 1")
    == Mistake { source: :rules, line: 2, message }
}

fn nested(opening: Str, depth: Size) -> Text {
  "c: a = {opening.repeat(depth)}a{")".repeat(depth)}"
}

test "terms nest 20 deep, and no deeper" {
  opening = each("min(1, ", "2 * max(min(1, 2) - 1, ", "percent(5, ")
  deepest = if opening.starts_with("2") { 19 } else { 20 }
  expect mistake_in(nested(opening, deepest), "a = 1") is none
  expect mistake_in(nested(opening, each(deepest + 1, 100_000)), "a = 1")?.message
    == "min, max and percent can only be nested 20 deep"
}

test "a rate is read in millionths" {
  (text, rate) = each(
    ("0", 0),
    ("0.0001", 1),
    ("007.50", 75_000),
    ("1.15", 11_500),
    ("92.345", 923_450),
    ("1000", 10_000_000),
    ("1000.0000", 10_000_000),
  )

  expect read_form("c: 1 = percent({text}, 1)", "").checks[0].right[0].operand
    == :percent(rate, [Term { factor: 1, operand: :one }])
}

test "damaged rules don't crash or hang the reader" (position: u16, new_byte: u8?) {
  var rules = copy "c: -2 * a + 7 >= b - 3 # why\nd: a = min(b, percent(7.5, a))\n".bytes
  index = Int(position) % rules.size
  if new_byte is some(byte) { rules[index] = byte } else { rules.truncate(index) }
  _ = tasks.isolated(limits: tasks.Limits { cpu: :total(1s) }, () => {
    read_form(rules.utf8_lossy(), "a = 1\nb = 2").checks.size catch _ { 0 }
  })
}

// Some of these look like a keyword, or like each other.
const names: List<Text> = ["a", "A", "a_1", "verified", "min", "max", "percent"]

type NamedBox = Size where it < 7

type WrittenOperand =
  | number
  | box(NamedBox)
  | min(WrittenSum, WrittenSum)
  | max(WrittenSum, WrittenSum)
  | percent(Rate, WrittenSum)

data WrittenTerm { factor: Int, operand: WrittenOperand }
type WrittenSum = List<WrittenTerm> where it.size >= 1

fn written(sum: WrittenSum, gap: Str) -> Text {
  var text = ""
  for index, term in sum {
    sign = if term.factor < 0 { "-" } else if index > 0 { "+" } else { "" }
    size = i128(term.factor).abs()
    text.add("{gap}{sign}{gap}")
    if size != 1 and term.operand is not :number { text.add("{size}{gap}*{gap}") }
    text.add(match term.operand {
      :number => "{size}"
      :box(box) => names[box]
      :min(a, b) => "min{gap}({written(a, gap)}{gap},{after_comma(b, gap)}{gap})"
      :max(a, b) => "max{gap}({written(a, gap)}{gap},{after_comma(b, gap)}{gap})"
      :percent(rate, a) => {
        digits = "{rate / 10_000}.{(rate % 10_000).zero_pad(4)}"
        "percent{gap}({gap}{digits}{gap},{after_comma(a, gap)}{gap})"
      }
    })
  }

  text
}

// Three digits need a blank, or they could be the end of a number.
fn after_comma(sum: WrittenSum, gap: Str) -> Text {
  if 100 <= sum[0].factor <= 999 { " {written(sum, gap)}" } else { written(sum, gap) }
}

fn terms_of(sum: WrittenSum) -> List<Term> {
  sum.map(term => {
    operand: Operand = match term.operand {
      :number => :one
      :box(box) => :box(box)
      :min(a, b) => :smaller(terms_of(a), terms_of(b))
      :max(a, b) => :larger(terms_of(a), terms_of(b))
      :percent(rate, a) => :percent(rate, terms_of(a))
    }

    Term { factor: term.factor, operand }
  })
}

// The proofs start from the form as it was read, so they can't see a mistake in reading it.
test "any form reads back as it was written" (
  boxes: [(Int, Bool); 7],
  sums: List<(WrittenSum, WrittenSum)>,
) {
  gap = each("", " \t")
  var form_text = "", entries = List<Entry>()
  for box, (amount, is_verified) in boxes {
    form_text.add("{names[box]}{gap}={gap}{amount}{if is_verified { " verified" } else { "" }}")
    form_text.add("{gap}# verified\n")
    entries.push(Entry { name: names[box], amount, is_verified })
  }

  relations = [("=", Relation.equal), ("<=", Relation.at_most), (">=", Relation.at_least)]
  var rules_text = "", checks = List<Check>()
  for index, (left, right) in sums {
    (symbol, relation) = relations[index % 3]
    rules_text.add("c{index}{gap}:{written(left, gap)}{gap}{symbol}{written(right, gap)}\n")
    checks.push(Check { name: "c{index}", left: terms_of(left), relation, right: terms_of(right) })
  }

  expect read_form(rules_text, form_text) == Form { entries, checks, rules_text }
}

// All that Unicode calls the end of a line.
const line_breaks: List<Text> = [
  "\n",
  "\r\n",
  "\r",
  "\u{b}",
  "\u{c}",
  "\u{85}",
  "\u{2028}",
  "\u{2029}",
]

type LineBreak = Size where it < 8
data WrittenLine { has_item: Bool, has_comment: Bool, ending: LineBreak }

test "however its lines end, a file is read whole or refused" (lines: List<WrittenLine>) {
  source = each(Source.all)
  var text = ""
  for index, line in lines {
    if line.has_item {
      text.add(if source is :rules { "c{index}: 1 = 2" } else { "b{index} = 1" })
    }

    if line.has_comment { text.add("# why") }
    text.add(line_breaks[line.ending])
  }

  form = (if source is :rules { read_form(text, "") } else { read_form("", text) }) catch _ {
    expect lines.any(line => not line_breaks[line.ending].ends_with("\n"))
    return
  }

  expect form.checks.size + form.entries.size == lines.count(line => line.has_item)
}

test "a stray line break that hides nothing is allowed" {
  expect read_form("c: a = 1 # why\r\r\n# the end\r", "a = 1").checks.size == 1
}

fn is_refused_for_a_comma(rules: Str) -> Bool {
  mistake_in(rules, "a = 1\nline1 = 2\nb_22 = 3") is some(mistake)
    and mistake.source is :rules
    and mistake.message.contains("a blank after the comma")
}

test "a number with thousands commas is refused wherever it's written" (size: u32, places: u8) {
  number = (1000 + Int(size) % 10.pow(Int(places) % 10)).with_commas()
  term = each("#", "-#", "a + #", "# - a", "# * a").replace("#", number)
  around = each("#", "min(#)", "max(#, a)", "min(a,#)", "percent(#)", "percent(5, max(#))")
  side = around.replace("#", term)
  expect is_refused_for_a_comma("c: a = {side}") and is_refused_for_a_comma("c:{side}>=a # why")
}

test "a comma is refused only right between a number and three digits" {
  (start, ends_in_number) = each(
    ("min(7", true),
    ("max(a-12345", true),
    ("percent(7.5", true),
    ("min(7 ", false),
    ("min(line1", false),
    ("min(2*b_22", false),
    ("min(max(a, 7)", false),
  )

  (end, has_three_digits) = each(
    ("000", true),
    ("100-a", true),
    ("100*a", true),
    ("10", false),
    ("1000", false),
    (" 100", false),
    ("\t100", false),
    ("-100", false),
    ("a", false),
  )

  rules = "c: a = {start},{end})"
  if ends_in_number and has_three_digits {
    expect is_refused_for_a_comma(rules)
  } else {
    expect mistake_in(rules, "a = 1\nline1 = 2\nb_22 = 3") is none
  }
}
