// Small generated forms, for the tests of several modules. They have so few boxes that checks
// overlap.
import random
import ./forms { Form, Relation }
import ./reading

pub const box_count = 4

type Small = Int where -3 <= it <= 3
type SampleBox = Int where 0 <= it < box_count

data SampleEntry { amount: Small, is_verified: Bool }
data SampleTerm { factor: Small, box: SampleBox }
data SampleCheck { left: [SampleTerm; 2], relation: Relation, right: SampleTerm, constant: Small }
pub data Sample { entries: [SampleEntry; box_count], checks: List<SampleCheck> }

fn signed(number: Int) -> Text {
  if number < 0 { "- {-number}" } else { "+ {number}" }
}

// Writes a box's line of a form. Box 0 is named b0, and so on.
pub fn entry_line(box: Int, amount: Int, is_verified: Bool = false) -> Text {
  "b{box} = {amount}{if is_verified { " verified" } else { "" }}\n"
}

fn SampleTerm.written(self) -> Text { "{signed(@factor)} * b{@box}" }

pub fn Sample.form(self) -> Form {
  var rules = "", entries = ""
  for box, entry in @entries {
    entries.add(entry_line(box, entry.amount, entry.is_verified))
  }

  for index, check in @checks {
    left = "0 {check.left[0].written()} {check.left[1].written()}"
    rules.add("c{index}: {left} {check.relation.symbol} {check.constant} {check.right.written()}\n")
  }

  reading.read_form(rules, entries)
}

pub data Files { rules: Text, entries: Text }

pub fn Files.form(self) -> Form { reading.read_form(@rules, @entries) }

// Has five boxes. Some amounts are so large that a multiple of one needs more than 64 bits.
pub fn random_files(edit rng: random.Rng) -> Files {
  var rules = "", entries = ""
  for box in 0..5 {
    amount = rng.between(-3, 3) * if rng.chance(0.15) { 3_000_000_000_000_000_000 } else { 1 }
    entries.add(entry_line(box, amount, is_verified: rng.chance(0.2)))
  }

  for index in 0..rng.between(1, 5) {
    symbol = ["=", "<=", ">="][rng.below(3)]
    right = "{rng.between(-9, 9)} {signed(rng.between(-4, 4))} * b{rng.below(5)}"
    rules.add("c{index}: {rng.between(1, 2)} * b{rng.below(5)} {symbol} {right}\n")
  }

  Files { rules, entries }
}

// Most of these often give exactly a half.
const rates: List<Text> = ["50", "25", "150", "7.5", "33.3333", "0", "1000"]

// A sum of boxes and small numbers, with min, max and percent nested up to `depth` deep.
pub fn random_sum(edit rng: random.Rng, boxes: Int, depth: Int) -> Text {
  terms = List.filled_by(rng.between(1, 2), _ => {
    factor = [1, 1, 1, -1, -1, 2][rng.below(6)]
    if rng.chance(0.2) { return signed(rng.between(-4, 4)) }
    "{signed(factor)} * {random_operand(edit rng, boxes, depth)}"
  })

  terms.join(" ").trim_prefix("+ ")
}

fn random_operand(edit rng: random.Rng, boxes: Int, depth: Int) -> Text {
  if depth == 0 or rng.chance(0.3) { return "b{rng.below(boxes)}" }
  sum = random_sum(edit rng, boxes, depth - 1)
  if rng.chance(0.35) { return "percent({rates[rng.below(rates.size)]}, {sum})" }
  "{if rng.chance(0.5) { "min" } else { "max" }}({sum}, {random_sum(edit rng, boxes, depth - 1)})"
}

// Has up to three checks with min, max and percent, and entries from -3 to 3.
pub fn files_with_terms(edit rng: random.Rng, boxes: Int) -> Files {
  var rules = "", entries = ""
  for box in 0..boxes {
    entries.add(entry_line(box, rng.between(-3, 3), is_verified: rng.chance(0.15)))
  }

  for index in 0..rng.between(1, 3) {
    symbol = ["=", "=", "<=", ">="][rng.below(4)]
    (left, right) = (random_sum(edit rng, boxes, 1), random_sum(edit rng, boxes, 2))
    rules.add("c{index}: {left} {symbol} {right}\n")
  }

  Files { rules, entries }
}

// Adds checks that keep every box from -5 to 5, so that a slow model can settle any set of them.
pub fn Files.with_limits(self) -> Files {
  limits =
    List.filled_by(@entries.lines().size, box => "low{box}: b{box} >= -5\nhigh{box}: b{box} <= 5\n")
  Files { ..self, rules: @rules + limits.join("") }
}

// Three boxes are each within 3 of values that pass, and the checks tie them together. Those checks
// mention every box, so the old module blames only one, unless each typo fails a limit of its own.
pub fn nearly_right_files(edit rng: random.Rng, has_own_limits: Bool = false) -> Files {
  right = List.filled_by(3, _ => rng.below(10_000))
  var rules = "", entries = ""
  for box, amount in right {
    entered = amount + rng.between(-3, 3)
    entries.add(entry_line(box, entered))
    if has_own_limits and entered < amount { rules.add("own{box}: b{box} >= {entered + 1}\n") }
    if has_own_limits and entered > amount { rules.add("own{box}: b{box} <= {entered - 1}\n") }
  }

  scale = [1, 3, 30, 1000][rng.below(4)]
  for index in 0..rng.between(1, 3) {
    var sum = "0", total = 0
    for box, amount in right {
      factor = rng.between(-scale, scale)
      sum.add(" {signed(factor)} * b{box}")
      total += factor * amount
    }

    slack = if rng.chance(0.5) { 0 } else { rng.below(scale + 1) }
    if slack == 0 {
      rules.add("c{index}: {sum} = {total}\n")
    } else {
      rules.add("low{index}: {sum} >= {total - slack}\nhigh{index}: {sum} <= {total + slack}\n")
    }
  }

  Files { rules, entries }
}
