// Small generated forms, for the tests of several modules. They have so few boxes that checks
// overlap.
import ./forms { Form, Relation }
import ./reading

pub const box_count = 4

type Small = Int where -3 <= it <= 3
type SampleBox = Int where 0 <= it < box_count

data SampleEntry { amount: Small, is_verified: Bool }
data SampleTerm { factor: Small, box: SampleBox }
data SampleCheck { left: [SampleTerm; 2], relation: Relation, right: SampleTerm, constant: Small }
pub data Sample { entries: [SampleEntry; box_count], checks: List<SampleCheck> }

fn signed(number: Int) -> Text {
  if number < 0 { "- {-number}" } else { "+ {number}" }
}

fn SampleTerm.written(self) -> Text { "{signed(@factor)} * b{@box}" }

pub fn Sample.form(self) -> Form {
  var rules = "", entries = ""
  for box, entry in @entries {
    entries.add("b{box} = {entry.amount}{if entry.is_verified { " verified" } else { "" }}\n")
  }

  for index, check in @checks {
    left = "0 {check.left[0].written()} {check.left[1].written()}"
    rules.add("c{index}: {left} {check.relation.symbol} {check.constant} {check.right.written()}\n")
  }

  reading.read_form(rules, entries)
}
