// A slow model of the search, which tries every subset.
import ./budget { Budget }
import ./conditions { Conditions }
import ./forms { BoxId, Form }
import ./repair

fn subsets_of_unverified(form: Form) -> List<List<BoxId>> {
  var subsets: List<List<BoxId>> = [[]]
  for box, entry in form.entries {
    if not entry.is_verified { subsets.append(subsets.map(subset => subset + [BoxId(box)])) }
  }

  subsets
}

pub fn smallest_sets(form: Form, can_repair: fn([BoxId]) -> Bool) -> List<List<BoxId>> {
  working = subsets_of_unverified(form).filter(subset => can_repair(subset))
  least = working.map(subset => subset.size).min()
  working.filter(subset => subset.size == least).sorted()
}

pub fn solver_can_repair(form: Form, boxes: [BoxId]) -> Bool {
  var budget = Budget(100_000_000)
  repair.attempt(Conditions(form), boxes, edit budget) is :repaired(_)
}
