// Looks for values for a given set of boxes that make a form pass.
import big { Integer }
import ./budget { Budget }
import ./forms { BoxId, Changes, Check, Form }
import ./linear { Linear, Multiple }
import ./solver { Condition }

// A check's position among the form's checks.
pub type CheckId = Size

// A form's checks as conditions on how far each box moves from its entry. The solver keeps unknowns
// near 0, so the values that come back stay near what was entered.
pub type Repairer {
  amounts: List<Int>,
  conditions: List<Condition>,
  checks_by_box: List<List<CheckId>>,
  pub readonly failed_checks: List<CheckId>,
}

// `blocked` lists checks that can't all pass, whatever the boxes are changed to.
pub type Attempt = repaired(Changes) | blocked(List<CheckId>)

pub fn Repairer.new(form: Form) -> Repairer {
  var conditions = List<Condition>(), failed_checks = List<CheckId>()
  var checks_by_box = List.filled(form.entries.size, List<CheckId>())
  for id, check in form.checks {
    sum = margin(form, check)
    for multiple in sum.multiples { checks_by_box[multiple.unknown].push(id) }
    conditions.push(Condition { sum, is_equation: check.relation is :equal, origins: [id] })
    if not form.passes_check(Map(), check) { failed_checks.push(id) }
  }

  amounts = form.entries.map(entry => entry.amount)
  Repairer { amounts, conditions, checks_by_box, failed_checks }
}

// Returns the side that should be larger, less the other side.
fn margin(form: Form, check: Check) -> Linear {
  (larger, smaller) = match check.relation {
    :equal | :at_least => (check.left, check.right)
    :at_most => (check.right, check.left)
  }

  var parts = List<Multiple>()
  for (terms, sign) in [(larger, 1), (smaller, -1)] {
    for term in terms {
      unknown = term.box else continue
      parts.push(Multiple { unknown, factor: Integer.from_int(term.factor).mul_int(sign) })
    }
  }

  Linear(parts, form.total(Map(), larger).sub(form.total(Map(), smaller)))
}

// Returns the boxes that make a difference to a check.
pub fn Repairer.boxes_in(self, check: CheckId) -> List<BoxId> {
  @conditions[check].sum.multiples.map(multiple => multiple.unknown)
}

// A repair has a value for each of `boxes`, in their order, even if that's what was entered.
pub fn Repairer.attempt(self, boxes: [BoxId], edit budget: Budget) -> Attempt {
  // Any other check passes now, and will still pass.
  var affected = Set.of(@failed_checks)
  for box in boxes { affected.extend(@checks_by_box[box]) }

  free = Set.of(boxes)
  var conditions = List<Condition>()
  for id in affected {
    whole = @conditions[id]
    budget.spend(whole.sum.multiples.size)
    sum = Linear(whole.sum.multiples.filter(each => free.has(each.unknown)), whole.sum.constant)
    conditions.push(Condition { sum, is_equation: whole.is_equation, origins: whole.origins })
  }

  match solver.solve(conditions, edit budget) {
    :contradiction(checks) => :blocked(checks)
    :solved(moves) => :repaired(Map.of(boxes, box => {
      (box, (moves.get(box) else Integer.from_int(0)).add_int(@amounts[box]))
    }))
  }
}
