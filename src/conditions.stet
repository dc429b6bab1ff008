// Turns a form's checks into conditions for the solver, and says which boxes each check involves.
part proofs/conditions

import big { Integer }
import ./budget { Budget }
import ./cases { System }
import ./forms { BoxId, Changes, Check, Form, amount_after, exact_total, holds, spares_verified }
import ./linear { Linear, Point, Values }
import ./solver { Condition, Trial }
import ./unknowns { Unknowns, has_moves }

// A check's position among the form's checks.
pub type CheckId = Size

// A form's checks as conditions on how far each box moves from its entry. So the nearer a solution
// is to 0, the nearer it is to what was entered.
pub type Conditions {
  amounts: List<Int>,
  unknowns: Unknowns,
  by_check: List<Condition>,
  boxes_by_check: List<List<BoxId>>,
  pub readonly checks_by_box: List<List<CheckId>>,
  pub readonly failed_checks: List<CheckId>,
  pub readonly form: ProofOnly<Form>,
}
  claim @by_check.size == @form.checks.size
  claim @unknowns.box_count == @form.entries.size and @boxes_by_check.size == @by_check.size
  claim every id, condition in @by_check {
    condition.origins == [id]
      and stands_for(@unknowns, condition, @form, @form.checks[id])
      and @unknowns.decide(condition.sum, @boxes_by_check[id])
  }
  claim every id in @failed_checks { is_failed(@form, Map(), id) }
  claim every id, check in @form.checks { @failed_checks.has(id) or holds(@form, Map(), check) }
  claim every id, boxes in @boxes_by_check {
    every box in boxes { is_indexed(@checks_by_box, box, id) }
  }

pub spec fn is_failed(form: Form, changes: Changes, id: Int) -> Bool {
  form.checks.get(id) is some(check) and not holds(form, changes, check)
}

// The box may make a difference to the check.
pub spec fn Conditions.involves(self, check: Int, box: Int) -> Bool {
  @boxes_by_check.get(check) is some(boxes) and any each in boxes { each == box }
}

// The changes fail this check, or else change one of its boxes that isn't among `boxes`.
pub spec fn Conditions.fails_or_strays(self, changes: Changes, check: Int, boxes: [BoxId]) -> Bool {
  is_failed(@form, changes, check)
    or any box, _ in changes { @involves(check, box) and not boxes.has(box) }
}

// No values for just these boxes make all of these checks pass.
pub spec fn Conditions.is_blocked(self, boxes: [BoxId], checks: [CheckId]) -> Bool {
  every changes: Changes {
    if spares_verified(@form, changes) {
      any check in checks { @fails_or_strays(changes, check, boxes) }
    }
  }
}

// The system is true of the form while only `boxes` move.
pub spec fn Conditions.is_system_for(self, system: System, boxes: [BoxId]) -> Bool {
  (every condition in system.conditions { @is_narrowed(condition, boxes) }) and every point: Point {
    if @unknowns.move_only(point, boxes) {
      every each in system.derived { each.holds_at(point) }
    }
  }
}

pub fn Conditions.new(form: Form) -> Conditions {
  claim result.form == form

  var unknowns = Unknowns(form), conditions = List<Condition>(), failed_checks = List<CheckId>()
  for id, check in form.checks {
    invariant conditions.size == id and unknowns.box_count == form.entries.size
    invariant every earlier, condition in conditions {
      condition.origins == [earlier] and stands_for(unknowns, condition, form, form.checks[earlier])
    }

    sum = margin(edit unknowns, form, check)
    conditions.push(Condition { sum, is_equation: check.relation is :equal, origins: [id] })
    if not form.passes_check(Map(), check) { failed_checks.push(id) }
  }

  boxes_by_check = conditions.map(condition => unknowns.boxes_in(condition.sum))
  var checks_by_box = List.filled(form.entries.size, List<CheckId>())
  for id, boxes in boxes_by_check {
    for box in boxes { checks_by_box[box].push(id) }
  }

  amounts = form.entries.map(entry => entry.amount)
  Conditions {
    amounts,
    unknowns,
    by_check: conditions,
    boxes_by_check,
    checks_by_box,
    failed_checks,
    form: proof_only(form),
  }
}

// Returns the side that should be larger, less the other side.
fn margin(edit unknowns: Unknowns, form: Form, check: Check) -> Linear {
  claim unknowns.extend(old unknowns)
  claim every changes: Changes {
    difference = exact_total(form, changes, check.left) - exact_total(form, changes, check.right)
    every point: Point {
      if unknowns.describe(point, form, changes) {
        result.at(point) == if check.relation is :at_most { -difference } else { difference }
      }
    }
  }

  (left, right) = (unknowns.sum_for(form, check.left), unknowns.sum_for(form, check.right))
  match check.relation {
    :equal | :at_least => left.minus(right)
    :at_most => right.minus(left)
  }
}

// Returns the boxes that may make a difference to a check.
pub fn Conditions.boxes_in(self, check: CheckId) -> List<BoxId> {
  claim every box: BoxId { result.has(box) == @involves(check, box) }

  @boxes_by_check[check]
}

// Returns the checks that may fail once these boxes change. Any other passes now, and will still
// pass.
pub fn Conditions.affected_by(self, boxes: [BoxId]) -> Set<CheckId> {
  claim every id in @failed_checks { result.has(id) }
  claim every box in boxes {
    every id: CheckId {
      if @involves(id, box) { result.has(id) }
    }
  }

  var affected = Set.of(@failed_checks)
  for box in boxes { affected.extend(@checks_by_box[box]) }
  affected
}

// Returns what these boxes' moves have to satisfy to pass these checks, when no other box moves.
pub fn Conditions.system_for(
  self,
  boxes: [BoxId],
  checks: Set<CheckId>,
  edit budget: Budget,
) -> System {
  claim if succeeds { @is_system_for(result, boxes) }

  (free, derived) = @unknowns.freed_by(boxes, edit budget)
  var conditions = List<Condition>()
  for id in checks {
    invariant every condition in conditions { @is_narrowed(condition, boxes) }

    whole = @by_check[id]
    budget.spend(whole.sum.multiples.size)
    conditions.push(Condition {
      sum: whole.sum.only(free),
      is_equation: whole.is_equation,
      origins: whole.origins,
    })
  }

  System { conditions, derived }
}

// Returns how far each of the changes moves its box.
pub fn Conditions.distances_of(self, changes: Changes) -> Values {
  Map.of_pairs(changes.map((box, amount) => (box, amount.sub_int(@amounts[box]))))
}

// Returns the boxes' values once they have moved this far.
pub fn Conditions.moved_by(self, boxes: [BoxId], distances: Values) -> Changes {
  Map.of(boxes, box => (box, (distances.get(box) else Integer.from_int(0)).add_int(@amounts[box])))
}
