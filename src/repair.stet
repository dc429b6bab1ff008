// Looks for values for a given set of boxes that make a form pass.
import big { Integer }
import ./budget { Budget }
import ./forms {
  BoxId, Changes, Check, Form, Term, amount_after, changes_just, exact_total, has_same_boxes, holds,
  spares_verified,
}
import ./linear { Linear, Multiple, Point, Values, mentions, total_at }
import ./nearest
import ./solver { Condition, Trial }

// A check's position among the form's checks.
pub type CheckId = Size

// A form's checks as conditions on how far each box moves from its entry. So the nearer a solution
// is to 0, the nearer it is to what was entered.
pub type Repairer {
  amounts: List<Int>,
  conditions: List<Condition>,
  checks_by_box: List<List<CheckId>>,
  pub readonly failed_checks: List<CheckId>,
  pub readonly form: ProofOnly<Form>,
}
  claim @conditions.size == @form.checks.size
  claim every id, condition in @conditions {
    condition.origins == [id] and stands_for(condition, @form, @form.checks[id])
  }
  claim every id in @failed_checks { is_failed(@form, Map(), id) }

// A check that fails can't pass until one of its boxes changes.
pub proof fn Repairer.failure_blocks(self, id: CheckId) {
  require @failed_checks.has(id)
  claim @is_blocked([], [id])

  sum = @conditions[id].sum
  prove every changes: Changes {
    if spares_verified(@form, changes) { @fails_or_strays(changes, id, []) }
  } by {
    (before, after) = (moves(@form, Map()), moves(@form, changes))
    sum_same(sum.multiples, each => each.at(before), each => each.at(after))
    prove not @conditions[id].holds_at(before)
  }
}

pub spec fn is_failed(form: Form, changes: Changes, id: Int) -> Bool {
  form.checks.get(id) is some(check) and not holds(form, changes, check)
}

// How far the changes move each box from its entry.
spec fn moves(form: Form, changes: Changes) -> Point {
  opaque

  claim every box: BoxId {
    if spares_verified(form, changes) {
      result.at(box) == amount_after(form, changes, box) - amount_after(form, Map(), box)
    }
  }

  boxes = range_list(0, form.entries.size)
  Point {
    values: boxes.map(box => amount_after(form, changes, BoxId(box)) - form.entries[box].amount),
  }
}

spec fn stands_for(condition: Condition, form: Form, check: Check) -> Bool {
  every changes: Changes {
    if spares_verified(form, changes) {
      condition.holds_at(moves(form, changes)) == holds(form, changes, check)
    }
  }
}

// The box makes a difference to the check.
pub spec fn Repairer.involves(self, check: Int, box: Int) -> Bool {
  @conditions.get(check) is some(condition) and mentions(condition.sum.multiples, box)
}

// The changes fail this check, or else change one of its boxes that isn't among `boxes`.
pub spec fn Repairer.fails_or_strays(self, changes: Changes, check: Int, boxes: [BoxId]) -> Bool {
  is_failed(@form, changes, check)
    or any box, _ in changes { @involves(check, box) and not boxes.has(box) }
}

// No values for just these boxes make all of these checks pass.
pub spec fn Repairer.is_blocked(self, boxes: [BoxId], checks: [CheckId]) -> Bool {
  every changes: Changes {
    if spares_verified(@form, changes) {
      any check in checks { @fails_or_strays(changes, check, boxes) }
    }
  }
}

// `blocked` lists checks that can't all pass, whatever the boxes are changed to.
pub type Attempt = repaired(Changes) | blocked(List<CheckId>)

pub fn Repairer.new(form: Form) -> Repairer {
  claim result.form == form

  var conditions = List<Condition>(), failed_checks = List<CheckId>()
  var checks_by_box = List.filled(form.entries.size, List<CheckId>())
  for id, check in form.checks {
    invariant conditions.size == id

    sum = margin(form, check)
    for multiple in sum.multiples { checks_by_box[multiple.unknown].push(id) }
    conditions.push(Condition { sum, is_equation: check.relation is :equal, origins: [id] })
    if not form.passes_check(Map(), check) { failed_checks.push(id) }
  }

  amounts = form.entries.map(entry => entry.amount)
  Repairer { amounts, conditions, checks_by_box, failed_checks, form: proof_only(form) }
}

// Returns the side that should be larger, less the other side.
fn margin(form: Form, check: Check) -> Linear {
  claim every changes: Changes {
    difference = exact_total(form, changes, check.left) - exact_total(form, changes, check.right)
    if spares_verified(form, changes) {
      result.at(moves(form, changes))
        == if check.relation is :at_most { -difference } else { difference }
    }
  }

  (larger, smaller) = match check.relation {
    :equal | :at_least => (check.left, check.right)
    :at_most => (check.right, check.left)
  }

  parts = multiples_in(proof_only(form), larger, 1) + multiples_in(proof_only(form), smaller, -1)
  Linear(parts, form.total(Map(), larger).sub(form.total(Map(), smaller)))
}

fn multiples_in(_form: ProofOnly<Form>, terms: [Term], sign: Int) -> List<Multiple> {
  claim every changes: Changes {
    if spares_verified(_form, changes) {
      total_at(result, moves(_form, changes))
        == sign * (exact_total(_form, changes, terms) - exact_total(_form, Map(), terms))
    }
  }

  var parts = List<Multiple>()
  for done, term in terms {
    invariant every changes: Changes {
      if spares_verified(_form, changes) {
        total_at(parts, moves(_form, changes))
          == sign * (
            exact_total(_form, changes, terms[..done]) - exact_total(_form, Map(), terms[..done])
          )
      }
    }

    unknown = term.box else continue
    parts.push(Multiple { unknown, factor: Integer.from_int(term.factor).mul_int(sign) })
  }

  parts
}

// Returns the boxes that make a difference to a check.
pub fn Repairer.boxes_in(self, check: CheckId) -> List<BoxId> {
  claim every box: BoxId { result.has(box) == @involves(check, box) }

  @conditions[check].sum.multiples.map(multiple => multiple.unknown)
}

// A repair has a value for each of `boxes`, in their order, even if that's what was entered.
pub fn Repairer.attempt(self, boxes: [BoxId], edit budget: Budget) -> Attempt {
  claim if succeeds and result is :blocked(checks) { @is_blocked(boxes, checks) }
  claim if succeeds and result is :repaired(changes) {
    changes_just(changes, boxes) and changes.size <= boxes.size
  }

  conditions = @conditions_on(boxes, edit budget)
  spec narrowed = conditions
  match solver.solve(conditions, edit budget) {
    :contradiction(checks) => {
      prove every changes: Changes {
        if spares_verified(@form, changes) {
          any check in checks { @fails_or_strays(changes, check, boxes) }
        }
      } by {
        waived = other_ids(@conditions.size, checks)
        trial = Trial { point: moves(@form, changes), waived }
        prove every condition in narrowed { trial.meets(condition) } by {
          prove @is_narrowed(condition, boxes)
          id = condition.origins[0]
          prove if checks.has(id) { condition.holds_at(trial.point) } else { waived.has(id) }
        }

        prove trial.meets_all(narrowed)
      }

      :blocked(checks)
    }
    :solved(distances) => :repaired(@moved_by(boxes, distances))
  }
}

// Returns values for the same boxes that are as near their entries as these steps can find.
pub fn Repairer.nearest(self, changes: Changes, steps: Int) -> Changes {
  claim has_same_boxes(result, changes)

  boxes = changes.keys()
  var budget = Budget(steps)
  var distances = Map.of_pairs(changes.map((box, amount) => (box, amount.sub_int(@amounts[box]))))
  nearest.improve(
    @conditions_on(boxes, edit budget),
    boxes,
    edit distances,
    edit budget,
  ) catch budget.OutOfSteps(_) {}
  @moved_by(boxes, distances)
}

fn Repairer.moved_by(self, boxes: [BoxId], distances: Values) -> Changes {
  Map.of(boxes, box => (box, (distances.get(box) else Integer.from_int(0)).add_int(@amounts[box])))
}

// Returns what these boxes' moves have to satisfy, when no other box moves.
fn Repairer.conditions_on(self, boxes: [BoxId], edit budget: Budget) -> List<Condition> {
  claim if succeeds {
    every condition in result { @is_narrowed(condition, boxes) }
  }

  // Any other check passes now, and will still pass.
  var affected = Set.of(@failed_checks)
  for box in boxes { affected.extend(@checks_by_box[box]) }

  free = Set.of(boxes)
  var conditions = List<Condition>()
  for id in affected {
    invariant every condition in conditions { @is_narrowed(condition, boxes) }

    budget.spend(@conditions[id].sum.multiples.size)
    conditions.push(@narrowed(id, free, proof_only(boxes)))
  }

  conditions
}

spec fn other_ids(count: Int, checks: [CheckId]) -> [Int] {
  opaque

  claim every id: CheckId { result.has(id) == (id < count and not checks.has(id)) }

  range_list(0, count).filter(id => checks.all(check => check != id))
}

// The condition comes from one check, and is met by any values for just `boxes` that pass it.
spec fn Repairer.is_narrowed(self, condition: Condition, boxes: [BoxId]) -> Bool {
  condition.origins is [id] and id < @conditions.size and every changes: Changes {
    if spares_verified(@form, changes) and not @fails_or_strays(changes, id, boxes) {
      condition.holds_at(moves(@form, changes))
    }
  }
}

// Returns a check's condition when only the free boxes can move.
fn Repairer.narrowed(
  self,
  id: CheckId,
  free: Set<BoxId>,
  _boxes: ProofOnly<List<BoxId>>,
) -> Condition {
  proved require every box in _boxes { free.has(box) }
  claim @is_narrowed(result, _boxes)

  whole = @conditions[id]
  parts = whole.sum.multiples.filter(each => free.has(each.unknown))
  prove every changes: Changes {
    if spares_verified(@form, changes) and not @fails_or_strays(changes, id, _boxes) {
      total_at(parts, moves(@form, changes)) == total_at(whole.sum.multiples, moves(@form, changes))
    }
  } by {
    prove every each in whole.sum.multiples {
      free.has(each.unknown) or moves(@form, changes).at(each.unknown) == 0
    }
  }

  Condition {
    sum: Linear(parts, whole.sum.constant),
    is_equation: whole.is_equation,
    origins: whole.origins,
  }
}
