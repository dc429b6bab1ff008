// Looks for values for a given set of boxes that make a form pass.
import big { Integer }
import ./budget { Budget }
import ./cases { System }
import ./forms { BoxId, Changes, Check, Form, changes_just, has_same_boxes, holds, spares_verified }
import ./linear { Linear, Values }
import ./nearest
import ./solver { Condition }
import ./unknowns { Unknowns }

// A check's position among the form's checks.
pub type CheckId = Size

// A form's checks as conditions on how far each box moves from its entry. So the nearer a solution
// is to 0, the nearer it is to what was entered.
pub type Repairer {
  amounts: List<Int>,
  unknowns: Unknowns,
  conditions: List<Condition>,
  boxes_by_check: List<List<BoxId>>,
  checks_by_box: List<List<CheckId>>,
  pub readonly failed_checks: List<CheckId>,
  pub readonly form: ProofOnly<Form>,
}
  claim @conditions.size == @form.checks.size
  claim every id in @failed_checks { is_failed(@form, Map(), id) }

// A check that fails can't pass until one of its boxes changes.
pub proof fn Repairer.failure_blocks(self, id: CheckId) {
  require @failed_checks.has(id)
  claim @is_blocked([], [id])
}

pub spec fn is_failed(form: Form, changes: Changes, id: Int) -> Bool {
  form.checks.get(id) is some(check) and not holds(form, changes, check)
}

// The box may make a difference to the check.
pub spec fn Repairer.involves(self, check: Int, box: Int) -> Bool {
  @boxes_by_check.get(check) is some(boxes) and any each in boxes { each == box }
}

// The changes fail this check, or else change one of its boxes that isn't among `boxes`.
pub spec fn Repairer.fails_or_strays(self, changes: Changes, check: Int, boxes: [BoxId]) -> Bool {
  is_failed(@form, changes, check)
    or any box, _ in changes { @involves(check, box) and not boxes.has(box) }
}

// No values for just these boxes make all of these checks pass.
pub spec fn Repairer.is_blocked(self, boxes: [BoxId], checks: [CheckId]) -> Bool {
  every changes: Changes {
    if spares_verified(@form, changes) {
      any check in checks { @fails_or_strays(changes, check, boxes) }
    }
  }
}

// `blocked` lists checks that can't all pass, whatever the boxes are changed to.
pub type Attempt = repaired(Changes) | blocked(List<CheckId>)

pub fn Repairer.new(form: Form) -> Repairer {
  claim result.form == form

  var unknowns = Unknowns(form), conditions = List<Condition>(), failed_checks = List<CheckId>()
  var boxes_by_check = List<List<BoxId>>()
  var checks_by_box = List.filled(form.entries.size, List<CheckId>())
  for id, check in form.checks {
    invariant conditions.size == id

    sum = margin(edit unknowns, form, check)
    boxes = unknowns.boxes_in(sum)
    for box in boxes { checks_by_box[box].push(id) }
    boxes_by_check.push(boxes)
    conditions.push(Condition { sum, is_equation: check.relation is :equal, origins: [id] })
    if not form.passes_check(Map(), check) { failed_checks.push(id) }
  }

  amounts = form.entries.map(entry => entry.amount)
  Repairer {
    amounts,
    unknowns,
    conditions,
    boxes_by_check,
    checks_by_box,
    failed_checks,
    form: proof_only(form),
  }
}

// Returns the side that should be larger, less the other side.
fn margin(edit unknowns: Unknowns, form: Form, check: Check) -> Linear {
  (left, right) = (unknowns.sum_for(form, check.left), unknowns.sum_for(form, check.right))
  match check.relation {
    :equal | :at_least => left.minus(right)
    :at_most => right.minus(left)
  }
}

// Returns the boxes that may make a difference to a check.
pub fn Repairer.boxes_in(self, check: CheckId) -> List<BoxId> {
  claim every box: BoxId { result.has(box) == @involves(check, box) }

  @boxes_by_check[check]
}

// A repair has a value for each of `boxes`, in their order, even if that's what was entered. For a
// single box, that's the nearest value that works.
pub fn Repairer.attempt(self, boxes: [BoxId], edit budget: Budget) -> Attempt {
  claim if succeeds and result is :blocked(checks) { @is_blocked(boxes, checks) }
  claim if succeeds and result is :repaired(changes) {
    changes_just(changes, boxes) and changes.size <= boxes.size
  }

  system = @system_for(boxes, edit budget)
  match cases.solve(system, edit budget) {
    :contradiction(checks) => :blocked(checks)
    :solved(found) => {
      var distances = found

      // The solver's value is only the nearest if there's just one range that works.
      if boxes.size == 1 and not system.derived.is_empty() {
        nearest.improve(system, boxes, edit distances, edit budget)
      }

      :repaired(@moved_by(boxes, distances))
    }
  }
}

// Returns values for the same boxes that are as near their entries as these steps can find.
pub fn Repairer.nearest(self, changes: Changes, steps: Int) -> Changes {
  claim has_same_boxes(result, changes)

  boxes = changes.keys()
  var budget = Budget(steps)
  var distances = Map.of_pairs(changes.map((box, amount) => (box, amount.sub_int(@amounts[box]))))
  nearest.improve(
    @system_for(boxes, edit budget),
    boxes,
    edit distances,
    edit budget,
  ) catch budget.OutOfSteps(_) {}
  @moved_by(boxes, distances)
}

fn Repairer.moved_by(self, boxes: [BoxId], distances: Values) -> Changes {
  Map.of(boxes, box => (box, (distances.get(box) else Integer.from_int(0)).add_int(@amounts[box])))
}

// Returns what these boxes' moves have to satisfy, when no other box moves.
fn Repairer.system_for(self, boxes: [BoxId], edit budget: Budget) -> System {
  // Any other check passes now, and will still pass.
  var affected = Set.of(@failed_checks)
  for box in boxes { affected.extend(@checks_by_box[box]) }

  (free, derived) = @unknowns.freed_by(boxes, edit budget)
  var conditions = List<Condition>()
  for id in affected {
    whole = @conditions[id]
    budget.spend(whole.sum.multiples.size)
    conditions.push(Condition {
      sum: whole.sum.only(free),
      is_equation: whole.is_equation,
      origins: whole.origins,
    })
  }

  System { conditions, derived }
}
