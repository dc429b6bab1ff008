// Turns a form's checks into conditions for the solver, and says which boxes each check involves.
import big { Integer }
import ./budget { Budget }
import ./cases { System }
import ./forms { BoxId, Changes, Check, Form, amount_after, exact_total, holds, spares_verified }
import ./linear { Linear, Point, Values }
import ./solver { Condition, Trial }
import ./unknowns { Unknowns, has_moves }

// A check's position among the form's checks.
pub type CheckId = Size

// A form's checks as conditions on how far each box moves from its entry. So the nearer a solution
// is to 0, the nearer it is to what was entered.
pub type Conditions {
  amounts: List<Int>,
  unknowns: Unknowns,
  by_check: List<Condition>,
  boxes_by_check: List<List<BoxId>>,
  pub readonly checks_by_box: List<List<CheckId>>,
  pub readonly failed_checks: List<CheckId>,
  pub readonly form: ProofOnly<Form>,
}
  claim @by_check.size == @form.checks.size
  claim @unknowns.box_count == @form.entries.size and @boxes_by_check.size == @by_check.size
  claim every id, condition in @by_check {
    condition.origins == [id]
      and stands_for(@unknowns, condition, @form, @form.checks[id])
      and @unknowns.decide(condition.sum, @boxes_by_check[id])
  }
  claim every id in @failed_checks { is_failed(@form, Map(), id) }
  claim every id, check in @form.checks { @failed_checks.has(id) or holds(@form, Map(), check) }
  claim every id, boxes in @boxes_by_check {
    every box in boxes { is_indexed(@checks_by_box, box, id) }
  }

spec fn is_indexed(checks_by_box: [List<CheckId>], box: BoxId, id: Int) -> Bool {
  checks_by_box.get(box) is some(checks) and any each in checks { each == id }
}

// A check that fails can't pass until one of its boxes changes.
pub proof fn Conditions.failure_blocks(self, id: CheckId) {
  require @failed_checks.has(id)
  claim @is_blocked([], [id])

  prove every changes: Changes {
    if spares_verified(@form, changes) { @fails_or_strays(changes, id, []) }
  } by {
    @holds_within(changes, id, [])
    still = @moves(changes, [])
    prove has_moves(still, @form, Map())
  }
}

pub spec fn is_failed(form: Form, changes: Changes, id: Int) -> Bool {
  form.checks.get(id) is some(check) and not holds(form, changes, check)
}

spec fn stands_for(unknowns: Unknowns, condition: Condition, form: Form, check: Check) -> Bool {
  every changes: Changes {
    every point: Point {
      if unknowns.describe(point, form, changes) {
        condition.holds_at(point) == holds(form, changes, check)
      }
    }
  }
}

// How far each unknown moves when just the changes to these boxes are made.
spec fn Conditions.moves(self, changes: Changes, boxes: [BoxId]) -> Point {
  opaque

  claim @unknowns.move_only(result, boxes)
  claim every box, entry in @form.entries {
    if boxes.has(box) {
      result.at(box) == amount_after(@form, changes, box) - entry.amount
    }
  }

  values = range_list(0, @form.entries.size).map(box => {
    if boxes.has(BoxId(box)) {
      amount_after(@form, changes, BoxId(box)) - @form.entries[box].amount
    } else {
      0
    }
  })

  proof @unknowns.completes(Point { values }, @unknowns.derived.size)
  @unknowns.completed(Point { values }, @unknowns.derived.size)
}

// If changes pass a check and alter none of its boxes but these, those changes alone pass it too.
proof fn Conditions.holds_within(self, changes: Changes, id: CheckId, boxes: [BoxId]) {
  require id < @by_check.size and spares_verified(@form, changes)
  claim @fails_or_strays(changes, id, boxes) or @by_check[id].holds_at(@moves(changes, boxes))

  if not @fails_or_strays(changes, id, boxes) {
    (all, part) = (@moves(changes, changes.keys()), @moves(changes, boxes))
    prove has_moves(all, @form, changes)
    @unknowns.sum_agrees(@by_check[id].sum, @boxes_by_check[id], all, part)
  }
}

// The box may make a difference to the check.
pub spec fn Conditions.involves(self, check: Int, box: Int) -> Bool {
  @boxes_by_check.get(check) is some(boxes) and any each in boxes { each == box }
}

// The changes fail this check, or else change one of its boxes that isn't among `boxes`.
pub spec fn Conditions.fails_or_strays(self, changes: Changes, check: Int, boxes: [BoxId]) -> Bool {
  is_failed(@form, changes, check)
    or any box, _ in changes { @involves(check, box) and not boxes.has(box) }
}

// No values for just these boxes make all of these checks pass.
pub spec fn Conditions.is_blocked(self, boxes: [BoxId], checks: [CheckId]) -> Bool {
  every changes: Changes {
    if spares_verified(@form, changes) {
      any check in checks { @fails_or_strays(changes, check, boxes) }
    }
  }
}

pub fn Conditions.new(form: Form) -> Conditions {
  claim result.form == form

  var unknowns = Unknowns(form), conditions = List<Condition>(), failed_checks = List<CheckId>()
  for id, check in form.checks {
    invariant conditions.size == id and unknowns.box_count == form.entries.size
    invariant every earlier, condition in conditions {
      condition.origins == [earlier] and stands_for(unknowns, condition, form, form.checks[earlier])
    }

    sum = margin(edit unknowns, form, check)
    conditions.push(Condition { sum, is_equation: check.relation is :equal, origins: [id] })
    if not form.passes_check(Map(), check) { failed_checks.push(id) }
  }

  boxes_by_check = conditions.map(condition => unknowns.boxes_in(condition.sum))
  var checks_by_box = List.filled(form.entries.size, List<CheckId>())
  for id, boxes in boxes_by_check {
    for box in boxes { checks_by_box[box].push(id) }
  }

  amounts = form.entries.map(entry => entry.amount)
  Conditions {
    amounts,
    unknowns,
    by_check: conditions,
    boxes_by_check,
    checks_by_box,
    failed_checks,
    form: proof_only(form),
  }
}

// Returns the side that should be larger, less the other side.
fn margin(edit unknowns: Unknowns, form: Form, check: Check) -> Linear {
  claim unknowns.extend(old unknowns)
  claim every changes: Changes {
    difference = exact_total(form, changes, check.left) - exact_total(form, changes, check.right)
    every point: Point {
      if unknowns.describe(point, form, changes) {
        result.at(point) == if check.relation is :at_most { -difference } else { difference }
      }
    }
  }

  (left, right) = (unknowns.sum_for(form, check.left), unknowns.sum_for(form, check.right))
  match check.relation {
    :equal | :at_least => left.minus(right)
    :at_most => right.minus(left)
  }
}

// Returns the boxes that may make a difference to a check.
pub fn Conditions.boxes_in(self, check: CheckId) -> List<BoxId> {
  claim every box: BoxId { result.has(box) == @involves(check, box) }

  @boxes_by_check[check]
}

// Returns the checks that may fail once these boxes change. Any other passes now, and will still
// pass.
pub fn Conditions.affected_by(self, boxes: [BoxId]) -> Set<CheckId> {
  claim every id in @failed_checks { result.has(id) }
  claim every box in boxes {
    every id: CheckId {
      if @involves(id, box) { result.has(id) }
    }
  }

  var affected = Set.of(@failed_checks)
  for box in boxes { affected.extend(@checks_by_box[box]) }
  affected
}

// A check that passes goes on passing until one of its boxes changes.
pub proof fn Conditions.still_holds(self, changes: Changes, id: CheckId) {
  require id < @form.checks.size and not @failed_checks.has(id)
  require every box, _ in changes { not @involves(id, box) }
  claim holds(@form, changes, @form.checks[id])

  (moved, still) = (@moves(changes, changes.keys()), @moves(changes, []))
  prove has_moves(moved, @form, changes) and has_moves(still, @form, Map())
  @unknowns.sum_agrees(@by_check[id].sum, @boxes_by_check[id], moved, still)
}

// A contradiction in what these boxes have to satisfy means that no values for them pass its
// checks.
pub proof fn Conditions.contradiction_blocks(
  self,
  system: System,
  boxes: [BoxId],
  checks: [CheckId],
) {
  require @is_system_for(system, boxes) and system.is_refuted_by(checks)
  claim @is_blocked(boxes, checks)

  prove every changes: Changes {
    if spares_verified(@form, changes) {
      any check in checks { @fails_or_strays(changes, check, boxes) }
    }
  } by {
    waived = other_ids(@by_check.size, checks)
    trial = Trial { point: @moves(changes, boxes), waived }
    prove every condition in system.conditions { trial.meets(condition) } by {
      prove @is_narrowed(condition, boxes)
      id = condition.origins[0]
      @holds_within(changes, id, boxes)
      prove if checks.has(id) { condition.holds_at(trial.point) } else { waived.has(id) }
    }

    prove system.is_met(trial)
  }
}

// The system is true of the form while only `boxes` move.
pub spec fn Conditions.is_system_for(self, system: System, boxes: [BoxId]) -> Bool {
  (every condition in system.conditions { @is_narrowed(condition, boxes) }) and every point: Point {
    if @unknowns.move_only(point, boxes) {
      every each in system.derived { each.holds_at(point) }
    }
  }
}

// Returns how far each of the changes moves its box.
pub fn Conditions.distances_of(self, changes: Changes) -> Values {
  Map.of_pairs(changes.map((box, amount) => (box, amount.sub_int(@amounts[box]))))
}

// Returns the boxes' values once they have moved this far.
pub fn Conditions.moved_by(self, boxes: [BoxId], distances: Values) -> Changes {
  Map.of(boxes, box => (box, (distances.get(box) else Integer.from_int(0)).add_int(@amounts[box])))
}

// Returns what these boxes' moves have to satisfy to pass these checks, when no other box moves.
pub fn Conditions.system_for(
  self,
  boxes: [BoxId],
  checks: Set<CheckId>,
  edit budget: Budget,
) -> System {
  claim if succeeds { @is_system_for(result, boxes) }

  (free, derived) = @unknowns.freed_by(boxes, edit budget)
  var conditions = List<Condition>()
  for id in checks {
    invariant every condition in conditions { @is_narrowed(condition, boxes) }

    whole = @by_check[id]
    budget.spend(whole.sum.multiples.size)
    conditions.push(Condition {
      sum: whole.sum.only(free),
      is_equation: whole.is_equation,
      origins: whole.origins,
    })
  }

  System { conditions, derived }
}

spec fn other_ids(count: Int, checks: [CheckId]) -> [Int] {
  opaque

  claim every id: CheckId { result.has(id) == (id < count and not checks.has(id)) }

  range_list(0, count).filter(id => checks.all(check => check != id))
}

// The condition comes from one check, and says the same while only `boxes` move.
pub spec fn Conditions.is_narrowed(self, condition: Condition, boxes: [BoxId]) -> Bool {
  condition.origins is [id] and id < @by_check.size and every point: Point {
    if @unknowns.move_only(point, boxes) {
      condition.holds_at(point) == @by_check[id].holds_at(point)
    }
  }
}
