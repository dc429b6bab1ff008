// The terms and lemmas that say that the conditions mean what the checks do.
part of conditions

spec fn is_indexed(checks_by_box: [List<CheckId>], box: BoxId, id: Int) -> Bool {
  checks_by_box.get(box) is some(checks) and any each in checks { each == id }
}

spec fn stands_for(unknowns: Unknowns, condition: Condition, form: Form, check: Check) -> Bool {
  every changes: Changes {
    every point: Point {
      if unknowns.describe(point, form, changes) {
        condition.holds_at(point) == holds(form, changes, check)
      }
    }
  }
}

// How far each unknown moves when just the changes to these boxes are made.
spec fn Conditions.moves(self, changes: Changes, boxes: [BoxId]) -> Point {
  opaque

  claim @unknowns.move_only(result, boxes)
  claim every box, entry in @form.entries {
    if boxes.has(box) {
      result.at(box) == amount_after(@form, changes, box) - entry.amount
    }
  }

  values = range_list(0, @form.entries.size).map(box => {
    if boxes.has(BoxId(box)) {
      amount_after(@form, changes, BoxId(box)) - @form.entries[box].amount
    } else {
      0
    }
  })

  proof @unknowns.completes(Point { values }, @unknowns.derived.size)
  @unknowns.completed(Point { values }, @unknowns.derived.size)
}

// If changes pass a check and alter none of its boxes but these, those changes alone pass it too.
proof fn Conditions.holds_within(self, changes: Changes, id: CheckId, boxes: [BoxId]) {
  require id < @by_check.size and spares_verified(@form, changes)
  claim @fails_or_strays(changes, id, boxes) or @by_check[id].holds_at(@moves(changes, boxes))

  if not @fails_or_strays(changes, id, boxes) {
    (all, part) = (@moves(changes, changes.keys()), @moves(changes, boxes))
    prove has_moves(all, @form, changes)
    @unknowns.sum_agrees(@by_check[id].sum, @boxes_by_check[id], all, part)
  }
}

// A check that fails can't pass until one of its boxes changes.
pub proof fn Conditions.failure_blocks(self, id: CheckId) {
  require @failed_checks.has(id)
  claim @is_blocked([], [id])

  prove every changes: Changes {
    if spares_verified(@form, changes) { @fails_or_strays(changes, id, []) }
  } by {
    @holds_within(changes, id, [])
    still = @moves(changes, [])
    prove has_moves(still, @form, Map())
  }
}

// A check that passes goes on passing until one of its boxes changes.
pub proof fn Conditions.still_holds(self, changes: Changes, id: CheckId) {
  require id < @form.checks.size and not @failed_checks.has(id)
  require every box, _ in changes { not @involves(id, box) }
  claim holds(@form, changes, @form.checks[id])

  (moved, still) = (@moves(changes, changes.keys()), @moves(changes, []))
  prove has_moves(moved, @form, changes) and has_moves(still, @form, Map())
  @unknowns.sum_agrees(@by_check[id].sum, @boxes_by_check[id], moved, still)
}

// The condition comes from one check, and says the same while only `boxes` move.
spec fn Conditions.is_narrowed(self, condition: Condition, boxes: [BoxId]) -> Bool {
  condition.origins is [id] and id < @by_check.size and every point: Point {
    if @unknowns.move_only(point, boxes) {
      condition.holds_at(point) == @by_check[id].holds_at(point)
    }
  }
}

spec fn other_ids(count: Int, checks: [CheckId]) -> [Int] {
  opaque

  claim every id: CheckId { result.has(id) == (id < count and not checks.has(id)) }

  range_list(0, count).filter(id => checks.all(check => check != id))
}

// A contradiction in what these boxes have to satisfy means that no values for them pass its
// checks.
pub proof fn Conditions.contradiction_blocks(
  self,
  system: System,
  boxes: [BoxId],
  checks: [CheckId],
) {
  require @is_system_for(system, boxes) and system.is_refuted_by(checks)
  claim @is_blocked(boxes, checks)

  prove every changes: Changes {
    if spares_verified(@form, changes) {
      any check in checks { @fails_or_strays(changes, check, boxes) }
    }
  } by {
    waived = other_ids(@by_check.size, checks)
    trial = Trial { point: @moves(changes, boxes), waived }
    prove every condition in system.conditions { trial.meets(condition) } by {
      id = condition.origins[0]
      @holds_within(changes, id, boxes)
    }

    // Changes that passed these checks would meet the system with the others waived, and none can.
    prove system.is_met(trial)
  }
}
