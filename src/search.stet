// Searches for the smallest sets of boxes that can be changed to make a form pass.
//
// It keeps a list of conflicts. A conflict is a set of boxes of which every repair has to change at
// least one, and each failed check gives one to begin with. The search tries sets of one box, then
// two, and so on, but only those that have a box from every conflict. When a set can't be repaired,
// the checks that block it give a new conflict, which rules out other sets too.
part proofs/search

import ./budget { Budget }
import ./conditions { CheckId, Conditions, is_failed }
import ./forms { BoxId, Changes, Form, is_sound, may_blame, spares_verified }
import ./recheck
import ./repair

// The search goes one call deeper for each box.
pub type BoxCount = Int where 1 <= it <= 1000
pub type Count = Int where it >= 1

pub data Limits { max_boxes: BoxCount, max_sets: Count, max_steps: Count }
pub type Limit = boxes | sets | steps

pub type Ending =
  | complete                   // Every smallest set was found.
  | impossible(List<CheckId>)  // No change to unverified boxes makes all of these checks pass.
  | unfinished(Limit)

// Each repair changes `size` boxes, and no smaller set can be repaired.
pub data Outcome { size: BoxCount, repairs: List<Changes>, ending: Ending }

// No set of fewer boxes than this can make the form pass.
pub spec fn needs_at_least(form: Form, size: Int) -> Bool {
  every changes: Changes {
    if is_sound(form, changes) { changes.size >= size }
  }
}

// One of the repairs changes the same boxes.
pub spec fn is_listed(changes: Changes, repairs: [Changes]) -> Bool {
  any repair in repairs {
    every box: BoxId { repair.has(box) == changes.has(box) }
  }
}

// Each repair works and has this many boxes, and no set is there twice.
pub spec fn are_sets_of(form: Form, size: Int, repairs: [Changes]) -> Bool {
  every i, repair in repairs {
    is_sound(form, repair) and repair.size == size and not is_listed(repair, repairs[..i])
  }
}

// Whatever the unverified boxes hold, one of these checks fails.
pub spec fn cannot_all_pass(form: Form, checks: [CheckId]) -> Bool {
  every changes: Changes {
    if spares_verified(form, changes) {
      any check in checks { is_failed(form, changes, check) }
    }
  }
}

// What each ending tells the user.
pub spec fn Ending.is_true(self, form: Form, size: Int, repairs: [Changes]) -> Bool {
  match self {
    :complete => not repairs.is_empty() and every changes: Changes {
      if is_sound(form, changes) and changes.size <= size { is_listed(changes, repairs) }
    }
    :impossible(checks) => cannot_all_pass(form, checks)
    :unfinished(:boxes) => needs_at_least(form, size + 1)
    :unfinished(:sets) => any changes: Changes {
      is_sound(form, changes) and changes.size == size and not is_listed(changes, repairs)
    }
    :unfinished(:steps) => true
  }
}

pub spec fn Outcome.is_true(self, form: Form) -> Bool {
  needs_at_least(form, @size)
    and are_sets_of(form, @size, @repairs)
    and @ending.is_true(form, @size, @repairs)
}

type Stop { ending: Ending }

type Search {
  form: read Form,
  conditions: read Conditions,
  limits: Limits,
  budget: Budget,
  size: BoxCount = 1,
  conflicts: List<Set<BoxId>> = [],
  chosen: List<BoxId> = [],

  // Earlier branches have tried every set that adds one of these to the chosen boxes.
  passed_over: Set<BoxId> = Set(),
  repairs: List<Changes> = [],
}
  claim @conditions.form == @form
  claim needs_at_least(@form, @size)
  claim are_sets_of(@form, @size, @repairs)
  claim every conflict in @conflicts { is_conflict(@form, conflict) }
  claim @size <= @limits.max_boxes and @repairs.size <= @limits.max_sets

pub fn find_smallest(form: Form, conditions: Conditions, limits: Limits) -> Outcome {
  require not conditions.failed_checks.is_empty()
  proved require conditions.form == form
  claim result.is_true(form)

  // It keeps to its limits, and doesn't stop short of them.
  claim result.size <= limits.max_boxes and result.repairs.size <= limits.max_sets
  claim before Budget.new(steps) { steps == limits.max_steps }
  claim if result.ending is :unfinished(:boxes) { result.size == limits.max_boxes }
  claim if result.ending is :unfinished(:sets) { result.repairs.size == limits.max_sets }

  // If the steps run out anywhere, the outcome says that it's unfinished, unless no set was found
  // and it's then shown that nothing works.
  claim if result.ending is not :unfinished(_) {
    Budget.spend never failed
      or (result.repairs.is_empty()
        and result.ending is :impossible(checks)
        and last find_contradiction returned some(shown)
        and shown == checks)
  }

  prove every changes: Changes {
    if is_sound(form, changes) { changes.size >= 1 }
  } by {
    conditions.failure_blocks(conditions.failed_checks[0])
  }

  var search = Search { form, conditions, limits, budget: Budget(limits.max_steps) }
  var ending = search.run() catch e {
    match e {
      Stop(stop) => stop.ending
      budget.OutOfSteps(_) => :unfinished(:steps)
    }
  }

  if ending is :unfinished(_)
      and search.repairs.is_empty()
      and find_contradiction(form, conditions, limits.max_steps) is some(checks) {
    ending = :impossible(checks)
  }

  Outcome {
    size: search.size,
    repairs: search.repairs.sorted_by(changes => changes.keys()),
    ending,
  }
}

// Returns checks that can't all pass, whatever the unverified boxes hold, if these steps can show
// that. They're its own, since a search of such a form can spend any number on ever larger sets.
fn find_contradiction(form: Form, conditions: Conditions, steps: Count) -> List<CheckId>? {
  proved require conditions.form == form
  claim if result is some(checks) { cannot_all_pass(form, checks) }
  claim if result is not none { Budget.spend never failed }

  boxes = List.filled_by(form.entries.size, box => BoxId(box))
  unverified = boxes.filter(box => not form.entries[box].is_verified)
  prove every box: BoxId {
    if may_blame(form, box) { unverified.has(box) }
  }

  var budget = Budget(steps)
  attempt = repair.attempt(conditions, unverified, edit budget) catch _ { return none }
  match attempt {
    :blocked(checks) => checks
    :repaired(_) => none
  }
}

fn Search.run(edit self) -> Ending {
  proved require @chosen.is_empty() and @passed_over.is_empty() and @repairs.is_empty()
  claim @form == old @form and @limits == old @limits
  claim if succeeds { @may_stop(result) }
  claim if fails Stop(stop) { @may_stop(stop.ending) }

  for check in @conditions.failed_checks {
    proof @conditions.failure_blocks(check)
    @learn_conflict([check])
  }

  loop {
    invariant @chosen.is_empty()
      and @repairs.is_empty()
      and every box: BoxId { not @passed_over.has(box) }

    @extend()
    if not @repairs.is_empty() { return :complete }
    if @size >= @limits.max_boxes { return :unfinished(:boxes) }
    @size += 1
  }
}

fn Search.can_blame(self, box: BoxId) -> Bool { not @form.entries[box].is_verified }

// These checks can't pass by changing the chosen boxes, so a repair has to change another of
// theirs.
fn Search.learn_conflict(edit self, checks: [CheckId]) {
  proved require @conditions.is_blocked(@chosen, checks)
  claim if succeeds { @misses_a_conflict() }
  claim if fails Stop(stop) { @may_stop(stop.ending) }

  var conflict = Set<BoxId>()
  for done, check in checks {
    invariant every box in conflict { may_blame(@form, box) and not @chosen.has(box) }
    invariant every earlier in checks[..done] {
      every box: BoxId {
        if @conditions.involves(earlier, box) and may_blame(@form, box) and not @chosen.has(box) {
          conflict.has(box)
        }
      }
    }

    boxes = @conditions.boxes_in(check)
    @budget.spend(boxes.size)
    conflict.extend(boxes.filter(box => @can_blame(box) and not @chosen.has(box)))
  }

  if conflict.is_empty() { fail Stop { ending: :impossible(checks) } }
  @conflicts.push(conflict)
}

// Tries each way of adding to the chosen boxes until there are `size` of them.
fn Search.extend(edit self) {
  proved require @has_fair_choice()
  proved require every repair in @repairs { not is_ahead(repair, @chosen, @passed_over) }
  claim @form == old @form and @limits == old @limits and @size == old @size
  claim if succeeds {
    @chosen == old @chosen
      and every box: BoxId { @passed_over.has(box) == (old @passed_over).has(box) }
  }

  claim if succeeds { only_adds(old @repairs, @repairs, @chosen) }
  claim if succeeds {
    every changes: Changes {
      if (old self).is_wanted(changes) { is_listed(changes, @repairs) }
    }
  }

  claim if fails Stop(stop) { @may_stop(stop.ending) }
  claim if not fails budget.OutOfSteps { Budget.spend never failed }

  @budget.spend(1 + @conflicts.size * @chosen.size)
  if @conflicts.all(conflict => @is_met(conflict)) {
    match repair.attempt(@conditions, @chosen.sorted(), edit @budget) {
      :repaired(changes) => return @record(changes)
      :blocked(checks) => @learn_conflict(checks)
    }
  }

  prove @misses_a_conflict()
  if @chosen.size == @size {
    prove every changes: Changes { not @is_wanted(changes) } by {
      if @conflicts.first_where(conflict => @chosen.all(box => not conflict.has(box)))
          is some(conflict) {
        fills_set(changes, @chosen, [])
      }
    }

    return
  }

  candidates = @next_candidates()
  for done, box in candidates {
    invariant @form == old @form
      and @limits == old @limits
      and @size == old @size
      and @chosen == old @chosen
    invariant every other: BoxId {
      @passed_over.has(other) == ((old @passed_over).has(other) or candidates[..done].has(other))
    }

    invariant only_adds(old @repairs, @repairs, @chosen)
    invariant every repair in @repairs { not is_ahead(repair, @chosen, @passed_over) }
    invariant every changes: Changes {
      if (old self).is_wanted(changes) { is_listed(changes, @repairs) or @is_wanted(changes) }
    }

    @chosen.push(box)
    @extend()
    _ = @chosen.pop()
    @passed_over.add(box)
  }

  for done, box in candidates {
    invariant every other: BoxId {
      @passed_over.has(other) == ((old @passed_over).has(other) or candidates[done..].has(other))
    }

    _ = @passed_over.swap_remove(box)
  }
}

fn Search.is_met(self, conflict: Set<BoxId>) -> Bool { @chosen.any(box => conflict.has(box)) }

fn Search.record(edit self, take changes: Changes) {
  proved require @has_fair_choice()
    and forms.changes_just(changes, @chosen)
    and changes.size <= @chosen.size
  proved require every repair in @repairs { not is_ahead(repair, @chosen, @passed_over) }
  claim if succeeds { only_adds(old @repairs, @repairs, @chosen) }
  claim if succeeds {
    every wanted: Changes {
      if @is_wanted(wanted) { is_listed(wanted, @repairs) }
    }
  }

  claim if fails Stop(stop) { @may_stop(stop.ending) }

  // The solver's values aren't proved. Even a set that's over the limit is reported to exist.
  if not recheck.passes(@form, @conditions, changes) { panic("a repair doesn't pass the checks") }

  prove is_sound(@form, changes) and changes.size == @size and not is_listed(changes, @repairs)
  prove every wanted: Changes {
    if @is_wanted(wanted) {
      every box: BoxId { changes.has(box) == wanted.has(box) }
    }
  } by {
    fills_set(wanted, @chosen, [])
  }

  if @repairs.size == @limits.max_sets { fail Stop { ending: :unfinished(:sets) } }
  @repairs.push(changes)
}

// Returns the boxes of the narrowest conflict that isn't met, or no boxes if the set would have to
// grow too large.
fn Search.next_candidates(edit self) -> List<BoxId> {
  proved require @has_fair_choice()
  claim if succeeds { @are_candidates(result) }

  var unmet = List<List<BoxId>>()
  for conflict in @conflicts {
    invariant every boxes in unmet { @are_candidates(boxes) }

    if @is_met(conflict) { continue }
    @budget.spend(conflict.size)
    unmet.push(conflict.keys().filter(box => not @passed_over.has(box)))
  }

  unmet.sort_by(boxes => boxes.size)
  (needed, needed_from) = disjoint_conflicts(unmet)
  room = @size - @chosen.size
  prove every box in @chosen { not needed_from.has(box) }
  prove every changes: Changes {
    if @is_wanted(changes) {
      needed <= room
        and (needed < room or every box, _ in changes { @chosen.has(box) or needed_from.has(box) })
    }
  } by {
    prove every boxes in unmet { boxes.any(box => changes.has(box)) }
    shares_fit(changes, @chosen, needed_from)
  }

  if needed > room { return [] }

  // With no box to spare, the rest of the set has to come from the disjoint conflicts.
  if needed == room {
    for edit boxes in unmet { boxes.retain(box => needed_from.has(box)) }
  }

  unmet.min_by(boxes => boxes.size) else panic("a set is only extended if it misses a conflict")
}

// Picks some conflicts that have no box in common, so that each needs a box of its own. Returns how
// many it picked, and their boxes.
fn disjoint_conflicts(conflicts: [List<BoxId>]) -> (Int, Set<BoxId>) {
  claim every box in result.1 {
    any boxes in conflicts { boxes.has(box) }
  }

  claim every changes: Changes {
    if every boxes in conflicts { boxes.any(box => changes.has(box)) } {
      shared_count(changes, result.1) >= result.0
    }
  }

  var count = 0, used = Set<BoxId>()
  for boxes in conflicts {
    // A set that meets every conflict has a box of its own from each one that was picked.
    invariant every changes: Changes {
      if every conflict in conflicts { conflict.any(box => changes.has(box)) } {
        shared_count(changes, used) >= count
      }
    }

    if boxes.any(box => used.has(box)) { continue }
    used.extend(boxes)
    count += 1
  }

  (count, used)
}
