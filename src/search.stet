// Searches for the smallest sets of boxes that can be changed to make a form pass.
//
// It keeps a list of conflicts. A conflict is a set of boxes of which every repair has to change at
// least one, and each failed check gives one to begin with. The search tries sets of one box, then
// two, and so on, but only those that have a box from every conflict. When a set can't be repaired,
// the checks that block it give a new conflict, which rules out other sets too.
import ./budget { Budget }
import ./forms { BoxId, Changes, Form }
import ./repair { CheckId, Repairer }

// The search goes one call deeper for each box.
pub type BoxCount = Int where 1 <= it <= 1000
pub type Count = Int where it >= 1

pub data Limits { max_boxes: BoxCount, max_sets: Count, max_steps: Count }
pub type Limit = boxes | sets | steps

pub type Ending =
  | complete                   // Every smallest set was found.
  | impossible(List<CheckId>)  // No change to unverified boxes makes all of these checks pass.
  | unfinished(Limit)

// Each repair changes `size` boxes, and no smaller set can be repaired.
pub data Outcome { size: BoxCount, repairs: List<Changes>, ending: Ending }

type Stop { ending: Ending }

type Search {
  form: read Form,
  repairer: read Repairer,
  limits: Limits,
  budget: Budget,
  size: BoxCount = 1,
  conflicts: List<Set<BoxId>> = [],
  chosen: List<BoxId> = [],

  // Earlier branches have tried every set that adds one of these to the chosen boxes.
  passed_over: Set<BoxId> = Set(),
  repairs: List<Changes> = [],
}

pub fn find_smallest(form: Form, repairer: Repairer, limits: Limits) -> Outcome {
  require not repairer.failed_checks.is_empty()

  // If the steps run out anywhere, the outcome says that it's unfinished.
  claim if result.ending is not :unfinished(_) { Budget.spend never failed }

  var search = Search { form, repairer, limits, budget: Budget(limits.max_steps) }
  ending = search.run() catch e {
    match e {
      Stop(stop) => stop.ending
      budget.OutOfSteps(_) => :unfinished(:steps)
    }
  }

  Outcome {
    size: search.size,
    repairs: search.repairs.sorted_by(changes => changes.keys()),
    ending,
  }
}

fn Search.run(edit self) -> Ending {
  for check in @repairer.failed_checks { @learn_conflict([check]) }
  loop {
    @extend()
    if not @repairs.is_empty() { return :complete }
    if @size >= @limits.max_boxes { break }
    @size += 1
  }

  // Larger sets are out of bounds, but one more attempt can show that none of them would work.
  unverified = List.filled_by(@form.entries.size, box => BoxId(box)).filter(box => @can_blame(box))
  attempt = @repairer.attempt(unverified, edit @budget) catch _ { return :unfinished(:boxes) }
  match attempt {
    :blocked(checks) => :impossible(checks)
    :repaired(_) => :unfinished(:boxes)
  }
}

fn Search.can_blame(self, box: BoxId) -> Bool { not @form.entries[box].is_verified }

// These checks can't pass by changing the chosen boxes, so a repair has to change another of
// theirs.
fn Search.learn_conflict(edit self, checks: [CheckId]) {
  var conflict = Set<BoxId>()
  for check in checks {
    boxes = @repairer.boxes_in(check)
    @budget.spend(boxes.size)
    conflict.extend(boxes.filter(box => @can_blame(box) and not @chosen.has(box)))
  }

  if conflict.is_empty() { fail Stop { ending: :impossible(checks) } }
  @conflicts.push(conflict)
}

// Tries each way of adding to the chosen boxes until there are `size` of them.
fn Search.extend(edit self) {
  claim if not fails budget.OutOfSteps { Budget.spend never failed }

  @budget.spend(1 + @conflicts.size * @chosen.size)
  if @conflicts.all(conflict => @is_met(conflict)) {
    match @repairer.attempt(@chosen.sorted(), edit @budget) {
      :repaired(changes) => return @record(changes)
      :blocked(checks) => @learn_conflict(checks)
    }
  }

  if @chosen.size == @size { return }

  candidates = @next_candidates()
  for box in candidates {
    @chosen.push(box)
    @extend()
    _ = @chosen.pop()
    @passed_over.add(box)
  }

  for box in candidates { _ = @passed_over.swap_remove(box) }
}

fn Search.is_met(self, conflict: Set<BoxId>) -> Bool { @chosen.any(box => conflict.has(box)) }

fn Search.record(edit self, take changes: Changes) {
  if @repairs.size == @limits.max_sets { fail Stop { ending: :unfinished(:sets) } }
  @repairs.push(changes)
}

// Returns the boxes of the narrowest conflict that isn't met, or no boxes if the set would have to
// grow too large.
fn Search.next_candidates(edit self) -> List<BoxId> {
  var unmet = List<List<BoxId>>()
  for conflict in @conflicts {
    if @is_met(conflict) { continue }
    @budget.spend(conflict.size)
    unmet.push(conflict.keys().filter(box => not @passed_over.has(box)))
  }

  unmet.sort_by(boxes => boxes.size)
  (needed, needed_from) = disjoint_conflicts(unmet)
  room = @size - @chosen.size
  if needed > room { return [] }

  // With no box to spare, the rest of the set has to come from the disjoint conflicts.
  if needed == room {
    for edit boxes in unmet { boxes.retain(box => needed_from.has(box)) }
  }

  unmet.min_by(boxes => boxes.size) else panic("a set is only extended if it misses a conflict")
}

// Picks some conflicts that have no box in common, so that each needs a box of its own. Returns how
// many it picked, and their boxes.
fn disjoint_conflicts(conflicts: [List<BoxId>]) -> (Int, Set<BoxId>) {
  var count = 0, used = Set<BoxId>()
  for boxes in conflicts {
    if boxes.any(box => used.has(box)) { continue }
    used.extend(boxes)
    count += 1
  }

  (count, used)
}
