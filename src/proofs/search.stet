// The terms and lemmas that the search's proof uses.
part of search

// Every repair changes one of these boxes, and none is verified.
spec fn is_conflict(form: Form, conflict: Set<BoxId>) -> Bool {
  (every box in conflict { may_blame(form, box) }) and every changes: Changes {
    if is_sound(form, changes) {
      any box in conflict { changes.has(box) }
    }
  }
}

// The set is in the part of this branch that's still to be tried.
spec fn is_ahead(changes: Changes, chosen: [BoxId], passed_over: Set<BoxId>) -> Bool {
  (every box in chosen { changes.has(box) }) and every box in passed_over { not changes.has(box) }
}

// The set works, is small enough, and is this branch's to find.
spec fn Search.is_wanted(self, changes: Changes) -> Bool {
  is_sound(@form, changes) and changes.size <= @size and is_ahead(changes, @chosen, @passed_over)
}

spec fn Search.has_fair_choice(self) -> Bool {
  @chosen.size <= @size
    and @chosen.all_distinct(box => box)
    and every box in @chosen { may_blame(@form, box) and not @passed_over.has(box) }
}

spec fn Search.misses_a_conflict(self) -> Bool {
  any conflict in @conflicts {
    every box in @chosen { not conflict.has(box) }
  }
}

spec fn Search.may_stop(self, ending: Ending) -> Bool {
  ending.is_true(@form, @size, @repairs)
    and (ending is not :unfinished(:sets) or @repairs.size == @limits.max_sets)
    and (ending is not :unfinished(:boxes) or @size == @limits.max_boxes)
}

// The earlier repairs are kept, and each new one has the chosen boxes.
spec fn only_adds(earlier: [Changes], repairs: [Changes], chosen: [BoxId]) -> Bool {
  earlier.size <= repairs.size and every i, repair in repairs {
    if i < earlier.size {
      identical(repair, earlier[i])
    } else {
      every box in chosen { repair.has(box) }
    }
  }
}

// Boxes of a set can't outnumber it, and if they're as many, they're all of it.
proof fn fills_set(changes: Changes, chosen: [BoxId], more: [BoxId]) {
  require (chosen + more).all_distinct(box => box)
    and every box in chosen + more { changes.has(box) }
  claim chosen.size + more.size <= changes.size
  claim if chosen.size + more.size == changes.size {
    every box, _ in changes { chosen.has(box) or more.has(box) }
  }

  pigeonhole(chosen + more, box => box, changes.keys())
}

// Any of these boxes can be chosen next, and each set that's wanted has one of them.
spec fn Search.are_candidates(self, boxes: [BoxId]) -> Bool {
  boxes.all_distinct(box => box)
    and (every box in boxes {
      may_blame(@form, box) and not @chosen.has(box) and not @passed_over.has(box)
    })
    and every changes: Changes {
      if @is_wanted(changes) {
        any box in boxes { changes.has(box) }
      }
    }
}

spec fn shared_count(changes: Changes, boxes: Set<BoxId>) -> Int {
  changes.keys().count(box => boxes.has(box))
}

// The same as `fills_set`, for the chosen boxes and those that the set shares with `others`.
proof fn shares_fit(changes: Changes, chosen: [BoxId], others: Set<BoxId>) {
  require chosen.all_distinct(box => box)
    and every box in chosen { changes.has(box) and not others.has(box) }
  claim chosen.size + shared_count(changes, others) <= changes.size
  claim if chosen.size + shared_count(changes, others) == changes.size {
    every box, _ in changes { chosen.has(box) or others.has(box) }
  }

  more = changes.keys().filter(box => others.has(box))
  fills_set(changes, chosen, more)
}

// An outcome stays true if its sets are given other values that work.
pub proof fn keeps_truth(form: Form, found: Outcome, other: Outcome) {
  require found.is_true(form)
  require other.size == found.size and other.ending == found.ending
  require other.repairs.size == found.repairs.size and every i, repair in other.repairs {
    is_sound(form, repair) and forms.has_same_boxes(repair, found.repairs[i])
  }

  claim other.is_true(form)

  prove every changes: Changes {
    is_listed(changes, other.repairs) == is_listed(changes, found.repairs)
  }

  prove every i, repair in other.repairs { not is_listed(repair, other.repairs[..i]) } by {
    prove not is_listed(found.repairs[i], found.repairs[..i])
  }
}
