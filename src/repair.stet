// Looks for values for a given set of boxes that make a form pass.
import ./budget { Budget }
import ./cases
import ./conditions { CheckId, Conditions }
import ./forms { BoxId, Changes, changes_just }
import ./nearest

// `blocked` lists checks that can't all pass, whatever the boxes are changed to.
pub type Attempt = repaired(Changes) | blocked(List<CheckId>)

// A repair has a value for each of `boxes`, in their order, even if that's what was entered. For a
// single box, that's the nearest value that works.
pub fn attempt(conditions: Conditions, boxes: [BoxId], edit budget: Budget) -> Attempt {
  claim if succeeds { Budget.spend never failed }
  claim if succeeds and result is :blocked(checks) { conditions.is_blocked(boxes, checks) }
  claim if succeeds and result is :repaired(changes) {
    changes_just(changes, boxes) and changes.size <= boxes.size
  }

  system = conditions.system_for(boxes, conditions.affected_by(boxes), edit budget)
  spec asked = system
  answer = if boxes is [box] {
    nearest.sweep_or_solve(system, box, edit budget)
  } else {
    cases.solve(system, edit budget)
  }

  match answer {
    :solved(distances) => :repaired(conditions.moved_by(boxes, distances))
    :contradiction(checks) => {
      proof conditions.contradiction_blocks(asked, boxes, checks)
      :blocked(checks)
    }
  }
}
