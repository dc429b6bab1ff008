// Gets both diagnoses of a form. Neither the search nor the old module is trusted: every set of
// values is checked here, and by the old checker, before it's handed on.
import ./budget { Budget }
import ./examples { Examples }
import ./forms { BoxId, Changes, Form, all_hold, changes_just, is_sound, may_blame }
import ./old_checker { Fault, OldChecker }
import ./repair { Example, Repairer }
import ./search { Limits, Outcome }

// The old module only names boxes. This says whether any values for them make the form pass.
pub type OldVerdict = blames_nothing | works(Example) | cannot_work | unfinished

// `are_nearest` says which of the outcome's repairs are known to have the nearest values.
pub data Findings {
  old_blame: List<BoxId>,
  old_verdict: OldVerdict,
  outcome: Outcome,
  are_nearest: List<Bool>,
}

// The old blame's values are for just the boxes that it blamed, and if it's said to have none, no
// values for those boxes make the form pass.
spec fn is_true(verdict: OldVerdict, form: Form, blamed: [BoxId]) -> Bool {
  match verdict {
    :blames_nothing => blamed.is_empty()
    :works(example) => changes_just(example.changes, blamed)
    :cannot_work => every changes: Changes {
      if is_sound(form, changes) {
        any box, _ in changes { not blamed.has(box) }
      }
    }
    :unfinished => true
  }
}

// One of the two searches stopped at a limit.
pub spec fn stopped_early(findings: Findings) -> Bool {
  findings.old_verdict is :unfinished or findings.outcome.ending is :unfinished(_)
}

// Returns none if the form passes.
pub fn diagnose(form: Form, limits: Limits) -> Findings? {
  claim if succeeds { (result is none) == all_hold(form, Map()) }
  claim if succeeds and result is some(findings) {
    every changes in findings.outcome.repairs { is_sound(form, changes) }
      and every box in findings.old_blame { may_blame(form, box) }
      and if findings.old_verdict is :works(example) { is_sound(form, example.changes) }
  }

  claim if succeeds and result is some(findings) {
    is_true(findings.old_verdict, form, findings.old_blame)
  }

  // All that the search says of the form is true.
  claim if succeeds and result is some(findings) { findings.outcome.is_true(form) }

  // It stops at a limit on boxes or sets only once it has reached the one that it was given.
  claim if succeeds and result is some(findings) {
    (findings.outcome.ending is not :unfinished(:boxes)
        or findings.outcome.size == limits.max_boxes)
      and (findings.outcome.ending is not :unfinished(:sets)
        or findings.outcome.repairs.size == limits.max_sets)
  }

  // A single box's example never comes with a warning.
  claim if succeeds and result is some(findings) {
    findings.are_nearest.size == findings.outcome.repairs.size
      and (every index, changes in findings.outcome.repairs {
        changes.size != 1 or findings.are_nearest[index]
      })
      and if findings.old_verdict is :works(example) {
        example.changes.size != 1 or example.is_nearest
      }
  }

  // The old checker accepted each set of values.
  claim if succeeds and result is some(findings) {
    last old_checker.confirm(checked, shown) returned _
      and checked == form
      and (every changes in findings.outcome.repairs { shown.has(changes) })
      and if findings.old_verdict is :works(example) { shown.has(example.changes) }
  }

  with OldChecker = old_checker.CrashGuard {} {
    if old_checker.failed_checks(form, Map()) != form.failed_checks().map(check => check.name) {
      fail Fault { message: "disagrees about which checks fail" }
    }

    if form.passes(Map()) { return none }

    repairer = Repairer(form)
    old_blame = old_checker.blame(form)
    var old_verdict = judge_blame(repairer, old_blame, limits)
    found = search.find_smallest(form, repairer, limits)
    spec first_found = found

    // The examples share steps of their own, so that improving one can't cost a diagnosis.
    var nearer = Examples(repairer, limits.max_steps, 1 + found.repairs.size)
    var listed = List<Example>()
    for done, changes in found.repairs {
      invariant listed.size == done and every index, example in listed {
        forms.has_same_boxes(example.changes, found.repairs[index])
          and (example.changes.size != 1 or example.is_nearest)
      }

      listed.push(nearer.nearest(changes))
    }

    if old_verdict is :works(first) { old_verdict = :works(nearer.nearest(first.changes)) }
    outcome = Outcome { ..found, repairs: listed.map(example => example.changes) }

    var shown = copy outcome.repairs
    if old_verdict is :works(example) { shown.push(example.changes) }
    for changes in shown { check_example(form, repairer, changes) }
    old_checker.confirm(form, shown)
    proof search.keeps_truth(form, first_found, outcome)

    Findings {
      old_blame,
      old_verdict,
      outcome,
      are_nearest: listed.map(example => example.is_nearest),
    }
  }
}

// This has its own steps, so that a poor blame can't use up the search's.
fn judge_blame(repairer: Repairer, boxes: [BoxId], limits: Limits) -> OldVerdict {
  claim is_true(result, repairer.form, boxes)
  claim if result is not :unfinished { Budget.spend never failed }

  if boxes.is_empty() { return :blames_nothing }

  var budget = Budget(limits.max_steps)
  attempt = repairer.attempt(boxes, edit budget) catch _ { return :unfinished }
  match attempt {
    :repaired(changes) => :works(Example { changes, is_nearest: false })
    :blocked(_) => :cannot_work
  }
}

fn check_example(form: Form, repairer: Repairer, changes: Changes) {
  proved require repairer.form == form
  claim is_sound(form, changes)

  if changes.any((box, _) => form.entries[box].is_verified) {
    panic("a repair changes a verified box")
  }

  if not repairer.passes(form, changes) { panic("a repair doesn't pass the checks") }
}

// Returns the example for one of the search's sets.
pub fn Findings.example(self, index: Int) -> Example {
  claim identical(result.changes, @outcome.repairs[index])

  Example { changes: @outcome.repairs[index], is_nearest: @are_nearest[index] }
}

pub fn Findings.is_finished(self) -> Bool {
  claim result == not stopped_early(self)

  @outcome.ending is not :unfinished(_) and @old_verdict is not :unfinished
}
