// Gets both diagnoses of a form. Neither the search nor the old module is trusted: every set of
// values is checked here, and by the old checker, before it's handed on.
import ./budget { Budget }
import ./conditions { Conditions }
import ./examples { Example, Examples }
import ./forms { BoxId, Changes, Form, all_hold, changes_just, is_sound, may_blame }
import ./old_checker { OldChecker }
import ./recheck
import ./repair { Attempt }
import ./search { BoxCount, Ending, Limits, Outcome }

// The old module only names boxes. This says whether any values for them make the form pass.
pub type OldVerdict = blames_nothing | works(Example) | cannot_work | unfinished

// The old blame, and then the search's outcome with an example for each of its sets.
pub data Findings {
  old_blame: List<BoxId>,
  old_verdict: OldVerdict,
  size: BoxCount,
  examples: List<Example>,
  ending: Ending,
}

spec fn Findings.outcome(self) -> Outcome {
  Outcome { size: @size, repairs: @examples.map(example => example.changes), ending: @ending }
}

// The old blame's values are for just the boxes that it blamed, and if it's said to have none, no
// values for those boxes make the form pass.
spec fn is_true(verdict: OldVerdict, form: Form, blamed: [BoxId]) -> Bool {
  match verdict {
    :blames_nothing => blamed.is_empty()
    :works(example) => changes_just(example.changes, blamed)
    :cannot_work => every changes: Changes {
      if is_sound(form, changes) {
        any box, _ in changes { not blamed.has(box) }
      }
    }
    :unfinished => true
  }
}

// One of the two searches stopped at a limit.
pub spec fn stopped_early(findings: Findings) -> Bool {
  findings.old_verdict is :unfinished or findings.ending is :unfinished(_)
}

// Returns none if the form passes.
pub fn diagnose(form: Form, limits: Limits) -> Findings? {
  claim if succeeds { (result is none) == all_hold(form, Map()) }
  claim if succeeds and result is some(findings) {
    every example in findings.examples { is_sound(form, example.changes) }
      and every box in findings.old_blame { may_blame(form, box) }
      and if findings.old_verdict is :works(example) { is_sound(form, example.changes) }
  }

  claim if succeeds and result is some(findings) {
    is_true(findings.old_verdict, form, findings.old_blame)
  }

  // All that the search says of the form is true.
  claim if succeeds and result is some(findings) { findings.outcome().is_true(form) }

  // It stops at a limit on boxes or sets only once it has reached the one that it was given.
  claim if succeeds and result is some(findings) {
    (findings.ending is not :unfinished(:boxes) or findings.size == limits.max_boxes)
      and (findings.ending is not :unfinished(:sets) or findings.examples.size == limits.max_sets)
  }

  // A single box's example never comes with a warning.
  claim if succeeds and result is some(findings) {
    (every example in findings.examples { example.changes.size != 1 or example.is_nearest })
      and if findings.old_verdict is :works(example) {
        example.changes.size != 1 or example.is_nearest
      }
  }

  // The old checker accepted each set of values.
  claim if succeeds and result is some(findings) {
    last old_checker.confirm(checked, shown) returned _
      and checked == form
      and (every example in findings.examples { shown.has(example.changes) })
      and if findings.old_verdict is :works(example) { shown.has(example.changes) }
  }

  with OldChecker = old_checker.CrashGuard {} {
    old_checker.cross_check(form)
    if form.passes(Map()) { return none }

    conditions = Conditions(form)
    findings = run_searches(form, conditions, old_checker.blame(form), limits)
    check_examples(form, conditions, findings)
    findings
  }
}

// The values in the findings haven't been checked yet.
fn run_searches(
  form: Form,
  conditions: Conditions,
  old_blame: [BoxId],
  limits: Limits,
) -> Findings {
  proved require conditions.form == form
  claim if every example in result.examples { is_sound(form, example.changes) } {
    result.outcome().is_true(form)
  }

  outcome = search.find_smallest(form, conditions, limits)
  spec found = outcome

  // The examples share steps of their own, so that improving one can't cost a diagnosis. The old
  // blame's has the last turn.
  var nearer = Examples(conditions, limits.max_steps, outcome.repairs.size + 1)
  examples = nearer.nearest_each(outcome.repairs)
  old_verdict = judge_blame(conditions, old_blame, limits, edit nearer)

  findings = Findings {
    old_blame,
    old_verdict,
    size: outcome.size,
    examples,
    ending: outcome.ending,
  }

  proof if every example in findings.examples { is_sound(form, example.changes) } {
    search.keeps_truth(form, found, findings.outcome())
  }

  findings
}

fn judge_blame(
  conditions: Conditions,
  boxes: [BoxId],
  limits: Limits,
  edit nearer: Examples,
) -> OldVerdict {
  claim is_true(result, conditions.form, boxes)
  claim if result is not :unfinished { boxes.is_empty() or last attempt_blame returned some(_) }
  claim if result is :works(example) { example.changes.size != 1 or example.is_nearest }

  if boxes.is_empty() { return :blames_nothing }

  attempt = attempt_blame(conditions, boxes, limits) else return :unfinished
  match attempt {
    :repaired(changes) => :works(nearer.nearest(changes))
    :blocked(_) => :cannot_work
  }
}

// Returns none if the steps run out. They're its own, so a poor blame can't use up the search's.
fn attempt_blame(conditions: Conditions, boxes: [BoxId], limits: Limits) -> Attempt? {
  claim if result is not none { Budget.spend never failed }

  var budget = Budget(limits.max_steps)
  repair.attempt(conditions, boxes, edit budget) catch _ { return none }
}

// Has this program and then the old checker try each example's values.
fn check_examples(form: Form, conditions: Conditions, findings: Findings) {
  proved require conditions.form == form
  claim if succeeds {
    (every example in findings.examples { is_sound(form, example.changes) })
      and if findings.old_verdict is :works(example) { is_sound(form, example.changes) }
  }

  shown = findings.all_examples().map(example => example.changes)
  for changes in shown { recheck.panic_unless_sound(form, conditions, changes) }
  old_checker.confirm(form, shown)
}

// Returns the search's examples, and then the old blame's if it has one.
fn Findings.all_examples(self) -> List<Example> {
  if @old_verdict is :works(blamed) { @examples + [blamed] } else { @examples }
}

pub fn Findings.is_finished(self) -> Bool {
  claim result == not stopped_early(self)

  @ending is not :unfinished(_) and @old_verdict is not :unfinished
}
