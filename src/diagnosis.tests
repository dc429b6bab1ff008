import random
import sim
import ./every_move { expect_nothing_nearer, nearest_value }
import ./forms { changes_of }
import ./old_checker { BoxValue, Fault, OldChecker }
import ./reading { read_form }
import ./samples

const generous = Limits { max_boxes: 10, max_sets: 1000, max_steps: 100_000_000 }

fn findings_for(form: Form, limits: Limits = generous) -> Findings {
  diagnose(form, limits) else panic("the form fails")
}

test "any form gets its findings, and the old blame never beats the search" (
  sample: samples.Sample,
) {
  findings = diagnose(sample.form(), generous) else return
  expect findings.is_finished()
  if findings.old_verdict is :works(example) {
    expect findings.ending == :complete and findings.size <= example.changes.size
  }
}

test "the old blame gets values if it has any" {
  findings = findings_for(read_form("p: a = b", "a = 1\nb = 2"))
  expect findings.old_verdict == :works(Example { changes: changes_of([(0, 2)]), is_nearest: true })
  expect findings.examples.map(example => example.changes)
    == [changes_of([(0, 2)]), changes_of([(1, 1)])]
}

test "the old blame gets none if it would break another check" {
  findings = findings_for(read_form("p: a = b\nq: a <= 1", "a = 1\nb = 2"))
  expect findings.old_blame == [0] and findings.old_verdict == :cannot_work
  expect findings.examples.map(example => example.changes) == [changes_of([(1, 1)])]
}

test "running out of steps doesn't count against the old blame" {
  findings =
    findings_for(read_form("p: a = b", "a = 1\nb = 2"), Limits { ..generous, max_steps: 1 })
  expect findings.old_verdict == :unfinished and not findings.is_finished()
}

test "no values for an example's boxes have a smaller largest change, or are nearer all round" {
  var rng = random.new(1), of_several_boxes = 0
  for _ in 0..400 {
    form = samples.nearly_right_files(edit rng).form()
    findings = diagnose(form, Limits { ..generous, max_steps: 10_000_000 }) else continue
    for example in findings.all_examples() {
      expect_nothing_nearer(form, example.changes)
      if example.changes.size > 1 { of_several_boxes += 1 }
    }
  }

  expect of_several_boxes > 100
}

test "the old blame's example is just as near when it has several boxes" {
  var rng = random.new(2), of_several_boxes = 0
  for _ in 0..200 {
    form = samples.nearly_right_files(edit rng, has_own_limits: true).form()
    findings = diagnose(form, Limits { ..generous, max_steps: 10_000_000 }) else continue
    :works(example) = findings.old_verdict else panic("it blames every typo")
    expect_nothing_nearer(form, example.changes)
    if example.changes.size > 1 { of_several_boxes += 1 }
  }

  expect of_several_boxes > 100
}

test "examples are as near with min, max and percent" {
  var rng = random.new(3), of_several_boxes = 0
  for _ in 0..500 {
    form = samples.files_with_terms(edit rng, 3).form()
    findings = diagnose(form, Limits { ..generous, max_steps: 10_000_000 }) else continue
    for example in findings.all_examples() {
      expect_nothing_nearer(form, example.changes)
      if example.changes.size > 1 { of_several_boxes += 1 }
    }
  }

  expect of_several_boxes > 50
}

test "a single box's example is the nearest, and the larger of two, however few the steps" {
  var rng = random.new(4), shown = 0, unfinished = 0
  for _ in 0..1500 {
    form = samples.files_with_terms(edit rng, 2).form()
    max_steps = rng.between(1, 10.pow(rng.between(2, 4)))
    findings = diagnose(form, Limits { ..generous, max_steps }) else continue
    for example in findings.all_examples() {
      [box] = example.changes.keys() else continue
      expect example.is_nearest and example.changes == nearest_value(form, box)
      shown += 1
    }

    if not findings.is_finished() { unfinished += 1 }
  }

  expect shown > 200 and unfinished > 200
}

test "there are no findings if the old checker objects to the form as entered" {
  OldChecker.failed_checks.answer_next(["other"])
  expect diagnose(read_form("p: a = b", "a = 1\nb = 2"), generous) fails Fault { .. }
}

// It's asked about the search's two sets, and the old blame's values.
test "nor are there if it objects to any example, or leaves one out" {
  var answers = List.filled(3, List<Text>())
  objection = each(0..4)
  if objection < 3 { answers[objection].push("p") } else { answers.truncate(2) }
  OldChecker.failed_after_each.answer_next(answers)
  expect diagnose(read_form("p: a = b", "a = 1\nb = 2"), generous) fails Fault { .. }
}

// Knows the one rule `p: a = b`. A call whose process dies is a panic, as it is here.
type DyingChecker { fatal_question: Text }

DyingChecker is OldChecker {
  fn failed_checks(self, _rules: Str, values: [BoxValue]) -> List<Text> {
    if @fatal_question == "form" { panic("the process ended") }
    if values[0].amount == values[1].amount { [] } else { ["p"] }
  }

  fn failed_after_each(
    self,
    _rules: Str,
    _values: [BoxValue],
    examples: [List<BoxValue>],
  ) -> List<List<Text>> {
    if @fatal_question == "examples" { panic("the process ended") }
    examples.map(_ => List<Text>())
  }

  fn blame(self, _rules: Str, _values: [BoxValue], _verified: [Text]) -> List<Text> {
    if @fatal_question == "blame" { panic("the process ended") }
    ["a"]
  }
}

// It's asked about the form, for its blame, and about the examples.
test "it's a fault of the old checker's if its process dies at any point" {
  sim.allow_panics(1)
  form = read_form("p: a = b", "a = 1\nb = 2")
  with OldChecker = DyingChecker { fatal_question: each("form", "blame", "examples") } {
    expect diagnose(form, generous) fails Fault { message: "crashed" }
  }
}
