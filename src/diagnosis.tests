import random
import sim
import ./every_move { expect_nothing_nearer, nearest_value }
import ./forms { changes_of }
import ./old_checker { BoxValue, Fault, Question }
import ./reading { read_form }
import ./samples

const generous = Limits { max_boxes: 10, max_sets: 1000, max_steps: 100_000_000 }

fn findings_for(form: Form, limits: Limits = generous) -> Findings {
  diagnose(form, limits) else panic("the form fails")
}

test "any form gets its findings, and the old blame never beats the search" (
  sample: samples.Sample,
) {
  findings = diagnose(sample.form(), generous) else return
  expect findings.is_finished()
  if findings.old_verdict is :works(example) {
    expect findings.ending == :complete and findings.size <= example.changes.size
  }
}

test "the old blame gets values if it has any" {
  findings = findings_for(read_form("p: a = b", "a = 1\nb = 2"))
  expect findings.old_verdict == :works(Example { changes: changes_of([(0, 2)]), is_nearest: true })
  expect findings.examples.map(example => example.changes)
    == [changes_of([(0, 2)]), changes_of([(1, 1)])]
}

test "the old blame gets no values if it would break another check" {
  findings = findings_for(read_form("p: a = b\nq: a <= 1", "a = 1\nb = 2"))
  expect findings.old_blame == [0] and findings.old_verdict == :cannot_work
  expect findings.examples.map(example => example.changes) == [changes_of([(1, 1)])]
}

test "running out of steps doesn't count against the old blame" {
  findings =
    findings_for(read_form("p: a = b", "a = 1\nb = 2"), Limits { ..generous, max_steps: 1 })
  expect findings.old_verdict == :unfinished and not findings.is_finished()
}

test "no values for an example's boxes have a smaller largest change, or are nearer all round" {
  var rng = random.new(1), of_several_boxes = 0
  for _ in 0..400 {
    form = samples.nearly_right_files(edit rng).form()
    findings = diagnose(form, Limits { ..generous, max_steps: 10_000_000 }) else continue
    for example in findings.all_examples() {
      expect_nothing_nearer(form, example.changes)
      if example.changes.size > 1 { of_several_boxes += 1 }
    }
  }

  expect of_several_boxes > 100
}

test "the old blame's example is the nearest when it has several boxes" {
  var rng = random.new(2), of_several_boxes = 0
  for _ in 0..200 {
    form = samples.nearly_right_files(edit rng, has_own_limits: true).form()
    findings = diagnose(form, Limits { ..generous, max_steps: 10_000_000 }) else continue
    :works(example) = findings.old_verdict else panic("it blames every typo")
    expect_nothing_nearer(form, example.changes)
    if example.changes.size > 1 { of_several_boxes += 1 }
  }

  expect of_several_boxes > 100
}

test "examples are the nearest with min, max and percent" {
  var rng = random.new(3), of_several_boxes = 0
  for _ in 0..500 {
    form = samples.files_with_terms(edit rng, 3).form()
    findings = diagnose(form, Limits { ..generous, max_steps: 10_000_000 }) else continue
    for example in findings.all_examples() {
      expect_nothing_nearer(form, example.changes)
      if example.changes.size > 1 { of_several_boxes += 1 }
    }
  }

  expect of_several_boxes > 50
}

test "a single box's example is the nearest, and the larger of two, however few the steps" {
  var rng = random.new(4), shown = 0, unfinished = 0
  for _ in 0..1500 {
    form = samples.files_with_terms(edit rng, 2).form()
    max_steps = rng.between(1, 10.pow(rng.between(2, 4)))
    findings = diagnose(form, Limits { ..generous, max_steps }) else continue
    for example in findings.all_examples() {
      [box] = example.changes.keys() else continue
      expect example.is_nearest and example.changes == nearest_value(form, box)
      shown += 1
    }

    if not findings.is_finished() { unfinished += 1 }
  }

  expect shown > 200 and unfinished > 200
}

test "there are no findings if the old checker objects to the form as entered" {
  OldChecker.answer.answer_next(:ok([["other"]]))
  expect diagnose(read_form("p: a = b", "a = 1\nb = 2"), generous) fails Fault { .. }
}

// Knows the one form `p: a = b`. A call whose process dies is a panic, as it is here.
type FakeChecker { example_answers: List<List<Text>> = [[], [], []], fatal_question: Text? = none }

FakeChecker is OldChecker {
  fn answer(self, _rules: Str, _values: [BoxValue], question: Question) -> OldChecker.answer {
    (subject, lists): (Str, List<List<Text>>) = match question {
      :failed_checks => ("form", [["p"]])
      :failed_after_each(_) => ("examples", @example_answers)
      :blame(_) => ("blame", [["a"]])
    }

    if @fatal_question is some(fatal) and fatal == subject { panic("the process ended") }
    :ok(lists)
  }
}

// It's asked about the search's two sets, and the old blame's values.
test "there are no findings if the old checker objects to any example, or leaves one out" {
  var answers = List.filled(3, List<Text>())
  objection = each(0..4)
  if objection < 3 { answers[objection].push("p") } else { answers.truncate(2) }
  with OldChecker = FakeChecker { example_answers: answers } {
    expect diagnose(read_form("p: a = b", "a = 1\nb = 2"), generous) fails Fault { .. }
  }
}

// It's asked about the form, for its blame, and about the examples.
test "it's a fault of the old checker's if its process dies at any point" {
  sim.allow_panics(1)
  form = read_form("p: a = b", "a = 1\nb = 2")
  with OldChecker = FakeChecker { fatal_question: each("form", "blame", "examples") } {
    expect diagnose(form, generous) fails Fault { message: "crashed" }
  }
}
