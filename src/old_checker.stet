// Calls the rule writers' old module, legacy/formcheck.py. old_checker.py answers the port.
//
// The module reads the rules from their text, so it shares no parsing or arithmetic with this
// program, and its verdict is a real second opinion.
import big { Integer }
import glue
import tasks
import ./forms { BoxId, Changes, Form }

pub data BoxValue { name: Text, amount: Integer }

// These block, and don't wait, since the program has nothing else to do meanwhile. That way they
// all fail alike, and `ask` can handle any of them.
pub port OldChecker {
  failed_checks(rules: Str, values: [BoxValue]) -> List<Text> fails glue.LibraryError

  // Each example has new values for some boxes, and gets its own list of failed checks.
  failed_after_each(rules: Str, values: [BoxValue], examples: [List<BoxValue>]) -> List<List<Text>>
    fails glue.LibraryError

  blame(rules: Str, values: [BoxValue], verified: [Text]) -> List<Text> fails glue.LibraryError
}

// The old checker broke down, or gave an answer that can't be right.
pub data Fault { message: Text }

// Makes a call of the port. That panics if Python's process dies, so it gets a task of its own.
fn ask<Answer: Copy + Owned>(call: concurrent fn() -> Answer fails glue.LibraryError) -> Answer {
  tasks.isolated(call) catch e {
    match e {
      glue.LibraryError(raised) => fail Fault { message: "failed: {raised.message}" }
      tasks.StopReport(_) => fail Fault { message: "crashed" }
    }
  }
}

pub fn entered_values(form: Form) -> List<BoxValue> {
  claim result.size == form.entries.size
  claim every box, value in result {
    value.name == form.entries[box].name and value.amount.value() == form.entries[box].amount
  }

  form.entries.map(entry => BoxValue { name: entry.name, amount: Integer.from_int(entry.amount) })
}

// Returns the names of the checks that the form fails as it was filled in.
pub fn failed_checks(form: Form) -> List<Text> {
  values = entered_values(form)
  ask(() => OldChecker.failed_checks(form.rules_text, values))
}

// Fails unless the old module agrees with this program about which checks the form fails.
pub fn cross_check(form: Form) {
  if failed_checks(form) != form.failed_checks().map(check => check.name) {
    fail Fault { message: "disagrees about which checks fail" }
  }
}

// The values are the changes, under their boxes' names.
pub spec fn spells_out(values: [BoxValue], form: Form, changes: Changes) -> Bool {
  values.size == changes.size and every index, box in changes.keys() {
    box < form.entries.size
      and values[index].name == form.entries[box].name
      and values[index].amount.value() == forms.amount_after(form, changes, box)
  }
}

fn named_values(form: Form, changes: Changes) -> List<BoxValue> {
  claim spells_out(result, form, changes)

  changes.keys()
    .map(box => BoxValue { name: form.entries[box].name, amount: form.amount(changes, box) })
}

// Fails unless the old module accepts each example. They go together, so that it reads the form
// once.
pub fn confirm(form: Form, examples: [Changes]) {
  claim if succeeds {
    last failed_after_each(rules, values, sent) returned answers
      and rules == form.rules_text
      and values == entered_values(form)
      and sent.size == examples.size == answers.size
      and every index, changes in examples {
        spells_out(sent[index], form, changes) and answers[index].is_empty()
      }
  }

  named = examples.map(changes => named_values(form, changes))
  answers = failed_after_each(form.rules_text, entered_values(form), named)
  if answers.size != examples.size { fail Fault { message: "didn't answer for each example" } }
  for rejected in answers {
    if not rejected.is_empty() {
      fail Fault { message: "rejects values that should pass {rejected.join(", ")}" }
    }
  }
}

// `confirm`'s claim names this, since it can't look back at a call that another task made.
fn failed_after_each(
  rules: Str,
  values: [BoxValue],
  examples: [List<BoxValue>],
) -> List<List<Text>> {
  ask(() => OldChecker.failed_after_each(rules, values, examples))
}

// Returns the boxes that the old module blames, in the order that it blames them.
pub fn blame(form: Form) -> List<BoxId> {
  claim if succeeds {
    every box in result { forms.may_blame(form, box) }
  }

  verified = form.entries.filter(entry => entry.is_verified).map(entry => entry.name)
  values = entered_values(form)
  names = ask(() => OldChecker.blame(form.rules_text, values, verified))

  var box_named = Map<Text, BoxId>(), boxes = Set<BoxId>()
  for box, entry in form.entries { box_named[entry.name] = box }
  for name in names {
    box = box_named.get(name) else fail Fault { message: "blamed {name}, which isn't on the form" }
    if form.entries[box].is_verified { fail Fault { message: "blamed a verified box" } }
    boxes.add(box)
  }

  boxes.keys()
}
