// Calls the rule writers' old module, legacy/formcheck.py. old_checker.py answers the port.
//
// The module reads the rules from their text, so it shares no parsing or arithmetic with this
// program, and its verdict is a real second opinion.
import big { Integer }
import glue
import tasks
import ./forms { BoxId, Changes, Form }

pub data BoxValue { name: Text, amount: Integer }

pub port OldChecker {
  failed_checks(rules: Str, values: [BoxValue]) within forever
    -> ok(List<Text>) | failed(glue.LibraryError)

  blame(rules: Str, values: [BoxValue], verified: [Text]) within forever
    -> ok(List<Text>) | failed(glue.LibraryError)
}

// A call panics if Python's process dies. This passes each call on, and turns that into an answer.
pub data CrashGuard {}

pub CrashGuard is OldChecker {
  fn failed_checks(self, rules: Str, values: [BoxValue]) -> OldChecker.failed_checks {
    tasks.isolated(() => OldChecker.failed_checks(rules, values)) catch _ { :malformed }
  }

  fn blame(self, rules: Str, values: [BoxValue], verified: [Text]) -> OldChecker.blame {
    tasks.isolated(() => OldChecker.blame(rules, values, verified)) catch _ { :malformed }
  }
}

// The old checker broke down, or gave an answer that can't be right.
pub data Fault { message: Text }

// Returns the value of every box once the changes are made.
pub fn values_after(form: Form, changes: Changes) -> List<BoxValue> {
  claim result.size == form.entries.size
  claim every box, value in result {
    value.name == form.entries[box].name
      and value.amount.value() == forms.amount_after(form, changes, box)
  }

  var values = List<BoxValue>()
  for box, entry in form.entries {
    values.push(BoxValue { name: entry.name, amount: form.amount(changes, box) })
  }

  values
}

// Returns the names of the checks that fail once the changes are made.
pub fn failed_checks(form: Form, changes: Changes) -> List<Text> {
  match OldChecker.failed_checks(form.rules_text, values_after(form, changes)) {
    :ok(names) => names
    :failed(e) => fail Fault { message: "failed: {e.message}" }
    :malformed => fail Fault { message: "crashed" }
    :timed_out | :canceled => fail Fault { message: "didn't answer" }
  }
}

// Returns the boxes that the old module blames, in the order that it blames them.
pub fn blame(form: Form) -> List<BoxId> {
  claim if succeeds {
    every box in result { forms.may_blame(form, box) }
  }

  verified = form.entries.filter(entry => entry.is_verified).map(entry => entry.name)
  names = match OldChecker.blame(form.rules_text, values_after(form, Map()), verified) {
    :ok(names) => names
    :failed(e) => fail Fault { message: "failed: {e.message}" }
    :malformed => fail Fault { message: "crashed" }
    :timed_out | :canceled => fail Fault { message: "didn't answer" }
  }

  var box_named = Map<Text, BoxId>(), boxes = Set<BoxId>()
  for box, entry in form.entries { box_named[entry.name] = box }
  for name in names {
    box = box_named.get(name) else fail Fault { message: "blamed {name}, which isn't on the form" }
    if form.entries[box].is_verified { fail Fault { message: "blamed a verified box" } }
    boxes.add(box)
  }

  boxes.keys()
}
