// Calls the rule writers' old module, legacy/formcheck.py. old_checker.py answers the port.
//
// The module reads the rules from their text, so it shares no parsing or arithmetic with this
// program, and its verdict is a real second opinion.
import big { Integer }
import glue
import tasks
import ./forms { BoxId, Changes, Form }

pub data BoxValue { name: Text, amount: Integer }

// What the old module can be asked about a form. It answers with lists of names.
pub type Question =
  | failed_checks                            // one list, of the checks that fail
  | failed_after_each(List<List<BoxValue>>)  // the same for each example, given its new values
  | blame(List<Text>)                        // one list of boxes, given those that are verified

// Each operation that waits has a result type of its own, so with just one, `ask` can handle every
// fault. It has to wait, since a development build warns of a long call that blocks.
pub port OldChecker {
  answer(rules: Str, values: [BoxValue], question: Question) within forever
    -> ok(List<List<Text>>) | failed(glue.LibraryError)
}

// A call panics if Python's process dies. This passes each call on, and turns that into an answer.
pub data CrashGuard {}

pub CrashGuard is OldChecker {
  fn answer(self, rules: Str, values: [BoxValue], question: Question) -> OldChecker.answer {
    tasks.isolated(() => OldChecker.answer(rules, values, question)) catch _ { :malformed }
  }
}

// The old checker broke down, or gave an answer that can't be right.
pub data Fault { message: Text }

fn ask(form: Form, question: Question) -> List<List<Text>> {
  match OldChecker.answer(form.rules_text, entered_values(form), question) {
    :ok(lists) => lists
    :failed(e) => fail Fault { message: "failed: {e.message}" }
    :malformed => fail Fault { message: "crashed" }
    :timed_out | :canceled => fail Fault { message: "didn't answer" }
  }
}

pub fn entered_values(form: Form) -> List<BoxValue> {
  claim result.size == form.entries.size
  claim every box, value in result {
    value.name == form.entries[box].name and value.amount.value() == form.entries[box].amount
  }

  form.entries.map(entry => BoxValue { name: entry.name, amount: Integer.from_int(entry.amount) })
}

// Returns the names of the checks that the form fails as it was filled in.
pub fn failed_checks(form: Form) -> List<Text> { ask(form, :failed_checks)[0] }

// Fails unless the old module agrees with this program about which checks the form fails.
pub fn cross_check(form: Form) {
  if failed_checks(form) != form.failed_checks().map(check => check.name) {
    fail Fault { message: "disagrees about which checks fail" }
  }
}

// The values are the changes, under their boxes' names.
pub spec fn spells_out(values: [BoxValue], form: Form, changes: Changes) -> Bool {
  values.size == changes.size and every index, box in changes.keys() {
    box < form.entries.size
      and values[index].name == form.entries[box].name
      and values[index].amount.value() == forms.amount_after(form, changes, box)
  }
}

fn named_values(form: Form, changes: Changes) -> List<BoxValue> {
  claim spells_out(result, form, changes)

  changes.keys()
    .map(box => BoxValue { name: form.entries[box].name, amount: form.amount(changes, box) })
}

// Fails unless the old module accepts each example. They go together, so that it reads the form
// once.
pub fn confirm(form: Form, examples: [Changes]) {
  claim if succeeds {
    last OldChecker.answer(rules, values, question) returned :ok(answers)
      and question is :failed_after_each(sent)
      and rules == form.rules_text
      and values == entered_values(form)
      and sent.size == examples.size == answers.size
      and every index, changes in examples {
        spells_out(sent[index], form, changes) and answers[index].is_empty()
      }
  }

  answers = ask(form, :failed_after_each(examples.map(changes => named_values(form, changes))))
  if answers.size != examples.size { fail Fault { message: "didn't answer for each example" } }
  for rejected in answers {
    if not rejected.is_empty() {
      fail Fault { message: "rejects values that should pass {rejected.join(", ")}" }
    }
  }
}

// Returns the boxes that the old module blames, in the order that it blames them.
pub fn blame(form: Form) -> List<BoxId> {
  claim if succeeds {
    every box in result { forms.may_blame(form, box) }
  }

  verified = form.entries.filter(entry => entry.is_verified).map(entry => entry.name)
  names = ask(form, :blame(verified))[0]

  var box_named = Map<Text, BoxId>(), boxes = Set<BoxId>()
  for box, entry in form.entries { box_named[entry.name] = box }
  for name in names {
    box = box_named.get(name) else fail Fault { message: "blamed {name}, which isn't on the form" }
    if form.entries[box].is_verified { fail Fault { message: "blamed a verified box" } }
    boxes.add(box)
  }

  boxes.keys()
}
