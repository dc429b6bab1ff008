// A filled-in form, its checks, and what it means to pass them. Sums are worked out in integers of
// any size, as they are in Python, so none can overflow.
import big { Integer }
import ./percent { Rate, exact_share }

pub data Entry { name: Text, amount: Int, is_verified: Bool }

// A box's position among the form's entries.
pub type BoxId = Size

// A plain number is a multiple of `one`.
pub data Term { factor: Int, operand: Operand }

pub type Operand =
  | one
  | box(BoxId)
  | smaller(List<Term>, List<Term>)
  | larger(List<Term>, List<Term>)
  | percent(Rate, List<Term>)

pub table Relation | symbol: Str {
  equal            | "="
  at_most          | "<="
  at_least         | ">="
}

pub data Check { name: Text, left: List<Term>, relation: Relation, right: List<Term> }

// `rules_text` is the text that the checks were read from, which the old checker reads for itself.
pub data Form { entries: List<Entry>, checks: List<Check>, rules_text: Text }

// New values for some of a form's boxes.
pub type Changes = Map<BoxId, Integer>

pub spec fn amount_after(form: Form, changes: Changes, box: BoxId) -> Int {
  if changes.get(box) is some(changed) { return changed.value() }
  if form.entries.get(box) is some(entry) { entry.amount } else { 0 }
}

pub spec fn exact_operand(form: Form, changes: Changes, operand: Operand) -> Int {
  match operand {
    :one => 1
    :box(box) => amount_after(form, changes, box)
    :smaller(a, b) => min(exact_total(form, changes, a), exact_total(form, changes, b))
    :larger(a, b) => max(exact_total(form, changes, a), exact_total(form, changes, b))
    :percent(rate, terms) => exact_share(rate, exact_total(form, changes, terms))
  }
}

pub spec fn exact_total(form: Form, changes: Changes, terms: [Term]) -> Int {
  terms.sum(term => exact_operand(form, changes, term.operand) * term.factor)
}

// Says in plain arithmetic that a check holds once the changes are made.
pub spec fn holds(form: Form, changes: Changes, check: Check) -> Bool {
  left = exact_total(form, changes, check.left)
  right = exact_total(form, changes, check.right)
  match check.relation {
    :equal => left == right
    :at_most => left <= right
    :at_least => left >= right
  }
}

pub spec fn all_hold(form: Form, changes: Changes) -> Bool {
  every check in form.checks { holds(form, changes, check) }
}

pub spec fn may_blame(form: Form, box: BoxId) -> Bool {
  box < form.entries.size and not form.entries[box].is_verified
}

pub spec fn spares_verified(form: Form, changes: Changes) -> Bool {
  every box, _ in changes { may_blame(form, box) }
}

// The form passes when just these boxes change, and none of them is verified.
pub spec fn is_sound(form: Form, changes: Changes) -> Bool {
  all_hold(form, changes) and spares_verified(form, changes)
}

// There's a value for each of these boxes, and for no other.
pub spec fn changes_just(changes: Changes, boxes: [BoxId]) -> Bool {
  every box: BoxId { changes.has(box) == boxes.has(box) }
}

pub spec fn has_same_boxes(changes: Changes, other: Changes) -> Bool {
  changes.size == other.size and every box: BoxId { changes.has(box) == other.has(box) }
}

pub fn Form.amount(self, changes: Changes, box: BoxId) -> Integer {
  claim result.value() == amount_after(self, changes, box)

  changes.get(box) else Integer.from_int(@entries[box].amount)
}

pub fn Form.total(self, changes: Changes, terms: [Term]) -> Integer {
  claim result.value() == exact_total(self, changes, terms)

  var total = Integer.from_int(0)
  for term in terms {
    total = total.add(@value(changes, term.operand).mul_int(term.factor))
  }

  total
}

fn Form.value(self, changes: Changes, operand: Operand) -> Integer {
  claim result.value() == exact_operand(self, changes, operand)

  match operand {
    :one => Integer.from_int(1)
    :box(box) => @amount(changes, box)
    :smaller(first, second) => {
      (a, b) = (@total(changes, first), @total(changes, second))
      if a.compare(b) <= 0 { a } else { b }
    }
    :larger(first, second) => {
      (a, b) = (@total(changes, first), @total(changes, second))
      if a.compare(b) >= 0 { a } else { b }
    }
    :percent(rate, terms) => percent.share(rate, @total(changes, terms))
  }
}

pub fn Form.passes_check(self, changes: Changes, check: Check) -> Bool {
  claim result == holds(self, changes, check)

  order = @total(changes, check.left).compare(@total(changes, check.right))
  match check.relation {
    :equal => order == 0
    :at_most => order <= 0
    :at_least => order >= 0
  }
}

pub fn Form.passes(self, changes: Changes) -> Bool {
  claim result == all_hold(self, changes)

  @checks.all(check => @passes_check(changes, check))
}

// Returns the checks that the form fails as it was filled in.
pub fn Form.failed_checks(self) -> List<Check> {
  @checks.filter(check => not @passes_check(Map(), check))
}
