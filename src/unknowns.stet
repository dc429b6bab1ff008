// Turns a form's sums into linear ones. Each box has an unknown, which is how far it moves from its
// entry. After those comes a derived one for each min, max and percent.
import big { Integer }
import ./budget { Budget }
import ./derived { Derived, Formula }
import ./forms { BoxId, Changes, Form, Operand, Term, amount_after, exact_operand, exact_total }
import ./linear { Linear, Multiple, Point, Unknown }

pub type Unknowns {
  pub readonly box_count: Size,
  pub readonly derived: List<Derived> = [],

  // A formula that's written twice gets one unknown, so the solver needs no cases to see that two
  // totals of the same terms are equal.
  positions: Map<Formula, Size> = Map(),

  // The boxes that each derived unknown depends on, and the positions of those that each box feeds.
  sources: List<List<BoxId>> = [],
  users: Map<BoxId, List<Size>> = Map(),
}

pub fn Unknowns.new(form: Form) -> Unknowns { Unknowns { box_count: form.entries.size } }

pub fn Unknowns.sum_for(edit self, form: Form, terms: [Term]) -> Linear {
  var parts = List<Multiple>(), constant = Integer.from_int(0)
  for term in terms {
    sum = @operand_for(form, term.operand).times(Integer.from_int(term.factor))
    parts.extend(sum.multiples)
    constant = constant.add(sum.constant)
  }

  Linear(parts, constant)
}

fn Unknowns.operand_for(edit self, form: Form, operand: Operand) -> Linear {
  match operand {
    :one => Linear([], Integer.from_int(1))
    :box(box) => {
      Linear(
        [Multiple { unknown: box, factor: Integer.from_int(1) }],
        Integer.from_int(form.entries[box].amount),
      )
    }
    :smaller(first, second) => {
      (a, b) = (@sum_for(form, first), @sum_for(form, second))
      a.minus(@excess(a.minus(b)))
    }
    :larger(first, second) => {
      (a, b) = (@sum_for(form, first), @sum_for(form, second))
      b.plus(@excess(a.minus(b)))
    }
    :percent(rate, terms) => {
      argument = @sum_for(form, terms)
      @value_of(Formula { operation: :share(rate), argument })
    }
  }
}

// Returns the larger of a sum and 0. A sum and its opposite share an unknown, as a refund and an
// amount owed do.
fn Unknowns.excess(edit self, sum: Linear) -> Linear {
  if sum.multiples.first() is some(first) and first.factor.negative {
    sum.plus(@value_of(Formula { operation: :excess, argument: sum.negated() }))
  } else {
    @value_of(Formula { operation: :excess, argument: sum })
  }
}

fn Unknowns.value_of(edit self, formula: Formula) -> Linear {
  if @positions.get(formula) is some(position) { return @derived[position].value() }

  position = @derived.size
  boxes = @boxes_in(formula.argument)
  for box in boxes { @users.get_or_insert(box, []).push(position) }
  @sources.push(boxes)
  @positions[formula] = position
  @derived.push(Derived(@box_count + position, formula))
  @derived[position].value()
}

// Returns the boxes that a sum depends on, in the form's order.
pub fn Unknowns.boxes_in(self, sum: Linear) -> List<BoxId> {
  var boxes = List<BoxId>()
  for multiple in sum.multiples {
    if multiple.unknown < @box_count {
      boxes.push(multiple.unknown)
    } else {
      boxes.extend(@sources[multiple.unknown - @box_count])
    }
  }

  boxes.sort()
  boxes.dedup()
  boxes
}

// Returns the unknowns that can move when just these boxes do, and the formulas of those that are
// derived, without the unknowns that can't.
pub fn Unknowns.freed_by(
  self,
  boxes: [BoxId],
  edit budget: Budget,
) -> (Set<Unknown>, List<Derived>) {
  var positions = List<Size>()
  for box in boxes {
    users = @users.get(box) else continue
    budget.spend(users.size)
    positions.extend(users)
  }

  positions.sort()
  positions.dedup()

  var free = Set.of(boxes), derived = List<Derived>()
  for position in positions { free.add(@derived[position].unknown) }
  for position in positions {
    each = @derived[position]
    budget.spend(each.formula.argument.weight())
    formula = Formula {
      operation: each.formula.operation,
      argument: each.formula.argument.only(free),
    }

    derived.push(Derived { ..each, formula })
  }

  (free, derived)
}
