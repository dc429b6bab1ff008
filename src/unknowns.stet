// Turns a form's sums into linear ones. Each box has an unknown, which is how far it moves from its
// entry. After those comes a derived one for each min, max and percent.
part proofs/unknowns

import big { Integer }
import ./budget { Budget }
import ./derived { Derived, Formula }
import ./forms { BoxId, Changes, Form, Operand, Term, amount_after, exact_operand, exact_total }
import ./linear { Linear, Multiple, Point, Unknown, total_at }

pub type Unknowns {
  pub readonly box_count: Size,
  pub readonly derived: List<Derived> = [],

  // A formula that's written twice gets one unknown, so the solver needs no cases to see that two
  // totals of the same terms are equal.
  positions: Map<Formula, Size> = Map(),

  // The boxes that each derived unknown depends on, and the positions of those that each box feeds.
  sources: List<List<BoxId>> = [],
  users: Map<BoxId, List<Size>> = Map(),
}
  claim @sources.size == @derived.size
  claim every position, each in @derived {
    is_placed(each, @box_count + position)
      and are_sources(@sources[position], each.formula.argument, @box_count, @sources[..position])
  }
  claim every formula, position in @positions {
    position < @derived.size and @derived[position].formula == formula
  }
  claim every position, boxes in @sources {
    every box in boxes { is_user(@users, box, position) }
  }

// Each derived unknown has the value that its formula gives.
pub spec fn Unknowns.fit(self, point: Point) -> Bool {
  every each in @derived { each.holds_at(point) }
}

// The point has how far these changes move each box, and all that follows from that.
pub spec fn Unknowns.describe(self, point: Point, form: Form, changes: Changes) -> Bool {
  @fit(point) and has_moves(point, form, changes)
}

pub spec fn has_moves(point: Point, form: Form, changes: Changes) -> Bool {
  every box, entry in form.entries {
    point.at(box) == amount_after(form, changes, box) - entry.amount
  }
}

pub spec fn Unknowns.move_only(self, point: Point, boxes: [BoxId]) -> Bool {
  @fit(point) and every box: BoxId { box >= @box_count or boxes.has(box) or point.at(box) == 0 }
}

// The sum depends on no boxes but these.
pub spec fn Unknowns.decide(self, sum: Linear, boxes: [BoxId]) -> Bool {
  are_sources(boxes, sum, @box_count, @sources)
}

// Every unknown but these is 0.
pub spec fn Unknowns.keep_still(self, point: Point, free: Set<Unknown>) -> Bool {
  every unknown: Unknown {
    unknown >= @box_count + @derived.size or free.has(unknown) or point.at(unknown) == 0
  }
}

// Unknowns have only been added since `earlier`.
pub spec fn Unknowns.extend(self, earlier: Unknowns) -> Bool {
  @box_count == earlier.box_count and every point: Point {
    if @fit(point) { earlier.fit(point) }
  }
}

pub fn Unknowns.new(form: Form) -> Unknowns {
  claim result.box_count == form.entries.size

  Unknowns { box_count: form.entries.size }
}

pub fn Unknowns.sum_for(edit self, form: Form, terms: [Term]) -> Linear {
  claim @extend(old self)
  claim every changes: Changes {
    every point: Point {
      if @describe(point, form, changes) { result.at(point) == exact_total(form, changes, terms) }
    }
  }

  var parts = List<Multiple>(), constant = Integer.from_int(0)
  for done, term in terms {
    invariant every changes: Changes {
      every point: Point {
        if @describe(point, form, changes) {
          total_at(parts, point) + constant.value() == exact_total(form, changes, terms[..done])
        }
      }
    }

    sum = @operand_for(form, term.operand).times(Integer.from_int(term.factor))
    parts.extend(sum.multiples)
    constant = constant.add(sum.constant)
  }

  Linear(parts, constant)
}

fn Unknowns.operand_for(edit self, form: Form, operand: Operand) -> Linear {
  claim @extend(old self)
  claim every changes: Changes {
    every point: Point {
      if @describe(point, form, changes) {
        result.at(point) == exact_operand(form, changes, operand)
      }
    }
  }

  match operand {
    :one => Linear([], Integer.from_int(1))
    :box(box) => {
      Linear(
        [Multiple { unknown: box, factor: Integer.from_int(1) }],
        Integer.from_int(form.entries[box].amount),
      )
    }
    :smaller(first, second) => {
      (a, b) = (@sum_for(form, first), @sum_for(form, second))
      a.minus(@excess(a.minus(b)))
    }
    :larger(first, second) => {
      (a, b) = (@sum_for(form, first), @sum_for(form, second))
      b.plus(@excess(a.minus(b)))
    }
    :percent(rate, terms) => {
      argument = @sum_for(form, terms)
      @value_of(Formula { operation: :share(rate), argument })
    }
  }
}

// Returns the larger of a sum and 0. A sum and its opposite share an unknown, as a refund and an
// amount owed do.
fn Unknowns.excess(edit self, sum: Linear) -> Linear {
  claim @extend(old self)
  claim every point: Point {
    if @fit(point) { result.at(point) == max(sum.at(point), 0) }
  }

  if sum.multiples.first() is some(first) and first.factor.negative {
    sum.plus(@value_of(Formula { operation: :excess, argument: sum.negated() }))
  } else {
    @value_of(Formula { operation: :excess, argument: sum })
  }
}

fn Unknowns.value_of(edit self, formula: Formula) -> Linear {
  claim @extend(old self)
  claim every point: Point {
    if @fit(point) { result.at(point) == formula.at(point) }
  }

  if @positions.get(formula) is some(position) { return @derived[position].value() }

  position = @derived.size
  boxes = @boxes_in(formula.argument)
  add_user(edit @users, boxes, position)
  @sources.push(boxes)
  @positions[formula] = position
  @derived.push(Derived(@box_count + position, formula))
  @derived[position].value()
}

fn add_user(edit users: Map<BoxId, List<Size>>, boxes: [BoxId], position: Size) {
  claim every box in boxes { is_user(users, box, position) }
  claim every box: BoxId {
    every other: Size {
      if is_user(old users, box, other) { is_user(users, box, other) }
    }
  }

  for done, box in boxes {
    invariant every earlier in boxes[..done] { is_user(users, earlier, position) }
    invariant every any_box: BoxId {
      every other: Size {
        if is_user(old users, any_box, other) { is_user(users, any_box, other) }
      }
    }

    users.get_or_insert(box, []).push(position)
  }
}

// Returns the boxes that a sum depends on, in the form's order.
pub fn Unknowns.boxes_in(self, sum: Linear) -> List<BoxId> {
  claim @decide(sum, result)

  var boxes = List<BoxId>()
  for multiple in sum.multiples {
    if multiple.unknown < @box_count {
      boxes.push(multiple.unknown)
    } else {
      boxes.extend(@sources[multiple.unknown - @box_count])
    }
  }

  boxes.sort()
  boxes.dedup()
  boxes
}

// Returns the unknowns that can move when just these boxes do, and the formulas of those that are
// derived, without the unknowns that can't.
pub fn Unknowns.freed_by(
  self,
  boxes: [BoxId],
  edit budget: Budget,
) -> (Set<Unknown>, List<Derived>) {
  claim every point: Point {
    if succeeds and @move_only(point, boxes) {
      @keep_still(point, result.0) and every each in result.1 { each.holds_at(point) }
    }
  }

  var positions = List<Size>()
  for done, box in boxes {
    invariant every earlier in boxes[..done] {
      every position: Size {
        if is_user(@users, earlier, position) { positions.has(position) }
      }
    }

    users = @users.get(box) else continue
    budget.spend(users.size)
    positions.extend(users)
  }

  positions.sort()
  positions.dedup()

  var free = Set.of(boxes), derived = List<Derived>()
  for done, position in positions {
    invariant every box in boxes { free.has(box) }
    invariant every earlier in positions[..done] { free.has(Unknown(@box_count + earlier)) }

    free.add(@derived[position].unknown)
  }

  prove every point: Point {
    if @move_only(point, boxes) { @keep_still(point, free) }
  } by {
    prove every position in 0..@derived.size {
      positions.has(position) or point.at(@box_count + position) == 0
    } by {
      prove every box in @sources[position] { not boxes.has(box) }
      @stays_still(point, boxes, position)
    }
  }

  for position in positions {
    invariant every point: Point {
      if @move_only(point, boxes) {
        every each in derived { each.holds_at(point) }
      }
    }

    each = @derived[position]
    budget.spend(each.formula.argument.weight())
    formula = Formula {
      operation: each.formula.operation,
      argument: each.formula.argument.only(free),
    }

    derived.push(Derived { ..each, formula })
  }

  (free, derived)
}
