// Decides exactly whether linear equations and inequalities have a solution in whole numbers.
//
// This is Pugh's Omega test. It removes one unknown at a time until no condition is left, and then
// goes back through the unknowns to give each a value.
import big { Integer }
import ./budget { Budget }
import ./linear { Linear, Multiple, Unknown, Values, divides, floor_div, is_unit }

// Says that `sum = 0` if it's an equation, and otherwise that `sum >= 0`. `origins` has the
// caller's numbers for the conditions that this one follows from.
pub data Condition { sum: Linear, is_equation: Bool, origins: List<Size> }

// A contradiction lists the origins of some conditions that can't all hold.
pub type Answer = solved(Values) | contradiction(List<Size>)

// How an unknown was removed, which says how to get its value back.
type Removal =
  | shifted(Unknown, Linear)  // It was replaced by itself plus this sum.
  | bounded(Bounds)

// The inequalities that have one unknown.
data Bounds { unknown: Unknown, lower: List<Bound>, upper: List<Bound> }

// `factor` is the size of the unknown's factor in the condition, without its sign.
data Bound { factor: Integer, condition: Condition }

// Where an unknown has a choice of values, it gets one that's near 0.
pub fn solve(take conditions: List<Condition>, edit budget: Budget) -> Answer {
  claim if succeeds { Budget.spend never failed }

  var removals = List<Removal>()
  loop {
    if simplify(edit conditions, edit budget) is some(origins) { return :contradiction(origins) }
    if conditions.is_empty() { return :solved(restore(removals, Map())) }
    if smallest_equation_factor(conditions) is some((equation, pivot)) {
      removals.push(shift_unknown(edit conditions, equation, pivot, edit budget))
      continue
    }

    bounds = take_bounds(edit conditions, easiest_unknown(conditions))
    if not bounds.is_exact() {
      answer = solve_inexact(conditions, bounds, edit budget)
      return if answer is :solved(values) { :solved(restore(removals, values)) } else { answer }
    }

    conditions.append(bounds.shadow(:real, edit budget))
    removals.push(:bounded(bounds))
  }
}

fn restore(removals: [Removal], take values: Values) -> Values {
  for removal in reverse removals {
    match removal {
      :shifted(unknown, shift) => {
        change = shift.evaluate(values)
        values[unknown] = change.add(values.get(unknown) else Integer.from_int(0))
      }
      :bounded(bounds) => values[bounds.unknown] = bounds.value_nearest_zero(values)
    }
  }

  values
}

// Divides each condition by its common factor, and drops those that add nothing. If one can't hold,
// it returns that one's origins.
fn simplify(edit conditions: List<Condition>, edit budget: Budget) -> List<Size>? {
  var equations = List<Condition>(), tightest = Map<List<Multiple>, Condition>()
  for given in take replace(edit conditions, []) {
    budget.spend(given.weight())
    var condition = given
    divisor = condition.sum.common_factor()
    if divisor.is_zero() {
      sign = condition.sum.constant.sign()
      if sign < 0 or (condition.is_equation and sign > 0) { return condition.origins }
      continue
    }

    if not is_unit(divisor) {
      if condition.is_equation and not divides(divisor, condition.sum.constant) {
        return condition.origins
      }

      condition.sum = condition.sum.divided_by(divisor)
    }

    if condition.is_equation {
      equations.push(condition)
    } else if not (tightest.get(condition.sum.multiples) is some(kept)
        and kept.implies(condition)) {
      tightest.put(copy condition.sum.multiples, condition)
    }
  }

  conditions = equations
  for _, inequality in take tightest { conditions.push(inequality) }
  none
}

fn Condition.weight(self) -> Int { @sum.weight() + @origins.size }

// Compares two inequalities that differ only in their constants.
fn Condition.implies(self, other: Condition) -> Bool {
  @sum.constant.compare(other.sum.constant) <= 0
}

fn union(take origins: List<Size>, more: [Size]) -> List<Size> {
  origins.extend(more)
  origins.sort()
  origins.dedup()
  origins
}

fn smallest_equation_factor(conditions: [Condition]) -> (Condition, Multiple)? {
  var best: (Size, Multiple)? = none
  for index, condition in conditions {
    if not condition.is_equation { continue }
    for multiple in condition.sum.multiples {
      if is_unit(multiple.factor) { return (condition, multiple) }
      if best is some((_, least))
          and least.factor.magnitude.compare(multiple.factor.magnitude) <= 0 {
        continue
      }

      best = (index, multiple)
    }
  }

  (index, pivot) = try best
  (conditions[index], pivot)
}

// If the pivot's factor is 1 or -1, this solves the equation for it, and substitutes that.
// Otherwise it takes a step of Euclid's algorithm, which leaves the equation with a smaller factor.
fn shift_unknown(
  edit conditions: List<Condition>,
  equation: Condition,
  pivot: Multiple,
  edit budget: Budget,
) -> Removal {
  whole = if is_unit(pivot.factor) { equation.sum } else { equation.sum.without(pivot.unknown) }
  shift = whole.divided_by(pivot.factor).times(Integer.from_int(-1))
  for edit condition in conditions {
    factor = condition.sum.factor_of(pivot.unknown) else continue
    budget.spend(equation.weight())
    condition.sum = condition.sum.plus(shift.times(factor))
    condition.origins = union(condition.origins, equation.origins)
  }

  :shifted(pivot.unknown, shift)
}

// How many bounds an unknown has on one side, and whether any has a factor above 1.
data Side { count: Int = 0, is_scaled: Bool = false }

// Prefers an unknown that can be removed exactly, and then one that makes few new conditions.
fn easiest_unknown(inequalities: [Condition]) -> Unknown {
  var sides = Map<Unknown, [Side; 2]>()
  for inequality in inequalities {
    for multiple in inequality.sum.multiples {
      edit both = sides.get_or_insert(multiple.unknown, [Side {}; 2])
      edit side = both[Int(multiple.factor.negative)]
      side.count += 1
      if not is_unit(multiple.factor) { side.is_scaled = true }
    }
  }

  entries = sides.entry_list()
  easiest = entries.min_by(entry => {
    [lower, upper] = entry.value
    (lower.is_scaled and upper.is_scaled, lower.count * upper.count)
  }) else panic("a simplified condition has an unknown")

  easiest.key
}

// Moves the inequalities that have this unknown out of the list.
fn take_bounds(edit inequalities: List<Condition>, unknown: Unknown) -> Bounds {
  var bounds = Bounds { unknown, lower: [], upper: [] }
  for condition in take replace(edit inequalities, []) {
    if condition.sum.factor_of(unknown) is some(factor) {
      edit side = if factor.negative { bounds.upper } else { bounds.lower }
      side.push(Bound { factor: factor.abs(), condition })
    } else {
      inequalities.push(condition)
    }
  }

  bounds
}

// What the other unknowns have to satisfy for this one to fit between its bounds. The real shadow
// leaves room for a fraction, and the dark shadow leaves enough to be sure of a whole number.
type Shadow = real | dark

// Returns whether the two shadows are the same.
fn Bounds.is_exact(self) -> Bool {
  @lower.all(bound => is_unit(bound.factor)) or @upper.all(bound => is_unit(bound.factor))
}

fn Bounds.shadow(self, kind: Shadow, edit budget: Budget) -> List<Condition> {
  var shadow = List<Condition>()
  for lower in @lower {
    for upper in @upper {
      budget.spend(lower.condition.weight() + upper.condition.weight())
      room = lower.condition.sum.times(upper.factor).plus(upper.condition.sum.times(lower.factor))
      sum = match kind {
        :real => room
        :dark => room.minus_constant(lower.factor.sub_int(1).mul(upper.factor.sub_int(1)))
      }

      origins = union(lower.condition.origins, upper.condition.origins)
      shadow.push(Condition { sum, is_equation: false, origins })
    }
  }

  shadow
}

// The other unknowns' values have to leave room for a whole number.
fn Bounds.value_nearest_zero(self, values: Values) -> Integer {
  var value = Integer.from_int(0)
  for bound in @lower {
    least = bound.slack(@unknown, values).neg()
    if value.compare(least) < 0 { value = least }
  }

  for bound in @upper {
    most = bound.slack(@unknown, values)
    if value.compare(most) > 0 { value = most }
  }

  value
}

// Returns how far the unknown can go from 0 toward this bound.
fn Bound.slack(self, unknown: Unknown, values: Values) -> Integer {
  floor_div(@condition.sum.without(unknown).evaluate(values), @factor)
}

// Solves `others` together with `bounds`, when the two shadows differ.
fn solve_inexact(others: List<Condition>, bounds: Bounds, edit budget: Budget) -> Answer {
  claim if succeeds { Budget.spend never failed }

  if solve(others + bounds.shadow(:dark, edit budget), edit budget) is :solved(values) {
    return :solved(restore([:bounded(bounds)], values))
  }

  real = solve(others + bounds.shadow(:real, edit budget), edit budget)
  if real is :contradiction(_) { return real }

  // A solution outside the dark shadow lies close to one of the lower bounds. So try each distance
  // from each of those, as an equation.
  conditions = others + (bounds.lower + bounds.upper).map(bound => bound.condition)
  var largest = Integer.from_int(1)
  for upper in bounds.upper {
    if upper.factor.compare(largest) > 0 { largest = upper.factor }
  }

  for lower in bounds.lower {
    farthest = floor_div(lower.factor.mul(largest).sub(lower.factor).sub(largest), largest)
    var distance = Integer.from_int(0)
    while distance.compare(farthest) <= 0 {
      sum = lower.condition.sum.minus_constant(distance)
      guess = Condition { ..lower.condition, sum, is_equation: true }
      answer = solve(conditions + [guess], edit budget)
      if answer is :solved(_) { return answer }
      distance = distance.add_int(1)
    }
  }

  :contradiction(union([], conditions.flat_map(condition => condition.origins)))
}
