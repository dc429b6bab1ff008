// Decides exactly whether linear equations and inequalities have a solution in whole numbers.
//
// This is Pugh's Omega test. It removes one unknown at a time until no condition is left, and then
// goes back through the unknowns to give each a value. Where that test has to try values one by
// one, this tries an unknown's own range instead if that has fewer.
import big { Integer }
import ./budget { Budget }
import ./linear { Linear, Multiple, Point, Unknown, Values, divides, floor_div, is_unit }

// Trying this many values takes less work than looking for a way to try fewer.
const few_values = 8

// Says that `sum = 0` if it's an equation, and otherwise that `sum >= 0`. `origins` has the
// caller's numbers for the conditions that this one follows from.
pub data Condition { sum: Linear, is_equation: Bool, origins: List<Size> }

// A contradiction lists the origins of some conditions that can't all hold.
pub type Answer = solved(Values) | contradiction(List<Size>)

// For claims: values to try, and the origins whose conditions they needn't meet.
pub spec data Trial { point: Point, waived: List<Int> }

pub spec fn waives(waived: [Int], origins: [Size]) -> Bool {
  any origin in origins { waived.has(origin) }
}

pub spec fn Condition.holds_at(self, point: Point) -> Bool {
  if @is_equation { @sum.at(point) == 0 } else { @sum.at(point) >= 0 }
}

pub spec fn Trial.meets(self, condition: Condition) -> Bool {
  waives(@waived, condition.origins) or condition.holds_at(@point)
}

pub spec fn Trial.meets_all(self, conditions: [Condition]) -> Bool {
  every condition in conditions { @meets(condition) }
}

spec fn all_hold_at(conditions: [Condition], point: Point) -> Bool {
  every condition in conditions { condition.holds_at(point) }
}

// Some values meet the conditions, with the same origins waived.
spec fn Trial.can_meet(self, conditions: [Condition]) -> Bool {
  any other: Trial { other.waived == @waived and other.meets_all(conditions) }
}

// How an unknown was removed, which says how to get its value back.
type Removal =
  | shifted(Unknown, Linear)  // It was replaced by itself plus this sum.
  | bounded(Bounds)

// The inequalities that have one unknown.
data Bounds { unknown: Unknown, lower: List<Bound>, upper: List<Bound> }

// `factor` is the size of the unknown's factor in the condition, without its sign.
type Bound { factor: Integer, condition: Condition }
  claim @factor.value() >= 1

spec fn Bounds.are_met(self, trial: Trial) -> Bool {
  (every bound in @lower { trial.meets(bound.condition) })
    and every bound in @upper { trial.meets(bound.condition) }
}

// Where an unknown has a choice of values, it gets one that's near 0.
pub fn solve(take conditions: List<Condition>, edit budget: Budget) -> Answer {
  claim if succeeds { Budget.spend never failed }

  // A contradiction is real. No whole numbers meet the conditions unless one of its origins is
  // waived.
  claim if succeeds and result is :contradiction(origins) {
    every trial: Trial {
      if trial.meets_all(conditions) { waives(trial.waived, origins) }
    }
  }

  var removals = List<Removal>()
  loop {
    invariant every trial: Trial {
      if trial.meets_all(old conditions) { trial.can_meet(conditions) }
    }

    if simplify(edit conditions, edit budget) is some(origins) { return :contradiction(origins) }
    if conditions.is_empty() { return :solved(restore(removals, Map())) }
    if smallest_equation_factor(conditions) is some((equation, pivot)) {
      removals.push(shift_unknown(edit conditions, equation, pivot, edit budget))
      continue
    }

    unknown = easiest_unknown(conditions) else panic("a simplified condition has an unknown")
    bounds = take_bounds(edit conditions, unknown)
    if not bounds.is_exact() {
      answer = solve_inexact(conditions, bounds, edit budget)
      return if answer is :solved(values) { :solved(restore(removals, values)) } else { answer }
    }

    conditions.append(bounds.shadow(:real, edit budget))
    removals.push(:bounded(bounds))
  }
}

fn restore(removals: [Removal], take values: Values) -> Values {
  for removal in reverse removals {
    match removal {
      :shifted(unknown, shift) => {
        change = shift.evaluate(values)
        values[unknown] = change.add(values.get(unknown) else Integer.from_int(0))
      }
      :bounded(bounds) => values[bounds.unknown] = bounds.value_nearest_zero(values)
    }
  }

  values
}

// Divides each condition by its common factor, and drops those that add nothing. If one can't hold,
// it returns that one's origins.
fn simplify(edit conditions: List<Condition>, edit budget: Budget) -> List<Size>? {
  claim every trial: Trial {
    if succeeds and trial.meets_all(old conditions) {
      if result is some(origins) {
        waives(trial.waived, origins)
      } else {
        trial.meets_all(conditions)
      }
    }
  }

  var equations = List<Condition>(), tightest = Map<List<Multiple>, Condition>()
  for given in take replace(edit conditions, []) {
    invariant every trial: Trial {
      if trial.meets_all(old conditions) {
        trial.meets_all(equations) and every _, kept in tightest { trial.meets(kept) }
      }
    }

    budget.spend(given.weight())
    condition = match reduce(given) {
      :always_holds => continue
      :never_holds(origins) => return origins
      :reduced(reduced) => reduced
    }

    if condition.is_equation {
      equations.push(condition)
    } else if not (tightest.get(condition.sum.multiples) is some(kept)
        and kept.implies(condition)) {
      tightest.put(copy condition.sum.multiples, condition)
    }
  }

  conditions = equations
  for _, inequality in take tightest { conditions.push(inequality) }
  none
}

type Reduction = always_holds | never_holds(List<Size>) | reduced(Condition)

// Divides a condition by its common factor.
fn reduce(take condition: Condition) -> Reduction {
  claim if result is :never_holds(origins) {
    origins == condition.origins and every point: Point { not condition.holds_at(point) }
  }

  claim if result is :reduced(reduced) {
    reduced.origins == condition.origins and every point: Point {
      if condition.holds_at(point) { reduced.holds_at(point) }
    }
  }

  divisor = condition.sum.common_factor()
  if divisor.is_zero() {
    sign = condition.sum.constant.sign()
    can_hold = sign == 0 or (sign > 0 and not condition.is_equation)
    return if can_hold { :always_holds } else { :never_holds(condition.origins) }
  }

  if is_unit(divisor) { return :reduced(condition) }

  sum = condition.sum.divided_by(divisor)
  spec remainder = condition.sum.constant.value().floor_mod(divisor.value())
  prove every point: Point {
    condition.sum.at(point) == sum.at(point) * divisor.value() + remainder
  }

  if condition.is_equation and not divides(divisor, condition.sum.constant) {
    return :never_holds(condition.origins)
  }

  :reduced(Condition { ..condition, sum })
}

fn Condition.weight(self) -> Int { @sum.weight() + @origins.size }

// Compares two inequalities that differ only in their constants.
fn Condition.implies(self, other: Condition) -> Bool {
  @sum.constant.compare(other.sum.constant) <= 0
}

pub fn union(take origins: List<Size>, more: [Size]) -> List<Size> {
  claim every trial: Trial {
    waives(trial.waived, result) == (waives(trial.waived, origins) or waives(trial.waived, more))
  }

  origins.extend(more)
  origins.sort()
  origins.dedup()
  origins
}

fn smallest_equation_factor(conditions: [Condition]) -> (Condition, Multiple)? {
  claim if result is some((equation, _)) { equation.is_equation and conditions.has(equation) }

  var best: (Size, Multiple)? = none
  for index, condition in conditions {
    if not condition.is_equation { continue }
    for multiple in condition.sum.multiples {
      if is_unit(multiple.factor) { return (condition, multiple) }
      if best is some((_, least))
          and least.factor.magnitude.compare(multiple.factor.magnitude) <= 0 {
        continue
      }

      best = (index, multiple)
    }
  }

  (index, pivot) = try best
  (conditions[index], pivot)
}

// If the pivot's factor is 1 or -1, this solves the equation for it, and substitutes that.
// Otherwise it takes a step of Euclid's algorithm, which leaves the equation with a smaller factor.
fn shift_unknown(
  edit conditions: List<Condition>,
  equation: Condition,
  pivot: Multiple,
  edit budget: Budget,
) -> Removal {
  proved require equation.is_equation and conditions.has(equation)
  claim every trial: Trial {
    if succeeds and trial.meets_all(old conditions) { trial.can_meet(conditions) }
  }

  whole = if is_unit(pivot.factor) { equation.sum } else { equation.sum.without(pivot.unknown) }
  shift = whole.divided_by(pivot.factor).times(Integer.from_int(-1))
  for done, edit condition in conditions {
    invariant every i in 0..done {
      is_shifted((old conditions)[i], conditions[i], pivot.unknown, shift, equation)
    }

    factor = condition.sum.factor_of(pivot.unknown) else continue
    budget.spend(equation.weight())
    condition.sum = condition.sum.plus(shift.times(factor))
    condition.origins = union(condition.origins, equation.origins)
  }

  prove every trial: Trial {
    if trial.meets_all(old conditions) { trial.can_meet(conditions) }
  } by {
    if is_unit(pivot.factor) {
      prove whole.has_common_factor(pivot.factor.value())
      prove if equation.holds_at(trial.point) { shift.at(trial.point) == 0 }
      prove trial.meets_all(conditions)
    } else {
      distance = -shift.at(trial.point)
      other = Trial { ..trial, point: trial.point.moved(pivot.unknown, distance) }
      shift.follows_move(trial.point, pivot.unknown, distance)
      prove every i in 0..conditions.size { other.meets(conditions[i]) } by {
        (old conditions)[i].sum.follows_move(trial.point, pivot.unknown, distance)
      }

      prove other.meets_all(conditions)
    }
  }

  :shifted(pivot.unknown, shift)
}

// `after` is `before` with the shift added to the unknown, by way of this equation.
spec fn is_shifted(
  before: Condition,
  after: Condition,
  unknown: Unknown,
  shift: Linear,
  equation: Condition,
) -> Bool {
  factor = before.sum.factor(unknown)
  after.is_equation == before.is_equation
    and (every point: Point {
      after.sum.at(point) == before.sum.at(point) + shift.at(point) * factor
    })
    and every trial: Trial {
      waives(trial.waived, after.origins)
        == (waives(trial.waived, before.origins)
          or (factor != 0 and waives(trial.waived, equation.origins)))
    }
}

// How many bounds an unknown has on one side, and whether any has a factor above 1.
data Side { count: Int = 0, is_scaled: Bool = false }

// Prefers an unknown that can be removed exactly, and then one that makes few new conditions.
fn easiest_unknown(inequalities: [Condition], except: Unknown? = none) -> Unknown? {
  var sides = Map<Unknown, [Side; 2]>()
  for inequality in inequalities {
    for multiple in inequality.sum.multiples {
      if multiple.unknown == except { continue }
      edit both = sides.get_or_insert(multiple.unknown, [Side {}; 2])
      edit side = both[Int(multiple.factor.negative)]
      side.count += 1
      if not is_unit(multiple.factor) { side.is_scaled = true }
    }
  }

  entries = sides.entry_list()
  easiest = try entries.min_by(entry => {
    [lower, upper] = entry.value
    (lower.is_scaled and upper.is_scaled, lower.count * upper.count)
  })

  easiest.key
}

// Moves the inequalities that have this unknown out of the list.
fn take_bounds(edit inequalities: List<Condition>, unknown: Unknown) -> Bounds {
  claim every trial: Trial {
    if trial.meets_all(old inequalities) { trial.meets_all(inequalities) and result.are_met(trial) }
  }

  var bounds = Bounds { unknown, lower: [], upper: [] }
  for condition in take replace(edit inequalities, []) {
    if condition.sum.factor_of(unknown) is some(factor) {
      edit side = if factor.negative { bounds.upper } else { bounds.lower }
      side.push(Bound { factor: factor.abs(), condition })
    } else {
      inequalities.push(condition)
    }
  }

  bounds
}

// What the other unknowns have to satisfy for this one to fit between its bounds. The real shadow
// leaves room for a fraction, and the dark shadow leaves enough to be sure of a whole number.
type Shadow = real | dark

// Returns whether the two shadows are the same.
fn Bounds.is_exact(self) -> Bool {
  @lower.all(bound => is_unit(bound.factor)) or @upper.all(bound => is_unit(bound.factor))
}

fn Bounds.shadow(self, kind: Shadow, edit budget: Budget) -> List<Condition> {
  claim every trial: Trial {
    if succeeds and kind is :real and @are_met(trial) { trial.meets_all(result) }
  }

  claim every point: Point {
    if succeeds and @leave_room(point) and kind is :dark { all_hold_at(result, point) }
  }

  var shadow = List<Condition>()
  for lower in @lower {
    for upper in @upper {
      budget.spend(lower.condition.weight() + upper.condition.weight())
      shadow.push(combine(lower, upper, kind))
    }
  }

  shadow
}

// Adds multiples of two bounds, so that their unknown cancels out.
fn combine(lower: Bound, upper: Bound, kind: Shadow) -> Condition {
  claim every trial: Trial {
    if kind is :real and trial.meets(lower.condition) and trial.meets(upper.condition) {
      trial.meets(result)
    }
  }

  claim every point: Point {
    if kind is :dark { result.holds_at(point) == leave_room(lower, upper, point) }
  }

  room = lower.condition.sum.times(upper.factor).plus(upper.condition.sum.times(lower.factor))
  sum = match kind {
    :real => room
    :dark => room.minus_constant(lower.factor.sub_int(1).mul(upper.factor.sub_int(1)))
  }

  Condition {
    sum,
    is_equation: false,
    origins: union(lower.condition.origins, upper.condition.origins),
  }
}

// The point is in these two bounds' dark shadow.
spec fn leave_room(lower: Bound, upper: Bound, point: Point) -> Bool {
  (a, b) = (lower.factor.value(), upper.factor.value())
  lower.condition.sum.at(point) * b + upper.condition.sum.at(point) * a >= (a - 1) * (b - 1)
}

spec fn Bounds.leave_room(self, point: Point) -> Bool {
  every lower in @lower {
    every upper in @upper { leave_room(lower, upper, point) }
  }
}

// The other unknowns' values have to leave room for a whole number.
fn Bounds.value_nearest_zero(self, values: Values) -> Integer {
  var value = Integer.from_int(0)
  for bound in @lower {
    least = bound.slack(@unknown, values).neg()
    if value.compare(least) < 0 { value = least }
  }

  for bound in @upper {
    most = bound.slack(@unknown, values)
    if value.compare(most) > 0 { value = most }
  }

  value
}

// Returns how far the unknown can go from 0 toward this bound.
fn Bound.slack(self, unknown: Unknown, values: Values) -> Integer {
  floor_div(@condition.sum.without(unknown).evaluate(values), @factor)
}

// Solves `others` together with `bounds`, when the two shadows differ.
fn solve_inexact(others: List<Condition>, bounds: Bounds, edit budget: Budget) -> Answer {
  claim if succeeds { Budget.spend never failed }
  claim every trial: Trial {
    if succeeds
        and result is :contradiction(origins)
        and trial.meets_all(others)
        and bounds.are_met(trial) {
      waives(trial.waived, origins)
    }
  }

  if find_values(others + bounds.shadow(:dark, edit budget), edit budget) is some(values) {
    return :solved(restore([:bounded(bounds)], values))
  }

  real = solve(others + bounds.shadow(:real, edit budget), edit budget)
  if real is :contradiction(_) { return real }

  own = (bounds.lower + bounds.upper).map(bound => bound.condition)
  conditions = others + own
  largest = largest_factor(bounds.upper)
  unknowns = Set.of(own.flat_map(each => each.sum.multiples.map(multiple => multiple.unknown)))

  // A solution outside the dark shadow lies close to one of the lower bounds. But a factor of
  // 10,000 leaves thousands of values to try there, where an unknown's whole range may have only a
  // few.
  if narrowest_range(conditions, unknowns, bounds.count_near(largest), edit budget) is some(range) {
    if find_values_in(conditions, range, edit budget) is some(values) { return :solved(values) }
  } else {
    for done, lower in bounds.lower {
      invariant every point: Point {
        if all_hold_at(conditions, point) {
          every tried in bounds.lower[..done] { is_far_from(tried, largest.value(), point) }
        }
      }

      if find_values_in(conditions, lower.near_strip(largest), edit budget) is some(values) {
        return :solved(values)
      }
    }

    // Any solution would be far from every lower bound, and so in the dark shadow, which has none.
    prove every point: Point { not all_hold_at(conditions, point) } by {
      prove all_hold_at(others, point)
      prove every upper in bounds.upper { upper.condition.holds_at(point) }
      prove every lower in bounds.lower { lower.condition.holds_at(point) }
      prove every lower in bounds.lower {
        every upper in bounds.upper { leave_room(lower, upper, point) }
      } by {
        far_leaves_room(lower, upper, largest.value(), point)
      }
    }
  }

  origins = union([], conditions.flat_map(condition => condition.origins))
  prove every trial: Trial {
    if trial.meets_all(others) and bounds.are_met(trial) { waives(trial.waived, origins) }
  } by {
    prove trial.meets_all(conditions)
    prove every condition in conditions { not waives(trial.waived, condition.origins) }
    prove all_hold_at(conditions, trial.point)
  }

  :contradiction(origins)
}

// Solves conditions whose origins don't matter.
fn find_values(take conditions: List<Condition>, edit budget: Budget) -> Values? {
  claim if succeeds { Budget.spend never failed }
  claim if succeeds and result is none {
    every point: Point { not all_hold_at(conditions, point) }
  }

  spec given = conditions
  :solved(values) = solve(conditions, edit budget) else {
    prove every point: Point { not all_hold_at(given, point) } by {
      prove not Trial { point, waived: [] }.meets_all(given)
    }

    return none
  }

  values
}

fn largest_factor(bounds: [Bound]) -> Integer {
  claim result.value() >= 1 and every bound in bounds { bound.factor.value() <= result.value() }

  var largest = Integer.from_int(1)
  for bound in bounds {
    if bound.factor.compare(largest) > 0 { largest = bound.factor }
  }

  largest
}

// The points at which `0 <= sum < width`.
data Strip { sum: Linear, width: Integer }

spec fn Strip.has(self, point: Point) -> Bool { 0 <= @sum.at(point) < @width.value() }

spec fn Strip.covers(self, conditions: [Condition]) -> Bool {
  every point: Point {
    if all_hold_at(conditions, point) { @has(point) }
  }
}

// Tries each value of the strip's sum, as an equation.
fn find_values_in(conditions: List<Condition>, strip: Strip, edit budget: Budget) -> Values? {
  claim if succeeds { Budget.spend never failed }
  claim every point: Point {
    if succeeds and result is none and all_hold_at(conditions, point) { not strip.has(point) }
  }

  var distance = Integer.from_int(0)
  while distance.compare(strip.width) < 0 {
    invariant every point: Point {
      if all_hold_at(conditions, point) and strip.has(point) {
        strip.sum.at(point) >= distance.value()
      }
    }

    guess = Condition { sum: strip.sum.minus_constant(distance), is_equation: true, origins: [] }
    if find_values(conditions + [guess], edit budget) is some(values) { return values }
    distance = distance.add_int(1)
  }

  none
}

// The points that are close to a lower bound. `largest` is the largest factor of an upper bound.
fn Bound.near_strip(self, largest: Integer) -> Strip {
  proved require largest.value() >= 1
  claim every point: Point {
    if @condition.holds_at(point) and not result.has(point) {
      is_far_from(self, largest.value(), point)
    }
  }

  Strip { sum: @condition.sum, width: floor_div(@factor.mul(largest).sub(@factor), largest) }
}

// Returns how many values there are to try near the lower bounds.
fn Bounds.count_near(self, largest: Integer) -> Integer {
  proved require largest.value() >= 1

  var count = Integer.from_int(0)
  for bound in @lower { count = count.add(bound.near_strip(largest).width) }
  count
}

// Returns the narrowest range of any of these unknowns, if it has fewer values than `limit`.
fn narrowest_range(
  inequalities: List<Condition>,
  unknowns: Set<Unknown>,
  take limit: Integer,
  edit budget: Budget,
) -> Strip? {
  claim if succeeds and result is some(range) { range.covers(inequalities) }

  var narrowest: Strip? = none
  for unknown in unknowns {
    if limit.compare(Integer.from_int(few_values)) <= 0 { break }
    range = range_of(unknown, inequalities, limit, edit budget) else continue
    if range.width.compare(limit) < 0 {
      limit = range.width
      narrowest = range
    }
  }

  narrowest
}

// Finds an unknown's range by taking the real shadow of each of the others. Returns none if it's
// unbounded, or if a shadow would have more conditions than `limit`.
fn range_of(
  unknown: Unknown,
  take inequalities: List<Condition>,
  limit: Integer,
  edit budget: Budget,
) -> Strip? {
  claim if succeeds and result is some(range) { range.covers(inequalities) }

  spec given = inequalities
  loop {
    invariant every trial: Trial {
      if trial.meets_all(given) { trial.meets_all(inequalities) }
    }

    if simplify(edit inequalities, edit budget) is not none {
      prove every point: Point { not all_hold_at(given, point) } by {
        prove not Trial { point, waived: [] }.meets_all(given)
      }

      return Strip { sum: Linear([], Integer.from_int(0)), width: Integer.from_int(0) }
    }

    other = easiest_unknown(inequalities, except: unknown) else break
    bounds = take_bounds(edit inequalities, other)
    if Integer.from_int(bounds.lower.size * bounds.upper.size).compare(limit) > 0 { return none }
    inequalities.append(bounds.shadow(:real, edit budget))
  }

  left = take_bounds(edit inequalities, unknown)
  lower = (try left.lower.first()).condition
  upper = (try left.upper.first()).condition
  room = lower.sum.plus(upper.sum)
  if not room.multiples.is_empty() { panic("a simplified bound on one unknown has a factor of 1") }

  prove every point: Point {
    if all_hold_at(given, point) { lower.holds_at(point) and upper.holds_at(point) }
  } by {
    prove Trial { point, waived: [] }.meets_all(given)
  }

  Strip { sum: lower.sum, width: room.constant.add_int(1) }
}

spec fn is_far_from(lower: Bound, largest: Int, point: Point) -> Bool {
  lower.condition.sum.at(point) * largest
    > lower.factor.value() * largest - lower.factor.value() - largest
}

proof fn far_leaves_room(lower: Bound, upper: Bound, largest: Int, point: Point) {
  require is_far_from(lower, largest, point)
  require upper.factor.value() <= largest and upper.condition.holds_at(point)
  claim leave_room(lower, upper, point)
}
