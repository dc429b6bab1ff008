// Finds the nearest values. An unknown is how far a box moves, so the solution that's nearest to 0
// is the example that's nearest to the entries. There are two ways in:
//
// - A single box gets its nearest value at once, from `sweep_or_solve`. That's on the search's own
//   steps, so a single box's example is always the nearest.
// - Several boxes get any values that work while the search runs, and `improve` then moves those
//   nearer. That's on the examples' steps (examples.stet), and they're the nearest if it finishes.
import big { Integer }
import ./budget { Budget }
import ./cases { System }
import ./linear { Linear, Multiple, Unknown, Values }
import ./solver { Answer, Condition }
import ./sweep

// With no more derived unknowns than this, the solver makes short work of a single box.
pub const few_derived = 8

// Chooses how to find a single box's nearest value: by the sweep if it has many terms, and by the
// solver if it has few or the sweep gives up.
pub fn sweep_or_solve(system: System, box: Unknown, edit budget: Budget) -> Answer {
  claim if succeeds { Budget.spend never failed }
  claim if succeeds and result is :contradiction(origins) { system.is_refuted_by(origins) }

  if system.derived.size > few_derived and sweep.solve(system, box, edit budget) is some(answer) {
    return answer
  }

  var answer = cases.solve(system, edit budget)

  // The solver's value is only the nearest if there's just one range that works.
  if edit answer is :solved(values) and not system.derived.is_empty() {
    improve(system, [box], edit values, edit budget)
  }

  answer
}

// The solver settles one unknown at a time, so a small value for one can force a huge value on the
// next. This makes the largest value as small as it can be, and then each one in turn, without
// letting another grow. `values` is a solution throughout, even if the steps run out.
pub fn improve(system: System, unknowns: [Unknown], edit values: Values, edit budget: Budget) {
  if unknowns.size > 1 {
    approach(system, unknowns, edit values, edit budget)
    shrink(Set.of(unknowns), system, unknowns, edit values, edit budget)
  }

  for unknown in unknowns {
    shrink(Set.of([unknown]), system, unknowns, edit values, edit budget)
  }

  // Without a derived unknown there's no tie, as halfway between two solutions would be nearer.
  if not system.derived.is_empty() { prefer_positive(system, unknowns, edit values, edit budget) }
}

// Gives each value in turn a plus sign, if it can have one without any value growing.
fn prefer_positive(
  take system: System,
  unknowns: [Unknown],
  edit values: Values,
  edit budget: Budget,
) {
  system.conditions.append(unknowns.flat_map(unknown => within(unknown, size_of(unknown, values))))
  for unknown in unknowns {
    is_positive = at_least_zero(unknown, 1, size_of(unknown, values).neg())
    system.conditions.push(is_positive)
    if not (values.get(unknown) is some(value) and value.negative) { continue }
    match cases.solve(copy system, edit budget) {
      :solved(flipped) => values = flipped
      :contradiction(_) => _ = system.conditions.pop()
    }
  }
}

// Tries ever wider caps on all the values, until one fits. With fine rates, the solver may have to
// try every value under a cap, so one near a wild first solution can take millions of steps.
fn approach(system: System, unknowns: [Unknown], edit values: Values, edit budget: Budget) {
  all = Set.of(unknowns)
  var cap = Integer.from_int(4)
  while cap.compare(largest_size(all, values)) < 0 {
    if try_cap(cap, all, system, unknowns, edit values, edit budget) { return }
    cap = cap.mul_int(4)
  }
}

// Finds the lowest cap on the group's values, by bisection.
fn shrink(
  group: Set<Unknown>,
  system: System,
  unknowns: [Unknown],
  edit values: Values,
  edit budget: Budget,
) {
  var low = Integer.from_int(0), high = largest_size(group, values)

  // Most values can't be improved, which this first cap shows at once.
  var cap = high.sub_int(1)
  while low.compare(high) < 0 {
    if try_cap(cap, group, system, unknowns, edit values, edit budget) {
      high = largest_size(group, values)
    } else {
      low = cap.add_int(1)
    }

    cap = low.add(high).shr(1)
  }
}

// Brings the group's values within the cap, if that can be done without letting another grow.
fn try_cap(
  cap: Integer,
  group: Set<Unknown>,
  system: System,
  unknowns: [Unknown],
  edit values: Values,
  edit budget: Budget,
) -> Bool {
  caps = unknowns.flat_map(unknown => {
    within(unknown, if group.has(unknown) { cap } else { size_of(unknown, values) })
  })

  capped = System { ..system, conditions: system.conditions + caps }
  :solved(nearer) = cases.solve(capped, edit budget) else return false
  values = nearer
  true
}

// Says that `-cap <= unknown <= cap`.
fn within(unknown: Unknown, cap: Integer) -> List<Condition> {
  [1, -1].map(sign => at_least_zero(unknown, sign, cap))
}

// Says that `sign * unknown + constant >= 0`.
fn at_least_zero(unknown: Unknown, sign: Int, constant: Integer) -> Condition {
  sum = Linear([Multiple { unknown, factor: Integer.from_int(sign) }], constant)
  Condition { sum, is_equation: false, origins: [] }
}

fn size_of(unknown: Unknown, values: Values) -> Integer {
  values.get(unknown)?.abs() else Integer.from_int(0)
}

fn largest_size(group: Set<Unknown>, values: Values) -> Integer {
  var largest = Integer.from_int(0)
  for unknown in group {
    size = size_of(unknown, values)
    if size.compare(largest) > 0 { largest = size }
  }

  largest
}
