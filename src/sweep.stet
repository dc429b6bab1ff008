// Finds a single box's nearest value by going outward from its entry, both ways at once, and ruling
// out a stretch of moves at a time. The solver's work multiplies with each derived unknown, where
// this only adds up.
//
// It can't rule out a stretch in which just the roundings decide, and there may be no end of those.
// So it gives up after a while, and leaves the question to the solver.
import big { Integer }
import ./bands { Band, Length, Sample, reaches }
import ./budget { Budget }
import ./cases { System }
import ./derived { Derived }
import ./linear { Linear, Point, Unknown, total_at }
import ./solver { Answer, Trial, union, waives }

// This is ample for any 64-bit typo, and for crossing the moves that rounding leaves in doubt.
const tries_per_derived = 100

// A sum's band takes about this many steps' time for each of its terms.
const steps_per_term = 2

// Says how far one way has been searched. No move of less than `reached` works, or none at all if
// it's `is_done`.
data Way {
  is_up: Bool,
  reached: Integer = Integer.from_int(0),
  is_done: Bool = false,

  // The next try is this long a stretch, against this condition.
  stride: Integer = Integer.from_int(1),
  condition: Size = 0,

  // How many conditions in a row hold at `reached`.
  passed: Size = 0,
}

spec fn Way.distance(self, move: Int) -> Int {
  (if @is_up { move } else { -move }) - @reached.value()
}

spec fn Way.has_ruled_out(self, move: Int) -> Bool {
  (if @is_up { move >= 0 } else { move <= 0 }) and (@is_done or @distance(move) < 0)
}

fn Way.move(self) -> Integer {
  if @is_up { @reached } else { @reached.neg() }
}

type Sweep {
  system: read System,
  box: Unknown,

  // For each condition, the positions of the derived unknowns that it needs, in order.
  needs: List<List<Size>>,
}

// Every unknown but `box` has to be derived. Of two moves that are as near, it gives the one up.
pub fn solve(system: System, box: Unknown, edit budget: Budget) -> Answer? {
  claim if succeeds { Budget.spend never failed }
  claim if succeeds and result is some(:contradiction(origins)) { system.is_refuted_by(origins) }

  sweep = Sweep { system, box, needs: needs_of(system, edit budget) }
  var up = Way { is_up: true }, down = Way { is_up: false }
  var origins = system.derived.flat_map(each => each.origins)
  for _ in 0..tries_per_derived * system.derived.size + 2 * system.conditions.size {
    invariant up.is_up and not down.is_up
    invariant sweep.is_sound(up, origins) and sweep.is_sound(down, origins)

    is_up = down.is_done or (not up.is_done and up.reached.compare(down.reached) <= 0)
    edit way = if is_up { up } else { down }
    if way.passed == system.conditions.size { return :solved(Map.of_pairs([(box, way.move())])) }
    sweep.advance(edit way, edit origins, edit budget)
    if up.is_done and down.is_done { return :contradiction(union([], origins)) }
  }

  none
}

// Unless one of the origins is waived, the derived unknowns are right, and no move that has been
// ruled out works.
spec fn Sweep.is_sound(self, way: Way, origins: [Size]) -> Bool {
  every trial: Trial {
    if @system.is_met(trial) and not waives(trial.waived, origins) {
      @fits(trial.point) and not way.has_ruled_out(trial.point.at(@box))
    }
  }
}

spec fn Sweep.fits(self, point: Point) -> Bool {
  every each in @system.derived { each.holds_at(point) }
}

// The stride doubles while a condition fails, and halves until it's at a move where that one holds.
fn Sweep.advance(self, edit way: Way, edit origins: List<Size>, edit budget: Budget) {
  proved require @is_sound(way, origins)
  claim if succeeds { Budget.spend never failed }
  claim if succeeds { @is_sound(way, origins) and way.is_up == old way.is_up }
  claim every trial: Trial {
    if waives(trial.waived, old origins) { waives(trial.waived, origins) }
  }

  last = way.stride.sub_int(1)
  if @fails_throughout(way, last, edit budget) {
    origins.extend(@system.conditions[way.condition].origins)
    way.reached = way.reached.add(way.stride)
    way.stride = way.stride.mul_int(2)
    way.passed = 0
    if @fails_throughout(way, none, edit budget) { way.is_done = true }
  } else if last.is_zero() {
    way.passed += 1
    way.condition = (way.condition + 1) % @system.conditions.size
  } else {
    way.stride = way.stride.shr(1)
  }
}

// Returns true only if the way's condition fails at every move in its next stretch. For a stretch
// of one move, the answer is exact.
fn Sweep.fails_throughout(self, way: Way, length: Length, edit budget: Budget) -> Bool {
  claim every point: Point {
    if succeeds and result and @fits(point) and reaches(length, way.distance(point.at(@box))) {
      not @system.conditions[way.condition].holds_at(point)
    }
  }

  cost = steps_per_term + way.reached.magnitude.limbs.size
  var known = Map<Unknown, Band>()
  known[@box] = Band(way.move(), step: if way.is_up { 1 } else { -1 })
  for position in @needs[way.condition] {
    invariant every point: Point {
      spot = Spot { point, distance: way.distance(point.at(@box)) }
      if @fits(point) and reaches(length, spot.distance) { spot.is_in(known) }
    }

    each = @system.derived[position]
    budget.spend(cost * each.formula.argument.weight())
    known[each.unknown] = band_of_derived(each, known, length)
  }

  condition = @system.conditions[way.condition]
  budget.spend(cost * condition.sum.weight())
  (least, most) = band_of(condition.sum, known).limits(length)
  (most is some(high) and high.negative)
    or (condition.is_equation and least is some(low) and low.sign() > 0)
}

// Values for the unknowns, and how far into the stretch that is.
spec data Spot { point: Point, distance: Int }

spec fn Spot.sample(self, value: Int) -> Sample { Sample { value, distance: @distance } }

spec fn Spot.is_in(self, known: Map<Unknown, Band>) -> Bool {
  every unknown, band in known { band.has(@sample(@point.at(unknown))) }
}

fn band_of_derived(derived: Derived, known: Map<Unknown, Band>, length: Length) -> Band {
  claim every spot: Spot {
    if spot.is_in(known) and reaches(length, spot.distance) and derived.holds_at(spot.point) {
      result.has(spot.sample(spot.point.at(derived.unknown)))
    }
  }

  value = band_of(derived.formula.argument, known).apply(derived.formula.operation, length)
  start = Band(derived.start)
  prove every spot: Spot { start.has(spot.sample(derived.start.value())) }
  value.plus(start, Integer.from_int(-1))
}

fn band_of(sum: Linear, known: Map<Unknown, Band>) -> Band {
  claim every spot: Spot {
    if spot.is_in(known) { result.has(spot.sample(sum.at(spot.point))) }
  }

  var band = Band(sum.constant)
  for done, multiple in sum.multiples {
    invariant every spot: Spot {
      if spot.is_in(known) {
        band.has(spot.sample(total_at(sum.multiples[..done], spot.point) + sum.constant.value()))
      }
    }

    part = known.get(multiple.unknown) else panic("a formula comes after those that it needs")
    band = band.plus(part, multiple.factor)
  }

  band
}

// Working out only what one condition needs keeps a try cheap, however many rows share the box.
fn needs_of(system: System, edit budget: Budget) -> List<List<Size>> {
  claim if succeeds { Budget.spend never failed }

  var positions = Map<Unknown, Size>(), needs = List<List<Size>>()
  for position, each in system.derived { positions[each.unknown] = position }
  for condition in system.conditions {
    var needed = Set<Size>(), waiting = copy condition.sum.multiples
    while waiting.pop() is some(multiple) {
      budget.spend(1)
      position = positions.get(multiple.unknown) else continue
      if needed.has(position) { continue }
      needed.add(position)
      waiting.extend(system.derived[position].formula.argument.multiples)
    }

    needs.push(needed.keys().sorted())
  }

  needs
}
