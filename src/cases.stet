// Decides exactly whether linear conditions have a solution when some of their unknowns are
// derived.
//
// It first solves them with at most some bounds on those unknowns. If the solution gets one wrong,
// it tries each sign for an argument in turn. So it only splits into cases where it has to.
part proofs/cases

import big { Integer }
import ./budget { Budget }
import ./derived { Derived }
import ./linear { Linear, Unknown, Values }
import ./solver { Answer, Condition, Trial, union, waives }

pub data System { conditions: List<Condition>, derived: List<Derived> }

pub spec fn System.is_met(self, trial: Trial) -> Bool {
  trial.meets_all(@conditions) and all_follow(trial, @derived)
}

pub spec fn all_follow(trial: Trial, derived: [Derived]) -> Bool {
  every each in derived {
    waives(trial.waived, each.origins) or each.holds_at(trial.point)
  }
}

// No whole numbers meet the system unless one of these origins is waived.
pub spec fn System.is_refuted_by(self, origins: [Size]) -> Bool {
  every trial: Trial {
    if @is_met(trial) { waives(trial.waived, origins) }
  }
}

// A solution may leave out the derived unknowns.
pub fn solve(take system: System, edit budget: Budget) -> Answer {
  claim if succeeds { Budget.spend never failed }
  claim if succeeds and result is :contradiction(origins) { system.is_refuted_by(origins) }

  if system.derived.is_empty() { return solver.solve(system.conditions, edit budget) }

  // The cases' origins come after the caller's, which are all that it's told of.
  given =
    system.conditions.flat_map(each => each.origins) + system.derived.flat_map(each => each.origins)
  first_case = 1 + (given.max() else 0)
  spec asked = system
  match solve_cases(system, first_case, edit budget) {
    :solved(values) => :solved(values)
    :contradiction(origins) => {
      own = origins.filter(origin => origin < first_case)
      proof asked.ignores_later(origins, own, first_case)
      :contradiction(own)
    }
  }
}

// If this splits, its two cases have `origin`, and those within them have later ones.
fn solve_cases(take system: System, origin: Size, edit budget: Budget) -> Answer {
  claim if succeeds { Budget.spend never failed }
  claim if succeeds and result is :contradiction(origins) { system.is_refuted_by(origins) }

  system.settle_constants(edit budget)
  (index, is_negative) = match system.next_move(edit budget) {
    :answer(answer) => return answer
    :split(index, values) =>
      (index, system.derived[index].formula.argument.evaluate(values).negative)
  }

  // A contradiction that owes nothing to its case holds in the other one too. Trying that would
  // double the work for each split that's beside the point.
  first =
    solve_cases(system.on_side(index, is_negative, origin, edit budget), origin + 1, edit budget)
  :contradiction(origins) = first else return first
  prove if not origins.has(origin) { system.is_refuted_by(origins) } by {
    system.refuted_without(origin, origins)
  }

  if not origins.has(origin) { return first }

  second = solve_cases(
    system.on_side(index, not is_negative, origin, edit budget),
    origin + 1,
    edit budget,
  )
  :contradiction(more) = second else return second
  prove if not more.has(origin) { system.is_refuted_by(more) } by {
    system.refuted_without(origin, more)
  }

  if more.has(origin) { :contradiction(union(origins, more)) } else { second }
}

// A split has the position of a derived unknown, and values that suggest which sign to try first.
type Move = answer(Answer) | split(Size, Values)

fn System.next_move(self, edit budget: Budget) -> Move {
  claim if succeeds { Budget.spend never failed }
  claim if succeeds and result is :answer(:contradiction(origins)) { @is_refuted_by(origins) }

  // Bounds soon add up many separate caps, which would take a case for each choice of their signs.
  // But where excesses crowd on a few unknowns, as tax brackets do, there are few cases, and each
  // bound can double the solver's work.
  excesses = @derived.filter(each => each.is_excess())
  inputs = excesses.flat_map(each => each.formula.argument.multiples.map(part => part.unknown))
  is_crowded = excesses.size > Set.of(inputs).size
  move = @try_bounds(if is_crowded { [] } else { excesses }, edit budget)

  // A share's bounds can double it too, so they wait until only shares are wrong.
  :split(index, values) = move else return move
  if @derived[index].is_excess() { return move }
  if is_crowded and @derived.find_where(each => each.is_excess()) is some(first) {
    return :split(first, values)
  }

  @try_bounds(@derived, edit budget)
}

// Solves the conditions with bounds on some of the derived unknowns. If that gets any wrong, the
// move is to split on one, and on an excess if it can be.
fn System.try_bounds(self, bounded: [Derived], edit budget: Budget) -> Move {
  proved require every each in bounded { @derived.has(each) }
  claim if succeeds { Budget.spend never failed }
  claim if succeeds and result is :answer(:contradiction(origins)) { @is_refuted_by(origins) }

  var conditions = @conditions
  for each in bounded {
    invariant every trial: Trial {
      if @is_met(trial) { trial.meets_all(conditions) }
    }

    for sum in each.bounds() {
      conditions.push(Condition { sum, is_equation: false, origins: each.origins })
    }
  }

  answer = solver.solve(conditions, edit budget)
  :solved(values) = answer else return :answer(answer)

  budget.spend(@derived.sum(each => each.formula.argument.weight()))
  wrong = @derived.find_where(each => each.is_excess() and not each.is_right(values))
    else @derived.find_where(each => not each.is_right(values))
  if wrong is some(index) { :split(index, values) } else { :answer(answer) }
}

// Returns the case in which a derived unknown's argument is negative, or the one in which it isn't.
fn System.on_side(
  self,
  index: Size,
  is_negative: Bool,
  origin: Size,
  edit budget: Budget,
) -> System {
  claim every trial: Trial {
    is_on_side = is_negative == (@derived[index].formula.argument.at(trial.point) < 0)
    if succeeds and @is_met(trial) and (is_on_side or trial.waived.has(origin)) {
      result.is_met(trial)
    }
  }

  chosen = @derived[index]
  (argument, one) = (chosen.formula.argument, Integer.from_int(1))
  origins = union(chosen.origins, [origin])
  sign = if is_negative { argument.negated().minus_constant(one) } else { argument }

  var system = self
  system.conditions.push(Condition { sum: sign, is_equation: false, origins })
  match chosen.formula.operation {
    :excess => {
      zero = if is_negative { chosen.value() } else { chosen.value().minus(argument) }
      system.eliminate(chosen.unknown, zero, origins, edit budget)
    }

    // The bounds let a half go either way, and this rules out going toward zero.
    :share(rate) => {
      room = if is_negative { chosen.room_above(rate) } else { chosen.room_below(rate) }
      system.conditions.push(Condition {
        sum: room.minus_constant(one),
        is_equation: false,
        origins,
      })
    }
  }

  system
}

// Replaces each derived unknown whose argument is a plain number by its value.
fn System.settle_constants(edit self, edit budget: Budget) {
  claim every trial: Trial {
    if succeeds and (old self).is_met(trial) { @is_met(trial) }
  }

  while @derived.find_where(each => each.formula.argument.multiples.is_empty()) is some(index) {
    known = copy @derived[index]
    value = known.formula.operation.apply(known.formula.argument.constant)
    @eliminate(known.unknown, known.value().minus_constant(value), known.origins, edit budget)
  }
}

// Removes a derived unknown by substitution. `zero` is a sum in which its factor is 1, and which
// `origins` make 0.
fn System.eliminate(
  edit self,
  unknown: Unknown,
  zero: Linear,
  origins: [Size],
  edit budget: Budget,
) {
  claim every trial: Trial {
    if succeeds
        and (old self).is_met(trial)
        and (waives(trial.waived, origins) or zero.at(trial.point) == 0) {
      @is_met(trial)
    }
  }

  budget.spend(@conditions.size + @derived.size)
  @derived.retain(each => each.unknown != unknown)
  for edit condition in @conditions {
    factor = condition.sum.factor_of(unknown) else continue
    budget.spend(condition.sum.weight() + zero.weight() + origins.size)
    condition.sum = condition.sum.minus(zero.times(factor))
    condition.origins = union(condition.origins, origins)
  }

  for edit each in @derived {
    factor = each.formula.argument.factor_of(unknown) else continue
    budget.spend(each.formula.argument.weight() + zero.weight() + origins.size)
    each.formula.argument = each.formula.argument.minus(zero.times(factor))
    each.origins = union(each.origins, origins)
  }
}
