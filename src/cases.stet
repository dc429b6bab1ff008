// Decides exactly whether linear conditions have a solution when some of their unknowns are
// derived.
//
// It first solves them with only bounds on those unknowns. If the solution gets one wrong, it tries
// each sign for that one's argument in turn. So it only splits into cases where it has to.
import ./budget { Budget }
import ./derived { Derived, all_follow }
import ./linear { Values }
import ./solver { Answer, Condition, Trial, waives }

pub data System { conditions: List<Condition>, derived: List<Derived> }

pub fn solve(take system: System, edit budget: Budget) -> Answer {
  claim if succeeds { Budget.spend never failed }
  claim if succeeds and result is :contradiction(origins) {
    every trial: Trial {
      if trial.meets_all(system.conditions) and all_follow(system.derived, trial.point) {
        waives(trial.waived, origins)
      }
    }
  }

  System { conditions, derived } = take system
  if derived.is_empty() { return solver.solve(conditions, edit budget) }

  // Each share's bounds can double the solver's work on a contradiction, and many don't need them.
  excesses = derived.filter(each => each.formula.operation is :excess)
  if excesses.size < derived.size {
    loose = solver.solve(with_bounds(conditions, excesses), edit budget)
    if loose is :contradiction(_) { return loose }
  }

  // The cases' origins come after the caller's, which are all that it's told of.
  first_case = 1 + (conditions.flat_map(condition => condition.origins).max() else 0)
  match solve_cases(with_bounds(conditions, derived), derived, first_case, edit budget) {
    :solved(values) => :solved(values)
    :contradiction(origins) => :contradiction(origins.filter(origin => origin < first_case))
  }
}

fn with_bounds(take conditions: List<Condition>, derived: [Derived]) -> List<Condition> {
  claim every trial: Trial {
    if trial.meets_all(conditions) and all_follow(derived, trial.point) { trial.meets_all(result) }
  }

  for each in derived { conditions.append(each.bounds()) }
  conditions
}

// If this splits, its two cases have `origin`, and those within them have later ones.
fn solve_cases(
  conditions: List<Condition>,
  derived: [Derived],
  origin: Size,
  edit budget: Budget,
) -> Answer {
  claim if succeeds { Budget.spend never failed }
  claim if succeeds and result is :contradiction(origins) {
    every trial: Trial {
      if trial.meets_all(conditions) and all_follow(derived, trial.point) {
        waives(trial.waived, origins)
      }
    }
  }

  answer = solver.solve(conditions, edit budget)
  :solved(values) = answer else return answer
  wrong = first_wrong(derived, values, edit budget) else return answer
  is_negative = wrong.formula.argument.evaluate(values).negative

  var origins = List<Size>()
  for side in [is_negative, not is_negative] {
    found =
      solve_cases(copy conditions + wrong.side(side, origin), derived, origin + 1, edit budget)
    :contradiction(more) = found else return found

    // A contradiction that owes nothing to this case holds in the other one too. Trying that would
    // double the work for each split that's beside the point.
    if not more.has(origin) { return found }
    origins = solver.union(origins, more)
  }

  :contradiction(origins)
}

fn first_wrong(derived: [Derived], values: Values, edit budget: Budget) -> Derived? {
  claim if succeeds and result is some(wrong) { derived.has(wrong) }

  for each in derived {
    budget.spend(each.formula.argument.weight())
    if not each.is_right(values) { return each }
  }

  none
}
