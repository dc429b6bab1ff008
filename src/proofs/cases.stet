// The lemmas that let a contradiction leave out the origins of cases.
part of cases

// An origin that a contradiction doesn't name can be waived for nothing.
proof fn System.refuted_without(self, origin: Size, origins: [Size]) {
  require not origins.has(origin) and every trial: Trial {
    if @is_met(trial) and trial.waived.has(origin) { waives(trial.waived, origins) }
  }

  claim @is_refuted_by(origins)

  prove every trial: Trial {
    if @is_met(trial) { waives(trial.waived, origins) }
  } by {
    lenient = Trial { ..trial, waived: trial.waived + [origin] }
    prove @is_met(lenient) and lenient.waived.has(origin)
  }
}

// Waiving an origin that the system doesn't have makes no difference to it.
proof fn System.ignores_later(self, origins: [Size], own: [Size], first_case: Int) {
  require @is_refuted_by(origins)
  require every origin in origins { origin >= first_case or own.has(origin) }
  require every each in @conditions {
    every origin in each.origins { origin < first_case }
  }

  require every each in @derived {
    every origin in each.origins { origin < first_case }
  }

  claim @is_refuted_by(own)

  prove every trial: Trial {
    if @is_met(trial) { waives(trial.waived, own) }
  } by {
    strict = Trial { ..trial, waived: trial.waived.filter(origin => origin < first_case) }
    prove strict.meets_all(@conditions)
    prove all_follow(strict, @derived)
    prove @is_met(strict)
    prove waives(strict.waived, origins)
  }
}
