// The solver's values aren't proved, so this puts them to the form's own checks before they're
// used.
import ./conditions { Conditions }
import ./forms { Changes, Form, all_hold, holds, is_sound }

// Gives the same answer as `form.passes`, in a time that doesn't grow with the rest of the form.
pub fn passes(form: Form, conditions: Conditions, changes: Changes) -> Bool {
  proved require conditions.form == form
  claim result == all_hold(form, changes)

  affected = conditions.affected_by(changes.keys())
  prove every id, check in form.checks { affected.has(id) or holds(form, changes, check) } by {
    if not affected.has(id) { conditions.still_holds(changes, id) }
  }

  affected.all(id => form.passes_check(changes, form.checks[id]))
}

pub fn panic_unless_sound(form: Form, conditions: Conditions, changes: Changes) {
  proved require conditions.form == form
  claim is_sound(form, changes)

  if changes.any((box, _) => form.entries[box].is_verified) {
    panic("a repair changes a verified box")
  }

  if not passes(form, conditions, changes) { panic("a repair doesn't pass the checks") }
}
