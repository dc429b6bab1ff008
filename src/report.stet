// Words the report.
import ./forms { BoxId, Form }

pub fn describe(form: Form, blamed: [BoxId]) -> Text {
  failed = form.failed_checks()
  if failed.is_empty() {
    return "The form passes every check. There is nothing to diagnose.\n"
  }

  var text = "The form fails {failed.size} of {form.checks.size.with_noun("check")}:\n"
  for check in failed {
    left = form.total(Map(), check.left)
    right = form.total(Map(), check.right)
    text.add("  {check.name}: needs {left} {check.relation.symbol} {right}\n")
  }

  names = blamed.map(box => form.entries[box].name)
  text + "\nOld checker: blames {names.join(", ")}\n"
}
