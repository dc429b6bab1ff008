// These tests run the real main on a simulated machine.
import server/scenarios { CommandResult, run_command }

// Runs the command on a machine that has these two files.
fn run_on(rules: Str, form: Str, arguments: Str = "rules form") -> CommandResult {
  var outcome = CommandResult {}
  scenarios.run(main, autostart: false, files: [("rules", rules), ("form", form)], () => {
    outcome = run_command(arguments)
  })

  outcome
}

test "a form that passes gets no diagnosis" with scenarios {
  expect run_on(each("", "c: a = 1"), "a = 1")
    == CommandResult { stdout: "The form passes every check. There is nothing to diagnose.\n" }
}

test "failed checks are listed, with the old checker's blame" with scenarios {
  expect run_on("c: a = b + 1\nd: a >= 0", "a = 1\nb = 5") == CommandResult {
    exit_code: 1,
    stdout: "The form fails 1 of 2 checks:\n  c: needs 1 = 6\n\nOld checker: blames a\n",
  }
}

test "bad input is refused, with its file and line" with scenarios {
  (rules, form, arguments, message) = each(
    ("c: a = b", "a = 1", "rules form", "rules:1: the form has no box named b"),
    ("c: a = 1", "\na = x", "rules form", "form:2: expected a whole number"),
    ("c: a = 1", "a = 1", "rules missing", "missing: no such file or folder"),
  )

  expect run_on(rules, form, arguments)
    == CommandResult { exit_code: 2, stderr: "which-box: {message}\n" }
}
