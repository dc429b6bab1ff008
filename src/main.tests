// Runs the real main on a simulated machine. The tests that do so are in command/, by subject.
import server/scenarios { CommandResult, run_command }
import ./read_back
import ./samples

// Runs the command on a machine that has these files, each a name and its text.
pub fn run_with_files(files: [(Str, Str)], arguments: Str) -> CommandResult {
  var outcome = CommandResult {}
  scenarios.run(
    main,
    autostart: false,
    files: files.map(((name, text)) => (name, text.bytes)),
    () => { outcome = run_command(arguments) },
  )

  outcome
}

pub fn run_on(rules: Str, form: Str, arguments: Str = "rules form") -> CommandResult {
  run_with_files([("rules", rules), ("form", form)], arguments)
}

pub fn run_likeliest(rules: Str, form: Str, options: Str = "") -> CommandResult {
  run_on(rules, form, "rules form --likeliest {options}".trim_end())
}

// Runs the command, checks all that it printed, and returns the kinds of thing that it said.
pub fn run_and_read_back(files: samples.Files, limits: Limits) -> Set<read_back.Statement> {
  options = "--max-boxes {limits.max_boxes} --max-sets {limits.max_sets}"
  outcome =
    run_on(files.rules, files.entries, "rules form {options} --max-steps {limits.max_steps}")
  expect outcome.stderr == ""

  said = read_back.check_report(files, limits, outcome.stdout)
  is_unfinished = outcome.stdout.contains("UNFINISHED")
  expect outcome.exit_code == if said.has(:passes) { 0 } else if is_unfinished { 3 } else { 1 }
  said
}
