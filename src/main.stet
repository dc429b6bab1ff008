// which-box RULES FORM
//
// Prints the checks that a tax form fails, the old module's diagnosis and the search's, or just the
// search's likeliest set.
import cli
import io
import system
import ./diagnosis
import ./forms { Form }
import ./reading
import ./report
import ./search { BoxCount, Count, Limits }

// Finds the smallest sets of boxes that could explain a form's failed checks.
data Options {
  rules: cli.File,                // the checks, such as "income: total = wages + interest"
  form: cli.File,                 // the entries, such as "wages = 52000 verified"
  max_boxes: BoxCount = 6,        // try sets of up to N boxes
  max_sets: Count = 20,           // list up to N sets
  max_steps: Count = 10_000_000,  // stop after N steps of work
  likeliest: Bool,                // give just the set with the most slips of the keys
}

Options is cli.Cli { rules as "RULES", form as "FORM" }

table Exit   | code: u8 {
  passes     | 0
  finished   | 1
  bad_input  | 2
  unfinished | 3
  no_report  | 4
}

type Failure { exit: Exit, message: Text }

fn read_file(file: cli.File) -> Text {
  io.read_text(file.path()) catch e { fail Failure { exit: :bad_input, message: e.unquoted() } }
}

fn load_form(options: Options) -> Form {
  (rules_text, form_text) = (read_file(options.rules), read_file(options.form))
  form = reading.read_form(rules_text, form_text) catch reading.Mistake(e) {
    file = match e.source {
      :rules => options.rules
      :form => options.form
    }

    fail Failure { exit: :bad_input, message: "{file}:{e.line}: {e.message}" }
  }

  if form.checks.is_empty() {
    fail Failure { exit: :bad_input, message: "{options.rules}: there are no checks" }
  }

  form
}

fn run(options: Options) -> Exit {
  // What's printed is the report of the findings, and the exit code agrees with them.
  claim if succeeds {
    last diagnosis.diagnose(form, _) returned findings
      and io.printed()
        == if options.likeliest {
          report.describe_likeliest(form, findings)
        } else {
          report.describe(form, findings)
        }
      and result.code == match findings {
        none => 0
        some(found) => if diagnosis.stopped_early(found) { 3 } else { 1 }
      }
  }

  // Exit code 0 means that the form was put to at least one check, and passed them all.
  claim if succeeds and result.code == 0 {
    last diagnosis.diagnose(form, _) returned _
      and not form.checks.is_empty()
      and forms.all_hold(form, Map())
  }

  form = load_form(options)
  limits = Limits {
    max_boxes: options.max_boxes,
    max_sets: options.max_sets,
    max_steps: options.max_steps,
  }

  findings = diagnosis.diagnose(form, limits) catch e {
    fail Failure { exit: :no_report, message: "the old checker {e.message}" }
  }

  text = if options.likeliest {
    report.describe_likeliest(form, findings)
  } else {
    report.describe(form, findings)
  }

  io.write_stdout(text) catch e {
    fail Failure { exit: :no_report, message: "the report is incomplete: {e}" }
  }

  match findings {
    none => :passes
    some(found) => if found.is_finished() { :finished } else { :unfinished }
  }
}

fn main() -> u8 {
  options = cli.read<Options>("which-box") catch e { return cli.report(e) }
  exit = run(options) catch failure {
    return io.report(failure.exit.code, "which-box: {system.unquoted_line(failure.message)}")
  }

  exit.code
}
