// which-box RULES FORM
//
// Says which of a tax form's checks fail.
import cli
import io
import system
import ./forms { Form }
import ./old_checker
import ./reading
import ./report

// Finds the smallest sets of boxes that could explain a form's failed checks.
data Options { rules: cli.File, form: cli.File }

Options is cli.Cli { rules as "RULES", form as "FORM" }

table Exit  | code: u8 {
  passes    | 0
  explained | 1
  bad_input | 2
  no_report | 4
}

type Failure { exit: Exit, message: Text }

fn read_file(file: cli.File) -> Text {
  io.read_text(file.path()) catch e { fail Failure { exit: :bad_input, message: e.unquoted() } }
}

fn load_form(options: Options) -> Form {
  reading.read_form(read_file(options.rules), read_file(options.form)) catch reading.Mistake(e) {
    file = match e.source {
      :rules => options.rules
      :form => options.form
    }

    fail Failure { exit: :bad_input, message: "{file}:{e.line}: {e.message}" }
  }
}

fn run(options: Options) -> Exit {
  form = load_form(options)
  blamed = old_checker.blame(form) catch e {
    fail Failure { exit: :no_report, message: "the old checker {e.message}" }
  }

  io.write_stdout(report.describe(form, blamed)) catch e {
    fail Failure { exit: :no_report, message: "the report is incomplete: {e}" }
  }

  if form.passes(Map()) { :passes } else { :explained }
}

fn main() -> u8 {
  options = cli.read<Options>("which-box") catch e { return cli.report(e) }
  exit = run(options) catch failure {
    return io.report(failure.exit.code, "which-box: {system.unquoted_line(failure.message)}")
  }

  exit.code
}
