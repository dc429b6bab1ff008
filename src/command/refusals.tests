// Which files and options the command refuses, and which it accepts.
import server/scenarios { CommandResult }
import /src/main { run_on, run_with_files }

test "bad input is refused, with its file and line" with scenarios {
  (rules, form, arguments, message) = each(
    ("c: a = b", "a = 1", "rules form", "rules:1: the form has no box named b"),
    ("c: a = 1", "\na = x", "rules form", "form:2: expected a whole number"),
    ("c: a = 1", "a = 1", "rules missing", "missing: no such file or folder"),
  )

  expect run_on(rules, form, arguments)
    == CommandResult { exit_code: 2, stderr: "which-box: {message}\n" }
}

test "a box that's entered twice is refused" with scenarios {
  expect run_on("w2: wages = 52000\n", "wages = 52000\ntips = 900\nwages = 25000\n")
    == CommandResult { exit_code: 2, stderr: "which-box: form:3: the box wages is entered twice\n" }
}

test "a limit of 0 is refused" with scenarios {
  option = each("--max-boxes", "--max-sets", "--max-steps")
  expect run_on("c: a = 1", "a = 1", "rules form {option} 0").exit_code == 2
}

test "rules with no checks are refused, by the name that they were given" with scenarios {
  name = each("rules", "2026.rules", "./rules")
  rules = each("", "# Checks for 2026\n\n  # w2: wages = 52000\n", "\u{feff}", " \t\r\n")
  path = name.trim_prefix("./")
  expect run_with_files([(path, rules), ("form", "wages = 25000\n")], "{name} form")
    == CommandResult { exit_code: 2, stderr: "which-box: {name}: there are no checks\n" }
}

test "any other refusal comes before the one for no checks" with scenarios {
  (rules, form, arguments, message) = each(
    ("", "a = x", "rules form", "form:1: expected a whole number"),
    ("", "a = 1", "rules missing", "missing: no such file or folder"),
    ("\u{200b}", "a = 1", "rules form", "rules:1: remove the invisible character U+200B"),
  )

  expect run_on(rules, form, arguments)
    == CommandResult { exit_code: 2, stderr: "which-box: {message}\n" }
}

test "a rules file whose lines end in CR isn't taken for one long comment" with scenarios {
  expect run_on("# Rules\rc: a = 1\r", "a = 2") == CommandResult {
    exit_code: 2,
    stderr: "which-box: rules:1: a line has to end with LF or CR LF, not U+000D\n",
  }
}

test "a byte-order mark from joining two rules files is refused with its line" with scenarios {
  second = each("# More rules\nd: a = 1\n", "d: a = 1\n")
  expect run_on("\u{feff}c: a >= 0\n\u{feff}{second}", "a = 1") == CommandResult {
    exit_code: 2,
    stderr: "which-box: rules:2: remove the invisible character U+FEFF\n",
  }
}

test "byte-order marks at the start, CR LF, comments and a box in no check are accepted"
    with scenarios {
  rules = "\u{feff}# Losses\r\n\r\nloss: gain = max(net_gain, -3000)  # capped\r\n"
  form = "\u{feff}gain = -300\r\nnet_gain = -5400 verified\r\nspare = 7\r\n"
  stdout = """
    The form fails 1 of 1 check:
      loss: needs -300 = -3000

    Old checker, by the most-mentioned box:
      Blame gain. For example:
        gain = -3000  # was -300

    Search, for the smallest sets:
      Blame gain. For example:
        gain = -3000  # was -300
      Complete: found 1 set of 1 box. No other set this small works.

    """

  expect run_on(rules, form) == CommandResult { exit_code: 1, stdout }
}

const comma_message =
  "a number can't have a comma. If this one separates, a blank after the comma mends it"

test "a comma that could be in a number is refused" with scenarios {
  right = each("min(paid, 10,000)", "min(paid + 10,000)", "max(0,100 - paid)")
  expect run_on("floor: paid >= 0\ncap: allowed = {right}\n", "paid = 5000\nallowed = 0\n")
    == CommandResult { exit_code: 2, stderr: "which-box: rules:2: {comma_message}\n" }
}

test "a rate counts as a number before a comma" with scenarios {
  expect run_on("half: credit = percent(50,100)\n", "credit = 50\n")
    == CommandResult { exit_code: 2, stderr: "which-box: rules:1: {comma_message}\n" }
}

test "a comma that can't be in a number separates, and a comment can have any" with scenarios {
  rules = """
    a: w = min(line1,500)  # not 1,500
    b: x = max(0, 100 - used)
    c: y = max(0,1000 - used)
    d: z = percent(50,used)
    """

  expect run_on(rules, "line1 = 700\nused = 40\nw = 500\nx = 60\ny = 960\nz = 20\n")
    == CommandResult { stdout: "The form passes every check. There is nothing to diagnose.\n" }
}
