// Words the report.
import ./diagnosis { Findings, stopped_early }
import ./examples { Example }
import ./forms { BoxId, Form }
import ./search { Limit }
import ./slips

// The full report indents its lines under their headings, and --likeliest has no headings.
table Layout | indent: Str | marks_slips: Bool {
  full       | "  "        | false
  likeliest  | ""          | true
}

pub fn describe(form: Form, findings: Findings?) -> Text {
  // No form is called passing unless it was put to a check.
  proved require if findings is none { not form.checks.is_empty() }
  claim if findings is some(found) and stopped_early(found) { result.contains("UNFINISHED") }

  found = findings else return "The form passes every check. There is nothing to diagnose.\n"
  [failures(form), old_section(form, found), search_section(form, found)].join("\n")
}

// Gives just the likeliest of the search's sets, or the full report if it has none.
pub fn describe_likeliest(form: Form, findings: Findings?) -> Text {
  proved require if findings is none { not form.checks.is_empty() }
  claim if findings is some(found) and stopped_early(found) { result.contains("UNFINISHED") }

  // It begins with the set that was chosen from the search's. With none, it's the full report.
  claim if findings is some(found) and slips.likeliest(form, found.examples) is some(best) {
    result.starts_with(describe_example(form, found.examples[best], :likeliest))
  } else {
    result == describe(form, findings)
  }

  found = findings else return describe(form, findings)
  best = slips.likeliest(form, found.examples) else return describe(form, findings)
  describe_example(form, found.examples[best], :likeliest) + chosen_from(found)
}

// Says how many sets there were to choose from, and whether a search is unfinished.
fn chosen_from(findings: Findings) -> Text {
  claim if stopped_early(findings) { result.contains("UNFINISHED") }

  var text = if findings.ending is :complete and findings.examples.size == 1 {
    "The only set this small.\n"
  } else {
    "The likeliest of {findings.examples.size.with_noun("set")}.\n"
  }

  if findings.ending is :unfinished(limit) { text.add(stop_notice(findings, limit, :likeliest)) }
  if findings.old_verdict is :unfinished {
    text.add("UNFINISHED: the search for the old checker's values stopped at {option(:steps)}.\n")
  }

  text
}

fn failures(form: Form) -> Text {
  failed = form.failed_checks()
  var text =
    "The form fails {failed.size.with_commas()} of {form.checks.size.with_noun("check")}:\n"
  for check in failed {
    left = form.total(Map(), check.left)
    right = form.total(Map(), check.right)
    text.add("  {check.name}: needs {left} {check.relation.symbol} {right}\n")
  }

  text
}

fn old_section(form: Form, findings: Findings) -> Text {
  claim if findings.old_verdict is :unfinished { result.contains("UNFINISHED") }

  heading = "Old checker, by the most-mentioned box:\n"
  blamed = box_names(form, findings.old_blame)
  heading + match findings.old_verdict {
    :blames_nothing => "  It finds no box to blame.\n"
    :works(example) => describe_example(form, example, :full)
    :cannot_work => "  Not a diagnosis: it blames {blamed},\n"
      + "  but no values for just those boxes pass every check.\n"
    :unfinished => "  UNFINISHED: it blames {blamed},\n"
      + "  but the search for their values stopped at {option(:steps)}.\n"
  }
}

fn search_section(form: Form, findings: Findings) -> Text {
  claim if findings.ending is :unfinished(_) { result.contains("UNFINISHED") }

  var text = "Search, for the smallest sets:\n"
  for example in findings.examples { text.add(describe_example(form, example, :full)) }

  text + match findings.ending {
    :complete => "  Complete: found {sets_found(findings)}. No other set this small works.\n"
    :impossible(checks) => {
      names = checks.map(check => form.checks[check].name).join(", ")
      "  Complete: there is no diagnosis.\n"
        + "  Whatever the unverified boxes hold, one of these checks fails: {names}.\n"
    }
    :unfinished(limit) => stop_notice(findings, limit, :full)
  }
}

fn stop_notice(findings: Findings, limit: Limit, layout: Layout) -> Text {
  claim result.contains("UNFINISHED")

  found = sets_found(findings)
  known = match limit {
    :boxes => "No set of up to {boxes(findings.size)} works."
    :sets => "Found {found}. No smaller set works, but others of this size do."
    :steps if not findings.examples.is_empty() =>
      "Found {found}. No smaller set works, but others of this size may."
    :steps => "Nothing was found yet. A diagnosis needs at least {boxes(findings.size)}."
  }

  "{layout.indent}UNFINISHED: the search stopped at {option(limit)}.\n{layout.indent}{known}\n"
}

fn sets_found(findings: Findings) -> Text {
  "{findings.examples.size.with_noun("set")} of {boxes(findings.size)}"
}

table option(limit: Limit) -> Str {
  :boxes => "--max-boxes"
  :sets  => "--max-sets"
  :steps => "--max-steps"
}

fn describe_example(form: Form, example: Example, layout: Layout) -> Text {
  blamed = box_names(form, example.changes.keys())
  warning = if example.is_nearest { "" } else { ", though nearer values may work" }
  var text = "{layout.indent}Blame {blamed}. For example{warning}:\n"
  for box, amount in example.changes {
    entry = form.entries[box]
    note = if amount.to_int() == entry.amount { "as entered" } else { "was {entry.amount}" }
    mark = if layout.marks_slips and slips.is_slip(entry.amount, amount) { ", a slip" } else { "" }
    text.add("{layout.indent}  {entry.name} = {amount}  # {note}{mark}\n")
  }

  text
}

fn box_names(form: Form, ids: [BoxId]) -> Text { ids.map(box => form.entries[box].name).join(", ") }

fn boxes(count: Int) -> Text { count.with_noun("box", "boxes") }
