// Reads a printed report as its user would, and checks each thing that it says. It never sees the
// findings that the report was made from.
import big { Integer }
import ./every_move { expect_nothing_nearer }
import ./every_subset { smallest_sets, solver_can_repair }
import ./forms { BoxId, Form }
import ./old_checker { BoxValue, OldChecker }
import ./reading { read_form }
import ./samples { Files }
import ./search { Limits }

// The kinds of thing that a report can say, so that a test can tell that it has tried them all.
pub type Statement =
  | passes
  | value_beyond_64_bits
  | value_as_entered
  | nearest_of_several
  | nearer_may_work
  | old_blames_nothing
  | old_works
  | old_cannot_work
  | old_unfinished
  | old_not_in_form_order
  | complete
  | one_impossible_check
  | several_impossible_checks
  | no_set_of_one
  | no_set_of_several
  | others_do
  | others_may
  | nothing_yet

type Reader { form: Form, limits: Limits, said: Set<Statement> = Set() }

pub fn check_report(files: Files, limits: Limits, report: Str) -> Set<Statement> {
  var reader = Reader { form: read_form(files.rules, files.entries), limits }
  if report == "The form passes every check. There is nothing to diagnose.\n" {
    expect old_checker.failed_checks(reader.form) == []
    return Set.of([Statement.passes])
  }

  [failures, old_section, search_section] = report.split_text("\n\n") else panic("{report}")
  reader.check_failures(failures.lines())
  reader.check_old_section(old_section.lines())
  reader.check_search_section(search_section.lines())
  reader.said
}

fn between(line: Str, start: Str, end: Str) -> Str? {
  (try line.strip_prefix(start)).strip_suffix(end)
}

fn counted(count: Int, one: Str, several: Str) -> Text {
  "{count} {if count == 1 { one } else { several }}"
}

fn Reader.box_named(self, name: Str) -> BoxId {
  BoxId(@form.entries.find_where(entry => entry.name == name) else panic("no box is {name}"))
}

fn Reader.boxes_named(self, names: Str) -> List<BoxId> {
  names.split_text(", ").map(name => @box_named(name))
}

// Asks the Python itself, since a slip in `old_checker.blame` would be in the report too.
fn Reader.old_blame(self) -> List<BoxId> {
  values = old_checker.entered_values(@form)
  verified = @form.entries.filter(entry => entry.is_verified).map(entry => entry.name)
  :ok([names]) =
    OldChecker.answer(@form.rules_text, values, :blame(verified)) else panic("the Python failed")
  names.map(name => @box_named(name))
}

fn Reader.check_failures(self, lines: [Str]) {
  failed = old_checker.failed_checks(@form)
  checks = counted(@form.checks.size, "check", "checks")
  var expected: List<Text> = ["The form fails {failed.size} of {checks}:"]
  for index, rule in @form.rules_text.lines() {
    check = @form.checks[index]
    if not failed.has(check.name) { continue }
    symbol = rule.words().first_where(word => word.has('=')) else panic("a rule compares")
    (left, right) = (@form.total(Map(), check.left), @form.total(Map(), check.right))
    expected.push("  {check.name}: needs {left} {symbol} {right}")
  }

  expect lines.join("\n") == expected.join("\n")
}

// If the lines begin with a diagnosis, this copies its values into the form, has the old checker
// try that, and returns its boxes.
fn Reader.check_example(edit self, lines: [Str]) -> List<BoxId>? {
  (names, heading) = (try lines[0].strip_prefix("  Blame ")).cut_text(". ")
  boxes = @boxes_named(names)
  expect Set.of(boxes).size == boxes.size

  var values = @form.entries.map(entry => {
    BoxValue { name: entry.name, amount: Integer.from_int(entry.amount) }
  })

  for index, box in boxes {
    entry = @form.entries[box]
    expect not entry.is_verified

    (setting, note) = lines[index + 1].cut_text("  # ")
    digits = setting.strip_prefix("    {entry.name} = ") else panic("{setting} is the wrong box")
    amount = Integer.parse_decimal(digits) else panic("{digits} isn't a whole number")
    is_as_entered = amount == values[box].amount
    expect note == if is_as_entered { "as entered" } else { "was {entry.amount}" }
    if is_as_entered { @said.add(:value_as_entered) }
    if amount.to_int() is none { @said.add(:value_beyond_64_bits) }
    values[box].amount = amount
  }

  expect OldChecker.answer(@form.rules_text, values, :failed_checks) is :ok([failed])
    and failed == []
  if heading == "For example:" {
    expect_nothing_nearer(@form, Map.of(boxes, box => (box, values[box].amount)))
    if boxes.size > 1 { @said.add(:nearest_of_several) }
  } else {
    expect heading == "For example, though nearer values may work:" and boxes.size > 1
    @said.add(:nearer_may_work)
  }

  boxes
}

fn Reader.check_old_section(edit self, section: [Str]) {
  expect section[0] == "Old checker, by the most-mentioned box:"
  lines = section[1..]
  blamed = @old_blame()
  if not blamed.is_sorted() { @said.add(:old_not_in_form_order) }
  if @check_example(lines) is some(boxes) {
    expect boxes == blamed and lines.size == 1 + boxes.size
    @said.add(:old_works)
  } else if between(lines[0], "  Not a diagnosis: it blames ", ",") is some(names) {
    expect @boxes_named(names) == blamed and not solver_can_repair(@form, blamed)
    @said.add(:old_cannot_work)
  } else if between(lines[0], "  UNFINISHED: it blames ", ",") is some(names) {
    expect @boxes_named(names) == blamed
    @said.add(:old_unfinished)
  } else {
    expect lines == ["  It finds no box to blame."] and blamed == []
    @said.add(:old_blames_nothing)
  }
}

fn Reader.check_search_section(edit self, section: [Str]) {
  expect section[0] == "Search, for the smallest sets:"
  var lines = section[1..], listed = List<List<BoxId>>()
  while @check_example(lines) is some(boxes) {
    lines = lines[1 + boxes.size..]
    listed.push(boxes)
  }

  // The listed sets are among the smallest, in the form's order, and none is there twice.
  smallest = smallest_sets(@form, boxes => solver_can_repair(@form, boxes))
  expect listed == smallest.filter(boxes => listed.has(boxes))
  expect listed.size <= @limits.max_sets and listed.all(boxes => boxes.size <= @limits.max_boxes)

  statement = if listed.is_empty() {
    @check_none_found(lines, smallest.first().map(boxes => boxes.size))
  } else {
    @check_some_found(lines, listed, smallest.size)
  }

  @said.add(statement)
}

fn Reader.check_some_found(self, lines: [Str], listed: [List<BoxId>], total: Int) -> Statement {
  found = "{counted(listed.size, "set", "sets")} of {counted(listed[0].size, "box", "boxes")}"
  if lines == ["  Complete: found {found}. No other set this small works."] {
    expect listed.size == total
    return :complete
  }

  known = "  Found {found}. No smaller set works, but others of this size"
  if lines == ["  UNFINISHED: the search stopped at --max-sets.", "{known} do."] {
    expect listed.size == @limits.max_sets and listed.size < total
    return :others_do
  }

  expect lines == ["  UNFINISHED: the search stopped at --max-steps.", "{known} may."]
  :others_may
}

// `least` is the size of the smallest sets, or none if no set works.
fn Reader.check_none_found(self, lines: [Str], least: Int?) -> Statement {
  [ending, known] = lines else panic("{lines}")
  if ending == "  Complete: there is no diagnosis." {
    start = "  Whatever the unverified boxes hold, one of these checks fails: "
    names = (between(known, start, ".") else panic("{known}")).split_text(", ")
    alone = Form { ..@form, checks: @form.checks.filter(check => names.has(check.name)) }
    expect alone.checks.size == names.size
    expect smallest_sets(alone, boxes => solver_can_repair(alone, boxes)) == []
    return if names.size == 1 { :one_impossible_check } else { :several_impossible_checks }
  }

  if ending == "  UNFINISHED: the search stopped at --max-boxes." {
    expect known == "  No set of up to {counted(@limits.max_boxes, "box", "boxes")} works."
    expect least is not some(size) or size > @limits.max_boxes
    return if @limits.max_boxes == 1 { :no_set_of_one } else { :no_set_of_several }
  }

  expect ending == "  UNFINISHED: the search stopped at --max-steps."
  expect any size in 1..=min(least else @limits.max_boxes, @limits.max_boxes) {
    known == "  Nothing was found yet. A diagnosis needs at least {counted(size, "box", "boxes")}."
  }

  :nothing_yet
}
