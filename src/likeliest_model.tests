// A slow model of --likeliest.

// Makes every slip that can be made in a printed number.
pub fn slips_of(number: Str) -> Set<Text> {
  digits = number.trim_prefix("-")
  sign = number[..number.size - digits.size]
  var slips = Set<Text>()
  slips.add(if sign.is_empty() { "-{digits}" } else { "{digits}" })
  for at in 0..=digits.size {
    (start, rest) = ("{sign}{digits[..at]}", digits[at..])
    for digit in 0..=9 { slips.add("{start}{digit}{rest}") }
    if rest.size >= 1 {
      for digit in 0..=9 { slips.add("{start}{digit}{rest[1..]}") }
      slips.add("{start}{rest[1..]}")
    }

    if rest.size >= 2 { slips.add("{start}{rest[1..2]}{rest[..1]}{rest[2..]}") }
  }

  _ = slips.swap_remove(number)
  slips
}

data ShownSet { text: Text, slips: Int = 0 }

// Works out what --likeliest should print, from just the text of the full report.
pub fn likeliest_report(full: Str) -> Text {
  (above, some(section)) = full.cut_text("Search, for the smallest sets:\n") else return full
  var sets = List<ShownSet>(), ending = List<Text>()
  for line in section.lines().map(line => line[2..]) {
    if line.starts_with("Blame ") {
      sets.push(ShownSet { text: "{line}\n" })
    } else if line.cut_text("  # was ") is (setting, some(entry)) {
      is_slip = slips_of(entry).has(setting.words().list()[2])
      edit set = sets[sets.size - 1]
      set.text.add(if is_slip { "{line}, a slip\n" } else { "{line}\n" })
      if is_slip { set.slips += 1 }
    } else {
      ending.push("{line}\n")
    }
  }

  var best = sets.first() else return full
  for set in sets {
    if set.slips > best.slips { best = set }
  }

  count = "The likeliest of {sets.size} {if sets.size == 1 { "set" } else { "sets" }}.\n"
  var report = best.text
  if ending[0].starts_with("Complete") {
    report.add(if sets.size == 1 { "The only set this small.\n" } else { count })
  } else {
    report.add(count + ending.join(""))
  }

  if above.contains("UNFINISHED") {
    report.add("UNFINISHED: the search for the old checker's values stopped at --max-steps.\n")
  }

  report
}
