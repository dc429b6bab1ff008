// A slow model of slips. It makes every slip that can be made in a printed number.
pub fn slips_of(number: Str) -> Set<Text> {
  digits = number.trim_prefix("-")
  sign = number[..number.size - digits.size]
  var slips = Set<Text>()
  slips.add(if sign.is_empty() { "-{digits}" } else { "{digits}" })
  for at in 0..=digits.size {
    (start, rest) = ("{sign}{digits[..at]}", digits[at..])
    for digit in 0..=9 { slips.add("{start}{digit}{rest}") }
    if rest.size >= 1 {
      for digit in 0..=9 { slips.add("{start}{digit}{rest[1..]}") }
      slips.add("{start}{rest[1..]}")
    }

    if rest.size >= 2 { slips.add("{start}{rest[1..2]}{rest[..1]}{rest[2..]}") }
  }

  _ = slips.swap_remove(number)
  slips
}
