// A slip is a mistyped figure that one wrong move of the fingers explains.
import big { Integer }

pub fn is_slip(entry: Int, example: Integer) -> Bool {
  entered = Integer.from_int(entry)
  (typed, meant) = (entered.abs().decimal(), example.abs().decimal())
  if entered.negative != example.negative { return typed == meant }
  is_digit_slip(typed.bytes, meant.bytes)
}

// One digit is changed, added or dropped, or two neighbors are swapped.
fn is_digit_slip(typed: [u8], meant: [u8]) -> Bool {
  same = typed.common_prefix(meant).size
  (a, b) = (typed[same..], meant[same..])
  if a.size == b.size + 1 { return a[1..] == b }
  if b.size == a.size + 1 { return b[1..] == a }
  if a.size != b.size or a.is_empty() { return false }
  a[1..] == b[1..] or (a[0] == b[1] and a[1] == b[0] and a[2..] == b[2..])
}
