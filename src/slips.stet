// A mistyped figure is usually one slip of the keys, so the likeliest set has the most slips.
import big { Integer }
import ./forms { Changes, Form }

// Returns the position of the first repair that has the most slips.
pub fn likeliest(form: Form, repairs: [Changes]) -> Int? {
  claim (result is none) == repairs.is_empty()
  claim if result is some(best) {
    0 <= best < repairs.size
      and every other in repairs { slip_count(form, other) <= slip_count(form, repairs[best]) }
      and every earlier in repairs[..best] {
        slip_count(form, earlier) < slip_count(form, repairs[best])
      }
  }

  repairs.find_max_by(changes => slip_count(form, changes))
}

fn slip_count(form: Form, changes: Changes) -> Int {
  changes.count((box, example) => is_slip(form.entries[box].amount, example))
}

pub fn is_slip(entry: Int, example: Integer) -> Bool {
  entered = Integer.from_int(entry)
  (typed, meant) = (entered.abs().decimal(), example.abs().decimal())
  if entered.negative != example.negative { return typed == meant }
  is_digit_slip(typed.bytes, meant.bytes)
}

// One digit is changed, added or dropped, or two neighbors are swapped.
fn is_digit_slip(typed: [u8], meant: [u8]) -> Bool {
  same = typed.common_prefix(meant).size
  (a, b) = (typed[same..], meant[same..])
  if a.size == b.size + 1 { return a[1..] == b }
  if b.size == a.size + 1 { return b[1..] == a }
  if a.size != b.size or a.is_empty() { return false }
  a[1..] == b[1..] or (a[0] == b[1] and a[1] == b[0] and a[2..] == b[2..])
}
