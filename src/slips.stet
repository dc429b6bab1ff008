// A mistyped figure is usually one slip of the keys, so the likeliest set has the most slips.
import big { Integer }
import ./examples { Example }
import ./forms { Form }

// Returns the position of the first example that has the most slips.
pub fn likeliest(form: Form, examples: [Example]) -> Int? {
  claim (result is none) == examples.is_empty()
  claim if result is some(best) {
    0 <= best < examples.size
      and every other in examples { slip_count(form, other) <= slip_count(form, examples[best]) }
      and every earlier in examples[..best] {
        slip_count(form, earlier) < slip_count(form, examples[best])
      }
  }

  examples.find_max_by(example => slip_count(form, example))
}

fn slip_count(form: Form, example: Example) -> Int {
  example.changes.count((box, amount) => is_slip(form.entries[box].amount, amount))
}

pub fn is_slip(entry: Int, example: Integer) -> Bool {
  entered = Integer.from_int(entry)
  (typed, meant) = (entered.abs().decimal(), example.abs().decimal())
  if entered.negative != example.negative { return typed == meant }
  is_digit_slip(typed.bytes, meant.bytes)
}

// The digits are the same, but for one that's changed, dropped or added here, or a swapped pair.
spec fn slips_at(a: [u8], b: [u8], at: Int) -> Bool {
  if not (0 <= at <= min(a.size, b.size) and a[..at] == b[..at]) { return false }

  is_changed = at < a.size == b.size and a[at + 1..] == b[at + 1..]
  is_dropped = at < a.size and a[at + 1..] == b[at..]
  is_added = at < b.size and a[at..] == b[at + 1..]
  is_swapped = at + 1 < a.size == b.size
    and a[at] == b[at + 1]
    and a[at + 1] == b[at]
    and a[at + 2..] == b[at + 2..]
  is_changed or is_dropped or is_added or is_swapped
}

fn is_digit_slip(typed: [u8], meant: [u8]) -> Bool {
  claim result == (typed != meant and any at: Int { slips_at(typed, meant, at) })

  same = typed.common_prefix(meant).size
  (a, b) = (typed[same..], meant[same..])
  if a.size == b.size + 1 { return a[1..] == b }
  if b.size == a.size + 1 { return b[1..] == a }
  if a.size != b.size or a.is_empty() { return false }
  a[1..] == b[1..] or (a[0] == b[1] and a[1] == b[0] and a[2..] == b[2..])
}
