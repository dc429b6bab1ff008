import ./forms { Changes }
import ./likeliest_model { slips_of }
import ./reading { read_form }

fn is_slip_for(entry: Int, example: Str) -> Bool {
  is_slip(entry, Integer.parse_decimal(example) else panic("{example} isn't a whole number"))
}

test "each kind of slip is one, either way round" {
  (a, b) = each(
    (42425, 42125),
    (0, 7),
    (-31, -81),
    (4150, 41250),
    (8113, 813),
    (1000, 10000),
    (-250, -1250),
    (14250, 41250),
    (-1234, -1243),
    (1875, -1875),
  )

  expect is_slip_for(a, "{b}") and is_slip_for(b, "{a}")
}

test "no change isn't a slip, and nor are two" {
  (a, b) = each(
    (1122, 1122),
    (123, 321),
    (1234, 2143),
    (1234, 2135),
    (199, 200),
    (987, 20787),
    (300, -3000),
    (12, -21),
  )

  expect not is_slip_for(a, "{b}") and not is_slip_for(b, "{a}")
}

test "a minus sign isn't a digit, and no number has a leading zero" {
  (a, b) = each((-5, 15), (-5, 0), (105, 5), (100, 0), (102, 21))
  expect not is_slip_for(a, "{b}") and not is_slip_for(b, "{a}")
}

test "an example beyond 64 bits can be a slip" {
  expect is_slip_for(Int.min_value(), "9223372036854775808")
  expect is_slip_for(Int.max_value(), "92233720368547758070")
  expect not is_slip_for(Int.max_value(), "922337203685477580700")
}

test "is_slip agrees with making every slip, on every pair of small numbers" {
  for entry in -120..=1200 {
    slips = slips_of("{entry}")
    for example in -120..=1200 {
      expect is_slip(entry, Integer.from_int(example)) == slips.has("{example}")
    }
  }
}

test "is_slip agrees with making every slip on any entry, for one slip and for two" (
  entry: Int,
  pick: Size,
) {
  slips = slips_of("{entry}")
  first = slips.keys()[pick % slips.size]
  for typed in slips.union(slips_of(first)) {
    example = Integer.parse_decimal(typed) else continue
    expect is_slip(entry, example) == slips.has("{example}")
  }
}

// Each box was entered as 100.
fn likeliest_of(sets: [List<Int>]) -> Int? {
  form = read_form("c: a = b + c", "a = 100\nb = 100\nc = 100")
  examples = sets.map(amounts => {
    var changes = Changes()
    for box, amount in amounts { changes[box] = Integer.from_int(amount) }
    Example { changes, is_nearest: true }
  })

  likeliest(form, examples)
}

test "the set with the most slips wins, and the first of several" {
  expect likeliest_of([[777, 777], [101, 777], [10, -100], [777, 900]]) == 2
  expect likeliest_of([[777, 777], [101, 777], [777, 900]]) == 1
  expect likeliest_of([[777], [888]]) == 0
  expect likeliest_of([]) is none
}
