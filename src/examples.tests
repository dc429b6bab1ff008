import big { Integer }
import ./reading { read_form }

fn changes_of(pairs: [(BoxId, Int)]) -> Changes {
  Map.of(pairs, ((box, amount)) => (box, Integer.from_int(amount)))
}

test "a large change elsewhere doesn't excuse a group's, and the boxes keep their order" {
  form = read_form("p: a + c = 10\nq: b = 9000", "a = 0\nb = 0\nc = 0")
  repairer = Repairer(form)
  var examples = Examples(repairer, 10_000, 1)
  example = examples.nearest(changes_of([(2, 10), (1, 9000), (0, 0)]))
  expect example == Example { changes: changes_of([(2, 5), (1, 9000), (0, 5)]), is_nearest: true }
  expect example.changes.keys() == [2, 1, 0]
}

test "an example that uses up the steps leaves the next one its share" {
  form = read_form("p: 545 * a + 181 * b + c + d = 5", "a = 0\nb = 0\nc = 0\nd = 0")
  repairer = Repairer(form)
  var examples = Examples(repairer, 600, 2)
  expect not examples.nearest(changes_of([(0, 181_093), (1, -545_280)])).is_nearest
  expect examples.nearest(changes_of([(2, 2), (3, 3)])).is_nearest
}
