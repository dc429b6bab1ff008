// Slow models of what makes an example the nearest.
import big { Integer }
import ./forms { BoxId, Changes, Form, changes_of }

// Tries each value in turn, outward from the entry and the larger first, without the solver.
pub fn nearest_value(form: Form, box: BoxId, max_move: Int = Int.max_value()) -> Changes? {
  for size in 0..=max_move {
    for move in [size, -size] {
      changes = changes_of([(box, form.entries[box].amount + move)])
      if form.passes(changes) { return changes }
    }
  }

  none
}

// Tries every way of moving the same boxes by up to 4, without the solver.
pub fn expect_nothing_nearer(form: Form, example: Changes) {
  // Any move that's tried is nearer than 5, so a larger distance counts as 5.
  distances = example.map((box, amount) => {
    min(amount.sub_int(form.entries[box].amount).abs().to_int() else 5, 5)
  })

  for code in 0..9.pow(example.size) {
    moves = List.filled_by(example.size, place => code / 9.pow(place) % 9 - 4)
    var rival = Changes()
    for place, box in example.keys() {
      rival[box] = Integer.from_int(form.entries[box].amount + moves[place])
    }

    if not form.passes(rival) { continue }
    rival_distances = moves.map(move => move.abs())
    expect (rival_distances.max() else 0) >= (distances.max() else 0)
    expect rival_distances == distances
      or any place, distance in rival_distances { distance > distances[place] }
  }
}
