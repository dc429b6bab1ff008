// Gives each diagnosis the values that are nearest to its entries.
import ./budget { Budget }
import ./forms { BoxId, Changes, has_same_boxes }
import ./repair { Example, Repairer }

pub type Examples {
  repairer: read Repairer,
  budget: Budget,
  least_steps: Int,

  // Tied sets are mostly the same few groups of boxes, so each group is settled just once.
  settled: Map<List<BoxId>, Changes> = Map(),
}

// The examples take what they need of `steps`, in turn. So that a hard one can't starve the rest,
// each is sure of an equal share. That comes to at most twice `steps`, however many there are.
pub fn Examples.new(repairer: Repairer, steps: Int, count: Int) -> Examples {
  Examples { repairer, budget: Budget(steps), least_steps: steps / count }
}

pub fn Examples.nearest_each(edit self, repairs: [Changes]) -> List<Example> {
  claim result.size == repairs.size and every index, example in result {
    has_same_boxes(example.changes, repairs[index])
      and (example.changes.size != 1 or example.is_nearest)
  }

  var examples = List<Example>()
  for repair in repairs { examples.push(@nearest(repair)) }
  examples
}

// `repair` comes from an attempt, so a single box's value is already the nearest.
pub fn Examples.nearest(edit self, repair: Changes) -> Example {
  claim has_same_boxes(result.changes, repair)
  claim if result.is_nearest { Budget.spend never failed }
  claim if repair.size == 1 { result.is_nearest }

  if repair.size == 1 { return Example { changes: repair, is_nearest: true } }

  @budget.top_up(@least_steps)
  var nearer = Changes(), is_nearest = true
  for group in @repairer.groups(repair.keys()) {
    part = @settle(Map.of(group, box => (box, repair[box])))
    for box, amount in part.changes { nearer[box] = amount }
    if not part.is_nearest { is_nearest = false }
  }

  Example { changes: Map.of(repair.keys(), box => (box, nearer[box])), is_nearest }
}

fn Examples.settle(edit self, group: Changes) -> Example {
  claim if result.is_nearest { Budget.spend never failed }

  if @settled.get(group.keys()) is some(changes) { return Example { changes, is_nearest: true } }

  example = @repairer.nearest(group, edit @budget)
  if example.is_nearest { @settled[group.keys()] = example.changes }
  example
}
