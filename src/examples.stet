// Turns repairs into the examples that a report shows. nearest.stet finds the nearest values, and
// this shares out the steps for that.
import graph
import ./budget { Budget }
import ./conditions { CheckId, Conditions }
import ./forms { BoxId, Changes, has_same_boxes }
import ./nearest

// Values that pass. `is_nearest` is false if the steps ran out before that was known.
pub data Example { changes: Changes, is_nearest: Bool }

pub type Examples {
  conditions: read Conditions,
  budget: Budget,
  least_steps: Int,

  // Tied sets are mostly the same few groups of boxes, so each group is settled just once.
  settled: Map<List<BoxId>, Changes> = Map(),
}

// The examples take what they need of `steps`, in turn. So that a hard one can't starve the rest,
// each is sure of an equal share. That comes to at most twice `steps`, however many there are.
pub fn Examples.new(conditions: Conditions, steps: Int, count: Int) -> Examples {
  Examples { conditions, budget: Budget(steps), least_steps: steps / count }
}

pub fn Examples.nearest_each(edit self, repairs: [Changes]) -> List<Example> {
  claim result.size == repairs.size and every index, example in result {
    has_same_boxes(example.changes, repairs[index])
      and (example.changes.size != 1 or example.is_nearest)
  }

  var examples = List<Example>()
  for repair in repairs { examples.push(@nearest(repair)) }
  examples
}

// `repair` comes from an attempt, so a single box's value is already the nearest.
pub fn Examples.nearest(edit self, repair: Changes) -> Example {
  claim has_same_boxes(result.changes, repair)
  claim if result.is_nearest { Budget.spend never failed }
  claim if repair.size == 1 { result.is_nearest }

  if repair.size == 1 { return Example { changes: repair, is_nearest: true } }

  @budget.raise_to_at_least(@least_steps)
  var nearer = Changes(), is_nearest = true
  for group in groups(@conditions, repair.keys()) {
    part = @settle(Map.of(group, box => (box, repair[box])))
    for box, amount in part.changes { nearer[box] = amount }
    if not part.is_nearest { is_nearest = false }
  }

  Example { changes: Map.of(repair.keys(), box => (box, nearer[box])), is_nearest }
}

// Splits boxes into groups that have no check in common, so that each group can move by itself.
fn groups(conditions: Conditions, boxes: [BoxId]) -> List<List<BoxId>> {
  var linked = graph.UnionFind(), first_places = Map<CheckId, Size>(), places = Map<BoxId, Size>()
  for place, box in boxes {
    places[box] = place
    for check in conditions.checks_by_box[box] {
      _ = linked.union(place, first_places.get_or_insert(check, place))
    }
  }

  boxes.group_by(box => linked.find(places[box])).values()
}

// Moves one group's boxes as near their entries as the steps that are left can find.
fn Examples.settle(edit self, group: Changes) -> Example {
  claim if result.is_nearest { Budget.spend never failed }

  boxes = group.keys()
  if @settled.get(boxes) is some(changes) { return Example { changes, is_nearest: true } }

  checks = Set.of(boxes.flat_map(box => @conditions.checks_by_box[box]))
  var distances = @conditions.distances_of(group), is_nearest = true
  {
    system = @conditions.system_for(boxes, checks, edit @budget)
    nearest.improve(system, boxes, edit distances, edit @budget)
  } catch budget.OutOfSteps(_) {
    is_nearest = false
  }

  changes = @conditions.moved_by(boxes, distances)
  if is_nearest { @settled[boxes] = changes }
  Example { changes, is_nearest }
}
