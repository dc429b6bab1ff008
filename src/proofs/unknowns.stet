// The terms and lemmas that say what a derived unknown depends on.
part of unknowns

// The unknown has this number, and is 0 while the others are.
spec fn is_placed(derived: Derived, unknown: Int) -> Bool {
  derived.unknown == unknown
    and derived.start.value()
      == derived.formula.operation.exact(derived.formula.argument.constant.value())
}

// Each of the sum's unknowns is one of these boxes, or is derived from some of them.
spec fn are_sources(boxes: [BoxId], sum: Linear, box_count: Size, sources: [List<BoxId>]) -> Bool {
  every multiple in sum.multiples {
    if multiple.unknown < box_count {
      boxes.has(multiple.unknown)
    } else {
      sources.get(multiple.unknown - box_count) is some(more)
        and every box in more { boxes.has(box) }
    }
  }
}

spec fn is_user(users: Map<BoxId, List<Size>>, box: BoxId, position: Size) -> Bool {
  users.get(box) is some(positions) and positions.has(position)
}

spec fn Unknowns.agree_on(self, boxes: [BoxId], a: Point, b: Point) -> Bool {
  @fit(a) and @fit(b) and every box in boxes { box >= @box_count or a.at(box) == b.at(box) }
}

proof fn Unknowns.derived_agrees(self, position: Int, a: Point, b: Point) {
  require 0 <= position < @derived.size and @agree_on(@sources[position], a, b)
  claim a.at(@box_count + position) == b.at(@box_count + position)
  decreases position

  argument = @derived[position].formula.argument
  prove every each in argument.multiples { a.at(each.unknown) == b.at(each.unknown) } by {
    if each.unknown >= @box_count { @derived_agrees(each.unknown - @box_count, a, b) }
  }

  sum_same(argument.multiples, each => each.at(a), each => each.at(b))
}

// A sum has the same value wherever the boxes that decide it do.
pub proof fn Unknowns.sum_agrees(self, sum: Linear, boxes: [BoxId], a: Point, b: Point) {
  require @decide(sum, boxes) and @fit(a) and @fit(b)
  require every box in boxes { box >= @box_count or a.at(box) == b.at(box) }
  claim sum.at(a) == sum.at(b)

  prove every each in sum.multiples { a.at(each.unknown) == b.at(each.unknown) } by {
    if each.unknown >= @box_count { @derived_agrees(each.unknown - @box_count, a, b) }
  }
}

proof fn Unknowns.stays_still(self, point: Point, boxes: [BoxId], position: Int) {
  require @move_only(point, boxes)
  require 0 <= position < @derived.size and every box in @sources[position] { not boxes.has(box) }
  claim point.at(@box_count + position) == 0

  // It has the value that it has when nothing moves.
  @derived_agrees(position, point, Point { values: [] })
}

// Keeps a point's boxes, and works out its first `count` derived unknowns from them.
pub spec fn Unknowns.completed(self, point: Point, count: Int) -> Point {
  opaque

  if count <= 0 or count > @derived.size { return point }
  (earlier, last) = (@completed(point, count - 1), @derived[count - 1])
  earlier.moved(
    last.unknown,
    last.formula.at(earlier) - last.start.value() - earlier.at(last.unknown),
  )
}

pub proof fn Unknowns.completes(self, point: Point, count: Int) {
  require 0 <= count <= @derived.size

  spec after = @completed(point, count)
  claim every box: BoxId { box >= @box_count or after.at(box) == point.at(box) }
  claim every position in 0..count { @derived[position].holds_at(after) }

  decreases count

  if count > 0 {
    @completes(point, count - 1)
    earlier = @completed(point, count - 1)
    prove every position in 0..count { @derived[position].holds_at(after) } by {
      multiples = @derived[position].formula.argument.multiples
      sum_same(multiples, each => each.at(after), each => each.at(earlier))
    }
  }
}
