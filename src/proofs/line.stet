// Lemmas about the ways back to the turbine.
part of line

// A way passes each pole at most once, so `route` never mistakes it for a loop.
proof fn way_is_short(line: Line, way: [Int]) {
  require line.is_way(way)
  claim way.size <= line.poles.size + 1

  // If it came back to a pole, it would go on as it did the first time, and never reach the
  // turbine.
  prove every j in 0..way.size {
    every i in 0..j { way[i] != way[j] }
  }

  pigeonhole(way[..way.size - 1], id => id, line.poles.keys())
}

// Whether two lines have the same poles, apart from one.
pub spec fn Line.differs_only_at(self, other: Line, id: Int) -> Bool {
  every pole: Int { pole == id or @poles.get(pole) == other.poles.get(pole) }
}

// A pole may be fed from anywhere that has a way back, unless that way passes through the pole.
pub proof fn stays_joined_up(before: Line, after: Line, id: Int, fed_from: Int) {
  require after.differs_only_at(before, id) and after.poles.get(id)?.fed_from == fed_from
  require not before.route(fed_from).is_empty() and not before.route(fed_from).has(id)
  claim if before.is_joined_up() { after.is_joined_up() }

  extends_route(after, id, fed_from)
  prove every pole, _ in after.poles {
    if pole != id and before.is_joined_up() { not after.route(pole).is_empty() }
  } by {
    finds_a_way(before, after, id, before.route(pole), 0)
  }
}

proof fn extends_route(line: Line, id: Int, fed_from: Int) {
  require line.poles.get(id)?.fed_from == fed_from and not line.route(fed_from).is_empty()
  claim not line.route(id).is_empty()

  if id == turbine {
    prove line.is_way([turbine])
  } else {
    way = [id] + line.route(fed_from)

    // The pole's way is its own wire, and then its feed's way.
    prove line.is_way(way)
    prove way.size <= line.poles.size + 1 by { way_is_short(line, way) }
  }
}

// An old way is followed until it reaches the turbine, or the pole that has moved.
proof fn finds_a_way(before: Line, after: Line, id: Int, way: [Int], at: Int) {
  require after.differs_only_at(before, id) and not after.route(id).is_empty()
  require before.is_way(way) and 0 <= at < way.size
  claim not after.route(way[at]).is_empty()
  decreases way.size - at

  if at + 1 == way.size {
    prove after.is_way([turbine])
  } else if way[at] != id {
    finds_a_way(before, after, id, way, at + 1)
    extends_route(after, way[at], way[at + 1])
  }
}

// A pole that feeds no other is on nobody else's way.
pub proof fn removing_an_end_keeps_routes(before: Line, after: Line, id: Int) {
  require after.differs_only_at(before, id) and not after.poles.has(id)
  require every _, pole in before.poles { pole.fed_from != id }
  claim every pole: Int {
    if pole != id and not before.route(pole).is_empty() { after.route(pole) == before.route(pole) }
  }

  claim if before.is_joined_up() { after.is_joined_up() }
}

// The order in which the poles were read makes no difference.
pub proof fn same_poles_have_same_routes(a: Line, b: Line) {
  require every id: Int { a.poles.get(id) == b.poles.get(id) }
  claim every id: Int { a.route(id) == b.route(id) }

  // A way on either line is a way on the other.
  prove every id: Int { a.route(id) == b.route(id) } by {
    prove a.route(id).is_empty() or b.is_way(a.route(id))
    prove b.route(id).is_empty() or a.is_way(b.route(id))
  }
}
