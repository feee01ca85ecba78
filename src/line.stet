// The turbine, and the branching line of poles that it feeds.
part proofs/line

import ../share/stretches { turbine }
import ../share/watts { Output, Watts }

pub type PoleName = Text
  where not it.is_blank() and it.char_count() <= 40, "Enter a name of up to 40 characters."

// `wire_watts` is what the wire from `fed_from` to this pole can carry.
pub data Pole { name: PoleName, fed_from: Int, wire_watts: Watts }

pub data Line { output: Output, poles: Map<Int, Pole> }

// The most that a stretch can carry. One that isn't there can carry nothing.
pub fn Line.limit(self, id: Int) -> Int {
  claim if id == turbine { result == @output }
  claim if id != turbine and @poles.get(id) is some(pole) { result == pole.wire_watts }

  if id == turbine { @output } else { @poles.get(id)?.wire_watts else 0 }
}

pub fn Line.name(self, id: Int) -> Text {
  if id == turbine { "Turbine" } else { @poles.get(id)?.name else "A pole that was removed" }
}

// What a "way back" means: it ends at the turbine, and each stretch before that is a pole that's
// fed by the next.
pub spec fn Line.is_way(self, way: [Int]) -> Bool {
  way.size > 0 and way[way.size - 1] == turbine and every i in 1..way.size {
    way[i - 1] != turbine and @poles.get(way[i - 1])?.fed_from == way[i]
  }
}

// The stretches that power passes through to reach a pole, from that pole back to the turbine. It's
// empty if there's no such pole, or no way back.
pub fn Line.route(self, id: Int) -> List<Int> {
  // No stretch is skipped: each one is fed by the next.
  claim result.is_empty() or (result[0] == id and result[result.size - 1] == turbine)
  claim every i in 1..result.size { @poles.get(result[i - 1])?.fed_from == result[i] }
  claim result.is_empty() or @is_way(result)

  // If there's a way back, this finds it. So no pole has two.
  claim every way: List<Int> {
    if @is_way(way) and way[0] == id { result == way }
  }

  claim never panics
  claim terminates

  prove every way: List<Int> {
    if @is_way(way) { way.size <= @poles.size + 1 }
  } by {
    way_is_short(self, way)
  }

  var route: List<Int> = [id], at = id
  while at != turbine {
    invariant route.size > 0 and route[0] == id and route[route.size - 1] == at
    invariant every way: List<Int> {
      if @is_way(way) and way[0] == id { route.size <= way.size and route == way[..route.size] }
    }

    pole = @poles.get(at) else return []
    if route.size > @poles.size { return [] }  // It's going round a loop.
    at = pole.fed_from
    route.push(at)
  }

  route
}

pub fn Line.is_joined_up(self) -> Bool {
  claim result == every id, _ in @poles { not @route(id).is_empty() }

  @poles.all((id, _) => not @route(id).is_empty())
}

// Every stretch, starting with the turbine. Each pole is followed by the branches that it feeds.
pub fn Line.in_order(self) -> List<Int> {
  claim every id: Int { result.has(id) == (id == turbine or @poles.has(id)) }

  var ids = @poles.keys()
  ids.push(turbine)
  ids.sorted_by(id => @route(id).reversed())
}
