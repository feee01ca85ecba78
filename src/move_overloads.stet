// Finds the overloads that moving a pole would start or worsen, which the operator has to agree to.
import ../share/stretches { Stretch, turbine }
import ./line { Line }
import ./loads { measure, promised }
import ./state { Requests }

// The watts by which a stretch is overloaded.
spec fn excess(requests: Requests, line: Line, id: Int, hour: Int) -> Int {
  max(0, promised(requests, line, id, hour) - line.limit(id))
}

spec fn suffers(requests: Requests, before: Line, after: Line, id: Int) -> Bool {
  opaque

  any hour in 0..24 {
    excess(requests, after, id, hour) > excess(requests, before, id, hour)
  }
}

// The stretches, as they'd be `after` an edit to the line, on which it would start or worsen an
// overload in some hour.
pub fn worsened(requests: Requests, before: Line, after: Line) -> List<Stretch> {
  claim every id: Int {
    result.any(stretch => stretch.id == id)
      == ((id == turbine or after.poles.has(id)) and suffers(requests, before, after, id))
  }

  claim every stretch in result {
    stretch.limit == after.limit(stretch.id) and every hour in 0..24 {
      stretch.load[hour] == promised(requests, after, stretch.id, hour)
    }
  }

  ids = after.in_order()
  (was, now) = (measure(requests, before, ids), measure(requests, after, ids))
  var found = List<Stretch>()
  for i, stretch in now {
    invariant every id: Int {
      found.any(it => it.id == id) == (ids[..i].has(id) and suffers(requests, before, after, id))
    }

    has_suffered = is_worse(was[i], stretch)
    prove has_suffered == suffers(requests, before, after, ids[i])
    if has_suffered { found.push(stretch) }
  }

  found
}

fn is_worse(was: Stretch, now: Stretch) -> Bool {
  claim result == any hour in 0..24 {
    max(0, now.load[hour] - now.limit) > max(0, was.load[hour] - was.limit)
  }

  now.overloaded_hours().any(hour => now.spare(hour) < was.spare(hour))
}
