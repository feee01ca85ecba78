// Finds the hours that recording a connection would overload, which the operator has to agree to.
import ../share/watts { Watts }
import ./line { Line }
import ./loads { measure, promised, watts_added }
import ./request { Request }
import ./state { Requests }

// Whether every stretch on the way to a saved request is within its limit, in each of its hours
// apart from these.
pub spec fn only_overloads(requests: Requests, line: Line, saved: Request, hours: [Int]) -> Bool {
  opaque

  every id in line.route(saved.pole) {
    every hour in saved.status.held_hours() {
      hours.has(hour) or promised(requests, line, id, hour) <= line.limit(id)
    }
  }
}

// Whether some stretch on the way to a pole has less than `watts` to spare in this hour.
pub spec fn is_short(requests: Requests, line: Line, pole: Int, watts: Int, hour: Int) -> Bool {
  opaque

  any id in line.route(pole) { promised(requests, line, id, hour) + watts > line.limit(id) }
}

// Those of `hours` in which a new load would leave a stretch on its way over its limit.
pub fn overloaded_by(
  requests: Requests,
  line: Line,
  pole: Int,
  watts: Watts,
  hours: [Int],
) -> List<Int> {
  claim every hour: Int {
    result.has(hour)
      == (0 <= hour < 24 and hours.has(hour) and is_short(requests, line, pole, watts, hour))
  }

  path = measure(requests, line, line.route(pole))
  var found = List<Int>()
  for hour in 0..24 {
    invariant every it: Int {
      found.has(it)
        == (0 <= it < hour and hours.has(it) and is_short(requests, line, pole, watts, it))
    }

    if hours.has(hour) and path.any(stretch => stretch.spare(hour) < watts) { found.push(hour) }
  }

  found
}

// A new load overloads no hour in which its way had its watts to spare.
pub proof fn adding_a_load(
  before: Requests,
  after: Requests,
  line: Line,
  key: Text,
  added: Request,
  agreed: [Int],
) {
  require after.differs_only_at(before, key) and identical(after.row(key), some(added))
  require every hour in added.status.held_hours() {
    agreed.has(hour) or not is_short(before, line, added.pole, added.watts, hour)
  }

  claim only_overloads(after, line, added, agreed)

  prove every id: Int {
    every hour: Int {
      promised(after, line, id, hour)
        <= promised(before, line, id, hour) + watts_added(added, line, id, hour)
    }
  }
}
