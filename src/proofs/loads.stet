// Lemmas about the sums.
part of loads

// An edit to the line moves no load if it leaves the way alone for every request that isn't closed.
// A change's load also depends on the way to its old pole.
pub proof fn same_ways_have_same_loads(requests: Requests, a: Line, b: Line) {
  require every key: Text {
    if requests.row(key) is some(saved) and not saved.is_closed() {
      a.route(saved.pole) == b.route(saved.pole)
    }
  }

  require every key: Text {
    if requests.row(key)?.would_replace() is some(replaces) {
      a.route(replaces.pole) == b.route(replaces.pole)
    }
  }

  claim every id: Int {
    every hour: Int {
      promised(requests, a, id, hour) == promised(requests, b, id, hour)
    }
  }

  prove every id: Int {
    every hour: Int {
      promised(requests, a, id, hour) == promised(requests, b, id, hour)
    }
  }
}
