// Lemmas about the sums.
part of loads

// To check every open offer, it's enough to check each stretch in the hours when some of its load
// is in offers.
proof fn no_offer_is_missed(requests: Requests, line: Line) {
  require every id in line.in_order() {
    every hour in 0..24 {
      offered(requests, line, id, hour) <= 0 or promised(requests, line, id, hour) <= line.limit(id)
    }
  }

  claim offers_fit(requests, line)

  prove every key: Text {
    if requests.row(key) is some(saved) and saved.status is :offered(offer) {
      every id in line.route(saved.pole) {
        every hour in offer.hours {
          line.in_order().has(id)
            and (watts_added(saved, line, id, hour) == 0 or offered(requests, line, id, hour) > 0)
        }
      }
    }
  }
}

// And a stretch only fails that check if some offer doesn't fit.
proof fn an_offer_is_there(requests: Requests, line: Line, id: Int, hour: Int) {
  require offered(requests, line, id, hour) > 0
  claim if offers_fit(requests, line) { promised(requests, line, id, hour) <= line.limit(id) }

  prove any entry in requests.entries() {
    entry.1.status is :offered(_) and watts_added(entry.1, line, id, hour) > 0
  }
}

// An edit to the line moves no load if it leaves the way alone for every request that isn't closed.
// A change's load also depends on the way to its old pole.
pub proof fn same_ways_have_same_loads(requests: Requests, a: Line, b: Line) {
  require every key: Text {
    if requests.row(key) is some(saved) and not saved.is_closed() {
      a.route(saved.pole) == b.route(saved.pole)
    }
  }

  require every key: Text {
    if requests.row(key)?.would_replace() is some(replaces) {
      a.route(replaces.pole) == b.route(replaces.pole)
    }
  }

  claim every id: Int {
    every hour: Int {
      promised(requests, a, id, hour) == promised(requests, b, id, hour)
    }
  }

  prove every id: Int {
    every hour: Int {
      promised(requests, a, id, hour) == promised(requests, b, id, hour)
    }
  }
}

// A new load overloads no hour in which its way had its watts to spare.
pub proof fn adding_a_load(
  before: Requests,
  after: Requests,
  line: Line,
  key: Text,
  added: Request,
  agreed: [Int],
) {
  require after.differs_only_at(before, key) and identical(after.row(key), some(added))
  require every hour in added.status.held_hours() {
    agreed.has(hour) or not is_short(before, line, added.pole, added.watts, hour)
  }

  claim only_overloads(after, line, added, agreed)

  prove every id: Int {
    every hour: Int {
      promised(after, line, id, hour)
        <= promised(before, line, id, hour) + watts_added(added, line, id, hour)
    }
  }
}
