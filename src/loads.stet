// Adds up the power that's promised on each stretch, in each hour.
part proofs/loads

import ../share/connection { Connection }
import ../share/stretches { Footprint, Hourly, Stretch }
import ../share/watts { Watts }
import ./line { Line }
import ./request { Request }
import ./state { Requests }

// What "load" means: the watts of every open offer and every connection whose way to the turbine
// passes through this stretch, and whose hours include this one.
pub spec fn promised(requests: Requests, line: Line, id: Int, hour: Int) -> Int {
  requests.entries().sum(entry => watts_added(entry.1, line, id, hour))
}

// One request's part of that. The offer of a change adds only what's above its connection's watts,
// so that the two together count as the larger.
pub spec fn watts_added(request: Request, line: Line, id: Int, hour: Int) -> Int {
  is_drawing = line.route(request.pole).has(id) and request.status.held_hours().has(hour)
  if is_drawing {
    max(0, request.watts - watts_replaced(request.would_replace(), line, id, hour))
  } else {
    0
  }
}

// What the connection that a change would replace draws through a stretch in this hour.
pub spec fn watts_replaced(replaces: Connection?, line: Line, id: Int, hour: Int) -> Int {
  terms = replaces else return 0
  if line.route(terms.pole).has(id) and terms.hours.has(hour) { terms.watts } else { 0 }
}

// Those two say what's wanted: a connection and its offered change count as whichever draws more.
pub proof fn a_change_counts_as_the_larger(
  held: Request,
  change: Request,
  key: Text,
  line: Line,
  id: Int,
  hour: Int,
) {
  require held.status is :connected(_) and change.replaces == held.connection(key)

  spec as_accepted = if change.status is :offered(offer) {
    Request { ..change, status: :connected(offer.hours) }
  } else {
    change
  }

  claim if change.status is :offered(_) {
    watts_added(held, line, id, hour) + watts_added(change, line, id, hour)
      == max(watts_added(held, line, id, hour), watts_added(as_accepted, line, id, hour))
  }
}

// The part of the load that is in open offers.
pub spec fn offered(requests: Requests, line: Line, id: Int, hour: Int) -> Int {
  requests.entries().sum(entry => {
    if entry.1.status is :offered(_) { watts_added(entry.1, line, id, hour) } else { 0 }
  })
}

// A request with its route worked out, since that's needed for every stretch.
data Load { route: List<Int>, watts: Watts, hours: List<Int>, replaces: Footprint, is_offer: Bool }

spec fn Load.on(self, id: Int, hour: Int) -> Int {
  if @route.has(id) and @hours.has(hour) { max(0, @watts - @replaces.on(id, hour)) } else { 0 }
}

fn Load.add_to(self, edit totals: List<Int>, id: Int) {
  claim totals.size == old totals.size
  claim every hour in 0..totals.size {
    totals[hour]
      == (old totals)[hour]
        + if @hours.has(hour) { max(0, @watts - @replaces.on(id, hour)) } else { 0 }
  }

  for hour in 0..totals.size {
    if @hours.has(hour) { totals[hour] += max(0, @watts - @replaces.on(id, hour)) }
  }
}

// The page has no Line, so it gets the same from `stretches.shown_footprint`.
pub fn saved_footprint(replaces: Connection?, line: Line) -> Footprint {
  claim every id: Int {
    every hour: Int {
      result.on(id, hour) == watts_replaced(replaces, line, id, hour)
    }
  }

  terms = replaces else return Footprint {}
  Footprint { route: line.route(terms.pole), watts: terms.watts, hours: terms.hours }
}

fn loads_of(requests: Requests, line: Line) -> List<Load> {
  claim every id: Int {
    every hour: Int {
      result.sum(load => load.on(id, hour)) == promised(requests, line, id, hour)
    }
  }

  claim every id: Int {
    every hour: Int {
      result.filter(load => load.is_offer).sum(load => load.on(id, hour))
        == offered(requests, line, id, hour)
    }
  }

  requests.all().to_list().map(entry => Load {
    route: line.route(entry.1.pole),
    watts: entry.1.watts,
    hours: entry.1.status.held_hours(),
    replaces: saved_footprint(entry.1.would_replace(), line),
    is_offer: entry.1.status is :offered(_),
  })
}

fn hourly(loads: [Load], id: Int) -> Hourly {
  claim every hour in 0..24 { result[hour] == loads.sum(load => load.on(id, hour)) }

  var totals = List.filled(24, 0)
  for load in loads {
    if load.route.has(id) { load.add_to(edit totals, id) }
  }

  totals
}

// These stretches, with their limits and their loads.
pub fn measure(requests: Requests, line: Line, ids: [Int]) -> List<Stretch> {
  claim result.size == ids.size
  claim every i, id in ids { result[i].id == id and result[i].limit == line.limit(id) }
  claim every i, id in ids { result[i].route == line.route(id) }
  claim every i, id in ids {
    every hour in 0..24 { result[i].load[hour] == promised(requests, line, id, hour) }
  }

  claim every i, id in ids {
    every hour in 0..24 { result[i].offered[hour] == offered(requests, line, id, hour) }
  }

  loads = loads_of(requests, line)
  offers = loads.filter(load => load.is_offer)
  ids.map(id => Stretch {
    id,
    name: line.name(id),
    route: line.route(id),
    limit: line.limit(id),
    load: hourly(loads, id),
    offered: hourly(offers, id),
  })
}
