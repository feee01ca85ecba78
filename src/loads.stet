// Adds up the power that's promised on each stretch, and decides whether there's room for more.
part proofs/loads

import calls
import ../share/connection { Connection }
import ../share/hours { hour_text, unbroken }
import ../share/stretches { Footprint, Hourly, Stretch, turbine }
import ../share/watts { Watts, watts_text }
import ./line { Line }
import ./request { Request }
import ./state { Requests }

// What "load" means: the watts of every open offer and every connection whose way to the turbine
// passes through this stretch, and whose hours include this one.
pub spec fn promised(requests: Requests, line: Line, id: Int, hour: Int) -> Int {
  requests.entries().sum(entry => watts_added(entry.1, line, id, hour))
}

// One request's part of that. The offer of a change adds only what's above its connection's watts,
// so that the two together count as the larger.
pub spec fn watts_added(request: Request, line: Line, id: Int, hour: Int) -> Int {
  is_drawing = line.route(request.pole).has(id) and request.status.held_hours().has(hour)
  if is_drawing {
    max(0, request.watts - watts_replaced(request.would_replace(), line, id, hour))
  } else {
    0
  }
}

// What the connection that a change would replace draws through a stretch in this hour.
pub spec fn watts_replaced(replaces: Connection?, line: Line, id: Int, hour: Int) -> Int {
  terms = replaces else return 0
  if line.route(terms.pole).has(id) and terms.hours.has(hour) { terms.watts } else { 0 }
}

// Those two say what's wanted: a connection and its offered change count as whichever draws more.
pub proof fn a_change_counts_as_the_larger(
  held: Request,
  change: Request,
  key: Text,
  line: Line,
  id: Int,
  hour: Int,
) {
  require held.status is :connected(_) and change.replaces == held.connection(key)

  spec as_accepted = if change.status is :offered(offer) {
    Request { ..change, status: :connected(offer.hours) }
  } else {
    change
  }

  claim if change.status is :offered(_) {
    watts_added(held, line, id, hour) + watts_added(change, line, id, hour)
      == max(watts_added(held, line, id, hour), watts_added(as_accepted, line, id, hour))
  }
}

// The part of the load that is in open offers.
pub spec fn offered(requests: Requests, line: Line, id: Int, hour: Int) -> Int {
  requests.entries().sum(entry => {
    if entry.1.status is :offered(_) { watts_added(entry.1, line, id, hour) } else { 0 }
  })
}

// A request with its route worked out, since that's needed for every stretch.
data Load { route: List<Int>, watts: Watts, hours: List<Int>, replaces: Footprint, is_offer: Bool }

spec fn Load.on(self, id: Int, hour: Int) -> Int {
  if @route.has(id) and @hours.has(hour) { max(0, @watts - @replaces.on(id, hour)) } else { 0 }
}

fn Load.add_to(self, edit totals: List<Int>, id: Int) {
  claim totals.size == old totals.size
  claim every hour in 0..totals.size {
    totals[hour]
      == (old totals)[hour]
        + if @hours.has(hour) { max(0, @watts - @replaces.on(id, hour)) } else { 0 }
  }

  for hour in 0..totals.size {
    if @hours.has(hour) { totals[hour] += max(0, @watts - @replaces.on(id, hour)) }
  }
}

// The page has no Line, so it gets the same from `stretches.shown_footprint`.
fn saved_footprint(replaces: Connection?, line: Line) -> Footprint {
  claim every id: Int {
    every hour: Int {
      result.on(id, hour) == watts_replaced(replaces, line, id, hour)
    }
  }

  terms = replaces else return Footprint {}
  Footprint { route: line.route(terms.pole), watts: terms.watts, hours: terms.hours }
}

fn loads_of(requests: Requests, line: Line) -> List<Load> {
  claim every id: Int {
    every hour: Int {
      result.sum(load => load.on(id, hour)) == promised(requests, line, id, hour)
    }
  }

  claim every id: Int {
    every hour: Int {
      result.filter(load => load.is_offer).sum(load => load.on(id, hour))
        == offered(requests, line, id, hour)
    }
  }

  requests.all().to_list().map(entry => Load {
    route: line.route(entry.1.pole),
    watts: entry.1.watts,
    hours: entry.1.status.held_hours(),
    replaces: saved_footprint(entry.1.would_replace(), line),
    is_offer: entry.1.status is :offered(_),
  })
}

fn hourly(loads: [Load], id: Int) -> Hourly {
  claim every hour in 0..24 { result[hour] == loads.sum(load => load.on(id, hour)) }

  var totals = List.filled(24, 0)
  for load in loads {
    if load.route.has(id) { load.add_to(edit totals, id) }
  }

  totals
}

// These stretches, with their limits and their loads.
pub fn measure(requests: Requests, line: Line, ids: [Int]) -> List<Stretch> {
  claim result.size == ids.size
  claim every i, id in ids { result[i].id == id and result[i].limit == line.limit(id) }
  claim every i, id in ids { result[i].route == line.route(id) }
  claim every i, id in ids {
    every hour in 0..24 { result[i].load[hour] == promised(requests, line, id, hour) }
  }

  claim every i, id in ids {
    every hour in 0..24 { result[i].offered[hour] == offered(requests, line, id, hour) }
  }

  loads = loads_of(requests, line)
  offers = loads.filter(load => load.is_offer)
  ids.map(id => Stretch {
    id,
    name: line.name(id),
    route: line.route(id),
    limit: line.limit(id),
    load: hourly(loads, id),
    offered: hourly(offers, id),
  })
}

// Whether there's a way to this pole on which every stretch has `watts` to spare in these hours,
// less whatever the connection that would be replaced draws there.
pub spec fn has_room(
  requests: Requests,
  line: Line,
  pole: Int,
  watts: Int,
  hours: [Int],
  replaces: Connection?,
) -> Bool {
  opaque

  not line.route(pole).is_empty() and every id in line.route(pole) {
    every hour in hours {
      more = watts - watts_replaced(replaces, line, id, hour)
      more <= 0 or promised(requests, line, id, hour) + more <= line.limit(id)
    }
  }
}

// Whether every stretch on the way to a saved request is within its limit, in each hour in which
// that request adds to its load.
pub spec fn carries(requests: Requests, line: Line, saved: Request) -> Bool {
  opaque

  not line.route(saved.pole).is_empty() and every id in line.route(saved.pole) {
    every hour in saved.status.held_hours() {
      watts_added(saved, line, id, hour) == 0
        or promised(requests, line, id, hour) <= line.limit(id)
    }
  }
}

pub fn is_carried(requests: Requests, line: Line, saved: Request) -> Bool {
  claim result == carries(requests, line, saved)

  (path, hours) = (measure(requests, line, line.route(saved.pole)), saved.status.held_hours())
  replaces = saved_footprint(saved.would_replace(), line)
  prove every stretch in path {
    every hour in hours {
      (saved.watts <= replaces.on(stretch.id, hour))
        == (watts_added(saved, line, stretch.id, hour) == 0)
    }
  }

  not path.is_empty() and path.all(stretch => hours.all(hour => {
    saved.watts <= replaces.on(stretch.id, hour) or stretch.load[hour] <= stretch.limit
  }))
}

// Whether every open offer could be accepted: each stretch on its way is within its limit, in each
// hour in which the offer adds to its load.
pub spec fn offers_fit(requests: Requests, line: Line) -> Bool {
  every key: Text {
    if requests.row(key) is some(saved) and saved.status is :offered(offer) {
      every id in line.route(saved.pole) {
        every hour in offer.hours {
          watts_added(saved, line, id, hour) == 0
            or promised(requests, line, id, hour) <= line.limit(id)
        }
      }
    }
  }
}

// A stretch that's over its limit in an hour when an open offer counts on it, if there is one.
pub fn overloaded_offer(requests: Requests, line: Line) -> (Stretch, Int)? {
  claim (result is none) == offers_fit(requests, line)
  claim if result is some((stretch, hour)) {
    offered(requests, line, stretch.id, hour) > 0
      and promised(requests, line, stretch.id, hour) > line.limit(stretch.id)
  }

  for stretch in measure(requests, line, line.in_order()) {
    hour = stretch.overloaded_hours().first_where(it => stretch.offered[it] > 0) else continue
    proof an_offer_is_there(requests, line, stretch.id, hour)
    return (stretch, hour)
  }

  proof no_offer_is_missed(requests, line)
  none
}

// Whether an open offer adds to a stretch's load in this hour.
pub fn counts_on(saved: Request, line: Line, id: Int, hour: Int) -> Bool {
  saved.status is :offered(offer)
    and offer.hours.has(hour)
    and line.route(saved.pole).has(id)
    and saved.watts > saved_footprint(saved.would_replace(), line).on(id, hour)
}

// Whether every stretch on the way to a saved request is within its limit, in each of its hours
// apart from these.
pub spec fn only_overloads(requests: Requests, line: Line, saved: Request, hours: [Int]) -> Bool {
  opaque

  every id in line.route(saved.pole) {
    every hour in saved.status.held_hours() {
      hours.has(hour) or promised(requests, line, id, hour) <= line.limit(id)
    }
  }
}

// Whether some stretch on the way to a pole has less than `watts` to spare in this hour.
pub spec fn is_short(requests: Requests, line: Line, pole: Int, watts: Int, hour: Int) -> Bool {
  opaque

  any id in line.route(pole) { promised(requests, line, id, hour) + watts > line.limit(id) }
}

// Those of `hours` in which a new load would leave a stretch on its way over its limit.
pub fn overloaded_by(
  requests: Requests,
  line: Line,
  pole: Int,
  watts: Watts,
  hours: [Int],
) -> List<Int> {
  claim every hour: Int {
    result.has(hour)
      == (0 <= hour < 24 and hours.has(hour) and is_short(requests, line, pole, watts, hour))
  }

  path = measure(requests, line, line.route(pole))
  var found = List<Int>()
  for hour in 0..24 {
    invariant every it: Int {
      found.has(it)
        == (0 <= it < hour and hours.has(it) and is_short(requests, line, pole, watts, it))
    }

    if hours.has(hour) and path.any(stretch => stretch.spare(hour) < watts) { found.push(hour) }
  }

  found
}

// The watts by which a stretch is overloaded.
spec fn excess(requests: Requests, line: Line, id: Int, hour: Int) -> Int {
  max(0, promised(requests, line, id, hour) - line.limit(id))
}

spec fn suffers(requests: Requests, before: Line, after: Line, id: Int) -> Bool {
  opaque

  any hour in 0..24 {
    excess(requests, after, id, hour) > excess(requests, before, id, hour)
  }
}

// The stretches, as they'd be `after` an edit to the line, on which it would start or worsen an
// overload in some hour.
pub fn worsened(requests: Requests, before: Line, after: Line) -> List<Stretch> {
  claim every id: Int {
    result.any(stretch => stretch.id == id)
      == ((id == turbine or after.poles.has(id)) and suffers(requests, before, after, id))
  }

  claim every stretch in result {
    stretch.limit == after.limit(stretch.id) and every hour in 0..24 {
      stretch.load[hour] == promised(requests, after, stretch.id, hour)
    }
  }

  ids = after.in_order()
  (was, now) = (measure(requests, before, ids), measure(requests, after, ids))
  var found = List<Stretch>()
  for i, stretch in now {
    invariant every id: Int {
      found.any(it => it.id == id) == (ids[..i].has(id) and suffers(requests, before, after, id))
    }

    has_suffered = is_worse(was[i], stretch)
    prove has_suffered == suffers(requests, before, after, ids[i])
    if has_suffered { found.push(stretch) }
  }

  found
}

fn is_worse(was: Stretch, now: Stretch) -> Bool {
  claim result == any hour in 0..24 {
    max(0, now.load[hour] - now.limit) > max(0, was.load[hour] - was.limit)
  }

  now.overloaded_hours().any(hour => now.spare(hour) < was.spare(hour))
}

// Saves a request that's to count as load, if there's room for it.
pub fn hold(edit requests: Requests, line: Line, id: Str, holder: Request) {
  spec hours = holder.status.held_hours()
  claim succeeds
    == has_room(old requests, line, holder.pole, holder.watts, hours, holder.would_replace())
  claim if succeeds { carries(requests, line, holder) }
  claim if succeeds {
    requests.differs_only_at(old requests, id) and identical(requests.row(id), some(holder))
  }

  claim if offers_fit(old requests, line) { offers_fit(requests, line) }

  // Nowhere on the whole line, in any hour, does this start an overload or make one worse.
  claim every stretch: Int {
    every hour: Int {
      promised(requests, line, stretch, hour)
        <= max(line.limit(stretch), promised(old requests, line, stretch, hour))
    }
  }

  spec before = requests
  check_room(
    requests,
    line,
    holder.pole,
    holder.watts,
    holder.status.held_hours(),
    holder.would_replace(),
  )
  requests.put(id, holder)

  // Only the new load's own stretches and hours go up, and those have just been checked.
  prove every stretch: Int {
    every hour: Int {
      promised(requests, line, stretch, hour)
        <= promised(before, line, stretch, hour) + watts_added(holder, line, stretch, hour)
    }
  }
}

// Refuses a new load that would be too much for any stretch on its way, and says where and when.
pub fn check_room(
  requests: Requests,
  line: Line,
  pole: Int,
  watts: Watts,
  hours: [Int],
  replaces: Connection?,
) {
  claim succeeds == has_room(requests, line, pole, watts, hours, replaces)

  path = measure(requests, line, line.route(pole))
  if path.is_empty() { fail calls.invalid("That pole is no longer on the line.") }
  footprint = saved_footprint(replaces, line)
  for stretch in path {
    if hours.first_where(hour => stretch.room(hour, footprint) < watts) is some(hour) {
      fail no_room(stretch, hour, watts, footprint)
    }
  }
}

fn no_room(stretch: Stretch, hour: Int, watts: Int, replaces: Footprint) -> calls.CallError {
  (spare, kept) = (watts_text(max(0, stretch.spare(hour))), replaces.on(stretch.id, hour))
  needed = if kept > 0 { "{watts_text(watts - kept)} more" } else { watts_text(watts) }
  calls.invalid(
    "That would overload {stretch.phrase()}. It has {spare} to spare at {unbroken(hour_text(hour))}, and this needs {needed}."
  )
}
