// Decides whether there's room for a new offer, and holds that room for it.
import ../share/connection { Connection }
import ../share/watts { Watts }
import ./line { Line }
import ./loads { measure, promised, saved_footprint, watts_added, watts_replaced }
import ./open_offers { offers_fit }
import ./refusals
import ./request { Request }
import ./state { Requests }

// Whether there's a way to this pole on which every stretch has `watts` to spare in these hours,
// less whatever the connection that would be replaced draws there.
pub spec fn has_room(
  requests: Requests,
  line: Line,
  pole: Int,
  watts: Int,
  hours: [Int],
  replaces: Connection?,
) -> Bool {
  opaque

  not line.route(pole).is_empty() and every id in line.route(pole) {
    every hour in hours {
      more = watts - watts_replaced(replaces, line, id, hour)
      more <= 0 or promised(requests, line, id, hour) + more <= line.limit(id)
    }
  }
}

// Refuses a new load that would be too much for any stretch on its way, and says where and when.
pub fn check_room(
  requests: Requests,
  line: Line,
  pole: Int,
  watts: Watts,
  hours: [Int],
  replaces: Connection?,
) {
  claim succeeds == has_room(requests, line, pole, watts, hours, replaces)

  path = measure(requests, line, line.route(pole))
  if path.is_empty() { fail refusals.no_pole() }
  footprint = saved_footprint(replaces, line)
  for stretch in path {
    if hours.first_where(hour => stretch.room(hour, footprint) < watts) is some(hour) {
      fail refusals.no_room(stretch, hour, watts, footprint)
    }
  }
}

// Whether every stretch on the way to a saved request is within its limit, in each hour in which
// that request adds to its load.
pub spec fn carries(requests: Requests, line: Line, saved: Request) -> Bool {
  opaque

  not line.route(saved.pole).is_empty() and every id in line.route(saved.pole) {
    every hour in saved.status.held_hours() {
      watts_added(saved, line, id, hour) == 0
        or promised(requests, line, id, hour) <= line.limit(id)
    }
  }
}

pub fn is_carried(requests: Requests, line: Line, saved: Request) -> Bool {
  claim result == carries(requests, line, saved)

  (path, hours) = (measure(requests, line, line.route(saved.pole)), saved.status.held_hours())
  replaces = saved_footprint(saved.would_replace(), line)
  prove every stretch in path {
    every hour in hours {
      (saved.watts <= replaces.on(stretch.id, hour))
        == (watts_added(saved, line, stretch.id, hour) == 0)
    }
  }

  not path.is_empty() and path.all(stretch => hours.all(hour => {
    saved.watts <= replaces.on(stretch.id, hour) or stretch.load[hour] <= stretch.limit
  }))
}

// Saves a request that's to count as load, if there's room for it.
pub fn hold(edit requests: Requests, line: Line, id: Str, holder: Request) {
  spec hours = holder.status.held_hours()
  claim succeeds
    == has_room(old requests, line, holder.pole, holder.watts, hours, holder.would_replace())
  claim if succeeds { carries(requests, line, holder) }
  claim if succeeds {
    requests.differs_only_at(old requests, id) and identical(requests.row(id), some(holder))
  }

  claim if offers_fit(old requests, line) { offers_fit(requests, line) }

  // Nowhere on the whole line, in any hour, does this start an overload or make one worse.
  claim every stretch: Int {
    every hour: Int {
      promised(requests, line, stretch, hour)
        <= max(line.limit(stretch), promised(old requests, line, stretch, hour))
    }
  }

  spec before = requests
  check_room(
    requests,
    line,
    holder.pole,
    holder.watts,
    holder.status.held_hours(),
    holder.would_replace(),
  )
  requests.put(id, holder)

  // Only the new load's own stretches and hours go up, and those have just been checked.
  prove every stretch: Int {
    every hour: Int {
      promised(requests, line, stretch, hour)
        <= promised(before, line, stretch, hour) + watts_added(holder, line, stretch, hour)
    }
  }
}
