// A stretch is a part of the line that has a limit: the turbine, or the wire that leads to a pole.
// A wire has the id and the name of its pole. The page and the server both work out what fits here.
import ./connection { Connection }
import ./hours { whole_day }

// The turbine's id. Poles are numbered from 1.
pub const turbine = 0

// Watts for each hour of the day.
pub type Hourly = List<Int> where it.size == 24

// `route` has the ids of this stretch and of each one that feeds it, ending with the turbine.
// `load` is all that's promised through it, and `offered` is the part of that which is in open
// offers.
pub data Stretch {
  key id: Int,
  name: Text,
  route: List<Int>,
  limit: Int,
  load: Hourly,
  offered: Hourly,
}

// Where and when a connection draws its watts: on each stretch of a route, in some hours. Below,
// `replaces` is the footprint of the connection that a change would replace. A new load replaces
// nothing, which is the default.
pub data Footprint { route: List<Int> = [], watts: Int = 0, hours: List<Int> = [] }

pub fn Footprint.on(self, id: Int, hour: Int) -> Int {
  if @route.has(id) and @hours.has(hour) { @watts } else { 0 }
}

pub fn Stretch.is_turbine(self) -> Bool { @id == turbine }
pub fn Stretch.fed_from(self) -> Int? { @route.get(1) }

// What to call it in the middle of a sentence.
pub fn Stretch.phrase(self) -> Text {
  if @is_turbine() { "the turbine" } else { "the wire to {@name}" }
}

// This is negative if a limit has been lowered below what's connected.
pub fn Stretch.spare(self, hour: Int) -> Int { @limit - @load[hour] }

// The most that a load could draw through it. What's drawn already can be kept, even in an
// overload.
pub fn Stretch.room(self, hour: Int, replaces: Footprint) -> Int {
  kept = replaces.on(@id, hour)
  if kept > 0 { kept + max(0, @spare(hour)) } else { @spare(hour) }
}

pub fn Stretch.least_room(self, hours: [Int], replaces: Footprint) -> Int {
  hours.map(hour => @room(hour, replaces)).min() else @limit
}

// This is rounded down, so that only a full stretch shows 100, but an overloaded one shows more.
pub fn Stretch.percent_used(self, hour: Int) -> Int {
  percent = @load[hour] * 100 / max(1, @limit)
  if @spare(hour) < 0 { max(101, percent) } else { percent }
}

pub fn Stretch.overloaded_hours(self) -> List<Int> {
  claim every hour: Int {
    result.has(hour) == (0 <= hour < 24 and @load[hour] > @limit)
  }

  whole_day.filter(hour => @spare(hour) < 0)
}

// The earliest, if several tie.
pub fn Stretch.busiest_hour(self) -> Int { whole_day.min_by(hour => @spare(hour)) else never }

// The stretches from the turbine to a pole. It's empty if there's no such pole.
pub fn path_to(line: [Stretch], pole: Int) -> List<Stretch> {
  claim every stretch in result { line.has(stretch) }

  // It has every stretch on the way that's in `line`, and no other.
  claim every id: Int {
    result.any(stretch => stretch.id == id)
      == (line.first_where(stretch => stretch.id == pole) is some(last)
        and last.route.has(id)
        and line.any(stretch => stretch.id == id))
  }

  end = line.first_where(stretch => stretch.id == pole) else return []
  end.route.reversed().filter_map(id => line.first_where(stretch => stretch.id == id))
}

// Finds a connection's route among the stretches that the page is shown.
pub fn shown_footprint(line: [Stretch], replaces: Connection?) -> Footprint {
  terms = replaces else return Footprint {}
  route = line.first_where(stretch => stretch.id == terms.pole)?.route else []
  Footprint { route, watts: terms.watts, hours: terms.hours }
}

// The most that a new load at the end of this path could draw in an hour.
pub fn spare_along(path: [Stretch], hour: Int, replaces: Footprint = Footprint {}) -> Int {
  max(0, path.map(stretch => stretch.room(hour, replaces)).min() else 0)
}

// Those of `hours` in which the whole path can carry a load of `watts`.
pub fn fitting_hours(
  path: [Stretch],
  watts: Int,
  hours: [Int],
  replaces: Footprint = Footprint {},
) -> List<Int> {
  require watts >= 1 and replaces.watts >= 0
  claim every hour in 0..24 {
    result.has(hour)
      == (hours.has(hour) and not path.is_empty() and every stretch in path {
        more = watts - replaces.on(stretch.id, hour)
        more <= 0 or stretch.load[hour] + more <= stretch.limit
      })
  }

  hours.filter(hour => watts <= spare_along(path, hour, replaces: replaces))
}

// The stretch that has the least to spare in any of these hours.
pub fn bottleneck(path: [Stretch], hours: [Int], replaces: Footprint = Footprint {}) -> Stretch? {
  path.min_by(stretch => stretch.least_room(hours, replaces))
}

// Those of `hours` in which this one stretch can't carry a load of `watts`.
pub fn Stretch.blocked_hours(self, watts: Int, hours: [Int], replaces: Footprint) -> List<Int> {
  hours.filter(hour => watts > @room(hour, replaces))
}
