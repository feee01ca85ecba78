// Compares the sums with a slow model that knows nothing of routes, on generated villages.
import ../share/hours { Hours, between, whole_day }
import ../share/status { Offer, Status }
import ../share/stretches
import ../share/stretches { fitting_hours, path_to }
import ./line { Pole }
import ./room { check_room }
import ./state { State }

type Small = Int where 0 <= it < 8
type Hour = Int where 0 <= it < 24
type Stage = waiting | offered | connected | closed

// Watts are in hundreds, so that loads often meet a limit exactly.
data Wire { feed: Small, hundreds: Small }
data Use { pole: Small, hundreds: Small, from: Hour, until: Hour, stage: Stage }

fn Use.watts(self) -> Int { 100 * (@hundreds + 1) }

fn village(wires: [Wire; 5], uses: [Use]) -> State {
  var db = State { output: 1_500 }
  for i, wire in wires {
    db.poles.put(i + 1, Pole {
      name: "Pole",
      fed_from: wire.feed % (i + 1),
      wire_watts: 300 * (wire.hundreds + 1),
    })
  }

  for i, use in uses {
    wanted = Hours.of(between(use.from, use.until)) else panic("a span has an hour")
    status: Status = match use.stage {
      :waiting => :waiting
      :offered => :offered(Offer { hours: wanted, expires: Moment.epoch() })
      :connected => :connected(wanted)
      :closed => :closed(:expired)
    }

    db.requests.put("{i}", Request {
      applicant_id: none,
      pole: use.pole % 5 + 1,
      watts: use.watts(),
      wanted: whole_day,
      status,
      made: Moment.epoch(),
    })
  }

  db
}

// A stretch carries what's drawn at its own pole, and all that the poles it feeds carry.
fn carried(db: State, uses: [Use], id: Int, hour: Int) -> Int {
  var total = 0
  for use in uses {
    is_on = use.stage is :offered | :connected and between(use.from, use.until).has(hour)
    if is_on and use.pole % 5 + 1 == id { total += use.watts() }
  }

  for (next, pole) in db.poles.all().to_list() {
    if pole.fed_from == id { total += carried(db, uses, next, hour) }
  }

  total
}

test "each stretch's load is what the model says" (wires: [Wire; 5], uses: List<Use>, hour: Hour) {
  db = village(wires, uses)
  offers = uses.filter(use => use.stage is :offered)
  for stretch in measure(db.requests, db.line(), db.line().in_order()) {
    expect stretch.load[hour] == carried(db, uses, stretch.id, hour)
    expect stretch.offered[hour] == carried(db, offers, stretch.id, hour)
  }
}

test "the hours that the page shows as fitting are just those that the server has room in" (
  wires: [Wire; 5],
  uses: List<Use>,
  new: Use,
) {
  db = village(wires, uses)
  (whole, pole) = (db.line(), new.pole % 5 + 1)
  path = path_to(measure(db.requests, whole, whole.in_order()), pole)
  is_shown = fitting_hours(path, new.watts(), whole_day).has(new.from)
  expect is_shown != (check_room(db.requests, whole, pole, new.watts(), [new.from], none) fails _)
}

// The first use is the connection that would be changed.
test "the hours that the page shows as fitting a change are just those that the server has room in" (
  wires: [Wire; 5],
  first: Use,
  others: List<Use>,
  new: Use,
) {
  db = village(wires, [Use { ..first, stage: :connected }] + others)
  (whole, pole, replaces) = (db.line(), new.pole % 5 + 1, db.requests.get("0")?.connection("0"))
  shown = measure(db.requests, whole, whole.in_order())
  fitting = fitting_hours(
    path_to(shown, pole),
    new.watts(),
    whole_day,
    replaces: stretches.shown_footprint(shown, replaces),
  )
  for hour in [first.from, new.from] {
    expect fitting.has(hour)
      != (check_room(db.requests, whole, pole, new.watts(), [hour], replaces) fails _)
  }
}
