// The line and its load, as everyone who is signed in may see them. These are totals, with no
// names.
part proofs/supply

import server/backend { User }
import ../share/connection { Connection }
import ../share/stretches { Stretch, fitting_hours, path_to, shown_footprint }
import ../share/watts { Watts }
import ./loads
import ./room
import ./state { State }

// Gives the turbine first, and each pole before those that it feeds.
export query stretches(_: User, db: State) -> List<Stretch> {
  line = db.line()
  loads.measure(db.requests, line, line.in_order())
}
