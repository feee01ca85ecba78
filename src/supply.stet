// The line, as everyone who is signed in may see it.
import server/backend { User }
import ../share/stretches { Stretch }
import ./state { State }

export query stretches(_: User, db: State) -> List<Stretch> {
  line = db.line()
  line.in_order().map(id => {
    Stretch { id, name: line.name(id), route: line.route(id), limit: line.limit(id) }
  })
}
