// Proves that the hours which the page works out as fitting, from the reply to `stretches`, are
// just those in which the server has room. Nothing calls this code.
part of supply

pub fn fitting_hours_have_room(
  user: User,
  db: State,
  pole: Int,
  watts: Watts,
  hours: [Int],
  replaces: Connection?,
) -> ProofOnly<Bool> fails nothing {
  claim result

  shown = stretches(user, db) catch _ { return proof_only(false) }
  path = path_to(shown, pole)
  footprint = shown_footprint(shown, replaces)
  fitting = fitting_hours(path, watts, hours, replaces: footprint)
  line = db.line()

  // The reply has every stretch on the way, with its true limit and load.
  prove every id in line.route(pole) { line.in_order().has(id) }
  prove every id in line.route(pole) {
    any stretch in shown { stretch.id == id }
  }

  prove every stretch in shown {
    stretch.route == line.route(stretch.id) and stretch.limit == line.limit(stretch.id)
  }

  prove every stretch in shown {
    every hour in 0..24 {
      stretch.load[hour] == loads.promised(db.requests, line, stretch.id, hour)
    }
  }

  // It has the old pole's way too, if there is one.
  prove if replaces is some(terms) and not line.route(terms.pole).is_empty() {
    line.in_order().has(terms.pole) and any stretch in shown { stretch.id == terms.pole }
  }

  prove every id: Int {
    every hour: Int {
      footprint.on(id, hour) == loads.watts_replaced(replaces, line, id, hour)
    }
  }

  // So the path is the pole's whole way.
  prove every id: Int {
    path.any(stretch => stretch.id == id) == line.route(pole).has(id)
  }

  prove path.is_empty() == line.route(pole).is_empty()
  prove every hour in 0..24 {
    fitting.has(hour)
      == (hours.has(hour) and room.has_room(db.requests, line, pole, watts, [hour], replaces))
  } by {
    prove (every stretch in path {
      more = watts - footprint.on(stretch.id, hour)
      more <= 0 or stretch.load[hour] + more <= stretch.limit
    })
      == every id in line.route(pole) {
        more = watts - loads.watts_replaced(replaces, line, id, hour)
        more <= 0 or loads.promised(db.requests, line, id, hour) + more <= line.limit(id)
      }

    prove room.has_room(db.requests, line, pole, watts, [hour], replaces)
      == (not line.route(pole).is_empty() and every id in line.route(pole) {
        more = watts - loads.watts_replaced(replaces, line, id, hour)
        more <= 0 or loads.promised(db.requests, line, id, hour) + more <= line.limit(id)
      })
  }

  proof_only(
    every hour in 0..24 {
      fitting.has(hour)
        == (hours.has(hour) and room.has_room(db.requests, line, pole, watts, [hour], replaces))
    }
  )
}
