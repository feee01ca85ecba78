// Requests, as their applicants and the operators see them.
import server/backend { Staff, User }
import ../share/connection { Connection }
import ../share/status { Status }
import ./access
import ./account
import ./applying { Application, application_of }
import ./line { Line }
import ./request { Request }
import ./roles { Role }
import ./state { State }

pub type Deed = request.Deed

// All that a decision about a request depends on.
pub data Case { key id: Text, application: Application, status: Status }

// A request's `replaces`, with its pole's name. The exported calls have it as `earlier`.
pub data Earlier { terms: Connection, pole_name: Text }

// `applicant` is a name, and is none for a recorded connection that's in nobody's name. `hours`
// are those that it holds, or had if it was a connection, or else those that it asked for.
pub data Listed {
  case: Case,
  hours: List<Int>,
  applicant: Text?,
  is_recorded: Bool,
  pole_name: Text,
  made: Moment,
  earlier: Earlier?,
}

pub data Entry { at: Moment, by: Text, deed: Deed, status: Status, message: Text }

// `open_change` is the id of a connection's change that's waiting or offered.
pub data Detail { listed: Listed, history: List<Entry>, is_mine: Bool, open_change: Text? }

// Gives the newest first.
export query mine(user: User, db: State) -> List<Listed> {
  // It lists the user's own requests, and nobody else's.
  claim if succeeds {
    every id: Text {
      result.any(item => item.case.id == id) == (db.requests.row(id)?.applicant_id == user.id)
    }
  }

  whole = db.line()
  access.own_requests(db, user).reversed().map(((id, saved)) => listed(db, whole, user, id, saved))
}

export query everyones(staff: Staff, db: State) -> List<Listed> {
  (whole, user) = (db.line(), User.of_staff(staff))
  access.all_requests(db, staff).map(((id, saved)) => listed(db, whole, user, id, saved))
}

// How many requests are waiting for this user to answer, which is none unless they're an operator.
export query to_answer(user: User, db: State) -> Int {
  claim if succeeds and user.role < Role.operator.rank() { result == 0 }

  if not access.is_operator(user) { return 0 }
  db.requests.all().values().count(saved => saved.status is :waiting)
}

export query one(user: User, db: State, id: Text) -> Detail {
  saved = access.visible_request(db, user, id)
  Detail {
    listed: listed(db, db.line(), user, id, saved),
    history: history(db, user, id),
    is_mine: access.is_applicant(user, saved),
    open_change: access.open_change(db, user, id),
  }
}

pub fn case_of(db: State, user: User, id: Str, saved: Request) -> Case {
  Case { id, application: application_of(db, user, id, saved), status: saved.status }
}

pub fn listed(db: State, whole: Line, user: User, id: Str, saved: Request) -> Listed {
  Listed {
    case: case_of(db, user, id, saved),
    hours: listed_hours(db, user, id, saved),
    applicant: saved.applicant_id.map(
      applicant_id => db.names.get(applicant_id) else "A deleted account"
    ),
    is_recorded: saved.applicant_id is none or saved.is_assigned,
    pole_name: whole.name(saved.pole),
    made: saved.made,
    earlier: saved.replaces.map(terms => Earlier { terms, pole_name: whole.name(terms.pole) }),
  }
}

// A closed connection doesn't keep its hours, but its history does.
fn listed_hours(db: State, user: User, id: Str, saved: Request) -> List<Int> {
  match saved.status {
    :offered(_) | :connected(_) => saved.status.held_hours()
    :closed(:disconnected | :replaced(_)) => {
      connected = access.history(db, user, id).last_where(event => event.status is :connected(_))
        else panic("a connection's start is in its history")
      connected.status.held_hours()
    }
    :waiting | :closed(:canceled | :turned_down | :declined | :expired | :dropped) => saved.wanted
  }
}

fn history(db: State, user: User, id: Str) -> List<Entry> {
  access.history(db, user, id).map(event => {
    by = account.name_of(db, event.by_id)
    Entry { at: event.at, by, deed: event.deed, status: event.status, message: event.message }
  })
}
