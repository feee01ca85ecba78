// How a villager applies for power or for a change to their connection, and edits or cancels a
// request that's still waiting.
import calls { Edit }
import server/backend { Tx, User }
import server/private_rows { Private }
import ../share/connection { Connection, same_terms_sentence }
import ../share/hours { to_hours }
import ../share/purpose { Purpose }
import ../share/watts { Watts }
import ./access
import ./quotas
import ./replacing
import ./request { Particulars, Request }
import ./state { State }

pub type Title = request.Title
pub type Phone = request.Phone
pub type Message = request.Message

// A request, as its form has it.
pub data Application {
  purpose: Purpose = :home,
  title: Title,
  pole: Int,
  watts: Watts,
  hours: List<Int>,
  phone: Phone = "",
  note: Message = "",
}

// Returns the new request's id. Hours that don't fit may be asked for, since waiting holds nothing.
export mutation apply(user: User, edit db: State, edit tx: Tx, application: Application) -> Text {
  send_in(user, edit db, edit tx, application, none)
}

// Asks for these terms in place of a connection's, and returns the new request's id.
export mutation ask_for_change(
  user: User,
  edit db: State,
  edit tx: Tx,
  id: Text,
  application: Application,
) -> Text {
  saved = access.own_request(db, user, id)
  replaces = saved.connection(id) else fail calls.invalid(saved.status.sentence())
  if not replacing.open_changes(db.requests, id).is_empty() {
    fail calls.invalid("This connection already has a change that's waiting or offered.")
  }

  send_in(user, edit db, edit tx, application, replaces)
}

fn send_in(
  user: User,
  edit db: State,
  edit tx: Tx,
  application: Application,
  replaces: Connection?,
) -> Text {
  waiting = access.own_requests(db, user).count(((_, saved)) => saved.status is :waiting)
  if waiting >= quotas.max_waiting {
    fail calls.invalid("You have {waiting} requests waiting. Cancel one, or wait for an answer.")
  }

  today = quotas.made_today(db.requests, user.id, tx.now)
  if today >= quotas.max_daily_requests {
    fail calls.invalid("You've made {today} requests today. Try again tomorrow.")
  }

  id = tx.new_id()
  db.add_request(edit tx, id, application.to_request(db, user.id, tx.now, replaces), :applied)
  db.particulars.insert(id, Private(user.id, application.particulars()))
  id
}

// Edits a request that's waiting. Elsewhere a *change* is a request for other terms in place of a
// connection's. But this call, the address /requests/{id}/change and the saved `Deed.changed` are
// all about an edit, and have to keep their names.
export mutation change(
  user: User,
  edit db: State,
  edit tx: Tx,
  id: Text,
  change: Edit<Application>,
) -> Application {
  saved = access.own_request(db, user, id)
  check_is_waiting(saved)
  was = application_of(db, user, id, saved)
  application = change.over(was)
  if application == was { return was }
  if db.history.count_under(id) >= quotas.max_history {
    fail calls.invalid("This request has been changed too many times. Cancel it, and apply again.")
  }

  Request { pole, watts, wanted, .. } =
    application.to_request(db, user.id, saved.made, saved.replaces)
  edited = Request { ..saved, pole, watts, wanted }
  db.save_request(edit tx, id, edited, :changed)
  db.particulars.put(id, Private(user.id, application.particulars()))
  Application { ..application, hours: edited.wanted }
}

export mutation cancel(user: User, edit db: State, edit tx: Tx, id: Text) {
  saved = access.own_request(db, user, id)
  check_is_waiting(saved)
  db.close_request(edit tx, id, saved, :canceled)
}

pub fn check_is_waiting(saved: Request) {
  if saved.status is not :waiting { fail calls.invalid(saved.status.sentence()) }
}

// Refuses a change that, with these hours, would leave its connection as it is.
pub fn check_differs(asked: Request, hours: [Int]) {
  if asked.replaces is some(replaces) and replaces.has_terms(asked.pole, asked.watts, hours) {
    fail calls.invalid(same_terms_sentence)
  }
}

pub fn no_hours() -> calls.CallError {
  calls.invalid("Choose at least one hour of the day.", field: "hours")
}

pub fn Application.to_request(
  self,
  db: State,
  take applicant_id: Text?,
  made: Moment,
  take replaces: Connection?,
) -> Request {
  if not db.poles.has(@pole) {
    fail calls.invalid("That pole is no longer on the line. Choose another.", field: "pole")
  }

  wanted = to_hours(@hours) else fail no_hours()
  asked = Request {
    applicant_id,
    pole: @pole,
    watts: @watts,
    wanted,
    status: :waiting,
    made,
    replaces,
  }

  check_differs(asked, wanted)
  asked
}

pub fn Application.particulars(self) -> Particulars {
  Particulars { title: @title, purpose: @purpose, phone: @phone, note: @note }
}

pub fn application_of(db: State, user: User, id: Str, saved: Request) -> Application {
  Particulars { title, purpose, phone, note } = access.particulars(db, user, id)
    else panic("a request is saved with its applicant's particulars")
  Application {
    purpose,
    title,
    pole: saved.pole,
    watts: saved.watts,
    hours: saved.wanted,
    phone,
    note,
  }
}
