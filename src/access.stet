// Who may see and do what. Queries and mutations get their requests from these functions, and don't
// test the user themselves. An export that only operators may call takes `Staff`.
import calls
import server/backend { Staff, User }
import server/private_rows { Private }
import ./entries
import ./replacing
import ./request { Event, Particulars, Request }
import ./roles { Role }
import ./state { State }

pub fn is_operator(user: User) -> Bool { user.role >= Role.operator.rank() }
pub fn is_applicant(user: User, request: Request) -> Bool { request.applicant_id == user.id }

// A villager can't tell someone else's request from one that doesn't exist.
pub fn visible_request(db: State, user: User, id: Str) -> Request {
  claim if succeeds {
    result.applicant_id == user.id or user.role >= Role.operator.rank()
  }

  claim if succeeds { identical(db.requests.row(id), some(result)) }
  claim if db.requests.row(id)?.applicant_id == user.id { succeeds }

  saved = db.requests.get(id) else fail missing()
  if not is_applicant(user, saved) and not is_operator(user) { fail missing() }
  saved
}

// A request for its applicant to edit or answer. Even an operator can't do that for them.
pub fn own_request(db: State, user: User, id: Str) -> Request {
  claim succeeds == (db.requests.row(id)?.applicant_id == user.id)
  claim if succeeds { identical(db.requests.row(id), some(result)) }

  saved = visible_request(db, user, id)
  if not is_applicant(user, saved) { fail calls.forbidden("Only the applicant can do that.") }
  saved
}

pub fn own_requests(db: State, user: User) -> List<(Text, Request)> {
  claim every (id, saved) in result {
    saved.applicant_id == user.id and identical(db.requests.row(id), some(saved))
  }

  claim every id: Text {
    if db.requests.row(id)?.applicant_id == user.id {
      any entry in result { entry.0 == id }
    }
  }

  db.requests.all_with_key(it => it.applicant, user.id).to_list()
}

// The id of the change that's waiting or offered for a connection, if the user may see it.
pub fn open_change(db: State, user: User, id: Str) -> Text? {
  claim if result is some(key) { is_visible_change(db, user, id, key) }
  claim every key: Text {
    if is_visible_change(db, user, id, key) { result is some(first) and first <= key }
  }

  changes = replacing.open_changes(db.requests, id)
  changes
    .filter(((_, change)) => is_applicant(user, change) or is_operator(user))
    .map(entry => entry.0)
    .min()
}

spec fn is_visible_change(db: State, user: User, id: Str, key: Text) -> Bool {
  db.requests.row(key) is some(change)
    and change.would_replace()?.id == id
    and (change.applicant_id == user.id or user.role >= Role.operator.rank())
}

pub fn all_requests(db: State, _: Staff) -> List<(Text, Request)> { db.requests.all().to_list() }

// The applicant's requests and connections that came after this one and aren't closed, oldest
// first. An id sorts after all earlier ones, even if the clock has been set back.
pub fn later_requests(db: State, _: Staff, id: Str, applicant_id: Str) -> List<(Text, Request)> {
  claim every key: Text {
    result.any(entry => entry.0 == key)
      == (db.requests.row(key) is some(saved)
        and saved.applicant_id == applicant_id
        and key > id
        and saved.status is not :closed(_))
  }

  theirs = db.requests.all_with_key(it => it.applicant, applicant_id).to_list()
  theirs.filter(((key, saved)) => key > id and not saved.is_closed())
}

pub fn particulars(db: State, user: User, id: Str) -> Particulars? {
  claim (result is not none)
    == (db.particulars.row(id) is some(stored) and may_read(db, user, id, stored.owner))

  stored = try db.particulars.get(id)
  copy (try open(user, holds(db, user, id), stored))
}

// Gives the oldest first.
pub fn history(db: State, user: User, id: Str) -> List<Event> {
  claim every event in result {
    any key: (Text, Text) {
      key.0 == id
        and db.history.row(key) is some(stored)
        and stored.read(private_rows.read_as(stored.owner)) == event
        and may_read(db, user, id, stored.owner)
    }
  }

  claim if user.role >= Role.operator.rank() { entries.ends_with_last_offer(db, id, result) }

  is_holder = holds(db, user, id)
  rows = db.history.all().under(id).to_list()
  events = rows.filter_map(row => copy (try open(user, is_holder, row.1)))
  if is_operator(user) {
    proof entries.reading_in_order(db, id, rows, events)
  }

  events
}

// A request's private row is for its owner and the operators. One that nobody owns is from before a
// recorded connection had a holder, and is for that holder too, since no entry is ever changed.
spec fn may_read(db: State, user: User, id: Str, owner: Str) -> Bool {
  user.role >= Role.operator.rank()
    or owner == user.id
    or (owner == "" and db.requests.row(id)?.applicant_id == user.id)
}

fn holds(db: State, user: User, id: Str) -> Bool { db.requests.get(id)?.applicant_id == user.id }

fn open<T>(user: User, is_holder: Bool, stored: Private<T>) -> read T? {
  from stored

  is_theirs = stored.owner == user.id or (stored.owner == "" and is_holder)
  if not is_theirs and not is_operator(user) { return none }
  stored.read(private_rows.read_as(stored.owner))
}

fn missing() -> calls.CallError { calls.not_found("There's no such request.") }
