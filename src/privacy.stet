// Proves that asking after a request tells a villager nothing about a neighbor's. Nothing calls
// this code.
import calls { Edit, Seen }
import server/backend { Tx, User }
import ./applying
import ./applying { Application }
import ./offers
import ./requests
import ./requests { Case }
import ./roles { Role }
import ./state { State }

// Every mutation that a villager may call with a request's id. Add a case for each new one.
pub type Attempt =
  | edit_request(id: Text, edited: Edit<Application>)
  | ask_for_change(id: Text, application: Application)
  | cancel(id: Text)
  | accept(Seen<Case>)
  | decline(Seen<Case>)

type Outcome<T, E> = replied(T) | refused(E)

// A refusal could give a secret away too, so it's compared as a reply is.
fn outcome<T, E>(ask: fn() -> T fails E) -> Outcome<T, E> {
  :replied(ask() catch refusal { return :refused(refusal) })
}

fn Attempt.id(self) -> Text {
  match self {
    :edit_request(id, _) | :ask_for_change(id, _) | :cancel(id) => id
    :accept(seen) | :decline(seen) => seen.value.id
  }
}

fn Attempt.make(self, user: User, edit db: State, edit tx: Tx) {
  match self {
    :edit_request(id, edited) => _ = applying.change(user, edit db, edit tx, id, edited)
    :ask_for_change(id, asked) => _ = applying.ask_for_change(user, edit db, edit tx, id, asked)
    :cancel(id) => applying.cancel(user, edit db, edit tx, id)
    :accept(seen) => offers.accept(user, edit db, edit tx, seen)
    :decline(seen) => offers.decline(user, edit db, edit tx, seen)
  }
}

// This doesn't call src/access.stet, or a mistake there would change the rule along with the code.
fn is_hidden(db: State, user: User, id: Str) -> Bool {
  user.role < Role.operator.rank() and db.requests.get(id)?.applicant_id != user.id
}

// Whichever request a villager looks up, the reply is what it would be if a neighbor's request and
// its particulars weren't there. If it's that very request, its history makes no difference either.
pub fn looking_up_tells_nothing(
  edit db: State,
  user: User,
  asked: Text,
  hidden: Text,
) -> ProofOnly<Bool> fails nothing {
  claim result

  if not is_hidden(db, user, hidden) { return proof_only(true) }
  before = outcome(() => requests.one(user, db, asked))
  db.requests.remove(hidden)
  db.particulars.remove(hidden)
  if asked == hidden { db.history.clear() }
  after = outcome(() => requests.one(user, db, asked))
  proof_only(identical(before, after))
}

// An attempt on a neighbor's request is refused, just as it would be if there were no such request.
pub fn trying_tells_nothing(
  edit db: State,
  edit tx: Tx,
  user: User,
  attempt: Attempt,
) -> ProofOnly<Bool> fails nothing {
  claim result

  if not is_hidden(db, user, attempt.id()) { return proof_only(true) }
  before = outcome(() => attempt.make(user, edit db, edit tx))
  db.requests.remove(attempt.id())
  db.particulars.remove(attempt.id())
  db.history.clear()
  after = outcome(() => attempt.make(user, edit db, edit tx))
  proof_only(before is :refused(_) and identical(before, after))
}
