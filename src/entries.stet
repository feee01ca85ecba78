// What each change has to add to the history. The server never runs this: `State.rules` proves it.
import server/private_rows
import ../share/status { Status }
import ./request { Deed }
import ./state { State }
import ./steps { Actor }

type Key = (Text, Text)  // a request's id, and an entry's

// Each request that a change touches gets a new entry.
pub spec fn miss_no_step(before: State, after: State) -> Bool {
  every id: Text {
    if not identical(before.requests.row(id), after.requests.row(id))
        or not identical(before.particulars.row(id), after.particulars.row(id)) {
      any key: Key { is_new(before, after, key) and key.0 == id }
    }
  }
}

// No request gets two.
pub spec fn repeat_no_step(before: State, after: State) -> Bool {
  every a: Key {
    every b: Key {
      if is_new(before, after, a) and is_new(before, after, b) and a.0 == b.0 { a == b }
    }
  }
}

// Each says what was done, when, and by whom. Nobody makes an offer expire.
pub spec fn are_true(before: State, after: State, actor: Actor) -> Bool {
  every key: Key {
    if before.history.row(key) is none and after.history.row(key) is some(stored) {
      after.requests.row(key.0) is some(saved)
        and stored.read(private_rows.read_as(stored.owner)) is some(event)
        and event.by_id == (if saved.status is :closed(:expired) { "" } else { actor.id })
        and event.at == actor.now
        and event.status == saved.status
        and event.deed == deed_of(before.requests.row(key.0)?.status, saved.status)
    }
  }
}

spec fn is_new(before: State, after: State, key: Key) -> Bool {
  before.history.row(key) is none and after.history.row(key) is not none
}

table deed_of(was: Status?, new: Status) -> Deed? {
  none                    | :waiting      => Deed.applied
  none                    | :connected(_) => Deed.recorded
  some(:waiting)          | :waiting      => Deed.changed
  some(:waiting)          | :offered(_)   => Deed.offered
  some(:offered(_))       | :waiting      => Deed.withdrew
  some(:offered(_))       | :connected(_) => Deed.accepted
  some(:connected(_))     | :connected(_) => Deed.assigned
  some(:closed(:expired)) | :offered(_)   => Deed.reopened
  some(:closed(_))        | _             => none
  some(_)                 | :closed(_)    => Deed.closed
  _                       | _             => none
}
