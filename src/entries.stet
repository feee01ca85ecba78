// What each transaction has to add to the history. None of this runs: `State.rules` proves it.
part proofs/entries

import server/private_rows { Private }
import ../share/status { Offer, Status }
import ./request { Deed, Event }
import ./state { State }
import ./steps { Actor }

type Key = (Text, Text)  // a request's id, and an entry's

// Each request that a transaction touches gets a new entry.
pub spec fn miss_no_step(before: State, after: State) -> Bool {
  every id: Text {
    if not identical(before.requests.row(id), after.requests.row(id))
        or not identical(before.particulars.row(id), after.particulars.row(id)) {
      any key: Key { is_new(before, after, key) and key.0 == id }
    }
  }
}

// No request gets two.
pub spec fn repeat_no_step(before: State, after: State) -> Bool {
  every a: Key {
    every b: Key {
      if is_new(before, after, a) and is_new(before, after, b) and a.0 == b.0 { a == b }
    }
  }
}

// Each says what was done, when, and by whom. Nobody makes an offer expire.
pub spec fn are_true(before: State, after: State, actor: Actor) -> Bool {
  every key: Key {
    if before.history.row(key) is none and after.history.row(key) is some(stored) {
      after.requests.row(key.0) is some(saved)
        and stored.read(private_rows.read_as(stored.owner)) is some(event)
        and event.by_id == (if saved.status is :closed(:expired) { "" } else { actor.id })
        and event.at == actor.now
        and event.status == saved.status
        and event.deed == deed_of(before.requests.row(key.0)?.status, saved.status)
    }
  }
}

// A reopened offer has its request's pole and watts, and the hours of the last offer in its
// history.
pub spec fn reopen_the_last_offer(before: State, after: State) -> Bool {
  every id: Text {
    if before.requests.row(id) is some(was)
        and was.status is :closed(_)
        and after.requests.row(id) is some(saved)
        and saved.status is :offered(offer) {
      saved.pole == was.pole and saved.watts == was.watts and is_last_offer(before, id, offer.hours)
    }
  }
}

// An entry's id sorts after those of all earlier ones.
pub spec fn is_last_offer(db: State, id: Text, hours: [Int]) -> Bool {
  any key: Key {
    key.0 == id and offer_at(db, key) is some(offer) and offer.hours == hours and every later: Key {
      if later.0 == id and later.1 > key.1 { offer_at(db, later) is none }
    }
  }
}

spec fn offer_at(db: State, key: Key) -> Offer? {
  stored = try db.history.row(key)
  event = try stored.read(private_rows.read_as(stored.owner))
  if event.status is :offered(offer) { offer } else { none }
}

spec fn is_new(before: State, after: State, key: Key) -> Bool {
  before.history.row(key) is none and after.history.row(key) is not none
}

table deed_of(was: Status?, new: Status) -> Deed? {
  none                    | :waiting      => Deed.applied
  none                    | :connected(_) => Deed.recorded
  some(:waiting)          | :waiting      => Deed.changed
  some(:waiting)          | :offered(_)   => Deed.offered
  some(:offered(_))       | :waiting      => Deed.withdrew
  some(:offered(_))       | :connected(_) => Deed.accepted
  some(:connected(_))     | :connected(_) => Deed.assigned
  some(:closed(:expired)) | :offered(_)   => Deed.reopened
  some(:closed(_))        | _             => none
  some(_)                 | :closed(_)    => Deed.closed
  _                       | _             => none
}
