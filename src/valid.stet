// What's true of the saved data at all times. None of this runs: `State.rules` proves that every
// transaction keeps it true, and `State.invariants` that a server only starts on rows of which it's
// true.
part proofs/valid

import server/store
import ./line { Line, Pole }
import ./loads
import ./loads { promised }
import ./open_offers
import ./request { Request }
import ./room
import ./state { Requests, State }
import ./steps

pub type Poles = store.Table<Int, Pole>

pub spec fn is_valid(db: State) -> Bool {
  are_on_poles(db.requests, db.poles)
    and is_joined_up(db.poles)
    and offers_fit(db.requests, db.poles, db.output)
    and are_paired(db.requests)
}

pub proof fn new_state_is_valid() { claim is_valid(State {}) }

// Every request that isn't closed is at a pole that's on the line.
pub spec fn are_on_poles(requests: Requests, poles: Poles) -> Bool {
  every id: Text {
    if requests.row(id) is some(saved) and saved.status is not :closed(_) {
      poles.row(saved.pole) is not none
    }
  }
}

// Every pole has a way back to the turbine.
pub spec fn is_joined_up(poles: Poles) -> Bool {
  opaque

  every line: Line {
    if has_poles(line, poles) { line.is_joined_up() }
  }
}

// Each stretch on an open offer's way is within its limit, in each hour in which the offer adds to
// its load. A change adds nothing where it draws no more than its connection, so it may be offered
// in an overload there.
pub spec fn offers_fit(requests: Requests, poles: Poles, output: Int) -> Bool {
  opaque

  every line: Line {
    if has_poles(line, poles) and line.output == output { open_offers.offers_fit(requests, line) }
  }
}

// Every change that's waiting or offered is to its applicant's live connection, has that one's true
// terms, and is its only such change.
pub spec fn are_paired(requests: Requests) -> Bool {
  every id: Text { is_paired(requests, id) }
}

pub spec fn is_paired(requests: Requests, id: Text) -> Bool {
  change = requests.row(id) else return true
  replaces = change.would_replace() else return true
  requests.row(replaces.id) is some(held)
    and held.applicant_id is not none
    and held.applicant_id == change.applicant_id
    and held.connection(replaces.id) == replaces
    and every other: Text {
      other == id or requests.row(other)?.would_replace()?.id != replaces.id
    }
}

// A proof can't call `State.line`, which would panic if there were more poles than a Map can hold.
// So the rules above are about any line that it could return.
pub spec fn has_poles(line: Line, poles: Poles) -> Bool {
  every id: Int { line.poles.get(id) == poles.row(id) }
}

// ## Harm that no transaction may do

// No stretch is promised more than it can carry in any hour, unless it was promised at least as
// much already.
pub spec fn adds_no_overload(before: Requests, after: Requests, poles: Poles, output: Int) -> Bool {
  opaque

  every line: Line {
    if has_poles(line, poles) and line.output == output {
      every id: Int {
        every hour: Int {
          promised(after, line, id, hour) <= max(line.limit(id), promised(before, line, id, hour))
        }
      }
    }
  }
}

// The same, of what's really connected. So it doesn't rest on how an open offer is counted.
pub spec fn connects_no_overload(
  before: Requests,
  after: Requests,
  poles: Poles,
  output: Int,
) -> Bool {
  opaque

  every line: Line {
    if has_poles(line, poles) and line.output == output {
      every id: Int {
        every hour: Int {
          connected(after, line, id, hour) <= max(line.limit(id), connected(before, line, id, hour))
        }
      }
    }
  }
}

spec fn connected(requests: Requests, line: Line, id: Int, hour: Int) -> Int {
  requests.entries().sum(entry => watts_connected(entry.1, line, id, hour))
}

spec fn watts_connected(saved: Request, line: Line, id: Int, hour: Int) -> Int {
  :connected(hours) = saved.status else return 0
  if line.route(saved.pole).has(id) and hours.has(hour) { saved.watts } else { 0 }
}

// A connection keeps its terms and its holder, unless an operator disconnects it, or its holder
// accepts a change to it in time, and has just what was offered in its place.
pub spec fn nobody_loses_power(before: Requests, after: Requests, actor: steps.Actor) -> Bool {
  every id: Text {
    if before.row(id) is some(was) and was.status is :connected(_) {
      after.row(id) is some(now) and match now.status {
        :connected(_) => (now.pole, now.watts, now.status) == (was.pole, was.watts, was.status)
          and (was.applicant_id is none or now.applicant_id == was.applicant_id)
        :closed(:disconnected) => actor.is_operator
        :closed(:replaced(by)) => before.row(by) is some(change)
          and change.replaces?.id == id
          and was.applicant_id == actor.id
          and change.applicant_id == actor.id
          and change.status is :offered(offer)
          and actor.now < offer.expires
          and after.row(by) == Request { ..change, status: :connected(offer.hours) }
        else => false
      }
    }
  }
}

// Once a change is connected, what it replaced is closed as replaced, so it can't be reopened.
pub spec fn are_never_both_connected(requests: Requests) -> Bool {
  every id: Text {
    if requests.row(id) is some(saved)
        and saved.status is :connected(_)
        and saved.replaces is some(replaces) {
      requests.row(replaces.id)?.status is some(:closed(:replaced(_)))
    }
  }
}

// A transaction that only records what was already on the line may bring an overload to light.
pub spec fn only_records(before: Requests, after: Requests) -> Bool {
  every id: Text {
    identical(before.row(id), after.row(id)) or steps.is_recording(before.row(id), after.row(id))
  }
}

// Whoever has just accepted an offer has a way to the turbine, and no stretch on it is overloaded
// in their hours. For a change, that's wherever it draws more than the old terms did.
pub spec fn accepted_offers_fit(before: State, after: State) -> Bool {
  every id: Text {
    if before.requests.row(id) is some(accepted)
        and accepted.status is :offered(_)
        and after.requests.row(id)?.status is some(:connected(_)) {
      every line: Line {
        if has_poles(line, after.poles) and line.output == after.output {
          room.carries(after.requests, line, accepted)
        }
      }
    }
  }
}
