// What's true of the saved data at all times. None of this runs: `State.rules` proves that every
// change keeps it true, and `State.invariants` that a server only starts on rows of which it's
// true.
part proofs/valid

import server/store
import ./line { Line, Pole }
import ./loads
import ./loads { promised }
import ./state { Requests, State }
import ./steps

pub type Poles = store.Table<Int, Pole>

pub spec fn is_valid(db: State) -> Bool {
  are_on_poles(db.requests, db.poles)
    and is_joined_up(db.poles)
    and offers_fit(db.requests, db.poles, db.output)
}

pub proof fn new_state_is_valid() { claim is_valid(State {}) }

// Every request that isn't closed is at a pole that's on the line.
pub spec fn are_on_poles(requests: Requests, poles: Poles) -> Bool {
  every id: Text {
    if requests.row(id) is some(saved) and saved.status is not :closed(_) {
      poles.row(saved.pole) is not none
    }
  }
}

// Every pole has a way back to the turbine.
pub spec fn is_joined_up(poles: Poles) -> Bool {
  opaque

  every line: Line {
    if has_poles(line, poles) { line.is_joined_up() }
  }
}

// Every open offer is within the limit of each stretch on its way, in each of its hours.
pub spec fn offers_fit(requests: Requests, poles: Poles, output: Int) -> Bool {
  opaque

  every line: Line {
    if has_poles(line, poles) and line.output == output { loads.offers_fit(requests, line) }
  }
}

// A proof can't call `State.line`, which would panic if there were more poles than a Map can hold.
// So the rules above are about any line that it could return.
pub spec fn has_poles(line: Line, poles: Poles) -> Bool {
  every id: Int { line.poles.get(id) == poles.row(id) }
}

// ## Harm that no change may do

// No stretch is promised more than it can carry in any hour, unless it was promised at least as
// much already.
pub spec fn adds_no_overload(before: Requests, after: Requests, poles: Poles, output: Int) -> Bool {
  opaque

  every line: Line {
    if has_poles(line, poles) and line.output == output {
      every id: Int {
        every hour: Int {
          promised(after, line, id, hour) <= max(line.limit(id), promised(before, line, id, hour))
        }
      }
    }
  }
}

// A change that only records what was already on the line may bring an overload to light.
pub spec fn only_records(before: Requests, after: Requests) -> Bool {
  every id: Text {
    identical(before.row(id), after.row(id)) or steps.is_recording(before.row(id), after.row(id))
  }
}

// Whoever has just accepted an offer has a way to the turbine, and no stretch on it is overloaded
// in their hours. For a change, that's wherever it draws more than the old terms did.
pub spec fn accepted_offers_fit(before: State, after: State) -> Bool {
  every id: Text {
    if before.requests.row(id) is some(accepted)
        and accepted.status is :offered(_)
        and after.requests.row(id)?.status is some(:connected(_)) {
      every line: Line {
        if has_poles(line, after.poles) and line.output == after.output {
          loads.carries(after.requests, line, accepted)
        }
      }
    }
  }
}
