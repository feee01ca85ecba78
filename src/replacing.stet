// How a change goes together with the connection that it would replace. Each is a request with a
// row of its own.
import ./request { Request }
import ./state { Requests }
import ./valid

// The changes that are waiting or offered for a connection. `State.invariants` allows only one.
pub fn open_changes(requests: Requests, id: Str) -> List<(Text, Request)> {
  claim every (key, change) in result {
    identical(requests.row(key), some(change)) and change.would_replace()?.id == id
  }

  claim every key: Text {
    if requests.row(key)?.would_replace()?.id == id {
      any entry in result { entry.0 == key }
    }
  }

  requests.all_with_key(it => it.would_replace, id).to_list()
}

// Whether every open change is its connection's only one, is its holder's, and has its true terms.
pub fn are_paired(requests: Requests) -> Bool {
  claim result == valid.are_paired(requests)

  changes = requests.all_by(it => it.would_replace).to_list()
  for i, entry in changes {
    invariant every done in changes[..i] { valid.is_paired(requests, done.0) }

    if not is_paired(requests, entry.0) { return false }
  }

  true
}

fn is_paired(requests: Requests, id: Str) -> Bool {
  claim result == valid.is_paired(requests, id)

  change = requests.get(id) else return true
  replaces = change.would_replace() else return true
  held = requests.get(replaces.id) else return false
  open_changes(requests, replaces.id).all(entry => entry.0 == id)
    and held.applicant_id is not none
    and held.applicant_id == change.applicant_id
    and held.connection(replaces.id) == replaces
}

// A change never asks for the present terms, and isn't offered them.
pub fn is_for_other_terms(was: Request?, new: Request?) -> Bool {
  after = new else return true
  replaces = after.would_replace() else return true
  if after.status is :offered(offer) {
    return not replaces.has_terms(after.pole, after.watts, offer.hours)
  }

  was?.status is some(:offered(_)) or not replaces.has_terms(after.pole, after.watts, after.wanted)
}

// A connection is replaced just when its change is accepted. A change is only dropped as its
// connection is disconnected.
pub fn moves_with_its_pair(before: Requests, after: Requests, id: Str) -> Bool {
  (some(was), some(new)) = (before.get(id), after.get(id)) else return true
  match (was.status, new.status) {
    (:connected(_), :closed(:replaced(by))) => before.get(by) is some(change)
      and change.status is :offered(_)
      and change.replaces == was.connection(id)
      and after.get(by)?.status is some(:connected(_))
    (:offered(_), :connected(_)) => {
      replaces = was.replaces else return true
      before.get(replaces.id)?.status is some(:connected(_))
        and after.get(replaces.id)?.status == :closed(:replaced(id))
    }
    (:waiting | :offered(_), :closed(:dropped)) => was.replaces is some(replaces)
      and before.get(replaces.id)?.status is some(:connected(_))
      and after.get(replaces.id)?.status is some(:closed(:disconnected))
    else => true
  }
}
