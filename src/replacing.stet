// How a change goes together with the connection that it would replace. Each is a request with a
// row of its own.
import ./request { Request }
import ./state { Requests }

// The changes that are waiting or offered for a connection. `State.invariants` allows only one.
pub fn open_changes(requests: Requests, id: Str) -> List<(Text, Request)> {
  requests.all_with_key(it => it.changing, id).to_list()
}

// Whether a connection has at most one open change, which is its holder's and has its true terms.
pub fn is_paired_well(requests: Requests, id: Str) -> Bool {
  changes = open_changes(requests, id)
  (_, change) = changes.first() else return true
  changes.size == 1
    and requests.get(id) is some(present)
    and present.applicant_id == change.applicant_id
    and present.connection(id) == change.replaces
}

// A change never asks for the present terms, and isn't offered them.
pub fn is_for_other_terms(was: Request?, new: Request?) -> Bool {
  after = new else return true
  present = after.changing() else return true
  if after.status is :offered(offer) {
    return not present.has_terms(after.pole, after.watts, offer.hours)
  }

  was?.status is some(:offered(_)) or not present.has_terms(after.pole, after.watts, after.wanted)
}

// A connection is replaced just when its change is accepted. A change is only dropped as its
// connection is disconnected.
pub fn moves_with_its_pair(before: Requests, after: Requests, id: Str) -> Bool {
  (some(was), some(new)) = (before.get(id), after.get(id)) else return true
  match (was.status, new.status) {
    (:connected(_), :closed(:replaced(by))) => before.get(by) is some(change)
      and change.status is :offered(_)
      and change.replaces == was.connection(id)
      and after.get(by)?.status is some(:connected(_))
    (:offered(_), :connected(_)) => {
      present = was.replaces else return true
      before.get(present.id)?.status is some(:connected(_))
        and after.get(present.id)?.status == :closed(:replaced(id))
    }
    (:waiting | :offered(_), :closed(:dropped)) => was.replaces is some(present)
      and before.get(present.id)?.status is some(:connected(_))
      and after.get(present.id)?.status is some(:closed(:disconnected))
    else => true
  }
}
