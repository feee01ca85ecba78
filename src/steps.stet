// The steps that a request may take, and who may take each. `State.rules` asks these of every
// request that a transaction touches. `was` is none for a new one, and `new` for a removed one.
import ./request { Request }

// Who is making a transaction, and when. `id` is "" for the server itself.
pub data Actor { id: Text, is_operator: Bool, now: Moment }

// A request stays in its applicant's name for good, and only they can edit what it asks for,
// while it's waiting. An operator can put a connection that has none in someone's name.
pub fn is_asked_by_applicant(was: Request?, new: Request?, actor: Actor) -> Bool {
  after = new else return false
  before = was
    else return not after.is_assigned and (is_recording(was, new) or after.applicant_id == actor.id)

  if is_assigning(before, after) { return actor.is_operator }
  may_edit =
    before.applicant_id == actor.id and before.status is :waiting and after.status is :waiting
  after.applicant_id == before.applicant_id
    and after.is_assigned == before.is_assigned
    and after.replaces == before.replaces
    and (may_edit or asks_the_same(before, after))
}

// A request is only connected by its applicant, on the offer's terms and before its deadline. One
// that an operator records as already connected has no applicant.
pub fn is_accepted_by_applicant(was: Request?, new: Request?, actor: Actor) -> Bool {
  after = new else return true
  :connected(hours) = after.status else return true
  before = was else return actor.is_operator and after.applicant_id is none
  match before.status {
    :connected(same) => hours == same
    :offered(offer) =>
      before.applicant_id == actor.id and hours == offer.hours and actor.now < offer.expires
    else => false
  }
}

// An offer is only made by an operator, of hours that were asked for. Its request has to be
// waiting, or to have had its offer expire.
pub fn is_offered_by_operator(was: Request?, new: Request?, actor: Actor) -> Bool {
  after = new else return true
  :offered(offer) = after.status else return true
  before = was else return false
  before.status == after.status
    or (actor.is_operator
      and before.status is :waiting | :closed(:expired)
      and offer.hours.all(hour => after.wanted.has(hour)))
}

// Nobody else can take away power that's held for someone, or close their request, or put a closed
// one back among those that wait.
pub fn is_ended_fairly(was: Request?, new: Request?, actor: Actor) -> Bool {
  (some(before), some(after)) = (was, new) else return true
  is_applicant = before.applicant_id == actor.id
  match (before.status, after.status) {
    (:waiting, :closed(:canceled)) | (:offered(_), :closed(:declined)) => is_applicant
    (:waiting, :closed(:turned_down)) | (:offered(_), :waiting) => actor.is_operator
    (:connected(_), :closed(:disconnected)) => actor.is_operator
    (:waiting | :offered(_), :closed(:dropped)) => actor.is_operator
    (:connected(_), :closed(:replaced(_))) => is_applicant
    (:offered(offer), :closed(:expired)) => offer.expires <= actor.now
    (_, :waiting | :closed(_)) => before.status == after.status
    else => true
  }
}

// Whether this adds a connection that was already on the line, in nobody's name.
pub fn is_recording(was: Request?, new: Request?) -> Bool {
  was is none
    and new is some(added)
    and added.applicant_id is none
    and added.replaces is none
    and added.status is :connected(_)
}

// Whether this gives a live connection its first holder, and changes nothing else.
fn is_assigning(before: Request, after: Request) -> Bool {
  before.applicant_id is none
    and before.status is :connected(_)
    and after.applicant_id is not none
    and after == Request { ..before, applicant_id: after.applicant_id, is_assigned: true }
}

// Whether a request now draws power at a place or a time at which it didn't, or draws more.
pub fn adds_load(was: Request?, after: Request) -> Bool {
  hours = after.status.held_hours()
  if hours.is_empty() { return false }
  before = was else return true
  before.pole != after.pole or before.watts != after.watts or before.status.held_hours() != hours
}

fn asks_the_same(a: Request, b: Request) -> Bool {
  a.pole == b.pole and a.watts == b.watts and a.wanted == b.wanted
}

// A rule that allowed too much would be proved too. So this says again, in a user's words, all that
// the four rules let anyone do to a request that's already saved.
pub proof fn only_these_steps_are_allowed(before: Request, after: Request, actor: Actor) {
  spec is_allowed = is_asked_by_applicant(before, after, actor)
    and is_accepted_by_applicant(before, after, actor)
    and is_offered_by_operator(before, after, actor)
    and is_ended_fairly(before, after, actor)
  spec is_applicant = before.applicant_id == actor.id
  spec has_same_terms =
    before.pole == after.pole and before.watts == after.watts and before.wanted == after.wanted
  spec is_same_request = after.applicant_id == before.applicant_id
    and after.is_assigned == before.is_assigned
    and after.replaces == before.replaces
  spec is_given_a_holder = actor.is_operator
    and before.status is :connected(_)
    and before.applicant_id is none
    and after.applicant_id is some(holder_id)
    and after == Request { ..before, applicant_id: holder_id, is_assigned: true }
  claim is_allowed
    == (is_given_a_holder
      or (is_same_request and match (before.status, after.status) {
        (:waiting, :waiting) => has_same_terms or is_applicant
        (:waiting, :closed(:canceled)) => has_same_terms and is_applicant
        (:waiting, :closed(:turned_down)) => has_same_terms and actor.is_operator
        (:waiting | :closed(:expired), :offered(offer)) => has_same_terms
          and actor.is_operator
          and every hour in offer.hours { before.wanted.has(hour) }
        (:offered(offer), :connected(hours)) =>
          has_same_terms and is_applicant and hours == offer.hours and actor.now < offer.expires
        (:offered(_), :closed(:declined)) => has_same_terms and is_applicant
        (:offered(_), :waiting) => has_same_terms and actor.is_operator
        (:offered(offer), :closed(:expired)) => has_same_terms and actor.now >= offer.expires
        (:connected(_), :closed(:disconnected)) => has_same_terms and actor.is_operator
        (:connected(_), :closed(:replaced(_))) => has_same_terms and is_applicant
        (:waiting | :offered(_), :closed(:dropped)) => has_same_terms and actor.is_operator
        else => has_same_terms and before.status == after.status
      }))
}
