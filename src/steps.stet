// The steps that a request may take, and who may take each. `State.rules` asks these of every
// request that a change touches. `was` is none for a new one, and `now` for one that's removed.
import ./request { Request }

// A request stays in its applicant's name for good, and only they can change what it asks for,
// while it's waiting.
pub fn is_asked_by_applicant(was: Request?, now: Request?, user_id: Str) -> Bool {
  new = now else return false
  previous = was else return new.applicant_id is none or new.applicant_id == user_id
  may_change =
    previous.applicant_id == user_id and previous.status is :waiting and new.status is :waiting
  new.applicant_id == previous.applicant_id and (may_change or asks_the_same(previous, new))
}

fn asks_the_same(a: Request, b: Request) -> Bool {
  a.pole == b.pole and a.watts == b.watts and a.wanted == b.wanted
}
