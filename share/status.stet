// Where a request for power stands.
//
//     waiting ⇄ offered → connected, and from any of those to closed
//
// It's *open* while it's waiting or offered, so a live connection is neither open nor closed. An
// operator can take one whose offer has expired back to offered.
import ./hours { Hours }

pub data Offer { hours: Hours, expires: Moment }

pub type Ending =
  | canceled
  | turned_down
  | declined
  | expired
  | disconnected
  | replaced(by: Text)  // It was a connection, and its holder accepted the change with this id.
  | dropped             // It was a change, and its connection was disconnected.

pub type Status = waiting | offered(Offer) | connected(Hours) | closed(Ending)

// The hours in which a request counts as load.
pub fn Status.held_hours(self) -> List<Int> {
  // An open offer holds its power just as a connection does, and nothing else holds any.
  claim match self {
    :offered(offer) => result == offer.hours
    :connected(hours) => result == hours
    :waiting | :closed(_) => result.is_empty()
  }

  match self {
    :offered(Offer { hours, .. }) | :connected(hours) => hours
    else => []
  }
}

// Says so in a sentence, as for someone who tried to do what can no longer be done.
pub table Status.sentence(self) -> Str {
  :waiting               => "This request is waiting for an offer."
  :offered(_)            => "This request has an open offer."
  :connected(_)          => "This request is already connected."
  :closed(:canceled)     => "This request was canceled."
  :closed(:turned_down)  => "This request was turned down."
  :closed(:declined)     => "This offer was declined."
  :closed(:expired)      => "This offer has expired, and its power is free for others."
  :closed(:disconnected) => "This connection has ended."
  :closed(:replaced(_))  => "These terms were replaced by a change."
  :closed(:dropped)      => "This change was closed, since its connection has ended."
}

pub const disabled_sentence =
  "The applicant's account is disabled, so nobody could accept an offer."
