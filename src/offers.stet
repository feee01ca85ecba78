// An operator answers a request with an offer, and its applicant answers that.
import calls { Seen }
import server/backend { Staff, Tx, User }
import ../share/hours { to_hours }
import ../share/status { Offer, Status }
import ./access
import ./applying { check_is_waiting }
import ./offer_mail
import ./offering { make_offer }
import ./request { Request }
import ./requests { Case, case_of }
import ./state { State }

pub type Message = request.Message

pub type Reason = Text
  where not it.is_blank() and it.char_count() <= 500, "Give a reason, in up to 500 characters."

pub type Days = Int where 1 <= it <= 30, "An offer can be open for 1 to 30 days."

// What the operator's screen showed as spare may be out of date, so this looks again.
export mutation make(
  staff: Staff,
  edit db: State,
  edit tx: Tx,
  seen: Seen<Case>,
  hours: List<Int>,
  days: Days,
  message: Message,
) {
  // It's open for just the days that were chosen, and has just the hours.
  claim if succeeds {
    db.requests.row(seen.value.id)?.status is some(:offered(made))
      and made.expires == tx.now + 24h * days
      and every hour: Int { made.hours.has(hour) == hours.has(hour) }
  }

  saved = waiting_request(db, staff, seen)
  make_offer(edit db, edit tx, seen.value.id, saved, to_hours(hours), days, :offered, message)
}

export mutation turn_down(
  staff: Staff,
  edit db: State,
  edit tx: Tx,
  seen: Seen<Case>,
  reason: Reason,
) {
  saved = waiting_request(db, staff, seen)
  db.close_request(edit tx, seen.value.id, saved, :turned_down, reason)
}

// The request goes back to waiting, in its old place.
export mutation withdraw(
  staff: Staff,
  edit db: State,
  edit tx: Tx,
  seen: Seen<Case>,
  reason: Reason,
) {
  (id, user) = (seen.value.id, User.of_staff(staff))
  saved = access.visible_request(db, user, id)
  _ = open_offer(saved, tx.now)
  seen.check_unchanged(case_of(db, user, id, saved))
  db.save_request(edit tx, id, Request { ..saved, status: :waiting }, :withdrew, reason)
  offer_mail.add(edit tx, id, :withdrawal(reason))
}

// The offer has counted as load since it was made, so there's no need to look for room.
export mutation accept(user: User, edit db: State, edit tx: Tx, seen: Seen<Case>) {
  id = seen.value.id
  saved = access.own_request(db, user, id)
  offer = open_offer(saved, tx.now)
  seen.check_unchanged(case_of(db, user, id, saved))
  db.connect(edit tx, id, saved, offer)
}

export mutation decline(user: User, edit db: State, edit tx: Tx, seen: Seen<Case>) {
  id = seen.value.id
  saved = access.own_request(db, user, id)
  _ = open_offer(saved, tx.now)
  seen.check_unchanged(case_of(db, user, id, saved))
  db.close_request(edit tx, id, saved, :declined)
}

// The server runs this at an offer's deadline. Its power stays held until then, so it can't be
// promised twice even if this runs late or the clock is set back.
pub fn expire(edit db: State, edit tx: Tx, id: Str) {
  saved = db.requests.get(id) else panic("a row that's due is there")
  if saved.status is :offered(offer) and offer.expires <= tx.now {
    db.close_request(edit tx, id, saved, :expired)
  }
}

fn waiting_request(db: State, staff: Staff, seen: Seen<Case>) -> Request {
  (id, user) = (seen.value.id, User.of_staff(staff))
  saved = access.visible_request(db, user, id)
  check_is_waiting(saved)
  seen.check_unchanged(case_of(db, user, id, saved))
  saved
}

// `expire` may not have run yet, so this looks at the deadline itself.
fn open_offer(saved: Request, now: Moment) -> Offer {
  claim succeeds == (saved.status is :offered(open) and now < open.expires)

  match saved.status {
    :offered(offer) if now < offer.expires => offer
    :offered(_) => fail calls.invalid(Status.closed(:expired).sentence())
    :waiting => fail calls.invalid("There's no open offer. The request is waiting for one.")
    else => fail calls.invalid(saved.status.sentence())
  }
}
