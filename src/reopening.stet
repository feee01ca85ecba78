// An operator reopens an offer that has expired, on the same terms and with a new deadline.
import calls { Seen }
import server/backend { Staff, Tx, User }
import ../share/status { Offer }
import ./access
import ./entries
import ./offering
import ./offers { Days, Message }
import ./request { Request }
import ./requests { Case, Listed, case_of, listed }
import ./state { State, database }

// All that the decision depends on. The case alone would look the same if other hours had since
// been offered, and had expired too.
pub data ExpiredOffer { case: Case, offer: Offer }

// `obstacle` is why `reopen` would now refuse it. `later` has what the applicant has asked for or
// been given since, which may be for the same machine. That's only a warning.
pub data Prospect { expired: ExpiredOffer, obstacle: Text?, later: List<Listed> }

// It's none unless the request's offer has expired.
export query prospect(staff: Staff, id: Text) -> Prospect? {
  db = database.state()
  user = User.of_staff(staff)
  saved = access.visible_request(db, user, id)
  expired = try expired_offer(db, user, id, saved)
  whole = db.line()
  later = access.later_requests(db, staff, id, saved.owner())
    .map(((other_id, other)) => listed(db, whole, user, other_id, other))
  obstacle = offering.obstacle(db, database.members(), id, saved, expired.offer.hours)
  Prospect { expired, obstacle, later }
}

// Its power was freed when it expired, so it has to find room as a new offer does.
export mutation reopen(
  staff: Staff,
  edit db: State,
  edit tx: Tx,
  seen: Seen<ExpiredOffer>,
  days: Days,
  message: Message,
) {
  // It's open for just the days that were chosen, on the terms that the operator saw.
  claim if succeeds {
    db.requests.row(seen.value.case.id) is some(reopened)
      and reopened.status is :offered(made)
      and made.expires == tx.now + 24h * days
      and made.hours == seen.value.offer.hours
      and reopened.pole == seen.value.case.application.pole
      and reopened.watts == seen.value.case.application.watts
  }

  (id, user) = (seen.value.case.id, User.of_staff(staff))
  saved = access.visible_request(db, user, id)
  expired = expired_offer(db, user, id, saved)
    else fail calls.invalid("{saved.status.sentence()} Only an expired offer can be reopened.")
  seen.check_unchanged(expired)
  offering.make_offer(edit db, edit tx, id, saved, expired.offer.hours, days, :reopened, message)
}

// A closed request doesn't keep the hours that were offered, but its history does.
fn expired_offer(db: State, user: User, id: Str, saved: Request) -> ExpiredOffer? {
  claim if access.is_operator(user) and result is some(expired) {
    entries.is_last_offer(db, id, expired.offer.hours)
  }

  if saved.status is not :closed(:expired) { return none }
  history = access.history(db, user, id)
  some(:offered(offer)) = history.last_where(event => event.status is :offered(_))?.status
    else panic("an offer that has expired is in the history")
  ExpiredOffer { case: case_of(db, user, id, saved), offer }
}
