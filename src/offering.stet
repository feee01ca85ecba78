// What any offer needs, whether it's new or reopened, and how it's then made.
import calls
import server/backend { Tx }
import server/members { Members }
import ../share/hours { Hours }
import ../share/status { Offer, disabled_sentence }
import ./applying { check_differs, no_hours }
import ./offer_mail
import ./refusals
import ./replacing
import ./request { Deed, Message, Request }
import ./room
import ./state { State }

// Holds the power and mails the applicant, or else refuses. `hours` is none if none were chosen.
pub fn make_offer(
  edit db: State,
  edit tx: Tx,
  id: Str,
  saved: Request,
  hours: Hours?,
  days: Int,
  deed: Deed,
  message: Message,
) {
  offer = Offer {
    hours: check_conditions(db, tx.members, id, saved, hours),
    expires: tx.now + 24h * days,
  }

  db.hold_power(edit tx, id, Request { ..saved, status: :offered(offer) }, deed, message)
  offer_mail.add(edit tx, id, :offer)
}

// Why `make_offer` would now refuse, if it would.
pub fn obstacle(db: State, accounts: Members, id: Str, saved: Request, hours: Hours) -> Text? {
  {
    _ = check_conditions(db, accounts, id, saved, hours)
    room.check_room(db.requests, db.line(), saved.pole, saved.watts, hours, saved.replaces)
  } catch refusal {
    return refusal.message
  }

  none
}

// Every condition but room on the line, which `State.hold_power` checks as it saves. The first
// that fails is the one that the operator is told. Returns the hours.
fn check_conditions(
  db: State,
  accounts: Members,
  id: Str,
  saved: Request,
  chosen: Hours?,
) -> Hours {
  if is_applicant_disabled(accounts, saved) { fail calls.invalid(disabled_sentence) }
  if not db.poles.has(saved.pole) { fail refusals.no_pole() }
  check_connection(db, id, saved)

  // A reopened offer's hours always pass, but the rule "only an operator offers, and only what was
  // asked for" is proved from this check.
  hours = chosen else fail no_hours()
  if not hours.all(hour => saved.wanted.has(hour)) {
    fail calls.invalid("Offer only hours that were asked for.", field: "hours")
  }

  check_differs(saved, hours)
  hours
}

// `State.rules` has its own test of this, so that a slip here can't get past it.
pub fn is_applicant_disabled(accounts: Members, saved: Request) -> Bool {
  accounts.get(saved.owner())?.disabled == true
}

// While a change was expired, its connection may have ended, been replaced or had another asked
// for.
fn check_connection(db: State, id: Str, saved: Request) {
  replaces = saved.replaces else return
  held = db.requests.get(replaces.id) else panic("a request is never removed")
  if held.connection(replaces.id) != replaces {
    fail calls.invalid("The connection that this would change has since ended or been replaced.")
  }

  // This can't happen, but `valid.are_paired` says nothing of a change that has expired. So the
  // proof that it's paired again once it's reopened needs the check.
  if held.applicant_id is none or held.applicant_id != saved.applicant_id {
    panic("a connection keeps its holder")
  }

  if replacing.open_changes(db.requests, replaces.id).any(entry => entry.0 != id) {
    fail calls.invalid("Its connection now has another change that's waiting or offered.")
  }
}
