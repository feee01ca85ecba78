// How an operator records what was connected before the app, puts that in its household's name, and
// ends any connection.
import calls { Seen }
import server/backend { Staff, Tx, User }
import server/private_rows { Private }
import ../share/overloads { not_agreed }
import ./access
import ./applying { Application }
import ./entries
import ./offer_mail
import ./offers { Reason }
import ./poles
import ./quotas
import ./recording_overloads
import ./replacing
import ./request { Request }
import ./requests { Case, case_of }
import ./state { State }
import ./steps { Actor }

// Returns the connection's id. It's in nobody's name, so this is no way to accept for a villager.
// It needn't fit, since it draws its power anyway. Left out, that power would be offered again.
// But that may be a slip, so each hour that it overloads has to be among those that were `agreed`.
export mutation record(
  _: Staff,
  edit db: State,
  edit tx: Tx,
  application: Application,
  agreed: List<Int> = [],
) -> Text {
  // Once it's saved, nothing on its way is over its limit in any other of its hours.
  claim if succeeds {
    db.requests.row(result) is some(saved)
      and recording_overloads.only_overloads(db.requests, db.line(), saved, agreed)
  }

  id = tx.new_id()
  var existing = application.to_request(db, none, tx.now, none)
  whole = db.line()
  overloaded = recording_overloads.overloaded_by(
    db.requests, whole, existing.pole, existing.watts, existing.wanted,
  )
  if not overloaded.all(hour => agreed.has(hour)) {
    fail calls.invalid("That overloads the line, so it wasn't recorded.").with_code(not_agreed)
  }

  existing.status = :connected(existing.wanted)
  db.add_request(edit tx, id, existing, :recorded)
  proof recording_overloads.adding_a_load(old db.requests, db.requests, whole, id, existing, agreed)
  poles.check_offers_still_fit(db)
  db.particulars.insert(id, Private(existing.owner(), application.particulars()))
  prove identical(db.line(), whole)
  id
}

// The hours that `record` needs the operator to agree to.
export query overloaded_hours(_: Staff, db: State, application: Application) -> List<Int> {
  recording_overloads.overloaded_by(
    db.requests,
    db.line(),
    application.pole,
    application.watts,
    application.hours,
  )
}

// It's then the holder's to see and change.
export mutation assign(
  staff: Staff,
  edit db: State,
  edit tx: Tx,
  seen: Seen<Case>,
  holder_id: Text,
) {
  (id, saved) = (seen.value.id, live_connection(db, staff, seen))
  if saved.applicant_id is not none {
    fail calls.invalid(
      "This is already in someone's name. To correct that, disconnect it and record it again."
    )
  }

  holder = tx.members.get(holder_id)
    else fail calls.invalid("There's no such account.", field: "holder_id")
  if holder.disabled {
    fail calls.invalid("That account is disabled.", field: "holder_id")
  }

  // This can't happen, since only its recording is in its history. But no proof knows that, and
  // the rule "a long history only grows as its request moves on" has to be proved of this entry.
  if db.history.count_under(id) >= quotas.max_history {
    panic("a recorded connection has one entry")
  }

  db.save_request(
    edit tx,
    id,
    Request { ..saved, applicant_id: holder_id, is_assigned: true },
    :assigned,
  )
}

export mutation disconnect(
  staff: Staff,
  edit db: State,
  edit tx: Tx,
  seen: Seen<Case>,
  reason: Reason,
) {
  (id, saved) = (seen.value.id, live_connection(db, staff, seen))
  if replacing.open_changes(db.requests, id).first() is some((change_id, change)) {
    prove change_id != id and not change.is_closed()
    db.close_request(edit tx, change_id, change, :dropped, reason)
    if change.status is :offered(_) { offer_mail.add(edit tx, change_id, :disconnection(reason)) }
  }

  // The proof that each entry in the history is true takes these two entries one at a time.
  spec between = db
  spec actor = Actor { id: tx.user_id, is_operator: true, now: tx.now }
  prove entries.are_true(old db, between, actor)
  db.close_request(edit tx, id, saved, :disconnected, reason)
  prove entries.are_true(between, db, actor)
  prove entries.are_true(old db, db, actor)
}

fn live_connection(db: State, staff: Staff, seen: Seen<Case>) -> Request {
  (id, user) = (seen.value.id, User.of_staff(staff))
  saved = access.visible_request(db, user, id)
  if saved.status is not :connected(_) { fail calls.invalid(saved.status.sentence()) }
  seen.check_unchanged(case_of(db, user, id, saved))
  saved
}
