// Lemmas that show that reading a request's history in order finds its last offer.
part of entries

// Whichever offer comes last in this list is the request's last.
pub spec fn ends_with_last_offer(db: State, id: Text, events: [Event]) -> Bool {
  opaque

  every i, event in events {
    if event.status is :offered(offer) and has_no_offer_after(events, i) {
      is_last_offer(db, id, offer.hours)
    }
  }
}

spec fn has_no_offer_after(events: [Event], i: Int) -> Bool {
  every j, event in events { j <= i or event.status is not :offered(_) }
}

// `rows` has all of a request's entries, in order, and `events` has what's in each.
pub proof fn reading_in_order(db: State, id: Text, rows: [(Key, Private<Event>)], events: [Event]) {
  require every (key, stored) in rows {
    key.0 == id and identical(db.history.row(key), some(stored))
  }

  require every key: Key {
    if key.0 == id and db.history.row(key) is not none {
      any j in 0..rows.size { rows[j].0 == key }
    }
  }

  require every i in 0..rows.size {
    every j in 0..rows.size {
      if rows[j].0.1 > rows[i].0.1 { j > i }
    }
  }

  require events.size == rows.size
  require every i in 0..rows.size {
    rows[i].1.read(private_rows.read_as(rows[i].1.owner)) == events[i]
  }

  claim ends_with_last_offer(db, id, events)

  prove every i, event in events {
    if event.status is :offered(offer) and has_no_offer_after(events, i) {
      is_last_offer(db, id, offer.hours)
    }
  } by {
    if event.status is :offered(offer) { last_offer_is_at(db, rows[i].0, offer) }
  }
}

proof fn last_offer_is_at(db: State, key: Key, offer: Offer) {
  require offer_at(db, key) == offer
  require every later: Key {
    if later.0 == key.0 and later.1 > key.1 { offer_at(db, later) is none }
  }

  claim is_last_offer(db, key.0, offer.hours)
}
