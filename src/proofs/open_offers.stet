// Lemmas that show that checking each stretch is the same as checking each open offer.
part of open_offers

// To check every open offer, it's enough to check each stretch in the hours when some of its load
// is in offers.
proof fn no_offer_is_missed(requests: Requests, line: Line) {
  require every id in line.in_order() {
    every hour in 0..24 {
      offered(requests, line, id, hour) <= 0 or promised(requests, line, id, hour) <= line.limit(id)
    }
  }

  claim offers_fit(requests, line)

  prove every key: Text {
    if requests.row(key) is some(saved) and saved.status is :offered(offer) {
      every id in line.route(saved.pole) {
        every hour in offer.hours {
          line.in_order().has(id)
            and (watts_added(saved, line, id, hour) == 0 or offered(requests, line, id, hour) > 0)
        }
      }
    }
  }
}

// And a stretch only fails that check if some offer doesn't fit.
proof fn an_offer_is_there(requests: Requests, line: Line, id: Int, hour: Int) {
  require offered(requests, line, id, hour) > 0
  claim if offers_fit(requests, line) { promised(requests, line, id, hour) <= line.limit(id) }

  prove any entry in requests.entries() {
    entry.1.status is :offered(_) and watts_added(entry.1, line, id, hour) > 0
  }
}
