// Checks that the offers that are already open still have their room.
part proofs/open_offers

import ../share/stretches { Stretch }
import ./line { Line }
import ./loads { measure, offered, promised, saved_footprint, watts_added }
import ./request { Request }
import ./state { Requests }

// Whether every open offer could be accepted: each stretch on its way is within its limit, in each
// hour in which the offer adds to its load.
pub spec fn offers_fit(requests: Requests, line: Line) -> Bool {
  every key: Text {
    if requests.row(key) is some(saved) and saved.status is :offered(offer) {
      every id in line.route(saved.pole) {
        every hour in offer.hours {
          watts_added(saved, line, id, hour) == 0
            or promised(requests, line, id, hour) <= line.limit(id)
        }
      }
    }
  }
}

// A stretch that's over its limit in an hour when an open offer counts on it, if there is one.
pub fn overloaded_offer(requests: Requests, line: Line) -> (Stretch, Int)? {
  claim (result is none) == offers_fit(requests, line)
  claim if result is some((stretch, hour)) {
    offered(requests, line, stretch.id, hour) > 0
      and promised(requests, line, stretch.id, hour) > line.limit(stretch.id)
  }

  for stretch in measure(requests, line, line.in_order()) {
    hour = stretch.overloaded_hours().first_where(it => stretch.offered[it] > 0) else continue
    proof an_offer_is_there(requests, line, stretch.id, hour)
    return (stretch, hour)
  }

  proof no_offer_is_missed(requests, line)
  none
}

// Whether an open offer adds to a stretch's load in this hour.
pub fn counts_on(saved: Request, line: Line, id: Int, hour: Int) -> Bool {
  saved.status is :offered(offer)
    and offer.hours.has(hour)
    and line.route(saved.pole).has(id)
    and saved.watts > saved_footprint(saved.would_replace(), line).on(id, hour)
}
