// Lemmas that show that each kind of transaction keeps the saved data valid.
part of valid

// ## Reading the line

// What's true of the line that was read is true of any other that could have been.
pub proof fn one_line_is_joined_up(whole: Line, poles: Poles) {
  require has_poles(whole, poles)
  claim is_joined_up(poles) == whole.is_joined_up()

  prove every other: Line {
    if has_poles(other, poles) and whole.is_joined_up() { other.is_joined_up() }
  } by {
    line.same_poles_have_same_routes(whole, other)
  }
}

pub proof fn one_line_fits(requests: Requests, whole: Line, poles: Poles) {
  require has_poles(whole, poles)
  claim offers_fit(requests, poles, whole.output) == open_offers.offers_fit(requests, whole)

  prove every other: Line {
    if has_poles(other, poles)
        and other.output == whole.output
        and open_offers.offers_fit(requests, whole) {
      open_offers.offers_fit(requests, other)
    }
  } by {
    line.same_poles_have_same_routes(whole, other)
    loads.same_ways_have_same_loads(requests, whole, other)
  }
}

pub proof fn same_poles(before: Poles, after: Poles) {
  claim if every id: Int { before.row(id) == after.row(id) } {
    is_joined_up(before) == is_joined_up(after)
  }
}

// ## Changing it

// `whole` is the line as it was in `before`. Changing a pole that's already there may overload an
// offer, so that has to be checked afterward.
pub proof fn saving_a_pole(before: State, after: State, whole: Line, id: Int, fed_from: Int) {
  require has_poles(whole, before.poles) and whole.output == before.output
  require after.poles.differs_only_at(before.poles, id)
    and after.poles.row(id)?.fed_from == fed_from
  require not whole.route(fed_from).is_empty() and not whole.route(fed_from).has(id)
  claim if is_valid(before) { is_joined_up(after.poles) }
  claim if is_valid(before) and before.poles.row(id) is none {
    offers_fit(before.requests, after.poles, before.output)
  }

  idle_pole(before.requests, whole, before.poles, after.poles, id)
  prove every other: Line {
    if has_poles(other, after.poles) and whole.is_joined_up() { other.is_joined_up() }
  } by {
    line.stays_joined_up(whole, other, id, fed_from)
  }
}

pub proof fn removing_a_pole(before: State, after: State, whole: Line, id: Int) {
  require has_poles(whole, before.poles) and whole.output == before.output
  require after.poles.differs_only_at(before.poles, id) and after.poles.row(id) is none
  require every _, pole in whole.poles { pole.fed_from != id }
  claim if is_valid(before) { is_joined_up(after.poles) }
  claim if is_valid(before) and are_on_poles(before.requests, after.poles) {
    offers_fit(before.requests, after.poles, before.output)
  }

  idle_pole(before.requests, whole, before.poles, after.poles, id)
  prove every other: Line {
    if has_poles(other, after.poles) and whole.is_joined_up() { other.is_joined_up() }
  } by {
    line.removing_an_end_keeps_routes(whole, other, id)
  }
}

// Whether every request that isn't closed has a way back that doesn't pass through this pole.
spec fn is_idle(requests: Requests, whole: Line, id: Int) -> Bool {
  every key: Text {
    if requests.row(key) is some(saved) and not saved.is_closed() {
      not whole.route(saved.pole).is_empty() and not whole.route(saved.pole).has(id)
    }
  }
}

// Adding or removing such a pole makes no difference to any offer.
proof fn idle_pole(requests: Requests, whole: Line, before: Poles, after: Poles, id: Int) {
  require has_poles(whole, before) and after.differs_only_at(before, id)
  claim if is_idle(requests, whole, id)
      and are_paired(requests)
      and offers_fit(requests, before, whole.output) {
    offers_fit(requests, after, whole.output)
  }

  prove every other: Line {
    if has_poles(other, after)
        and other.output == whole.output
        and is_idle(requests, whole, id)
        and are_paired(requests)
        and open_offers.offers_fit(requests, whole) {
      open_offers.offers_fit(requests, other)
    }
  } by {
    prove every key: Text {
      if requests.row(key) is some(saved) and not saved.is_closed() {
        other.route(saved.pole) == whole.route(saved.pole)
      }
    } by {
      if requests.row(key) is some(saved) and not saved.is_closed() {
        prove other.is_way(whole.route(saved.pole))
      }
    }

    loads.same_ways_have_same_loads(requests, whole, other)
  }
}

// ## Saving a request

// One that's saved with no more power than it held overloads nothing, and takes no room from any
// offer.
pub proof fn saving_a_request(before: State, after: Requests, id: Text) {
  require after.differs_only_at(before.requests, id)

  spec adds_nothing = after.row(id) is some(saved)
    and saved.status is not :offered(_)
    and not steps.adds_load(before.requests.row(id), saved)
    and (saved.status is not :connected(_) or before.requests.row(id)?.status == saved.status)
  claim if adds_nothing {
    adds_no_overload(before.requests, after, before.poles, before.output)
      and connects_no_overload(before.requests, after, before.poles, before.output)
  }

  claim if adds_nothing and offers_fit(before.requests, before.poles, before.output) {
    offers_fit(after, before.poles, before.output)
  }

  // No stretch's load goes up.
  prove every other: Line {
    every stretch: Int {
      every hour: Int {
        not adds_nothing
          or promised(after, other, stretch, hour)
            <= promised(before.requests, other, stretch, hour)
      }
    }
  }

  prove every other: Line {
    every stretch: Int {
      every hour: Int {
        not adds_nothing
          or connected(after, other, stretch, hour)
            <= connected(before.requests, other, stretch, hour)
      }
    }
  }
}

// Whether `after` is `before` with this offer accepted. `between` is as it was once any connection
// that the offer replaces had been closed.
spec fn is_accepted(before: Requests, between: Requests, after: Requests, id: Text) -> Bool {
  before.row(id) is some(saved)
    and saved.status is :offered(offer)
    and after.differs_only_at(between, id)
    and after.row(id) == Request { ..saved, status: :connected(offer.hours) }
    and if saved.replaces is some(replaces) {
      between.differs_only_at(before, replaces.id)
        and before.row(replaces.id)?.connection(replaces.id) == replaces
        and between.row(replaces.id)?.status is some(:closed(_))
    } else {
      identical(between, before)
    }
}

// Accepting takes no more than was held. What's connected only grows where the offer held power,
// and there the whole load was within the limit.
pub proof fn accepting_an_offer(before: State, between: Requests, after: Requests, id: Text) {
  require is_accepted(before.requests, between, after, id)
  claim adds_no_overload(before.requests, after, before.poles, before.output)
  claim if is_valid(before) { offers_fit(after, before.poles, before.output) }
  claim if is_valid(before) {
    connects_no_overload(before.requests, after, before.poles, before.output)
  }

  claim if is_valid(before) and before.requests.row(id) is some(saved) {
    every line: Line {
      if has_poles(line, before.poles) and line.output == before.output {
        room.carries(after, line, saved)
      }
    }
  }

  prove every line: Line {
    every stretch: Int {
      every hour: Int {
        promised(after, line, stretch, hour) <= promised(before.requests, line, stretch, hour)
      }
    }
  } by {
    accepting_on_a_stretch(before.requests, between, after, id, line, stretch, hour)
  }

  prove every line: Line {
    if open_offers.offers_fit(before.requests, line) {
      every stretch: Int {
        every hour: Int {
          connected(after, line, stretch, hour)
            <= max(line.limit(stretch), connected(before.requests, line, stretch, hour))
        }
      }
    }
  } by {
    prove every stretch: Int {
      every hour: Int {
        connected(after, line, stretch, hour)
          <= max(line.limit(stretch), connected(before.requests, line, stretch, hour))
      }
    } by {
      accepting_on_a_stretch(before.requests, between, after, id, line, stretch, hour)
    }
  }
}

proof fn accepting_on_a_stretch(
  before: Requests,
  between: Requests,
  after: Requests,
  id: Text,
  line: Line,
  stretch: Int,
  hour: Int,
) {
  require is_accepted(before, between, after, id)
  claim promised(after, line, stretch, hour) <= promised(before, line, stretch, hour)
  claim if open_offers.offers_fit(before, line) {
    connected(after, line, stretch, hour)
      <= max(line.limit(stretch), connected(before, line, stretch, hour))
  }

  prove connected(after, line, stretch, hour) <= promised(after, line, stretch, hour)

  saving_moves_the_sums(between, after, id, line, stretch, hour)
  if before.row(id)?.replaces is some(replaces) {
    saving_moves_the_sums(before, between, replaces.id, line, stretch, hour)
  }
}

proof fn saving_moves_the_sums(
  before: Requests,
  after: Requests,
  id: Text,
  line: Line,
  stretch: Int,
  hour: Int,
) {
  require after.differs_only_at(before, id)
  claim if before.row(id) is some(was) and after.row(id) is some(now) {
    promised(after, line, stretch, hour) - promised(before, line, stretch, hour)
      == loads.watts_added(now, line, stretch, hour) - loads.watts_added(was, line, stretch, hour)
  }

  claim if before.row(id) is some(was) and after.row(id) is some(now) {
    connected(after, line, stretch, hour) - connected(before, line, stretch, hour)
      == watts_connected(now, line, stretch, hour) - watts_connected(was, line, stretch, hour)
  }
}

// This carries what `room.hold` claims of the line that was read over to any other.
pub proof fn holding_power(before: Requests, after: Requests, whole: Line, poles: Poles) {
  require has_poles(whole, poles)
  require every id: Int {
    every hour: Int {
      promised(after, whole, id, hour) <= max(whole.limit(id), promised(before, whole, id, hour))
    }
  }

  claim adds_no_overload(before, after, poles, whole.output)
  claim offers_fit(before, poles, whole.output) == open_offers.offers_fit(before, whole)
  claim offers_fit(after, poles, whole.output) == open_offers.offers_fit(after, whole)

  one_line_fits(before, whole, poles)
  prove every other: Line {
    if has_poles(other, poles) and other.output == whole.output {
      every id: Int {
        every hour: Int {
          promised(after, other, id, hour)
            <= max(other.limit(id), promised(before, other, id, hour))
        }
      }
    }
  } by {
    line.same_poles_have_same_routes(whole, other)
    loads.same_ways_have_same_loads(before, whole, other)
  }
}

// An offer connects nothing.
pub proof fn offering(before: Requests, after: Requests, id: Text, poles: Poles, output: Int) {
  require after.differs_only_at(before, id)
  claim if after.row(id)?.status is some(:offered(_)) {
    connects_no_overload(before, after, poles, output)
  }

  prove every line: Line {
    every stretch: Int {
      every hour: Int {
        after.row(id)?.status is not some(:offered(_))
          or connected(after, line, stretch, hour) <= connected(before, line, stretch, hour)
      }
    }
  }
}
