// How an operator enters the turbine's output and the line of poles.
import calls { Edit, Seen }
import unicode
import server/backend { Staff }
import ../share/overloads { not_agreed }
import ../share/watts { Output, Watts }
import ./account
import ./line { Line, Pole }
import ./move_overloads
import ./open_offers
import ./refusals
import ./state { State }
import ./valid

pub type PoleName = line.PoleName

// A pole, as its form has it.
pub data Wiring { name: PoleName, fed_from: Int, wire_watts: Watts }

fn Wiring.new(pole: Pole) -> Wiring {
  Wiring { name: pole.name, fed_from: pole.fed_from, wire_watts: pole.wire_watts }
}

export mutation set_output(_: Staff, edit db: State, output: Edit<Output>) -> Output {
  db.output = output.over(db.output)
  check_offers_still_fit(db)
  db.output
}

// Returns the new pole's id.
export mutation add(_: Staff, edit db: State, wiring: Wiring) -> Int {
  db.last_pole_id += 1
  id = db.last_pole_id

  // This can't happen. The proof that open offers still fit needs to know that no wire is replaced.
  if db.poles.has(id) { panic("a new id isn't in use") }

  save(edit db, id, wiring)
  id
}

// If it's a move, each overload that it starts or worsens has to be among those that were `agreed`.
export mutation change(
  _: Staff,
  edit db: State,
  id: Int,
  change: Edit<Wiring>,
  agreed: List<Overload> = [],
) -> Wiring {
  (was, before) = (saved_pole(db, id), db.line())
  wiring = change.over(Wiring(was))
  save(edit db, id, wiring)
  check_offers_still_fit(db)
  is_move = wiring.fed_from != was.fed_from
  if is_move and not overloads_since(db, before).all(overload => agreed.has(overload)) {
    fail calls.invalid("That overloads the line, so it wasn't moved.").with_code(not_agreed)
  }

  wiring
}

// `peak` is the wire's load in its busiest hour.
pub data Overload { pole_name: Text, limit: Int, peak: Int }

// The overloads that `change` would start or worsen. This refuses any wiring that `change` would.
export query overloads_after(_: Staff, db: State, id: Int, wiring: Wiring) -> List<Overload> {
  _ = saved_pole(db, id)
  var trial = copy db

  // allow(lost-edit): It's a dry run.
  save(edit trial, id, wiring)
  check_offers_still_fit(trial)
  overloads_since(trial, db.line())
}

fn overloads_since(db: State, before: Line) -> List<Overload> {
  move_overloads.worsened(db.requests, before, db.line()).map(wire => Overload {
    pole_name: wire.name,
    limit: wire.limit,
    peak: wire.load[wire.busiest_hour()],
  })
}

export mutation remove(_: Staff, edit db: State, id: Int, seen: Seen<Wiring>) {
  pole = saved_pole(db, id)
  seen.check_unchanged(Wiring(pole))
  whole = db.line()
  if whole.poles.values().first_where(other => other.fed_from == id) is some(next) {
    fail calls.invalid("{pole.name} feeds {next.name}. Move or remove that pole first.")
  }

  if db.is_pole_in_use(id) {
    fail calls.invalid("{pole.name} has connections or open requests. Close those first.")
  }

  db.poles.remove(id)
  proof valid.removing_a_pole(old db, db, whole, id)
}

fn saved_pole(db: State, id: Int) -> Pole {
  db.poles.get(id) else fail calls.not_found("That pole has been removed.")
}

fn save(edit db: State, id: Int, wiring: Wiring) {
  Wiring { name, fed_from, wire_watts } = wiring
  check_name_is_free(db, id, name)
  whole = db.line()
  feed = whole.route(fed_from)
  if feed.is_empty() {
    fail calls.invalid("That pole is no longer on the line. Choose another.", field: "fed_from")
  }

  if feed.has(id) {
    fail calls.invalid("A pole can't be fed by itself, or by one that it feeds.", field: "fed_from")
  }

  db.poles.put(id, Pole { name, fed_from, wire_watts })
  proof valid.saving_a_pole(old db, db, whole, id, fed_from)
}

// Villagers choose their pole by its name.
fn check_name_is_free(db: State, id: Int, name: Str) {
  (whole, wanted) = (db.line(), unicode.name_key(name))
  if whole.in_order().any(other => other != id and unicode.name_key(whole.name(other)) == wanted) {
    fail calls.invalid("That name is already on the line. Choose another.", field: "name")
  }
}

// More may be connected than a limit allows, since that's a fact to record. But an open offer can
// be accepted at any moment, so it has to be withdrawn first.
pub fn check_offers_still_fit(db: State) {
  claim succeeds == valid.offers_fit(db.requests, db.poles, db.output)

  whole = db.line()
  proof valid.one_line_fits(db.requests, whole, db.poles)
  (stretch, hour) = open_offers.overloaded_offer(db.requests, whole) else return
  offers = db.requests.all()
    .values()
    .filter(saved => open_offers.counts_on(saved, whole, stretch.id, hour))
  name =
    account.name_of(db, offers.last()?.applicant_id else panic("an offer counts on that stretch"))
  fail refusals.offer_in_the_way(name, stretch, hour)
}
