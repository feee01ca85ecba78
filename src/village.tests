// The village that most scenes begin with, and the steps that its people take.
//
//     Turbine (10,000 W) ─┬─ Bazaar (6,000 W) ─┬─ Mill (4,000 W)
//                         │                    └─ School (3,000 W)
//                         └─ Ridge (5,000 W)
import calls { Edit, ExportCall, Seen }
import server/scenarios { TestClient, move_clock, wait }
import ../share/hours { between }
import ../share/status { Offer }
import ../share/stretches { Stretch, turbine }
import ./account { joined, signed_in }
import ./applying { Application }
import ./connections
import ./offers
import ./people { id_of }
import ./poles { Wiring }
import ./reopening { ExpiredOffer }
import ./requests { Case }
import ./supply

pub const bazaar = 1
pub const mill = 2
pub const school = 3
pub const ridge = 4

// Returns the operator who entered it.
pub fn set_up_village() -> TestClient {
  operator = signed_in("admin")
  set_output(operator, 10_000)
  _ = add_pole(operator, "Bazaar", turbine, 6_000)
  _ = add_pole(operator, "Mill", bazaar, 4_000)
  _ = add_pole(operator, "School", bazaar, 3_000)
  _ = add_pole(operator, "Ridge", turbine, 5_000)
  operator
}

// ## The line

pub fn stretch(client: TestClient, id: Int) -> Stretch {
  client.send(Server.supply.stretches()).first_where(it => it.id == id) else panic("no such pole")
}

pub fn wiring_of(client: TestClient, id: Int) -> Wiring {
  pole = stretch(client, id)
  Wiring { name: pole.name, fed_from: pole.route[1], wire_watts: pole.limit }
}

pub fn set_output(operator: TestClient, watts: Int) {
  _ = operator.send(Server.poles.set_output(Edit.of(stretch(operator, turbine).limit, watts)))
}

pub fn add_pole(operator: TestClient, name: Str, fed_from: Int, wire_watts: Int) -> Int {
  operator.send(Server.poles.add(Wiring { name, fed_from, wire_watts }))
}

// The operator agrees to any overload.
pub fn rewire(operator: TestClient, id: Int, fed_from: Int, wire_watts: Int) {
  was = wiring_of(operator, id)
  wiring = Wiring { ..was, fed_from, wire_watts }

  // If that's refused, the change itself has to be too.
  agreed = operator.send(Server.poles.overloads_after(id, wiring)) catch _ { [] }
  _ = operator.send(Server.poles.change(id, Edit.of(was, wiring), agreed: agreed))
}

pub fn remove_pole(operator: TestClient, id: Int) {
  operator.send(Server.poles.remove(id, Seen.of(wiring_of(operator, id))))
}

// ## Requests

pub fn application(pole: Int, watts: Int, hours: [Int], title: Str = "Rice huller") -> Application {
  Application { purpose: :mill, title, pole, watts, hours }
}

// Returns the request's id.
pub fn apply(villager: TestClient, pole: Int, watts: Int, hours: [Int]) -> Text {
  villager.send(Server.applying.apply(application(pole, watts, hours)))
}

// Returns the change's id.
pub fn ask_for_change(villager: TestClient, id: Str, pole: Int, watts: Int, hours: [Int]) -> Text {
  villager.send(Server.applying.ask_for_change(id, application(pole, watts, hours)))
}

pub fn look_up(client: TestClient, id: Str) -> Case {
  client.send(Server.requests.one(id)).listed.case
}

pub fn seen(client: TestClient, id: Str) -> Seen<Case> { Seen.of(look_up(client, id)) }

pub fn edit_watts(villager: TestClient, id: Str, watts: Int) {
  was = look_up(villager, id).application
  _ = villager.send(Server.applying.change(id, Edit.of(was, Application { ..was, watts })))
}

pub fn cancel(villager: TestClient, id: Str) { villager.send(Server.applying.cancel(id)) }

// ## Offers

pub fn offer(operator: TestClient, id: Str, hours: [Int], days: Int = 3) {
  operator.send(Server.offers.make(seen(operator, id), hours, days, ""))
}

pub fn turn_down(operator: TestClient, id: Str, reason: Str = "No") {
  operator.send(Server.offers.turn_down(seen(operator, id), reason))
}

pub fn withdraw(operator: TestClient, id: Str, reason: Str = "The river is low") {
  operator.send(Server.offers.withdraw(seen(operator, id), reason))
}

// Any offers that are then due have expired when this returns.
pub fn let_days_pass(days: Int) {
  move_clock(24h * days)
  wait(3s)
}

// The call that reopens a request's last offer. It makes one up for a request that has had none.
pub fn reopening_of(
  operator: TestClient,
  id: Str,
  days: Int = 3,
  message: Str = "",
) -> ExportCall<()> {
  detail = operator.send(Server.requests.one(id))
  var last = Offer { hours: [0], expires: Moment.epoch() }
  for entry in detail.history {
    if entry.status is :offered(made) { last = made }
  }

  shown = ExpiredOffer { case: detail.listed.case, offer: last }
  Server.reopening.reopen(Seen.of(shown), days, message)
}

pub fn reopen(operator: TestClient, id: Str, days: Int = 3, message: Str = "") {
  operator.send(reopening_of(operator, id, days: days, message: message))
}

pub fn accept(villager: TestClient, id: Str) {
  villager.send(Server.offers.accept(seen(villager, id)))
}

pub fn decline(villager: TestClient, id: Str) {
  villager.send(Server.offers.decline(seen(villager, id)))
}

// ## Connections

// Takes a request all the way from applying to accepting, and returns its id.
pub fn connect(
  operator: TestClient,
  villager: TestClient,
  pole: Int,
  watts: Int,
  hours: [Int],
) -> Text {
  id = apply(villager, pole, watts, hours)
  offer(operator, id, hours)
  accept(villager, id)
  id
}

// Asks for these terms and is offered them. Returns the change's id.
pub fn offer_change(
  operator: TestClient,
  villager: TestClient,
  id: Str,
  pole: Int,
  watts: Int,
  hours: [Int],
) -> Text {
  change = ask_for_change(villager, id, pole, watts, hours)
  offer(operator, change, hours)
  change
}

// The operator agrees to any overload.
pub fn record_load(operator: TestClient, pole: Int, watts: Int, hours: [Int]) -> Text {
  operator.send(
    Server.connections.record(application(pole, watts, hours, title: "Old houses"), agreed: hours)
  )
}

pub fn assign(operator: TestClient, id: Str, holder_id: Str) {
  operator.send(Server.connections.assign(seen(operator, id), holder_id))
}

pub fn disconnect(operator: TestClient, id: Str, reason: Str = "Unpaid bills") {
  operator.send(Server.connections.disconnect(seen(operator, id), reason))
}

// ## People

pub fn set_disabled(operator: TestClient, name: Str, is_disabled: Bool) {
  operator.send(Server.people.set_disabled(id_of(operator, name), is_disabled))
}

// ## Where scenes often start

// Returns the operator, Sita, and the id of her huller, which is 3,000 W at Mill, 9 am–noon.
pub fn set_up_huller() -> (TestClient, TestClient, Text) {
  (operator, sita) = (set_up_village(), joined("sita"))
  huller = connect(operator, sita, mill, 3_000, [9, 10, 11])
  (operator, sita, huller)
}

// The same, with the turbine 2,000 W over at 9 am.
pub fn set_up_dry_season() -> (TestClient, TestClient, Text) {
  (operator, sita, huller) = set_up_huller()
  _ = record_load(operator, ridge, 4_000, [9])
  set_output(operator, 5_000)
  (operator, sita, huller)
}

// Returns the operator, Sita, her connection of 3,000 W at Mill, 9 am–noon, and its change to
// 4,000 W, 9 am–1 pm, whose offer has expired.
pub fn set_up_expired_change() -> (TestClient, TestClient, Text, Text) {
  (operator, sita, huller) = set_up_huller()
  id = offer_change(operator, sita, huller, mill, 4_000, between(9, 13))
  let_days_pass(3)
  (operator, sita, huller, id)
}

// Returns the operator, Sita, and her request for 3,000 W at Mill, 9 am–1 pm. She has been offered
// 9 am–noon for one day.
pub fn set_up_offer() -> (TestClient, TestClient, Text) {
  (operator, sita) = (set_up_village(), joined("sita"))
  id = apply(sita, mill, 3_000, between(9, 13))
  offer(operator, id, between(9, 12), days: 1)
  (operator, sita, id)
}

// At 6 pm, 4,500 W is connected. At 7 pm it's 3,000 W, and an offer holds 2,000 W more. The request
// that's waiting counts for nothing.
pub fn set_up_evening() -> (TestClient, TestClient) {
  (operator, sita) = (set_up_village(), joined("sita"))
  _ = record_load(operator, ridge, 3_000, [18, 19])
  _ = record_load(operator, school, 1_500, [18])
  offer(operator, apply(sita, mill, 2_000, [19, 20]), [19], days: 1)
  _ = apply(sita, mill, 700, [19])
  (operator, sita)
}
