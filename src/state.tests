// These tests break each rule on purpose. The mutations never do, so nothing else would notice if a
// rule were weakened or removed.
import ../share/connection { Connection }
import ../share/status { Status }

// The turbine gives 1,000 W. It feeds pole 1 by a wire of 600 W, and that feeds pole 2 by 800 W.
fn sample() -> State {
  var village = State { output: 1_000 }
  put_pole(edit village, 1, fed_from: 0, wire_watts: 600)
  put_pole(edit village, 2, fed_from: 1, wire_watts: 800)
  village.requests.insert("waiting", request_by("sita", :waiting))
  village.requests.insert("offered", request_by("sita", offer_of([18])))
  village.requests.insert("large", Request { ..request_by("hari", :waiting), watts: 401 })
  village.requests.insert("live", Request { ..request_by("gita", :connected([6])), watts: 50 })
  village.requests.insert("change", change_by("gita", offer_of([6])))
  village.particulars.insert("waiting", particulars("Lights"))
  village.particulars.insert("offered", particulars("Lights"))
  village.history.insert(("waiting", "1"), event("sita"))
  village
}

// It asks for 200 W at pole 2, from 6 pm to 8 pm.
fn request_by(take applicant_id: Text?, take status: Status) -> Request {
  Request { applicant_id, pole: 2, watts: 200, wanted: [18, 19], status, made: Moment.epoch() }
}

// It asks for 80 W from 6 am to 8 am, in place of a connection's 50 W from 6 am to 7 am.
fn change_by(take applicant_id: Text?, take status: Status) -> Request {
  replaces = Connection { id: "live", pole: 2, watts: 50, hours: [6] }
  Request { ..request_by(applicant_id, status), watts: 80, wanted: [6, 7], replaces }
}

const deadline = Moment.epoch() + 24h

fn offer_of(take hours: List<Int>) -> Status { :offered(Offer { hours, expires: deadline }) }

fn set_status(edit db: State, id: Str, status: Status) {
  _ = db.requests.update(id, saved => { saved.status = status })
}

fn particulars(title: Str, owner: Str = "sita") -> Private<Particulars> {
  Private(owner, Particulars { title, purpose: :home, phone: "", note: "" })
}

fn event(owner: Str) -> Private<Event> {
  Private(owner, Event {
    at: Moment.epoch(),
    by_id: "sita",
    deed: :applied,
    status: :waiting,
    message: "",
  })
}

fn put_pole(edit db: State, id: Int, fed_from: Int = 0, wire_watts: Int = 100) {
  db.poles.put(id, Pole { name: "Pole {id}", fed_from, wire_watts })
}

// Returns the rule that stops `user_id` from making this edit, or "". Only Ram is an operator.
fn broken_rule(
  user_id: Str,
  now: Moment = Moment.epoch(),
  before: State = sample(),
  make_edit: fn(edit State),
) -> Text {
  role = if user_id == "ram" { Role.operator } else { Role.villager }
  var after = copy before, tx = saved_state.fake_tx(user_id, now, role.rank())
  make_edit(edit after)
  saved_state.run_rules(before, after, edit tx)
  if tx.broken_rule is some(error) { "{error.text()}" } else { "" }
}

test "only an operator can set someone else's name" {
  expect broken_rule(each("sita", "ram"), db => db.names.put("sita", "Sita")) == ""
  expect broken_rule("hari", db => db.names.put("sita", "Sita")).contains("someone else's name")
}

test "only an operator changes the turbine or the line" {
  expect broken_rule("ram", db => { db.output = 2_000 }) == ""
  expect broken_rule("ram", db => put_pole(edit db, 3)) == ""
  expect broken_rule("sita", db => { db.output = 2_000 }).contains("only an operator")
  expect broken_rule("sita", db => put_pole(edit db, 3)).contains("only an operator")
}

test "every pole has a way back to the turbine" {
  expect broken_rule("ram", db => put_pole(edit db, 1, fed_from: each(1, 2, 9)))
    .contains("way back")
  expect broken_rule("ram", db => db.poles.remove(1)).contains("way back")
}

test "only the applicant says what they ask for" {
  (sitas, rule) = (request_by("sita", :waiting), "only the applicant says")
  expect broken_rule("sita", db => db.requests.put("new", sitas)) == ""
  expect broken_rule(each("hari", "ram"), db => db.requests.put("new", sitas)).contains(rule)
  expect broken_rule(each("hari", "ram"), db => db.requests.put("new", request_by(none, :waiting)))
    .contains(rule)

  edited = each(
    Request { ..sitas, watts: 1 },
    Request { ..sitas, pole: 1 },
    Request { ..sitas, wanted: [3] },
  )
  expect broken_rule("sita", db => db.requests.put("waiting", edited)) == ""
  expect broken_rule("ram", db => db.requests.put("waiting", edited)).contains(rule)
  expect broken_rule("hari", db => db.requests.put("waiting", request_by("hari", :waiting)))
    .contains(rule)
  expect broken_rule("sita", db => db.requests.remove("waiting")).contains(rule)
}

test "only the applicant can reword a request, and nobody can change its history" {
  expect broken_rule("sita", db => db.particulars.put("waiting", particulars("TV"))) == ""
  expect broken_rule("ram", db => db.particulars.put("waiting", particulars("TV")))
    .contains("reword")
  expect broken_rule("sita", db => db.particulars.put("offered", particulars("TV")))
    .contains("reword")
  expect broken_rule("sita", db => db.particulars.remove("waiting")).contains("reword")
  expect broken_rule("ram", db => db.history.remove(("waiting", "1"))).contains("history")
  expect broken_rule("sita", db => db.history.put(("waiting", "1"), event("hari")))
    .contains("history")
}

test "a request's private rows belong to its applicant" {
  rule = "belong to its applicant"
  expect broken_rule("ram", db => db.history.put(("waiting", "2"), event("sita"))) == ""
  expect broken_rule("ram", db => db.history.put(("waiting", "2"), event(each("ram", ""))))
    .contains(rule)
  expect broken_rule("ram", db => db.history.put(("missing", "2"), event("sita"))).contains(rule)
  expect broken_rule(
    "sita",
    db => db.particulars.put(each("waiting", "missing"), particulars("TV", owner: "hari")),
  ).contains(rule)
}

// She has made two already that day.
test "nobody makes too many requests in a day, or gives one another date" {
  (rule, sitas) = ("nobody makes too many requests in a day", request_by("sita", :waiting))
  (count, expected) = each((18, ""), (19, rule))
  added = broken_rule("sita", db => {
    for i in 0..count { db.requests.put("new {i}", sitas) }
  })

  expect added == expected
  misdated = Request { ..sitas, made: Moment.epoch() - 1ms }
  expect broken_rule("sita", db => db.requests.put(each("new", "waiting"), misdated)) == rule
}

// It has one entry already.
test "a long history only grows as its request moves on" {
  rule = "a long history only grows as its request moves on"
  (count, status, expected) =
    each((29, Status.waiting, ""), (30, Status.waiting, rule), (30, Status.closed(:canceled), ""))
  added = broken_rule("sita", db => {
    set_status(edit db, "waiting", status)
    for i in 0..count { db.history.put(("waiting", "new {i}"), event("sita")) }
  })

  expect added == expected
}

test "unless a request is closed, its pole is on the line" {
  adrift = Request { ..request_by("sita", :waiting), pole: 9 }
  expect broken_rule("sita", db => db.requests.put("new", adrift)).contains("pole is on the line")
  expect broken_rule("ram", db => db.poles.remove(2)).contains("pole is on the line")
}

test "only an operator offers, and only what was asked for" {
  rule = "only an operator offers"
  expect broken_rule("ram", db => set_status(edit db, "waiting", offer_of([19]))) == ""
  expect broken_rule("sita", db => set_status(edit db, "waiting", offer_of([19]))).contains(rule)
  expect broken_rule("ram", db => set_status(edit db, "waiting", offer_of([20]))).contains(rule)
  expect broken_rule("ram", db => set_status(edit db, "offered", offer_of([19]))).contains(rule)
  moved = Status.offered(Offer { hours: [18], expires: deadline + each(-1ms, 1ms) })
  expect broken_rule("ram", db => set_status(edit db, "offered", moved)).contains(rule)
}

test "only an operator reopens an offer, and only one that has expired" {
  (user_id, ending, rule) = each(
    ("ram", Ending.expired, ""),
    ("sita", Ending.expired, "only an operator offers, and only what was asked for"),
    ("ram", Ending.declined, "only an operator offers, and only what was asked for"),
    ("ram", Ending.canceled, "only an operator offers, and only what was asked for"),
  )
  expect broken_rule_after(ending, user_id, offer_of([18])) == rule
}

test "an expired offer's request goes nowhere else" {
  expect broken_rule_after(:expired, each("ram", "sita"), :waiting).contains("nobody else ends")
  expect broken_rule_after(:expired, "sita", :connected([18])).contains("applicant accepts")
}

// Returns the rule that stops `user_id` from giving this status to a request that has ended, or "".
fn broken_rule_after(ending: Ending, user_id: Str, status: Status) -> Text {
  var before = sample()
  set_status(edit before, "offered", :closed(ending))
  broken_rule(user_id, before: before, db => set_status(edit db, "offered", status))
}

test "no offer is made to a disabled account" {
  var before = sample(), tx = saved_state.fake_tx("ram", Moment.epoch(), Role.operator.rank())
  bo = members.add_account(edit tx, "bo@example.com", members.no_password(), database).to_member()
  members.disable(edit tx, bo.id, members.allowed_by_app(), database)
  before.requests.insert("new", request_by(bo.id, :waiting))
  var after = copy before
  set_status(edit after, "new", offer_of([19]))
  saved_state.run_rules(before, after, edit tx)
  expect tx.broken_rule is some(error)
    and "{error.text()}" == "no offer is made to a disabled account"
}

test "only an operator gives a connection a holder, once, and only an account that isn't disabled" {
  (nobody, sita): (Text?, Text?) = (none, "sita")
  (role, holder, is_disabled, status, watts, rule) = each(
    (Role.operator, nobody, false, Status.connected([3]), 200, ""),
    (Role.villager, nobody, false, Status.connected([3]), 200, "only the applicant says"),
    (Role.operator, sita, false, Status.connected([3]), 200, "only the applicant says"),
    (Role.operator, nobody, false, Status.closed(:disconnected), 200, "only the applicant says"),
    (Role.operator, nobody, false, Status.connected([3]), 100, "only the applicant says"),
    (Role.operator, nobody, true, Status.connected([3]), 200, "an account that isn't disabled"),
  )
  var before = sample(), tx = saved_state.fake_tx("ram", Moment.epoch(), role.rank())
  bo = members.add_account(edit tx, "bo@example.com", members.no_password(), database).to_member()
  if is_disabled {
    members.disable(edit tx, bo.id, members.allowed_by_app(), database)
  }

  before.requests.insert("old", request_by(holder, status))
  var after = copy before
  after.requests.put("old", Request { ..request_by(bo.id, status), watts, is_assigned: true })
  saved_state.run_rules(before, after, edit tx)
  expect if tx.broken_rule is some(error) {
    rule != "" and "{error.text()}".contains(rule)
  } else {
    rule == ""
  }
}

test "nobody gets round the day's limit by calling their own request assigned" {
  disguised = Request { ..request_by("sita", :waiting), is_assigned: true }
  expect broken_rule("sita", db => db.requests.put(each("new", "waiting"), disguised))
    .contains("only the applicant says")
}

test "only the applicant accepts an offer, as it was made and before its deadline" {
  (rule, accepted) = ("only the applicant accepts", Status.connected([18]))
  expect broken_rule("sita", deadline - 1ms, db => set_status(edit db, "offered", accepted)) == ""
  expect broken_rule("sita", deadline, db => set_status(edit db, "offered", accepted))
    .contains(rule)
  expect broken_rule(each("hari", "ram", ""), db => set_status(edit db, "offered", accepted))
    .contains(rule)
  expect broken_rule("sita", db => set_status(edit db, "offered", :connected([18, 19])))
    .contains(rule)
  expect broken_rule("sita", db => set_status(edit db, "waiting", accepted)).contains(rule)
}

test "nobody else ends a request or its offer" {
  (rule, expired) = ("nobody else ends", Status.closed(:expired))
  expect broken_rule("", deadline, db => set_status(edit db, "offered", expired)) == ""
  expect broken_rule("ram", deadline - 1ms, db => set_status(edit db, "offered", expired))
    .contains(rule)
  expect broken_rule("ram", db => set_status(edit db, "offered", :closed(:declined))).contains(rule)
  expect broken_rule("hari", db => set_status(edit db, "offered", :waiting)).contains(rule)
  expect broken_rule(
    "hari",
    db => set_status(edit db, "waiting", :closed(each(:canceled, :turned_down))),
  ).contains(rule)
}

// At 6 pm, the wire to pole 1 has 400 W to spare.
test "no offer overloads the turbine or a wire" {
  rule = "no offer overloads"
  expect broken_rule("ram", db => set_status(edit db, "large", offer_of([19]))) == ""
  expect broken_rule("ram", db => set_status(edit db, "large", offer_of([18, 19]))).contains(rule)

  // Each of these would fit without the other.
  twice = broken_rule("ram", db => {
    for id in ["large", "waiting"] { set_status(edit db, id, offer_of([19])) }
  })

  expect twice.contains(rule)
}

test "only an operator records a connection, in nobody's name and not over an open offer" {
  existing = request_by(none, :connected([18]))
  expect broken_rule("ram", db => db.requests.put("new", existing)) == ""
  expect broken_rule("sita", db => db.requests.put("new", existing)).contains("applicant accepts")
  own = request_by("ram", :connected([18]))
  expect broken_rule("ram", db => db.requests.put("new", own)).contains("applicant accepts")
  large = Request { ..existing, watts: 401 }
  expect broken_rule("ram", db => db.requests.put("new", large)).contains("every open offer fits")
  later = Request { ..existing, watts: 5_000, status: :connected([19]) }
  expect broken_rule("ram", db => db.requests.put("new", later)) == ""
}

test "every open offer fits, whatever is done to the line" {
  expect broken_rule("ram", db => { db.output = 200 }) == ""
  expect broken_rule("ram", db => { db.output = 199 }).contains("every open offer fits")
  expect broken_rule("ram", db => put_pole(edit db, 1, wire_watts: 199)).contains("offer fits")

  // The offer's pole is moved behind a new one.
  (watts, rule) = each((200, ""), (199, "every open offer fits"))
  moved = broken_rule("ram", db => {
    put_pole(edit db, 3, wire_watts: watts)
    put_pole(edit db, 2, fed_from: 3, wire_watts: 800)
  })

  expect moved == rule
}

// Gita declines the change that she has open, and asks for this one.
fn ask_instead(user_id: Str, change: Request) -> Text {
  broken_rule(user_id, db => {
    set_status(edit db, "change", :closed(:declined))
    db.requests.put("new", change)
  })
}

test "an open change is the only one for its holder's connection" {
  (rule, gitas) = ("an open change is the only one", change_by("gita", :waiting))
  expect ask_instead("gita", gitas) == ""
  expect broken_rule("gita", db => db.requests.put("new", gitas)).contains(rule)
  expect broken_rule("ram", db => set_status(edit db, "live", :closed(:disconnected)))
    .contains(rule)
  (id, watts) = each(("live", 51), ("waiting", 50), ("missing", 50))
  replaces = Connection { id, pole: 2, watts, hours: [6] }
  expect ask_instead("gita", Request { ..gitas, replaces }).contains(rule)

  neighbors = broken_rule("ram", deadline, db => {
    set_status(edit db, "change", :closed(:expired))
    db.requests.put("new", Request { ..change_by("ram", :waiting), made: deadline })
  })

  expect neighbors.contains(rule)
}

test "a change is for other terms than the present ones, and stays with its connection" {
  gitas = change_by("gita", :waiting)
  expect ask_instead("gita", Request { ..gitas, watts: 50 }) == ""
  expect ask_instead("gita", Request { ..gitas, watts: 50, wanted: [6] }).contains("other terms")
  expect broken_rule("ram", db => db.requests.put("change", Request { ..gitas, replaces: none }))
    .contains("only the applicant says")
}

test "a change is only dropped by an operator, as its connection is disconnected" {
  (user_id, ending, rule) = each(
    ("ram", Status.closed(:disconnected), ""),
    ("gita", Status.closed(:disconnected), "nobody else ends a request or its offer"),
    ("ram", Status.connected([6]), "a change and its connection move on together"),
  )
  expect settle(user_id, ending, :closed(:dropped)) == rule
  expect broken_rule("ram", db => set_status(edit db, "offered", :closed(:dropped)))
    .contains("move on together")
}

test "a connection is replaced just when its holder accepts its change" {
  (rule, replaced) = ("move on together", Status.closed(:replaced("change")))
  expect settle("gita", replaced, :connected([6])) == ""
  expect settle(each("sita", "ram"), replaced, :connected([6])).contains("applicant accepts")
  expect settle("gita", replaced, :connected([6, 7])).contains("applicant accepts")
  expect settle("gita", :connected([6]), :connected([6])).contains(rule)
  expect settle("gita", replaced, :closed(:declined)).contains(rule)
  expect settle("gita", :closed(:replaced("offered")), :connected([6])).contains(rule)
}

fn settle(user_id: Str, connection: Status, change: Status) -> Text {
  broken_rule(user_id, db => {
    set_status(edit db, "live", connection)
    set_status(edit db, "change", change)
  })
}
