// Runs generated histories on the server and on a plain model of NOTES.md, which shares no code
// with it. A server that refused everything would keep every proved rule, but would fail here.
import calls { CallError, Seen }
import server/scenarios { TestClient, kill, move_clock, start, wait }
import ../share/status { Ending }
import ./account { joined, signed_in }
import ./connections
import ./main { play }
import ./offers
import ./people { id_of, invited }
import ./requests
import ./supply
import ./village {
  accept, apply, ask_for_change, assign, cancel, offer, record_load, reopen, rewire, seen,
  set_disabled, set_output, set_up_village,
}

// There are few values of each, so that loads often meet each other, and meet a limit exactly.
type Person = operator | sita | hari | ram  // Ram is a second operator.
type Pole = Int where 1 <= it <= 4
type Feed = Int where 0 <= it <= 4
type Kilowatts = Int where 1 <= it <= 4
type Pick = Int where 0 <= it < 6

table Span | hours: List<Int> {
  early    | [17]
  late     | [18]
  both     | [17, 18]
}

data Asked { pole: Pole, kilowatts: Kilowatts, span: Span }

// A Pick chooses among the requests that aren't closed, or for `reopen`, those that are.
type Action =
  | apply(Person, Asked)
  | record(Asked)
  | ask_for_change(Pick, Asked)
  | assign(Pick, Person)
  | offer(Pick, Span, is_long: Bool)
  | reopen(Pick, is_long: Bool)
  | answer(Pick, Answer)
  | accept_as(Pick, Person)
  | set_output(Kilowatts)
  | rewire(Pole, Feed, Kilowatts)
  | disable_hari(Bool)
  | next_day
  | crash

type Answer = accept | decline | cancel | withdraw | turn_down | disconnect

type Stage = waiting | offered(last_day: Int) | connected | closed(Ending)

// `steps` has who took each one, which is nobody for an expiry. A change has the position of its
// connection in `changes`.
data Row {
  id: Text,
  applicant: Person?,
  asked: Asked,
  stage: Stage,
  held: List<Int> = [],
  last_offered: List<Int> = [],
  once_connected: List<Int>? = none,
  steps: List<Person?> = [],
  changes: Int? = none,
}

// `feeds` and `limits` go by a stretch's id, and begin as `set_up_village` leaves them.
data Model {
  feeds: List<Int> = [0, 0, 1, 1, 0],
  limits: List<Int> = [10_000, 6_000, 4_000, 3_000, 5_000],
  rows: List<Row> = [],
  day: Int = 0,
  is_hari_disabled: Bool = false,
}

fn Model.is_disabled(self, person: Person?) -> Bool { person is some(:hari) and @is_hari_disabled }

fn Model.actor(self, action: Action) -> Person {
  match action {
    :apply(person, _) | :accept_as(_, person) => person
    :answer(pick, :accept | :decline | :cancel) | :ask_for_change(pick, _) =>
      @rows[@picked(pick)].applicant else :operator
    :answer(_, :withdraw | :turn_down | :disconnect) | :reopen(_, _) => :ram
    else => :operator
  }
}

fn Model.passes_through(self, pole: Int, stretch: Int) -> Bool {
  pole == stretch or (pole != 0 and @passes_through(@feeds[pole], stretch))
}

fn Model.watts(self, row: Row, stretch: Int, hour: Int) -> Int {
  is_on = row.held.has(hour) and @passes_through(row.asked.pole, stretch)
  if is_on { 1_000 * row.asked.kilowatts } else { 0 }
}

fn Model.open_change(self, at: Int) -> Int? {
  @rows.find_where(row => row.changes == at and row.stage is :waiting | :offered(_))
}

// A connection and its open change count as whichever is larger.
fn Model.load(self, stretch: Int, hour: Int) -> Int {
  var total = 0
  for at, row in @rows {
    if row.changes is not none and row.stage is not :connected { continue }
    offered = @open_change(at).map(change => @watts(@rows[change], stretch, hour)) else 0
    total += max(@watts(row, stretch, hour), offered)
  }

  total
}

fn Model.connected(self, stretch: Int, hour: Int) -> Int {
  @rows.filter(row => row.stage is :connected).sum(row => @watts(row, stretch, hour))
}

fn Model.carries(self, row: Row) -> Bool {
  [0, 1, 2, 3, 4].all(stretch => row.held.all(hour => {
    was = row.changes.map(at => @watts(@rows[at], stretch, hour)) else 0
    @watts(row, stretch, hour) <= was or @load(stretch, hour) <= @limits[stretch]
  }))
}

// Whether a change would, with these hours, leave its connection as it is.
fn Model.changes_nothing(self, row: Row, hours: [Int]) -> Bool {
  replaces = @rows[row.changes else return false]
  (replaces.asked.pole, replaces.asked.kilowatts) == (row.asked.pole, row.asked.kilowatts)
    and replaces.held == hours
}

fn Model.waiting(self, person: Person) -> Int {
  @rows.count(row => row.applicant == person and row.stage is :waiting)
}

fn Model.carries_offers(self) -> Bool {
  @rows.all(row => row.stage is not :offered(_) or @carries(row))
}

fn Model.picked(self, pick: Pick) -> Int {
  unclosed = List.filled_by(@rows.size, i => i).filter(i => @rows[i].stage is not :closed(_))
  if unclosed.is_empty() { 0 } else { unclosed[pick % unclosed.size] }
}

fn Model.picked_closed(self, pick: Pick) -> Int {
  closed = List.filled_by(@rows.size, i => i).filter(i => @rows[i].stage is :closed(_))
  if closed.is_empty() { @picked(pick) } else { closed[pick % closed.size] }
}

// Returns whether the action is allowed. If it isn't, the model is to be thrown away. What's really
// on the line is always taken down, however full it is, unless an open offer is in the way.
fn Model.take_action(edit self, action: Action) -> Bool {
  actor = @actor(action)
  if @is_disabled(actor) { return false }
  if action is :offer(pick, _, _) | :answer(pick, _) | :accept_as(pick, _) | :assign(pick, _) {
    at = @picked(pick)
    @rows[at].steps.push(actor)
  }

  match action {
    :apply(person, asked) => {
      @rows.push(Row { id: "", applicant: person, asked, stage: :waiting, steps: [actor] })
      @waiting(person) <= 5
    }
    :ask_for_change(pick, asked) => {
      at = @picked(pick)
      is_free =
        @rows[at].stage is :connected and @rows[at].applicant == actor and @open_change(at) is none
      change = Row { id: "", applicant: actor, asked, stage: :waiting, steps: [actor], changes: at }
      @rows.push(change)
      is_free and not @changes_nothing(change, asked.span.hours) and @waiting(actor) <= 5
    }
    :assign(pick, person) => {
      at = @picked(pick)
      is_free = @rows[at].stage is :connected and @rows[at].applicant is none
      @rows[at].applicant = person
      is_free and not @is_disabled(person)
    }
    :record(asked) => {
      @rows.push(Row {
        id: "",
        applicant: none,
        asked,
        stage: :connected,
        held: asked.span.hours,
        once_connected: asked.span.hours,
        steps: [actor],
      })

      @carries_offers()
    }
    :offer(pick, span, is_long) => {
      at = @picked(pick)
      was = copy @rows[at]
      @rows[at] = Row {
        ..was,
        stage: :offered(@day + if is_long { 1 } else { 0 }),
        held: span.hours,
        last_offered: span.hours,
      }

      was.stage is :waiting
        and not @is_disabled(was.applicant)
        and span.hours.all(hour => was.asked.span.hours.has(hour))
        and not @changes_nothing(was, span.hours)
        and @carries(@rows[at])
    }
    :reopen(pick, is_long) => {
      at = @picked_closed(pick)
      was = copy @rows[at]
      has_lost_its_place = was.changes is some(replaces)
        and (@rows[replaces].stage is not :connected or @open_change(replaces) is not none)
      @rows[at] = Row {
        ..was,
        stage: :offered(@day + if is_long { 1 } else { 0 }),
        held: was.last_offered,
      }

      @rows[at].steps.push(actor)
      was.stage == :closed(:expired)
        and not @is_disabled(was.applicant)
        and not has_lost_its_place
        and @carries(@rows[at])
    }
    :answer(pick, answer) => @answer(@picked(pick), answer)
    :accept_as(pick, person) =>
      @rows[@picked(pick)].applicant == person and @answer(@picked(pick), :accept)
    :set_output(kilowatts) => {
      @limits[0] = 2_000 * kilowatts
      @carries_offers()
    }
    :rewire(pole, feed, kilowatts) => {
      if @passes_through(feed, pole) { return false }
      @feeds[pole] = feed
      @limits[pole] = 1_000 * kilowatts
      @carries_offers()
    }
    :disable_hari(is_disabled) => {
      @is_hari_disabled = is_disabled
      true
    }
    :next_day => {
      for at in 0..@rows.size {
        if @rows[at].stage == :offered(@day) { @close(at, :expired, none) }
      }

      @day += 1
      true
    }
    :crash => true
  }
}

fn Model.answer(edit self, at: Int, answer: Answer) -> Bool {
  stage = try_answer(@rows[at].stage, answer) else return false
  if answer is :accept and @rows[at].changes is some(replaces) {
    @close(replaces, :replaced(@rows[at].id), @rows[at].applicant)
  }

  if answer is :disconnect and @open_change(at) is some(change) { @close(change, :dropped, :ram) }
  @rows[at].stage = stage
  if stage is :connected { @rows[at].once_connected = @rows[at].held } else { @rows[at].held = [] }
  true
}

fn Model.close(edit self, at: Int, take ending: Ending, by: Person?) {
  @rows[at] = Row { ..@rows[at], stage: :closed(ending), held: [] }
  @rows[at].steps.push(by)
}

table try_answer(stage: Stage, answer: Answer) -> Stage? {
  :waiting    | :cancel     => Stage.closed(:canceled)
  :waiting    | :turn_down  => Stage.closed(:turned_down)
  :offered(_) | :accept     => Stage.connected
  :offered(_) | :decline    => Stage.closed(:declined)
  :offered(_) | :withdraw   => Stage.waiting
  :connected  | :disconnect => Stage.closed(:disconnected)
  _           | _           => none
}

// Returns the new request's id, if the action makes one. `clients` go by Person.
fn send(clients: [TestClient], model: Model, action: Action) -> Text? {
  operator = clients[0]
  match action {
    :apply(person, asked) =>
      return apply(clients[Int(person)], asked.pole, 1_000 * asked.kilowatts, asked.span.hours)
    :record(asked) =>
      return record_load(operator, asked.pole, 1_000 * asked.kilowatts, asked.span.hours)
    :ask_for_change(pick, asked) => return ask_for_change(
      clients[Int(model.actor(action))],
      model.rows[model.picked(pick)].id,
      asked.pole,
      1_000 * asked.kilowatts,
      asked.span.hours,
    )
    :assign(pick, person) => assign(
      operator,
      model.rows[model.picked(pick)].id,
      id_of(operator, name_of(person).lower_ascii()),
    )
    :offer(pick, span, is_long) => offer(
      operator,
      model.rows[model.picked(pick)].id,
      span.hours,
      days: if is_long { 2 } else { 1 },
    )
    :reopen(pick, is_long) => reopen(
      clients[Int(Person.ram)],
      model.rows[model.picked_closed(pick)].id,
      days: if is_long { 2 } else { 1 },
    )
    :answer(pick, answer) => send_answer(clients, model.rows[model.picked(pick)], answer)
    :accept_as(pick, person) => clients[Int(person)].send(
      Server.offers.accept(seen(operator, model.rows[model.picked(pick)].id))
    )
    :set_output(kilowatts) => set_output(operator, 2_000 * kilowatts)
    :rewire(pole, feed, kilowatts) => rewire(operator, pole, feed, 1_000 * kilowatts)
    :disable_hari(is_disabled) => set_disabled(operator, "hari", is_disabled)
    :next_day => {
      move_clock(24h)
      wait(3s)
    }
    :crash => {
      kill()
      start([])
    }
  }

  none
}

fn send_answer(clients: [TestClient], row: Row, answer: Answer) {
  (operator, applicant) = (clients[Int(Person.ram)], clients[Int(row.applicant else :operator)])
  shown = seen(operator, row.id)
  match answer {
    :accept => applicant.send(Server.offers.accept(shown))
    :decline => applicant.send(Server.offers.decline(shown))
    :cancel => cancel(applicant, row.id)
    :withdraw => operator.send(Server.offers.withdraw(shown, "No"))
    :turn_down => operator.send(Server.offers.turn_down(shown, "No"))
    :disconnect => operator.send(Server.connections.disconnect(shown, "No"))
  }
}

fn take_on_both(edit clients: List<TestClient>, edit model: Model, action: Action) {
  var next = copy model
  is_allowed = next.take_action(action)
  new_id = send(clients, model, action) catch refusal {
    if model.is_disabled(model.actor(action)) {
      expect refusal.kind is :signed_out
      return
    }

    // A rule that stopped a mutation's mistake would give another kind.
    expect not is_allowed and refusal.kind is :invalid | :forbidden | :not_found
    return
  }

  expect is_allowed
  if new_id is some(id) { next.rows[next.rows.size - 1].id = id }
  if model.is_hari_disabled and not next.is_hari_disabled {
    clients[Int(Person.hari)] = signed_in("hari")
  }

  // Only an operator's change to the line, or what they record, can start or worsen an overload.
  if action is not :record(_) | :rewire(_, _, _) {
    for stretch in 0..5 {
      for hour in Span.both.hours {
        expect next.connected(stretch, hour)
          <= max(model.limits[stretch], model.connected(stretch, hour))
      }
    }
  }

  model = next
}

fn expect_same(operator: TestClient, model: Model) {
  for stretch in operator.send(Server.supply.stretches()) {
    expect stretch.limit == model.limits[stretch.id]
    expect stretch.load == List.filled_by(24, hour => model.load(stretch.id, hour))
    expect stretch.offered
      == List.filled_by(24, hour => stretch.load[hour] - model.connected(stretch.id, hour))
  }

  listed = operator.send(Server.requests.everyones())
  expect listed.map(it => it.case.id) == model.rows.map(row => row.id)
  for i, row in model.rows {
    expect match (listed[i].case.status, row.stage) {
      (:waiting, :waiting) => true
      (:offered(open), :offered(_)) => open.hours == row.held
      (:connected(hours), :connected) => hours == row.held
      (:closed(ending), :closed(expected)) => ending == expected
      else => false
    }

    otherwise = if row.stage is :offered(_) { row.held } else { row.asked.span.hours }
    expect listed[i].hours == (row.once_connected else otherwise)
  }
}

fn name_of(person: Person?) -> Text {
  match person {
    some(:operator) => "Admin"
    some(other) => other.name
    none => ""
  }
}

type Actions = List<Action> where it.size <= 24

fn compare(opening: [Action], actions: [Action]) {
  play(() => {
    var clients: List<TestClient> = [
      set_up_village(),
      joined("sita"),
      joined("hari"),
      invited("ram", :operator).0,
    ]
    var model = Model {}
    for action in opening { take_on_both(edit clients, edit model, action) }
    expect_same(clients[0], model)
    for action in actions {
      take_on_both(edit clients, edit model, action)
      expect_same(clients[0], model)
    }

    for row in model.rows {
      history = clients[0].send(Server.requests.one(row.id)).history
      expect history.map(entry => entry.by) == row.steps.map(name_of)
    }
  })
}

// Each history begins with four requests, and an attempt to offer three of them.
test "the server allows just what the model does, and ends up with the same" (
  first: [Asked; 4],
  actions: Actions,
) with scenarios {
  set_time_limit(2m)
  var opening = List<Action>()
  for i, asked in first { opening.push(:apply(Person.all[i % 3], asked)) }
  for i in 0..3 { opening.push(:offer(i, first[i].span, i == 0)) }
  compare(opening, actions)
}

// Each begins with three connections, which needn't fit, and an attempt to offer a change to each.
test "the server changes connections just as the model does" (
  recorded: [Asked; 3],
  changes: [Asked; 3],
  actions: Actions,
) with scenarios {
  set_time_limit(2m)
  var opening = List<Action>()
  for i, asked in recorded { opening.extend([:record(asked), :assign(i, Person.all[i])]) }
  for i, asked in changes { opening.push(:ask_for_change(i, asked)) }
  for i, asked in changes { opening.push(:offer(3 + i, asked.span, i == 0)) }
  compare(opening, actions)
}

// Each begins with attempts to offer a change and two requests, which then expire. After some other
// steps, there's an attempt to reopen each.
test "the server reopens offers just as the model does" (
  asked: [Asked; 4],
  offered: [Span; 3],
  meanwhile: [Action; 4],
  actions: Actions,
) with scenarios {
  set_time_limit(2m)
  var opening: List<Action> = [:record(asked[0]), :assign(0, :sita), :ask_for_change(0, asked[1])]
  opening.extend([:apply(:sita, asked[2]), :apply(:hari, asked[3])])
  for i, span in offered {
    opening.extend([:offer(1 + i, span, false), :offer(1 + i, asked[1 + i].span, false)])
  }

  opening.push(:next_day)
  opening.extend(meanwhile)
  for i in reverse 0..3 { opening.push(:reopen(i, i == 0)) }
  compare(opening, actions)
}
