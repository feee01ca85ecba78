// Runs generated histories on the server and on a plain model of NOTES.md, which shares no code
// with it. A server that refused everything would keep every proved rule, but would fail here.
import calls { CallError, Seen }
import server/scenarios { TestClient, kill, move_clock, start, wait }
import ../share/status { Ending }
import ./account { joined, signed_in }
import ./applying
import ./connections
import ./main { play }
import ./offers
import ./people { id_of, invited }
import ./requests
import ./supply
import ./village { accept, apply, offer, record_load, rewire, seen, set_output, set_up_village }

// There are few values of each, so that loads often meet each other, and meet a limit exactly.
type Person = operator | sita | hari | ram  // Ram is a second operator.
type Pole = Int where 1 <= it <= 4
type Feed = Int where 0 <= it <= 4
type Kilowatts = Int where 1 <= it <= 4
type Pick = Int where 0 <= it < 6

table Span | hours: List<Int> {
  early    | [17]
  late     | [18]
  both     | [17, 18]
}

data Asked { pole: Pole, kilowatts: Kilowatts, span: Span }

// A Pick chooses among the requests that are open.
type Action =
  | apply(Person, Asked)
  | record(Asked)
  | offer(Pick, Span, is_long: Bool)
  | answer(Pick, Answer)
  | accept_as(Pick, Person)
  | set_output(Kilowatts)
  | rewire(Pole, Feed, Kilowatts)
  | disable_hari(Bool)
  | next_day
  | crash

type Answer = accept | decline | cancel | withdraw | turn_down | disconnect

type Stage = waiting | offered(last_day: Int) | connected | closed(Ending)

// `steps` has who took each one, which is nobody for an expiry.
data Row {
  id: Text,
  applicant: Person?,
  asked: Asked,
  stage: Stage,
  held: List<Int> = [],
  steps: List<Person?> = [],
}

// `feeds` and `limits` go by a stretch's id, and begin as `set_up_village` leaves them.
data Model {
  feeds: List<Int> = [0, 0, 1, 1, 0],
  limits: List<Int> = [10_000, 6_000, 4_000, 3_000, 5_000],
  rows: List<Row> = [],
  day: Int = 0,
  is_hari_disabled: Bool = false,
}

fn Model.is_disabled(self, person: Person?) -> Bool { person is some(:hari) and @is_hari_disabled }

fn Model.actor(self, action: Action) -> Person {
  match action {
    :apply(person, _) | :accept_as(_, person) => person
    :answer(pick, :accept | :decline | :cancel) => @rows[@picked(pick)].applicant else :operator
    :answer(_, :withdraw | :turn_down | :disconnect) => :ram
    else => :operator
  }
}

fn Model.passes_through(self, pole: Int, stretch: Int) -> Bool {
  pole == stretch or (pole != 0 and @passes_through(@feeds[pole], stretch))
}

fn Model.load(self, stretch: Int, hour: Int) -> Int {
  @rows
    .filter(row => row.held.has(hour) and @passes_through(row.asked.pole, stretch))
    .sum(row => 1_000 * row.asked.kilowatts)
}

fn Model.carries(self, row: Row) -> Bool {
  [0, 1, 2, 3, 4].all(
    stretch => not @passes_through(row.asked.pole, stretch)
      or row.held.all(hour => @load(stretch, hour) <= @limits[stretch])
  )
}

fn Model.carries_offers(self) -> Bool {
  @rows.all(row => row.stage is not :offered(_) or @carries(row))
}

fn Model.picked(self, pick: Pick) -> Int {
  open = List.filled_by(@rows.size, i => i).filter(i => @rows[i].stage is not :closed(_))
  if open.is_empty() { 0 } else { open[pick % open.size] }
}

// Returns whether the action is allowed. If it isn't, the model is to be thrown away. What's really
// on the line is always taken down, however full it is, unless an open offer is in the way.
fn Model.take_action(edit self, action: Action) -> Bool {
  actor = @actor(action)
  if @is_disabled(actor) { return false }
  if action is :offer(pick, _, _) | :answer(pick, _) | :accept_as(pick, _) {
    at = @picked(pick)
    @rows[at].steps.push(actor)
  }

  match action {
    :apply(person, asked) => {
      @rows.push(Row { id: "", applicant: person, asked, stage: :waiting, steps: [actor] })
      @rows.count(row => row.applicant == person and row.stage is :waiting) <= 5
    }
    :record(asked) => {
      @rows.push(Row {
        id: "",
        applicant: none,
        asked,
        stage: :connected,
        held: asked.span.hours,
        steps: [actor],
      })

      @carries_offers()
    }
    :offer(pick, span, is_long) => {
      at = @picked(pick)
      was = copy @rows[at]
      @rows[at] = Row {
        ..was,
        stage: :offered(@day + if is_long { 1 } else { 0 }),
        held: span.hours,
      }

      was.stage is :waiting
        and not @is_disabled(was.applicant)
        and span.hours.all(hour => was.asked.span.hours.has(hour))
        and @carries(@rows[at])
    }
    :answer(pick, answer) => @answer(@picked(pick), answer)
    :accept_as(pick, person) =>
      @rows[@picked(pick)].applicant == person and @answer(@picked(pick), :accept)
    :set_output(kilowatts) => {
      @limits[0] = 2_000 * kilowatts
      @carries_offers()
    }
    :rewire(pole, feed, kilowatts) => {
      if @passes_through(feed, pole) { return false }
      @feeds[pole] = feed
      @limits[pole] = 1_000 * kilowatts
      @carries_offers()
    }
    :disable_hari(is_disabled) => {
      @is_hari_disabled = is_disabled
      true
    }
    :next_day => {
      for at in 0..@rows.size {
        if @rows[at].stage == :offered(@day) {
          @rows[at] = Row { ..@rows[at], stage: :closed(:expired), held: [] }
          @rows[at].steps.push(none)
        }
      }

      @day += 1
      true
    }
    :crash => true
  }
}

fn Model.answer(edit self, at: Int, answer: Answer) -> Bool {
  edit row = @rows[at]
  row.stage = try_answer(row.stage, answer) else return false
  if row.stage is not :connected { row.held = [] }
  true
}

table try_answer(stage: Stage, answer: Answer) -> Stage? {
  :waiting    | :cancel     => Stage.closed(:canceled)
  :waiting    | :turn_down  => Stage.closed(:turned_down)
  :offered(_) | :accept     => Stage.connected
  :offered(_) | :decline    => Stage.closed(:declined)
  :offered(_) | :withdraw   => Stage.waiting
  :connected  | :disconnect => Stage.closed(:disconnected)
  _           | _           => none
}

// Returns the new request's id, if the action makes one. `clients` go by Person.
fn send(clients: [TestClient], model: Model, action: Action) -> Text? {
  operator = clients[0]
  match action {
    :apply(person, asked) =>
      return apply(clients[Int(person)], asked.pole, 1_000 * asked.kilowatts, asked.span.hours)
    :record(asked) =>
      return record_load(operator, asked.pole, 1_000 * asked.kilowatts, asked.span.hours)
    :offer(pick, span, is_long) => offer(
      operator,
      model.rows[model.picked(pick)].id,
      span.hours,
      days: if is_long { 2 } else { 1 },
    )
    :answer(pick, answer) => send_answer(clients, model.rows[model.picked(pick)], answer)
    :accept_as(pick, person) => clients[Int(person)].send(
      Server.offers.accept(seen(operator, model.rows[model.picked(pick)].id))
    )
    :set_output(kilowatts) => set_output(operator, 2_000 * kilowatts)
    :rewire(pole, feed, kilowatts) => rewire(operator, pole, feed, 1_000 * kilowatts)
    :disable_hari(is_disabled) =>
      operator.send(Server.people.set_disabled(id_of(operator, "hari"), is_disabled))
    :next_day => {
      move_clock(24h)
      wait(3s)
    }
    :crash => {
      kill()
      start([])
    }
  }

  none
}

fn send_answer(clients: [TestClient], row: Row, answer: Answer) {
  (operator, applicant) = (clients[Int(Person.ram)], clients[Int(row.applicant else :operator)])
  shown = seen(operator, row.id)
  match answer {
    :accept => applicant.send(Server.offers.accept(shown))
    :decline => applicant.send(Server.offers.decline(shown))
    :cancel => applicant.send(Server.applying.cancel(row.id))
    :withdraw => operator.send(Server.offers.withdraw(shown, "No"))
    :turn_down => operator.send(Server.offers.turn_down(shown, "No"))
    :disconnect => operator.send(Server.connections.disconnect(shown, "No"))
  }
}

fn take_on_both(edit clients: List<TestClient>, edit model: Model, action: Action) {
  var next = copy model
  is_allowed = next.take_action(action)
  new_id = send(clients, model, action) catch refusal {
    if model.is_disabled(model.actor(action)) {
      expect refusal.kind is :signed_out
      return
    }

    // A rule that stopped a mutation's mistake would give another kind.
    expect not is_allowed and refusal.kind is :invalid | :forbidden | :not_found
    return
  }

  expect is_allowed
  if new_id is some(id) { next.rows[next.rows.size - 1].id = id }
  if model.is_hari_disabled and not next.is_hari_disabled {
    clients[Int(Person.hari)] = signed_in("hari")
  }

  model = next
}

fn expect_same(operator: TestClient, model: Model) {
  for stretch in operator.send(Server.supply.stretches()) {
    expect stretch.limit == model.limits[stretch.id]
    expect stretch.load == List.filled_by(24, hour => model.load(stretch.id, hour))
  }

  listed = operator.send(Server.requests.everyones())
  expect listed.map(it => it.case.id) == model.rows.map(row => row.id)
  for i, row in model.rows {
    expect match (listed[i].case.status, row.stage) {
      (:waiting, :waiting) => true
      (:offered(open), :offered(_)) => open.hours == row.held
      (:connected(hours), :connected) => hours == row.held
      (:closed(ending), :closed(expected)) => ending == expected
      else => false
    }
  }
}

fn name_of(person: Person?) -> Text {
  match person {
    some(:operator) => "Admin"
    some(other) => other.name
    none => ""
  }
}

type Actions = List<Action> where it.size <= 24

// Each history begins with four requests, and an attempt to offer three of them.
test "the server allows just what the model does, and ends up with the same" (
  first: [Asked; 4],
  actions: Actions,
) with scenarios {
  set_time_limit(2m)
  play(() => {
    var clients: List<TestClient> = [
      set_up_village(),
      joined("sita"),
      joined("hari"),
      invited("ram", :operator).0,
    ]
    var model = Model {}
    for i, asked in first {
      take_on_both(edit clients, edit model, :apply(Person.all[i % 3], asked))
    }

    for i in 0..3 {
      take_on_both(edit clients, edit model, :offer(i, first[i].span, i == 0))
    }

    for action in actions {
      take_on_both(edit clients, edit model, action)
      expect_same(clients[0], model)
    }

    for row in model.rows {
      history = clients[0].send(Server.requests.one(row.id)).history
      expect history.map(entry => entry.by) == row.steps.map(name_of)
    }
  })
}
