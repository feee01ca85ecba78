import calls { Edit, Seen }
import json
import server/access_test { Customer }
import server/scenarios { Reply, TestClient, anonymous }
import server/two_worlds
import ../share/purpose { Purpose }
import ./account { joined, signed_in }
import ./applying { Application }
import ./main { play }
import ./people { id_of, invited }
import ./requests { Case }
import ./village {
  accept, application, apply, assign, cancel, decline, disconnect, edit_watts, let_days_pass, mill,
  offer, reopen, ridge, seen, set_up_village, turn_down, withdraw,
}
import ./offers
import ./connections

// This fails if a user can see or change what's another's, or use what's only for staff. It finds
// each export by itself, so only what's meant to be shared is listed.
test "each route keeps users apart" with scenarios {
  set_time_limit(5m)
  access_test.run(play_in_village, set_up_users, [
    :shared("/_calls/account/join"),
    :shared("/_calls/reset/*"),
    :shared("/_calls/supply/stretches"),
  ])
}

// The test above lets a `:shared` route send anything. This one plays a scene twice, changing only
// a secret, and fails if any route then sends an outsider something different.
test "only staff can tell what a member's email address is" with scenarios {
  set_time_limit(5m)
  two_worlds.run(play, worlds => {
    (admin, (bo, _)) = (signed_in("admin"), invited("bo"))
    _ = worlds.secretly_either(
      owner: admin,
      outsiders: [bo, anonymous()],
      () => admin.post_call(Server.people.invite("Ann", "ann@example.com", :villager)),
      () => admin.post_call(Server.people.invite("Ann", "amy@example.com", :villager)),
    )

    _ = bo.post_call(Server.applying.ask_for_change("missing", application(mill, 100, [6])))
  })
}

test "a villager can't tell what a neighbor has applied for" with scenarios {
  set_time_limit(5m)
  two_worlds.run(play, worlds => {
    (_, sita, hari) = (set_up_village(), joined("sita"), joined("hari"))
    lights = application(mill, 100, [6], title: "Lights")
    heater = Application {
      ..application(ridge, 900, [7], title: "Heater"),
      purpose: :shop,
      phone: "9800000001",
      note: "For the winter",
    }

    applied = worlds.secretly_either(
      owner: sita,
      outsiders: [hari, anonymous()],
      () => sita.post_call(Server.applying.apply(lights)),
      () => sita.post_call(Server.applying.apply(heater)),
    )

    pry(hari, [id_in(applied)], lights)
  })
}

// The same power is held in both worlds, since everyone sees the totals.
test "a villager can't tell a neighbor's phone number, note, messages or reasons" with scenarios {
  set_time_limit(5m)
  two_worlds.run(play, worlds => {
    (operator, sita, hari) = (set_up_village(), joined("sita"), joined("hari"))
    ids = List.filled_by(4, _ => apply(sita, mill, 100, [6]))
    guess = reworded(application(mill, 100, [6]), "9800000001")
    _ = worlds.secretly_either(
      owner: sita,
      outsiders: [hari, anonymous()],
      () => say_everywhere(operator, sita, ids, "9800000001"),
      () => say_everywhere(operator, sita, ids, "A longer secret"),
    )

    pry(hari, ids, guess)
  })
}

test "a villager can't tell that a neighbor has applied, or was turned down" with scenarios {
  set_time_limit(5m)
  two_worlds.run(play, worlds => {
    (operator, sita, hari) = (set_up_village(), joined("sita"), joined("hari"))
    asked = application(mill, 100, [6])
    applied = worlds.secretly(owner: sita, outsiders: [hari, anonymous()], () => {
      turn_down(operator, apply(sita, ridge, 900, [7]))
      sita.post_call(Server.applying.apply(asked))
    })

    pry(hari, [id_in(applied)], asked)
  })
}

fn id_in(reply: Reply) -> Text { json.decode<Text>(reply.body) }

// Makes the writes that `two_worlds` can't make up. One that compared a guess with what's saved
// would give away whether it was right.
fn pry(outsider: TestClient, ids: [Text], guess: Application) {
  for id in ids {
    _ = outsider.post_call(Server.applying.change(id, Edit.of(guess, guess)))
    _ = outsider.post_call(Server.applying.ask_for_change(id, guess))
    guessed = Seen.of(Case { id, application: guess, status: :waiting })
    _ = outsider.post_call(Server.offers.accept(guessed))
    _ = outsider.post_call(Server.offers.decline(guessed))
  }

  edit_watts(outsider, outsider.send(Server.applying.apply(guess)), 200)
}

fn reworded(asked: Application, words: Str) -> Application {
  Application { ..asked, title: words, phone: words, note: words }
}

// Puts these words in every place that takes any, and leaves the four requests waiting, offered,
// turned down and disconnected. The villager is also given a connection, and offered a change to
// it.
fn say_everywhere(operator: TestClient, villager: TestClient, ids: [Text], words: Str) -> Reply {
  asked = application(mill, 100, [6])
  for id in ids {
    _ = villager.send(Server.applying.change(id, Edit.of(asked, reworded(asked, words))))
  }

  for id in ids[1..] {
    operator.send(Server.offers.make(seen(operator, id), [6], 3, words))
  }

  withdraw(operator, ids[2], reason: words)
  offer(operator, ids[2], [6], days: 1)
  let_days_pass(1)
  reopen(operator, ids[2], message: words)
  withdraw(operator, ids[2], reason: words)
  turn_down(operator, ids[2], reason: words)
  accept(villager, ids[3])
  disconnect(operator, ids[3], reason: words)
  recorded = operator.send(Server.connections.record(reworded(asked, words)))
  assign(operator, recorded, id_of(operator, "sita"))
  larger = reworded(application(mill, 200, [6]), words)
  change = villager.send(Server.applying.ask_for_change(recorded, larger))
  operator.send(Server.offers.make(seen(operator, change), [6], 3, words))
  operator.post_call(Server.connections.record(reworded(asked, words)))
}

// List what a lower role may use after `except`, so that a route that's added later is refused too.
const only_for_admins = """
  /_calls/people/* except /_calls/people/list /_calls/people/invite /_calls/people/withdraw
  /_calls/people/set_disabled
  """

fn play_in_village(scene: fn()) {
  play(() => {
    _ = set_up_village()
    scene()
  })
}

// This is called for each of two users, on one server. If the test can't make an export work, it
// prints a line to add here, and a release waits for that.
fn set_up_users(name: Str) -> Customer {
  (user, signed_out, admin) = (joined(name), joined("old-{name}"), signed_in("admin"))
  expect signed_out.post("/_calls/sign_out", "").status() == 204
  ((clerk, _), (leaver, leaver_id)) =
    (invited("clerk-{name}", :operator), invited("left-{name}", :operator))
  add_requests(admin, user, name)
  Customer {
    people: [user],
    staff: [copy admin, copy clerk],  // They may see every user's data.
    staff_only: [
      "/_calls/people/* /_calls/poles/* /_calls/connections/* /_calls/requests/everyones",
      "/_calls/offers/make /_calls/offers/turn_down /_calls/offers/withdraw /_calls/addresses/*",
      "/_calls/reopening/*",
    ],
    refused: [(signed_out, "/_calls/account/my_name"), (clerk, only_for_admins)],
    leavers: [(leaver, admin.new_call(Server.people.set_disabled(leaver_id, true)))],
  }
}

// Takes each step once, and leaves a request that's waiting and one that has an offer.
fn add_requests(operator: TestClient, villager: TestClient, name: Str) {
  asked = application(mill, 100, [6, 7], title: "{name}'s huller")
  lights = application(ridge, 10, [18], title: "{name}'s lights")
  assign(operator, operator.send(Server.connections.record(lights)), id_of(operator, name))
  for purpose in Purpose.all {
    cancel(villager, villager.send(Server.applying.apply(Application { ..asked, purpose })))
  }

  ids = List.filled_by(5, _ => villager.send(Server.applying.apply(asked)))
  for id in ids[..4] { offer(operator, id, [6, 7]) }
  accept(villager, ids[0])
  decline(villager, ids[1])
  withdraw(operator, ids[2], reason: "Sorry, {name}")
  turn_down(operator, ids[2], reason: "Not now, {name}")
  recorded = operator.send(Server.connections.record(asked))
  disconnect(operator, recorded, reason: "Gone, {name}")
  noted = Application { ..asked, note: "Ask for {name}" }
  _ = villager.send(Server.applying.change(ids[4], Edit.of(asked, noted)))
  for purpose in Purpose.all {
    larger = Application { ..asked, purpose, watts: 200 }
    change = villager.send(Server.applying.ask_for_change(ids[0], larger))
    cancel(villager, change)
  }
}
