import calls { Edit }
import server/access_test { Customer }
import server/scenarios { TestClient, anonymous }
import server/two_worlds
import ./account { joined, signed_in }
import ./applying { Application }
import ./main { play }
import ./people { invited }
import ./village { accept, application, mill, offer, ridge, seen, set_up_village }
import ./offers
import ./connections

// This fails if a user can see or change what's another's, or use what's only for staff. It finds
// each export by itself, so only what's meant to be shared is listed.
test "each route keeps users apart" with scenarios {
  set_time_limit(5m)
  access_test.run(play_in_village, set_up_users, [
    :shared("/_calls/account/join"),
    :shared("/_calls/reset/*"),
    :shared("/_calls/supply/stretches"),
  ])
}

// The test above lets a `:shared` route send anything. This one plays a scene twice, changing only
// a secret, and fails if any route then sends an outsider something different.
test "only staff can tell what a member's email address is" with scenarios {
  set_time_limit(5m)
  two_worlds.run(play, worlds => {
    (admin, (bo, _)) = (signed_in("admin"), invited("bo"))
    _ = worlds.secretly_either(
      owner: admin,
      outsiders: [bo, anonymous()],
      () => admin.post_call(Server.people.invite("Ann", "ann@example.com", :villager)),
      () => admin.post_call(Server.people.invite("Ann", "amy@example.com", :villager)),
    )
  })
}

test "a villager can't tell what a neighbor has applied for" with scenarios {
  set_time_limit(5m)
  two_worlds.run(play, worlds => {
    (_, sita, hari) = (set_up_village(), joined("sita"), joined("hari"))
    _ = worlds.secretly_either(
      owner: sita,
      outsiders: [hari, anonymous()],
      () => sita.post_call(Server.applying.apply(application(mill, 100, [6], title: "Lights"))),
      () => sita.post_call(Server.applying.apply(application(ridge, 900, [7], title: "Heater"))),
    )
  })
}

// List what a lower role may use after `except`, so that a route that's added later is refused too.
const only_for_admins = """
  /_calls/people/* except /_calls/people/list /_calls/people/invite /_calls/people/withdraw
  /_calls/people/set_disabled
  """

fn play_in_village(scene: fn()) {
  play(() => {
    _ = set_up_village()
    scene()
  })
}

// This is called for each of two users, on one server. If the test can't make an export work, it
// prints a line to add here, and a release waits for that.
fn set_up_users(name: Str) -> Customer {
  (user, signed_out, admin) = (joined(name), joined("old-{name}"), signed_in("admin"))
  expect signed_out.post("/_calls/sign_out", "").status() == 204
  ((clerk, _), (leaver, leaver_id)) =
    (invited("clerk-{name}", :operator), invited("left-{name}", :operator))
  add_requests(admin, user, name)
  Customer {
    people: [user],
    staff: [copy admin, copy clerk],  // They may see every user's data.
    staff_only: [
      "/_calls/people/* /_calls/poles/* /_calls/connections/* /_calls/requests/everyones",
      "/_calls/offers/make /_calls/offers/turn_down /_calls/offers/withdraw",
    ],
    refused: [(signed_out, "/_calls/account/my_name"), (clerk, only_for_admins)],
    leavers: [(leaver, admin.new_call(Server.people.set_disabled(leaver_id, true)))],
  }
}

// Takes each step once, and leaves a request that's waiting and one that has an offer.
fn add_requests(operator: TestClient, villager: TestClient, name: Str) {
  asked = application(mill, 100, [6, 7], title: "{name}'s huller")
  ids = List.filled_by(5, _ => villager.send(Server.applying.apply(asked)))
  for id in ids[..4] { offer(operator, id, [6, 7]) }
  accept(villager, ids[0])
  villager.send(Server.offers.decline(seen(villager, ids[1])))
  operator.send(Server.offers.withdraw(seen(operator, ids[2]), "Sorry, {name}"))
  operator.send(Server.offers.turn_down(seen(operator, ids[2]), "Not now, {name}"))
  recorded = operator.send(Server.connections.record(asked))
  operator.send(Server.connections.disconnect(seen(operator, recorded), "Gone, {name}"))
  reworded = Application { ..asked, note: "Ask for {name}" }
  _ = villager.send(Server.applying.change(ids[4], Edit.of(asked, reworded)))
}
