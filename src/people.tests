import test_tabs { open_tab }
import server/scenarios { TestClient, anonymous, checkpoint, move_clock, wait }
import ./account { mailed_code, signed_in }
import ./main { play }
import ./offers
import ./people
import ./reset
import ./roles { Role }
import ./village { apply, mill, offer, seen, set_disabled, set_up_village }

// Returns someone whom the admin has invited, and their account's id.
pub fn invited(name: Str, role: Role = :villager) -> (TestClient, Text) {
  (admin, since) = (signed_in("admin"), checkpoint())
  admin.send(Server.people.invite(name, "{name}@example.com", role))
  anonymous().send(Server.reset.set_password(mailed_code(name, since), "a-password"))
  (signed_in(name), id_of(admin, name))
}

pub fn id_of(staff: TestClient, name: Str) -> Text {
  everyone = staff.send(Server.people.list())
  copy (everyone.first_where(it => it.email == "{name}@example.com") else panic("not listed")).id
}

test "an admin invites someone as staff, demotes them, and disables them"
    with scenarios, test_tabs {
  play(() => {
    (office, since) = (signed_in("admin").open_tab("/account"), checkpoint())
    office.click("People")
    office.type("Their name", "ann")
    office.type("Their email", "ann@example.com")
    office.type("Their role", "operator")
    office.click("Invite")
    anonymous().send(Server.reset.set_password(mailed_code("ann", since), "a-password"))

    ann = signed_in("ann")
    expect ann.send(Server.people.list()).size == 2
    office.click("Make ann@example.com villager")
    expect ann.send(Server.people.list()) fails e and e.kind is :forbidden
    office.click("Disable ann@example.com")
    expect ann.send(Server.people.list()) fails e and e.kind is :signed_out
  })
}

test "staff can't give a role, or change their equals or an admin" with scenarios {
  play(() => {
    ((ann, _), _) = (invited("ann", :operator), invited("bo", :operator))
    inviting = Server.people.invite("cy", "cy@example.com", :operator)
    expect ann.send(inviting) fails e and e.kind is :forbidden
    for person in ann.send(Server.people.list()) {
      expect ann.send(Server.people.set_disabled(person.id, true)) fails e and e.kind is :forbidden
    }
  })
}

test "an admin can disable another, even the first, but not themselves" with scenarios {
  play(() => {
    ((ann, ann_id), first) = (invited("ann", :admin), signed_in("admin"))
    ann.send(Server.people.set_disabled(id_of(ann, "admin"), true))
    expect first.send(Server.people.list()) fails e and e.kind is :signed_out
    expect ann.send(Server.people.set_disabled(ann_id, true)) fails e and e.kind is :forbidden
  })
}

type Deed = offer | withdraw | turn_down | wait_a_day | reset_password | invite_again
type Deeds = List<Deed> where it.size <= 6

test "whatever is done once an account is disabled, it's sent no mail" (deeds: Deeds)
    with scenarios {
  set_time_limit(2m)
  play(() => {
    (admin, bo) = (set_up_village(), invited("bo").0)
    ids = [apply(bo, mill, 100, [6]), apply(bo, mill, 100, [6])]
    offer(admin, ids[0], [6], days: 1)
    wait(1m)
    set_disabled(admin, "bo", true)

    since = checkpoint()
    for deed in deeds {
      for id in ids {
        match deed {
          :offer => _ = admin.post_call(Server.offers.make(seen(admin, id), [6], 1, ""))
          :withdraw => _ = admin.post_call(Server.offers.withdraw(seen(admin, id), "No"))
          :turn_down => _ = admin.post_call(Server.offers.turn_down(seen(admin, id), "No"))
          :wait_a_day => move_clock(12h)
          :reset_password => _ = anonymous().post_call(Server.reset.send_link("bo@example.com"))
          :invite_again =>
            _ = admin.post_call(Server.people.invite("bo", "bo@example.com", :villager))
        }
      }

      wait(1m)
    }

    expect since.outgoing_calls("MAIL bo@example.com").is_empty()
  })
}
