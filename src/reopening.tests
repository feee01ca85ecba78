// Reopening an expired offer, as the server takes it. A scene begins on 1 March 2027 at 14:45,
// Nepal time.
import server/scenarios { TestClient, checkpoint, kill, move_clock, start, wait }
import ../share/hours { between, unbroken }
import ../share/status { Status, disabled_sentence }
import ./account { joined }
import ./main { play }
import ./readings { mails_to }
import ./village {
  accept, apply, ask_for_change, cancel, connect, decline, disconnect, let_days_pass, look_up, mill,
  offer, offer_change, record_load, remove_pole, reopen, reopening_of, school, seen, set_disabled,
  set_output, set_up_expired_change, set_up_offer, stretch, turn_down, withdraw,
}

with scenarios

fn deeds(client: TestClient, id: Str) -> List<Text> {
  client.send(Server.requests.one(id)).history.map(entry => Text(entry.deed.name))
}

test "a reopened offer has its old terms and a new deadline, is mailed, and can be accepted" {
  play(() => {
    (operator, sita, id) = set_up_offer()
    was = sita.send(Server.requests.one(id)).listed
    let_days_pass(9)
    expect stretch(sita, mill).load.max() == 0
    since = checkpoint()
    reopen(operator, id, days: 2, message: "Welcome home")
    expect stretch(sita, mill).offered[8..13] == [0, 3_000, 3_000, 3_000, 0]

    wait(1h)
    [mail] = mails_to("sita", since) else panic("one more mail is sent")
    expect mail.contains("offer you 3,000 W, 9 am–noon.")
    expect mail.contains("until 2027-03-12 at 14:45, Nepal time")

    accept(sita, id)
    detail = sita.send(Server.requests.one(id))
    expect detail.listed.case == Case { ..was.case, status: :connected([9, 10, 11]) }
    expect detail.listed.made == was.made
    expect deeds(sita, id) == ["applied", "offered", "closed", "reopened", "accepted"]
    expect detail.history[2].status == :closed(:expired)
    expect detail.history[3].by == "Admin" and detail.history[3].message == "Welcome home"
  })
}

test "an offer can expire and be reopened again, but not once it's declined" {
  play(() => {
    (operator, sita, id) = set_up_offer()
    let_days_pass(1)
    reopen(operator, id, days: 1)
    let_days_pass(1)
    expect look_up(sita, id).status == :closed(:expired) and stretch(sita, mill).load.max() == 0
    expect accept(sita, id) fails e and e.message.starts_with("This offer has expired")

    reopen(operator, id, days: 30)
    entry = sita.send(Server.requests.one(id)).history[5]
    expect entry.status == :offered(Offer { hours: [9, 10, 11], expires: entry.at + 720h })
    decline(sita, id)
    expect reopen(operator, id) fails e and e.message.starts_with("This offer was declined.")
  })
}

// The second offer is the last one, though its time and its deadline may be the earlier.
test "it's the last offer that's reopened, and withdrawing it leaves the request waiting" {
  play(() => {
    (operator, sita, id) = set_up_offer()
    made = sita.send(Server.requests.one(id)).listed.made
    withdraw(operator, id)
    if each(false, true) {
      kill()
      move_clock(-3h)
      start([])
    }

    offer(operator, id, between(10, 13), days: 1)
    let_days_pass(1)
    reopen(operator, id)
    expect look_up(sita, id).status.held_hours() == [10, 11, 12]
    withdraw(operator, id)
    listed = sita.send(Server.requests.one(id)).listed
    expect listed.case.status is :waiting and listed.made == made
  })
}

test "only an operator reopens an offer, once it has expired, and for 1 to 30 days" {
  play(() => {
    (operator, sita, id) = set_up_offer()
    hari = joined("hari")
    wait(1m)
    (since, open) = (checkpoint(), look_up(sita, id))
    expect reopen(operator, id) fails e
      and e.message == "This request has an open offer. Only an expired offer can be reopened."
    expect look_up(sita, id) == open

    let_days_pass(1)
    reopening = reopening_of(operator, id, days: 7)
    for villager in [sita, hari] {
      expect villager.send(reopening) fails e and e.kind is :forbidden
    }

    for days in [0, 31] {
      var call = operator.new_call(reopening)
      call.body = call.body.replace(`"days":7`, "\"days\":{days}")
      reply = call.send()
      expect reply.status() == 400 and reply.contains("An offer can be open for 1 to 30 days.")
    }

    wait(1h)
    expect deeds(sita, id) == ["applied", "offered", "closed"]
    expect since.outgoing_calls("MAIL").is_empty()
  })
}

test "reopening needs no room in the applicant's limits, and uses none" {
  play(() => {
    (operator, sita, id) = set_up_offer()
    let_days_pass(1)
    today = each(19, 20)
    for _ in 5..today { cancel(sita, apply(sita, school, 100, [6])) }

    waiting = List.filled_by(5, _ => apply(sita, school, 100, [6]))
    reopen(operator, id)
    if today == 20 { return }
    cancel(sita, waiting[0])
    _ = apply(sita, school, 100, [6])
  })
}

test "an offer can be reopened however long its history is" {
  play(() => {
    (operator, sita, id) = set_up_offer()
    for _ in 0..15 {
      let_days_pass(1)
      reopen(operator, id, days: 1)
    }

    expect deeds(sita, id).size == 32 and look_up(sita, id).status.held_hours() == [9, 10, 11]
  })
}

test "no other request is reopened, even if an offer of its once expired" {
  play(() => {
    (operator, sita, id) = set_up_offer()
    let_days_pass(1)
    reopen(operator, id)
    status = each(
      Status.waiting,
      :closed(:canceled),
      :closed(:turned_down),
      :connected([9, 10, 11]),
      :closed(:disconnected),
    )
    if status is :connected(_) | :closed(:disconnected) {
      accept(sita, id)
    } else {
      withdraw(operator, id)
    }

    match status {
      :closed(:canceled) => cancel(sita, id)
      :closed(:turned_down) => turn_down(operator, id)
      :closed(:disconnected) => disconnect(operator, id)
      else => {}
    }

    expect reopen(operator, id) fails e and e.message.contains("Only an expired offer")
    expect look_up(sita, id).status == status
  })
}

test "nobody reopens terms that they haven't seen" {
  play(() => {
    (operator, _, id) = set_up_offer()
    let_days_pass(1)
    stale = reopening_of(operator, id)
    reopen(operator, id)
    withdraw(operator, id)
    offer(operator, id, between(10, 13), days: 1)
    let_days_pass(1)
    expect operator.send(stale) fails e and e.code == "changed_elsewhere"
  })
}

// ## What may have happened since it expired

// The hour from noon was asked for but not offered, so it needn't fit.
test "an offer isn't reopened while any of its hours is promised to someone else" {
  play(() => {
    (operator, sita, id) = set_up_offer()
    let_days_pass(1)
    _ = connect(operator, sita, mill, 1_000, between(9, 12))
    _ = record_load(operator, mill, 4_000, [12])
    rival = apply(joined("hari"), mill, 1, [11])
    offer(operator, rival, [11])
    expect reopen(operator, id) fails e
      and e.message
        == "That would overload the wire to Mill. It has 2,999 W to spare at {unbroken("11 am–noon")}, and this needs 3,000 W."
    expect deeds(sita, id).size == 3

    withdraw(operator, rival)
    reopen(operator, id)
    expect offer(operator, rival, [11]) fails e and e.message.contains("0 W to spare")
  })
}

test "an offer isn't reopened if the output has fallen too far, or its pole has gone" {
  play(() => {
    (operator, _, id) = set_up_offer()
    let_days_pass(1)
    set_output(operator, 2_999)
    expect reopen(operator, id) fails e and e.message.contains("would overload the turbine")
    set_output(operator, 3_000)
    remove_pole(operator, mill)
    expect reopen(operator, id) fails e and e.message == "That pole is no longer on the line."
  })
}

test "an offer isn't reopened while its applicant's account is disabled" {
  play(() => {
    (operator, _, id) = set_up_offer()
    let_days_pass(1)
    set_disabled(operator, "sita", true)
    expect reopen(operator, id) fails e and e.message == disabled_sentence
    set_disabled(operator, "sita", false)
    reopen(operator, id)
  })
}

// ## Changes

test "a reopened change is mailed with both sets of terms, and replaces its connection" {
  play(() => {
    (operator, sita, huller, id) = set_up_expired_change()
    since = checkpoint()
    reopen(operator, id)
    expect stretch(sita, mill).offered[9..13] == [1_000, 1_000, 1_000, 4_000]
    expect ask_for_change(sita, huller, mill, 100, [9]) fails e
      and e.message.contains("already has")
    wait(1h)
    [mail] = mails_to("sita", since) else panic("one more mail is sent")
    expect mail.contains("offer you 4,000 W at Mill, 9 am–1 pm.")
    expect mail.contains("That would replace your 3,000 W at Mill, 9 am–noon.")

    accept(sita, id)
    expect sita.send(Server.requests.mine()).map(it => it.case.status)
      == [:connected([9, 10, 11, 12]), :closed(:replaced(id))]
    expect stretch(sita, mill).load[8..14] == [0, 4_000, 4_000, 4_000, 4_000, 0]
  })
}

test "a change isn't reopened once its connection has been disconnected or replaced" {
  play(() => {
    (operator, sita, huller, id) = set_up_expired_change()
    if each(false, true) {
      disconnect(operator, huller)
    } else {
      accept(sita, offer_change(operator, sita, huller, school, 100, [6]))
    }

    expect reopen(operator, id) fails e and e.message.contains("has since ended or been replaced")
  })
}

test "a change isn't reopened while its connection has another that's waiting or offered" {
  play(() => {
    (operator, sita, huller, id) = set_up_expired_change()
    other = ask_for_change(sita, huller, school, 100, [6])
    expect reopen(operator, id) fails e and e.message.contains("has another change")
    offer(operator, other, [6], days: 1)
    expect reopen(operator, id) fails e and e.message.contains("has another change")

    let_days_pass(1)
    reopen(operator, id)
    expect reopen(operator, other) fails e and e.message.contains("has another change")
  })
}

test "disconnecting closes a reopened change for good" {
  play(() => {
    (operator, sita, huller, id) = set_up_expired_change()
    reopen(operator, id)
    disconnect(operator, huller)
    expect look_up(sita, id).status == :closed(:dropped) and stretch(sita, mill).load.max() == 0
    expect reopen(operator, id) fails e and e.message.contains("Only an expired offer")
  })
}
