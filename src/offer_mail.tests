import server/scenarios { Checkpoint, becomes_true, checkpoint, last_as_reply, set_peer, wait }
import ./account { joined }
import ./main { play }
import ./people { invited }
import ./village { apply, mill, offer, set_up_village, withdraw }

test "an applicant is mailed their offer, with its deadline in Nepal's time" with scenarios {
  play(() => {
    (operator, sita) = (set_up_village(), joined("sita"))
    (id, since) = (apply(sita, mill, 2_200, [9, 10, 18]), checkpoint())
    offer(operator, id, [9, 10], days: 3)
    expect becomes_true(20s, () => not since.outgoing_calls("MAIL sita@example.com").is_empty())

    text = last_as_reply(since.outgoing_calls("MAIL sita@example.com")).body
    expect text.contains("offer you 2,200 W, 9 am–11 am.")
    expect text.contains("until 2027-03-04 at 14:45, Nepal time")
    expect text.contains("https://app.example/requests/{id}")
    wait(1h)
    expect since.outgoing_calls("MAIL").size == 1
  })
}

test "someone whose account is disabled isn't mailed an offer" with scenarios {
  play(() => {
    (operator, (bo, bo_id)) = (set_up_village(), invited("bo"))
    id = apply(bo, mill, 2_200, [9])
    operator.send(Server.people.set_disabled(bo_id, true))
    since = checkpoint()
    offer(operator, id, [9])
    wait(1h)
    expect since.outgoing_calls("MAIL").is_empty()
  })
}

// ## Withdrawals

fn mails_to(name: Str, since: Checkpoint) -> List<Text> {
  since.outgoing_calls("MAIL {name}@example.com").map(call => last_as_reply([call]).body)
}

test "an applicant is mailed that their offer was withdrawn, unless their account is disabled"
    with scenarios {
  play(() => {
    (operator, (bo, bo_id)) = (set_up_village(), invited("bo"))
    (id, since) = (apply(bo, mill, 2_200, [9, 10]), checkpoint())
    offer(operator, id, [9, 10])
    wait(1m)
    is_disabled = each(false, true)
    operator.send(Server.people.set_disabled(bo_id, is_disabled))
    withdraw(operator, id, reason: "The river is low")
    wait(1h)

    mails = mails_to("bo", since)
    expect mails.size == if is_disabled { 1 } else { 2 }
    expect mails[0].contains("offer you 2,200 W, 9 am–11 am.")
    if is_disabled { return }
    expect mails[1].contains("no longer held") and mails[1].contains("The river is low")
    expect mails[1].contains("https://app.example/requests/{id}")
  })
}

test "a delayed withdrawal isn't mailed once there's a newer offer" with scenarios {
  play(() => {
    (operator, sita) = (set_up_village(), joined("sita"))
    id = apply(sita, mill, 2_200, [9, 10])
    offer(operator, id, [9, 10])
    wait(1m)
    since = checkpoint()
    set_peer("smtp", :down)
    withdraw(operator, id)
    wait(1m)
    offer(operator, id, [9])
    wait(1m)
    set_peer("smtp", :ok)
    wait(1h)
    expect mails_to("sita", since) is [only] and only.contains("offer you 2,200 W, 9 am–10 am.")
  })
}
