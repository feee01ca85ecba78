import server/scenarios { becomes_true, checkpoint, last_as_reply, wait }
import ./account { joined }
import ./main { play }
import ./people { invited }
import ./village { apply, mill, offer, set_up_village }

test "an applicant is mailed their offer, with its deadline in Nepal's time" with scenarios {
  play(() => {
    (operator, sita) = (set_up_village(), joined("sita"))
    (id, since) = (apply(sita, mill, 2_200, [9, 10, 18]), checkpoint())
    offer(operator, id, [9, 10], days: 3)
    expect becomes_true(20s, () => not since.outgoing_calls("MAIL sita@example.com").is_empty())

    text = last_as_reply(since.outgoing_calls("MAIL sita@example.com")).body
    expect text.contains("offer you 2,200 W, 9 am–11 am.")
    expect text.contains("until 2027-03-04 at 14:45, Nepal time")
    expect text.contains("https://app.example/requests/{id}")
    wait(1h)
    expect since.outgoing_calls("MAIL").size == 1
  })
}

test "someone whose account is disabled isn't mailed an offer" with scenarios {
  play(() => {
    (operator, (bo, bo_id)) = (set_up_village(), invited("bo"))
    id = apply(bo, mill, 2_200, [9])
    operator.send(Server.people.set_disabled(bo_id, true))
    since = checkpoint()
    offer(operator, id, [9])
    wait(1h)
    expect since.outgoing_calls("MAIL").is_empty()
  })
}
