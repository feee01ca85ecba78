import server/scenarios {
  Behavior, becomes_true, checkpoint, kill, last_as_reply, listen_at, move_clock, power_loss,
  send_sigterm, set_peer, set_peer_behavior, start, wait, write,
}
import ../share/hours { between, whole_day }
import ./account { joined }
import ./main { play, play_with_relay }
import ./people { invited }
import ./readings { mails_to }
import ./village {
  accept, apply, ask_for_change, decline, disconnect, let_days_pass, look_up, mill, offer,
  offer_change, reopen, school, set_disabled, set_up_huller, set_up_village, stretch, turn_down,
  withdraw,
}

test "an applicant is mailed their offer, with its deadline in Nepal's time" with scenarios {
  play(() => {
    (operator, sita) = (set_up_village(), joined("sita"))
    (id, since) = (apply(sita, mill, 2_200, [9, 10, 18]), checkpoint())
    (days, date) = each((3, "2027-03-04"), (30, "2027-03-31"))
    offer(operator, id, [9, 10], days: days)
    expect becomes_true(20s, () => not since.outgoing_calls("MAIL sita@example.com").is_empty())

    text = last_as_reply(since.outgoing_calls("MAIL sita@example.com")).body
    expect text.contains("offer you 2,200 W, 9 am–11 am.")
    expect text.contains("until {date} at 14:45, Nepal time")
    expect text.contains("https://app.example/requests/{id}")
    wait(1h)
    expect since.outgoing_calls("MAIL").size == 1
  })
}

test "someone whose account is disabled isn't sent a mail that was delayed" with scenarios {
  play(() => {
    (operator, bo) = (set_up_village(), invited("bo").0)
    id = apply(bo, mill, 2_200, [9])
    since = checkpoint()
    set_peer("smtp", :down)
    offer(operator, id, [9])
    if each(false, true) { withdraw(operator, id) }
    wait(1m)
    set_disabled(operator, "bo", true)
    set_peer("smtp", :ok)
    wait(1h)
    expect since.outgoing_calls("MAIL").is_empty()
  })
}

// ## Withdrawals

test "an applicant is mailed that their offer was withdrawn, unless their account is disabled"
    with scenarios {
  play(() => {
    (operator, bo) = (set_up_village(), invited("bo").0)
    (id, since) = (apply(bo, mill, 2_200, [9, 10]), checkpoint())
    offer(operator, id, [9, 10])
    wait(1m)
    is_disabled = each(false, true)
    set_disabled(operator, "bo", is_disabled)
    withdraw(operator, id, reason: "The river is low")
    wait(1h)

    mails = mails_to("bo", since)
    expect mails.size == if is_disabled { 1 } else { 2 }
    expect mails[0].contains("offer you 2,200 W, 9 am–11 am.")
    if is_disabled { return }
    expect mails[1].contains("no longer held") and mails[1].contains("The river is low")
    expect mails[1].contains("https://app.example/requests/{id}")
  })
}

test "a delayed withdrawal isn't mailed once there's a newer offer" with scenarios {
  play(() => {
    (operator, sita) = (set_up_village(), joined("sita"))
    id = apply(sita, mill, 2_200, [9, 10])
    if each(false, true) { set_peer("smtp", :down) }  // Then the first offer's mail is delayed too.
    offer(operator, id, [9, 10])
    wait(1m)
    since = checkpoint()
    set_peer("smtp", :down)
    withdraw(operator, id)
    wait(1m)
    offer(operator, id, [9])
    wait(1m)
    set_peer("smtp", :ok)
    wait(1h)
    expect mails_to("sita", since) is [only] and only.contains("offer you 2,200 W, 9 am–10 am.")
  })
}

test "a mail that the relay has stalled on isn't tried again once there's newer news"
    with scenarios {
  play(() => {
    (operator, sita) = (set_up_village(), joined("sita"))
    id = apply(sita, mill, 2_200, [9, 10])
    offer(operator, id, [9, 10])
    wait(1m)
    set_peer("smtp", :stall)
    withdraw(operator, id)
    wait(5s)
    set_peer("smtp", :ok)
    since = checkpoint()
    offer(operator, id, [9])

    // The offer waits its turn, in case the withdrawal does get through.
    wait(5s)
    expect mails_to("sita", since).is_empty()
    wait(1h)
    expect mails_to("sita", since) is [only] and only.contains("offer you 2,200 W, 9 am–10 am.")
  })
}

// `offer_or_withdraw` does whichever of those a request allows, and `close` declines its offer or
// turns it down.
type Which = Int where 0 <= it <= 1
type Step = offer_or_withdraw(Which) | close(Which) | restart

// One villager has two requests, each with an offer. Each run of steps is taken while mail is down.
test "after any outage, each request's newest offer or withdrawal is mailed once, and no other" (
  outages: [[Step; 4]; 2],
) with scenarios {
  set_time_limit(2m)
  play(() => {
    (operator, sita) = (set_up_village(), joined("sita"))
    ids = List.filled_by(2, _ => apply(sita, mill, 100, whole_day))
    for id in ids { offer(operator, id, [23]) }
    wait(1m)

    for steps in outages {
      since = checkpoint()
      set_peer("smtp", :down, optional: true)
      var news: List<Text?> = [none, none]
      for i, step in steps {
        match step {
          :offer_or_withdraw(which) => match look_up(sita, ids[which]).status {
            :waiting => {
              offer(operator, ids[which], [i + 1])
              news[which] = "offer you 100 W, {i + 1} am"
            }
            :offered(_) => {
              withdraw(operator, ids[which], reason: "Reason {i}")
              news[which] = "Reason {i}"
            }
            else => {}
          }
          :close(which) => match look_up(sita, ids[which]).status {
            :waiting => turn_down(operator, ids[which])
            :offered(_) => {
              decline(sita, ids[which])
              news[which] = none
            }
            else => {}
          }
          :restart => {
            kill()
            start([])
          }
        }
      }

      set_peer("smtp", :ok)
      wait(15m)
      mails = mails_to("sita", since)
      for which, id in ids {
        about_it = mails.filter(text => text.contains(id))
        expect match news[which] {
          some(words) => about_it is [only] and only.contains(words)
          none => about_it.is_empty()
        }
      }
    }
  })
}

// ## Changes

test "the offer of a change is mailed with both sets of terms, and any hours that would be lost"
    with scenarios {
  play(() => {
    (operator, sita, huller) = set_up_huller()
    id = ask_for_change(sita, huller, school, 2_500, between(9, 17))
    wait(1m)
    since = checkpoint()
    (from, offered, loss) = each(
      (14, "2 pm–4 pm", " If you accept, you'd lose 9 am–noon."),
      (10, "10 am–4 pm", " If you accept, you'd lose 9 am–10 am."),
      (9, "9 am–4 pm", ""),
    )
    offer(operator, id, between(from, 16))
    wait(1h)
    [only] = mails_to("sita", since) else panic("one mail is sent")
    expect only.contains("offer you 2,500 W at School, {offered}.")
    expect only.lines().has("That would replace your 3,000 W at Mill, 9 am–noon.{loss}")
  })
}

test "disconnecting ends the offer of a change, and its holder is mailed why" with scenarios {
  play(() => {
    (operator, sita, huller) = set_up_huller()
    id = ask_for_change(sita, huller, mill, 4_000, between(9, 13))
    is_offered = each(true, false)
    if is_offered { offer(operator, id, between(9, 13)) }
    wait(1m)
    since = checkpoint()
    disconnect(operator, huller, reason: "Unpaid bills")
    expect stretch(sita, mill).load.max() == 0 and look_up(sita, id).status == :closed(:dropped)
    expect accept(sita, id) fails e and e.message.contains("its connection has ended")

    wait(1h)
    mails = mails_to("sita", since)
    expect mails.size == if is_offered { 1 } else { 0 }
    expect mails.all(text => text.contains("no longer held") and text.contains("Unpaid bills"))
  })
}

// ## Restarts

test "each kind of mail that was saved during an outage is sent once after a restart"
    with scenarios {
  play(() => {
    (operator, sita, huller) = set_up_huller()
    (offered, withdrawn) = (apply(sita, school, 100, [6]), apply(sita, school, 200, [6]))
    wait(1m)
    since = checkpoint()
    set_peer("smtp", :down)
    offer(operator, offered, [6], days: 7)
    offer(operator, withdrawn, [6])
    withdraw(operator, withdrawn, reason: "The river is low")
    change = offer_change(operator, sita, huller, mill, 4_000, [9])
    disconnect(operator, huller, reason: "Unpaid bills")
    kill()
    set_peer("smtp", :ok)
    start([])
    wait(2h)

    mails = since.outgoing_calls("MAIL sita@example.com").map(call => last_as_reply([call]))
    expect mails.size == 3
    for (id, subject, words) in [
      (offered, "You have an offer of power", "offer you 100 W, 6 am–7 am."),
      (withdrawn, "Your offer of power was withdrawn", "reason: The river is low"),
      (change, "Your connection and its offer have ended", "reason: Unpaid bills"),
    ] {
      expect mails.filter(it => it.contains(id)) is [only]
        and only.header("subject") == subject
        and only.contains(words)
    }
  })
}

// Jobs in this form are on disk, and a build that's rolled back to has to read new ones.
test "each kind of mail is saved as earlier builds saved it" {
  (saved, topic) = each(
    (`{"request_id":"r1","is_disconnection":false}`, Topic.offer),
    (
      `{"request_id":"r1","withdrawal_reason":"Low","is_disconnection":false}`,
      Topic.withdrawal("Low"),
    ),
    (
      `{"request_id":"r1","withdrawal_reason":"Low","is_disconnection":true}`,
      Topic.disconnection("Low"),
    ),
  )
  expect json.encode(News("r1", topic)) == saved
  expect json.decode<News>(saved).request_id == "r1" and json.decode<News>(saved).topic() == topic
}

// ## Refusals

// The relay goes on taking everyone else's mail.
fn refuse_mail_to(name: Str, code: Int) {
  set_peer_behavior("smtp", Behavior { response: :status(code), path: "{name}@example.com" })
}

test "mail that's refused for two days is then sent once, and a neighbor's doesn't wait for it"
    with scenarios {
  (code, is_withdrawn) = (each(552, 550), each(false, true))
  play(() => {
    (operator, sita, hari) = (set_up_village(), joined("sita"), joined("hari"))
    (id, since) = (apply(sita, mill, 2_000, [9]), checkpoint())
    refuse_mail_to("sita", code)
    offer(operator, id, [9], days: 7)
    if is_withdrawn { withdraw(operator, id) }
    wait(24h)
    offer(operator, apply(hari, mill, 100, [9]), [9])
    wait(2s)
    expect mails_to("hari", since).size == 1

    wait(24h)
    set_peer("smtp", :ok)
    wait(1h)
    words = if is_withdrawn { "withdrawn its offer" } else { "offer you 2,000 W" }
    expect mails_to("sita", since) is [only] and only.contains(words)
    wait(24h)
    expect mails_to("sita", since).size == 1
  })
}

test "refused mail is given up after three days, or once its offer has expired" with scenarios {
  (days, refused_for) = each((7, 96h), (1, 48h))
  play(() => {
    (operator, sita) = (set_up_village(), joined("sita"))
    (id, since) = (apply(sita, mill, 2_000, [9]), checkpoint())
    refuse_mail_to("sita", 552)
    offer(operator, id, [9], days: days)
    wait(refused_for)
    set_peer("smtp", :ok)
    wait(24h)
    expect mails_to("sita", since).is_empty()
  })
}

type Kind = offer | reopened | withdrawal | disconnection

// Has Sita's next mail be of this kind. `before` is called just before the step that causes it.
fn Kind.cause(self, before: fn()) {
  (operator, sita, huller) = set_up_huller()
  id = ask_for_change(sita, huller, mill, 3_100, [9])
  if self is not :offer { offer(operator, id, [9], days: 1) }
  wait(1m)
  if self is :reopened { let_days_pass(1) }
  before()
  match self {
    :offer => offer(operator, id, [9], days: 7)
    :reopened => reopen(operator, id, days: 7)
    :withdrawal => withdraw(operator, id)
    :disconnection => disconnect(operator, huller)
  }
}

test "each kind of mail about an offer is tried every hour for three days, even across a restart"
    with scenarios {
  set_time_limit(2m)
  (code, kind) = (each(421, 452, 530, 550, 552, 554), each(Kind.all))
  play(() => {
    kind.cause(() => refuse_mail_to("sita", code))
    for hour in 0..75 {
      since = checkpoint()
      if hour == 30 {
        kill()
        start([])
      }

      wait(1h, jumps: 4)
      was_tried = not since.outgoing_calls("RCPT sita@example.com").is_empty()
      if hour < 72 { expect was_tried }
      if hour > 72 { expect not was_tried }
    }
  })
}

test "whatever the refusal, no mail is lost, and a neighbor is mailed at once" with scenarios {
  set_time_limit(2m)
  code = each(400..=599)
  play(() => {
    (operator, sita, hari) = (set_up_village(), joined("sita"), joined("hari"))
    refuse_mail_to("sita", code)
    for _ in 0..10 { offer(operator, apply(sita, mill, 100, [9]), [9]) }
    wait(5s)
    since = checkpoint()
    offer(operator, apply(hari, mill, 100, [9]), [9])
    wait(2s)
    expect mails_to("hari", since).size == 1
    set_peer("smtp", :ok)
    wait(1h, jumps: 10)
    expect mails_to("sita", since).size == 10
  })
}

// ## Deadlines

test "after a power cut, a delayed offer is mailed only if its deadline hasn't passed"
    with scenarios {
  (is_reopened, hours_off) = (each(false, true), each(23, 25))
  play(() => {
    (operator, sita) = (set_up_village(), joined("sita"))
    id = apply(sita, mill, 2_000, [9])
    if is_reopened {
      offer(operator, id, [9], days: 1)
      wait(1m)
      let_days_pass(1)
    }

    since = checkpoint()
    set_peer("smtp", :down)
    if is_reopened { reopen(operator, id, days: 1) } else { offer(operator, id, [9], days: 1) }
    wait(1m)
    kill()
    wait(1h * hours_off)
    set_peer("smtp", :ok)
    start([])
    wait(2h)
    expect mails_to("sita", since).size == if hours_off == 23 { 1 } else { 0 }
    expect look_up(sita, id).status == :closed(:expired)
  })
}

type Trouble = down | refusing | stalled
type Passing = running | stopped | powerless | clock_jump
type OfferDays = Int where 1 <= it <= 2
type Hour = Int where 0 <= it < 60

// Mail works again half an hour into `hour`.
test "however time passes while mail is in trouble, an offer is only mailed before its deadline" (
  trouble: Trouble,
  passing: Passing,
  days: OfferDays,
  hour: Hour,
) with scenarios {
  set_time_limit(2m)
  play(() => {
    (operator, sita) = (set_up_village(), joined("sita"))
    id = apply(sita, mill, 2_000, [9])
    match trouble {
      :down => set_peer("smtp", :down)
      :refusing => refuse_mail_to("sita", 552)
      :stalled => set_peer("smtp", :stall)
    }

    offer(operator, id, [9], days: days)
    wait(1m)
    if passing is :stopped { send_sigterm() }
    if passing is :powerless { power_loss() }
    time = 1h * hour + 29m
    if passing is :clock_jump { move_clock(time) } else { wait(time, jumps: 20) }
    since = checkpoint()
    set_peer("smtp", :ok)
    if passing is :stopped | :powerless { start([]) }
    wait(1h)
    expect mails_to("sita", since).size == if hour < 24 * days { 1 } else { 0 }
  })
}

// The test plays the relay, which takes 20 seconds over one of its replies.
test "an offer isn't mailed if its deadline passes while the relay is slow to answer"
    with scenarios {
  replies = ["220 relay", "250 relay", "250 sender", "250 recipient", "354 go on"]
  (slow_one, seconds_left) = (each(0..replies.size), each(10, 30))
  play_with_relay("127.0.0.1:2525", () => {
    operator = set_up_village()
    listen_at("relay", 2525)
    offer(operator, apply(operator, mill, 2_000, [9]), [9], days: 1)
    var heard = ""
    for i, reply in replies {
      if i == slow_one {
        move_clock(24h - 1s * seconds_left)
        wait(20s)
      }

      for sent in write("relay", "{reply}\r\n", 100ms) { heard.add(sent.body) }
    }

    // A relay discards a mail that doesn't end with a dot.
    expect heard.contains("DATA\r\n")
    expect heard.ends_with("\r\n.\r\n") == (seconds_left > 20)
  })
}
