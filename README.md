# Bijuli Desk

Bijuli Desk is a web app for a village cooperative that runs its homes, mills and workshops from one small water turbine. (*Bijuli* is Nepali for electricity.) It makes sure that nobody is promised power that the turbine or the wires can't carry.

An operator enters the turbine's output and the branching line of poles. A villager applies with a pole, their watts and their hours, and a chart shows at once which hours fit. The operator offers all of those hours or some, and the power is held until the villager answers or the offer expires. Later, the villager can ask for a *change*, which is another pole, watts or hours in place of the ones that they have. [NOTES.md](NOTES.md) has the detailed rules.

## Try it
You need Stet, and Node 22.15 or later. Start the server from this folder:

    ADMIN_EMAIL=you@example.com ADMIN_PASSWORD=a-long-password stet run --watch

In this example, Sita wants to run her rice huller from 9 am to 7 pm, but the bazaar's lights leave no room for it in the evening.

1. Open http://127.0.0.1:8081, and sign in with the address and password above. You're the admin, so you're also an operator.
2. Under **Line**, press **Set output** and save 10000 watts. Press **Add a pole**, and add Bazaar, whose wire can carry 6000 watts. Press it again, and add Mill, with 4000. The screen now shows "Turbine → Bazaar → Mill".
3. Under **Desk**, press **Record a connection**, to enter what's already on the line. Describe it as "Bazaar lights", choose the pole Bazaar, and enter 4500 watts. Press **Evening**, which is 5 pm–10 pm, and then **Record**.
4. Open the same address in a private window, press **Create an account**, and join as sita@example.com. No mail is really sent, so copy her code from the terminal where the server is running.
5. As Sita, go to **My requests** and press **Apply for power**. Choose **Mill** as what the power is for, and start from **Rice huller, 2,200 W**, which ticks 9 am–4 pm. Choose the pole Mill, and tick 4 pm, 5 pm and 6 pm too. The page says "8 of 10 hours fit: 9 am–5 pm", because the lights leave only 1,500 W on the wire to Bazaar. Press **Send request** anyway.
6. As the operator, go to **Desk** and open **Rice huller**. The hours that fit are already ticked, so press **Send offer**. Her 2,200 W is now held from 9 am to 5 pm, and she has 7 days to answer.
7. Sita's screen now says "You have an offer", and "Restricted hours. This doesn't include 5 pm–7 pm." Press **Accept offer**, and she's connected at "2,200 W, 9 am–5 pm".

The server keeps all of this in the folder data/, so delete that to start again. To make someone else an operator, go to **People**.

## Limits
- The desk can't tell whether two requests are one machine. An expired offer's screen lists the applicant's later requests and connections, and the operator has to judge before reopening it.
- Phones are shared, so a half-made offer or application may be erased when its writer's 30-day sign-in runs out, as it is when they sign out.
- A disabled account's address is still mailed a code if someone tries to join with it. That code opens nothing.
- Reopening uses none of the limits on waiting or daily requests, but its entry counts toward the 30 after which a request can't be edited.
- Nobody is mailed that a request was turned down, or of a disconnection with no open offer.
- Mail about an offer is given up after three days of trying, and an operator isn't told. Only the server's log says so.

## What's proved
Stet's prover has shown that the following holds, whatever anyone sends to the server.

**No offer overloads the line.** A new or reopened offer leaves the turbine, and every wire on the way to its pole, within its limit in each of its hours. That counts every connection and every open offer. A connection and its offered change count as whichever draws more, and a change need only fit where it draws more than the old terms. No load is left out of the sums, since every pole has just one way back to the turbine, and every request that isn't closed is at a pole on the line.

**An open offer keeps its room.** It goes on fitting whatever is done to the line and whatever is recorded, so it still fits when it's accepted. Offers can be accepted, declined or left to expire in any order, and no overload starts or worsens. That can only happen when an operator edits the line or the output, or records a connection that's already there. A recorded connection overloads only the hours that were sent with it as agreed.

**The checks on the line are exact.** The check for room refuses an offer only if it doesn't fit, and refuses an edit or a recording only if an open offer would no longer fit. The code that picks the fitting hours for the page picks just those in which the server has room. The checks before a recording or a pole's move find just the overloads that it would start or worsen.

**An offer is what the operator sent.** Only an operator makes one, of hours that were asked for, and never to a disabled account. It has just the hours and the days that they sent, and those never change. It ends only if its applicant answers, its deadline passes, or an operator withdraws it or disconnects the connection that it would change. Only the applicant accepts it, on its terms and in time.

**A reopened offer is the same offer.** Only an operator reopens one, and only if it has expired. It has the pole, watts and hours of the request's last offer, and it's refused if the operator's screen showed others. The search for the applicant's later requests finds just those that came after it and aren't closed.

**Nobody loses their power by asking for a change.** A connection keeps its terms and its holder, unless an operator disconnects it or its holder accepts a change in time. They then have just what was offered, and the old and the new are never both connected. A connection has at most one open change, which is its holder's, and disconnecting closes that. Only an operator gives a live, recorded connection its first holder, whose account can't be disabled at the time.

**Each person does only their own part.** Only an operator edits the line, turns a request down, records or disconnects a connection, or sets someone else's name. Nobody applies on another's account, or goes over a day's limit on requests. Only the applicant edits a request, while it's waiting and its history isn't full. Its date never changes, and each step adds just one entry to its history, which says what was done, when and by whom. No entry is changed or removed.

**A villager's request is private.** Its description, phone number, note and history are opened only for them or an operator. Their list has all of their own requests and no others, and they aren't told how many are waiting at the desk. If they try to see or act on a neighbor's request, they get the same refusal as if it didn't exist.

### Where the proofs stop
- They trust Stet for its store, the clock, the order of requests and of a history's entries, and who is signed in with what role.
- They say what the server never does, and not that it takes a good request or expires an offer on time.
- Apart from an offer's hours and days, they don't show that the server saves what it was sent, such as a request's watts, a wire's limit or a reason.
- They don't cover what a mail says, whom it goes to, or when.
- They don't cover what the screens send or draw, or which figures they pass to the proved code. So they don't show that the hours sent as agreed are the ones that the operator agreed to. Nor do they cover working out the line after a move, or that it's only saved once its overloads are agreed to.
- They show that a change is refused if it's found to have the present terms, but don't cover comparing the terms. They show that the limits on a day's requests and on editing are kept, but not that those are 20 and 30, that every request is counted, or where a day ends.
- The privacy proofs cover a villager's list, and looking up, editing, canceling, accepting, declining and asking to change a request. A new call isn't covered. They say which requests are in the list and not what's shown of each, and nothing of how long a reply takes.
- Two rules are checked on every offer, which saves nothing if one fails: that its hours were asked for, and that a change's connection is still its applicant's.
- They're about what this build saves. When it first starts on another build's data, it checks that the line is joined up, that requests are on it, that open offers fit and that open changes match their connections, and it won't start otherwise. It's proved that those four checks miss nothing. The other rules aren't checked on that data.

## What's only tested
Most tests run the real server and page, with a simulated network, disk and clock. One of them follows the example above.

**The server accepts what it should.** It's compared with a separate model, on generated histories of requests, offers, changes, edits to the line, passing days and crashes. Other tests show that offers expire on time, that only an admin gives roles, and that a connection is listed with the hours that it had. A village of 300 poles and 800 connections goes through the built server, though nothing is reopened there, since no offer expires in under a day.

**The right mail is sent.** The tests have the relay go down, refuse and stall, and cut the server's power. Only a request's newest news is sent, no mail holds up a neighbor's, and no offer is mailed after its deadline.

**Calls that race don't both win.** For example, two offers compete for the same power, and an acceptance races its deadline. Each race is tried in some orders, and not in all.

**No other reply gives away a neighbor's request,** or even that they've applied. Everyone who is signed in does see each wire's total, and how much of it is in open offers.

**The screens show the right figures.** The tests read them back, use the charts by keyboard, and try lost replies, stale screens and reloads.

## Working on it
[AGENTS.md](AGENTS.md) says where things are. To check your work, run `stet prove --thorough` and then `stet test --thorough --scripts`, which also needs Chromium and Python 3.

The page is in English only. It uses Stet's own parts, with these exceptions. Poles are chosen from a plain select and not a combobox, so that a phone shows its own list with no typing. Hours are ticked and not set with a range slider, since a home needs a morning and an evening. A half-made offer is in a storage slot and not a draft, since a draft isn't put back by itself once the hours that fit have changed. The time left on an offer isn't Stet's relative time, which rounds days down. The list of people is the starter's, and the charts are drawn here, since Stet has no part for them.

## Putting it online
For a hosting service, run `stet release --verify --target x86_64-linux-gnu` and then `stet deploy docker`, which adds a Dockerfile and out/backup. Ship everything in out/, and give it these settings.
- HOST=0.0.0.0 serves other machines, and PORT is 8080 by default. HOSTS lists the names that people call it by, separated by commas, such as power.example.com or a router's nas.lan or nas.fritz.box. The server refuses any other, apart from an address or a local name such as localhost.
- STET_BEHIND_PROXY=https says that a proxy in front of it handles TLS. With no proxy, as on a local network, set it to `none`. Passwords and cookies then travel unencrypted.
- DATA is the folder that it saves in, which has to be on a disk that lasts. After the first start, set DATA_THERE=1, so that it won't start empty if that disk is missing. Back it up with `out/backup --from FOLDER --to NEW_FOLDER`, and never with cp. A build from before offers could be reopened won't open data that this one has saved, so going back to one takes a backup.
- ADMIN_EMAIL and ADMIN_PASSWORD add an admin. Use an address that's yours, since its mail can reset the password. If no admin can sign in, a new address adds another. Any admin can demote or disable the others.
- SMTP is the mail relay's HOST:PORT, and SMTP_LOGIN is user:password@HOST if it needs a login. MAIL_FROM is the sender's address, and SITE_URL is where a mail's links lead.
