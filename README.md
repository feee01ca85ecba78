# Bijuli Desk

The connection desk of a village cooperative that runs on one small water turbine. (*Bijuli* is Nepali for electricity.) An operator enters the turbine's output and the branching line of poles. Villagers apply with a pole, their watts and their hours, and a chart shows at once which hours fit. The operator offers all of those hours or some, and the power is held until the applicant answers or the offer expires. An operator can reopen an expired offer, if it still fits. A connection's holder can ask to change its pole, watts or hours in the same way, and keeps what they have meanwhile. NOTES.md has the rules.

    ADMIN_EMAIL=you@example.com ADMIN_PASSWORD=a-long-password stet run --watch

Open http://127.0.0.1:8081 and sign in with those. The overview leads you through setting up. Villagers create their own accounts with a mailed code, which `stet run` prints, and an admin makes someone an operator under People. It needs Node 22.15 or later.

To check a change, run `stet prove --thorough` and then `stet test --thorough --scripts`, which also needs Chromium and Python 3.

## Limits
- The desk can't tell whether two requests are one machine. An expired offer's screen lists the applicant's later requests and connections, and the operator has to judge before reopening it.
- Phones are shared, so a half-made offer or application may be erased when its writer's 30-day sign-in runs out, as it is when they sign out.
- A disabled account's address is still mailed a code if someone tries to join with it. That code opens nothing.
- Reopening uses none of the limits on waiting or daily requests, but its entry counts toward the 30 after which a request can't be edited.
- Nobody is mailed that a request was turned down, or of a disconnection with no open offer.
- Mail about an offer is given up after three days of trying, and an operator isn't told. Only the server's log says so.

## What's proved
These hold whatever anyone sends to the server. A *change* is a request for other terms in place of a connection's.

**The line**
- A new or reopened offer leaves the turbine, and every wire on the way to its pole, within its limit in each of its hours. That counts every connection and open offer. A connection and its offered change count as whichever draws more, and a change need only fit where it draws more than the old terms.
- Every open offer goes on fitting, whatever is done to the output, the wires or the poles, and whatever is recorded. So it still fits when it's accepted.
- Open offers can be accepted, declined or left to expire in any order, and no overload starts or worsens. That can only happen when an operator edits the line or the output, or records a connection that's already there.
- Every pole has just one way back to the turbine, and every request that isn't closed is at a pole on the line. So no load is left out of the sums.
- The check for room refuses an offer only if it doesn't fit. It refuses an edit to the line, or a recorded connection, only if an open offer would no longer fit.
- When a connection is recorded, the turbine and every wire on its way are within their limits in each of its hours, apart from the hours that were sent with it as agreed. The separate check for that finds just the hours that it would overload. That the page sends only hours that the operator agreed to is only tested.
- The code that the page uses to pick the hours that fit picks just those in which the server has room, for a new load or for a change.
- The check before a pole is moved finds just the wires on which an overload would start or worsen, with their new limits and loads.

**Offers**
- Only an operator makes an offer, and only of hours that were asked for. It has just the hours that they sent, and is open for just the days that they sent.
- Only an operator reopens an offer, and only one that has expired. It has the pole, watts and hours of the request's last offer, and is open for just the days that they sent. If their screen sent other terms, it's refused. Every other closed request stays closed.
- The search for an applicant's later requests finds just those of theirs that came after the expired one and aren't closed. That the screen lists them is only tested.
- No offer is made or reopened for an account that's disabled.
- An open offer's hours and deadline never change. It ends only if its applicant answers it, an operator withdraws it or disconnects the connection that it would change, or its deadline has passed.
- Only the applicant accepts an offer, on its terms and before its deadline.

**Connections**
- A connection keeps its terms and its holder, unless an operator disconnects it, or its holder accepts a change to it in time. They then have just what was offered. The old and the new are never both connected.
- A change that's waiting or offered is to its applicant's own live connection, and is the only such change to it. So disconnecting closes it.
- A change isn't asked for or offered if it's found to have the present terms. Comparing the terms is only tested.
- Only an operator puts a connection in someone's name, and only a live one that has no holder, for an account that isn't disabled. Its terms stay the same.

**Requests and people**
- Only an operator edits the line, turns a request down, records or disconnects a connection, or sets someone else's name.
- Nobody applies on someone else's account. Only the applicant edits a request, and only while it's waiting. Its date is when it was made, and never changes.
- Each step that a request takes adds just one entry to its history, with what was done, when it was saved, and who did it. An expiry is in nobody's name. No entry is changed or removed.
- Nobody's count of requests for a day goes over the limit, and a request can't be edited once its history is at its limit. That the limits are 20 and 30, that every request and change is counted, and where a day ends are only tested.

**Privacy**
- A request's saved description, phone number, note and history are opened only for its applicant or holder, or for an operator.
- A villager's list has all of their own requests and no others, and they aren't told how many are waiting at the desk.
- If a villager looks up, edits, asks to change, cancels, accepts or declines a neighbor's request, they get the same refusal as if there were no such request.

### Where the proofs stop
- They trust Stet for its store, the clock, the order of requests and of a history's entries, and who is signed in with what role. That only an admin gives roles is only tested.
- They say what the server never does. That it takes a good request, and that offers expire on time, is only tested.
- Apart from an offer's hours and days, they don't show that the server saves what it was sent, such as a request's watts or a wire's limit. Nor do they show that an entry in a history has the reason that was given.
- They don't cover mail: what it says, whom it goes to, or when.
- They don't cover the screens: what those send, which figures they pass to the proved code, or what they draw. Nor do they cover working out the line after a move, or that it's only saved once the operator has agreed to its overloads.
- The privacy proofs cover only the calls that are named above, so a new one isn't covered. Of a villager's list, they say which requests are in it, and not what's shown of each. They say nothing of how long a reply takes.
- Two rules are checked on every reopening, which saves nothing if one fails: that the offer's hours were asked for, and that a change's connection is still its applicant's.
- They're about what this build saves. When it first starts on another build's data, it checks that the line is joined up, that requests are on it, that open offers fit and that open changes match their connections, and it won't start otherwise. It's proved that those four checks miss nothing. The other rules aren't checked on that data.

## What's only tested
- That the server accepts what it should, such as an existing connection that doesn't fit. It's compared with a separate model on generated histories of requests, offers, reopenings, changes to connections and to the line, new holders, disabled accounts, passing days and crashes. A village of 300 poles goes through the built server, as does the limit on an account's saves. That script reopens nothing, since no offer expires in under a day.
- That offers do expire on time, and that applicants are mailed of new and reopened offers, withdrawals and offers that end with a disconnection, unless their account is disabled. After an outage, only a request's newest news is mailed. Mail that the relay refuses is tried hourly for three days, and doesn't hold up a neighbor's. No offer is mailed after its deadline, even after a power cut or with a slow relay.
- That reopening uses none of the limits on waiting or daily requests, and that the operator's screen says what's in its way.
- That a connection is listed with the hours that were connected, also once it's closed.
- That a new holder is shown a recorded connection's whole history, that it uses none of their limits, and that their invitation can't be deleted while it's live.
- That no other reply tells a villager anything of a neighbor's request, phone number, note, messages or reasons, or that they've applied. Everyone who is signed in does see each wire's total, and how much of it is in open offers.
- Races: two offers for the same power, an offer and a change to the line, an acceptance and its deadline or its withdrawal, a request and the removal of its pole, two recorded connections that only fit alone, two changes to one connection, accepting a change and a disconnection, and a reopening and a rival offer, another reopening or a new change. Each is tried in some orders, and not in all.
- That an operator sees the address of the account behind each name. Names prove nothing, since anyone can take any.
- Lost replies, stale screens, a form that's reloaded, a half-made offer that's kept on its device, crashes and restarts.
- Everything that the page draws, such as deadlines in Nepal's time and spans of hours on a phone, that its charts can be read by keyboard, and that it asks about the pole, watts and hours that were typed.

## Where things are
- src/state.stet has the saved data and its rules, with their details in src/steps.stet, src/replacing.stet, src/entries.stet, src/loads.stet, src/quotas.stet and src/valid.stet. src/access.stet says who may see what, and src/privacy.stet has proofs about that.
- src/proofs/ has the lemmas, and proofs/ has the proofs that took Stet a while to find.
- share/ has what the page and the server both use, and site/ is the page.

The page uses Stet's look, data table, tree, zoomable picture, tabs, dialogs, toasts, tooltips, searchable select, drafts, storage slots and list keys. It's in English only. Poles are chosen from a plain select and not a combobox, so that a phone shows its own list with no typing. Hours are ticked and not set with a range slider, since a home needs a morning and an evening. A half-made offer is in a slot and not a draft, since a draft isn't put back by itself once the hours that fit have changed. The time left on an offer isn't Stet's relative time, which rounds days down. The list of people is the starter's, and the charts are drawn here, since Stet has no part for them.

## Putting it online
For a hosting service, run `stet release --verify --target x86_64-linux-gnu` and then `stet deploy docker`, which adds a Dockerfile and out/backup. Ship everything in out/, and give it these settings.
- HOST=0.0.0.0 serves other machines, and PORT is 8080 by default. HOSTS lists the names that people call it by, separated by commas, such as power.example.com or a router's nas.lan or nas.fritz.box. The server refuses any other, apart from an address or a local name such as localhost.
- STET_BEHIND_PROXY=https says that a proxy in front of it handles TLS. With no proxy, as on a local network, set it to `none`. Passwords and cookies then travel unencrypted.
- DATA is the folder that it saves in, which has to be on a disk that lasts. After the first start, set DATA_THERE=1, so that it won't start empty if that disk is missing. Back it up with `out/backup --from FOLDER --to NEW_FOLDER`, and never with cp. A build from before offers could be reopened won't open data that this one has saved, so going back to one takes a backup.
- ADMIN_EMAIL and ADMIN_PASSWORD add an admin. Use an address that's yours, since its mail can reset the password. If no admin can sign in, a new address adds another. Any admin can demote or disable the others.
- SMTP is the mail relay's HOST:PORT, and SMTP_LOGIN is user:password@HOST if it needs a login. MAIL_FROM is the sender's address, and SITE_URL is where a mail's links lead.
