# Reviews

## 2027-01-09, at aab1ec7
I found two small bugs. I found no way to overload the line, promise power twice, answer a neighbor's offer or read their request.

### Bugs
To see either one, give `stet eval src/main.stet` this line, and then the bug's own line, indented under it.

    op = village.set_up_village(); sita = joined("sita"); id = village.apply(sita, 2, 100, [9, 10])

**1. After a restart, an offer that has expired is still mailed.**
- **Input:** An operator makes an offer for one day while mail can't be sent. The server then loses power, and starts again 25 hours later, with mail working.
- **Right answer:** No mail. NOTES.md says "A delayed offer isn't mailed once it has ended", and none is if the server stays up.
- **What it did:** An hour after the deadline, it mailed "The cooperative can offer you 100 W, 9 am–10 am. It's held for you until 2027-03-02 at 14:45, Nepal time. To accept or decline it, open…". The request showed as expired. It did the same after 60 and 100 hours, for several offers at once, and for a reopened offer.

      since = checkpoint(); set_peer("smtp", :down); village.offer(op, id, [9], days: 1); wait(1m); kill(); wait(25h); set_peer("smtp", :ok); start([]); wait(1m); offer_mail.mails_to("sita", since)

**2. A half-made offer or application is lost when a session runs out, though nobody signed out.**
- **Input:** A session lasts 30 days from signing in, however much it's used. An hour before that, an operator unticks 9 am–10 am on an offer and types a message. Two hours later they reload, and sign in again.
- **Right answer:** The form has 10 am–11 am and the message. NOTES.md says that those stay "until the operator sends the offer, turns the request down or signs out", and that an application stays "until it's sent, or its writer signs out".
- **What it did:** With no notice, the form was back to 9 am–11 am with no message, ready to send with the hour that they'd taken out. A villager's half-made application came back blank too, though its screen said "Your last change may not have been saved". If the owner wants this for shared phones, it's NOTES.md that's wrong.

      move_clock(719h); tab = op.open_tab("/desk/requests/{id}"); tab.click("9 am–10 am"); tab.type("Message (optional)", "Hello"); move_clock(2h); tab.reload(); account.sign_in_by_form(tab, "admin", "a-password"); (tab.texts(css("output")), tab.value("Message (optional)"))

### For the owner to decide
I saw each of these. They may be deliberate, but could hurt someone.
1. **One machine can be connected twice.** A villager's offer expires, and they apply again and are connected. The old offer can still be reopened, and its screen doesn't mention the new request. They accept that too, and their 100 W then counts as 200 W until an operator notices, which keeps that power from others. NOTES.md allows it. Should the operator be warned?
2. **A villager is told to ask for what can't be done.** An expired change says "The connection was left as it was. You can ask an operator to reopen it, or ask for the change again", even once that connection has been disconnected or replaced. Reopening is then refused, and "Ask again" leads to no form.
3. **A mail doesn't say which request it's about,** except by its link. A villager with two offers is told only "The cooperative has withdrawn its offer", with no description, pole or terms. Nobody is mailed that their connection was disconnected, unless a change to it was on offer.
4. **A closed connection is listed with hours that it never had.** One that asked for 9 am–1 pm, and was connected 9 am–noon, is listed as "3,000 W, 9 am–1 pm" once it's disconnected.
5. **An expiry is dated when the server notices it.** If the server was off, the history said that an offer which ended on 8 March expired on 12 March. It doesn't show the deadline.
6. **Two poles can look alike.** "Upper Bazaar" is accepted again with two spaces in it, and a villager's list then shows the same name twice.
7. **Reopening counts toward a history's 30 entries.** After 14 reopenings and a withdrawal, a request that had never been edited was refused as "changed too many times". That's unlikely, but the ticket says that reopening uses none of the applicant's limits.

### What else I tried
These all behaved as they should.
- **Reopening:** at a wire's limit and a watt over, after a pole was moved, removed or added again, with the turbine off, with two expired changes to one connection, and with the clock set back 30 days. Also from a stale screen, across a reload, a late request and a restart, and on a full or failing disk.
- **People:** a visitor, a neighbor and the applicant asking for the reopening form's data, and a holder whose invitation had expired and was sent again.
- **Text:** Devanagari names, digits and 500-character messages, watts with commas and points, and a reason that looks like mail headers.
- **Callers at once:** on the built server, 200 rounds of ten offers for the same spare power, and an acceptance beside a withdrawal and a decline. Just one won each time.
- **Size:** the built server with 300 poles in one chain and 800 connections, and with 600 poles and 3,000 connections. Charting, recording, offering and accepting each took under 0.15 s, and so did a restart after a kill. I looked at the chain's tree and map, the desk and the reopening form in Chromium.

The cases that need days to pass ran as scenes, on the real server and page with a simulated clock.
