# Reviews

## 2027-01-09, at aab1ec7
I found two small bugs. I found no way to overload the line, promise power twice, answer a neighbor's offer or read their request.

### Bugs
To see either one, give `stet eval src/main.stet` this line, and then the bug's own line, indented under it.

    op = village.set_up_village(); sita = joined("sita"); id = village.apply(sita, 2, 100, [9, 10])

**1. After a restart, an offer that has expired is still mailed.**
- **Input:** An operator makes an offer for one day while mail can't be sent. The server then loses power, and starts again 25 hours later, with mail working.
- **Right answer:** No mail. NOTES.md says "A delayed offer isn't mailed once it has ended", and none is if the server stays up.
- **What it did:** An hour after the deadline, it mailed "The cooperative can offer you 100 W, 9 am–10 am. It's held for you until 2027-03-02 at 14:45, Nepal time. To accept or decline it, open…". The request showed as expired. It did the same after 60 and 100 hours, for several offers at once, and for a reopened offer.

      since = checkpoint(); set_peer("smtp", :down); village.offer(op, id, [9], days: 1); wait(1m); kill(); wait(25h); set_peer("smtp", :ok); start([]); wait(1m); offer_mail.mails_to("sita", since)

**2. A half-made offer or application is lost when a session runs out, though nobody signed out.**
- **Input:** A session lasts 30 days from signing in, however much it's used. An hour before that, an operator unticks 9 am–10 am on an offer and types a message. Two hours later they reload, and sign in again.
- **Right answer:** The form has 10 am–11 am and the message. NOTES.md says that those stay "until the operator sends the offer, turns the request down or signs out", and that an application stays "until it's sent, or its writer signs out".
- **What it did:** With no notice, the form was back to 9 am–11 am with no message, ready to send with the hour that they'd taken out. A villager's half-made application came back blank too, though its screen said "Your last change may not have been saved". If the owner wants this for shared phones, it's NOTES.md that's wrong.

      move_clock(719h); tab = op.open_tab("/desk/requests/{id}"); tab.click("9 am–10 am"); tab.type("Message (optional)", "Hello"); move_clock(2h); tab.reload(); account.sign_in_by_form(tab, "admin", "a-password"); (tab.texts(css("output")), tab.value("Message (optional)"))

### For the owner to decide
I saw each of these. They may be deliberate, but could hurt someone.
1. **One machine can be connected twice.** A villager's offer expires, and they apply again and are connected. The old offer can still be reopened, and its screen doesn't mention the new request. They accept that too, and their 100 W then counts as 200 W until an operator notices, which keeps that power from others. NOTES.md allows it. Should the operator be warned?
2. **A villager is told to ask for what can't be done.** An expired change says "The connection was left as it was. You can ask an operator to reopen it, or ask for the change again", even once that connection has been disconnected or replaced. Reopening is then refused, and "Ask again" leads to no form.
3. **A mail doesn't say which request it's about,** except by its link. A villager with two offers is told only "The cooperative has withdrawn its offer", with no description, pole or terms. Nobody is mailed that their connection was disconnected, unless a change to it was on offer.
4. **A closed connection is listed with hours that it never had.** One that asked for 9 am–1 pm, and was connected 9 am–noon, is listed as "3,000 W, 9 am–1 pm" once it's disconnected.
5. **An expiry is dated when the server notices it.** If the server was off, the history said that an offer which ended on 8 March expired on 12 March. It doesn't show the deadline.
6. **Two poles can look alike.** "Upper Bazaar" is accepted again with two spaces in it, and a villager's list then shows the same name twice.
7. **Reopening counts toward a history's 30 entries.** After 14 reopenings and a withdrawal, a request that had never been edited was refused as "changed too many times". That's unlikely, but the ticket says that reopening uses none of the applicant's limits.

### What else I tried
These all behaved as they should.
- **Reopening:** at a wire's limit and a watt over, after a pole was moved, removed or added again, with the turbine off, with two expired changes to one connection, and with the clock set back 30 days. Also from a stale screen, across a reload, a late request and a restart, and on a full or failing disk.
- **People:** a visitor, a neighbor and the applicant asking for the reopening form's data, and a holder whose invitation had expired and was sent again.
- **Text:** Devanagari names, digits and 500-character messages, watts with commas and points, and a reason that looks like mail headers.
- **Callers at once:** on the built server, 200 rounds of ten offers for the same spare power, and an acceptance beside a withdrawal and a decline. Just one won each time.
- **Size:** the built server with 300 poles in one chain and 800 connections, and with 600 poles and 3,000 connections. Charting, recording, offering and accepting each took under 0.15 s, and so did a restart after a kill. I looked at the chain's tree and map, the desk and the reopening form in Chromium.

The cases that need days to pass ran as scenes, on the real server and page with a simulated clock.

## 2027-01-09, a second review, at 00deee9
I looked where the review above didn't, and found three small bugs. The code is the same, so its two still stand. I found no way to make an offer that overloads the line, or to see or change what's someone else's.

### Bugs
To see one, give `stet eval src/main.stet` this line, and then the bug's own line, indented under it.

    op = village.set_up_village(); sita = joined("sita"); id = village.apply(sita, 2, 100, [9, 10])

**1. A connection that overloads a wire is recorded with no question, if the screen is behind.**
- **Input:** An operator fills in "Record a connection" for 3,700 W at Mill, whose wire carries 4,000 W. Their signal drops, and meanwhile 3,000 W is recorded at Mill from another device. They press Record, and the signal is back five seconds later.
- **Right answer:** They're asked first, or the save is stopped. NOTES.md says that one that doesn't fit is recorded "after being asked if they mean it". Moving a pole does ask about loads that its screen hasn't seen.
- **What it did:** It asked nothing, said "The connection has been recorded", and left 6,700 W on that wire. It did the same when the wire's limit had been lowered instead. With a good signal, it happened if the other save was 0.1 s earlier, or 2 s earlier just after a restart.

      tab = op.open_tab("/desk/record"); tab.click("Mill"); tab.click("Flour mill, 3,700 W"); tab.type("Pole", "Mill"); tab.set_network(:offline); _ = village.record_load(op, 2, 3000, [9]); tab.click("Record"); wait(5s); tab.set_network(:ok); wait(3s); (village.stretch(op, 2).load[9], tab.is_visible("Record it"))

**2. An offer's mail is tried only once if the mailbox is full.**
- **Input:** An operator makes an offer for 7 days. The relay answers "552 5.2.2 Mailbox full", and takes mail again five seconds later.
- **Right answer:** The mail arrives at a later try. NOTES.md says "Mail that can't be sent is tried for three days", and it does arrive after "452 4.2.2 Mailbox full".
- **What it did:** It gave up after one try, and only the server's log said so. The villager was never mailed, while the power stayed held for them. The built server did this with a test relay, and also for "550 Mailbox quota exceeded".

      since = checkpoint(); set_peer("smtp", :status(552)); village.offer(op, id, [9], days: 7); wait(5s); set_peer("smtp", :ok); wait(72h); offer_mail.mails_to("sita", since)

**3. A disabled account can still be sent mail.**
- **Input:** An account is disabled. Its owner, or any visitor, then gives its address under "Create an account".
- **Right answer:** No mail. NOTES.md says that a disabled account is "sent no more mail", and its test covers resets and invitations too.
- **What it did:** It mailed a code to join. That code opens nothing, and is answered with "If it's yours, sign in", which they can't. This does little harm, so the owner may prefer to correct NOTES.md.

      op.send(Server.people.set_disabled(people.id_of(op, "sita"), true)); wait(1h); since = checkpoint(); _ = anonymous().post_call(Server.account.join("Sita", "sita@example.com", "a-password", none)); wait(1m); offer_mail.mails_to("sita", since)

### For the owner to decide
I saw each of these. They may be deliberate, but could hurt someone.
1. **An operator isn't told that an offer was never mailed.** After a 73-hour mail outage, a 30-day offer went on holding its power, and its mail was never sent. With SITE_URL missing, offers are made as usual, and only the log says that no mail can go.
2. **A villager isn't told that their request was turned down.** There's no mail, and nothing on the overview. Yet NOTES.md makes that the way to suggest other hours, so they miss the suggestion unless they open the request.
3. **"Withdraw that offer first" doesn't say which.** When an edit to the line is refused, it gives only the applicant's name, with the wire and the hour. That read the same with two people called Sita, and with one who had two offers. Withdrawing the wrong one takes back a promise for nothing.
4. **The desk's "Added" date is the day of applying.** A request that was made on 1 March and accepted on 21 March is listed under Connected as added on 1 March.
5. **Removing a pole takes its name off past requests.** A connection that was at Mill, and has been disconnected, then says only "A pole that was removed".

### What else I tried
These all behaved as they should.
- **Upgrades:** data from the builds at 46ca212 and 1523441, changed only so that an offer could expire in seconds. The old offers were reopened with the right hours, and accepted. Those builds then refused the newer data and left it whole.
- **The data folder:** a second server on it waits, and a missing, emptied or corrupted journal is refused. One that's cut short starts with what's left, and logs that. A restart with the clock a year behind kept a history in order.
- **Mail through a test relay:** greylisting, a sending limit, one bad mailbox among good ones, reasons with control characters or 500 emoji, unusual addresses, and four forms of SITE_URL.
- **Accounts:** two admins demoting each other at once, 150 times. ADMIN_EMAIL set to a villager's or an invitee's address, an invitee joining by themselves, and an operator inviting or deleting someone who outranks them or has joined. Being demoted or disabled with a screen open, signing out while offline, and a second operator on the same device.
- **Forms:** Decline, Withdraw, Turn down and the line's dialogs while someone else changed what they were about. Recording with a lost reply, an offer in two tabs or with the device's storage full, and drafts of edits and of "Apply again".
- **Chromium:** applying, offering and accepting over plain HTTP under a local name, double clicks under People, and the main screens at 360 pixels with long text. On a chain of 300 poles, with the processor slowed four times, the application form answered each key or click within 0.25 s.

I couldn't try README.md's backup, since `stet deploy docker` doesn't run on this machine. `stet release` passed.
