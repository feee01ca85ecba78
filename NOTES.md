# Notes

## Rules that always hold
1. No offer overloads the turbine, or any wire on the way to its pole, in any hour. An open offer counts as load until it ends, and no edit to the line or the output, and no recorded connection, leaves it without room. So whichever offers are accepted, declined or left to expire, in any order, no overload starts or worsens. Exactly reaching a limit is allowed, and a change answers only for where and when it draws more than the old terms.
2. Only an operator makes an offer, of hours that were asked for, and never to a disabled account. It stands until the deadline that they chose, unless the applicant answers it, or an operator withdraws it or disconnects the connection that it would change.
3. Only the applicant accepts an offer, before it expires, and they get exactly what was offered. A connection's terms change in no other way, so asking for a change never costs a villager the power that they have. The old and the new are never both connected.
4. Only an operator reopens an offer, and only one that has expired, with exactly its pole, watts and hours. Every other closed request stays closed.
5. Nobody applies on someone else's account, and only the applicant edits a request, while it's waiting. Only a connection's holder asks to change it.
6. Only an operator edits the turbine or the line, or records a connection, puts one in someone's name or disconnects one. A connection that has a holder is never given to another.
7. Every pole has one way back to the turbine, and a pole that's in use isn't removed.
8. A connection that doesn't fit may be recorded, but only if the operator has agreed to every hour that it overloads at the moment of saving.
9. A request's history has one entry for every step, under the person who took it, and an expiry under nobody. No entry is ever changed.
10. A villager never sees another's request, phone number or messages.
11. A connection, live or closed, is always listed with the hours that were connected.
12. Mail about an offer that can't be sent, whatever the relay's refusal, is tried at least hourly for three days from its first failure, while it's still news. An offer is never mailed once it has ended or its deadline has passed, nor a withdrawal once there's a newer offer on that request.

## Other rules

### People
- A visitor can only sign in or join, and anyone with an email address may join.
- A villager sees the line's load as totals with no names. At a pole with one house, that total is the house's.
- An operator can do all that a villager can, and may answer their own request. They see every request, and invite and disable villagers.
- People choose their own names, which needn't differ, and a history shows the names that they have now. So operators also see each person's email address, and whether their account is disabled.
- Disabling an account leaves its requests, open offers and connections as they are, and stops its mail. Its waiting request says so in place of the offer form, and can be turned down.
- An account can save 5,000 times in 24 hours. A save that's stopped to ask about an overload counts too.

### The line
- A load draws its full watts for the whole of each of its hours, every day. Losses in the wires aren't counted.
- The output or a wire's limit may fall below what's connected. The overloaded hours are then shown in red, and nothing more is offered in them. Open offers in its way must be withdrawn first, so that the operator chooses who loses.
- No two poles have the same name. A pole can be moved to another branch, with all that it feeds.
- If a move would start or worsen an overload, the operator is asked first, and told each such wire, its limit, and its load in its busiest hour after the move. They're asked again if that has changed by the moment of saving. A new limit that's saved with the move counts as part of it. A move that would leave an open offer without room is refused, with no question.

### Requests and offers
- A request holds no power while it waits, and may ask for hours that don't fit. The desk lists the oldest first, but the operator may answer in any order.
- Nobody can apply while 5 of their requests are waiting, or more than 20 times in a day, which ends at midnight in Nepal. A request can't be edited once its history has 30 entries, but it can still be answered or canceled.
- An offer is at the full power that was asked for, and is open for 1 to 30 days. To suggest other hours, the operator turns the request down with a message.
- Turning a request down, withdrawing an offer and disconnecting each need a reason, which the applicant sees.
- An applicant is mailed when an offer is made or reopened. They're mailed the reason when it's withdrawn, or ends because its connection is disconnected.
- A withdrawn offer's request goes back to waiting. One that has expired or was declined is closed, and the villager can apply again. For an expired one, their screen also says that they can ask an operator to reopen it.

### Reopening an offer
- The operator is shown the terms, and chooses 1 to 30 days from that moment, with a message if they like. An open offer can't be given more days.
- It's the same request, with its date, description and history. It's then an offer like any other, and can be reopened again if it expires.
- It needs all that a new offer does, and is never reopened for fewer hours. So it's refused if the applicant's account is disabled, its pole has been removed, or any of its hours no longer fits. A change is also refused once its connection has ended or been replaced, or while that has another open change. The operator's screen says what's in the way, and the villager's doesn't.
- Having applied again doesn't stop it. The operator is warned that it counts on top of the applicant's later requests and connections, each of which is listed with its description, pole, watts, hours, status and a link. "Later" means applied for or recorded after the expired request was made, so it includes a change that was asked for since, even to an older connection.

### Changing a connection
- A change is a request like any other, with the same steps, limits, privacy and mail. It joins the desk's list as of when it's asked, marked as a change, with both sets of terms.
- Its form starts from the hours that are connected, which may be fewer than were once asked for. It has its own description, phone number and note, which start as the connection's.
- Exactly the present terms can't be asked for, edited in or offered, whatever else is reworded.
- Only the part of its offer that's above the old terms shows as held. Where it draws no more than those, nothing blocks it, even an overload.
- The offered hours replace all the old ones. The offer form, the offer's screen and its mail give both sets of terms, and name any hours that would be lost.
- Accepting closes the old connection as "Replaced". Each keeps its own history, and their screens lead to each other.
- Disconnecting closes an open change with the same reason, under the same operator.

### Recorded connections
- The question before recording an overload names every such hour, and is asked again if another has filled up since. Until the operator agrees, the form stays filled in.
- One starts in nobody's name. While it's live, an operator can put it in the name of an account that isn't disabled, after a warning that this person will see its phone number, note and history. That changes no load, sends no mail, and uses none of the holder's limits.
- Someone who has only been invited can be given one. Their invitation then can't be deleted until it's disconnected.
- To correct a connection or its holder, the operator disconnects it and records it again. The wrong holder can still see the one that was disconnected.

### On the page
- A deadline is always given in Nepal's time, and says so. Other times are in the device's zone. While more than a day is left, that's rounded to the nearest day.
- A closed request that was never connected is listed with the hours that it asked for. A closed connection's own screen says what was asked for too.
- A span of hours, such as "6 pm–8 pm", is never broken across lines.
- A verdict names each wire, or the turbine, that blocks any hour, with its hours. A chart draws an hour that only other stretches block as "Blocked elsewhere".
- A half-made application stays on its device until it's sent or its writer signs out. So do a half-made offer's hours, days and message, for that request alone, and turning the request down erases those too. A kept hour that no longer fits, or is no longer asked for, stays ticked and is pointed out, but can't be offered.
