# Notes

## Rules that always hold
1. No offer overloads the turbine, or any wire on the way to its pole, in any hour. Exactly reaching a limit is allowed. The offer of a change answers only for where and when it draws more than the old terms.
2. An open offer counts as load until it expires or is answered or withdrawn, so two applicants are never promised the same spare power. No change to the line or the output, and no recorded connection, leaves an open offer without room.
3. Only the applicant can accept an offer. They get exactly what was offered, and only before it expires.
4. Only an operator makes an offer, and only of hours that were asked for. No offer is made to an account that's disabled.
5. An offer's deadline is the one that the operator chose. It stands until then, unless the applicant declines it, or an operator withdraws it or disconnects the connection that it would change.
6. Nobody applies on someone else's account, and only the applicant can change or reword a request, while it's waiting. Only a connection's holder can ask to change it.
7. Only an operator changes the turbine or the line, or records a connection, puts one in someone's name or disconnects one. A connection that has a holder is never given to another.
8. Every pole has one way back to the turbine, and a pole that's in use isn't removed.
9. A request's history has one entry for every step, under the person who took it, and an expiry under nobody. No entry is ever changed.
10. A villager never sees another's request, phone number or messages.
11. A connection's terms change only when its holder accepts an offer, in time, and then to exactly what was offered. The old and the new are never both connected.
12. Whichever open offers are accepted, declined or left to expire, in any order, no overload starts or worsens.
13. Asking for a change never costs a villager the power that they have.
14. A reopened offer has exactly the pole, watts and hours of the one that expired, and the deadline that the operator chose.
15. Only an operator reopens an offer, and only one that has expired. Every other closed request stays closed.
16. A connection is recorded only if the operator has agreed to every hour that it overloads at the moment of saving.
17. A connection, live or closed, is always listed with the hours that were connected.
18. Mail about an offer that the relay refuses is tried for three days, while it's still news.
19. An offer is never mailed once its deadline has passed.

## Who may do what
- **A visitor** can only sign in or join. Anyone with an email address may join.
- **A villager** sees the line and its load hour by hour, as totals with no names. At a pole with one house, that total is the house's. They apply, and see, change, cancel, accept and decline their own requests. They ask to change the connections that they hold.
- **An operator** can do all that too, and sees every request. They enter the line, make, withdraw and reopen offers, turn requests down, record connections that were there before the app, put those in people's names, and disconnect any. They may answer their own request. They also invite and disable villagers.
- **An admin** is an operator who can also give roles.

## Other rules
- A load draws its full watts for the whole of each of its hours, every day. Losses in the wires aren't counted.
- A request holds no power while it waits. It may ask for hours that don't fit. The desk lists the oldest first, but the operator may answer in any order.
- Nobody can apply while 5 of their requests are waiting, or more than 20 times in a day, which ends at midnight in Nepal. A request can't be changed once its history has 30 entries, but it can still be answered or canceled.
- An account can save 5,000 times in 24 hours. Entering 300 poles and 800 connections takes 1,100 of those. A save that's stopped to ask about an overload counts too.
- An offer has all or some of the hours that were asked for, at the full power. To suggest others, the operator turns the request down with a message.
- An offer is open for 1 to 30 days. Its deadline is always given in Nepal's time, and says so. The page shows other times in the device's zone. While more than a day is left, that's rounded to the nearest day.
- An applicant is mailed when an offer is made or reopened, and when it's withdrawn, with the reason. If that can't be sent, whatever the relay's refusal, it's tried at least hourly for three days from its first failure, and holds up nobody else's. A delayed offer isn't mailed once it has ended, nor a delayed withdrawal once a newer offer has been made on that request.
- A withdrawn offer's request goes back to waiting. One that has expired or was declined is closed, and the villager can apply again. For an expired one, their screen also says that they can ask an operator to reopen it.
- A closed request that was never connected is listed with the hours that it asked for. A closed connection's own screen still says what was asked for.
- Turning a request down, withdrawing an offer and disconnecting each need a reason, which the applicant sees.
- An operator may record an existing connection that doesn't fit, after being asked if they mean it. It draws its power anyway, and would otherwise be offered to someone else. The question names every hour that it would overload, and is asked again if another has filled up since. Until they agree, nothing is saved and the form stays filled in.
- The output or a wire's limit may fall below what's connected. The overloaded hours are then shown in red, and nothing more is offered in them. Open offers in its way must be withdrawn first, so that the operator chooses who loses.
- A half-made application stays on its device until it's sent, or its writer signs out. Phones are shared, so it may also be erased when their 30-day sign-in runs out.
- A half-made offer's hours, days and message stay on their device, for that request alone, until the operator sends the offer, turns the request down or signs out. They too may be erased when the sign-in runs out. A kept hour that no longer fits, or is no longer asked for, stays ticked and is pointed out, but can't be offered.
- No two poles have the same name. A pole can be moved to another branch, with all that it feeds.
- If a move would start or worsen an overload in any hour, the operator is asked first, and told each such wire, its limit, and its load in its busiest hour after the move. They're asked again if that has changed by the moment of saving. A new limit that's saved with the move counts as part of it. A move that would leave an open offer without room is refused, with no question.
- People choose their own names, which needn't differ, and a history shows the names that they have now. So operators also see each person's email address, and whether their account is disabled.
- Disabling an account leaves its requests, open offers and connections as they are, and it's sent no more mail, apart from a code that opens nothing if someone tries to join with its address. A request of its that's waiting says so in place of the offer form, and can be turned down.
- A span of hours, such as "6 pm–8 pm", is never broken across lines.
- A verdict names each wire, or the turbine, that blocks any hour, with its hours. A chart draws an hour that only other stretches block as "Blocked elsewhere".

## Reopening an offer
- An operator reopens an expired offer for 1 to 30 days from that moment, with a message if they like. Its screen first shows the terms, which are those of the request's last offer and can't be edited. An open offer can't be given more days.
- It's the same request, with its date, description and history, which gets one more entry. It uses none of the limits on waiting or daily requests, but that entry does count toward the history's 30. It's then an offer like any other, so it goes back to waiting if it's withdrawn, and can be reopened again if it expires.
- The rules for any offer outrank reopening. So it's refused if any of its hours no longer fits, if its pole has been removed, or while the applicant's account is disabled. It's never reopened for fewer hours.
- The offer of a change is only reopened while the connection that it was to change is live, and has no other change waiting or offered. Once that connection has been disconnected or replaced, it can't be reopened.
- The operator's screen says which of those is in the way. The villager's doesn't.
- Having applied again doesn't stop an offer from being reopened. The two requests are separate, and each counts as load once it's offered.
- So the operator's screen warns that reopening counts on top of the applicant's later requests and connections that are waiting, offered or connected. It lists each with its description, pole, watts, hours, status and a link. "Later" means applied for or recorded after the expired request was made, so it includes a change that was asked for since, even to an older connection.

## Changing a connection
- A change asks for another pole, watts or hours. It's a request like any other, with the same steps, limits, privacy and mail. It joins the desk's list as of when it's asked, marked as a change, with both sets of terms.
- Its form starts from the hours that are connected, which may be fewer than were once asked for. It has its own description, phone number and note, which start as the connection's.
- A connection has at most one change waiting or offered. Exactly the present terms can't be asked for or offered, whatever else is reworded, and a waiting change can't be edited into them.
- A waiting change holds nothing. While its offer is open, each stretch counts, in each hour, the larger of what the old and the offered terms draw there. Only the part above the old terms shows as held for offers.
- An hour fits if, wherever the new terms draw more than the old, that load is within the limit. Where they draw no more, nothing blocks them, even an overload. The same measure says whether its open offer is left with room.
- The offered hours replace all the old ones. The offer form, the offer's screen and its mail give both sets of terms, and name any hours that would be lost.
- Accepting makes the change the live connection, and closes the old one as "Replaced", in one step. Each keeps its own history, and their screens lead to each other.
- Disconnecting also closes a waiting or offered change, with the same reason, under that operator. If an offer was open, the holder is mailed that it's no longer held.

## Recorded connections
- One starts in nobody's name. While it's live, an operator can put it in the name of an account that isn't disabled, after a warning that this person will see its phone number, note and history.
- That adds one entry to its history, changes no load, sends no mail, and uses none of the holder's limits on requests.
- To correct a connection or its holder, the operator disconnects it and records it again. The wrong holder can still see the one that was disconnected.
- Someone who has only been invited can be given one. Their invitation then can't be deleted until it's disconnected.
