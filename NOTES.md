# Notes

## Open questions
The brief is silent on these, so each was decided as it says here.

- **May the operator record an existing connection that doesn't fit?** Yes, after being asked if they mean it. It draws its power anyway, and if it were refused, that power would be offered to someone else. It's refused if an open offer would no longer fit. The price is that the app can't stop an operator from passing off a new load as an old one. The alternative is to let only an admin record an overload.
- **May the operator enter a lower output or a weaker wire than is already connected?** Yes, since the river falls in the dry season whatever the app says. The overloaded hours are then shown in red, and nothing more is offered in them. It's refused if an open offer would no longer fit, until that offer is withdrawn. Its applicant can still accept it until then. The alternative is to withdraw such offers in the same change.
- **Should moving a pole warn of an overload?** It doesn't. A pole with 4,000 W connected can be moved behind a 3,000 W wire, and the red hours only show afterward. The alternative is to ask first, as recording a connection does.
- **Should strangers be able to join?** Anyone with an email address can. They then see each wire's load, which at a pole with one house tells when that house uses power, and what it has been offered. The limits on requests are for each account, so someone with many addresses could still bury the desk. The alternative is to join by invitation only, which is one line in share/joining.stet.
- **May an offer be made to a disabled account?** Yes. The desk marks the account as disabled, but the power is held until the offer expires or is withdrawn, though nobody can accept it. The alternative is to refuse such an offer, and withdraw any that are open when an account is disabled.
- **May an operator take back an offer before it expires, and should the applicant be mailed?** They may, with a reason, and no mail is sent. So the applicant's last mail still says that the power is held. The alternatives are to mail them again, or to let no offer be withdrawn.
- **May an offer move someone to hours that they didn't ask for?** No. An offer has all or some of the hours that were asked for, at the full power. To suggest others, the operator turns the request down with a message.
- **May an operator make an offer on their own request?** Yes, since a village may have only one. The request's history says who made it, but nothing flags it, and they can serve themselves ahead of those who have waited longer. The alternative is to need another operator wherever there is one.

## Rules that always hold
1. No offer overloads the turbine, or any wire on the way to its pole, in any hour. Exactly reaching a limit is allowed.
2. An open offer counts as load until it expires or is answered or withdrawn, so two applicants are never promised the same spare power. No change to the line or the output, and no recorded connection, leaves an open offer without room.
3. Only the applicant can accept an offer. They get exactly what was offered, and only before it expires.
4. Only an operator makes an offer, and only of hours that were asked for.
5. An offer stands until its deadline, unless the applicant declines it or an operator withdraws it.
6. Nobody applies on someone else's account, and only the applicant can change or reword a request, while it's waiting.
7. Only an operator changes the turbine or the line, or records or ends a connection.
8. Every pole has one way back to the turbine, and a pole that's in use isn't removed.
9. A request's history is never changed.
10. A villager never sees another's request, phone number or messages.

## Who may do what
- **A visitor** can only sign in, or join with an email address.
- **A villager** sees the line and its load hour by hour, as totals with no names. At a pole with one house, that total is the house's. They apply, and see, change, cancel, accept and decline their own requests.
- **An operator** can do all that too, and sees every request. They enter the line, make and withdraw offers, turn requests down, record connections that were there before the app, and disconnect any. They also invite and disable villagers.
- **An admin** is an operator who can also give roles.

## Other rules
- A load draws its full watts for the whole of each of its hours, every day. Losses in the wires aren't counted.
- A request holds no power while it waits. It may ask for hours that don't fit. The desk lists the oldest first, but the operator may answer in any order.
- Nobody can apply while 5 of their requests are waiting, or more than 20 times in a day, which ends at midnight in Nepal. A request can't be changed once its history has 30 entries, but it can still be answered or canceled.
- An account can save 5,000 times in 24 hours. Entering 300 poles and 800 connections takes 1,100 of those.
- An offer is open for 1 to 30 days, as the operator chooses. Its applicant is told by email, with the deadline in Nepal's time. The page shows times in the device's zone.
- A withdrawn offer's request goes back to waiting. One that has expired or was declined is closed, and the villager can apply again.
- Turning a request down, withdrawing an offer and disconnecting each need a reason, which the applicant sees.
- A connection that the operator records is in nobody's name. To correct one, they disconnect it and record it again.
- A half-made application stays on its device until it's sent, or its writer signs out.
- No two poles have the same name. A pole can be moved to another branch, with all that it feeds.
- People choose their own names, which needn't differ, and a history shows the names that they have now. So operators also see each person's email address, and whether their account is disabled.
- Disabling an account leaves its requests and connections as they are, and it's sent no more mail.
