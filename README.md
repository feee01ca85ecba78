# Bijuli Desk

The connection desk of a village cooperative that runs on one small water turbine. (*Bijuli* is Nepali for electricity.) An operator enters the turbine's output and the branching line of poles. Villagers apply with a pole, their watts and their hours, and a chart shows at once which hours fit. The operator offers all of those hours or some, and the power is held until the applicant answers or the offer expires. NOTES.md has the rules.

    ADMIN_EMAIL=you@example.com ADMIN_PASSWORD=a-long-password stet run --watch

Open http://127.0.0.1:8081 and sign in with those. The overview leads you through setting up. Villagers create their own accounts with a mailed code, which `stet run` prints, and an admin makes someone an operator under People. It needs Node 22.15 or later.

To check a change, run `stet prove --thorough` and then `stet test --thorough --scripts`, which also needs Chromium and Python 3.

## What's proved
For every change that the server can make:
- A new offer, or a connection that an operator records, leaves the turbine, and every wire on the way to its pole, within its limit in each of its hours. That counts every connection and open offer.
- Only the applicant accepts an offer, on its terms and before its deadline.
- Only an operator makes an offer, and only of hours that were asked for. Only an operator changes the line.
- An offer ends only if its applicant answers it, an operator withdraws it, or its deadline has passed.
- Only the applicant changes a request's pole, watts or hours, and only while it's waiting. No entry in its history is changed or removed.

And for single functions:
- The function that saves a new load refuses it only if there's no room, and never starts or worsens an overload anywhere on the line.
- The function that picks the hours to show as fitting picks exactly those that have room on the stretches that it's given.
- A request's description, phone number, note and history can only be opened by one function, which opens them only for their owner or an operator.

## What's checked on every change
These aren't proved, but a change that broke one wouldn't be saved. The first proof above relies on the first of them to count every load.
- Every pole has a way back to the turbine, and every open request's pole is on the line.
- Every open offer still fits after the line or the output is changed.

## What's only tested
- That the saved poles are read into the line correctly. The sums are compared with a separate model on generated villages, and on one of 300 poles in the built server.
- That each rule refuses a change that breaks it, and that the server does accept what it should.
- That offers do expire on time, and that applicants are mailed.
- That no reply gives a villager someone else's request. Everyone who is signed in sees each wire's total.
- Races, lost replies, stale screens, crashes and restarts.
- Everything that the page draws.

## Where things are
- src/state.stet has the saved data and its rules, with their details in src/steps.stet and src/loads.stet. src/access.stet says who may see what.
- share/ has what the page and the server both use, and site/ is the page.

The page uses Stet's look, data table, tree, zoomable picture, tabs, dialogs, toasts and tooltips. It's in English only. Poles are chosen from a plain select and not a combobox, so that a phone shows its own list with no typing. Hours are ticked and not set with a range slider, since a home needs a morning and an evening. The list of people is the starter's, and the charts are drawn here, since Stet has no part for them.

## Putting it online
For a hosting service, run `stet release --verify --target x86_64-linux-gnu` and then `stet deploy docker`, which adds a Dockerfile and out/backup. Ship everything in out/, and give it these settings.
- HOST=0.0.0.0 serves other machines, and PORT is 8080 by default. HOSTS lists the names that people call it by, separated by commas, such as power.example.com or a router's nas.lan or nas.fritz.box. The server refuses any other, apart from an address or a local name such as localhost.
- STET_BEHIND_PROXY=https says that a proxy in front of it handles TLS. With no proxy, as on a local network, set it to `none`. Passwords and cookies then travel unencrypted.
- DATA is the folder that it saves in, which has to be on a disk that lasts. After the first start, set DATA_THERE=1, so that it won't start empty if that disk is missing. Back it up with `out/backup --from FOLDER --to NEW_FOLDER`, and never with cp.
- ADMIN_EMAIL and ADMIN_PASSWORD add an admin. Use an address that's yours, since its mail can reset the password. If no admin can sign in, a new address adds another. Any admin can demote or disable the others.
- SMTP is the mail relay's HOST:PORT, and SMTP_LOGIN is user:password@HOST if it needs a login. MAIL_FROM is the sender's address, and SITE_URL is where a mail's links lead.
