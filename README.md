# Hours with the Wires Off

A trolleybus network's book of power shutdowns. A dispatcher lists the sections of wire and the routes over them. Crews reserve sections, switch them off and release them, or hand back just those that are finished. The app joins neighboring shutdowns into dead stretches, and refuses any that a route's buses couldn't cross on batteries, naming the route and the other booking. A route isn't checked during its daily break or a suspension, so heavy work can be done then. A diagram shows the gaps at any quarter hour. It's a record, and doesn't operate any switch. NOTES.md has the rules and the open questions.

## Starting it
It's written in Stet, and its tests and `stet run --watch` need Node 22.15 or later.

    ADMIN_EMAIL=you@example.com ADMIN_PASSWORD=… stet run --watch    # http://127.0.0.1:8081
    stet prove && stet test --scripts

Sign in as that admin. On **Network**, list your sections and routes, or load the sample, and give routes their breaks and suspensions. On **People**, add crews and put people in them. Anyone can make an account, with a code that's mailed to them (`stet run` prints the mail), but sees nothing until then. Admins make dispatchers, and can demote or disable each other.

## Its limits
- **The app can't stop a held route's buses itself.** If a late crew's wire is too long for a route that's due, the diagram and Work say that its buses must not run, but only to people who have them open. Someone has to tell the drivers.
- It takes a dispatcher's word that no trolleybus is out during a break or a suspension.
- A route is refused unless its stops join up. But a missing first or last section can't be noticed, except on a ring, and that route's buses aren't protected there.
- A dispatcher may release or hand back any crew's wire. The app can't tell whether that crew is clear of it.
- Any live section, however short, is taken to recharge a bus fully. A dispatcher who doubts that should enter a shorter battery distance.

## What's proved, and what's only tested
The proofs take Stet's store at its word, and say nothing of a call that panics.

**The battery rule is checked on every change, by a check that's proved** (src/battery_rules.stet). A change isn't saved if it would leave a stretch too long for a route that's due, at any moment of the plan from now on, or if it would hold a route that isn't held already. The checks are proved to fail in exactly those cases, going by every saved route, length, rest and booking. It follows, and is proved, that the wire of crews that are within their hours is never too long for a route that's due. Releasing, handing back or canceling skips the plan's check, and is proved not to need it, and never to fail the check for holds. More rest is proved to fail neither check.
- Which moments a break has by Prague's clock, and when a suspension that's called off ends, are only tested (share/rest.tests). Given those, finding when a route is next due is proved, however its rests touch or overlap.
- That the check is run whenever the network changes is only tested, in src/state.tests, which breaks each rule on purpose.
- It isn't proved that a mutation always refuses before that check does. If one didn't, the caller would get a server error in place of a reason.
- How a bus turns back or goes round a ring is written into the rule, and tested against a simulated bus.
- In the plan, the check takes each booking at its booked hours. That a late crew also keeps new bookings away, and stops a switch-off that would hold a route later or add to a hold, is only tested.

Two more rules are checked on every change, and not proved: a route's sections are listed, and only a dispatcher sets someone else's name.

**Proved for every mutation** (src/rules.stet, and the other files there whose names end in rules):
- Wire is only switched off within its booked hours, and the time that's saved is the time of that change.
- Wire that's off stays off, for the same crew, until it's released or handed back. A hand-back is recorded as one, takes away some sections but not all, and changes nothing else. Otherwise the sections stay the same, and the hours only change by getting a later end. Nothing else can be released, and a release saves the true times.
- A booking is only made, or given more wire or time, if its last day is at most 31 days after its first, or after today for an extension. Which day it is in Prague is only tested, and so is that hours within the limit are accepted.
- A released, canceled or lapsed booking never changes, and no booking is given to another crew.
- Only its crew or a dispatcher changes a booking, and only a dispatcher changes the network, its rests or the crews.
- Every change to a booking adds a line to its history, with who made it, when, the right step and the plan as it was saved. No booking or line is erased.
- Every change to a suspension adds a line to its history, with who made it, when and the right step, and none is erased. It keeps its route, reason and start, starts no earlier than the quarter hour under way, and only changes until it's over or called off. A new end is never in the past. Its 31 days are only tested.
- A route is only added, or given other sections or ends, if it gets no warning. Such a route is proved to drive each section from the stop where the last one ended, and a ring to get back to its start (share/stops.stet). That a whole route gets no warning is only tested.
- A booking never names a crew or a section that has no row. It can't take a removed section, and a section isn't removed while an open booking has it.

**Proved of changing a reservation** (src/bookings.stet). It's checked for room exactly when it takes a new section or a new moment. One that takes neither can't spoil a plan that was safe, so the battery check can't stop it either. That the form agrees is only tested.

**Proved of handing back** (src/switching.stet). Exactly the ticked sections leave the booking, and the rest stay off. It's only saved if the booking is as it was shown, and at least one section is ticked and all of them are the booking's. A refused step records nothing, and the step never runs the check that refuses a request for lack of room. That every other hand-back is saved, and that the page asks about and sends the sections that were ticked, are only tested.

**Proved of a refusal's reasons** (share/blocks.stet). Given the routes and the other bookings, a route is named exactly when the request would be part of a stretch on it that's too long while it's due. Each stretch that's named is real, and is found with exactly the bookings that add to it. A booking that has already been named for that route is then left out, which is proved to leave no route or booking unnamed. Where the route could run without the request, that agrees with the battery rule. Choosing which open bookings count, naming the first time that's blocked, naming all of them when different ones block at different hours, explaining a refused change to the network, and putting it into words are only tested.

**Proved of holds** (share/held_routes.stet). Given the wire that's off and when it's expected back, a route gets a notice exactly when it's held or will be, with the first such time. A dispatcher's change to it is caught exactly when it would be held at a time when it otherwise wouldn't, however far off. Handing those the right wire, refusing the change, and the stretch and bookings that a notice names are only tested.

**Proved of the diagram's logic** (share/picture.stet, share/stretches.stet and src/booking_access.stet):
- The server fetches the whole network, every open booking, every suspension from a given time on, and every released booking whose wire was off that day. It also fetches each hand-back whose wire was off that day, with its true sections and times, and those are drawn as released wire is.
- A section is off now exactly when some booking that has it is switched off and not yet released. Past hours show what happened. At later hours, a crew that's on time is gone after its end, and a late one stays.
- All the wire that's off is drawn as dead, and no other unless it's reserved for that moment. Reserved wire is never part of a stretch that's too long for a route that's due. A booking is only left out if, at some time before its end when a route is due, it would be part of such a stretch beside what's drawn. The list of who has which section has every booking whose wire is off, and calls no other off. Its other entries are only tested.
- A route counts as running exactly when it's due and its buses can cross the wire that's off at that hour.
- Each stretch is a whole run of dead sections with its true length, none is left out, and one is too long exactly when the battery rule fails.

The page's own code, which hands those their arguments and draws the answers, is only tested.

**Proved of privacy** (src/privacy.stet). Someone who isn't a dispatcher or in a crew is refused each of the fourteen calls that crews use, in the same words whatever the book holds. The compiler checks that none of those calls looks up a member's record, which is where email addresses are, and that only the dispatchers' list of people fetches them all. A new call has to be added to that file by hand. Until it is, src/access.tests covers it, by playing a scene with and without each secret and comparing every reply.

**Only tested:**
- That a step with room is saved. src/random_day.tests takes random steps on the server and in a plain model, which have to agree on what's saved, on which routes and bookings a refusal names, and on which routes are held from when.
- Who may use the dispatchers' and admins' calls, and the accounts.
- That a screen says when it's out of date, on each screen that shows wire and for several kinds of outage (src/wires.tests).
- That the server starts on a broken route and a year-long booking that an earlier release saved, and keeps them good (src/old_data.tests).
- Prague's clock changes, the next free time, which rests a booking needs, the month's list, the words of a booking's history, and the words of a route's warning.
- That a check's work keeps in step with the number of open bookings, however they overlap (share/book.tests). Finding the next free time, and explaining a refusal, can still grow with its square.
- Races, lost replies and restarts. Each race tries only a few orders, so test/large_network.py adds eight real clients, with 300 sections, 30 routes and 1,000 requests, then 120 wide bookings that all overlap, and then a break on every route and 150 suspensions. It also hands back a booking of 500 sections, one at a time.

## Reading the code
- share/ is the logic that the server and the page both use. Start with battery.stet, and then rest.stet, booking.stet, blocks.stet, held_routes.stet and book.stet.
- src/ is the server. state.stet has the tables, which are private to it. The rest reaches them through access.stet, booking_access.stet and suspension_access.stet, where a read takes a `Viewer` that only someone who has been let in can get. They all share every row, so no row is wrapped in a `Private`.
- site/ is the page, which starts in site/src/app.stet. The page's scenes are beside the exports that they use, in src/*.tests.
- Run `stet accept` after changing a saved type.

The page uses Stet's look, data_table, sortable, combobox, dialog, drafts, menus, toasts and tooltips. It leaves out zoomable, since a line diagram's sections are buttons that reflow to fit, and a very long one scrolls sideways. It leaves out range_slider too, since the diagram shows one moment, and a booking may span several days. The notices that a screen is out of date and that a route is held aren't toasts or Stet's notices, since those can be dismissed. Handing back has plain checkboxes and not a MultiSelect, so that every section that's off is in sight, ticked or not. Suspensions are cards and not a table, since each has its own history and buttons.

## Putting it online
Stet's pages are experimental.

For a hosting service, run `stet release --verify --target x86_64-linux-gnu` and then `stet deploy docker`, which adds a Dockerfile and out/backup. Ship everything in out/, and give it these settings. `stet doc DEPLOY BACKUPS` has the rest.
- HOST=0.0.0.0 serves other machines, and PORT is 8080 by default. HOSTS lists the names that people call it by, separated by commas, such as notes.example.com or a router's nas.lan or nas.fritz.box. The server refuses any other, apart from an address or a local name such as localhost.
- STET_BEHIND_PROXY=https says that a proxy in front of it handles TLS. With no proxy, as on a local network, set it to `none`. Passwords and cookies then travel unencrypted.
- DATA is the folder that it saves in, which has to be on a disk that lasts. After the first start, set DATA_THERE=1, so that it won't start empty if that disk is missing. Back it up with `out/backup --from FOLDER --to NEW_FOLDER`, and never with cp.
- ADMIN_EMAIL and ADMIN_PASSWORD add an admin. Use an address that's yours, since its mail can reset the password. If no admin can sign in, a new address adds another.
- Back the data up before you upgrade. A release from before handing back refuses it once any section has been handed back, and one from before breaks and suspensions refuses whatever this one has saved.
- SMTP is the mail relay's HOST:PORT, and SMTP_LOGIN is user:password@HOST if it needs a login. MAIL_FROM is the sender's address, and SITE_URL is where a mail's links lead.
