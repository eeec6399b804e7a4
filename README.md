# Hours with the Wires Off

A trolleybus network's book of power shutdowns. A dispatcher lists the sections of wire and the routes over them. Crews reserve sections, switch them off and release them, or hand back just those that are finished. The app joins neighboring shutdowns into dead stretches, and refuses any that a route's buses couldn't cross on batteries, naming the route and the other booking. A route isn't checked during its daily break or a suspension, so heavy work can be done then. A diagram shows the gaps at any quarter hour. It's a record, and doesn't operate any switch. NOTES.md has the rules and the open questions.

## Starting it
It's written in Stet, and its tests and `stet run --watch` need Node 22.15 or later.

    ADMIN_EMAIL=you@example.com ADMIN_PASSWORD=… stet run --watch    # http://127.0.0.1:8081
    stet prove && stet test --scripts

Sign in as that admin. On **Network**, list your sections and routes, or load the sample, and give routes their breaks and suspensions. On **People**, add crews and put people in them. Anyone can make an account, with a code that's mailed to them (`stet run` prints the mail), but sees nothing until then. Admins make dispatchers, and can demote or disable each other.

## Its limits
- **The app can't stop a held route's buses itself.** If a late crew's wire is too long for a route that's due, the diagram and Work say that its buses must not run, but only to people who have them open. Someone has to tell the drivers.
- It takes a dispatcher's word that no trolleybus is out during a break or a suspension.
- A route is refused unless its stops join up. But a missing first or last section can't be noticed, except on a ring, and that route's buses aren't protected there. If a section is split in two, a route's buses aren't protected on the new half until that's added to the route. Meanwhile the diagram, Work and the forms warn that the route doesn't join up, but nothing is refused for it, so a stretch there can be longer than is shown, and too long for its buses. There's no warning if the route still joins up without the new half, as when that's its first or last.
- A screen can take 40 seconds to notice a line that has died with no sign, and passes for up to date meanwhile.
- A dispatcher may release or hand back any crew's wire. The app can't tell whether that crew is clear of it.
- Any live section, however short, is taken to recharge a bus fully. A dispatcher who doubts that should enter a shorter battery distance.

## What's proved, and what's only tested
The proofs are about the functions that decide. Unless a rule below says otherwise, **the code that gives them their inputs, and that words or draws their answers, is only tested.** That's all of the page, and the server's code that puts a screen's data together. Prague's clock is only tested too: which day it is, and which moments a break has. The proofs take Stet's store at its word, and say nothing of a call that panics.

**The battery rule is checked on every change, by checks that are proved** (src/battery_rules.stet). A change isn't saved if it would do either of these:
- Leave a stretch too long for a route that's due, at any moment from now on, if every booking keeps to its hours.
- Hold a route at once, when it isn't held already.

The checks are proved to fail in exactly those cases, going by every saved route, length, rest and booking. So the wire of crews that are within their hours is never too long for a route that's due, as that route is listed. It's also proved that releasing, handing back, canceling and giving a route more rest can't fail either check, and that asking for less can't fail the first. Finding when a route is next due is proved, however its rests touch or overlap.

These parts of the battery rule are only tested:
- A late crew keeps new bookings and extensions away, and stops a switch-off that would hold a route later or add to a hold.
- Every change to the network or a rest gets the first check, which a release, a hand-back or a cancellation skips.
- A change that would fail a check is refused first, with a reason. Otherwise the caller would get a server error.
- A bus turns back or goes round a ring in the way that the rule measures.
- A suspension that's called off ends at the right time.

Two more rules are checked on every change, and not proved: a route's sections are listed, and only a dispatcher sets someone else's name.

**Proved of every change that's saved** (the files in src/ whose names end in rules):
- Wire is only switched off within its booked hours, and only wire that's off is released. The book gets the true time of each.
- Wire that's off stays off until it's released or handed back. Meanwhile its booking can only get a later end, or hand back some of its sections but not all.
- A booking is only made, or given more wire or time, if its last day is at most 31 days after its first, or after today for an extension.
- A released, canceled or lapsed booking never changes, and no booking is given to another crew.
- Only its crew or a dispatcher changes a booking, and only a dispatcher changes the network, its rests or the crews.
- Every change to a booking or a suspension adds a line to its history, with who made it, when, the right step and what was saved. Nothing is erased.
- A suspension keeps its route, reason and start, and never changes once it's over or called off. It starts no earlier than the quarter hour under way, and a new end is never in the past. Its 31 days are only tested.
- A route is only added, or given other sections or ends, if each section starts where the last one ended, and a ring gets back to its start (share/stops.stet). Changing a section's stops can still break a route that's saved.
- A booking's crew and sections stay on record. It can't take a removed section, and a section isn't removed while an open booking has it.

**Proved of changing a reservation** (src/bookings.stet). It's checked for room exactly when it asks for a new section or a new time.

**Proved of handing back** (src/switching.stet). Exactly the sections that were sent leave the booking, and the rest stay off. It's only saved if at least one was sent, all of them are the booking's, and the booking is still as the page sent it. A refused step records nothing, and the step is never checked for room as a request is.

**Proved of a refusal's reasons** (share/blocks.stet). A route is named exactly when the request would be part of a stretch that's too long for it while it's due. Each stretch that's named is real, and is found with exactly the bookings that add to it. Naming a booking just once for each route leaves none of those out. It's only tested that the time that's named is the first, that every booking is named when different ones block at different hours, and that a refused change to the network is explained correctly.

**Proved of holds** (share/held_routes.stet). A route gets a notice exactly when it's held or will be, with the first such time. A dispatcher's change is caught exactly when it would hold the route at a time when it otherwise wouldn't be, however far off. Refusing that change, and the stretch and bookings that a notice names, are only tested.

**Proved of the diagram, for a given moment** (share/picture.stet, share/stretches.stet and src/booking_access.stet):
- A section is off now exactly when some booking that has it is switched off. Past hours go by when wire really went off and came back. At later hours, a crew that's on time is gone after its end, and a late one stays.
- All the wire that's off counts as dead, and no other unless it's reserved for that moment. The list of who has which section has every booking whose wire is off, and calls no other off.
- Reserved wire is never part of a stretch that's too long for a route that's due. A booking is only left out if it would be part of one before its end.
- A route counts as running exactly when it's due and its buses can cross the wire that's off.
- Each stretch is a whole run of dead sections with its true length, and none is left out. One is too long exactly when the battery rule fails.
- The server's lookups miss nothing: the network, the open bookings, the suspensions, and the wire that was off on a day and has since been released or handed back.

It isn't proved that all of those lookups reach the screen, or that the screen shows the moment that someone meant.

**Proved of privacy** (src/privacy.stet). Someone who isn't a dispatcher or in a crew is refused each of the fourteen calls that crews use, in the same words whatever the book holds. None of those calls looks up a member's record, which is where email addresses are, and only the dispatchers' list of people fetches them all. A new call has to be added to that file by hand, and until then it's only tested for leaks, by src/access.tests.

**Only tested:**
- That a step that's allowed is saved, such as a request with room, a hand-back, more rest or a route that joins up. src/random_day.tests takes random steps on the server and in a plain model, which have to agree on what's saved, on which routes and bookings a refusal names, and on which routes are held from when.
- Who may use the dispatchers' and admins' calls, and the accounts.
- That a screen says when it's out of date, on each screen that shows wire: in several kinds of outage, during each kind of save, after a sleep, and once the server has been replaced (src/out_of_date.tests).
- That a diagram which says "now" follows the clock, and that a past hour stays (src/following_the_clock.tests).
- That the diagram, Work and the forms warn of just the routes that don't join up (src/broken_routes.tests).
- That section numbers can be read at any width, in Chromium alone (src/section_numbers.tests).
- That the server starts on a broken route and a year-long booking that an earlier release saved, and keeps them good (src/old_data.tests).
- The next free time, which rests a booking needs, the month's list, the words of a booking's history, and the words of a route's warning.
- That a check's work keeps in step with the number of open bookings, however they overlap (share/book.tests). Finding the next free time, and explaining a refusal, can still grow with its square.
- Races, lost replies and restarts. Each race tries only a few orders, so test/large_network.py adds eight real clients, with 300 sections, 30 routes and 1,000 requests, then 120 wide bookings that all overlap, and then a break on every route and 150 suspensions. It also hands back a booking of 500 sections, one at a time.

## Reading the code
- share/ is the logic that the server and the page both use. Start with battery.stet, and then rest.stet, booking.stet, blocks.stet, held_routes.stet and book.stet.
- src/ is the server. state.stet has the tables, which are private to it. The rest reaches them through access.stet, booking_access.stet and suspension_access.stet, where a read takes a `Viewer` that only someone who has been let in can get. They all share every row, so no row is wrapped in a `Private`.
- site/ is the page, which starts in site/src/app.stet. The page's scenes are beside the exports that they use, in src/*.tests.
- Run `stet accept` after changing a saved type.

The page uses Stet's look, data_table, sortable, combobox, dialog, drafts, menus, toasts and tooltips. It leaves out zoomable, since a line diagram's sections are buttons that reflow to fit, and a very long one scrolls sideways. It leaves out range_slider too, since the diagram shows one moment, and a booking may span several days. The notices that a screen is out of date, and that a route is held or doesn't join up, aren't toasts or Stet's notices, since those can be dismissed. Handing back has plain checkboxes and not a MultiSelect, so that every section that's off is in sight, ticked or not. Suspensions are cards and not a table, since each has its own history and buttons.

## Putting it online
Stet's pages are experimental.

For a hosting service, run `stet release --verify --target x86_64-linux-gnu` and then `stet deploy docker`, which adds a Dockerfile and out/backup. Ship everything in out/, and give it these settings. `stet doc DEPLOY BACKUPS` has the rest.
- HOST=0.0.0.0 serves other machines, and PORT is 8080 by default. HOSTS lists the names that people call it by, separated by commas, such as notes.example.com or a router's nas.lan or nas.fritz.box. The server refuses any other, apart from an address or a local name such as localhost.
- STET_BEHIND_PROXY=https says that a proxy in front of it handles TLS. With no proxy, as on a local network, set it to `none`. Passwords and cookies then travel unencrypted.
- DATA is the folder that it saves in, which has to be on a disk that lasts. After the first start, set DATA_THERE=1, so that it won't start empty if that disk is missing. Back it up with `out/backup --from FOLDER --to NEW_FOLDER`, and never with cp.
- ADMIN_EMAIL and ADMIN_PASSWORD add an admin. Use an address that's yours, since its mail can reset the password. If no admin can sign in, a new address adds another.
- Back the data up before you upgrade. A release from before handing back refuses it once any section has been handed back, and one from before breaks and suspensions refuses whatever this one has saved.
- SMTP is the mail relay's HOST:PORT, and SMTP_LOGIN is user:password@HOST if it needs a login. MAIL_FROM is the sender's address, and SITE_URL is where a mail's links lead.
