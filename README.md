# Hours with the Wires Off

A trolleybus network's book of power shutdowns. A dispatcher lists the sections of wire and the routes over them. Crews reserve sections, switch them off and release them. The app joins neighboring shutdowns into dead stretches, and refuses any that a route's buses couldn't cross on batteries, naming the route and the other booking. A diagram shows the gaps at any quarter hour. It's a record, and doesn't operate any switch. NOTES.md has the rules and the open questions.

## Starting it
It's written in Stet, and its tests and `stet run --watch` need Node 22.15 or later.

    ADMIN_EMAIL=you@example.com ADMIN_PASSWORD=… stet run --watch    # http://127.0.0.1:8081
    stet prove && stet test --scripts

Sign in as that admin. On **Network**, list your sections and routes, or load the sample. On **People**, add crews and put people in them. Anyone can make an account, with a code that's mailed to them (`stet run` prints the mail), but sees nothing until then. Admins make dispatchers, and can demote or disable each other.

## What's proved, and what's only tested
**Checked on every change, by a check that's proved.** A change to the network or to an open booking isn't saved if it would leave a stretch too long, either in the wire that's off or at any moment of the plan from now on. Given the routes and the bookings, that check is proved to pass exactly when every stretch fits (share/battery.stet). It's also proved that bringing wire back never makes a stretch too long. Fetching the routes and bookings for the check is only tested, and so is its idea of how a bus turns back or goes round a ring, against a simulated bus.

**Proved for every mutation** (src/rules.stet and src/booking_rules.stet):
- Wire that's off stays off, on the same sections and for the same crew, until it's released. A released or canceled booking never changes.
- Wire is only switched off within its booked hours.
- Only its crew or a dispatcher changes a booking, and only a dispatcher changes the network or the crews.
- Every change to a booking adds a line to its history, with who made it and when, and no booking or line is erased. That the line names the right step is only tested.

**Proved of the diagram's logic** (share/picture.stet): of the bookings that it's given, a section is off now exactly when one that has it is switched off and not yet released. Adding reserved wire to the picture never makes a stretch too long. Fetching those bookings, and drawing them, are only tested.

**Only tested:** that a request with room is accepted, and that a refusal names the right route and bookings; the lengths on the screen; Prague's clock changes; who may read what; and races, lost replies and restarts. test/large_network.py runs the built server with 300 sections, 30 routes and 1,000 requests.

## Reading the code
- share/ is the logic that the server and the page both use. Start with battery.stet, and then booking.stet, blocks.stet and book.stet.
- src/ is the server. state.stet has the tables, which are private to it. The rest reaches them through access.stet and booking_access.stet, where a read takes a `Viewer` that only someone who has been let in can get. They all share every row, so no row is wrapped in a `Private`.
- site/ is the page, which starts in site/src/app.stet. The page's scenes are beside the exports that they use, in src/*.tests.
- Run `stet accept` after changing a saved type.

The page uses Stet's look, data_table, sortable, combobox, dialog, menus, toasts and tooltips. It leaves out zoomable, since a line diagram's sections are buttons that reflow to fit, and a very long one scrolls sideways. It leaves out range_slider too, since the diagram shows one moment, and a booking may span several days.

## Putting it online
Stet's pages are experimental.

For a hosting service, run `stet release --verify --target x86_64-linux-gnu` and then `stet deploy docker`, which adds a Dockerfile and out/backup. Ship everything in out/, and give it these settings. `stet doc DEPLOY BACKUPS` has the rest.
- HOST=0.0.0.0 serves other machines, and PORT is 8080 by default. HOSTS lists the names that people call it by, separated by commas, such as notes.example.com or a router's nas.lan or nas.fritz.box. The server refuses any other, apart from an address or a local name such as localhost.
- STET_BEHIND_PROXY=https says that a proxy in front of it handles TLS. With no proxy, as on a local network, set it to `none`. Passwords and cookies then travel unencrypted.
- DATA is the folder that it saves in, which has to be on a disk that lasts. After the first start, set DATA_THERE=1, so that it won't start empty if that disk is missing. Back it up with `out/backup --from FOLDER --to NEW_FOLDER`, and never with cp.
- ADMIN_EMAIL and ADMIN_PASSWORD add an admin. Use an address that's yours, since its mail can reset the password. If no admin can sign in, a new address adds another.
- SMTP is the mail relay's HOST:PORT, and SMTP_LOGIN is user:password@HOST if it needs a login. MAIL_FROM is the sender's address, and SITE_URL is where a mail's links lead.
