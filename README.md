# Hours with the Wires Off

This web app is a trolleybus network's book of power shutdowns. It lets crews have overhead wire switched off only where the buses can still cross the dead stretch on their batteries. It's a record, and doesn't operate any switch.

A dispatcher lists the sections of wire and the routes over them. A crew reserves sections, switches them off, and then releases them or hands back just those that are finished. The app joins neighboring shutdowns into dead stretches. It refuses a request that would make one too long for a route, and names that route and the other booking. A diagram shows the gaps at any quarter hour.

A route *rests* during its daily break or a suspension, and isn't checked then, so heavy work can be done. At any other time it's *due*. If a late crew's wire is too long for a route that's due, the route is *held*, and its buses must not run. SPEC.md is the owner's brief, and NOTES.md has the other rules.

## Trying it
You need Stet, and Node 22.15 or later. Start the app from this folder, where it saves its data in data/.

    ADMIN_EMAIL=you@example.com ADMIN_PASSWORD=a-long-password stet run --watch

1. Open http://127.0.0.1:8081, and sign in with that address and password. You're an admin, and so a dispatcher too, who may act for any crew.
2. On **Network**, press **Load a sample network**.
3. On **People**, press **Add a crew**, call it Wires, and press **Save**. Add another called Trees.
4. On **Work**, press **Reserve wire**. The form suggests the two hours from now. Press sections 14 and 15 on route 2, say what the work is, choose Wires, and press **Reserve**. That's booking #1.
5. Do the same for Trees, with section 24. The request is blocked, and the form says "Route 2 would have 1,580 m of dead wire (sections 14, 15 and 24) now, but its buses can go only 1,500 m on batteries." It then names booking #1.
6. On **Work**, press **Switch off** and then **Switch it off**. **Diagram** now says "2 sections off (970 m)".
7. On **Work**, press **Release** and then **All clear, release it**. **Diagram** says "All wire live" again.

Anyone can make an account, with a code that's mailed to them, and `stet run` prints that mail. They see nothing until a dispatcher puts them in a crew, on **People**. Admins make dispatchers there, and can demote or disable each other.

## What's proved, and what's only tested
`stet prove` checks the proofs, and `stet test --scripts` runs the tests. These are the main promises.

- **No change is saved that leaves a dead stretch too long for a route that's due,** at any time from now on, if every crew keeps to its hours. Nor is one that would hold a route at once. That's checked as changes are saved, and the checks are proved to fail in exactly those cases. Giving wire back is proved never to fail them.
- **Wire that's off stays off until it's released or handed back,** and it's only switched off within its booked hours. That's proved of every change. It's also proved that a hand-back takes exactly the ticked sections.
- **A shared section counts as off until its last crew has given it back.** It's proved of the function that works out the diagram, as is that a route only counts as running if its buses can cross the wire that's off.
- **A blocked request is given true reasons.** The function that finds them is proved to name every route that blocks it, and for each stretch that it names, exactly the bookings that add to it.
- **No booking or suspension is ever erased.** It's proved that every change to one adds a line to its history, with who made it and when.
- **Only its crew or a dispatcher changes a booking, and only a dispatcher changes the network, its rests or the crews.** That's proved, and so is that anyone with neither a crew nor that role is refused each call that's listed in src/privacy.stet, which has those that crews use.

The proofs take Stet's store at its word, and say nothing of a call that panics. The code has more claims, each beside the function that it's about.

Everything else is only tested, including these:
- The page draws and words things correctly, is sent the right data, follows the clock, and says when it's out of date.
- A step that's allowed is saved, and one that isn't is refused with a reason. Random steps on the server have to agree with a plain model of the book (src/random_day.tests).
- A late crew keeps other work away, and no step makes a route held at a later time.
- Prague's clock and the daily breaks are read correctly, and the rule measures a ring or a turn as a bus drives it.
- Accounts work, only the right roles can use the dispatchers' and admins' calls, and old data still opens.
- Races, lost replies and restarts do no harm, and a network of 300 sections and 1,000 requests works (test/large_network.py).

## Its limits
- **The app can't stop a held route's buses itself.** The diagram and Work say that they must not run, but only to people who have those screens open. Someone has to tell the drivers.
- It takes a dispatcher's word that no trolleybus is out during a break or a suspension.
- It only protects a route as that's listed. A missing first or last section isn't noticed, except on a ring. If a section is split in two, the new half is unprotected until it's added to the route. The screens warn if the route doesn't join up meanwhile, but nothing is refused for that.
- Any live section, however short, is taken to recharge a bus fully. A dispatcher who doubts that should enter a shorter battery distance.
- A dispatcher may release or hand back any crew's wire. The app can't tell whether that crew is clear of it, and the crew isn't told.
- A screen can take 40 seconds to notice a line that has died with no sign, and passes for up to date meanwhile.
- On a slow line, a date that's typed into the diagram can lose its year.
- The question before a release or a hand-back can call the crew's own other booking another crew's.
- The book's search doesn't find "#2". A month's page lists the bookings that start in it, so it lacks those that began earlier.
- Changing a break changes which holds past hours show.
- A history doesn't tell apart two people with one name, though each step's account is saved.
- With hundreds of bookings, a long blocked request makes its form slow.

## Reading the code
- share/ is the logic that the server and the page both use. Start with battery.stet, and then rest.stet, booking.stet, blocks.stet, held_routes.stet and book.stet.
- src/ is the server. state.stet has the tables, which are private to it, and rules.stet says what every change has to keep. The rest reaches the tables through access.stet, booking_access.stet and suspension_access.stet, where a read takes a `Viewer` that only someone who has been let in can get. They all share every row, so no row is wrapped in a `Private`.
- site/ is the page, which starts in site/src/app.stet. Its scenes are in src/*.tests, with a file for each feature.
- AGENTS.md says what to watch for when you change it.

The page uses Stet's look, data_table, sortable, combobox, dialog, drafts, menus, toasts and tooltips. It leaves out zoomable, since a line diagram's sections are buttons that reflow to fit, and a very long one scrolls sideways. It leaves out range_slider too, since the diagram shows one moment, and a booking may span several days. The notices that a screen is out of date, and that a route is held or doesn't join up, aren't toasts or Stet's notices, since those can be dismissed. Handing back has plain checkboxes and not a MultiSelect, so that every section that's off is in sight, ticked or not. Suspensions are cards and not a table, since each has its own history and buttons.

## Putting it online
Stet's pages are experimental.

For a hosting service, run `stet release --verify --target x86_64-linux-gnu` and then `stet deploy docker`, which adds a Dockerfile and out/backup. Ship everything in out/, and give it these settings. `stet doc DEPLOY BACKUPS` has the rest.
- HOST=0.0.0.0 serves other machines, and PORT is 8080 by default. HOSTS lists the names that people call it by, separated by commas, such as notes.example.com or a router's nas.lan or nas.fritz.box. The server refuses any other, apart from an address or a local name such as localhost.
- STET_BEHIND_PROXY=https says that a proxy in front of it handles TLS. With no proxy, as on a local network, set it to `none`. Passwords and cookies then travel unencrypted.
- DATA is the folder that it saves in, which has to be on a disk that lasts. After the first start, set DATA_THERE=1, so that it won't start empty if that disk is missing. Back it up with `out/backup --from FOLDER --to NEW_FOLDER`, and never with cp.
- ADMIN_EMAIL and ADMIN_PASSWORD add an admin. Use an address that's yours, since its mail can reset the password. If no admin can sign in, a new address adds another.
- Back the data up before you upgrade. A release from before handing back refuses it once any section has been handed back, and one from before breaks and suspensions refuses whatever this one has saved.
- SMTP is the mail relay's HOST:PORT, and SMTP_LOGIN is user:password@HOST if it needs a login. MAIL_FROM is the sender's address, and SITE_URL is where a mail's links lead.
