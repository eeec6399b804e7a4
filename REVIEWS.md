# Reviews

## 9 January 2027, at 0505566
I found three bugs, all in the page. I found no way to get a stretch that's too long past the server on a route that's listed whole, or to lose a saved step.

**What I tried**
- On the built server: eight clients handing back from one booking at once, three requests for adjoining sections at once, a kill and a restart, a data file cut short, and calls with no session.
- In scenes: a booking that's changed, canceled, switched off or lapses while its question is open. People who are disabled, demoted or moved while their screen is open, and a dispatcher who invites or withdraws an admin. Lengths such as "1,200" and "1.200" on Czech and American devices, the years 1 and 9999, both clock changes, and 1,500 random presses while a route is held.
- In Chromium: handing back on a phone, typing dates on a slow line, and the screens with 300 sections and over 1,000 bookings, where each load or press took about a second at most.

### Bugs, worst first
Each starts on the sample network, on Monday 1 March 2027 at 10:00.

**1. A diagram that says "now" goes back in time by itself, and then shows released wire as off, or wire that's off as live.**
- Input: a crew has 14 and 15 off from 10:00 to 14:00. At 11:02, someone with the diagram open drags the slider to a later hour and back to the present, or presses Day after and then Day before. At 11:05 the crew releases. Nobody touches the screen again.
- Right answer: the heading says "The wires now" and the Now button is disabled, just as on a diagram that follows the clock. So it should go on showing the wire as it is, or else Now should be there to press. TICKET.md has the diagram show what's still off with no reload, and wire that's shown as off while it may be live is what the out-of-date notice exists to prevent.
- What it did: at 11:05 it showed "The wires now, 11:05 · All wire live". At 11:16 it showed "The wires at 11:00 · 2 sections off (970 m)", with 14 and 15 drawn as off and listed as "#1 Wires: off". The heading gives that earlier time, but there's no notice. A section that was handed back at 11:05 came back as off in the same way.
- It also happens with no slider. Switch 14 and 15 off at 10:02, and press See it on the diagram on the booking's page. That shows "The wires now, 10:02 · 2 sections off". At 10:16, and still two hours later, it showed "The wires at 10:00 · All wire live", while the wire was off. I saw this one in Chromium against the built server too.

**2. On a slow line, a date that's typed into the diagram's Day field loses its year.**
- Input: in Chromium against the built server, on 9 January 2027, with 300 ms of latency, focus Day and type 12242026 at about six keys a second.
- Right answer: the diagram for 24 December 2026.
- What it did: the field read 12/24/0026, and the diagram showed Friday 24 December 2027, "All wire live". The field changed to 2027 once it was left. Typing a date in 2027 gave the right diagram, but the field read 0027, and that also happened at 150 ms. With no latency, dates in 2027 were typed correctly.

**3. The question before a release or a hand-back calls the crew's own booking another crew's.**
- Input: the crew Wires has 14 and 15 off as #1, and 14 off as #2. No other crew has a booking. It releases #1, or hands back 14 from #1.
- Right answer: that its own #2 still has 14 off, or nothing about it.
- What it did: it said "Another crew still has section 14 off, but don't rely on that." Someone who has forgotten #2 is told that the section is another crew's to release.

### For the owner to decide
README.md or NOTES.md names each of these gaps. I tried them, and each could hurt someone.
- **Splitting a section leaves a route unprotected, and only Network warns of it.** Change 12 to end at Park, with 300 m, and add 12b from Park to Lipová alej, with 480 m. Until route 1 is mended, the form for 12b, 13, 14 and 15 says "Every bus can get through", and they can be switched off. That's 2,090 m for buses that can go 2,000 m, and the diagram shows 1,610 m with no warning. Should a route that doesn't join up be warned of on the diagram and the form too, or stop requests beside the break?
- **A crew isn't told when a dispatcher releases or hands back its wire.** The section or the whole card just leaves its open Work screen. Should there be a notice that it has to dismiss?
- **A route that lacks its last section gets no warning.** With 26 taken off route 2, a request for 25 and 26 is saved, which is 2,150 m against 1,500 m.
- **One live meter recharges a bus.** With 11 and 13 at 2,000 m each and 12 at 1 m, both can be reserved at once on route 1, whose buses can go 2,000 m.
- **A hold is only announced on an open diagram or Work.** The late booking's own page, where the notice's link leads, doesn't mention it, and nor do the book and Network.
- **A silent outage passes for "now" for over half a minute.** With the server frozen, the diagram took 36 seconds to say that it was out of date.

## 9 January 2027, a second look, at ad56979
I found four more bugs, all in the page. The first two let a screen that has stopped updating pass for the wire as it is. The code hasn't changed since the review above, so its bugs still stand, and I didn't try them again.

**What I tried**
- In Chromium against the built server: a line that fails during a save, another release under an open tab, a double click and a held Enter on the safety questions, dates that are typed through an impossible day, long section numbers on a phone, and a blocked request among 900 bookings.
- In scenes: two people changing one booking or route, drafts that come back after a reload or someone else's change, a diagram that's left open over midnight and until a hold begins, and the searches.
- On the built server: joining with an invited address, inviting someone twice, a member's address as ADMIN_EMAIL, section numbers that differ only in spaces, two servers on one data folder, and a folder that's reached through a link or moved while in use. I found nothing wrong there.

### Bugs, worst first
Each starts on the sample network, unless it says otherwise.

**1. If the line fails during a save, the screen never says that it's out of date.**
- Input: a crew has 14 and 15 off, and has Work open on a phone. The signal dies with no sign. Five seconds later the crew presses Extend it. A dispatcher then releases the booking.
- Right answer: within about 40 seconds, the notice at the top that can't be dismissed, "This screen has been out of date since…". NOTES.md promises it, and the same outage with no press had brought it by 45 seconds.
- What it did: after five minutes, Work still said "Wire off" for 14 and 15, with no such notice. It only said "Waiting for the server" and "The server isn't answering, so your change may not have been saved". Once the dialog was closed and those were dismissed, it looked just like a screen that's up to date.
- It did the same when the connection was cut, or the server killed, just before the press. In a scene, the crew handed back 14, which was saved, and lost its signal before the reply. An hour later, Work still listed 14 as off, with no such notice. It caught up once the signal was back.

**2. When the server is replaced by a release that an open page can't talk to, the diagram freezes and goes on saying "The wires now".**
- Input: 14 and 15 are off, and the diagram is open. Stop the server, and start the release from before handing back (bb48c9e) on the same data. Then release the booking. An upgrade does it too, which I tried with a copy of this release that has one field of a booking's data renamed.
- Right answer: the same notice, and no "now" in the heading. NOTES.md says that once an update has failed, that can't be dismissed until an update arrives.
- What it did: it showed "The wires now, 10:05 · 2 sections off (970 m)", with only "This page is out of date. Please reload it." at the bottom. That has a Dismiss button. Three minutes after that was pressed, the heading was the same, the released wire was still drawn as off, and there was no warning at all. Work, the booking's page and the request form also went without the notice.

**3. On a phone, long section numbers are printed over each other.**
- Input: a route of 25 sections of 600 m, numbered TÚ-100a, TÚ-101a and so on, with the first two off. Open the diagram 390 pixels wide.
- Right answer: numbers that can be read. A number may have 8 characters, and a phone hides the stops, so the number is all that names a section on the line.
- What it did: the end of each number was covered by the start of the next, all along the route. On the request form, with ten sections from TÚ-101 on, the last digit of each number lay over the next section's button.

**4. The book's search can't find a booking by its number as the app writes it.**
- Input: make three bookings, open Book, and search for "#2".
- Right answer: booking #2. Its row begins with "#2", and refusals and hold notices name it that way.
- What it did: it listed nothing. Nor did the row's whole title, "#2 Work on 21", find it. A plain "2" listed all three.

### For the owner to decide
README.md or NOTES.md names each of these gaps, and the review above doesn't. I tried them.
- **Changing a break rewrites past holds, under the words "What really happened".** With a break from 23:30 to 04:30, a crew kept 25 and 26 off until 05:00, and the diagram for 04:45 showed route 2 as held. Once the break was changed to end at 05:30, that same hour said "In its break". Once it was removed, the crew's proper work at 02:00 was shown as holding the route. That could clear or blame the wrong people after an incident. Should breaks have a history, or past hours say that they use today's?
- **A booking's history can't tell two people with one name apart.** A crew member joined as "Admin" and switched wire off. The history had Admin for that step, just as for the real admin's. The account is saved, but no screen shows it.
- **A month's page can be empty while wire is booked for most of that month.** With a booking from 31 March to 25 April, April only says "No booking starts in this month".
- **A blocked request can make its form too slow to type in.** With 300 sections, 30 routes with breaks, and 900 bookings in two weeks, I picked eight sections that were blocked. Each letter of "What's the work?" then took 2.4 seconds for a request of three weeks, and 0.3 seconds for one of eight hours, on a desktop.
