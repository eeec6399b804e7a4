# Reviews

## 9 January 2027, at 0505566
I found three bugs, all in the page. I found no way to get a stretch that's too long past the server on a route that's listed whole, or to lose a saved step.

**What I tried**
- On the built server: eight clients handing back from one booking at once, three requests for adjoining sections at once, a kill and a restart, a data file cut short, and calls with no session.
- In scenes: a booking that's changed, canceled, switched off or lapses while its question is open. People who are disabled, demoted or moved while their screen is open, and a dispatcher who invites or withdraws an admin. Lengths such as "1,200" and "1.200" on Czech and American devices, the years 1 and 9999, both clock changes, and 1,500 random presses while a route is held.
- In Chromium: handing back on a phone, typing dates on a slow line, and the screens with 300 sections and over 1,000 bookings, where each load or press took about a second at most.

### Bugs, worst first
Each starts on the sample network, on Monday 1 March 2027 at 10:00.

**1. A diagram that says "now" goes back in time by itself, and then shows released wire as off, or wire that's off as live.**
- Input: a crew has 14 and 15 off from 10:00 to 14:00. At 11:02, someone with the diagram open drags the slider to a later hour and back to the present, or presses Day after and then Day before. At 11:05 the crew releases. Nobody touches the screen again.
- Right answer: the heading says "The wires now" and the Now button is disabled, just as on a diagram that follows the clock. So it should go on showing the wire as it is, or else Now should be there to press. TICKET.md has the diagram show what's still off with no reload, and wire that's shown as off while it may be live is what the out-of-date notice exists to prevent.
- What it did: at 11:05 it showed "The wires now, 11:05 · All wire live". At 11:16 it showed "The wires at 11:00 · 2 sections off (970 m)", with 14 and 15 drawn as off and listed as "#1 Wires: off". The heading gives that earlier time, but there's no notice. A section that was handed back at 11:05 came back as off in the same way.
- It also happens with no slider. Switch 14 and 15 off at 10:02, and press See it on the diagram on the booking's page. That shows "The wires now, 10:02 · 2 sections off". At 10:16, and still two hours later, it showed "The wires at 10:00 · All wire live", while the wire was off. I saw this one in Chromium against the built server too.

**2. On a slow line, a date that's typed into the diagram's Day field loses its year.**
- Input: in Chromium against the built server, on 9 January 2027, with 300 ms of latency, focus Day and type 12242026 at about six keys a second.
- Right answer: the diagram for 24 December 2026.
- What it did: the field read 12/24/0026, and the diagram showed Friday 24 December 2027, "All wire live". The field changed to 2027 once it was left. Typing a date in 2027 gave the right diagram, but the field read 0027, and that also happened at 150 ms. With no latency, dates in 2027 were typed correctly.

**3. The question before a release or a hand-back calls the crew's own booking another crew's.**
- Input: the crew Wires has 14 and 15 off as #1, and 14 off as #2. No other crew has a booking. It releases #1, or hands back 14 from #1.
- Right answer: that its own #2 still has 14 off, or nothing about it.
- What it did: it said "Another crew still has section 14 off, but don't rely on that." Someone who has forgotten #2 is told that the section is another crew's to release.

### For the owner to decide
README.md or NOTES.md names each of these gaps. I tried them, and each could hurt someone.
- **Splitting a section leaves a route unprotected, and only Network warns of it.** Change 12 to end at Park, with 300 m, and add 12b from Park to Lipová alej, with 480 m. Until route 1 is mended, the form for 12b, 13, 14 and 15 says "Every bus can get through", and they can be switched off. That's 2,090 m for buses that can go 2,000 m, and the diagram shows 1,610 m with no warning. Should a route that doesn't join up be warned of on the diagram and the form too, or stop requests beside the break?
- **A crew isn't told when a dispatcher releases or hands back its wire.** The section or the whole card just leaves its open Work screen. Should there be a notice that it has to dismiss?
- **A route that lacks its last section gets no warning.** With 26 taken off route 2, a request for 25 and 26 is saved, which is 2,150 m against 1,500 m.
- **One live meter recharges a bus.** With 11 and 13 at 2,000 m each and 12 at 1 m, both can be reserved at once on route 1, whose buses can go 2,000 m.
- **A hold is only announced on an open diagram or Work.** The late booking's own page, where the notice's link leads, doesn't mention it, and nor do the book and Network.
- **A silent outage passes for "now" for over half a minute.** With the server frozen, the diagram took 36 seconds to say that it was out of date.
