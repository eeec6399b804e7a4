# Notes

## Rules that must always hold
Any points under a rule say how it works today.

### The wire
1. No continuous dead stretch is ever longer than the battery distance of a route that's due, unless a crew in that stretch is late. That holds for the wire that's really off, and for every hour of the plan from now on. It also holds when two crews book or switch off at the same moment, and when a dispatcher changes a section, a route or a rest.
2. A request that's blocked is told which route blocks it, and which other bookings.
   - Each booking is named once for each route, at the first time when it's in the way and the route is due. If the request is too long for a route by itself, no booking is named for that route.
3. Wire is switched off only during the hours that were booked for it, and only wire that's off is released or handed back. The book has the times at which those really happened.
4. Wire that's off stays off until it's released or handed back, which the clock never does. A section that several crews share is shown as off until the last of them has done so. Meanwhile the booking can't be canceled or moved to other sections, and its hours only change by getting a later end.
5. A hand-back takes just the ticked sections out of a booking, and a refused one takes none.
   - A booking with two or more sections off can hand some back, late or not and as often as needed. Whoever ticks them is asked whether everyone is clear of those. Ticking all that remain is an ordinary release.
   - It's refused if nothing is ticked, if a section isn't one that the booking has off, or if the booking has changed since it was shown.
   - The booking keeps its number and its hours, and only its remaining sections count for room, extensions and holds. Needing a section again takes a new request.
   - What was handed back is named in the booking's history and the book's list. It's shown as off in the diagram's past hours, and has a bar of its own on the day's timeline.
6. Asking for less or handing back is never refused for lack of room, even while a route is held, and never lets wire go off where a due route's bus couldn't cross.
   - A change to a reservation asks for less if it has no new section and no new time, so other words count too. Any other change is checked whole, as a new request is. The form says when a change can be saved but may still have to wait.
7. Every step of a booking is recorded, with who took it, when, and the plan that it left. Nothing is ever erased from the book, a booking keeps its crew, and a booking that's released, canceled or lapsed never changes.
8. A booking's crew and sections stay on record, and an open booking's sections stay in the network.
   - So a crew can be renamed but not removed. A section can't be removed while a route or an open booking has it, and old bookings still name it afterward.
9. No route is added, or given other sections or ends, unless its stops join up, which for a ring includes getting back to its start.
   - Stop names decide nothing else, and their case and accents don't count. A route that starts out and back is tried both ways round, and if neither joins up, the warning is about the one that gets further.
   - A stop is renamed one section at a time, so a saved route may not join up. Its buses are then still protected as it's listed, and its number and battery distance can still be changed. Any other change has to mend it, or is refused in the words of Network's warning.
   - Meanwhile the diagram, Work and the request forms warn everyone near the top. They name each such route, give Network's words, and say that its dead stretches may be longer than shown. That can't be dismissed, and comes and goes with no reload. No form then says that every bus can get through, whichever sections it has.
10. Everything that's already saved still opens, and wire that's off can always be released.

### Rests and holds
11. A route whose buses couldn't cross the wire that's off is never shown as running. It's either resting or held.
    - The diagram and Work tell everyone of a hold at their top, with the stretch, its bookings and their crews' phones. From when a crew is late, they also warn of any route that will be held.
    - A hold ends when enough wire is released or handed back, or the route rests. It stops no work elsewhere.
12. Only the clock holds a route, by making a crew late or ending a rest. No step holds one at a time when it otherwise wouldn't be, and no crew joins or extends a stretch that holds one.
13. Giving a route more rest is never refused for lack of room.
14. Every step of a suspension is recorded, with who took it and when. It keeps its route, reason and start, and the part of it that has passed never changes.

### Who may do what
15. Someone who has only made an account sees nothing of the network, the crews or the book, until a dispatcher puts them in a crew.
16. A crew's members see the whole book, and change only their own crew's bookings.
17. Only a dispatcher changes sections, routes, rests and crews. A dispatcher may also act on any crew's booking, in their own name.
18. Only dispatchers see email addresses. Only an admin gives out roles, and an admin is a dispatcher too.

### What a screen says
19. A diagram that says "now" shows the wire as it is, and never goes back in time by itself.
    - However it got there, it follows the clock until someone chooses another time, also over midnight and after a reload.
    - A past hour stays, and so does an address that's opened after its hour has passed. A later hour stays until the clock reaches it, and the diagram then follows the clock, even if the device slept meanwhile.
20. A screen that shows wire and has stopped getting updates says so within a minute, whatever stopped them.
    - Those are the diagram, Work, the book, a booking's page and the request forms. They get an update every ten seconds, even if nothing has changed.
    - They say at their top that they're out of date, and since when, once an update has failed, a save has had no answer for four seconds, or nothing has come for 40. Until an update arrives, that can't be dismissed and the diagram doesn't say "now". The notice says to reload only if the server has refused the page as being from another release.
    - A hidden tab gets no updates, so it has the notice when it's shown again, until it has caught up. So does a screen that Back returns to after 40 seconds away from the wire. If the server's clock is set back, open screens have it until the clock has caught up or they're reloaded.

## Other rules that a user would notice
### Times
- All times are Prague's, whatever the device says. A form's fields follow the device, so it repeats valid hours as the rest of the app writes them.
- Bookings start and end on a quarter hour. One may start in the quarter hour that's under way, but no earlier, and may start at the moment when another ends.
- A time that the clocks skip in March is refused, except in a daily break, where it means 03:00. One that comes twice in October is read so that a booking is longer, unless that start has passed, and so that a rest is shorter. That can leave nothing of a break that night.
- A booking's last day is at most 31 days after its first, and an extension's at most 31 days after today. An end at 00:00 is on the day that begins then. A refusal gives the limit, and the forms say so beforehand. A longer booking that's already saved can still be switched off and released, and can ask for less even if it's still too long.
- A free time that's offered begins when another booking ends or a rest begins, within 14 days. It never breaks the limit of 31 days, or starts in the second of October's two hours.

### Stretches
- Sections are neighbors when a route lists one straight after the other. A stretch that's exactly as long as the battery distance is allowed.
- The dispatcher says, for each route, whether its buses charge at both ends, turn back without charging, or go round a ring. A bus that turns back crosses a stretch at the terminus twice, and on a ring the last section runs into the first. Both of those always need one live section.
- A change to a section, a route or a rest is refused if a booking would no longer fit, or if it would break rule 12. The refusal names the earliest stretch that would be too long, and every booking in it. The change is saved if it makes a hold worse but no longer, or if it only holds up a reservation beside a late crew.

### Bookings
- A booking is only a place in the plan, and there's no limit on their number. Switching it off is checked again, against the wire that's off, up to the booking's end. One that's never switched off lapses at its end.
- Wire that's off is extended only as far as there's room. Releasing it early makes room at once.
- A late crew's wire counts as off at every later hour, until it's released, handed back or extended. A neighbor has to wait, even if its booking was accepted earlier. That booking is held up, so it keeps its place but isn't drawn as dead.
- If a late crew leaves room for only one of two neighbors, the first to switch off gets it. Until then the diagram draws the earlier booking as reserved, and the later as held up.

### Rests
- A route rests from the start of its daily break or of a suspension, up to its end. Rests may touch or overlap, and a held route still counts as due.
- A route has at most one daily break, between two different quarter hours. It starts with none.
- A suspension has a reason, and its hours follow a booking's rules. Until it's over, it can be called off, or given another end that hasn't passed. Once it has begun, the 31 days count from today. One that's called off while it's under way ends at the start of that minute.
- When a booking fits only because a route rests, the form, Work and its page name the route and each time that it's due again.

### Names and screens
- The app is in English.
- Section numbers, route numbers and crews' names are each unique, and a person is in one crew at most. People choose their own names.
- The diagram shows what really happened for past hours, and the plan for later ones, both on today's routes and breaks. In the plan, a crew that isn't late yet is taken to finish on time. It says which routes rest or are held at that hour, and never marks a resting route's stretch as too long. Wire that went off and came back between two quarter hours is only shown on the day's timeline.
- Along a route, every section number is whole and clear of its neighbors at any width from 320 pixels, and on a form it lies over its own button alone. A section is never drawn narrower than its number, so a route may scroll sideways, but the page doesn't.
- Work counts an overdue booking under both Overdue and Wire off.
- Network lists every suspension that isn't over, and then the latest of the rest, with a button for earlier ones. They stay there when their route is removed.
- A request or a route that's half typed stays on that device, for that account, until it's saved or discarded.
