# Notes

## Open questions
There are none.

## Rules that must always hold
### The wire
1. No continuous dead stretch is ever longer than the battery distance of a route that's due, unless a crew in that stretch is late. That holds for the wire that's really off, and for every hour of the plan from now on.
2. Rule 1 holds when two crews book or switch off at the same moment, and when a dispatcher changes a section, a route or a rest.
3. A request that's blocked is told which route blocks it, and which other bookings.
4. A section that several crews share is shown as off until the last of them has released it or handed it back. The clock never releases anything.
5. Wire is switched off only during the hours that were booked for it, and only wire that's off is released or handed back. The book has the times at which those really happened.
6. Wire that's off leaves its booking only by being released or handed back. A section that wasn't ticked stays off, and a refused step hands back nothing. The booking can't be canceled, moved to other sections or given to another crew, and its hours only change by getting a later end.
7. Every step of a booking is recorded, with who took it, when, and the plan that it left. Nothing is ever erased from the book, a booking keeps its crew, and a booking that's released, canceled or lapsed never changes.
8. A booking's crew and sections stay on record, and an open booking's sections stay in the network.
9. No route is added, or given other sections or ends, unless its stops join up.
10. Asking for less or handing back is never refused for lack of room, even while a route is held, and never lets wire go off where a due route's bus couldn't cross.
11. Everything that's already saved still opens, and wire that's off can always be released.

### Rests and holds
12. A route whose buses couldn't cross the wire that's off is never shown as running. It's either resting or held.
13. Only the clock holds a route, by making a crew late or ending a rest. No step holds one at a time when it otherwise wouldn't be, and no crew joins or extends a stretch that holds one.
14. Giving a route more rest is never refused for lack of room.
15. Every step of a suspension is recorded, with who took it and when. It keeps its route, reason and start, and the part of it that has passed never changes.
16. A route with no rests gets the same answers as if there were no such thing.

### Who may do what
17. Someone who has only made an account sees nothing of the network, the crews or the book, until a dispatcher puts them in a crew.
18. A crew's members see the whole book, and change only their own crew's bookings.
19. Only a dispatcher changes sections, routes, rests and crews. A dispatcher may also act on any crew's booking, in their own name.
20. Only dispatchers see email addresses. Only an admin gives out roles, and an admin is a dispatcher too.

### What a screen says
21. A diagram that says "now" shows the wire as it is, and never goes back in time by itself.
22. A screen that shows wire and has stopped getting updates says so within a minute, whatever stopped them.

## Other rules that a user would notice
- The app is in English.
- All times are Prague's, whatever the device says. A form's fields follow the device, so it repeats valid hours as the rest of the app writes them. Bookings start and end on a quarter hour.
- A time that the clocks skip in March is refused. One that comes twice in October is read so that the booking is longer, unless that start has passed. So the next free time that's offered never starts in the second of those hours.
- A booking may start in the quarter hour that's under way, but no earlier. One may start at the moment when another ends.
- A booking's last day is at most 31 days after its first, and an extension's at most 31 days after today, by Prague's calendar. An end at 00:00 is on the day that begins then. A refusal gives the limit, the forms say so beforehand, and no free time that breaks it is offered. There's no limit on the number of bookings.
- A longer booking that was saved earlier stays good. It can be switched off and released, and can ask for less even if it's still too long.
- A refusal names each booking once for each route, at the first time when it's in the way and the route is due. If a request is too long for a route by itself, no booking is named for that route.
- A stretch that's exactly as long as the battery distance is allowed.
- Any live section between two stretches, however short, recharges a bus.
- A route rests from the start of its daily break or of a suspension, up to its end, and is otherwise due. Rests may touch or overlap. Requests, changes and extensions are checked against a route only while it's due, and a held route is due.
- A route has at most one daily break, between two different quarter hours. It starts with none. A break's time that's skipped in March means 03:00. A rest's time that comes twice in October is read so that the rest is shorter, which can leave nothing of a break that night.
- A suspension has a reason, and its hours follow a booking's rules. Until it's over, it can be called off, or given another end that hasn't passed. Once it has begun, the 31 days count from today, as for an extension. One that's called off while it's under way ends at the start of that minute.
- Network lists every suspension that isn't over, and then the latest of the rest, with a button for earlier ones. They stay there when their route is removed.
- A free time that's offered begins when another booking ends or a rest begins, within 14 days.
- When a booking fits only because a route rests, the form, Work and its page name the route and each time that it's due again.
- The dispatcher says, for each route, whether its buses charge at both ends, turn back without charging, or go round a ring. A bus that turns back crosses a stretch at the terminus twice, and on a ring the last section runs into the first. Both of those always need one live section.
- Sections are neighbors when a route lists one straight after the other. Stop names only decide whether a route joins up, which for a ring includes getting back to its start. Their case and accents don't count. A route that starts out and back is tried both ways round, and if neither joins up, the warning is about the one that gets further.
- A stop is renamed one section at a time, so a saved route may not join up. It then has a warning, its buses are still protected as it's listed, and its number and battery distance can still be changed. Any other change has to mend it, or is refused in the warning's words.
- While any route doesn't join up, the diagram, Work and the request forms say so near the top, to everyone. The warning names each such route, gives Network's words for it, and says that its dead stretches may be longer than shown. It can't be dismissed, and comes and goes with no reload. Meanwhile no form says that every bus can get through, whichever sections it has.
- A booking is a place in the plan. Its wire goes off only when its crew or a dispatcher records that, which is checked again, against the wire that's off, up to the booking's end. Either may release it, so a dispatcher may release any crew's wire.
- A booking with two or more sections off can hand back some of them, late or not and as often as needed. Its crew or a dispatcher ticks them, and is asked whether everyone is clear of those. The booking goes on with the rest, under the same number and with the same hours, and only the rest count for room, extensions and holds. Needing a section again takes a new request.
- Handing back all that remain is an ordinary release. Handing back none is refused, and so is a section that the booking hasn't got off, or a booking that has changed since it was shown.
- Wire that was handed back stays on record. The booking's history and the book's list name it, the diagram's past hours show it as off, and it has a bar of its own on the day's timeline.
- Work counts an overdue booking under both Overdue and Wire off.
- A late crew's wire counts as off at every later hour, until it's released, handed back or extended. A neighbor has to wait, even if its booking was accepted earlier.
- A due route is held whenever the wire that's off is too long for it. The diagram and Work say so at the top, to everyone, with the stretch, its bookings and their crews' phones. From when a crew is late, they also warn of any route that will be held. A hold ends when enough wire is released or handed back, or the route rests, and stops no work elsewhere.
- If a late crew leaves room for only one of two neighbors, the first to switch off gets it. Until then the diagram draws the earlier booking as reserved, and the later as held up.
- A booking that's never switched off lapses at its end. One that's held up by a late crew keeps its place, and isn't drawn as dead.
- A change to a reservation asks for less if it has no new section and no new time, so other words count too. Any other change is checked whole, as a new request is. The form says when a change can be saved but may still have to wait.
- Wire that's off is extended only as far as there's room. Releasing it early makes room at once.
- A change to a section, a route or a rest is refused if a booking would no longer fit, or if a late crew would then hold a route at a time when it otherwise wouldn't. That booking has to be changed or ended first. The refusal names the earliest stretch that would be too long, and every booking in it.
- Such a change is saved if it makes a hold worse but no longer, or if it only holds up a reservation beside a late crew.
- Section numbers, route numbers and crews' names are each unique. A person is in one crew at most, and a crew can be renamed but not removed.
- People choose their own names, and two may have the same one. A booking's history saves the account too.
- A request or a route that's half typed stays on that device, for that account, until it's saved or discarded.
- The diagram, Work, the book, a booking's page and the request forms get an update every ten seconds, even if nothing has changed. They say at their top that they're out of date, and since when, once an update has failed, a save has had no answer for four seconds, or nothing has come for 40. That can't be dismissed, and the diagram doesn't say "now", until an update arrives. The notice says to reload only if the server has refused the page as being from another release.
- A hidden tab gets no updates, so it has that notice when it's shown again, until it has caught up. So does a screen that Back returns to after 40 seconds away from the wire. If the server's clock is set back, open screens have it until the clock has caught up or they're reloaded.
- Along a route, every section number is whole and clear of its neighbors at any width from 320 pixels, and on a form it lies over its own button alone. A section is never drawn narrower than its number, so a route may scroll sideways, but the page doesn't.
- The book lists a booking under the month that it starts in.
- A section can't be removed while a route or an open booking has it. Old bookings still name it afterward.
- Once the diagram says "now", however it got there, it follows the clock until someone chooses another time, also over midnight and after a reload. A past hour stays. A later one stays until the clock reaches it, and the diagram then follows the clock, even if the device slept meanwhile. An address that's opened after its hour has passed shows that past hour.
- The diagram shows what really happened for past hours, and the plan for later ones, both on today's routes and breaks. It says which routes rest or are held at that hour, and never marks a resting route's stretch as too long. Wire that went off and came back between two quarter hours is only shown on the day's timeline. In the plan, a crew that isn't late yet is taken to finish on time.
