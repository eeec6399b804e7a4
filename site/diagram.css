/* The line diagrams, and the timeline above them. A class for a standing sets how its wire looks. */
:root {
  --live: light-dark(#2f6fb5, #5b9be0);
  --dead: light-dark(#e08a00, #f5a623);
  --dead-soft: light-dark(#fdebc8, #4a3510);
  --dead-text: light-dark(#7a4700, #ffd28a);
  --alarm: light-dark(#c62828, #ff7b72);
  --hatch: repeating-linear-gradient(135deg, var(--dead) 0 3px, var(--dead-soft) 3px 8px);
}

.leg, .legend li { --paint: var(--live); --thickness: 5px; --edge: none }
:is(.leg, .legend li).off { --paint: var(--dead); --thickness: 14px }
:is(.leg, .legend li).reserved { --paint: var(--hatch); --thickness: 14px }
:is(.leg, .legend li).held-up { --edge: 2px dotted var(--alarm) }
:is(.leg, .legend li).picked { --paint: var(--foreground); --thickness: 14px }

.legend { display: flex; flex-wrap: wrap; gap: 0.25rem 1rem; margin: 0; padding: 0; list-style: none; font-size: 0.8rem; color: var(--muted-foreground) }
.legend li { display: flex; align-items: center; gap: 0.4rem; margin: 0 }
.legend i { width: 1.5rem; height: min(var(--thickness), 10px); border-radius: 2px; background: var(--paint); outline: var(--edge); outline-offset: 2px }

.strips { display: grid; grid-template-columns: minmax(0, 1fr); padding-block: 0 }
.strip { display: block; margin: 0; padding-block: 0.875rem 0.25rem; border: 0 }
.strip + .strip { border-top: 1px solid var(--border) }
.strip > .heading { display: flex; flex-wrap: wrap; align-items: center; justify-content: space-between; gap: 0.25rem 1rem }
.strip > ol { display: flex; margin: 0.5rem 0 0; padding: 0; list-style: none; overflow-x: auto }
.strip li { display: grid; grid-template: 1.1rem 2rem 1.6rem / minmax(0, 1fr); margin: 0 }

/* A section is drawn to scale, but never narrower than its number. Its stop is cut short instead. */
.strip .leg { flex-basis: 0; min-width: min-content; grid-template-columns: minmax(min-content, 1fr) }
.leg > .stop { contain: inline-size }
.leg > .wire { min-width: var(--least-leg, 4.25rem) }
.terminus { flex: none; min-width: 3.5rem; max-width: 7rem }
.stop { padding-inline-end: 0.4rem; overflow: hidden; font-size: 0.72rem; color: var(--muted-foreground); text-overflow: ellipsis; white-space: nowrap }

.wire, .dot { --middle: 50%; position: relative; display: grid; place-items: center; min-height: 0; padding: 0 0 0 12px }
.wire::before {
  content: ""; position: absolute; inset: calc(var(--middle) - var(--thickness) / 2) 1px auto 13px; height: var(--thickness);
  border-radius: 3px; background: var(--paint); outline: var(--edge); outline-offset: 3px;
}
.wire::after, .dot::after {
  content: ""; position: absolute; inset: calc(var(--middle) - 6px) auto auto 0; width: 12px; height: 12px; box-sizing: border-box;
  border: 2.5px solid var(--foreground); border-radius: 50%; background: var(--card);
}

/* The margin leaves some wire in sight at each end, to show whether it's off. */
.wire > b {
  position: relative; margin-inline: 0.5rem; padding: 0 0.35rem; border: 1px solid var(--border); border-radius: 0.25rem;
  background: var(--card); font-size: 0.75rem; line-height: 1.4; white-space: nowrap;
}
button.wire { cursor: pointer }
button.wire:hover > b { border-color: var(--foreground) }

.brace { position: relative; height: 5px; border: 0 solid; border-bottom-width: 1.5px; color: var(--dead-text) }
.brace.opens { margin-inline-start: 13px; border-inline-start-width: 1.5px }
.brace.closes { margin-inline-end: 1px; border-inline-end-width: 1.5px }
.brace > small { position: absolute; top: 5px; color: inherit; font-size: 0.75rem; font-weight: 600; white-space: nowrap }
.brace.too-long, .gauge.too-long, .gauge.too-long b { color: var(--alarm) }

.service { align-items: start; margin: 0.375rem 0 0; font-size: 0.85rem }
.service > svg { margin-top: 0.15em }
.service > span { min-width: 0; overflow-wrap: anywhere }
.service > span > span { display: block }
.service.held, .service.held > svg { color: var(--alarm) }

.gauge { display: flex; align-items: center; gap: 0.5rem; margin: 0; font-size: 0.85rem; color: var(--muted-foreground) }
.gauge b { color: var(--foreground) }
.gauge .cell { display: flex; width: 4rem; height: 0.9rem; padding: 1.5px; border: 1.5px solid; border-radius: 3px }
.gauge .cell > span { border-radius: 1px; background: var(--dead) }
.gauge.too-long .cell > span { background: var(--alarm) }

/* A phone has no room for the stops, and it matters more to see the whole route. */
@media (max-width: 40rem) {
  .stop { display: none }
  .strip li { grid-template-rows: 2.85rem 1.6rem }
  .leg { --least-leg: 2.1rem }
  .terminus { min-width: 12px }
  .wire, .dot { --middle: 1.6rem }
  .wire > b { align-self: start; margin: 0; padding: 0; border: 0; background: none }
  .brace > small { font-size: 0.68rem }
}

.timeline { display: grid; gap: 0.5rem }
.timeline input[type=date] { width: auto }
.track > input { display: block; width: 100%; margin: 0 }

/* The margin is half of the slider's thumb, so that the thumb points at its time. */
.day { position: relative; margin-inline: 8px }
.ticks { display: grid; grid-auto-flow: column; grid-auto-columns: minmax(0, 1fr); font-size: 0.7rem; color: var(--muted-foreground) }
.ticks > span { padding-inline-start: 3px; border-inline-start: 1px solid var(--border) }
.lane { position: relative; height: 1.4rem; margin-top: 3px }
.bar {
  position: absolute; inset-block: 0; min-width: 4px; overflow: hidden; border: 1px solid var(--dead); border-radius: 4px;
  color: var(--dead-text); font-size: 0.72rem; line-height: 1.3rem; text-decoration: none; text-indent: 0.35rem; text-overflow: ellipsis; white-space: nowrap;
}
.bar:is(.is-upcoming, .is-due) { border-style: dashed; background: var(--dead-soft) }
.bar.is-off { background: var(--dead); color: #241500 }
.bar.is-overdue { border-color: var(--alarm); background: var(--alarm); color: var(--background) }
.bar.is-released { border-color: var(--border); background: var(--muted); color: var(--muted-foreground) }
.cursor { position: absolute; inset-block: -0.25rem; width: 2px; margin-left: -1px; background: var(--primary); pointer-events: none }
.who-is-there { display: grid; grid-template-columns: repeat(auto-fill, minmax(min(28rem, 100%), 1fr)); column-gap: 3rem }
.who-is-there > li { flex-wrap: wrap; padding-block: 0.5rem; border: 0; border-bottom: 1px solid var(--border) }

/* The crews go under the name before they squeeze it, and then take as many lines as they need. */
.who-is-there > li > div { flex: 1 1 12rem }
.who-is-there > li > .row { flex: 0 1 auto; flex-wrap: wrap; min-width: 0 }
.who-is-there .badge { max-width: 100%; white-space: normal; overflow-wrap: anywhere; text-decoration: none }

@media (max-width: 40rem) {
  .ticks > span:not(:nth-child(3n + 1)) { visibility: hidden }
}
