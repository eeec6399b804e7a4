@import "stet/look";
@import "./diagram.css";

/* Trolleybus blue is for live wire and for controls. Amber and red are kept for wire that's off. */
@palette { color: #14569b; gray: cool }

.me { display: flex; align-items: center; gap: 0.5rem; color: inherit; text-decoration: none }
.small-form { max-width: 26rem }
.field-pair { display: grid; grid-template-columns: 1fr 1fr; gap: 1rem; align-items: start }
.full-width { max-width: none }
.search { width: 14rem; max-width: 100% }
.apart { margin-inline-end: auto }
.draft > button + button { margin-inline-start: 0.5rem }

/* It stays in sight under the bar, however far the screen is scrolled. */
.out-of-date { position: sticky; top: 3.5rem; z-index: 5 }

.hold { display: grid; gap: 0.375rem; overflow-wrap: anywhere }
.hold p { margin: 0 }
.hold > .row { gap: 0.125rem 1rem }
.broken-route { overflow-wrap: anywhere }

.notice { max-width: 36rem; margin: 3rem auto; padding-inline: 1rem }

.welcome {
  display: grid; grid-template-columns: repeat(auto-fit, minmax(min(20rem, 100%), 1fr)); gap: 2rem 4rem;
  place-content: center; align-items: center; max-width: 56rem; min-height: 100dvh; margin-inline: auto; padding: 1.5rem;
}
.welcome svg { width: 100%; fill: var(--foreground) }
.welcome path { fill: none; stroke-width: 4 }
.welcome .live { stroke: var(--live) }
.welcome .dead { stroke: var(--dead); stroke-dasharray: 8 5 }
.welcome .mast { stroke: var(--muted-foreground); stroke-width: 2 }
.welcome .bus { fill: var(--primary) }
.welcome .windows { stroke: var(--background); stroke-width: 16; stroke-dasharray: 16.5 4 }

.sign-in { width: 100%; max-width: 24rem; margin-inline: auto }
.signed-out { visibility: hidden }
.sign-in-again { width: 26rem; border: 0; background: none; box-shadow: none }
.sign-in-again[open] { display: grid; gap: 1rem }
.sign-in-again > .row { order: -1 }
.sign-in-again::backdrop { background: var(--background) }
fieldset[name=code] { display: contents }

.cards { display: grid; grid-template-columns: repeat(auto-fill, minmax(min(var(--card-width, 16rem), 100%), 1fr)); gap: 1rem; padding: 0; list-style: none }
.cards > li { min-width: 0; overflow-wrap: anywhere }
.two-lines { display: grid }
.two-lines > small { color: var(--muted-foreground) }

.route-title { display: flex; align-items: center; gap: 0.625rem; min-width: 0 }
.route-title :is(h2, h3) { margin: 0; font-size: 1rem }
.route-number {
  flex: none; min-width: 2rem; padding: 0.125rem 0.4rem; border-radius: 0.375rem;
  background: var(--primary); color: var(--primary-foreground); font-weight: 700; text-align: center;
}
.route-card { align-content: start }
.codes { display: flex; flex-wrap: wrap; gap: 0.25rem; align-items: center }
.code { padding: 0 0.4rem; border: 1px solid var(--border); border-radius: 0.25rem; background: var(--muted); font-size: 0.85em; font-weight: 600 }
.choices > label { align-items: start }
.step { display: flex; flex: 1; align-items: center; gap: 0.75rem; min-width: 0 }
.step > span { flex: 1 }
.step > small { white-space: nowrap }

.shutdowns { --card-width: 21rem }
.shutdown { display: flex; flex-direction: column; gap: 0.5rem; min-width: 0; overflow-wrap: anywhere }
.shutdown.is-off { box-shadow: inset 4px 0 var(--dead) }
.shutdown.is-overdue { box-shadow: inset 4px 0 var(--alarm) }
.shutdown > :where(:not(dialog)) { margin: 0 }
.shutdown > .top { display: flex; align-items: start; justify-content: space-between; gap: 0.75rem }
.shutdown > .top > .badge { flex: none }
.shutdown h3 { margin: 0; font-size: 1rem }
.shutdown h3 a { color: inherit; text-decoration: none }
.shutdown h3 a:hover { text-decoration: underline }
.shutdown > .actions { margin-top: auto; padding-top: 0.5rem }
.sections { display: grid; gap: 0.25rem; padding: 0; list-style: none }
.sections > li { display: flex; align-items: baseline; gap: 0.5rem; margin: 0 }
.sections .code { flex: none }
.steps { display: grid; gap: 0.25rem; padding: 0; list-style: none; font-size: 0.85rem }
.with-icon { display: flex; align-items: center; gap: 0.5rem }
.with-icon > svg { flex: none; color: var(--muted-foreground) }
.phone { white-space: nowrap }

.request { display: grid; grid-template-columns: 22.5rem minmax(0, 1fr); gap: 1.5rem; align-items: start }
.request > .stack:not(.card), .chips, .verdict { --gap: 0.5rem }
.request .field-pair { grid-template-columns: 1.25fr 1fr; gap: 0.75rem }
.request .leg { --least-leg: 3.25rem }
.chips { display: grid; gap: 0.375rem }
.blocked { display: grid; gap: 0.5rem }
.blocked > p { margin: 0 }

@media (max-width: 60rem) {
  .request { grid-template-columns: minmax(0, 1fr) }
  .request .leg { --least-leg: 2.1rem }
}

.booking { --column-width: 20rem; align-items: start }
