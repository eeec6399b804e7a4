// The suspensions and who did what to each, with the dispatcher's buttons.
import calls
import widgets/dialog
import ../../share/prague
import ../../share/rest { Suspension }
import ../../src/history { SuspensionRecord, SuspensionRecords }
import ../../src/rests
import ./layout { PeriodLine }
import ./rest_forms { EndForm }

pub view SuspensionList(found: SuspensionRecords, may_change: Bool, on.more) {
  if found.records.is_empty() { return }
  <section>
    <h2>"Suspensions"</h2>
    <div class="cards shutdowns">
      for record in found.records key record.suspension.number {
        <SuspensionCard record={record} now={found.now} may_change={may_change}/>
      }
    </div>
    if found.has_earlier {
      <p><button on.click={on.more()}>"Show earlier suspensions"</button></p>
    }
  </section>
}

fn status_of(suspension: Suspension, now: Moment) -> Str {
  if suspension.called_off_at is not none { return "Called off" }
  if now < suspension.start {
    "Planned"
  } else if now < suspension.end {
    "Under way"
  } else {
    "Over"
  }
}

view SuspensionCard(record: SuspensionRecord, now: Moment, may_change: Bool) {
  live suspension = record.suspension

  // One that was called off before it began shows the hours that it would have had.
  live end = if @suspension.start < @suspension.until() {
    @suspension.until()
  } else {
    @suspension.end
  }

  <article class="card shutdown suspension">
    <div class="top">
      <h3>"Route {record.route}: {@suspension.reason}"</h3>
      <span class="badge" class.primary={@suspension.has(now)}>{status_of(@suspension, now)}</span>
    </div>
    <PeriodLine start={@suspension.start} end={@end} now={now}/>
    <ol class="steps">
      for at, step in record.steps key at {
        <li class="two-lines">
          "{step.step.label} by {step.by}, {prague.text(step.at, now)}"
          if step.step is not :called_off { <small>"Until {prague.text(step.end, now)}"</small> }
        </li>
      }
    </ol>
    if may_change and @suspension.is_open(now) {
      <SuspensionActions
        key={@suspension.number}
        suspension={@suspension}
        route={record.route}
        now={now}
      />
    }
  </article>
}

view SuspensionActions(suspension: Suspension, route: Str, now: Moment) {
  live decision = calls.deciding_on(suspension)
  live name = "route {route}'s suspension from {prague.text(suspension.start, now)}"
  var is_changing = false

  fn call_off() {
    detail = "Its buses will be due again in those hours. Any part that has passed stays on record."
    if await dialog.confirm(
      "Call off {@name}?",
      detail: detail,
      accept: "Call it off",
      decline: "Keep it",
      is_destructive: true,
    ) {
      await Server.rests.call_off(@decision.seen)
    }
  }

  <div class="row actions">
    <button aria-label="Change end of {@name}" on.click={@is_changing = true}>"Change end"</button>
    <button class="ghost" aria-label="Call off {@name}" on.click={await call_off()}>
      "Call off"
    </button>
  </div>
  if @is_changing {
    <EndForm suspension={suspension} route={route} now={now} on.close={@is_changing = false}/>
  }
}
