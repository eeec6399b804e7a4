// The rules about suspensions, which rules.stet runs after every change.
part of state

fn suspension_rules(before: State, after: State, edit tx: saved_state.Tx) {
  suspensions = after.suspensions

  is_recorded = suspensions.all_changes(before.suspensions, (_, old_row, new_row) => {
    new_row is some(saved)
      and saved.history.last() is some(event)
      and (event.user_id, event.at, event.end) == (tx.user_id, tx.now, saved.suspension.end)
      and saved.history[..saved.history.size - 1] == (old_row?.history else [])
      and is_step_to(event.step, old_row?.suspension, saved.suspension, tx.now)
  })

  kept_recorded = tx.keeps_rule("a suspension only changes by a step that's recorded", is_recorded)
  proved require kept_recorded

  keeps_past = suspensions.all_changes(before.suspensions, (_, old_row, new_row) => {
    new_row is some(saved)
      and if old_row is some(was) {
        was.suspension.called_off_at is none
          and tx.now < min(was.suspension.end, saved.suspension.end)
      } else {
        tx.now.round_down(prague.quarter_hour) <= saved.suspension.start
      }
  })

  kept_past = tx.keeps_rule("what has passed of a suspension stays as it was", keeps_past)
  proved require kept_past
}

// Whether `step` is the word for turning `earlier` into `suspension`, and nothing else has changed.
fn is_step_to(
  step: SuspensionStep,
  earlier: Suspension?,
  suspension: Suspension,
  now: Moment,
) -> Bool {
  was = earlier else return step is :suspended and suspension.called_off_at is none
  (suspension.number, suspension.route_id, suspension.reason, suspension.start)
      == (was.number, was.route_id, was.reason, was.start)
    and match step {
      :suspended => false
      :end_changed => suspension.end != was.end and suspension.called_off_at is none
      :called_off => suspension.end == was.end and suspension.called_off_at == now
    }
}
