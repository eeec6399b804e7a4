// Every viewer may read the suspensions, and only a dispatcher may change one.
part of state

pub fn State.suspensions_from(self, _viewer: Viewer, from: Moment) -> List<Suspension> {
  claim @has_suspensions_after(from, result)

  @suspensions_after(from)
}

fn State.suspensions_after(self, from: Moment) -> List<Suspension> {
  claim @has_suspensions_after(from, result)

  @suspensions.all_by(it => it.until).after(from).values().map(saved => saved.suspension)
}

// It has every suspension whose rest isn't over by `from`, and none that's made up.
spec fn State.has_suspensions_after(self, from: Moment, found: [Suspension]) -> Bool {
  (every number: Int {
    if @suspensions.row(number) is some(saved) and from < saved.suspension.until() {
      found.has(saved.suspension)
    }
  })
    and every suspension in found {
      any number: Int { @suspensions.row(number)?.suspension == suspension }
    }
}

// Those that aren't over come first, by their starts, and then up to `past_count` of the others,
// the latest first. The Bool says whether any were left out.
pub fn State.recorded_suspensions(
  self,
  _viewer: Viewer,
  now: Moment,
  past_count: u32,
) -> (List<SavedSuspension>, Bool) {
  open =
    @suspensions.all_by(it => it.until).after(now).values().sorted_by(it => it.suspension.start)
  past = @suspensions.all_by(it => it.until).through(now).reversed().limit(past_count).values()
  (open + past, open.size + past.size < @suspensions.size())
}

pub fn State.suspension_to_change(self, _dispatcher: Staff, number: Int) -> Suspension {
  @suspensions.get(number)?.suspension else fail calls.not_found("There's no such suspension.")
}

// No suspension is ever removed, so they're numbered in order.
pub fn State.add_suspension(
  edit self,
  _dispatcher: Staff,
  tx: saved_state.Tx,
  route: Route,
  reason: Reason,
  start: Moment,
  end: Moment,
) {
  number = @suspensions.size() + 1
  @suspensions.insert(number, SavedSuspension {
    suspension: Suspension { number, route_id: route.id, reason, start, end },
    route_name: route.details.name,
    history: [SuspensionEvent { step: :suspended, at: tx.now, user_id: tx.user_id, end }],
  })
}

pub fn State.record_suspension(
  edit self,
  _dispatcher: Staff,
  tx: saved_state.Tx,
  number: Int,
  step: SuspensionStep,
  take suspension: Suspension,
) {
  var saved = @suspensions.get(number) else panic("it has just been read")
  saved.history.push(SuspensionEvent { step, at: tx.now, user_id: tx.user_id, end: suspension.end })
  saved.suspension = suspension
  @suspensions.put(number, saved)
}
