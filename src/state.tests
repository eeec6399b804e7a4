// These tests break each rule in rules.stet on purpose. The mutations never do, so nothing else
// would notice if a rule were weakened or removed.
import ../share/rest { daily }
import ../share/times { hour }

fn section(code: Str, meters: Int) -> SavedSection {
  SavedSection { details: SectionDetails { code, from: "Here", to: "There", meters } }
}

fn route(battery: Int, section_ids: List<Text>) -> SavedRoute {
  SavedRoute { details: RouteDetails { name: "7", battery, ends: :charge, section_ids } }
}

fn plan(section_id: Str, start: Int, end: Int) -> Plan {
  Plan { section_ids: [section_id], start: hour(start), end: hour(end), work: "Work" }
}

fn tx_of(user_id: Str) -> saved_state.Tx { saved_state.fake_tx(user_id, hour(10), 0) }

// It's 10:00. Any two of the route's three sections may be dead. Ann's crew has booked the first
// from 9:00 to 12:00, and Bo's the second from 11:00 to 14:00.
fn sample_state() -> State {
  var sample = State {}
  for code in ["1", "2", "3"] { sample.sections.insert(code, section(code, 600)) }
  sample.routes.insert("7", route(1_200, ["1", "2", "3"]))
  for (person, crew) in [("ann", "wires"), ("bo", "trees")] {
    sample.crews.insert(crew, SavedCrew {
      details: CrewDetails { name: crew, trade: :other, phone: "" },
    })

    sample.crew_ids.insert(person, crew)
  }

  _ = sample.add_booking(tx_of("ann"), "wires", plan("1", 9, 12))
  _ = sample.add_booking(tx_of("bo"), "trees", plan("2", 11, 14))
  sample
}

// Returns the name of the rule that this edit breaks. Dana is the only dispatcher.
fn broken_rule(user_id: Str, make_edit: fn(edit State)) -> Text? {
  broken_from(sample_state(), user_id, make_edit)
}

fn broken_from(before: State, user_id: Str, make_edit: fn(edit State)) -> Text? {
  role = if user_id == "dana" { Role.dispatcher } else { Role.member }
  var after = copy before, tx = saved_state.fake_tx(user_id, hour(10), role.rank())
  make_edit(edit after)
  saved_state.run_rules(before, after, edit tx)
  tx.broken_rule.map(error => "{error.text()}")
}

test "only a dispatcher can set someone else's name" {
  expect broken_rule(each("ann", "dana"), db => db.names.put("ann", "Ann")) is none
  expect broken_rule("bo", db => db.names.put("ann", "Ann"))
    == "only a dispatcher can set someone else's name"
}

test "only a dispatcher changes the crews" {
  expect broken_rule("dana", db => db.crew_ids.put("cy", "wires")) is none
  expect broken_rule("cy", db => db.crew_ids.put("cy", "wires"))
    == "only a dispatcher changes the crews"
  expect broken_rule("ann", db => db.crews.remove("trees")) == "only a dispatcher changes the crews"
}

test "only a dispatcher changes the network" {
  id = each("1", "9")
  expect broken_rule("dana", db => db.sections.put(id, section(id, 500))) is none
  expect broken_rule("ann", db => db.sections.put(id, section(id, 500)))
    == "only a dispatcher changes the network"
}

test "only a dispatcher changes a route" {
  expect broken_rule("ann", db => db.routes.put("7", with_break(1_200, "23:30", "04:30")))
    == "only a dispatcher changes the network"
  expect broken_rule("dana", db => db.routes.remove("7")) is none
  expect broken_rule("ann", db => db.routes.remove("7")) == "only a dispatcher changes the network"
}

test "a route's sections are listed, and stay so" {
  expect broken_rule("dana", db => db.routes.put("7", route(1_200, ["1", "9"])))
    == "a route's sections are listed"
  removed = SavedSection { ..section("3", 600), is_removed: true }
  expect broken_rule("dana", db => db.sections.put("3", removed)) == "a route's sections are listed"
}

const unjoined = "a route only gets sections and ends that join up"

test "a route only gets sections and ends that join up" {
  var before = sample_state()
  elsewhere = SectionDetails { code: "3", from: "Hither", to: "Yon", meters: 600 }
  before.sections.put("3", SavedSection { details: elsewhere })
  saved = route(1_200, ["1", "2", "3"]).details
  for (details, is_allowed) in [
    (RouteDetails { ..saved, name: "8" }, true),
    (RouteDetails { ..saved, section_ids: ["2", "1"] }, true),
    (RouteDetails { ..saved, section_ids: ["1", "3"] }, false),
    (RouteDetails { ..saved, ends: :turn_back }, false),
    (RouteDetails { ..saved, section_ids: ["3"], ends: :ring }, false),
  ] {
    roomy = RouteDetails { ..details, battery: 9_000 }
    broken = broken_from(before, "dana", db => db.routes.put("7", SavedRoute { details: roomy }))
    if is_allowed { expect broken is none } else { expect broken == unjoined }
  }

  twin = SavedRoute { details: RouteDetails { ..saved, name: "8" } }
  expect broken_from(before, "dana", db => db.routes.put("8", twin)) == unjoined
}

test "no stretch in the plan is too long" {
  too_long = "no stretch in the plan is too long"
  expect broken_rule("bo", db => { _ = db.add_booking(tx_of("bo"), "trees", plan("3", 12, 13)) })
    is none
  expect broken_rule("bo", db => { _ = db.add_booking(tx_of("bo"), "trees", plan("3", 10, 13)) })
    == too_long
  expect broken_rule("dana", db => db.sections.put("1", section("1", 601))) == too_long
  expect broken_rule("dana", db => db.routes.put("7", route(1_199, ["1", "2", "3"]))) == too_long
}

test "only its crew or a dispatcher changes a booking" {
  user_id = each("ann", "dana", "bo", "stranger")
  broken =
    broken_rule(user_id, db => db.record(tx_of(user_id), 1, :canceled, plan("1", 9, 12), :canceled))
  if user_id is "ann" | "dana" {
    expect broken is none
  } else {
    expect broken == "only its crew or a dispatcher changes a booking"
  }
}

test "every step is recorded, and nothing is erased" {
  unrecorded = "every step is recorded, and nothing is erased"
  expect broken_rule("dana", db => db.bookings.remove(1)) == unrecorded
  expect broken_rule(
    "dana",
    db => db.record(tx_of("ann"), 1, :canceled, plan("1", 9, 12), :canceled),
  ) == unrecorded
  expect broken_rule("ann", db => {
    _ = db.bookings.update(1, saved => { saved.booking.status = :canceled })
  }) == unrecorded
}

// In these, the sample's first booking has been switched off.
fn broken_once_off(make_edit: fn(edit State)) -> Text? {
  var before = sample_state()
  before.record(tx_of("ann"), 1, :switched_off, plan("1", 9, 12), :off(hour(9)))
  broken_from(before, "dana", make_edit)
}

fn set(edit db: State, number: Int, step: Step, new_plan: Plan, status: Status) {
  db.record(tx_of("dana"), number, step, new_plan, status)
}

const stays_off = "wire that's off stays off until it's released or handed back"

test "wire that's off stays off until it's released" {
  (booked, released) = (plan("1", 9, 12), Status.released(hour(9), hour(10)))
  expect broken_once_off(db => set(edit db, 1, :extended, plan("1", 9, 13), :off(hour(9)))) is none
  expect broken_once_off(db => set(edit db, 1, :released, booked, released)) is none
  expect broken_once_off(db => set(edit db, 1, :changed, booked, each(:booked, :canceled)))
    == stays_off
  expect broken_once_off(db => set(edit db, 1, :changed, plan("2", 9, 12), :off(hour(9))))
    == stays_off
  expect broken_once_off(db => {
    set(edit db, 1, :extended, plan("1", 9, 13), :off(hour(9)))
    _ = db.bookings.update(1, saved => { saved.booking.crew_id = "trees" })
  }) == stays_off
}

test "wire that's off keeps its hours, apart from a later end" {
  (start, end) = each((7, 8), (8, 12), (10, 13), (9, 11))
  status = each(Status.off(hour(9)), :released(hour(9), hour(10)))
  expect broken_once_off(db => set(edit db, 1, :extended, plan("1", start, end), status))
    == stays_off
}

test "the times at which wire went off and came back aren't rewritten" {
  status = each(Status.off(hour(10)), :released(hour(8), hour(10)), :released(hour(9), hour(11)))
  expect broken_once_off(db => set(edit db, 1, :released, plan("1", 9, 12), status)) == stays_off
  expect broken_once_off(db => {
    set(edit db, 1, :released, plan("1", 9, 13), :released(hour(9), hour(10)))
  }) == stays_off
}

fn plan_of(section_ids: List<Text>) -> Plan { Plan { ..plan("1", 9, 12), section_ids } }

// In these, the first booking has sections 1 and 2.
fn broken_with_two(was: Status, step: Step, new_plan: Plan, status: Status) -> Text? {
  var before = sample_state()
  set(edit before, 1, :changed, plan_of(["1", "2"]), was)
  broken_from(before, "dana", db => set(edit db, 1, step, new_plan, status))
}

test "a section only leaves wire that's off by a step that says it was handed back" {
  (off, kept) = (Status.off(hour(9)), plan_of([each("1", "2")]))
  for step in Step.all {
    broken = broken_with_two(off, step, kept, off)
    if step is :handed_back { expect broken is none } else { expect broken == stays_off }
    expect broken_with_two(off, step, kept, :released(hour(9), hour(10))) == stays_off
  }
}

test "handing back takes some sections off a booking, and changes nothing else" {
  off = Status.off(hour(9))
  for changed in [
    plan_of([]),
    plan_of(["3"]),
    plan_of(["2", "1"]),
    plan("1", 9, 13),
    plan("1", 9, 11),
    plan("1", 8, 12),
    Plan { ..plan("1", 9, 12), work: "Other work" },
  ] {
    expect broken_with_two(off, :handed_back, changed, off) == stays_off
  }

  expect broken_with_two(off, :handed_back, plan_of(["1"]), each(:off(hour(10)), :booked))
    == stays_off
  expect broken_with_two(off, :handed_back, plan_of(["1", "2"]), off) == untrue
  expect broken_with_two(:booked, :handed_back, plan_of(["1"]), :booked) == untrue
}

test "handing back is let through even if the plan is too long, and a route is held" {
  var before = sample_state()
  set(edit before, 1, :switched_off, plan_of(["1", "2", "3"]), :off(hour(9)))
  before.routes.put("7", route(100, ["1", "2", "3"]))
  expect broken_from(before, "dana", db => {
    set(edit db, 1, :handed_back, plan_of(["1", "2"]), :off(hour(9)))
  }) is none
}

fn broken_by_switching(number: Int, new_plan: Plan, since: Int) -> Text? {
  broken_rule("dana", db => set(edit db, number, :switched_off, new_plan, :off(hour(since))))
}

test "wire is only switched off as it was booked" {
  as_booked = "wire is only switched off as it was booked"
  expect broken_by_switching(1, plan("1", 9, 12), 10) is none
  expect broken_by_switching(2, plan("2", 11, 14), 10) == as_booked
  expect broken_by_switching(1, plan("3", 9, 12), 10) == as_booked
  expect broken_by_switching(1, plan("1", 9, 12), each(9, 11)) == as_booked
}

const within_limit = "a booking only takes more if it ends within 31 days"

// The clocks go forward meanwhile, so this is the first hour that's 32 days after the sample's day.
const past_the_limit = 32 * 24 - 1

test "a booking is only made, changed or extended so that it ends within 31 days" {
  for (end, broken) in [(past_the_limit - 1, none), (past_the_limit, some(within_limit))] {
    expect broken_rule("bo", db => { _ = db.add_booking(tx_of("bo"), "trees", plan("2", 12, end)) })
      == broken
    expect broken_rule("dana", db => set(edit db, 1, :changed, plan("1", 9, end), :booked))
      == broken
    expect broken_once_off(db => set(edit db, 1, :extended, plan("1", 9, end), :off(hour(9))))
      == broken
  }
}

test "a booking that was too long already may take less, but nothing new" {
  var before = sample_state()
  set(edit before, 1, :changed, plan("1", 11, 9_000), :booked)
  expect broken_from(before, "dana", db => set(edit db, 1, :changed, plan("1", 12, 8_000), :booked))
    is none
  for more in [plan("1", 10, 8_000), plan("1", 12, 9_001), plan("2", 12, 8_000)] {
    expect broken_from(before, "dana", db => set(edit db, 1, :changed, more, :booked))
      == within_limit
  }
}

test "only wire that's off is released" {
  made_up = Status.released(hour(9), hour(10))
  expect broken_rule("dana", db => set(edit db, 1, :released, plan("1", 9, 12), made_up))
    == "only wire that's off is released"
}

test "a released, canceled or lapsed booking never changes" {
  var before = sample_state()
  (end, status) = each((12, Status.canceled), (12, :released(hour(9), hour(10))), (10, :booked))
  set(edit before, 1, :changed, plan("1", 9, end), status)
  expect broken_from(before, "dana", db => set(edit db, 1, :changed, plan("1", 9, 12), :booked))
    == "a released, canceled or lapsed booking never changes"
}

const untrue = "the history says what was done"

test "the history has the plan that was saved" {
  expect broken_rule("dana", db => {
    set(edit db, 1, :changed, plan("1", 9, 13), :booked)
    _ = db.bookings.update(1, saved => { saved.booking.plan = plan("1", 9, 14) })
  }) == untrue

  expect broken_rule("dana", db => set(edit db, 1, :canceled, plan("3", 9, 12), :canceled))
    == untrue
}

test "the history names the step that was taken, and no other" {
  for step in Step.all {
    for (taken, end, status) in [
      (Step.changed, 13, Status.booked),
      (:switched_off, 12, :off(hour(10))),
      (:canceled, 12, :canceled),
    ] {
      broken = broken_rule("dana", db => set(edit db, 1, step, plan("1", 9, end), status))
      if step == taken { expect broken is none } else { expect broken == untrue }
    }

    for (taken, end, status) in [
      (Step.extended, 13, Status.off(hour(9))),
      (:released, 12, :released(hour(9), hour(10))),
    ] {
      broken = broken_once_off(db => set(edit db, 1, step, plan("1", 9, end), status))
      if step == taken { expect broken is none } else { expect broken == untrue }
    }
  }
}

test "a booking isn't given to another crew, since its history wouldn't show that" {
  (step, status) = each((Step.changed, Status.booked), (:canceled, :canceled))
  expect broken_rule("dana", db => {
    set(edit db, 1, step, plan("1", 9, 12), status)
    _ = db.bookings.update(1, saved => { saved.booking.crew_id = "trees" })
  }) == untrue
}

test "a new booking begins as reserved" {
  expect broken_rule("dana", db => {
    number = db.add_booking(tx_of("dana"), "trees", plan("3", 12, 13))
    _ = db.bookings.update(number, saved => { saved.booking.status = :canceled })
  }) == untrue
}

const new_hold = "no change holds a route"

test "no stretch that's switched off is too long, even if the plan says that it's over" {
  var before = sample_state()
  set(edit before, 2, :switched_off, plan("2", 5, 6), :off(hour(5)))
  third = before.add_booking(tx_of("bo"), "trees", plan("3", 5, 6))
  set(edit before, third, :switched_off, plan("3", 5, 6), :off(hour(5)))
  expect broken_from(before, "dana", db => {
    set(edit db, 1, :switched_off, plan("1", 9, 12), :off(hour(10)))
  }) == new_hold
}

fn with_break(battery: Int, start: Str, end: Str) -> SavedRoute {
  SavedRoute { ..route(battery, ["1", "2", "3"]), daily_break: daily(start, end) }
}

test "a stretch in the plan may only be too long during a break" {
  // The two bookings overlap from 11:00 to 12:00.
  expect broken_rule("dana", db => db.routes.put("7", with_break(600, "11:00", "12:00"))) is none
  (start, end) = each(("11:15", "12:00"), ("11:00", "11:45"))
  expect broken_rule("dana", db => db.routes.put("7", with_break(600, start, end)))
    == "no stretch in the plan is too long"
}

test "a route that's held stops no other change, but no change holds one" {
  var before = sample_state()
  set(edit before, 1, :canceled, plan("1", 9, 12), :canceled)
  set(edit before, 2, :switched_off, plan("2", 5, 6), :off(hour(5)))
  (resting, held) = (with_break(599, "05:00", "10:15"), with_break(599, "05:00", "10:00"))
  before.routes.put("7", resting)
  expect broken_from(before, "dana", db => db.routes.put("7", held)) == new_hold

  before.routes.put("7", held)
  expect broken_from(before, "dana", db => db.sections.put("1", section("1", 500))) is none
  twin = SavedRoute { details: RouteDetails { ..held.details, name: "8" } }
  expect broken_from(before, "dana", db => db.routes.put("8", twin)) == new_hold
}

test "a crew or a section keeps its row" {
  keeps_row = "a crew or a section keeps its row"
  expect broken_rule("dana", db => db.crews.remove("trees")) == keeps_row

  var before = sample_state()
  before.sections.put("9", SavedSection { ..section("9", 100), is_removed: true })
  expect broken_from(before, "dana", db => db.sections.remove("9")) == keeps_row
}

test "a person's crew exists" {
  expect broken_rule("dana", db => db.crew_ids.put(each("ann", "cy"), "lamps"))
    == "a person's crew exists"
}

const unreal = "a booking's number, crew and sections are real"

test "a booking's number and crew are real" {
  expect broken_rule("dana", db => {
    _ = db.add_booking(tx_of("dana"), "lamps", plan("3", 12, 13))
  }) == unreal

  expect broken_rule("dana", db => {
    set(edit db, 1, :changed, plan("1", 9, 13), :booked)
    _ = db.bookings.update(1, saved => { saved.booking.number = 2 })
  }) == unreal
}

const unlisted = "an open booking's sections are listed"

test "a booking can't take a section that doesn't exist, or has been removed" {
  var before = sample_state()
  before.sections.put("8", SavedSection { ..section("8", 100), is_removed: true })
  wanted = plan(each("8", "9"), 12, 13)
  expect broken_from(before, "dana", db => { _ = db.add_booking(tx_of("dana"), "trees", wanted) })
    == unlisted
  expect broken_from(before, "dana", db => set(edit db, 1, :changed, wanted, :booked)) == unlisted
}

test "a section isn't removed until its bookings are over, even if no route has it" {
  (end, status, is_over) = each<(Int, Status, Bool)>(
    (11, :booked, false),
    (9, :off(hour(8)), false),
    (10, :booked, true),
    (11, :canceled, true),
    (11, :released(hour(8), hour(9)), true),
  )
  var before = sample_state()
  before.routes.remove("7")
  set(edit before, 1, :changed, plan("1", 8, end), status)
  removed = SavedSection { ..section("1", 600), is_removed: true }
  broken = broken_from(before, "dana", db => db.sections.put("1", removed))
  if is_over { expect broken is none } else { expect broken == unlisted }
}

// ## Suspensions

// This saves a step of route 7's only suspension, whatever the step does.
fn suspend(edit db: State, user_id: Str, step: SuspensionStep, suspension: Suspension) {
  event = SuspensionEvent { step, at: hour(10), user_id, end: suspension.end }
  history = (db.suspensions.get(1)?.history else []) + [event]
  db.suspensions.put(1, SavedSuspension { suspension, route_name: "7", history })
}

fn hours_off(start: Int, end: Int) -> Suspension {
  Suspension {
    number: 1,
    route_id: "7",
    reason: "Diesel buses",
    start: hour(start),
    end: hour(end),
  }
}

fn broken_once_suspended(was: Suspension, make_edit: fn(edit State)) -> Text? {
  var before = sample_state()
  suspend(edit before, "dana", :suspended, was)
  broken_from(before, "dana", make_edit)
}

test "only a dispatcher suspends a route" {
  expect broken_rule("dana", db => suspend(edit db, "dana", :suspended, hours_off(10, 12))) is none
  expect broken_rule("ann", db => suspend(edit db, "ann", :suspended, hours_off(10, 12)))
    == "only a dispatcher changes the network"
}

test "a suspension only changes by a step that's recorded" {
  (was, unrecorded) = (hours_off(8, 12), "a suspension only changes by a step that's recorded")
  called_off = Suspension { ..was, called_off_at: hour(10) }
  for (user_id, step, suspension, is_allowed) in [
    ("dana", SuspensionStep.end_changed, hours_off(8, 11), true),
    ("dana", SuspensionStep.called_off, called_off, true),
    ("ann", SuspensionStep.called_off, called_off, false),
    ("dana", SuspensionStep.end_changed, called_off, false),
    ("dana", SuspensionStep.suspended, hours_off(8, 11), false),
    ("dana", SuspensionStep.end_changed, hours_off(9, 11), false),
    ("dana", SuspensionStep.called_off, Suspension { ..called_off, reason: "Snow" }, false),
    ("dana", SuspensionStep.called_off, Suspension { ..was, called_off_at: hour(9) }, false),
  ] {
    broken = broken_once_suspended(was, db => suspend(edit db, user_id, step, suspension))
    if is_allowed { expect broken is none } else { expect broken == unrecorded }
  }

  expect broken_once_suspended(was, db => db.suspensions.remove(1)) == unrecorded
  expect broken_once_suspended(was, db => {
    db.suspensions.remove(1)
    suspend(edit db, "dana", :called_off, called_off)
  }) == unrecorded
}

test "what has passed of a suspension stays as it was" {
  rewritten = "what has passed of a suspension stays as it was"
  expect broken_rule("dana", db => suspend(edit db, "dana", :suspended, hours_off(9, 12)))
    == rewritten
  (was, end) = each(
    (hours_off(8, 12), 9),
    (hours_off(8, 10), 12),
    (Suspension { ..hours_off(8, 12), called_off_at: hour(9) }, 13),
  )
  expect broken_once_suspended(was, db => suspend(edit db, "dana", :end_changed, hours_off(8, end)))
    == rewritten
}

test "a suspension that the plan needs isn't cut short" {
  var before = sample_state()
  before.routes.put("7", route(600, ["1", "2", "3"]))
  suspend(edit before, "dana", :suspended, hours_off(10, 13))
  expect broken_from(
    before,
    "dana",
    db => suspend(edit db, "dana", :end_changed, hours_off(10, 12)),
  ) is none
  expect broken_from(
    before,
    "dana",
    db => suspend(edit db, "dana", :end_changed, hours_off(10, 11)),
  ) == "no stretch in the plan is too long"
}
