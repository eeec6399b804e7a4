// The battery rule, as it applies to the saved rows. The spec functions read the tables directly,
// with no index and none of the code that fetches for a mutation, and the checks are proved to
// agree with them exactly.
part of state

fn battery_rule(before: State, after: State, edit tx: saved_state.Tx) {
  only_gives_back = has_same_network(before, after)
    and after.bookings.all_changes(before.bookings, (_, old_row, new_row) => {
      new_row?.booking.status is some(:released(..) | :canceled)
        or (old_row is some(was)
          and new_row is some(saved)
          and keeps_only_some_off(was.booking, saved.booking))
    })

  tx.guard_rule(
    "no stretch in the plan is too long",
    only_gives_back or after.has_safe_plan(tx.now),
  )

  // The clock can hold a route, so this isn't an invariant, which would stop every other change.
  tx.guard_rule("no change holds a route", holds_no_new_route(before, after, tx.now))

  // A change that isn't measured is one that `giving_back_strands_no_bus` proves to be harmless.
  if not tx.skips_proof {
    proved require if only_gives_back { after.has_only_given_back_since(before) }
  }
}

// ## What the rule means

// The `else` never applies, since another rule keeps a route's sections listed.
spec fn State.legs_of(self, route: RouteDetails) -> [Leg] {
  route.section_ids.map(id => Leg {
    section_id: id,
    meters: @sections.row(id)?.details.meters else 1,
  })
}

spec fn State.is_due(self, route_id: Text, moment: Moment) -> Bool {
  not (@routes.row(route_id)?.daily_break is some(daily) and daily.has(moment))
    and not any number: Int {
      @suspensions.row(number)?.suspension is some(suspension)
        and suspension.route_id == route_id
        and suspension.has(moment)
    }
}

spec fn State.strands(self, route_id: Text, dead: [Text], moment: Moment) -> Bool {
  @routes.row(route_id)?.details is some(route)
    and @is_due(route_id, moment)
    and not battery.gets_through(@legs_of(route), route.ends, route.battery, dead)
}

spec fn State.lets_buses_through(self, dead: [Text], moment: Moment) -> Bool {
  opaque

  every id: Text { not @strands(id, dead, moment) }
}

spec fn State.is_off(self, section_id: Text) -> Bool {
  any number: Int {
    @bookings.row(number)?.booking is some(booking)
      and booking.status is :off(_)
      and booking.plan.section_ids.has(section_id)
  }
}

spec fn State.is_planned(self, section_id: Text, moment: Moment) -> Bool {
  any number: Int {
    @bookings.row(number)?.booking is some(booking)
      and booking.status is :booked | :off(_)
      and booking.plan.start <= moment < booking.plan.end
      and booking.plan.section_ids.has(section_id)
  }
}

spec fn State.ever_booked(self) -> [Text] {
  @bookings.entries().flat_map(entry => entry.1.booking.plan.section_ids)
}

spec fn State.off_wire(self) -> [Text] {
  claim every id: Text { result.has(id) == @is_off(id) }

  @ever_booked().filter(id => @is_off(id))
}

spec fn State.planned_wire(self, moment: Moment) -> [Text] {
  claim every id: Text { result.has(id) == @is_planned(id, moment) }

  @ever_booked().filter(id => @is_planned(id, moment))
}

spec fn State.is_held(self, route_id: Text, now: Moment) -> Bool {
  opaque

  @strands(route_id, @off_wire(), now)
}

spec fn State.is_plan_safe_from(self, now: Moment) -> Bool {
  opaque

  every moment: Moment {
    if moment >= now { @lets_buses_through(@planned_wire(moment), moment) }
  }
}

// The harm, in the brief's own words and with nothing from battery.stet: wherever a due route's
// sections are dead one after another, their saved lengths add up to no more than its battery.
pub proof fn no_stretch_exceeds_a_battery(
  state: State,
  dead: [Text],
  route_id: Text,
  moment: Moment,
) {
  require state.lets_buses_through(dead, moment) and state.is_due(route_id, moment)
  claim if state.routes.row(route_id)?.details is some(route) {
    every last in 0..=route.section_ids.size {
      every first in 0..=last {
        if every at in first..last { dead.has(route.section_ids[at]) } {
          route.section_ids[first..last].sum(id => state.sections.row(id)?.details.meters else 0)
            <= route.battery
        }
      }
    }
  }
}

// The same on the wire, as the clock runs on with nothing else changing: whichever wire is off,
// only that of a crew that's late by then can make it too long for a route that's due.
pub proof fn only_a_late_crew_holds_a_route(
  state: State,
  now: Moment,
  later: Moment,
  dead: [Text],
) {
  require state.is_plan_safe_from(now) and now <= later
  require every id in dead {
    any number: Int {
      state.bookings.row(number)?.booking is some(booking)
        and booking.status is :off(_)
        and booking.plan.start <= later < booking.plan.end
        and booking.plan.section_ids.has(id)
    }
  }

  claim state.lets_buses_through(dead, later)

  less_wire_lets_buses_through(state, state, state.planned_wire(later), dead, later)
}

// ## The checks

// The wire that's off is only too long for a route that's due if it already was.
fn holds_no_new_route(before: State, after: State, now: Moment) -> Bool {
  claim result == every id: Text { before.is_held(id, now) or not after.is_held(id, now) }

  held = after.held_route_ids(now)
  if held.is_empty() { return true }
  were_held = before.held_route_ids(now)
  held.all(id => were_held.has(id))
}

// Unlike the plan, this counts a late crew's wire.
fn State.held_route_ids(self, now: Moment) -> List<Text> {
  claim every id: Text { result.has(id) == @is_held(id, now) }

  switched_off = @bookings.all_with_key(it => it.over_at, forever).values()
  dead = switched_off
    .filter(saved => saved.booking.status is :off(_))
    .flat_map(saved => saved.booking.plan.section_ids)
  prove every id: Text { dead.has(id) == @is_off(id) }
  lines = @current_lines(now)
  prove every pair in lines {
    @is_held(pair.0, now) == (pair.1.rests.is_due(now) and not battery.is_passable(pair.1, dead))
  } by {
    battery.same_wire_is_as_safe(pair.1, dead, @off_wire())
  }

  lines
    .filter(((_, line)) => line.rests.is_due(now) and not battery.can_run(line, dead))
    .map(((id, _)) => copy id)
}

fn State.has_safe_plan(self, now: Moment) -> Bool {
  proved require now < forever
  claim result == @is_plan_safe_from(now)

  outages = @open_bookings(now).map(booking => Outage {
    section_ids: booking.plan.section_ids,
    start: booking.plan.start,
    end: booking.plan.end,
  })

  pairs = @current_lines(now)
  lines = pairs.map(((_, line)) => copy line)
  prove every moment: Moment {
    if moment >= now {
      (every line in lines { battery.is_safe_at(line, outages, moment) })
        == @lets_buses_through(@planned_wire(moment), moment)
    }
  } by {
    prove every pair in pairs {
      battery.is_safe_at(pair.1, outages, moment)
        == not @strands(pair.0, @planned_wire(moment), moment)
    } by {
      battery.same_wire_is_as_safe(
        pair.1,
        battery.dead_then(outages, moment),
        @planned_wire(moment),
      )
    }
  }

  battery.is_safe_plan(lines, outages, now)
}

// Each comes with its route's id.
fn State.current_lines(self, now: Moment) -> List<(Text, Line)> {
  claim @has_lines(result, now)

  (network, suspensions) = (@current_network(), @suspensions_after(now))
  network.routes.map(route => (copy route.id, battery.line_for(network, suspensions, route)))
}

spec fn State.is_line_of(self, route_id: Text, line: Line, now: Moment) -> Bool {
  @routes.row(route_id)?.details is some(route)
    and (line.route, line.battery, line.ends) == (route.name, route.battery, route.ends)
    and line.legs == @legs_of(route)
    and every moment: Moment {
      if moment >= now { line.rests.is_due(moment) == @is_due(route_id, moment) }
    }
}

// Every route has a line, and every line is a route's.
spec fn State.has_lines(self, lines: [(Text, Line)], now: Moment) -> Bool {
  (every id: Text {
    if @routes.row(id) is not none {
      any pair in lines { pair.0 == id }
    }
  }) and every pair in lines { @is_line_of(pair.0, pair.1, now) }
}

// ## Lemmas

spec fn State.has_network_of(self, before: State) -> Bool {
  (every id: Text {
    @sections.row(id) == before.sections.row(id) and @routes.row(id) == before.routes.row(id)
  }) and every number: Int { @suspensions.row(number) == before.suspensions.row(number) }
}

proof fn less_wire_lets_buses_through(
  before: State,
  after: State,
  more: [Text],
  fewer: [Text],
  moment: Moment,
) {
  require after.has_network_of(before)
  require before.lets_buses_through(more, moment) and every id in fewer { more.has(id) }
  claim after.lets_buses_through(fewer, moment)

  prove every id: Text { not after.strands(id, fewer, moment) } by {
    strands_as_before(before, after, id, more, fewer, moment)
  }
}

spec fn State.has_only_given_back_since(self, before: State) -> Bool {
  every number: Int {
    @bookings.row(number) == before.bookings.row(number)
      or @bookings.row(number)?.booking.status is some(:released(..) | :canceled)
      or (before.bookings.row(number)?.booking is some(was)
        and @bookings.row(number)?.booking is some(booking)
        and was.status is :off(_)
        and was.plan.covers(booking.plan.outage()))
  }
}

// So a release or a hand-back needs no check of the plan, and can't fail the one for holds, even
// while a route is held.
pub proof fn giving_back_strands_no_bus(before: State, after: State, now: Moment) {
  require after.has_network_of(before) and after.has_only_given_back_since(before)
  claim if before.is_plan_safe_from(now) { after.is_plan_safe_from(now) }
  claim every id: Text { before.is_held(id, now) or not after.is_held(id, now) }

  if before.is_plan_safe_from(now) {
    prove every moment: Moment {
      if moment >= now { after.lets_buses_through(after.planned_wire(moment), moment) }
    } by {
      less_wire_lets_buses_through(
        before,
        after,
        before.planned_wire(moment),
        after.planned_wire(moment),
        moment,
      )
    }
  }

  prove every id: Text { before.is_held(id, now) or not after.is_held(id, now) } by {
    strands_as_before(before, after, id, before.off_wire(), after.off_wire(), now)
  }
}

// So the plan's check can't stop a crew that only asks for less.
pub proof fn asking_for_less_keeps_plan_safe(before: State, after: State, now: Moment) {
  require after.has_network_of(before) and before.is_plan_safe_from(now)
  require every number: Int {
    after.bookings.row(number) == before.bookings.row(number)
      or (before.bookings.row(number)?.booking is some(was)
        and after.bookings.row(number)?.booking is some(booking)
        and was.status is :booked
        and was.plan.covers(booking.plan.outage()))
  }

  claim after.is_plan_safe_from(now)

  prove every moment: Moment {
    if moment >= now { after.lets_buses_through(after.planned_wire(moment), moment) }
  } by {
    less_wire_lets_buses_through(
      before,
      after,
      before.planned_wire(moment),
      after.planned_wire(moment),
      moment,
    )
  }
}

// So neither of the checks can stop a dispatcher who only gives routes more rest.
pub proof fn more_rest_strands_no_bus(before: State, after: State, now: Moment) {
  require every number: Int { after.bookings.row(number) == before.bookings.row(number) }
  require every id: Text {
    after.sections.row(id) == before.sections.row(id)
      and after.routes.row(id)?.details == before.routes.row(id)?.details
      and every moment: Moment { before.is_due(id, moment) or not after.is_due(id, moment) }
  }

  claim if before.is_plan_safe_from(now) { after.is_plan_safe_from(now) }
  claim every id: Text { before.is_held(id, now) or not after.is_held(id, now) }

  prove every moment: Moment {
    every id: Text {
      if after.strands(id, after.planned_wire(moment), moment) {
        before.strands(id, before.planned_wire(moment), moment)
      }
    }
  } by {
    strands_as_before(
      before,
      after,
      id,
      before.planned_wire(moment),
      after.planned_wire(moment),
      moment,
    )
  }

  prove every id: Text { before.is_held(id, now) or not after.is_held(id, now) } by {
    strands_as_before(before, after, id, before.off_wire(), after.off_wire(), now)
  }
}

proof fn strands_as_before(
  before: State,
  after: State,
  route_id: Text,
  more: [Text],
  fewer: [Text],
  moment: Moment,
) {
  require every id: Text { after.sections.row(id) == before.sections.row(id) }
  require after.routes.row(route_id)?.details == before.routes.row(route_id)?.details
  require before.is_due(route_id, moment) or not after.is_due(route_id, moment)
  require every id in fewer { more.has(id) }
  claim if after.strands(route_id, fewer, moment) { before.strands(route_id, more, moment) }

  if after.routes.row(route_id)?.details is some(route) {
    prove after.legs_of(route) == before.legs_of(route)
  }
}
