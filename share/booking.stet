// A booking is a crew's place in the plan. Its wire only goes dead when someone switches it off,
// and stays dead until someone releases it, or hands back that part of it.
import ./battery { Outage }
import ./network { SectionIds }

pub type Work = Text
  where not it.is_blank() and it.char_count() <= 200,
    "Say what the work is, in up to 200 characters."

pub data Plan { section_ids: SectionIds, start: Moment, end: Moment, work: Work } where start < end

pub type Status = booked | off(since: Moment) | released(since: Moment, until: Moment) | canceled

pub data Booking { key number: Int, crew_id: Text, plan: Plan, status: Status }

// What someone did to a booking, for its history.
pub table Step | label: Str {
  reserved     | "Reserved"
  changed      | "Changed"
  switched_off | "Switched off"
  extended     | "Extended"
  handed_back  | "Handed back"
  released     | "Released"
  canceled     | "Canceled"
}

// A booking's status as people speak of it, which also depends on the time.
pub table Phase | label: Str {
  overdue       | "Overdue"
  off           | "Wire off"
  due           | "Due to start"
  upcoming      | "Reserved"
  released      | "Released"
  lapsed        | "Not used"
  canceled      | "Canceled"
}

pub fn Booking.phase(self, now: Moment) -> Phase {
  match @status {
    :booked if now < @plan.start => :upcoming
    :booked if now < @plan.end => :due
    :booked => :lapsed
    :off(_) if now < @plan.end => :off
    :off(_) => :overdue
    :released(..) => :released
    :canceled => :canceled
  }
}

pub fn Booking.is_open(self, now: Moment) -> Bool {
  @phase(now) is :upcoming | :due | :off | :overdue
}

// This is later than any date that can be typed.
pub const forever = Moment.from_seconds(300_000_000_000)

// The wire that an open booking keeps from now on. Nobody knows when a late crew will be done, so
// it keeps its sections for good.
pub fn Booking.expected_outage(self, now: Moment) -> Outage {
  claim result.section_ids == @plan.section_ids
  claim every at: Moment {
    if now <= at < forever {
      is_kept = result.start <= at < result.end
      match @status {
        :off(_) => is_kept == (at < @plan.end or @plan.end <= now)
        else => is_kept == (@plan.start <= at < @plan.end)
      }
    }
  }

  match @phase(now) {
    :overdue => Outage { section_ids: @plan.section_ids, start: now, end: forever }
    :off => Outage { section_ids: @plan.section_ids, start: now, end: @plan.end }
    else => @plan.outage_from(now)
  }
}

pub fn Plan.outage_from(self, now: Moment) -> Outage {
  Outage { section_ids: @section_ids, start: max(@start, now), end: @end }
}

// Whether `wanted` asks for no section and no time that this plan hasn't got.
pub fn Plan.covers(self, wanted: Outage) -> Bool {
  @start <= wanted.start
    and wanted.end <= @end
    and wanted.section_ids.all(id => @section_ids.has(id))
}

pub fn Plan.outage(self) -> Outage {
  Outage { section_ids: @section_ids, start: @start, end: @end }
}
