// Reads what a crew may ask while its wire is off: a later end, or to hand some of it back.
import calls
import time
import ./booking { Plan }
import ./day_limit { extension_limit }
import ./hours { check_end, read_time }
import ./network { SectionIds }

// Returns the new end.
pub fn read_extension(plan: Plan, day: time.Date, clock: time.TimeOfDay, now: Moment) -> Moment {
  (_, end) = read_time(day, clock)
  check_end(end, now)
  if end <= plan.end {
    fail calls.invalid("Choose a later end. To finish early, just release the wire.")
  }

  extension_limit(now).check(end, now)
  end
}

// The sections that stay off once the ticked ones have been handed back.
pub fn read_hand_back(plan: Plan, ticked: [Text]) -> SectionIds {
  claim succeeds == (ticked.size > 0 and every id in ticked { plan.section_ids.has(id) })
  claim if succeeds {
    every id: Text {
      result.has(id) == (plan.section_ids.has(id) and not ticked.has(id))
    }
  }

  if ticked.is_empty() { fail calls.invalid("Tick at least one section.") }
  if ticked.any(id => not plan.section_ids.has(id)) {
    fail calls.invalid("That booking hasn't got one of those sections off.")
  }

  plan.section_ids.filter(id => not ticked.has(id))
}
