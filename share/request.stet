// What a crew types to reserve wire. The page reads it for its preview as the server does.
import calls
import ./booking { Plan, Work }
import ./hours { Hours }
import ./network { SectionIds }

pub data Request { section_ids: SectionIds, hours: Hours, work: Work }

pub fn Request.new(plan: Plan) -> Request {
  Request { section_ids: plan.section_ids, hours: Hours(plan.start, plan.end), work: plan.work }
}

pub fn Request.read(self, now: Moment, kept_start: Moment? = none) -> Plan {
  if @section_ids.is_empty() { fail calls.invalid("Choose at least one section.") }
  if Set.of(@section_ids).size != @section_ids.size {
    fail calls.invalid("Choose each section just once.")
  }

  (start, end) = @hours.read(now, kept_start)
  Plan { section_ids: @section_ids, start, end, work: @work }
}
