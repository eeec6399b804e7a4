// Works out which way a bus drives each section, since a section is listed just one way round.
import text_search
import ./network { Ends, Network, Section }

pub data Pass { section: Section, from: Text, to: Text, joins_previous: Bool }

// A route as its buses drive it.
pub data Course { passes: List<Pass>, ends: Ends }

// This leaves out any section that has been removed.
pub fn Course.new(network: Network, section_ids: [Text], ends: Ends) -> Course {
  Course { passes: passes(network.sections_with(section_ids)), ends }
}

// Returns none if the route joins up.
pub fn Course.warning(self) -> Text? { break_in(@passes, @ends) }

pub fn passes(sections: [Section]) -> List<Pass> {
  claim is_walk_along(sections, result)

  as_listed = passes_from(sections)
  if joined_count(as_listed) == sections.size { return as_listed }

  // If a route starts out and back, its second section doesn't show which way the first is driven.
  turned = passes_from(sections, starts_reversed: true)
  if joined_count(turned) > joined_count(as_listed) { turned } else { as_listed }
}

fn joined_count(walked: [Pass]) -> Int {
  walked.find_where(pass => not pass.joins_previous) else walked.size
}

fn passes_from(sections: [Section], starts_reversed: Bool = false) -> List<Pass> {
  claim is_walk_along(sections, result)

  var found = List<Pass>()
  for at, section in sections {
    (from, to) = (section.details.from, section.details.to)
    arrival = found.last().map(previous => copy previous.to)
    joins_previous = arrival is not some(stop) or touches(section, stop)
    is_reversed = if joins_previous and arrival is some(start) {
      not is_same_stop(from, start)
    } else {
      (at == 0 and starts_reversed)
        or (sections.get(at + 1) is some(next) and touches(next, from) and not touches(next, to))
    }

    found.push(Pass {
      section,
      from: if is_reversed { to } else { from },
      to: if is_reversed { from } else { to },
      joins_previous,
    })
  }

  found
}

// Each section is driven in its turn, from one of its ends to the other.
spec fn is_walk_along(sections: [Section], walked: [Pass]) -> Bool {
  walked.size == sections.size
    and (every at, pass in walked { pass.section == sections[at] and pass.goes_end_to_end() })
    and every at in 1..walked.size {
      walked[at].joins_previous == is_same_stop(walked[at].from, walked[at - 1].to)
    }
}

spec fn Pass.goes_end_to_end(self) -> Bool {
  (from, to) = (@section.details.from, @section.details.to)
  (@from, @to) == (from, to) or (@from, @to) == (to, from)
}

pub fn touches(section: Section, stop: Str) -> Bool {
  is_same_stop(section.details.from, stop) or is_same_stop(section.details.to, stop)
}

fn is_same_stop(first: Str, second: Str) -> Bool {
  text_search.fold(first.trim()) == text_search.fold(second.trim())
}

// A section that's left out or out of order would hide a stretch. The page warns in these words,
// and the server refuses in them.
pub fn break_in(walked: [Pass], ends: Ends) -> Text? {
  if walked.find_where(pass => not pass.joins_previous) is some(at) {
    return "Section {walked[at].section.details.code} doesn't start at {walked[at - 1].to}. Is one missing, or out of order?"
  }

  (first, last) = (try walked.first(), try walked.last())
  if ends is not :ring or is_same_stop(first.from, last.to) { return none }
  "The ring starts at {first.from}, but ends at {last.to}. Is a section missing?"
}

// With no warning, a bus never has to jump from one stop to another.
pub proof fn unbroken_routes_join_up(sections: [Section], ends: Ends) {
  claim if passes(sections) returns walked and break_in(walked, ends) returns none {
    (every at in 1..walked.size { is_same_stop(walked[at].from, walked[at - 1].to) })
      and if ends is :ring and not walked.is_empty() {
        is_same_stop(walked[0].from, walked[walked.size - 1].to)
      }
  }
}

pub fn termini(walked: [Pass]) -> Text {
  (some(first), some(last)) = (walked.first(), walked.last()) else return ""
  if is_same_stop(first.from, last.to) { "{first.from} ring" } else { "{first.from} – {last.to}" }
}
