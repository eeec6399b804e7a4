// The overhead wire, as the dispatcher lists it. A form shows the message after each `where`.
import ./rest { DailyBreak }

pub type Code = Text
  where not it.is_blank() and it.char_count() <= 8, "Enter up to 8 characters, such as 12 or A4."

pub type Stop = Text
  where not it.is_blank() and it.char_count() <= 60, "Enter a place, in up to 60 characters."

pub type Length = Int where 1 <= it <= 1_000_000, "Enter whole meters, from 1 to 1,000,000."

// A section is a length of wire that's switched on and off as one.
pub data SectionDetails { code: Code, from: Stop, to: Stop, meters: Length }

pub data Section { key id: Text, details: SectionDetails }

// It's 0 for buses that have no batteries.
pub type BatteryDistance = Int where 0 <= it <= 1_000_000, "Enter whole meters, up to 1,000,000."

pub type SectionIds = List<Text> where it.size <= 500, "Choose no more than 500 sections."

// What a route's buses do after its last section, which decides how a stretch there is measured.
pub table Ends | label: Str                    | effect: Str {
  charge       | "Charges at both ends"        | "A dead stretch at a terminus counts once."
  turn_back    | "Turns back without charging" | "A dead stretch at a terminus counts twice: in, and out again."
  ring         | "Goes round a ring"           | "The last section runs straight into the first."
}

// The sections are in the order that a bus drives them, and one may come more than once.
pub data RouteDetails { name: Code, battery: BatteryDistance, ends: Ends, section_ids: SectionIds }

pub data Route { key id: Text, details: RouteDetails, daily_break: DailyBreak? = none }

pub data Network { sections: List<Section>, routes: List<Route> }

pub fn Network.section(self, id: Str) -> read Section? { @sections.first_where(it => it.id == id) }

pub fn Network.route(self, id: Str) -> read Route? { @routes.first_where(it => it.id == id) }

pub fn Network.sections_with(self, ids: [Text]) -> List<Section> {
  ids.filter_map(id => copy @section(id))
}

pub fn Network.codes(self, ids: [Text]) -> List<Text> {
  @sections_with(ids).map(section => section.details.code)
}

pub fn Network.routes_through(self, section_id: Str) -> List<Route> {
  @routes.filter(route => route.details.section_ids.has(section_id))
}

pub fn Section.span(self) -> Text { "{@details.from} – {@details.to}" }
