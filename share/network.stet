// The overhead wire, as the dispatcher lists it. A form shows the message after each `where`.

pub type Code = Text
  where not it.is_blank() and it.char_count() <= 8, "Enter up to 8 characters, such as 12 or A4."

pub type Stop = Text
  where not it.is_blank() and it.char_count() <= 60, "Enter a place, in up to 60 characters."

pub type Length = Int where 1 <= it <= 1_000_000, "Enter whole meters, from 1 to 1,000,000."

// A section is a length of wire that's switched on and off as one.
pub data SectionDetails { code: Code, from: Stop, to: Stop, meters: Length }

pub data Section { key id: Text, details: SectionDetails }

pub data Network { sections: List<Section> }

pub fn Section.ends(self) -> Text { "{@details.from} – {@details.to}" }
