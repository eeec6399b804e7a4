// The crews that ask for wire to be switched off.

pub type CrewName = Text
  where not it.is_blank() and it.char_count() <= 60, "Enter a name of up to 60 characters."

pub type Phone = Text where it.char_count() <= 30, "Keep the number to 30 characters."

pub table Trade | label: Str {
  maintenance   | "Wire maintenance"
  trimming      | "Tree trimming"
  other         | "Other work"
}

pub data CrewDetails { name: CrewName, trade: Trade, phone: Phone }

pub data Crew { key id: Text, details: CrewDetails }
