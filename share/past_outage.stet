// Wire that a booking had off, and that has come back. A booking has one of these for each time
// that it handed sections back, and one more once it's released.
import ./battery { Outage }

pub table Ending | label: Str {
  handed_back    | "Handed back"
  released       | "Released"
}

// The outage has the times at which those sections really went off and came back.
pub data PastOutage { booking_number: Int, crew_name: Text, outage: Outage, ending: Ending }
