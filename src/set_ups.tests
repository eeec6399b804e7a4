// The books that several features' scenes start from. Ann's crew is Wires, and Bo's is Trees.
import server/scenarios { wait }
import ./depot { Depot }

// ## On the small network

// It's 11:10. Ann's crew was due back at 11:00 with #1, which has C. That holds up Bo's #2, which
// has D from 11:00 to 14:00.
pub fn with_late_crew() -> Depot {
  depot = Depot()
  depot.switch_off(depot.ann, depot.reserve(depot.ann, "C", 10, 11))
  _ = depot.reserve(depot.bo, "D", 11, 14)
  wait(70m)
  depot
}

// ## On the sample network

// Ann's crew has these off as #1, from 10:00 to 14:00.
pub fn with_day_work(codes: Str) -> Depot {
  depot = Depot.with_sample()
  depot.switch_off(depot.ann, depot.reserve(depot.ann, codes, 10, 14))
  depot
}

pub fn with_night_break() -> Depot {
  depot = Depot.with_sample()
  depot.set_break("2", "23:30", "04:30")
  depot
}

// It's 01:00 on Tuesday, and Ann's crew has these off as #1 until 04:00. Route 2 is due at 04:30.
pub fn with_night_work(codes: Str) -> Depot {
  depot = with_night_break()
  _ = depot.reserve(depot.ann, codes, 25, 28)
  wait(15h)
  depot.switch_off(depot.ann, 1)
  depot
}

// It's 04:10, so that crew is late with 25 and 26. Bo's has 21 as #2 and 24 as #3, both from 05:00
// to 07:00.
pub fn with_late_night_crew() -> Depot {
  depot = with_night_work("25 26")
  for code in ["21", "24"] { _ = depot.reserve(depot.bo, code, 29, 31) }
  wait(190m)
  depot
}
