import ./battery { Hundreds, SectionNumber, ids, small_line, strands_a_bus }
import ./rest { DailyBreak, Rests, daily, suspended }
import ./times { at, hour }

// The sections are 100 to 600 m long.
fn line_with(hundreds: Hundreds, rests: Rests) -> Line {
  Line { ..small_line([0, 1, 2, 3, 4, 5], hundreds, :charge), rests }
}

fn off_until(number: Int, sections: [SectionNumber], end: Moment) -> BookedOutage {
  BookedOutage { number, outage: Outage { section_ids: ids(sections), start: hour(0), end } }
}

const nights = Rests { daily_break: daily("23:00", "04:00") }

test "a route is held from the end of its rest, by each stretch that's still too long then" {
  off = [off_until(1, [5], forever), off_until(2, [4], hour(4)), off_until(3, [0, 1, 2], forever)]
  expect holding_stretches(line_with(10, nights), off, hour(1)).is_empty()
  expect holding_stretches(line_with(5, nights), off, hour(1)).map(it => (it.at, it.numbers))
    == [(hour(4), [3]), (hour(4), [1])]
  expect holding_stretches(line_with(10, Rests {}), off, hour(1)).map(it => (it.at, it.numbers))
    == [(hour(1), [1, 2])]
}

test "rest that's lost counts however far off it is, and however long the route is suspended first" {
  (off, far) = ([off_until(1, [4, 5], forever)], at("9000-06-01 12:00"))
  was = line_with(10, Rests { ..nights, suspensions: [suspended(far, far + 1h)] })
  expect new_hold(was, line_with(10, nights), off, hour(1))?.at == far

  suspensions = [suspended(hour(0), hour(24 * 20 + 12))]
  shorter = line_with(10, Rests { daily_break: daily("23:00", "03:45"), suspensions })
  expect new_hold(line_with(10, Rests { ..nights, suspensions }), shorter, off, hour(1))?.at
    == hour(24 * 21 + 3) + 45m
}

// ## Against trying every hour

type Hour = Int where 0 <= it <= 23
type Pauses = List<(Hour, Hour)> where it.size <= 2

data Timetable { battery: Hundreds, break_start: Hour, break_end: Hour, pauses: Pauses }

fn Timetable.line(self) -> Line {
  daily_break: DailyBreak? = if @break_start != @break_end {
    daily("{@break_start.zero_pad(2)}:00", "{@break_end.zero_pad(2)}:00")
  } else {
    none
  }

  suspensions = @pauses.map(((start, more)) => suspended(hour(start), hour(start + more + 1)))
  line_with(@battery / 2, Rests { daily_break, suspensions })
}

fn is_stranded(line: Line, off: [BookedOutage], moment: Moment) -> Bool {
  dead = off.filter(it => moment < it.outage.end).flat_map(it => it.outage.section_ids)
  line.rests.is_due(moment) and strands_a_bus(line, dead)
}

test "a change is caught at the first hour when it would hold a route that otherwise wouldn't be" (
  was: Timetable,
  other: Timetable,
  late: SectionNumber,
  on_time: List<(SectionNumber, Hour)>,
) {
  changed = each(
    Timetable { ..was, battery: other.battery },
    Timetable { ..was, break_start: other.break_start },
    Timetable { ..was, break_end: other.break_end },
    Timetable { ..was, pauses: other.pauses },
    other,
  )
  off = [off_until(0, [late], forever)]
    + on_time.map(((section, end)) => off_until(1, [section], hour(end + 1)))
  (before, after) = (was.line(), changed.line())
  expect new_hold(before, after, off, hour(0))?.at == List.filled_by(96, hour)
    .first_where(it => is_stranded(after, off, it) and not is_stranded(before, off, it))
}
