// The fields for a period or for its new end. They write dates and times in the device's way, so a
// note repeats what was typed, or says what's wrong with it.
import editing { Draft }
import time
import ../../share/booking { Plan }
import ../../share/hours { Hours }
import ../../share/prague
import ../../share/rest { Suspension }
import ../../share/rest_hours { read_suspension_end }
import ../../share/while_off { read_extension }
import ./layout { Field, PeriodLine }

pub view HoursFields(edit hours: Draft<Hours>) {
  // The last day moves with the first, so that choosing another day doesn't stretch the booking.
  fn move_to(day: time.Date?) {
    first_day = day else return
    nights = match (@hours.start_day.value(), @hours.end_day.value()) {
      (some(first), some(last)) => max(0, time.days_between(first, last))
      else => 0
    }

    @hours.start_day.set(first_day)
    @hours.end_day.set(first_day.plus_days(nights) else first_day)
  }

  <div class="field-pair">
    <Field
      label="First day"
      type="date"
      value={@hours.start_day.value()}
      on.change={move_to(value)}
      required
    />
    <Field label="Start" type="time" step="900" value={edit @hours.start_time} required/>
    <Field label="Last day" type="date" value={edit @hours.end_day} required/>
    <Field label="End" type="time" step="900" value={edit @hours.end_time} required/>
  </div>
}

// What's being given a new end.
pub type Subject = booking(Plan) | suspension(Suspension)

// The fields are named `day` and `clock`, and begin at `suggested`. `limit` is said beforehand,
// unless a refusal is already saying it.
pub view EndFields(subject: Subject, suggested: Moment, now: Moment, limit: Text? = none) {
  var day: time.Date? = prague.day_of(suggested)
  var clock: time.TimeOfDay? = prague.time_of(suggested)
  live typed = typed_end(subject, @day, @clock, now)

  <div class="field-pair">
    <Field label="Last day" name="day" type="date" value={edit @day} required/>
    <Field label="New end" name="clock" type="time" step="900" value={edit @clock} required/>
  </div>
  <PeriodNote typed={@typed} now={now}>
    if limit is some(sentence) and not (@typed is :invalid(said) and said.contains(sentence)) {
      <small class="muted">{sentence}</small>
    }
  </PeriodNote>
}

pub type TypedPeriod = period(start: Moment, end: Moment) | invalid(reason: Text)

fn typed_end(
  subject: Subject,
  day: time.Date?,
  clock: time.TimeOfDay?,
  now: Moment,
) -> TypedPeriod {
  (some(last_day), some(typed)) = (day, clock) else return :invalid("Fill in the new end.")
  (start, end) = match subject {
    :booking(plan) => (plan.start, read_extension(plan, last_day, typed, now))
    :suspension(was) => (was.start, read_suspension_end(was.start, last_day, typed, now))
  } catch refusal {
    return :invalid(refusal.message)
  }

  :period(start, end)
}

pub view PeriodNote(typed: TypedPeriod, now: Moment, children: view()) {
  <div class="stack" role="status">
    match typed {
      :period(start, end) => <PeriodLine start={start} end={end} now={now}/>
      :invalid(reason) => <p class="alert">{reason}</p>
    }
    children()
  </div>
}
