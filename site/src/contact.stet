// The states that a page's contact with the server can be in, and how it gets from one to another.
// A screen's data has a pulse, from `wires.pulse`, and only a later pulse is an update.

// To be refused is to be told by the server that this page is from another release.
pub type Freshness =
  | current
  | current_but_refused  // That was another call, such as a save, and updates still arrive.
  | stopped
  | stopped_and_refused

pub type Trouble = delay | refusal

table Freshness.after(self, trouble: Trouble) -> Freshness {
  :current or :stopped | :delay => :stopped
  _                    | _      => :stopped_and_refused
}

pub type Contact {
  pub readonly freshness: Freshness = :current,
  last_pulse: Moment = Moment.epoch(),
  pub readonly heard_at: Moment = Moment.epoch(),  // by the device's clock, which may be wrong
}

pub fn Contact.new() -> Contact { Contact {} }

// Only an update makes it current again. `trouble` is whatever is still being reported.
pub fn Contact.hear(edit self, pulse: Moment, device_time: Moment, trouble: Trouble?) {
  if pulse <= @last_pulse { return }
  @freshness = if trouble is some(:refusal) { :current_but_refused } else { :current }
  (@last_pulse, @heard_at) = (pulse, device_time)
}

pub fn Contact.lose(edit self, trouble: Trouble) { @freshness = @freshness.after(trouble) }

// A screen whose pulse is yet to be heard has just been updated.
pub fn Contact.is_out_of_date(self, pulse: Moment) -> Bool {
  @freshness is :stopped | :stopped_and_refused and pulse <= @last_pulse
}
