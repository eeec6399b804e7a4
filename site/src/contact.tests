import ../../share/times { hour }

fn heard_at_10(trouble: Trouble?) -> Contact {
  var contact = Contact()
  contact.hear(hour(10), hour(3), trouble)
  contact
}

test "any trouble puts a screen out of date, and only a later pulse ends that" {
  var contact = heard_at_10(each<Trouble?>(none, :delay, :refusal))
  expect not contact.is_out_of_date(hour(10))
  contact.lose(each(Trouble.delay, :refusal))
  for pulse in [hour(9), hour(10)] {
    contact.hear(pulse, hour(4), none)
    expect contact.is_out_of_date(pulse) and contact.heard_at == hour(3)
  }

  expect not contact.is_out_of_date(hour(11))
  contact.hear(hour(11), hour(4), none)
  expect contact.freshness is :current and contact.heard_at == hour(4)
}

test "a refusal is remembered until an update arrives without one" (troubles: List<Trouble>) {
  was_refused = each(false, true)
  var contact = heard_at_10(if was_refused { :refusal } else { none })
  for trouble in troubles + [:delay] { contact.lose(trouble) }
  expect (contact.freshness is :stopped_and_refused) == (was_refused or troubles.has(:refusal))

  contact.hear(hour(11), hour(4), none)
  contact.lose(:delay)
  expect contact.freshness is :stopped
}
