fn mail_from(pond_name: Str) -> Mail {
  Mail { pond_name, notice: Notice { status: :unknown, figures: none } }
}

test "an outbox holds 10,000 notices, and takes no more once it has overflowed" {
  var session = Session(:worker("ann"), Clock.monotonic())
  mail = List.filled_by(10_000, i => mail_from("pond-{i}"))
  for item in mail { session.send(item) }
  expect session.dismissal is none

  session.send(mail_from("one too many"))
  expect session.take_mail() == Pickup { mail, dismissal: :too_slow }

  session.send(mail_from("after the gap"))
  expect session.has_mail()
  expect session.take_mail() == Pickup { mail: [], dismissal: :too_slow }
}
