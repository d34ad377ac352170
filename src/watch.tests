fn at(elapsed: Duration) -> MonotonicTime { MonotonicTime.distant_past() + elapsed }

fn open_call() -> Watch {
  var watch = Watch()
  watch.update(:urgent, at(0m))
  watch
}

test "a call's age runs from its opening, through any time that it spends easing" {
  var watch = open_call()
  expect not watch.has_news(at(5m - 1us)) and watch.has_news(at(5m))
  watch.update(:easing, at(6m))
  expect watch.cover is :waiting
  watch.update(:urgent, at(7m))
  expect watch.cover is :unanswered
}

test "a trip lapses five minutes after it's due, or half an hour after an arrival" {
  var watch = open_call()
  (report, lapses_at) = each((TripReport.going(2h), 126m), (TripReport.arrived, 31m))
  watch.report_trip("ann", :arrived, at(0m))
  watch.report_trip("ann", report, at(1m))
  expect not watch.has_news(at(lapses_at - 1us))
  watch.update(:urgent, at(lapses_at))
  expect watch.cover is :unanswered
}

test "a tie goes to the first name in byte order, whoever spoke first" {
  var watch = open_call()
  names = each(["ann", "Zed"], ["Zed", "ann"])
  watch.report_trip(names[0], :going(10m), at(0m))
  watch.report_trip(names[1], :going(9m), at(1m))
  expect watch.cover == :coming("Zed", at(10m))
  for i, name in names { watch.report_trip(name, :arrived, at(2m + 1m * i)) }
  expect watch.cover == :attended("Zed")
}
