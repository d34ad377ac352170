import ./subscription { Notice }

const ann: SessionId = 1

fn is_sent(edit filter: RepeatFilter, is_routine: Bool, elapsed: Duration) -> Bool {
  notices = Map.of_pairs([(ann, Notice { status: :falling, figures: none, is_routine })])
  filter.thin("north", notices, MonotonicTime.distant_past() + elapsed).has(ann)
}

test "a routine repeat is left out until the quiet time is up, to the microsecond" {
  var filter = RepeatFilter()
  quiet_time = each(1m, 1h)
  filter.set_quiet(ann, quiet_time)
  expect is_sent(edit filter, is_routine: false, 0s)
  expect not is_sent(edit filter, is_routine: true, 0s)
  expect not is_sent(edit filter, is_routine: true, quiet_time - 1us)
  expect is_sent(edit filter, is_routine: true, quiet_time)

  filter.set_quiet(ann, 0s)
  expect is_sent(edit filter, is_routine: true, quiet_time)
}
