const pond_names: List<Text> = ["north", "south"]

with Shared = new(pond_names, ["ann", "bob"], 5m)

fn subscribe_everywhere(worker: Str) -> SessionId {
  now = Clock.monotonic()
  shared_state.change(Shared, (broker, tx) => {
    id = broker.open_session(edit tx, :worker(worker))
    for name in pond_names { broker.subscribe(edit tx, name, id, 3, 20m, now) }
    broker.follow(none, id, now)
    broker.set_quiet(id, 5m)
    id
  })
}

test "closing a session leaves only its lost subscriptions behind, and leaves the others alone" {
  closed = subscribe_everywhere("ann")
  kept = subscribe_everywhere(each("ann", "bob"))
  close_session(closed)

  broker = shared_state.read(Shared, broker => copy broker)
  expect broker.sessions.keys() == [kept] and broker.board.followers.keys() == [kept]
  expect broker.repeat_filter.quiet_times.keys() == [kept]
  for name in pond_names {
    expect broker.repeat_filter.last_notices.at(name).keys() == [kept]
    pond = broker.ponds.at(name)
    expect pond.subscriptions.keys() == [kept] and pond.lost.keys() == [closed]
  }
}

// A dead phone's session lingers after it's replaced, for as long as its task is stuck in a write.
test "each session past the eighth replaces another, though the replaced ones haven't closed yet" {
  var broker = Broker {}, tx = Tx.for_test()
  var ids = List<SessionId>()
  for _ in 0..11 { ids.push(broker.open_session(edit tx, :worker("ann"))) }
  expect ids.filter(id => broker.take_mail(id).dismissal == :replaced) == ids[..3]
}
