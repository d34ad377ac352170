import random

const pond_names: List<Text> = ["north", "south"]

with Shared = new(pond_names, ["ann", "bob"], 5m)

fn subscribe_everywhere(worker: Str) -> SessionId {
  now = Clock.monotonic()
  shared_state.change(Shared, (broker, tx) => {
    id = broker.open_session(edit tx, :worker(worker), now)
    for name in pond_names { broker.subscribe(edit tx, name, id, 3, 20m, now) }
    broker.follow(none, id, now)
    broker.set_quiet(id, 5m)
    id
  })
}

test "closing a session leaves only its lost subscriptions behind, and leaves the others alone" {
  closed = subscribe_everywhere("ann")
  kept = subscribe_everywhere(each("ann", "bob"))
  close_session(closed)

  broker = shared_state.read(Shared, broker => copy broker)
  expect broker.sessions.keys() == [kept] and broker.board.followers.keys() == [kept]
  expect broker.repeat_filter.quiet_times.keys() == [kept]
  for name in pond_names {
    expect broker.repeat_filter.last_notices.at(name).keys() == [kept]
    pond = broker.ponds.at(name)
    expect pond.subscriptions.keys() == [kept] and pond.lost.keys() == [closed]
  }
}

// A dead phone's session lingers after it's replaced, for as long as its task is stuck in a write.
test "each session past the eighth replaces another, though the replaced ones haven't closed yet" {
  var broker = Broker {}, tx = Tx.for_test()
  var ids = List<SessionId>()
  now = Clock.monotonic()
  for _ in 0..11 { ids.push(broker.open_session(edit tx, :worker("ann"), now)) }
  expect ids.filter(id => broker.take_mail(id).dismissal == :replaced) == ids[..3]
}

test "of the sessions that have been silent equally long, the oldest is replaced" {
  var broker = Broker {}, tx = Tx.for_test()
  now = Clock.monotonic()
  ids = List.filled_by(8, _ => broker.open_session(edit tx, :probe("north"), now))
  for id in reverse ids { broker.note_line(id, now + 1s) }
  broker.note_line(ids[0], now + 1s + 1us)
  _ = broker.open_session(edit tx, :probe("north"), now + 2s)
  expect ids.filter(id => broker.take_mail(id).dismissal == :replaced) == [ids[1]]
}

// What the plain model below knows of a connection. It's written from README.md's rules for
// `quiet`.
data Phone {
  id: SessionId,
  quiet_minutes: Int = 0,
  last_notices: Map<Text, (Text, Int)> = Map(),  // each pond's status, and its second
}

fn Phone.wants(edit self, mail: Mail, second: Int) -> Bool {
  status = mail.notice.status.name
  if status is "falling" | "easing"
      and @last_notices.get(mail.pond_name) is some((last_status, last_second))
      and last_status == status
      and second - last_second < 60 * @quiet_minutes {
    return false
  }

  @last_notices[mail.pond_name] = (copy status, second)
  true
}

// Two brokers are given the same night, except that only the second hears any `quiet`.
type Twins { brokers: List<Broker>, tx: Tx = Tx.for_test() }

fn Twins.new() -> Twins {
  var broker = Broker { board: Board(pond_names) }
  for name in pond_names { broker.ponds.put(name, Pond(5m)) }
  for i, name in ["ann", "bob"] { broker.worker_ids.put(name, WorkerId(i)) }
  Twins { brokers: [broker, broker] }
}

fn Twins.change(edit self, action: fn(edit Broker, edit Tx)) {
  for edit broker in @brokers { action(edit broker, edit @tx) }
}

fn Twins.connect(edit self, worker: Str, now: MonotonicTime) -> Phone {
  id = @brokers[0].next_session
  @change(
    (broker, tx) => broker.follow(none, broker.open_session(edit tx, :worker(worker), now), now)
  )
  Phone { id }
}

test "being quiet leaves out what a plain model does, and changes nothing else" (seed: u64) {
  var rng = random.new(seed), twins = Twins(), second = 0, hundredths = [350, 450], drift = -3
  start = Clock.monotonic()
  workers = ["ann", "ann", "bob"]
  var phones = workers.map(worker => twins.connect(worker, start))
  for _ in 0..300 {
    second += if rng.below(100) == 0 { 400 } else { 15 * rng.below(4) }
    now = start + 1s * second
    (actor, place) = (rng.below(phones.size), rng.below(pond_names.size))
    (id, pond_name) = (phones[actor].id, pond_names[place])
    if rng.below(30) == 0 { drift = rng.below(17) - 8 }
    match rng.below(60) {
      0 => {
        twins.change((broker, tx) => broker.end_session(edit tx, id, now))
        phones[actor] = twins.connect(workers[actor], now)
      }
      1 => twins.change((broker, tx) => broker.unsubscribe(edit tx, pond_name, id, now))
      2 => {
        report = AeratorReport { number: 1, is_on: rng.below(2) == 0 }
        twins.change((broker, tx) => broker.report_aerator(edit tx, pond_name, report, now))
      }
      3..=7 => {
        level = Level.units(300 + 50 * rng.below(2))
        twins.change((broker, tx) => broker.subscribe(edit tx, pond_name, id, level, 25m, now))
        phones[actor].last_notices.swap_remove(pond_name)
      }
      8..=12 => {
        minutes = [0, 1, 2, 5, 60][rng.below(5)]
        twins.brokers[1].set_quiet(id, 1m * minutes)
        phones[actor].quiet_minutes = minutes
      }
      13..=20 => twins.change((broker, tx) => broker.check_ponds(edit tx, now))
      else => {
        hundredths[place] = max(hundredths[place] + drift, 250)
        oxygen = Oxygen.units(hundredths[place])
        twins.change((broker, tx) => broker.publish(edit tx, pond_name, oxygen, now))
      }
    }

    for edit phone in phones {
      all_mail = twins.brokers[0].take_mail(phone.id).mail
      expect twins.brokers[1].take_mail(phone.id).mail
        == all_mail.filter(mail => phone.wants(mail, second))
      all_lines = twins.brokers[0].take_cover_lines(phone.id, room: 100, _ => 1)
      expect twins.brokers[1].take_cover_lines(phone.id, room: 100, _ => 1) == all_lines
    }
  }
}
