// What subscribing and unsubscribing do, and whose notices go to which connection.
import random
import server/scenarios { close, wait }
import ./farm {
  connect_probe, publish, receive, send, starts_of_lines, subscribe, token_of, with_server,
}

with scenarios

test "a worker who subscribes, or comes back, is told how the pond stands" {
  with_server(() => {
    expect subscribe("ann", "north 3 20") == "unknown north\n"
    close("ann")
    connect_probe("north")
    publish("north", "2")
    wait(10s)
    expect subscribe("ann", "north 3 20") == "low north oxygen=2.00 age=10 trend=none crossing=0\n"
    expect send("ann", "subscribe north 1 20\n")
      == "ok\neasing north oxygen=2.00 age=10 trend=none crossing=none\n"
  })
}

test "a worker's mistakes leave their subscription alone, until they end it" {
  with_server(() => {
    connect_probe("north")
    _ = subscribe("ann", "north 3 20")
    expect send("ann", "subscribe nroth 3 20\nsubscribe north 0 20\noxygen 9\nping\n")
      == "error no_such_pond\nerror bad_level\nerror bad_command\nok\n"
    publish("north", "2")
    expect receive("ann") == "low north oxygen=2.00 age=0 trend=none crossing=0\n"

    expect send("ann", "unsubscribe north\n") == "ok\n"
    publish("north", "2")
    expect receive("ann") == ""
  })
}

test "unsubscribing ends one connection's subscription to one pond, and no other" {
  with_server(() => {
    connect_probe("north")
    connect_probe("south")
    _ = subscribe("ann", "north 3 20")
    expect send("ann", "subscribe south 3 20\n") == "ok\nunknown south\n"
    _ = subscribe("bob", "north 3 20")
    expect send("ann's tablet", "worker {token_of("ann")}\nsubscribe north 3 20\n")
      == "ok\nok\nunknown north\n"

    expect send("ann", "unsubscribe north\n") == "ok\n"
    publish("north", "2")
    publish("south", "1")
    expect receive("ann") == "low south oxygen=1.00 age=0 trend=none crossing=0\n"
    for name in ["bob", "ann's tablet"] {
      expect receive(name) == "low north oxygen=2.00 age=0 trend=none crossing=0\n"
    }
  })
}

fn worker_of(phone: Str) -> Str { phone.cut(' ').0 }

// What a phone has asked of a pond, in the plain model below.
data Interest { phone: Text, pond: Text, level: Int, was_low: Bool = false, is_lost: Bool = false }

// Whether a `subscribe` or an `unsubscribe` for the pond, from this phone, ends it.
fn Interest.is_ended_by(self, phone: Str, pond: Str) -> Bool {
  @pond == pond and if @is_lost { worker_of(@phone) == worker_of(phone) } else { @phone == phone }
}

// The start of the notice that's due. The scene is too short for a trend, a silence or an
// all-clear.
fn Interest.notice(edit self, oxygen: Int?) -> Text {
  reading = oxygen else return "unknown {@pond}"
  if reading < @level { @was_low = true }
  status = if reading < @level { "low" } else if @was_low { "easing" } else { "unsure" }
  "{status} {@pond} oxygen={reading}.00"
}

test "each phone gets just its own notices, in order, as workers come and go" (seed: u64) {
  set_time_limit(120s)
  with_server(() => {
    ponds: List<Text> = ["north", "south"]
    phones: List<Text> = ["ann 1", "ann 2", "bob 1"]
    sign_ins = phones.map(phone => "worker {token_of(worker_of(phone))}\n")
    for pond in ponds { connect_probe(pond) }
    for i, phone in phones { expect send(phone, sign_ins[i]) == "ok\n" }

    var rng = random.new(seed), interests = List<Interest>(), latest = Map<Text, Int>()
    for _ in 0..40 {
      (actor, pond) = (rng.below(phones.size), ponds[rng.below(ponds.size)])
      phone = phones[actor]
      var due = Map<Text, List<Text>>()
      match rng.below(10) {
        0 => {
          close(phone)
          expect send(phone, sign_ins[actor]) == "ok\n"
          for edit interest in interests {
            if interest.phone == phone { interest.is_lost = true }
          }
        }
        1 => {
          expect send(phone, "unsubscribe {pond}\n") == "ok\n"
          interests.retain(interest => not interest.is_ended_by(phone, pond))
        }
        2 => expect send(phone, "aerator {pond} {rng.below(9)} on\n") == "ok\n"
        3..=5 => {
          var added = Interest { phone, pond, level: 2 + rng.below(3) }
          added.was_low = interests.any(
            earlier => worker_of(earlier.phone) == worker_of(phone)
              and earlier.pond == pond
              and earlier.was_low
          )
          notice = added.notice(latest.get(pond))
          expect starts_of_lines(send(phone, "subscribe {pond} {added.level} 20\n"))
            == ["ok", notice]
          interests.retain(interest => not interest.is_ended_by(phone, pond))
          interests.push(added)
        }
        else => for _ in 0..=rng.below(3) {
          // Nobody reads between these, and each goes to either pond.
          (source, oxygen) = (ponds[rng.below(ponds.size)], 1 + rng.below(5))
          publish(source, "{oxygen}")
          latest[source] = oxygen
          for edit interest in interests {
            if interest.pond != source { continue }
            notice = interest.notice(oxygen)
            if not interest.is_lost { due.get_or_insert(interest.phone, []).push(notice) }
          }
        }
      }

      interests.retain(
        interest => not interest.is_lost or interest.was_low or not latest.has(interest.pond)
      )
      for name in phones {
        expect starts_of_lines(receive(name)) == (due.get(name) else [])
      }
    }
  })
}
