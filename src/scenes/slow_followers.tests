// A flood of trips never holds back a follower's warning, however slowly she reads.
import net
import random
import server/scenarios { wait }
import ./farm {
  Farm, connect_probe, connect_worker, publish, send, subscribe, token_list, token_of, with_farm,
}

with scenarios

// A phone that reads only when it's asked to, and only so much. Its own system holds 32 KB more.
type SlowPhone { socket: net.Conn, received: List<u8> = [] }

fn SlowPhone.send(self, text: Str) {
  expect Net.write(@socket, text) is :sent
  wait(10ms)
}

// Returns false if there was nothing to read.
fn SlowPhone.read(edit self, max_bytes: Int) -> Bool {
  wait(150ms)
  Net.read_some(@socket, edit @received, max_bytes) is :ok(count) and count > 0
}

fn SlowPhone.read_all(edit self) {
  while @read(1 << 16) {}
}

fn SlowPhone.expect_still_connected(edit self) {
  @received.clear()
  @send("ping\n")
  @read_all()
  expect @received == "ok\n"
}

// With these names, a few trips make many bytes.
fn long_names(count: Int) -> List<Text> { List.filled_by(count, i => "pond-{i.zero_pad(59)}") }

// Each of the ponds has a call open. Cat follows them all and subscribes to south, and the scene
// starts once she has read the replies.
fn with_slow_follower(ponds: [Text], scene: fn(edit SlowPhone)) {
  with_farm(Farm { probe_tokens: token_list(ponds + ["south"]) }, () => {
    connect_probe("south")
    for name in ["ann", "bob"] { connect_worker(name) }
    _ = send("ann", ponds.map(pond => "subscribe {pond} 3 25\n").join(""))
    var cat = SlowPhone { socket: net.connect(farm.host, farm.port) }
    cat.send("worker {token_of("cat")}\nsubscribe south 3 25\nfollow\n")
    cat.read_all()
    expect cat.received.starts_with("ok\nok\nunknown south\nok\n")
    cat.received.clear()
    scene(edit cat)
  })
}

// Bob says that he's going to each pond in turn, this many times over.
fn send_trips(ponds: [Text], times: Int) {
  trips = ponds.map(pond => "going {pond} 20\ngoing {pond} 30\n").join("")
  for _ in 0..times / 2 { expect send("bob", trips) == "ok\n".repeat(2 * ponds.size) }
}

test "a follower who stops reading isn't dropped, and gets her warning and the newest line" {
  set_time_limit(120s)
  with_slow_follower(["north"], cat => {
    send_trips(List<Text>.filled(1000, "north"), times: 40)
    expect send("bob", "arrived north\n") == "ok\n"
    publish("south", "2")
    cat.read_all()
    text = cat.received.utf8_lossy()
    expect text.count("low south") == 1
    expect text.lines().last_where(line => line.starts_with("cover "))
      == "cover north attended by=bob"
    cat.expect_still_connected()
  })
}

test "a flood of trips neither piles up ahead of a follower's warning nor gets her cut off" {
  set_time_limit(120s)
  with_slow_follower(["north"], cat => {
    send_trips(List<Text>.filled(1000, "north"), times: 6)
    expect send("bob", "arrived north\n") == "ok\n"
    wait(2m)
    publish("south", "2")
    cat.read_all()
    text = cat.received.utf8_lossy()
    (ahead, rest) = text.cut_text("low south")

    // Her own system takes 32 KB, and the broker stops at 16 KB more.
    expect ahead.size < (49 << 10)
    expect rest is some(behind) and behind.ends_with("cover north attended by=bob\n")
    cat.expect_still_connected()
  })
}

test "however trips fall and a follower reads, few cover lines are ahead of her warning" (
  seed: u64,
) {
  set_time_limit(120s)
  var rng = random.new(seed)
  ponds = long_names(1 + rng.below(100))
  with_slow_follower(ponds, cat => {
    for _ in 0..=rng.below(3) {
      send_trips(ponds[rng.below(ponds.size) / 2..], times: 2 + rng.below(15))
      for _ in 0..rng.below(3) {
        match rng.below(4) {
          0 => cat.send("ping\n".repeat(1 + rng.below(9)))
          1 => cat.send(["follow\n", "hello\n"][rng.below(2)])
          else => _ = cat.read(1 + rng.below(40_000))
        }
      }
    }

    _ = send("bob", ponds.map(pond => "arrived {pond}\n").join(""))
    publish("south", "1")
    read_before = cat.received.size
    cat.read_all()

    // Her own system takes 32 KB, and the broker stops at 16 KB more, and one pond's lines.
    expect cat.received.find_bytes("low south") is some(at) and at - read_before < (50 << 10)
    lines = cat.received.utf8_lossy().lines().map(line => copy line)
    for pond in ponds {
      expect lines.last_where(line => line.starts_with("cover {pond} "))
        == "cover {pond} attended by=bob"
    }
  })
}

test "a reply passes the cover lines that are held back, and a goodbye doesn't" {
  set_time_limit(120s)
  ponds = long_names(1)
  with_slow_follower(ponds, cat => {
    send_trips(ponds, times: 600)
    expect send("bob", "arrived {ponds[0]}\n") == "ok\n"
    (line, answer) =
      each(("ping", "ok"), ("unfollow", "ok"), ("x".repeat(600)[..], "bye line_too_long"))
    cat.send("{line}\n")
    cat.read_all()

    newest = "cover {ponds[0]} attended by=bob\n"
    text = cat.received.utf8_lossy()
    expect text.count("{answer}\n") == 1
    match line {
      "ping" => expect text.ends_with(newest)
      "unfollow" => expect text.ends_with("\nok\n") and not text.contains(newest)
      else => expect text.ends_with("{newest}{answer}\n")
    }
  })
}

test "trips that never stop at some ponds don't keep another's line from a slow follower" {
  set_time_limit(120s)
  ponds = long_names(41)
  with_slow_follower(ponds, cat => {
    (other, busy) = each((ponds[0], ponds[1..]), (ponds[40], ponds[..40]))
    send_trips(busy, times: 16)
    expect send("bob", "arrived {other}\n") == "ok\n"
    for _ in 0..20 {
      send_trips(busy, times: 4)
      _ = cat.read(8 << 10)
    }

    expect cat.received.contains("cover {other} attended by=bob\n")
  })
}
