// Which settings the broker starts with, and which it refuses.
import random
import server/scenarios
import ./farm { Farm, connect_worker, token_of, try_to_start, with_farm }

with scenarios

test "a pond's name that couldn't be subscribed to stops the broker from starting" {
  farm = Farm { probe_tokens: "big pond:0123456789abcdef" }
  try_to_start(farm, since => expect since.exit_codes() == [2])
}

test "a token that's both a probe's and a worker's stops the broker from starting" {
  farm = Farm {
    probe_tokens: "north:0123456789abcdef,south:1111111111111111",
    worker_tokens: "ann:fedcba9876543210,bob:0123456789abcdef",
  }

  try_to_start(farm, since => expect since.exit_codes() == [2])
}

test "a pond that's listed twice stops the broker from starting" {
  try_to_start(Farm { probe_tokens: "north:{token_of("one")},north:{token_of("two")}" }, since => {
    expect since.exit_codes() == [2]
    expect not since.output().contains("listening")
    expect since.was_logged("north") and since.was_logged("give each probe a pond name of its own")
    expect since.places_reached(token_of(each("one", "two"))).is_empty()
  })
}

// The library takes a list of tokens in either form, and JSON has several ways to spell a name.
test "the broker starts just if no pond has two tokens, however they're listed" (seed: u64) {
  var rng = random.new(seed)
  names: List<Text> = ["north", "north-2", "North", "south"]
  ponds = List.filled_by(1 + rng.below(4), _ => names[rng.below(names.size)])
  is_json = each(false, true)
  var entries = List<Text>()
  for i, pond in ponds {
    token = token_of("south:{i}")
    spelling = if rng.below(2) == 0 { pond } else { pond.replace("o", `\u006f`) }
    entries.push(if is_json { "\"{token},\": \"{spelling}\"" } else { "{pond}:{token}" })
  }

  list = if is_json { " \{{entries.join(", ")}}" } else { entries.join(",") }
  try_to_start(Farm { probe_tokens: list }, since => {
    repeated = ponds.filter(pond => ponds.count(other => other == pond) > 1)
    if repeated.is_empty() {
      connect_worker("ann")
    } else {
      expect since.exit_codes() == [2]
      expect repeated.any(pond => since.was_logged(" {pond} "))
      expect since.places_reached("0123456789abcdef").is_empty()
    }
  })
}

test "a worker may have several tokens" {
  with_farm(Farm { worker_tokens: "ann:{token_of("phone")},ann:{token_of("tablet")}" }, () => {
    for device in ["phone", "tablet"] { connect_worker(device) }
  })
}

test "the silence limit is from a second to half an hour" {
  (limit, is_allowed) = each(("0s", false), ("1s", true), ("30m", true), ("31m", false))
  try_to_start(Farm { flags: ["--silence", limit] }, since => {
    if is_allowed { connect_worker("ann") } else { expect since.exit_codes() == [2] }
  })
}
