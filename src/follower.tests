test "a slow follower keeps each pond's newest line, and only a few before it" {
  var follower = Follower()
  at = Clock.monotonic()
  quiet = CoverLine { pond_name: "east", cover: :watched, at }
  follower.send(quiet)
  count = each(1, 16, 17, 1000)
  sent = List.filled_by(count, i => CoverLine { pond_name: "north", cover: :attended("{i}"), at })
  for line in sent { follower.send(line) }

  lines = follower.take_lines(room: 100, _ => 1)
  kept = lines.size - 1
  expect lines[0] == quiet and lines[1..] == sent.last_items(kept)
  expect if count <= 16 { kept == count } else { 1 <= kept <= 16 }
  expect follower.take_lines(room: 100, _ => 1).is_empty()
}

fn send_to(edit follower: Follower, pond_names: [Str]) {
  at = Clock.monotonic()
  for pond_name in pond_names { follower.send(CoverLine { pond_name, cover: :watched, at }) }
}

fn take_names(edit follower: Follower, room: Size) -> List<Text> {
  follower.take_lines(room, _ => 10).map(line => line.pond_name)
}

test "ponds take turns when room is short, and go in order again once nothing is waiting" {
  var follower = Follower()
  send_to(edit follower, ["d", "c", "b", "a"])
  expect take_names(edit follower, room: 10) == ["a", "b"]
  send_to(edit follower, ["a", "b"])
  expect take_names(edit follower, room: 0) == ["c"]
  if each(true, false) {
    expect take_names(edit follower, room: 20) == ["d", "a", "b"]
  } else {
    for name in ["a", "b", "d"] { follower.unfollow(name) }
  }

  send_to(edit follower, ["d", "a"])
  expect take_names(edit follower, room: 10) == ["a", "d"]
}
