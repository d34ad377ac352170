test "a slow follower keeps each pond's newest line, and only a few before it" {
  var follower = Follower()
  at = Clock.monotonic()
  quiet = CoverLine { pond_name: "east", cover: :watched, at }
  follower.send(quiet)
  count = each(1, 16, 17, 1000)
  sent = List.filled_by(count, i => CoverLine { pond_name: "north", cover: :attended("{i}"), at })
  for line in sent { follower.send(line) }

  lines = follower.take_lines()
  kept = lines.size - 1
  expect lines[0] == quiet and lines[1..] == sent.last_items(kept)
  expect if count <= 16 { kept == count } else { 1 <= kept <= 16 }
  expect follower.take_lines().is_empty()
}
