// Every pond's watch, and the connections that follow them. It's told each pond's alert, and never
// sees a subscription or an outbox, so nothing here can change a notice.
import shared_state { Table, Tx, Visitor }
import ./follower { CoverLine, Follower }
import ./session { SessionId, mail_signal }
import ./trip { TripReport }
import ./watch { Alert, Cover, Watch }

pub type Followers = Table<SessionId, Follower>

pub type Board {
  pub readonly watches: Table<Text, Watch> = Table(),
  pub readonly followers: Followers = Table(),
}
  // Every follower's latest line for a pond is that pond's cover.
  claim every id: SessionId {
    every name: Text {
      if @last_told(id, name) is some(cover) { @watches.get(name)?.cover == cover }
    }
  }

// It's none unless the session follows the pond.
pub spec fn Board.last_told(self, id: SessionId, pond_name: Text) -> Cover? {
  @followers.get(id)?.last_told.get(pond_name)
}

pub spec fn Board.is_line_waiting(self, id: SessionId, pond_name: Text) -> Bool {
  @followers.get(id) is some(follower) and follower.waiting.has(pond_name)
}

// Whether the watches are for the same ponds, with the same alerts and calls.
pub spec fn Board.keeps_calls(self, before: Board) -> Bool {
  every name: Text {
    @watches.get(name)?.alert == before.watches.get(name)?.alert
      and identical(@watches.get(name)?.call, before.watches.get(name)?.call)
  }
}

pub spec fn Board.keeps_following(self, before: Board) -> Bool {
  every id: SessionId {
    every name: Text {
      (@last_told(id, name) is none) == (before.last_told(id, name) is none)
    }
  }
}

// Whether only this pond's watch has changed, its cover is current, and that has been announced.
pub spec fn Board.has_announced(self, before: Board, pond_name: Text, now: MonotonicTime) -> Bool {
  @watches.get(pond_name) is some(watch)
    and watch.is_current(now)
    and is_announced(@followers, before.followers, CoverLine {
      pond_name,
      cover: watch.cover,
      at: now,
    })
    and every name: Text {
      name == pond_name or identical(@watches.get(name), before.watches.get(name))
    }
}

// Whether the line went to just those who follow its pond and were last told something else.
spec fn is_announced(after: Followers, before: Followers, line: CoverLine) -> Bool {
  every id: SessionId { is_told(after.get(id), before.get(id), line) }
}

spec fn is_told(after: Follower?, before: Follower?, line: CoverLine) -> Bool {
  earlier = before else return after is none
  is_news = earlier.last_told.get(line.pond_name) is some(told) and told != line.cover
  after is some(later)
    and if is_news { later.was_sent(earlier, line) } else { identical(later, earlier) }
}

// Whether the pond's call has been opened, kept or ended as the alert needs.
pub spec fn Board.has_updated(
  self,
  before: Board,
  pond_name: Text,
  alert: Alert,
  now: MonotonicTime,
) -> Bool {
  @has_announced(before, pond_name, now)
    and @watches.get(pond_name) is some(watch)
    and before.watches.get(pond_name) is some(earlier)
    and watch.alert == alert
    and watch.continues(earlier, now)
}

// Whether the worker's trip at this pond is now as they've reported it, and nobody else's changed.
pub spec fn Board.has_noted(
  self,
  before: Board,
  pond_name: Text,
  worker: Text,
  report: TripReport,
  now: MonotonicTime,
) -> Bool {
  @has_announced(before, pond_name, now)
    and @watches.get(pond_name) is some(watch)
    and before.watches.get(pond_name) is some(earlier)
    and watch.has_noted(earlier, worker, report, now)
}

// Whether each line that was waiting for the session is in `lines` or is waiting still, and no call
// or following has changed.
pub spec fn Board.has_handed_over(self, before: Board, id: SessionId, lines: [CoverLine]) -> Bool {
  @keeps_calls(before)
    and @keeps_following(before)
    and if before.followers.get(id) is some(earlier) {
      @followers.get(id) is some(later) and later.has_handed_over(earlier, lines)
    }
}

pub fn Board.new(pond_names: [Text]) -> Board {
  claim every name: Text {
    result.watches.get(name)?.alert
      == if pond_names.has(name) { some(Alert.unwatched) } else { none }
  }

  var watches = Table<Text, Watch>()
  for name in pond_names { watches.put(name, Watch()) }
  Board { watches }
}

pub fn Board.visit_tables(edit self, edit visitor: Visitor) {
  @watches.visit(edit visitor)
  prove every name: Text { @watches.get(name)?.cover == (old @watches).get(name)?.cover }
  @followers.visit_with_rows(edit visitor, Follower.visit_tables)
  prove every id: SessionId { @followers.has(id) == (old @followers).has(id) }
  prove every id: SessionId {
    every name: Text { @last_told(id, name) == (old self).last_told(id, name) }
  }
}

// This is called once a command or a check has finished with the pond.
pub fn Board.update(edit self, edit tx: Tx, pond_name: Str, alert: Alert, now: MonotonicTime) {
  proved require @watches.has(pond_name)
  claim never panics except [shared_state.Table.put]
  claim @has_updated(old self, pond_name, alert, now) and @keeps_following(old self)

  // Most readings change nothing here, and an edit would copy the row.
  if @watches.at(pond_name).alert == alert and not @watches.at(pond_name).has_news(now) { return }

  edit watch = @watches.at_to_edit(pond_name)
  watch.update(alert, now)
  announce(edit @followers, edit tx, CoverLine { pond_name, cover: watch.cover, at: now })
}

pub fn Board.report_trip(
  edit self,
  edit tx: Tx,
  pond_name: Str,
  worker: Str,
  report: TripReport,
  now: MonotonicTime,
) {
  proved require @watches.has(pond_name)
  claim fails == ((old @watches).get(pond_name)?.call is none and report is not :leaving)
  claim if fails {
    identical(@followers, old @followers) and @keeps_calls(old self)
  }

  claim if succeeds { @has_noted(old self, pond_name, worker, report, now) }

  edit watch = @watches.at_to_edit(pond_name)
  watch.report_trip(worker, report, now)
  announce(edit @followers, edit tx, CoverLine { pond_name, cover: watch.cover, at: now })
}

// Sends the lines that time alone has changed.
pub fn Board.check(edit self, edit tx: Tx, now: MonotonicTime) {
  claim never panics except [shared_state.Table.put]
  claim @keeps_calls(old self) and @keeps_following(old self)
  claim every name: Text {
    if @watches.get(name) is some(watch) { watch.is_current(now) }
  }

  names = @watches.keys_where((_, watch) => watch.has_news(now))
  prove every name in names { @watches.has(name) }
  for i, name in names {
    invariant @keeps_calls(old self) and @keeps_following(old self)
    invariant every other: Text {
      if @watches.get(other) is some(watch) { watch.is_current(now) or names[i..].has(other) }
    }

    @update(edit tx, name, @watches.at(name).alert, now)
  }
}

// This brings each pond's current line, even if it was followed already.
pub fn Board.follow(edit self, id: SessionId, pond_names: [Text], now: MonotonicTime) {
  claim identical(@watches, old @watches)
  claim every other: SessionId {
    other == id or identical(@followers.get(other), (old @followers).get(other))
  }

  claim every name: Text {
    if pond_names.has(name) {
      @is_line_waiting(id, name)
    } else {
      @last_told(id, name) == (old self).last_told(id, name)
    }
  }

  edit follower = @followers.get_or_insert(id, Follower())
  for name in pond_names {
    follower.send(CoverLine { pond_name: name, cover: @watches.at(name).cover, at: now })
  }
}

pub fn Board.unfollow(edit self, id: SessionId, pond_names: [Text]) {
  claim identical(@watches, old @watches)
  claim every other: SessionId {
    other == id or identical(@followers.get(other), (old @followers).get(other))
  }

  claim every name: Text {
    @last_told(id, name) == if pond_names.has(name) { none } else { (old self).last_told(id, name) }
  }

  edit follower = @followers.get_to_edit(id) else return
  spec before = follower
  for i, name in pond_names {
    invariant every other: Text {
      follower.last_told.get(other)
        == if pond_names[..i].has(other) { none } else { before.last_told.get(other) }
    }

    follower.unfollow(name)
  }
}

pub fn Board.remove_follower(edit self, id: SessionId) { @followers.remove(id) }

pub fn Board.has_lines(self, id: SessionId) -> Bool {
  @followers.get(id) is some(follower) and not follower.waiting.is_empty()
}

pub fn Board.take_lines(
  edit self,
  id: SessionId,
  room: Size,
  size_of: fn(CoverLine) -> Size,
) -> List<CoverLine> {
  claim @has_handed_over(old self, id, result)
  claim result.sum(size_of) > room or every name: Text { not @is_line_waiting(id, name) }

  edit follower = @followers.get_to_edit(id) else return []
  follower.take_lines(room, size_of)
}

fn announce(edit followers: Followers, edit tx: Tx, line: CoverLine) {
  claim never panics except [shared_state.Table.put]
  claim is_announced(followers, old followers, line)

  owed = followers_owed(followers, line)
  for i, id in owed {
    invariant every other: SessionId {
      if owed[i..].has(other) {
        identical(followers.get(other), (old followers).get(other))
      } else {
        is_told(followers.get(other), (old followers).get(other), line)
      }
    }

    followers.at_to_edit(id).send(line)
    tx.wake_all(mail_signal(id))
  }
}

fn followers_owed(followers: Followers, line: CoverLine) -> List<SessionId> {
  claim every id in result {
    followers.get(id) is some(follower) and follower.is_owed(line.pond_name, line.cover)
  }

  claim every id: SessionId {
    if followers.get(id) is some(follower) and follower.is_owed(line.pond_name, line.cover) {
      result.has(id)
    }
  }

  claim every j in 0..result.size {
    every i in 0..j { result[i] != result[j] }
  }

  followers.keys_where((_, follower) => follower.is_owed(line.pond_name, line.cover))
}
