// Every pond's watch, and the connections that follow them. It's told each pond's alert, and never
// sees a subscription or an outbox, so nothing here can change a notice.
import shared_state { Table, Tx, Visitor }
import ./follower { CoverLine, Follower }
import ./pond { SessionId }
import ./session { mail_signal }
import ./trip { TripReport }
import ./watch { Alert, Cover, Watch }

pub type Followers = Table<SessionId, Follower>

pub type Board {
  pub readonly watches: Table<Text, Watch> = Table(),
  pub readonly followers: Followers = Table(),
}

pub fn Board.new(pond_names: [Text]) -> Board {
  var watches = Table<Text, Watch>()
  for name in pond_names { watches.put(name, Watch()) }
  Board { watches }
}

pub fn Board.visit_tables(edit self, edit visitor: Visitor) {
  @watches.visit(edit visitor)
  @followers.visit_with_rows(edit visitor, Follower.visit_tables)
}

// This is called once a command or a check has finished with the pond.
pub fn Board.update(edit self, edit tx: Tx, pond_name: Str, alert: Alert, now: MonotonicTime) {
  // Most readings change nothing here, and an edit would copy the row.
  if @watches.at(pond_name).alert == alert and not @watches.at(pond_name).has_news(now) { return }

  edit watch = @watches.at_to_edit(pond_name)
  watch.update(alert, now)
  announce(edit @followers, edit tx, CoverLine { pond_name, cover: watch.cover, at: now })
}

pub fn Board.report_trip(
  edit self,
  edit tx: Tx,
  pond_name: Str,
  worker: Str,
  report: TripReport,
  now: MonotonicTime,
) {
  edit watch = @watches.at_to_edit(pond_name)
  watch.report_trip(worker, report, now)
  announce(edit @followers, edit tx, CoverLine { pond_name, cover: watch.cover, at: now })
}

// Sends the lines that time alone has changed.
pub fn Board.check(edit self, edit tx: Tx, now: MonotonicTime) {
  for name in @watches.keys_where((_, watch) => watch.has_news(now)) {
    @update(edit tx, name, @watches.at(name).alert, now)
  }
}

// This brings each pond's current line, even if it was followed already.
pub fn Board.follow(edit self, id: SessionId, pond_names: [Text], now: MonotonicTime) {
  edit follower = @followers.get_or_insert(id, Follower())
  for name in pond_names {
    follower.send(CoverLine { pond_name: name, cover: @watches.at(name).cover, at: now })
  }
}

pub fn Board.unfollow(edit self, id: SessionId, pond_names: [Text]) {
  edit follower = @followers.get_to_edit(id) else return
  for name in pond_names { follower.unfollow(name) }
}

pub fn Board.remove_follower(edit self, id: SessionId) { @followers.remove(id) }

pub fn Board.has_lines(self, id: SessionId) -> Bool {
  @followers.get(id) is some(follower) and not follower.waiting.is_empty()
}

pub fn Board.take_lines(edit self, id: SessionId) -> List<CoverLine> {
  edit follower = @followers.get_to_edit(id) else return []
  follower.take_lines()
}

fn announce(edit followers: Followers, edit tx: Tx, line: CoverLine) {
  for id in followers.keys_where((_, follower) => follower.is_owed(line.pond_name, line.cover)) {
    followers.at_to_edit(id).send(line)
    tx.wake_all(mail_signal(id))
  }
}
