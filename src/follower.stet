// The ponds that one connection follows, and the cover lines that wait for it. These are kept apart
// from its notices, so that they take no room in its outbox.
import shared_state { Table, Visitor }
import ./watch { Cover }

// A follower with this many lines waiting for one pond is slow, and the next line replaces them.
// One that keeps up can have a few, since other connections may act before its task has a turn.
const max_backlog = 16

pub data CoverLine { pond_name: Text, cover: Cover, at: MonotonicTime }

pub type Follower {
  pub readonly last_told: Table<Text, Cover> = Table(),          // for each pond that's followed
  pub readonly waiting: Table<Text, List<CoverLine>> = Table(),  // by pond, oldest first
}

pub fn Follower.new() -> Follower { Follower {} }

pub fn Follower.visit_tables(edit self, edit visitor: Visitor) {
  @last_told.visit(edit visitor)
  @waiting.visit(edit visitor)
}

// Whether this follows the pond, and has yet to be told of this cover.
pub fn Follower.is_owed(self, pond_name: Str, cover: Cover) -> Bool {
  @last_told.get(pond_name) is some(told) and told != cover
}

// This starts following the line's pond, if it wasn't followed already.
pub fn Follower.send(edit self, line: CoverLine) {
  @last_told.put(line.pond_name, line.cover)
  edit lines = @waiting.get_or_insert(line.pond_name, [])
  if lines.size >= max_backlog { lines.clear() }
  lines.push(line)
}

pub fn Follower.unfollow(edit self, pond_name: Str) {
  @last_told.remove(pond_name)
  @waiting.remove(pond_name)
}

// The lines come in byte order of their ponds' names.
pub fn Follower.take_lines(edit self) -> List<CoverLine> {
  var lines = List<CoverLine>()
  for name in @waiting.keys().sorted() { lines.extend(@waiting.at(name)) }
  @waiting = Table()
  lines
}
