// The ponds that one connection follows, and the cover lines that wait for it. These are kept apart
// from its notices, so that they take no room in its outbox.
import shared_state { Table, Visitor }
import ./watch { Cover }

// A follower with this many lines waiting for one pond is slow, and the next line replaces them.
// One that keeps up can have a few, since other connections may act before its task has a turn.
const max_backlog = 16

pub data CoverLine { pond_name: Text, cover: Cover, at: MonotonicTime }

pub type Follower {
  pub readonly last_told: Table<Text, Cover> = Table(),          // for each pond that's followed
  pub readonly waiting: Table<Text, List<CoverLine>> = Table(),  // by pond, oldest first
}
  // Lines wait only for ponds that are followed, and each pond's newest line is never left out.
  claim every name: Text {
    if @waiting.get(name) is some(lines) {
      lines.last() is some(newest)
        and newest.pond_name == name
        and @last_told.get(name) == newest.cover
    }
  }

pub fn Follower.new() -> Follower { Follower {} }

// Whether this is `before` once it has been sent the line. No line is left out unless it's slow.
pub spec fn Follower.was_sent(self, before: Follower, line: CoverLine) -> Bool {
  @last_told.get(line.pond_name) == line.cover
    and @waiting.get(line.pond_name) is some(lines)
    and match before.waiting.get(line.pond_name) {
      some(earlier) if earlier.size < max_backlog => lines == earlier + [line]
      else => lines == [line]
    }
    and @keeps_other_ponds(before, line.pond_name)
}

pub spec fn Follower.keeps_other_ponds(self, before: Follower, pond_name: Text) -> Bool {
  every name: Text {
    name == pond_name
      or (@last_told.get(name) == before.last_told.get(name)
        and @waiting.get(name) == before.waiting.get(name))
  }
}

pub fn Follower.visit_tables(edit self, edit visitor: Visitor) {
  claim every name: Text { @last_told.get(name) == (old @last_told).get(name) }

  @last_told.visit(edit visitor)
  @waiting.visit(edit visitor)
}

// Whether this follows the pond, and has yet to be told of this cover.
pub fn Follower.is_owed(self, pond_name: Str, cover: Cover) -> Bool {
  @last_told.get(pond_name) is some(told) and told != cover
}

// This starts following the line's pond, if it wasn't followed already.
pub fn Follower.send(edit self, line: CoverLine) {
  claim never panics except [shared_state.Table.put]
  claim @was_sent(old self, line)

  @last_told.put(line.pond_name, line.cover)
  edit lines = @waiting.get_or_insert(line.pond_name, [])
  if lines.size >= max_backlog { lines.clear() }
  lines.push(line)
}

pub fn Follower.unfollow(edit self, pond_name: Str) {
  claim not @last_told.has(pond_name) and @keeps_other_ponds(old self, pond_name)

  @last_told.remove(pond_name)
  @waiting.remove(pond_name)
}

// The lines come in byte order of their ponds' names.
pub fn Follower.take_lines(edit self) -> List<CoverLine> {
  claim identical(@last_told, old @last_told)
  claim every name: Text {
    if (old @waiting).get(name) is some(earlier) {
      every line in earlier { result.has(line) }
    }
  }

  var lines = List<CoverLine>()
  names = @waiting.keys().sorted()
  for i, name in names {
    invariant every other: Text {
      if @waiting.get(other) is some(earlier) and not names[i..].has(other) {
        every line in earlier { lines.has(line) }
      }
    }

    lines.extend(@waiting.at(name))
  }

  @waiting = Table()
  lines
}
