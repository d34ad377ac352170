// The ponds that one connection follows, and the cover lines that wait for it. These are kept apart
// from its notices, so that they take no room in its outbox.
import shared_state { Table, Visitor }
import ./watch { Cover }

// A follower with this many lines waiting for one pond is slow, and the next line replaces them.
// One that keeps up can have a few, since other connections may act before its task has a turn.
const max_backlog = 16

pub data CoverLine { pond_name: Text, cover: Cover, at: MonotonicTime }

pub type Follower {
  pub readonly last_told: Table<Text, Cover> = Table(),  // for each pond that's followed
  pub readonly waiting: Table<Text, List<CoverLine>> = Table(),  // by pond, oldest first
  next_turn: Text = "",  // the pond at which the room ran out, if it did
}
  // Lines wait only for ponds that are followed, and each pond's newest line is never left out.
  claim every name: Text {
    if @waiting.get(name) is some(lines) {
      lines.size <= max_backlog
        and lines.last() is some(newest)
        and newest.pond_name == name
        and @last_told.get(name) == newest.cover
    }
  }

pub fn Follower.new() -> Follower { Follower {} }

// Whether this is `before` once it has been sent the line. No line is left out unless it's slow.
pub spec fn Follower.was_sent(self, before: Follower, line: CoverLine) -> Bool {
  @last_told.get(line.pond_name) == line.cover
    and @waiting.get(line.pond_name) is some(lines)
    and match before.waiting.get(line.pond_name) {
      some(earlier) if earlier.size < max_backlog => lines == earlier + [line]
      else => lines == [line]
    }
    and @keeps_other_ponds(before, line.pond_name)
}

pub spec fn Follower.keeps_other_ponds(self, before: Follower, pond_name: Text) -> Bool {
  every name: Text {
    name == pond_name
      or (@last_told.get(name) == before.last_told.get(name)
        and @waiting.get(name) == before.waiting.get(name))
  }
}

pub fn Follower.visit_tables(edit self, edit visitor: Visitor) {
  claim every name: Text { @last_told.get(name) == (old @last_told).get(name) }

  @last_told.visit(edit visitor)
  @waiting.visit(edit visitor)
}

// Whether this follows the pond, and has yet to be told of this cover.
pub fn Follower.is_owed(self, pond_name: Str, cover: Cover) -> Bool {
  @last_told.get(pond_name) is some(told) and told != cover
}

// This starts following the line's pond, if it wasn't followed already.
pub fn Follower.send(edit self, line: CoverLine) {
  claim never panics except [shared_state.Table.put]
  claim @was_sent(old self, line)

  @last_told.put(line.pond_name, line.cover)
  edit lines = @waiting.get_or_insert(line.pond_name, [])
  if lines.size >= max_backlog { lines.clear() }
  lines.push(line)
}

pub fn Follower.unfollow(edit self, pond_name: Str) {
  claim not @last_told.has(pond_name) and @keeps_other_ponds(old self, pond_name)

  @last_told.remove(pond_name)
  @waiting.remove(pond_name)
  if @waiting.is_empty() { @next_turn = "" }
}

// Whether `lines` has all that were waiting for each pond, or else they're all waiting still.
pub spec fn Follower.has_handed_over(self, before: Follower, lines: [CoverLine]) -> Bool {
  every name: Text {
    @waiting.get(name) == before.waiting.get(name)
      or (not @waiting.has(name)
        and before.waiting.get(name) is some(earlier)
        and every line in earlier { lines.has(line) })
  }
}

// Takes one pond's lines after another, until their sizes add up to more than `room`. The ponds go
// in byte order of their names, and the next call carries on from where this one had to stop. So
// the first ponds can't keep the last ones waiting, however busy they are.
pub fn Follower.take_lines(
  edit self,
  room: Size,
  size_of: fn(CoverLine) -> Size,
) -> List<CoverLine> {
  claim identical(@last_told, old @last_told) and @has_handed_over(old self, result)
  claim result.sum(size_of) > room or every name: Text { not @waiting.has(name) }

  // However many ponds have lines waiting, no more than one pond's go past the room.
  claim any fitting in 0..=result.size {
    result[..fitting].sum(size_of) <= room and result.size - fitting <= max_backlog
  }

  var lines = List<CoverLine>(), size = 0
  names = @waiting.keys().sorted_by(name => (name < @next_turn, name[..]))
  spec var fitted = 0
  for i, name in names {
    invariant size == lines.sum(size_of) and @has_handed_over(old self, lines)
    invariant every other: Text { not @waiting.has(other) or names[i..].has(other) }
    invariant 0 <= fitted <= lines.size <= fitted + max_backlog
      and lines[..fitted].sum(size_of) <= room

    if size > room {
      @next_turn = name
      return lines
    }

    spec fitted = lines.size
    size += @waiting.at(name).sum(size_of)
    lines.extend(@waiting.at(name))
    @waiting.remove(name)
  }

  @next_turn = ""
  lines
}
