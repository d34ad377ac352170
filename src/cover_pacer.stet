// Paces the cover lines that are written to one worker. What has been written can't be overtaken,
// so a flood of trips would otherwise pile up ahead of their next warning, and could get them cut
// off as stuck. Notices and replies aren't paced.
//
// A connection's *room* is what's left of 16 KB after the bytes that are on its way to the worker.
// Each time around its loop, the worker's task does this:
// 1. It waits for a line or for mail, inside `wait`, which also ends once there are cover lines to
//    write. While there's no room, nothing says when there will be, so `wait` polls the socket.
// 2. It writes what `take_what_fits` returns, and flushes, so that those bytes count as on their
//    way.
//
// The other lines are *held back*, in the worker's `Follower`. That decides which ponds go first,
// and keeps only the newest lines of each. Before a goodbye, the task calls `take_all` instead.
import net
import shared_state
import tasks
import ./broker { Shared }
import ./protocol
import ./session { SessionId, mail_signal }

const max_unacked_bytes = 16 << 10

// A fast link clears within moments, and a long wait for each helping of lines would slow it down.
const min_poll_interval = 1ms
const max_poll_interval = 100ms

pub type CoverPacer { socket: net.ConnId, id: SessionId }

pub fn CoverPacer.new(socket: net.ConnId, id: SessionId) -> CoverPacer { CoverPacer { socket, id } }

// One wait by the worker's task, which is for room if lines were held back as it began, and
// otherwise for lines.
pub type Wait { pacer: CoverPacer, is_for_room: Bool }

pub fn Wait.is_over(self) -> Bool {
  if @is_for_room { not @pacer.is_holding_back() } else { @pacer.has_lines() }
}

// Runs `read`, which has to ask whether its wait is over each time that the mail signal wakes it.
// It's inline because it runs for every line that a worker sends.
pub inline fn CoverPacer.wait<E>(self, read: fn(Wait) -> List<u8>? fails E) -> List<u8>? {
  wait = Wait { pacer: self, is_for_room: @is_holding_back() }
  if wait.is_for_room {
    tasks.cancel_when(() => read(wait), () => @keep_waking())
  } else {
    read(wait)
  }
}

pub fn CoverPacer.take_what_fits(self) -> Text {
  if @has_lines() and @room() is some(room) { @take_lines(room) } else { "" }
}

// No notice can follow a goodbye, so there's no need to hold anything back from one.
pub fn CoverPacer.take_all(self) -> Text { @take_lines(Size.largest()) }

// It's none if more than the limit is on its way already.
fn CoverPacer.room(self) -> Size? { Size.of(max_unacked_bytes - Net.unacked_bytes(@socket)) }

fn CoverPacer.has_lines(self) -> Bool {
  shared_state.read(Shared, state => state.has_cover_lines(@id))
}

fn CoverPacer.is_holding_back(self) -> Bool { @has_lines() and @room() is none }

fn CoverPacer.keep_waking(self) {
  var interval = min_poll_interval
  while tasks.sleep(interval) is :woke {
    mail_signal(@id).wake_all()
    interval = min(interval * 2, max_poll_interval)
  }
}

fn CoverPacer.take_lines(self, room: Size) -> Text {
  lines = shared_state.change(
    Shared,
    (state, _) => state.take_cover_lines(@id, room, line => protocol.cover_line(line).size),
  )
  lines.map(line => protocol.cover_line(line)).join("")
}
