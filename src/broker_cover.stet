// The broker's commands for trips and following. They only change the board, and so no notice.
part of broker

// This doesn't check the pond, which could bring someone a notice that they wouldn't have had.
pub fn Broker.report_trip(
  edit self,
  edit tx: Tx,
  pond_name: Str,
  id: SessionId,
  report: TripReport,
  now: MonotonicTime,
) {
  claim @keeps_notices(old self)
  claim succeeds
    == ((old @ponds).has(pond_name)
      and (report is :leaving or (old self).call(pond_name) is not none))
  claim if succeeds {
    @board.has_noted(old @board, pond_name, (old self).worker_name(id), report, now)
  }

  if not @ponds.has(pond_name) { fail NoSuchPond {} }
  @board.report_trip(edit tx, pond_name, @worker_name(id), report, now)
}

pub fn Broker.follow(edit self, pond_name: Text?, id: SessionId, now: MonotonicTime) {
  claim @keeps_notices(old self)
  claim fails == (pond_name is some(name) and not (old @ponds).has(name))
  claim every name: Text {
    if @ponds.has(name) and (pond_name is none or pond_name == name) {
      @board.is_line_waiting(id, name)
    } else {
      @board.last_told(id, name) == (old @board).last_told(id, name)
    }
  }

  @board.follow(id, @ponds_meant(pond_name), now)
}

pub fn Broker.unfollow(edit self, pond_name: Text?, id: SessionId) {
  claim @keeps_notices(old self)
  claim fails == (pond_name is some(name) and not (old @ponds).has(name))
  claim every name: Text {
    @board.last_told(id, name)
      == if pond_name is none or pond_name == name {
        none
      } else {
        (old @board).last_told(id, name)
      }
  }

  @board.unfollow(id, @ponds_meant(pond_name))
}

// A command that names no pond applies to them all.
fn Broker.ponds_meant(self, pond_name: Text?) -> List<Text> {
  claim fails == (pond_name is some(name) and not @ponds.has(name))
  claim if succeeds {
    every name: Text {
      result.has(name) == (@ponds.has(name) and (pond_name is none or pond_name == name))
    }
  }

  name = pond_name else return @ponds.keys()
  if not @ponds.has(name) { fail NoSuchPond {} }
  [name]
}

pub fn Broker.has_cover_lines(self, id: SessionId) -> Bool { @board.has_lines(id) }

pub fn Broker.take_cover_lines(
  edit self,
  id: SessionId,
  room: Size,
  size_of: fn(CoverLine) -> Size,
) -> List<CoverLine> {
  claim @keeps_notices(old self) and @board.has_handed_over(old @board, id, result)
  claim result.sum(size_of) > room or every name: Text { not @board.is_line_waiting(id, name) }

  @board.take_lines(id, room, size_of)
}
