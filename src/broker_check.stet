// The check each second, which finds what time alone has changed: a crossing that has come within
// someone's lead time, a probe that has fallen silent, a call that's overdue or a trip that has
// lapsed.
part of broker

const check_interval = 1s

// Sends the notices that fall due between readings, until the server stops. A panic here ends the
// process, which workers would notice, where a broker that had stopped checking would look calm.
pub fn keep_checking() {
  while tasks.sleep(check_interval) is :woke {
    now = Clock.monotonic()
    shared_state.change(Shared, (broker, tx) => broker.check_ponds(edit tx, now))
  }
}

pub fn Broker.check_ponds(edit self, edit tx: Tx, now: MonotonicTime) {
  // A panic here would end the broker. The exception is a table that has no room for another row.
  claim never panics except [shared_state.Table.put]

  claim @keeps_readings(old self)
  claim every name: Text {
    if @ponds.get(name) is some(pond) { pond.is_everyone_informed(now) }
  }

  claim @keeps_mail(old self)
  claim every name: Text {
    every id: SessionId { @has_caught_up(old self, id, name, now) }
  }

  claim every name: Text { @has_checked(old self, name, now) }
  claim every name: Text {
    if @board.watches.get(name) is some(watch) { watch.is_current(now) }
  }

  claim @board.keeps_following(old @board)

  // A pond that's in trouble for anyone is never left to itself without its followers being told.
  claim every name: Text {
    if @ponds.get(name) is some(pond)
        and pond.has_status(status => status is :low | :falling | :unknown) {
      @call(name) is some(call)
        and if now - call.opened_at >= 5m and is_nobody_coming(call.trips, now) {
          every id: SessionId { @board.last_told(id, name) is none | some(:unanswered) }
        }
    }
  }

  @check_subscriptions(edit tx, now)
  spec checked = self
  @board.check(edit tx, now)
  prove every name: Text {
    every id: SessionId {
      @has_caught_up(old self, id, name, now) == checked.has_caught_up(old self, id, name, now)
    }
  }
}

fn Broker.check_subscriptions(edit self, edit tx: Tx, now: MonotonicTime) {
  claim never panics except [shared_state.Table.put]
  claim @keeps_readings(old self) and @keeps_mail(old self) and @board.keeps_following(old @board)
  claim every name: Text {
    if @ponds.get(name) is some(pond) {
      pond.is_everyone_informed(now) and @has_checked(old self, name, now)
    }
  }

  claim every name: Text {
    every id: SessionId { @has_caught_up(old self, id, name, now) }
  }

  prove every name: Text { @is_untouched_or_checked(self, name, now) } by {
    starts_untouched(self, name, now)
  }

  names = @ponds_with_news(now)
  for i, name in names {
    invariant @board.keeps_following(old @board)
    invariant every other: Text { @is_untouched_or_checked(old self, other, now) }

    invariant @keeps_readings(old self)
    invariant every other: Text {
      if @ponds.get(other) is some(pond) { pond.is_everyone_informed(now) or names[i..].has(other) }
    }

    invariant @keeps_mail(old self)
    invariant every other: Text {
      every id: SessionId { @has_caught_up(old self, id, other, now) }
    }

    spec before = self
    @check_pond(edit tx, name, now)
    prove every other: Text {
      every id: SessionId { @has_caught_up(old self, id, other, now) }
    } by {
      stays_caught_up(old self, before, self, name, other, id, now)
    }

    prove every other: Text { @is_untouched_or_checked(old self, other, now) } by {
      stays_checked(old self, before, self, name, other, now)
    }
  }
}

fn Broker.ponds_with_news(self, now: MonotonicTime) -> List<Text> {
  claim every name in result { @ponds.has(name) }
  claim every name: Text {
    if @ponds.get(name) is some(pond) { pond.is_everyone_informed(now) or result.has(name) }
  }

  @ponds.keys_where((_, pond) => pond.has_news(now))
}

fn Broker.check_pond(edit self, edit tx: Tx, pond_name: Str, now: MonotonicTime) {
  proved require @ponds.has(pond_name)
  claim never panics except [shared_state.Table.put]
  claim @keeps_mail(old self) and @board.keeps_following(old @board)
  claim @ponds.get(pond_name) is some(pond) and pond.is_everyone_informed(now)
  claim @has_checked(old self, pond_name, now) and @has_updated_cover(old self, pond_name, now)
  claim @keeps_other_ponds(old self, pond_name)
  claim @keeps_readings(old self)
  claim every id: SessionId {
    @has_told(old self, id, pond_name, (old self).subscription(pond_name, id), false, now)
  }

  @change_pond(edit tx, pond_name, now, pond => pond.check(now)) catch NoSuchPond(_) {
    panic("only the broker's own ponds are checked")
  }
}
