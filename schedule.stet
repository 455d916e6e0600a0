// Finds the keys that are due, so that a watermark needn't visit the others.

import sorted { SortedMap }

// A key's place in one schedule. Keys needn't be ordered, so ties go to the lower rank, which has
// to differ for each key.
internal type Alarm { pub readonly rank: Int, pub readonly time: Int? }

internal type Schedule<K: Owned + Copy> { keys: SortedMap<(Int, Int), K> }
  claim @keys.is_valid()

internal data Due<K: Owned + Copy> { time: Int, key: K }

internal fn Alarm.new(rank: Int) -> Alarm { Alarm { rank, time: none } }

internal fn Schedule.new() -> Schedule<K> {
  claim every time: Int {
    every rank: Int { result.key_at(time, rank) is none }
  }

  Schedule { keys: SortedMap.new() }
}

// Sets an alarm, in place of any time that it had.
internal fn Schedule.set(edit self, edit alarm: Alarm, take key: K, time: Int) {
  claim alarm.time == time and alarm.rank == old alarm.rank
  claim every at: Int {
    every rank: Int {
      identical(
        @key_at(at, rank),
        if rank == alarm.rank and at == time {
          some(old key)
        } else if rank == alarm.rank and old alarm.time == at {
          none
        } else {
          (old self).key_at(at, rank)
        },
      )
    }
  }

  @cancel(edit alarm)
  alarm.time = time
  _ = @keys.put((time, alarm.rank), key)
}

// Sets an alarm, unless it's already set to ring by then. It usually is, so `inline` spares most
// events a call.
internal inline fn Schedule.bring_forward(edit self, edit alarm: Alarm, key: read K, time: Int) {
  if alarm.time is some(current) and current <= time { return }
  @set(edit alarm, key, time)
}

// Sets an alarm for this time, or cancels it if there's none.
internal fn Schedule.move(edit self, edit alarm: Alarm, key: read K, time: Int?) {
  if alarm.time == time { return }
  if time is some(at) { @set(edit alarm, key, at) } else { @cancel(edit alarm) }
}

internal fn Schedule.cancel(edit self, edit alarm: Alarm) {
  claim alarm.time is none and alarm.rank == old alarm.rank
  claim every at: Int {
    every rank: Int {
      identical(
        @key_at(at, rank),
        if rank == alarm.rank and old alarm.time == at {
          none
        } else {
          (old self).key_at(at, rank)
        },
      )
    }
  }

  if alarm.time.take() is some(time) { _ = @keys.remove((time, alarm.rank)) }
}

internal fn Schedule.first_time(self) -> Int? {
  claim if result is some(time) {
    any rank: Int { @key_at(time, rank) is not none }
  }

  claim every time: Int {
    every rank: Int {
      @key_at(time, rank) is none or (result is some(first) and first <= time)
    }
  }

  (try @keys.first()).key.0
}

// Returns the first key that's due by this time, and leaves its alarm set.
internal fn Schedule.first_due(self, now: Int) -> K? {
  claim if result is none {
    every time: Int {
      every rank: Int { time > now or @key_at(time, rank) is none }
    }
  } else {
    any time: Int {
      any rank: Int { time <= now and identical(@key_at(time, rank), result) }
    }
  }

  first = try @keys.first()
  if first.key.0 <= now { first.value } else { none }
}

// Returns the last key whose alarm is at or after this time, and leaves its alarm set.
internal fn Schedule.last_from(self, start: Int) -> K? {
  claim if result is none {
    every time: Int {
      every rank: Int { time < start or @key_at(time, rank) is none }
    }
  } else {
    any time: Int {
      any rank: Int { time >= start and identical(@key_at(time, rank), result) }
    }
  }

  last = try @keys.last()
  if last.key.0 >= start { last.value } else { none }
}

// Removes the first key that's due by this time. The caller then has to set or cancel its alarm.
internal fn Schedule.pop_due(edit self, now: Int) -> Due<K>? {
  claim if result is some(due) {
    due.time <= now and any rank: Int { @has_only_lost(old self, due, rank) }
  } else {
    identical(self, old self) and every time: Int {
      every rank: Int { time > now or @key_at(time, rank) is none }
    }
  }

  if (try @keys.first()).key.0 > now { return none }
  entry = try @keys.pop_first()
  Due { time: entry.key.0, key: take entry.value }
}

// The key whose alarm has this time and rank, if there is one.
internal spec fn Schedule.key_at(self, time: Int, rank: Int) -> K? {
  opaque
  @keys.value_of((time, rank))
}

internal spec fn Schedule.has_only_lost(
  self,
  before: Schedule<K>,
  due: Due<K>,
  lost_rank: Int,
) -> Bool {
  identical(before.key_at(due.time, lost_rank), some(due.key)) and every time: Int {
    every rank: Int {
      identical(
        @key_at(time, rank),
        if time == due.time and rank == lost_rank { none } else { before.key_at(time, rank) },
      )
    }
  }
}

// Whether this alarm is in the schedule under this key, if it's set.
internal spec fn Schedule.lists(self, alarm: Alarm, key: K) -> Bool {
  if alarm.time is some(time) { identical(@key_at(time, alarm.rank), some(key)) }
}
