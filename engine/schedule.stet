// Finds the keys that are due, so that a watermark needn't visit the others.

import sorted { SortedMap }

// A key's place in one schedule. Keys needn't be ordered, so ties go to the lower rank, which has
// to differ for each key.
pub type Alarm { rank: Int, time: Int? }

pub type Schedule<K: Owned + Copy> { keys: SortedMap<(Int, Int), K> }

pub data Due<K: Owned + Copy> { time: Int, key: K }

pub fn Alarm.new(rank: Int) -> Alarm { Alarm { rank, time: none } }

pub fn Schedule.new() -> Schedule<K> { Schedule { keys: SortedMap.new() } }

// Sets an alarm, in place of any time that it had.
pub fn Schedule.set(edit self, edit alarm: Alarm, take key: K, time: Int) {
  @cancel(edit alarm)
  alarm.time = time
  _ = @keys.put((time, alarm.rank), key)
}

// Sets an alarm, unless it's already set to ring by then.
pub fn Schedule.bring_forward(edit self, edit alarm: Alarm, key: read K, time: Int) {
  if alarm.time is some(current) and current <= time { return }
  @set(edit alarm, key, time)
}

pub fn Schedule.cancel(edit self, edit alarm: Alarm) {
  if alarm.time.take() is some(time) { _ = @keys.remove((time, alarm.rank)) }
}

// Removes the first key that's due by this time. The caller then has to set or cancel its alarm.
pub fn Schedule.pop_due(edit self, now: Int) -> Due<K>? {
  if (try @keys.first()).key.0 > now { return none }
  entry = try @keys.pop_first()
  Due { time: entry.key.0, key: take entry.value }
}
