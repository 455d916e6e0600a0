// The terms and lemmas that only the proofs use. Nothing here is compiled.

part of windows

spec fn State.has_same_events(self, before: State<K, Event, Acc>) -> Bool {
  every key: K {
    @lanes.position(key) == before.lanes.position(key)
      and identical(@slices_of(key), before.slices_of(key))
      and @lanes.get(key)?.closing == before.lanes.get(key)?.closing
  }
}

spec fn State.differs_only_at(self, before: State<K, Event, Acc>, key: K) -> Bool {
  every other: K {
    other == key or identical(@lanes.get(other), before.lanes.get(other))
  }
}

spec fn State.alarm_of(self, key: K) -> Int? {
  if @lanes.get(key) is some(lane) { lane.closing.time } else { none }
}

// Whether the key's alarm is in the schedule, if it's set.
spec fn State.is_listed(self, key: K) -> Bool {
  if @lanes.get(key) is some(lane) and lane.closing.time is some(time) {
    identical(@closing.key_at(time, lane.closing.rank), some(key))
  }
}

spec fn State.are_alarms_listed(self) -> Bool {
  every key: K { @is_listed(key) }
}

spec fn State.is_scheduled(self, key: K) -> Bool {
  if @lanes.get(key) is some(lane) {
    lane.closing.time is some(alarm) and @layout.is_due_at(lane.slices, alarm, @horizon())
  }
}

// What holds between calls: every key has an alarm, which isn't due yet.
spec fn State.is_settled(self) -> Bool {
  @are_alarms_listed() and every key: K {
    @is_scheduled(key) and if @alarm_of(key) is some(alarm) { alarm > @horizon() }
  }
}

proof fn settled_keys_are_open<K: Key + Owned + Copy, Event: Owned + Copy, Acc: Owned + Copy>(
  state: State<K, Event, Acc>,
) {
  about state.keeps_only_open_windows()
  claim if state.is_settled() { state.keeps_only_open_windows() }

  prove every key, lane in state.lanes {
    if state.is_settled() {
      (any window: Span { state.is_open(key, window) })
        and state.layout.all_last_until(lane.slices, state.horizon() + 1)
    }
  } by {
    if state.is_settled() and lane.closing.time is some(alarm) {
      layouts.undue_slices_are_open(state.layout, lane.slices, alarm, state.horizon())
    }
  }
}
