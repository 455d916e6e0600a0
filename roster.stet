// The open sources, kept so that no call has to visit them all to find the slowest, or those that
// have timed out or whose silence is canceled.

import ./peak { Peak }
import ./rewinds { Rewinds }
import ./schedule { Alarm, Schedule }
import ./windows { BadCheckpoint, Length, SavedSource, Silence }

// Earlier than any Moment, in microseconds.
const before_all = -(1 << 61)

// All that's known of a source but its name.
internal data Status { progress: Moment?, timeout: Length?, silence: Silence }

// The time that this source keeps the watermark from passing, unless it's idle.
fn Status.hold(self) -> Int? {
  if @silence == :idle { return none }
  @progress?.micros() else before_all
}

// The earliest clock time that would change its silence. This isn't a Moment, since a long timeout
// can put it after the last one.
fn Status.deadline(self) -> Int? {
  timeout = try @timeout
  match @silence {
    :just_heard => before_all
    :since(start) => start.micros() + timeout.micros()
    :idle => none
  }
}

// The latest clock time that would cancel its silence.
fn Status.rewind(self) -> Int? {
  :since(start) = @silence else return none
  start.micros() - (try @timeout).micros()
}

// An alarm's rank says in which order the sources were opened.
type Entry { status: Status, hold: Alarm, deadline: Alarm, rewind: Alarm }

internal type Roster {
  entries: Map<Text, Entry>,
  entries_peak: Peak,
  next_rank: Int,
  holds: Schedule<Text>,
  deadlines: Schedule<Text>,
  rewinds: Rewinds,
}
  // No two sources share a rank.
  claim every _, entry in @entries { entry.deadline.rank == entry.hold.rank < @next_rank }
  claim every _, entry in @entries { entry.rewind.rank == entry.hold.rank }
  claim every name, entry in @entries {
    every other_name, other in @entries { name == other_name or entry.hold.rank != other.hold.rank }
  }

  // Each source's alarms are set for the times that its status calls for.
  claim every _, entry in @entries {
    entry.hold.time == entry.status.hold() and entry.deadline.time == entry.status.deadline()
  }
  claim every _, entry in @entries { @rewinds.covers(entry.rewind, entry.status.rewind()) }

  // Each schedule has just the sources' alarms of its kind.
  claim has_just(@holds, @entries, entry => entry.hold)
  claim has_just(@deadlines, @entries, entry => entry.deadline)
  claim has_just(@rewinds.schedule, @entries, entry => entry.rewind)

internal fn Roster.new() -> Roster {
  claim result.is_empty()

  Roster {
    entries: Map(),
    entries_peak: Peak.new(),
    next_rank: 0,
    holds: Schedule.new(),
    deadlines: Schedule.new(),
    rewinds: Rewinds.new(),
  }
}

internal fn Roster.is_empty(self) -> Bool { @entries.is_empty() }

internal fn Roster.get(self, name: Text) -> Status? { @entries.get(name)?.status }

// Sets a source's status. One that wasn't open becomes the newest.
internal fn Roster.put(edit self, name: Text, status: Status) {
  claim @get(name) == status and @differs_only_at(old self, name)
  claim @rewinds.is_scheduled() == (old @rewinds).is_scheduled()

  alarm = Alarm.new(@next_rank)
  edit entry =
    @entries.get_or_insert(name, Entry { status, hold: alarm, deadline: alarm, rewind: alarm })
  if entry.hold.rank == @next_rank { @next_rank += 1 }
  entry.status = status
  @holds.move(edit entry.hold, name, status.hold())
  @deadlines.move(edit entry.deadline, name, status.deadline())
  @rewinds.move(edit entry.rewind, name, status.rewind())
}

// Returns false if the source wasn't open.
internal fn Roster.remove(edit self, name: Text) -> Bool {
  claim result == ((old self).get(name) is not none) and (result or identical(self, old self))
  claim @get(name) is none and @differs_only_at(old self, name)

  var entry = @entries.swap_remove(name) else return false
  @holds.cancel(edit entry.hold)
  @deadlines.cancel(edit entry.deadline)
  @rewinds.move(edit entry.rewind, name, none)
  @entries_peak.trim(edit @entries, removed: 1)
  true
}

// Starts the silence of the sources that were just heard from, and idles those that have timed out.
// A silence that started a whole timeout after this time is canceled, and waits for the next.
internal fn Roster.advance_clock(edit self, now: Moment) {
  claim @has_seen_clock(old self, now)

  while @deadlines.first_due(now.micros()) is some(name) {
    invariant every other: Text {
      @get(other) == (old self).get(other)
        or (@get(other) == (old self).after_clock(other, now)
          and @get(other)?.silence != :just_heard)
    }

    status = @get(name) else panic("a scheduled source is open")
    silence: Silence = if status.silence == :just_heard { :since(now) } else { :idle }
    @put(name, Status { ..status, silence })
  }

  @cancel_silences(now)
}

fn Roster.cancel_silences(edit self, now: Moment) {
  claim every name: Text { @get(name) == (old self).after_rewind(name, now) }

  if not @rewinds.may_be_due(now.micros()) { return }
  if not @rewinds.is_scheduled() { @schedule_rewinds() }
  while @rewinds.schedule.last_from(now.micros()) is some(name) {
    invariant @rewinds.is_scheduled()
    invariant every other: Text {
      @get(other) == (old self).get(other) or @get(other) == (old self).after_rewind(other, now)
    }

    status = @get(name) else panic("a scheduled source is open")
    @put(name, Status { ..status, silence: :just_heard })
  }
}

fn Roster.schedule_rewinds(edit self) {
  claim @rewinds.is_scheduled() and every name: Text { @get(name) == (old self).get(name) }

  @rewinds.start_schedule()
  for name, edit entry in @entries {
    invariant @rewinds.is_scheduled() and every other, listed in @entries {
      _rest.has(other) or listed.rewind.time == listed.status.rewind()
    }

    @rewinds.move(edit entry.rewind, name, entry.status.rewind())
  }
}

// Returns the earliest progress of the active sources, unless there are none or one has no
// progress.
internal fn Roster.slowest(self) -> Moment? {
  claim every time: Moment {
    @have_reached(time) == (result is some(earliest) and time <= earliest)
  }

  first = @holds.first_time()
  prove every name: Text {
    if @get(name) is some(status) and status.hold() is some(hold) {
      first is some(earliest) and earliest <= hold
    }
  }

  prove first is none or any name: Text { @get(name) is some(status) and status.hold() == first }
  Moment.checked_from_micros(try first)
}

// Returns the sources, oldest first.
internal fn Roster.saved(self) -> List<SavedSource> {
  claim @is_saved_in(result) and have_different_names(result)

  var positions = List.filled_by(@entries.size, position => position)
  positions.sort_by_int(position => @entries.value_at(position).hold.rank)
  prove every position in 0..@entries.size { positions.has(position) }

  positions.map(position => {
    Status { progress, timeout, silence } = @entries.value_at(position).status
    SavedSource { name: @entries.key_at(position), progress, timeout, silence }
  })
}

internal fn Roster.restore(sources: [SavedSource]) -> Roster fails BadCheckpoint {
  claim succeeds == have_different_names(sources)
  claim if succeeds {
    result.is_saved_in(sources) and result.is_empty() == sources.is_empty()
  }

  var restored = Roster.new()
  for position, saved in sources {
    invariant restored.is_saved_in(sources[..position])
      and have_different_names(sources[..position])

    SavedSource { name, progress, timeout, silence } = saved
    if restored.get(name) is not none { fail BadCheckpoint { position, problem: :repeated_source } }
    restored.put(name, Status { progress, timeout, silence })
  }

  restored
}

// Whether the schedule has each source's alarm that's set, under its name, and nothing else.
spec fn has_just(
  schedule: Schedule<Text>,
  entries: Map<Text, Entry>,
  alarm_of: fn(Entry) -> Alarm,
) -> Bool {
  (every name, entry in entries { schedule.lists(alarm_of(entry), name) }) and every time: Int {
    every rank: Int {
      if schedule.key_at(time, rank) is some(name) {
        entries.get(name) is some(entry)
          and alarm_of(entry).time == time
          and alarm_of(entry).rank == rank
      }
    }
  }
}

internal spec fn Roster.differs_only_at(self, before: Roster, name: Text) -> Bool {
  every other: Text { other == name or @get(other) == before.get(other) }
}

internal spec fn Roster.is_active(self, name: Text) -> Bool {
  @get(name) is some(status) and status.silence != :idle
}

// Whether some source is active, and all that are have made progress up to this time.
internal spec fn Roster.have_reached(self, time: Moment) -> Bool {
  (any name: Text { @is_active(name) }) and every name: Text {
    if @is_active(name) { @get(name)?.progress is some(progress) and time <= progress }
  }
}

// What a clock time makes of a source.
spec fn Roster.after_clock(self, name: Text, now: Moment) -> Status? {
  status = try @get(name)
  timeout = status.timeout else return status
  match status.silence {
    :just_heard => Status { ..status, silence: :since(now) }
    :since(start) if now - start >= timeout => Status { ..status, silence: :idle }
    :since(start) if start - now >= timeout => Status { ..status, silence: :just_heard }
    else => status
  }
}

spec fn Roster.after_rewind(self, name: Text, now: Moment) -> Status? {
  status = try @get(name)
  is_due = status.rewind() is some(rewind) and now.micros() <= rewind
  if is_due { Status { ..status, silence: :just_heard } } else { status }
}

internal spec fn Roster.has_seen_clock(self, before: Roster, now: Moment) -> Bool {
  every name: Text { @get(name) == before.after_clock(name, now) }
}

// Whether the list has just the open sources, with all that's known of each.
internal spec fn Roster.is_saved_in(self, sources: [SavedSource]) -> Bool {
  (every saved in sources {
    @get(saved.name)
      == Status { progress: saved.progress, timeout: saved.timeout, silence: saved.silence }
  })
    and every name: Text {
      @get(name) is none or any saved in sources { saved.name == name }
    }
}

internal spec fn have_different_names(sources: [SavedSource]) -> Bool {
  every later in 0..sources.size {
    every earlier in 0..later { sources[earlier].name != sources[later].name }
  }
}
