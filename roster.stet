// The open sources, kept so that no call has to visit them all to find the slowest, or those that
// have timed out.

import ./schedule { Alarm, Schedule }
import ./windows { BadCheckpoint, Length, SavedSource, Silence }

// Earlier than any Moment, in microseconds.
const before_all = -(1 << 61)

// All that's known of a source but its name.
internal data Status { progress: Moment?, timeout: Length?, silence: Silence }

// The time that this source keeps the watermark from passing, unless it's idle.
fn Status.hold(self) -> Int? {
  if @silence == :idle { return none }
  @progress?.micros() else before_all
}

// The earliest clock time that would change its silence. This isn't a Moment, since a long timeout
// can put it after the last one.
fn Status.deadline(self) -> Int? {
  timeout = try @timeout
  match @silence {
    :just_heard => before_all
    :since(start) => start.micros() + timeout.micros()
    :idle => none
  }
}

// An alarm's rank says in which order the sources were opened.
type Entry { status: Status, hold: Alarm, deadline: Alarm }

internal type Roster {
  entries: Map<Text, Entry>,
  next_rank: Int,

  // The most entries that a removal has found since their table was last shrunk.
  most_entries: Size,
  holds: Schedule<Text>,
  deadlines: Schedule<Text>,
}

internal fn Roster.new() -> Roster {
  Roster {
    entries: Map(),
    next_rank: 0,
    most_entries: 0,
    holds: Schedule.new(),
    deadlines: Schedule.new(),
  }
}

internal fn Roster.is_empty(self) -> Bool { @entries.is_empty() }

internal fn Roster.get(self, name: Text) -> Status? { @entries.get(name)?.status }

// Sets a source's status. One that wasn't open becomes the newest.
internal fn Roster.put(edit self, name: Text, status: Status) {
  alarm = Alarm.new(@next_rank)
  edit entry = @entries.get_or_insert(name, Entry { status, hold: alarm, deadline: alarm })
  if entry.hold.rank == @next_rank { @next_rank += 1 }
  entry.status = status
  @holds.move(edit entry.hold, name, status.hold())
  @deadlines.move(edit entry.deadline, name, status.deadline())
}

// Returns false if the source wasn't open.
internal fn Roster.remove(edit self, name: Text) -> Bool {
  var entry = @entries.swap_remove(name) else return false
  @holds.cancel(edit entry.hold)
  @deadlines.cancel(edit entry.deadline)

  // A Map keeps its capacity, so a burst of sources would otherwise hold its memory for good.
  @most_entries = max(@most_entries, @entries.size + 1)
  if @entries.size * 4 < @most_entries {
    @entries.shrink_to_fit()
    @most_entries = @entries.size
  }

  true
}

// Starts the silence of the sources that were just heard from, and idles those that have timed out.
internal fn Roster.advance_clock(edit self, now: Moment) {
  while @deadlines.first_due(now.micros()) is some(name) {
    status = @get(name) else panic("a scheduled source is open")
    silence: Silence = if status.silence == :just_heard { :since(now) } else { :idle }
    @put(name, Status { ..status, silence })
  }
}

// Returns the earliest progress of the active sources, unless there are none or one has no
// progress.
internal fn Roster.slowest(self) -> Moment? { Moment.checked_from_micros(try @holds.first_time()) }

// Returns the sources, oldest first.
internal fn Roster.saved(self) -> List<SavedSource> {
  var positions = List.filled_by(@entries.size, position => position)
  positions.sort_by_int(position => @entries.value_at(position).hold.rank)
  positions.map(position => {
    Status { progress, timeout, silence } = @entries.value_at(position).status
    SavedSource { name: @entries.key_at(position), progress, timeout, silence }
  })
}

internal fn Roster.restore(sources: [SavedSource]) -> Roster fails BadCheckpoint {
  var restored = Roster.new()
  for position, saved in sources {
    SavedSource { name, progress, timeout, silence } = saved
    if restored.get(name) is not none { fail BadCheckpoint { position, problem: :repeated_source } }
    restored.put(name, Status { progress, timeout, silence })
  }

  restored
}
