// The open sources, kept so that no call has to visit them all to find the slowest.

import ./schedule { Alarm, Schedule }

// Earlier than any Moment, in microseconds.
const before_all = -(1 << 61)

// All that's known of a source but its name.
internal data Status { progress: Moment? }

// The time that this source keeps the watermark from passing.
fn Status.hold(self) -> Int { @progress?.micros() else before_all }

// An alarm's rank says in which order the sources were opened.
type Entry { status: Status, hold: Alarm }

internal type Roster {
  entries: Map<Text, Entry>,
  next_rank: Int,

  // The most entries that a removal has found since their table was last shrunk.
  most_entries: Size,
  holds: Schedule<Text>,
}

internal fn Roster.new() -> Roster {
  Roster { entries: Map(), next_rank: 0, most_entries: 0, holds: Schedule.new() }
}

internal fn Roster.get(self, name: Text) -> Status? { @entries.get(name)?.status }

// Sets a source's status. One that wasn't open becomes the newest.
internal fn Roster.put(edit self, name: Text, status: Status) {
  alarm = Alarm.new(@next_rank)
  edit entry = @entries.get_or_insert(name, Entry { status, hold: alarm })
  if entry.hold.rank == @next_rank { @next_rank += 1 }
  entry.status = status
  @holds.move(edit entry.hold, name, status.hold())
}

// Returns false if the source wasn't open.
internal fn Roster.remove(edit self, name: Text) -> Bool {
  var entry = @entries.swap_remove(name) else return false
  @holds.cancel(edit entry.hold)

  // A Map keeps its capacity, so a burst of sources would otherwise hold its memory for good.
  @most_entries = max(@most_entries, @entries.size + 1)
  if @entries.size * 4 < @most_entries {
    @entries.shrink_to_fit()
    @most_entries = @entries.size
  }

  true
}

// Returns the earliest progress, or none if there's no source or one has no progress.
internal fn Roster.slowest(self) -> Moment? { Moment.checked_from_micros(try @holds.first_time()) }

// Returns each source's name and status, oldest first.
internal fn Roster.list(self) -> List<(Text, Status)> {
  var positions = List.filled_by(@entries.size, position => position)
  positions.sort_by_int(position => @entries.value_at(position).hold.rank)
  positions.map(position => (copy @entries.key_at(position), @entries.value_at(position).status))
}
