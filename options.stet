// What a user chooses.

part of windows

// These are Durations, such as `5m`, that can be saved as JSON. For one that comes from outside,
// `Length.of(d)` returns none if it's out of range.
pub type Length = Seconds where it > 0s
pub type Lateness = Seconds where it >= 0s
pub type Count = Int where it > 0

// - Tumbling windows follow one another, so each event is in one.
// - Hopping windows start once every hop. They overlap if the hop is shorter than the size, and
//   leave gaps if it's longer.
// - A session is a run of one key's events, each less than the gap after the one before. It starts
//   at its first event, and ends one gap after its last.
pub type Shape = tumbling(size: Length) | hopping(size: Length, hop: Length) | session(gap: Length)

// When a window gives results before its final one. By default it gives none, and so nothing is
// ever retracted.
pub data Trigger {
  // When the watermark reaches its end, unless that makes it final, and then after each event that
  // leaves its end at or behind the watermark.
  on_watermark: Bool = false,

  // When it has had this many events since its last result.
  every_events: Count? = none,

  // When the time that's given to `advance_clock` enters another period of this length, if it has
  // had an event since its last result.
  every_period: Length? = none,
}

pub data Options {
  shape: Shape,

  // How far behind the watermark an event may be, and still count. If it's raised in a checkpoint,
  // the times that were already too late stay so.
  allowed_lateness: Lateness = 0s,

  // A time at which a tumbling or hopping window starts, such as a local midnight.
  origin: Moment = Moment.epoch(),
  trigger: Trigger = Trigger {},
}

fn Trigger.counts_events(self) -> Bool { @every_events is not none or @every_period is not none }

fn Options.layout(self) -> Layout {
  claim match @shape {
    :tumbling(size) => is_grid(result, @origin, size, size)
    :hopping(size, hop) => is_grid(result, @origin, size, hop)
    :session(gap) => result is :sessions(micros) and micros == gap.micros()
  }

  match @shape {
    :tumbling(size) => :grid(Grid.through(@origin.micros(), size.micros(), size.micros()))
    :hopping(size, hop) => :grid(Grid.through(@origin.micros(), size.micros(), hop.micros()))
    :session(gap) => :sessions(gap.micros())
  }
}

spec fn is_grid(layout: Layout, origin: Moment, size: Length, hop: Length) -> Bool {
  layout is :grid(grid)
    and grid.size == size.micros()
    and grid.hop == hop.micros()
    and grid.is_start(origin.micros())
}
