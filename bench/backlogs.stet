// Gives each of many keys in turn a backlog, and finishes it: backlogs SHAPE TRIGGER MOST_EVENTS
//
// The backlogs are of every size up to the most, and each key also has an event that stays open. If
// finished windows release their memory, the size of the backlogs makes little difference.

import windows { Options, Shape, Trigger, Windows }

// A backlog's events are two seconds apart. `joined` then makes their sessions into one.
table Kind | shape: Shape {
  tumbling | :tumbling(2s)
  hopping  | :hopping(3s, 2s)
  session  | :session(2s)
  joined   | :session(2s)
}

table Firing | trigger: Trigger {
  final      | Trigger {}
  watermark  | Trigger { on_watermark: true }
  count      | Trigger { every_events: 1000 }
  period     | Trigger { every_period: 1s }
}

type Sums = Windows<Int, Int, Int>

const keys = 20_000
const allowed_lateness = 1h

fn itself(amount: Int) -> Int { amount }
fn add_to(edit sum: Int, amount: Int) { sum += amount }

fn add(edit sums: Sums, key: Int, time: Moment) {
  if sums.add(key, time, 1) != :accepted { panic("none is too late") }
}

fn day(number: Int) -> Moment { Moment.epoch() + number * 24h }

fn keeps_every_key(kind: Kind, firing: Firing, most_events: Int) -> Bool {
  options = Options { shape: kind.shape, allowed_lateness, trigger: firing.trigger }
  var sums = Sums.new(options, itself, add_to)
  for key in 0..keys {
    events = 1 + key % most_events
    add(edit sums, key, day(keys))
    for n in 0..events { add(edit sums, key, day(key) + n * 2s) }
    sums.advance_clock(day(key))
    sums.advance_watermark(day(key) + allowed_lateness)
    if kind == :joined {
      for n in 1..events { add(edit sums, key, day(key) + n * 2s - 1s) }
    }

    sums.advance_watermark(day(key) + 12h)
    _ = sums.take_outputs()
  }

  sums.key_count() == keys
}

fn main() -> u8 {
  if Env.args() is [shape, trigger, count]
      and Kind.from_name(shape.utf8_lossy()) is some(kind)
      and Firing.from_name(trigger.utf8_lossy()) is some(firing)
      and count.to_int() is some(most_events)
      and most_events > 0 {
    return if keeps_every_key(kind, firing, most_events) { 0 } else { 1 }
  }

  Log.line("usage: backlogs tumbling|hopping|session|joined final|watermark|count|period EVENTS")
  2
}
