// Times a stream of shuffled events: bench SHAPE TRIGGER EVENTS KEYS
//
// There's an event each millisecond, up to 30 seconds out of order. With 0 for KEYS, each event has
// a new key. It fails unless the outputs add up to what went in.

import random
import windows { Options, Shape, Trigger, Windows }

table Kind | shape: Shape     | overlap: Int {
  tumbling | :tumbling(1m)    | 1
  hopping  | :hopping(1h, 1m) | 60
  session  | :session(2s)     | 1
}

table Firing | trigger: Trigger {
  final      | Trigger {}
  watermark  | Trigger { on_watermark: true }
  count      | Trigger { every_events: 100 }
  period     | Trigger { every_period: 1m }
}

type Sums = Windows<Int, Int, Int>
data Tally { outputs: Int = 0, sum: Int = 0 }

fn itself(amount: Int) -> Int { amount }
fn add_to(edit sum: Int, amount: Int) { sum += amount }

fn Tally.collect(edit self, edit sums: Sums) {
  for output in sums.take_outputs() {
    @outputs += 1
    match output {
      :result(given) => @sum += given.value
      :retraction(given) => @sum -= given.value
    }
  }
}

fn run(kind: Kind, firing: Firing, events: Int, keys: Int) -> Tally {
  options = Options { shape: kind.shape, allowed_lateness: 1s, trigger: firing.trigger }
  var sums = Sums.new(options, itself, add_to), rng = random.new(1), tally = Tally {}
  for n in 0..events {
    now = Moment.from_ms(n)
    key = if keys > 0 { rng.below(keys) } else { n }
    if sums.add(key, now - rng.below(30_000) * 1ms, 3) != :accepted { panic("none is too late") }
    if n % 1000 == 0 {
      sums.advance_watermark(now - 29s)
      sums.advance_clock(now)
      tally.collect(edit sums)
    }
  }

  sums.finish()
  tally.collect(edit sums)
  tally
}

fn main() -> u8 {
  if Env.args() is [shape, trigger, event_count, key_count]
      and Kind.from_name(shape.utf8_lossy()) is some(kind)
      and Firing.from_name(trigger.utf8_lossy()) is some(firing)
      and event_count.to_int() is some(events)
      and events > 0
      and key_count.to_int() is some(keys) {
    start = Clock.monotonic()
    tally = run(kind, firing, events, keys)
    nanoseconds = (Clock.monotonic() - start).micros() * 1000 / events
    Console.print("{kind}, {firing}: {nanoseconds} ns for each event, {tally.outputs} outputs")
    return if tally.sum == 3 * events * kind.overlap { 0 } else { 1 }
  }

  Log.line("usage: bench tumbling|hopping|session final|watermark|count|period EVENTS KEYS")
  2
}
