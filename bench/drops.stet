// Times dropping keys one by one, in each of several streams: drops SHAPE ORDER KEYS STREAMS
//
// Each key has a standing result and an unreported event, and the watermark never moves. One key in
// a thousand stays open, and each stream is kept. If dropped keys release their memory, many
// streams need little more than one.

import random
import windows { Options, Shape, Trigger, Windows }

table Kind | shape: Shape {
  tumbling | :tumbling(1m)
  hopping  | :hopping(2m, 1m)
  session  | :session(1m)
}

type Order = oldest | newest | shuffled
type Counts = Windows<Int, Int, Int>

const kept_one_in = 1000

fn itself(amount: Int) -> Int { amount }
fn add_to(edit sum: Int, amount: Int) { sum += amount }

fn with_keys(kind: Kind, keys: Int) -> Counts {
  trigger = Trigger { on_watermark: true, every_events: 2, every_period: 1s }
  var counts = Counts.new(Options { shape: kind.shape, trigger }, itself, add_to)
  for key in 0..keys {
    for second in 0..3 {
      if counts.add(key, Moment.from_seconds(second), 1) != :accepted { panic("none is too late") }
    }

    _ = counts.take_outputs()
  }

  counts
}

fn junk_keys(order: Order, keys: Int) -> List<Int> {
  var junk = List.filled_by(keys, key => key).filter(key => key % kept_one_in != 0)
  var rng = random.new(1)
  match order {
    :oldest => {}
    :newest => junk.reverse()
    :shuffled => rng.shuffle(edit junk)
  }

  junk
}

fn after_drops(kind: Kind, order: Order, keys: Int) -> Counts {
  var counts = with_keys(kind, keys)
  junk = junk_keys(order, keys)
  start = Clock.monotonic()
  for key in junk {
    if counts.drop_key(key) != 3 { panic("each key has three events") }
    if counts.take_outputs().is_empty() { panic("each key has a result to retract") }
  }

  Console.print("{kind}, {order}: {junk.size} drops in {Clock.monotonic() - start}")
  counts
}

fn main() -> u8 {
  if Env.args() is [shape, order_name, key_count, stream_count]
      and Kind.from_name(shape.utf8_lossy()) is some(kind)
      and Order.from_name(order_name.utf8_lossy()) is some(order)
      and key_count.to_int() is some(keys)
      and keys > 0
      and stream_count.to_int() is some(streams)
      and streams > 0 {
    all = List.filled_by(streams, _ => after_drops(kind, order, keys))
    return if all.all(counts => counts.key_count() == keys.ceil_div(kept_one_in)) { 0 } else { 1 }
  }

  Log.line("usage: drops tumbling|hopping|session oldest|newest|shuffled KEYS STREAMS")
  2
}
