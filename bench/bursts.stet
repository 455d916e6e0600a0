// Sends a burst of keys through each of several streams in turn, and keeps them all: bursts STREAMS
//
// One key stays open in each. If finished windows release their memory, many streams need little
// more than one.

import windows { Options, Trigger, Windows }

type Counts = Windows<Int, Int, Int>

fn itself(amount: Int) -> Int { amount }
fn add_to(edit sum: Int, amount: Int) { sum += amount }

fn after_burst() -> Counts {
  trigger = Trigger { on_watermark: true, every_period: 1s }
  var counts = Counts.new(Options { shape: :session(1m), trigger }, itself, add_to)
  for key in 0..100_000 {
    time = Moment.from_seconds(if key == 0 { 3600 } else { 0 })
    if counts.add(key, time, 1) != :accepted { panic("none is too late") }
  }

  counts.advance_watermark(Moment.from_seconds(60))
  _ = counts.take_outputs()
  counts
}

fn main() -> u8 {
  if Env.args() is [count] and count.to_int() is some(streams) and streams > 0 {
    all = List.filled_by(streams, _ => after_burst())
    return if all.all(counts => counts.key_count() == 1) { 0 } else { 1 }
  }

  Log.line("usage: bursts STREAMS")
  2
}
