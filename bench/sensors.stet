// Times a stream that has a source for each sensor: sensors SOURCES REPORTS STREAMS
//
// The sensors report in a new order each round, and a clock time follows each report. One in a
// hundred dies after the first round. It fails unless the watermark follows the rest.
//
// Each stream then closes all but one source, and is kept. If closed sources release their memory,
// many streams need little more than one.

import random
import windows { Length, Options, Windows }

type Counts = Windows<Int, Int, Int>

fn itself(amount: Int) -> Int { amount }
fn add_to(edit sum: Int, amount: Int) { sum += amount }

fn run(sources: Int, rounds: Int) -> Counts {
  var counts = Counts.new(Options { shape: :tumbling(1s) }, itself, add_to)
  var names = List.filled_by(sources, n => "sensor {n}"), rng = random.new(1), now = Moment.epoch()

  // A report takes a millisecond, so a live sensor is silent for less than two rounds.
  timeout: Length = 2 * sources * 1ms
  for name in names { counts.open_source(name, timeout) }
  for round in 0..rounds {
    start = now
    rng.shuffle(edit names)
    for name in names {
      counts.report_progress(name, now)
      counts.advance_clock(now)
      now += 1ms
    }

    if round == 0 { names.truncate(sources - sources / 100) }
    if round > 2 and counts.watermark() != :at(start) { panic("it follows the live sensors") }
  }

  for source in counts.sources()[1..] { counts.close_source(source.name) }
  counts
}

fn main() -> u8 {
  if Env.args().map(arg => arg.to_int()) is [some(sources), some(reports), some(streams)]
      and 0 < sources <= reports
      and streams > 0 {
    start = Clock.monotonic()
    all = List.filled_by(streams, _ => run(sources, reports / sources))
    nanoseconds = (Clock.monotonic() - start).micros() * 1000 / (reports * streams)
    Console.print("{sources} sources: {nanoseconds} ns for each report and clock time")
    return if all.all(counts => counts.sources().size == 1) { 0 } else { 1 }
  }

  Log.line("usage: sensors SOURCES REPORTS STREAMS")
  2
}
