// Gives each of many keys in turn a backlog of windows, and finishes them: backlogs WINDOWS
//
// Every key keeps one window open. If finished windows release their memory, the size of the
// backlogs makes little difference.

import windows { Options, Windows }

type Sums = Windows<Int, Int, Int>

const keys = 20_000

fn itself(amount: Int) -> Int { amount }
fn add_to(edit sum: Int, amount: Int) { sum += amount }

fn add(edit sums: Sums, key: Int, second: Int) {
  if sums.add(key, Moment.from_seconds(second), 1) != :accepted { panic("none is too late") }
}

fn keeps_every_key(backlog: Int) -> Bool {
  var sums = Sums.new(Options { shape: :tumbling(1s) }, itself, add_to)
  for key in 0..keys {
    add(edit sums, key, keys * backlog)
    for second in 0..backlog { add(edit sums, key, key * backlog + second) }
    sums.advance_watermark(Moment.from_seconds((key + 1) * backlog))
    _ = sums.take_outputs()
  }

  sums.key_count() == keys
}

fn main() -> u8 {
  if Env.args() is [count] and count.to_int() is some(backlog) and backlog > 0 {
    return if keeps_every_key(backlog) { 0 } else { 1 }
  }

  Log.line("usage: backlogs WINDOWS")
  2
}
