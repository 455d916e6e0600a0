// A SortedMap keeps its entries in blocks of up to 512, which the other streams never fill.

import random
import windows { Options, Output, Result, Timing, Trigger, Window }
import ./helpers { add, at, restore, sums, tens }

type Change = Output<Text, Int>

// The model keeps each window apart, and shares nothing.
data Tally { sum: Int = 0, count: Int = 0, shown: Result<Text, Int>? = none }

const size = 1200

fn Tally.report(edit self, start: Int, timing: Timing, edit due: List<Change>) {
  window = Window { start: at(start), end: at(start + size) }
  given = Result<Text, Int> { key: "a", window, value: @sum, count: @count, timing }
  if @shown is some(replaced) { due.push(:retraction(replaced)) }
  due.push(:result(given))
  @shown = given
}

test "a key with thousands of open windows matches a tally of each" {
  options = Options { shape: :hopping(size * 1s, 1s), trigger: Trigger { every_events: 100 } }
  var totals = sums(options), rng = random.new(1), tallies = List.filled(4 * size, Tally {})
  for amount in 0..700 {
    second = size + rng.below(3 * size)
    var due = List<Change>()
    for start in second - size + 1..=second {
      edit tally = tallies[start]
      tally.sum += amount
      tally.count += 1
      if tally.count % 100 == 0 { tally.report(start, :early, edit due) }
    }

    add(edit totals, "a", second, amount)
    expect totals.take_outputs() == due
    if amount % 300 == 0 { totals = restore(totals.checkpoint()) }
  }

  for start in 0..tallies.size {
    var due = List<Change>()
    if tallies[start].count > 0 { tallies[start].report(start, :final, edit due) }
    totals.advance_watermark(at(start + size))
    expect totals.take_outputs() == due
  }
}

// This would run out of time if the key's maps were rebuilt for each window.
test "a long backlog of one key is finished in about linear time" {
  var totals = sums(Options { shape: :tumbling(1s), trigger: Trigger { every_events: each(1, 2) } })
  for second in 0..100_000 { add(edit totals, "a", second, 1) }
  totals.finish()
  finals =
    totals.take_outputs().count(output => output is :result(given) and given.timing == :final)
  expect finals == 100_000
}

test "a long backlog of one key is dropped in about linear time" {
  var totals = sums(Options { shape: :hopping(2s, 1s), trigger: Trigger { every_events: 2 } })
  for second in 0..100_000 { add(edit totals, "a", second, 1) }
  retractions = totals.take_outputs().map(output => {
    :result(given) = output else panic("no window has a second result")
    Change.retraction(given)
  })

  expect totals.drop_key("a") == 100_000
  totals.finish()
  expect retractions.size == 99_999 and totals.take_outputs() == retractions
}

// This would run out of time if each step back visited every source.
test "a clock that keeps going back visits just the sources whose silence it cancels" {
  var totals = sums(tens)
  for n in 0..100_000 { totals.open_source("sensor {n}", 1h) }
  totals.open_source("hasty", 1s)
  for turn in 0..200_000 {
    totals.advance_clock(at(if turn % 2 == 0 { 1000 } else { 990 }))
  }

  saved = totals.checkpoint().sources
  expect saved[..100_000].all(source => source.silence == :since(at(1000)))
  expect saved[100_000].silence == :just_heard

  totals.advance_clock(at(-2600))
  expect totals.checkpoint().sources
    .all(source => source.name == "hasty" or source.silence == :just_heard)
}

// This would run out of time if each window's slices were added up afresh.
test "a trigger is turned on for finely overlapping windows in about linear time" {
  var totals = sums(Options { shape: :hopping(24h, 1s) })
  for second in 0..100_000 { add(edit totals, "a", second, 1) }
  var saved = totals.checkpoint()
  saved.options.trigger.every_events = 100
  counts = restore(saved).checkpoint().keys[0].unreported
  expect counts.size == 86_399 + 100_000
  for events in counts {
    start = events.start.seconds()
    expect events.count == min(start + 86_400, 100_000) - max(start, 0)
  }
}
