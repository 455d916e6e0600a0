// Examples of a watermark that follows sources.

import windows { Options, Source, SourceRefusal, Trigger }
import ./helpers { Sums, add, add_too_late, at, sums, taken }

const tens = Options { shape: :tumbling(10s) }

// Reports a source's progress, and takes all the outputs that are waiting.
fn report(edit totals: Sums, name: Str, seconds: Int) -> List<Text> {
  totals.report_progress(name, at(seconds))
  taken(edit totals)
}

test "the watermark follows the slowest source" {
  var totals = sums(tens)
  totals.open_source("east")
  totals.open_source("west")
  add(edit totals, "a", 5, 1)
  expect report(edit totals, "east", 25).is_empty()
  expect totals.watermark() == :not_set

  add(edit totals, "a", 7, 2)
  expect report(edit totals, "west", 8).is_empty()
  expect totals.watermark() == :at(at(8))

  add(edit totals, "a", 12, 4)
  expect report(edit totals, "west", 30) == ["a 0..10 = 3", "a 10..20 = 4"]
  expect totals.watermark() == :at(at(25))

  expect report(edit totals, "west", 3).is_empty()
  expect report(edit totals, "east", 40).is_empty()
  expect totals.watermark() == :at(at(30))
}

test "a source that joins behind the watermark holds it still until it's closed" {
  var totals = sums(Options { ..tens, allowed_lateness: 2s })
  totals.open_source("east")
  add(edit totals, "a", 15, 1)
  expect report(edit totals, "east", 14).is_empty()
  totals.open_source("west")
  expect report(edit totals, "west", 5).is_empty()
  expect totals.watermark() == :at(at(14))

  add_too_late(edit totals, 11, 2)
  add(edit totals, "a", 12, 4)
  expect report(edit totals, "east", 30).is_empty()
  expect totals.watermark() == :at(at(14))

  totals.close_source("west")
  expect taken(edit totals) == ["a 10..20 = 5"]
  expect totals.watermark() == :at(at(30))
  expect totals.report_progress("west", at(40)) fails :not_open
  expect totals.close_source("west") fails :not_open

  totals.close_source("east")
  totals.open_source("west")
  expect totals.sources() == [Source { name: "west", progress: none }]
  expect totals.watermark() == :at(at(30))
  expect taken(edit totals).is_empty()
}

test "sources are listed oldest first, and only closing one loses its place" {
  var totals = sums(tens)
  for name in ["west", "", "East", "east"] { totals.open_source(name) }
  totals.close_source("west")
  totals.open_source("west")
  totals.open_source("")
  expect totals.sources().map(source => source.name) == ["", "East", "east", "west"]
}

test "finishing closes all the sources at once" {
  var totals =
    sums(Options { ..tens, allowed_lateness: 5s, trigger: Trigger { on_watermark: true } })
  totals.open_source("east")
  totals.open_source("west")
  add(edit totals, "a", 5, 1)
  totals.report_progress(each("east", "west"), at(12))
  totals.finish()
  expect taken(edit totals) == ["a 0..10 = 1"]
  expect totals.open_source("east") fails :finished
  expect totals.report_progress("east", at(20)) fails :not_open
  expect totals.close_source("east") fails :not_open
  expect totals.sources().is_empty()
}

expect "{SourceRefusal.not_open}" == "no source of that name is open"
