// Examples of a watermark that follows sources.

import windows { Options, Source, SourceRefusal, Trigger }
import ./helpers { Sums, add, add_too_late, at, clock, restart, restore, sums, taken, tens }

// Reports a source's progress, and takes all the outputs that are waiting.
fn report(edit totals: Sums, name: Str, seconds: Int) -> List<Text> {
  totals.report_progress(name, at(seconds))
  taken(edit totals)
}

fn idle_names(totals: Sums) -> List<Text> {
  totals.sources().filter(source => source.is_idle).map(source => source.name)
}

test "the watermark follows the slowest source" {
  var totals = sums(tens)
  totals.open_source("east")
  totals.open_source("west")
  add(edit totals, "a", 5, 1)
  expect report(edit totals, "east", 25).is_empty()
  expect totals.watermark() == :not_set

  add(edit totals, "a", 7, 2)
  expect report(edit totals, "west", 8).is_empty()
  expect totals.watermark() == :at(at(8))

  add(edit totals, "a", 12, 4)
  expect report(edit totals, "west", 30) == ["a 0..10 = 3", "a 10..20 = 4"]
  expect totals.watermark() == :at(at(25))

  expect report(edit totals, "west", 3).is_empty()
  expect report(edit totals, "east", 40).is_empty()
  expect totals.watermark() == :at(at(30))
}

test "a source that joins behind the watermark holds it still until it's closed" {
  var totals = sums(Options { ..tens, allowed_lateness: 2s })
  totals.open_source("east")
  add(edit totals, "a", 15, 1)
  expect report(edit totals, "east", 14).is_empty()
  totals.open_source("west")
  expect report(edit totals, "west", 5).is_empty()
  expect totals.watermark() == :at(at(14))

  add_too_late(edit totals, 11, 2)
  add(edit totals, "a", 12, 4)
  expect report(edit totals, "east", 30).is_empty()
  expect totals.watermark() == :at(at(14))

  totals.close_source("west")
  expect taken(edit totals) == ["a 10..20 = 5"]
  expect totals.watermark() == :at(at(30))
  expect totals.report_progress("west", at(40)) fails :not_open
  expect totals.close_source("west") fails :not_open

  totals.close_source("east")
  totals.open_source("west")
  expect totals.sources()
    == [Source { name: "west", progress: none, timeout: none, is_idle: false }]
  expect totals.watermark() == :at(at(30))
  expect taken(edit totals).is_empty()
}

test "sources are listed oldest first, and only closing one loses its place" {
  var totals = sums(tens)
  for name in ["west", "", "East", "east"] { totals.open_source(name) }
  totals.close_source("west")
  totals.open_source("west")
  totals.open_source("")
  expect totals.sources().map(source => source.name) == ["", "East", "east", "west"]
}

test "finishing closes all the sources at once" {
  var totals =
    sums(Options { ..tens, allowed_lateness: 5s, trigger: Trigger { on_watermark: true } })
  totals.open_source("east")
  totals.open_source("west")
  add(edit totals, "a", 5, 1)
  totals.report_progress(each("east", "west"), at(12))
  totals.finish()
  expect taken(edit totals) == ["a 0..10 = 1"]
  expect totals.open_source("east") fails :finished
  expect totals.report_progress("east", at(20)) fails :not_open
  expect totals.close_source("east") fails :not_open
  expect totals.sources().is_empty()
}

test "a silent source goes idle, and holds the watermark again once it reports" {
  var totals = sums(tens)
  totals.open_source("east", 60s)
  totals.open_source("west", 60s)
  add(edit totals, "a", 5, 1)
  expect report(edit totals, "east", 25).is_empty()
  expect report(edit totals, "west", 8).is_empty()
  expect clock(edit totals, 1000).is_empty()
  expect report(edit totals, "east", 25).is_empty()
  expect clock(edit totals, 1059).is_empty()
  expect clock(edit totals, 1060) == ["a 0..10 = 1"]
  expect totals.watermark() == :at(at(25))

  expect clock(edit totals, 900).is_empty()
  expect idle_names(totals) == ["west"]
  expect report(edit totals, "west", 6).is_empty()
  expect totals.sources()[1]
    == Source { name: "west", progress: at(8), timeout: 60s, is_idle: false }

  add_too_late(edit totals, 9, 2)
  add(edit totals, "a", 26, 4)
  expect report(edit totals, "east", 40).is_empty()
  expect totals.watermark() == :at(at(25))
  expect report(edit totals, "west", 30) == ["a 20..30 = 4"]
  expect totals.watermark() == :at(at(30))
}

test "sources that time out in one call go idle together" {
  var totals = sums(tens)
  totals.open_source("east", 60s)
  totals.open_source("west", 30s)
  add(edit totals, "a", 5, 1)
  expect report(edit totals, "east", 25).is_empty()
  expect report(edit totals, "west", 8).is_empty()
  expect clock(edit totals, 0).is_empty()
  expect clock(edit totals, 100).is_empty()
  expect idle_names(totals) == ["east", "west"]
  expect totals.watermark() == :at(at(8))

  totals.open_source("east")
  expect taken(edit totals) == ["a 0..10 = 1"]
  expect totals.watermark() == :at(at(25))
  expect clock(edit totals, 200).is_empty()
  expect clock(edit totals, 10_000).is_empty()
  expect totals.sources() == [
    Source { name: "east", progress: at(25), timeout: none, is_idle: false },
    Source { name: "west", progress: at(8), timeout: 30s, is_idle: true },
  ]
}

test "a timeout advances the watermark before periodic results are given" {
  trigger = Trigger { on_watermark: true, every_period: 60s }
  var totals = sums(Options { ..tens, allowed_lateness: 5s, trigger })
  totals.open_source("east")
  totals.open_source("west", 60s)
  expect report(edit totals, "east", 22).is_empty()
  expect clock(edit totals, 0).is_empty()
  for (second, amount) in [(5, 1), (15, 2), (25, 4)] { add(edit totals, "a", second, amount) }
  expect clock(edit totals, 60) == ["a 0..10 = 1", "a 10..20 = 2 on_time", "a 20..30 = 4 early"]
}

test "setting the clock back by less than the timeout doesn't start a silence again" {
  var totals = sums(tens)
  totals.open_source("east", 60s)
  for second in [1000, 941, 1001, 1059] { totals.advance_clock(at(second)) }
  expect idle_names(totals).is_empty()
  totals.advance_clock(at(1060))
  expect idle_names(totals) == ["east"]
}

test "a clock time that's far ahead doesn't keep a dead source active" {
  var totals = sums(tens)
  for name in ["east", "west"] { totals.open_source(name, 60s) }
  add(edit totals, "a", 25, 1)
  for name in ["east", "west"] { expect report(edit totals, name, 25).is_empty() }
  expect clock(edit totals, 1_000_000).is_empty()
  expect report(edit totals, "west", 40).is_empty()
  expect clock(edit totals, 1000).is_empty()

  restart(edit totals)
  expect clock(edit totals, 1001).is_empty()
  expect report(edit totals, "west", 40).is_empty()
  expect clock(edit totals, 1060).is_empty()
  expect totals.watermark() == :at(at(25))
  expect clock(edit totals, 1061) == ["a 20..30 = 1"]
  expect totals.watermark() == :at(at(40))
  expect idle_names(totals) == ["east"]
}

test "a step back cancels a silence only if it's at least that source's timeout" {
  var totals = sums(tens)
  totals.open_source("east", 60s)
  totals.open_source("west", 59s)
  for second in [1000, 941, 1060] { expect clock(edit totals, second).is_empty() }
  expect idle_names(totals) == ["east"]
  expect clock(edit totals, 1118).is_empty()
  expect idle_names(totals) == ["east"]
  for second in [1119, 0] {
    expect clock(edit totals, second).is_empty()
    expect idle_names(totals) == ["east", "west"]
  }
}

test "a source's silence outlasts restarts" {
  var totals = sums(Options { shape: :session(10s) })
  totals.open_source("east")
  totals.open_source("west", 60s)
  add(edit totals, "a", 0, 1)
  expect report(edit totals, "east", 50).is_empty()
  expect report(edit totals, "west", 5).is_empty()
  add(edit totals, "a", 15, 2)
  add(edit totals, "a", 8, 4)
  expect clock(edit totals, 1000).is_empty()

  restart(edit totals)
  expect clock(edit totals, 1059).is_empty()
  expect clock(edit totals, 1060) == ["a 0..25 = 7"]
  expect totals.watermark() == :at(at(50))

  restart(edit totals)
  expect totals.sources()[1]
    == Source { name: "west", progress: at(5), timeout: 60s, is_idle: true }
  expect taken(edit totals).is_empty()
}

test "an outage isn't counted as silence if the sources are opened again before the clock" {
  var totals = sums(tens)
  for name in ["east", "west"] { totals.open_source(name, 60s) }
  totals.advance_clock(at(0))

  restart(edit totals)
  totals.open_source("east", 60s)
  for second in [5000, 5059] { totals.advance_clock(at(second)) }
  expect idle_names(totals) == ["west"]
  totals.advance_clock(at(5060))
  expect idle_names(totals) == ["east", "west"]
}

test "correcting a clock that was too early idles just the sources that weren't opened again" {
  var totals = sums(tens)
  totals.open_source("dead", 10s)
  for name in ["east", "west"] { totals.open_source(name, 60s) }
  for second in [0, 10] { totals.advance_clock(at(second)) }

  is_reopened = each(false, true)
  for source in totals.sources() {
    if is_reopened and not source.is_idle { totals.open_source(source.name, source.timeout) }
  }

  for second in [1799280000, 1799280059] { totals.advance_clock(at(second)) }
  expect idle_names(totals) == if is_reopened { ["dead"] } else { ["dead", "east", "west"] }
  totals.advance_clock(at(1799280060))
  expect idle_names(totals) == ["dead", "east", "west"]
}

test "a spare source holds the watermark still while idle ones are opened again" {
  var totals = sums(tens)
  totals.open_source("east", 60s)
  totals.open_source("west", 30s)
  expect report(edit totals, "east", 25).is_empty()
  expect report(edit totals, "west", 8).is_empty()
  expect clock(edit totals, 0).is_empty()
  expect clock(edit totals, 100).is_empty()
  expect idle_names(totals) == ["east", "west"]

  totals.open_source("spare")
  totals.open_source("east", 60s)
  totals.open_source("west", 30s)
  totals.close_source("spare")
  expect totals.sources().map(source => source.name) == ["east", "west"]
  expect idle_names(totals).is_empty()
  expect totals.watermark() == :at(at(8))
  expect taken(edit totals).is_empty()
}

test "sources don't stop a change of lateness, a direct watermark or the finish" {
  var totals = sums(Options { ..tens, allowed_lateness: 10s })
  totals.open_source("east")
  totals.open_source("west")
  for (second, amount) in [(5, 1), (15, 2), (25, 4)] { add(edit totals, "a", second, amount) }
  expect report(edit totals, "east", 40).is_empty()
  expect report(edit totals, "west", 12).is_empty()

  var saved = totals.checkpoint()
  saved.options.allowed_lateness = 0s
  totals = restore(saved)
  expect taken(edit totals) == ["a 0..10 = 1"]

  totals.advance_watermark(at(20))
  expect taken(edit totals) == ["a 10..20 = 2"]
  expect report(edit totals, "west", 19).is_empty()
  expect totals.watermark() == :at(at(20))

  totals.finish()
  expect taken(edit totals) == ["a 20..30 = 4"]
  expect totals.sources().is_empty()
  expect totals.open_source("east") fails :finished
}

expect "{SourceRefusal.not_open}" == "no source of that name is open"
