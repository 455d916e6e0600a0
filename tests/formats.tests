// Pins each format of a checkpoint as JSON and as bytes, since users have them on their disks. Add
// to the files in formats/, and never write them again.
//
// Between them they have every field and case. Fields of one type hold different values, so that
// two can't change places unnoticed.

import bytes
import json
import windows { Options, Trigger }
import ./helpers { Saved, Sums, add, at, half_reported, restore, sums, taken, taken_at_finish }

// The formats that checkpoint/formats.stet lists, and how their files' names end.
table Format   | suffix: Str {
  first        | ""
  with_cutoff  | "-cutoff"
  with_sources | "-sources"
  with_options | "-options"
}

const current: Format = :with_options
const files = embed "formats/"

fn unused() -> Sums { sums(Options { shape: :tumbling(7s) }) }

fn hopping() -> Sums {
  trigger = Trigger { on_watermark: true, every_events: 3, every_period: 1500ms }
  options = Options { shape: :hopping(10s, 5s), allowed_lateness: 1m, origin: at(1), trigger }
  var totals = sums(options)
  totals.advance_clock(at(12))
  add(edit totals, "b", 2, 100)
  add(edit totals, "b", 7, 20)
  add(edit totals, "a", 30, 4000)
  totals.advance_watermark(at(6))
  add(edit totals, "b", 3, 50)
  totals
}

// Its cutoff is still a minute behind its watermark.
fn raised() -> Sums {
  var saved = hopping().checkpoint()
  saved.options.allowed_lateness = 2m
  restore(saved)
}

fn sessions() -> Sums {
  var totals = sums(Options { shape: :session(10s), trigger: Trigger { every_events: 2 } })
  add(edit totals, "a", 5, 100)
  add(edit totals, "a", 8, 20)
  add(edit totals, "a", 1, 300)
  totals
}

fn ended() -> Sums {
  var totals = sums(Options { shape: :tumbling(7s) })
  add(edit totals, "a", 8, 100)
  totals.finish()
  totals
}

fn collectors() -> Sums {
  var totals = unused()
  totals.open_source("west", 1500ms)
  totals.open_source("east", 1m)
  totals.open_source("north")
  totals.report_progress("east", at(25))
  totals.report_progress("north", at(8))
  totals.advance_clock(at(1000))
  totals.advance_clock(at(1002))
  totals
}

fn file(name: Str) -> List<u8> {
  (_, contents) = files.first_where(entry => entry.0 == name) else panic("there's no {name}")
  copy contents
}

// Returns what this format has of today's checkpoint.
fn Format.part_of(self, saved: Saved) -> Saved {
  if self == current { return saved }
  cutoff_lag = if self == :first { none } else { saved.cutoff_lag }
  Saved { ..saved, saved_with: none, cutoff_lag, clock: none, period: period_number(saved) }
}

fn period_number(saved: Saved) -> Int? {
  (try saved.clock).micros() / (try saved.options.trigger.every_period).micros()
}

// Both files have to hold what their format has of `totals`, and to restore as it. Returns the
// outputs from there on.
fn check_pinned(name: Str, format: Format, totals: Sums) -> ignorable List<Text> {
  whole = totals.checkpoint()
  saved = format.part_of(whole)
  binary = file("{name}{format.suffix}.bin")
  expect json.decode<Saved>(file("{name}{format.suffix}.json")) == saved
  expect bytes.try_decode<Saved>(binary) == saved

  // The order in which a record's fields are declared doesn't affect its bytes.
  if format == current { expect bytes.encode(saved) == binary }

  // An older format loses the clock's time, unless it has a period. The streams here that have one
  // were last given its start, which is the time that comes back.
  is_clock_kept = format == current or saved.period is not none
  var restored = restore(saved)
  expect restored.checkpoint() == if is_clock_kept { whole } else { Saved { ..whole, clock: none } }
  taken_at_finish(edit restored)
}

test "checkpoints from before and after a stream are still read" {
  expect check_pinned("unused", :first, unused()).is_empty()
  expect check_pinned("ended", :first, ended()) == ["a 7..14 = 100"]
}

test "a checkpoint of sessions is still read" {
  expect check_pinned("sessions", :first, sessions())
    == ["a 5..18 = 120 early", "retract a 5..18 = 120 early", "a 1..18 = 420"]
}

test "a checkpoint of hopping windows is still read" {
  expect check_pinned("hopping", :first, hopping()) == [
    "b -4..6 = 100 on_time",
    "retract b -4..6 = 100 on_time",
    "b -4..6 = 150 late",
    "b 1..11 = 170 early",
    "retract b -4..6 = 150 late",
    "b -4..6 = 150",
    "retract b 1..11 = 170 early",
    "b 1..11 = 170",
    "b 6..16 = 20",
    "a 21..31 = 4000",
    "a 26..36 = 4000",
  ]
}

// This file is in the first format, and has no binary twin.
test "a checkpoint that was saved as JSON is still read" {
  saved = json.decode<Saved>(file("indented.json"))
  expect saved == Format.first.part_of(half_reported().checkpoint())

  var restored = restore(saved)
  expect taken_at_finish(edit restored) == [
    "a -5..5 = 1 on_time",
    "retract a -5..5 = 1 on_time",
    "a -5..5 = 1",
    "a 0..10 = 3",
    "a 5..15 = 2",
  ]
}

test "checkpoints with a cutoff are still read, with no sources" {
  check_pinned("unused", :with_cutoff, unused())
  check_pinned("hopping", :with_cutoff, raised())
  check_pinned("sessions", :with_cutoff, sessions())
  check_pinned("ended", :with_cutoff, ended())
}

test "checkpoints that list their sources are still read" {
  check_pinned("unused", :with_sources, unused())
  check_pinned("hopping", :with_sources, raised())
  check_pinned("sessions", :with_sources, sessions())
  check_pinned("ended", :with_sources, ended())
  check_pinned("collectors", :with_sources, collectors())
}

test "checkpoints that record their options are still read, and written as the same bytes" {
  check_pinned("unused", :with_options, unused())
  check_pinned("hopping", :with_options, raised())
  check_pinned("sessions", :with_options, sessions())
  check_pinned("ended", :with_options, ended())
  check_pinned("collectors", :with_options, collectors())
}

test "a period can be turned on in an older checkpoint" {
  name = each("sessions", "sessions-cutoff", "sessions-sources")
  var saved = bytes.try_decode<Saved>(file("{name}.bin")) else panic("it's still read")
  saved.options.trigger = Trigger { every_period: 10s }
  var restored = restore(saved)
  restored.advance_clock(at(0))
  expect taken(edit restored)[saved.outputs.size..]
    == ["retract a 5..18 = 120 early", "a 1..18 = 420 early"]
}

test "an older checkpoint's lateness can be changed once it has been restored and saved" {
  var saved = restore(json.decode<Saved>(file("hopping.json"))).checkpoint()
  saved.options.allowed_lateness = 0s
  var restored = restore(saved)
  expect taken(edit restored)[saved.outputs.size..]
    == ["retract b -4..6 = 150 late", "b -4..6 = 150"]
}
