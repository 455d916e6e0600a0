// Pins both formats of a checkpoint, which users have on their disks. Add to the files in formats/,
// and never write them again. Those with "-cutoff" were written once checkpoints recorded one,
// those with "-sources" once they listed sources too, and those with "-options" once they recorded
// the options that they were saved with and the clock's time.
//
// Between them they have every field and case. Fields of one type hold different values, so that
// two can't change places unnoticed.

import bytes
import json
import windows { Options, Trigger }
import ./helpers { Saved, Sums, add, at, restore, sums, taken }

const files = embed "formats/"

fn unused() -> Sums { sums(Options { shape: :tumbling(7s) }) }

fn hopping() -> Sums {
  trigger = Trigger { on_watermark: true, every_events: 3, every_period: 1500ms }
  options = Options { shape: :hopping(10s, 5s), allowed_lateness: 1m, origin: at(1), trigger }
  var totals = sums(options)
  totals.advance_clock(at(12))
  add(edit totals, "b", 2, 100)
  add(edit totals, "b", 7, 20)
  add(edit totals, "a", 30, 4000)
  totals.advance_watermark(at(6))
  add(edit totals, "b", 3, 50)
  totals
}

// Its cutoff is still a minute behind its watermark.
fn raised() -> Sums {
  var saved = hopping().checkpoint()
  saved.options.allowed_lateness = 2m
  restore(saved)
}

fn sessions() -> Sums {
  var totals = sums(Options { shape: :session(10s), trigger: Trigger { every_events: 2 } })
  add(edit totals, "a", 5, 100)
  add(edit totals, "a", 8, 20)
  add(edit totals, "a", 1, 300)
  totals
}

fn ended() -> Sums {
  var totals = sums(Options { shape: :tumbling(7s) })
  add(edit totals, "a", 8, 100)
  totals.finish()
  totals
}

fn collectors() -> Sums {
  var totals = unused()
  totals.open_source("west", 1500ms)
  totals.open_source("east", 1m)
  totals.open_source("north")
  totals.report_progress("east", at(25))
  totals.report_progress("north", at(8))
  totals.advance_clock(at(1000))
  totals.advance_clock(at(1002))
  totals
}

fn file(name: Str) -> List<u8> {
  (_, contents) = files.first_where(entry => entry.0 == name) else panic("there's no {name}")
  copy contents
}

// What's left of a checkpoint in the formats that didn't record the options that it was saved with,
// or the clock's time.
fn older(totals: Sums) -> Saved {
  saved = totals.checkpoint()
  period = if saved.options.trigger.every_period is none { none } else { some(8) }
  Saved { ..saved, saved_with: none, clock: none, period }
}

// Both of the older files have to restore as `totals`. Returns the outputs from there on.
fn resume(name: Str, totals: Sums) -> List<Text> {
  saved = json.decode<Saved>(file("{name}.json"))
  expect saved == Saved { ..older(totals), cutoff_lag: none }
  expect bytes.try_decode<Saved>(file("{name}.bin")) == saved

  var restored = restore(saved)
  expect restored.checkpoint() == totals.checkpoint()
  restored.finish()
  taken(edit restored)
}

test "checkpoints from before and after a stream are still read" {
  expect resume("unused", unused()).is_empty()
  expect resume("ended", ended()) == ["a 7..14 = 100"]
}

test "a checkpoint of sessions is still read" {
  expect resume("sessions", sessions())
    == ["a 5..18 = 120 early", "retract a 5..18 = 120 early", "a 1..18 = 420"]
}

test "a checkpoint of hopping windows is still read" {
  expect resume("hopping", hopping()) == [
    "b -4..6 = 100 on_time",
    "retract b -4..6 = 100 on_time",
    "b -4..6 = 150 late",
    "b 1..11 = 170 early",
    "retract b -4..6 = 150 late",
    "b -4..6 = 150",
    "retract b 1..11 = 170 early",
    "b 1..11 = 170",
    "b 6..16 = 20",
    "a 21..31 = 4000",
    "a 26..36 = 4000",
  ]
}

// `clock` is the time that the older file is taken to have last been given.
fn check_read(name: Str, totals: Sums, clock: Moment? = none) {
  saved = older(totals)
  expect json.decode<Saved>(file("{name}.json")) == saved
  expect bytes.try_decode<Saved>(file("{name}.bin")) == saved
  expect restore(saved).checkpoint() == Saved { ..totals.checkpoint(), clock }
}

test "checkpoints with a cutoff are still read, with no sources" {
  check_read("unused-cutoff", unused())
  check_read("hopping-cutoff", raised(), at(12))
  check_read("sessions-cutoff", sessions())
  check_read("ended-cutoff", ended())
}

test "checkpoints that list their sources are still read" {
  check_read("unused-sources", unused())
  check_read("hopping-sources", raised(), at(12))
  check_read("sessions-sources", sessions())
  check_read("ended-sources", ended())
  check_read("collectors-sources", collectors())
}

// The order in which a record's fields are declared doesn't affect its bytes.
fn check_current(name: Str, totals: Sums) {
  saved = totals.checkpoint()
  expect json.decode<Saved>(file("{name}-options.json")) == saved
  expect bytes.try_decode<Saved>(file("{name}-options.bin")) == saved
  expect bytes.encode(saved) == file("{name}-options.bin")
  expect restore(saved).checkpoint() == saved
}

test "checkpoints that record their options are still read, and written as the same bytes" {
  check_current("unused", unused())
  check_current("hopping", raised())
  check_current("sessions", sessions())
  check_current("ended", ended())
  check_current("collectors", collectors())
}

test "a period can be turned on in an older checkpoint" {
  name = each("sessions", "sessions-cutoff", "sessions-sources")
  var saved = bytes.try_decode<Saved>(file("{name}.bin")) else panic("it's still read")
  saved.options.trigger = Trigger { every_period: 10s }
  var restored = restore(saved)
  restored.advance_clock(at(0))
  expect taken(edit restored)[saved.outputs.size..]
    == ["retract a 5..18 = 120 early", "a 1..18 = 420 early"]
}

test "an older checkpoint's lateness can be changed once it has been restored and saved" {
  var saved = restore(json.decode<Saved>(file("hopping.json"))).checkpoint()
  saved.options.allowed_lateness = 0s
  var restored = restore(saved)
  expect taken(edit restored)[saved.outputs.size..]
    == ["retract b -4..6 = 150 late", "b -4..6 = 150"]
}
