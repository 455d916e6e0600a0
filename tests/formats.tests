// Pins both formats of a checkpoint, which users have on their disks. The files in formats/ were
// written by the first version of the package, so add to them, and never write them again.
//
// Between them they have every field and case. Fields of one type hold different values, so that
// two can't change places unnoticed.

import bytes
import json
import windows { Checkpoint, Options, Trigger }
import ./helpers { Sums, add, add_to, at, itself, sums, taken }

type Saved = Checkpoint<Text, Int>

const files = embed "formats/"

fn unused() -> Sums { sums(Options { shape: :tumbling(7s) }) }

fn hopping() -> Sums {
  trigger = Trigger { on_watermark: true, every_events: 3, every_period: 1500ms }
  options = Options { shape: :hopping(10s, 5s), allowed_lateness: 1m, origin: at(1), trigger }
  var totals = sums(options)
  totals.advance_clock(at(12))
  add(edit totals, "b", 2, 100)
  add(edit totals, "b", 7, 20)
  add(edit totals, "a", 30, 4000)
  totals.advance_watermark(at(6))
  add(edit totals, "b", 3, 50)
  totals
}

fn sessions() -> Sums {
  var totals = sums(Options { shape: :session(10s), trigger: Trigger { every_events: 2 } })
  add(edit totals, "a", 5, 100)
  add(edit totals, "a", 8, 20)
  add(edit totals, "a", 1, 300)
  totals
}

fn ended() -> Sums {
  var totals = sums(Options { shape: :tumbling(7s) })
  add(edit totals, "a", 8, 100)
  totals.finish()
  totals
}

fn file(name: Str) -> List<u8> {
  (_, contents) = files.first_where(entry => entry.0 == name) else panic("there's no {name}")
  copy contents
}

// Both files have to read as the checkpoint of `totals`. Returns the outputs from there on.
fn resume(name: Str, totals: Sums) -> List<Text> {
  saved = json.decode<Saved>(file("{name}.json"))
  expect saved == totals.checkpoint()
  expect bytes.try_decode<Saved>(file("{name}.bin")) == saved

  var restored = Sums.restore(saved, itself, add_to)
  restored.finish()
  taken(edit restored)
}

test "checkpoints from before and after a stream are still read" {
  expect resume("unused", unused()).is_empty()
  expect resume("ended", ended()) == ["a 7..14 = 100"]
}

test "a checkpoint of sessions is still read" {
  expect resume("sessions", sessions())
    == ["a 5..18 = 120 early", "retract a 5..18 = 120 early", "a 1..18 = 420"]
}

test "a checkpoint of hopping windows is still read" {
  expect resume("hopping", hopping()) == [
    "b -4..6 = 100 on_time",
    "retract b -4..6 = 100 on_time",
    "b -4..6 = 150 late",
    "b 1..11 = 170 early",
    "retract b -4..6 = 150 late",
    "b -4..6 = 150",
    "retract b 1..11 = 170 early",
    "b 1..11 = 170",
    "b 6..16 = 20",
    "a 21..31 = 4000",
    "a 26..36 = 4000",
  ]
}

// A user who goes back to an earlier version has to be able to read what this one saved. The order
// in which a record's fields are declared doesn't affect its bytes.
test "checkpoints are still written as the same bytes" {
  expect bytes.encode(unused().checkpoint()) == file("unused.bin")
  expect bytes.encode(hopping().checkpoint()) == file("hopping.bin")
  expect bytes.encode(sessions().checkpoint()) == file("sessions.bin")
  expect bytes.encode(ended().checkpoint()) == file("ended.bin")
}
