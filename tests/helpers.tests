// Windows that add up numbers, with times in seconds, and their outputs as short texts.

import bytes { Anywhere, Bytes }
import json { Json }
import windows { Checkpoint, Lateness, Options, Output, Result, Trigger, Windows }

pub type Sums = Windows<Text, Int, Int>
pub type Saved = Checkpoint<Text, Int>

pub const tens = Options { shape: :tumbling(10s) }
pub const first_moment = Moment.epoch() - Duration.from_seconds(Int.max_value())
pub const last_moment = Moment.epoch() + Duration.from_seconds(Int.max_value())

fn itself(amount: Int) -> Int { amount }
fn add_to(edit sum: Int, amount: Int) { sum += amount }

pub fn sums(options: Options) -> Sums { Windows.new(options, itself, add_to) }
pub fn restore(take saved: Saved) -> Sums { Sums.restore(saved, itself, add_to) }
pub fn at(seconds: Int) -> Moment { Moment.from_seconds(seconds) }

// Adds an event that has to be accepted.
pub fn add(edit totals: Sums, key: Text, seconds: Int, amount: Int) {
  expect totals.add(key, at(seconds), amount) == :accepted
}

pub fn add_too_late(edit totals: Sums, seconds: Int, amount: Int) {
  expect totals.add("a", at(seconds), amount) == :handed_back(amount, :too_late)
}

// A key with two slices, a standing result and two windows' unreported events.
// formats/indented.json was saved from this, so it can't change.
pub fn half_reported() -> Sums {
  trigger = Trigger { on_watermark: true, every_period: 1500ms }
  var totals = sums(Options { shape: :hopping(10s, 5s), allowed_lateness: 1m, trigger })
  totals.advance_clock(at(3))
  add(edit totals, "a", 1, 1)
  add(edit totals, "a", 6, 2)
  totals.advance_watermark(at(5))
  totals
}

// These write a checkpoint and read it again.
pub fn via_json<T: Json + Owned>(saved: T) -> T { json.decode<T>(json.encode(saved)) }

pub fn via_bytes<T: Bytes<Anywhere> + Owned>(saved: T) -> T {
  bytes.try_decode<T>(bytes.encode(saved)) else panic("it reads back")
}

// Restarts from JSON, and again from bytes.
pub fn restart(edit totals: Sums) {
  totals = restore(via_json(totals.checkpoint()))
  totals = restore(via_bytes(totals.checkpoint()))
}

fn restore_with(edit totals: Sums, change: fn(edit Options)) {
  var saved = totals.checkpoint()
  change(edit saved.options)
  totals = restore(saved)
}

pub fn change_lateness(edit totals: Sums, lateness: Lateness) {
  restore_with(edit totals, (edit options) => options.allowed_lateness = lateness)
}

// A change of trigger never gives an output, so call this when none is waiting.
pub fn change_trigger(edit totals: Sums, trigger: Trigger) {
  restore_with(edit totals, (edit options) => options.trigger = trigger)
  expect taken(edit totals).is_empty()
}

// Supplies a clock time, and takes all the outputs that are waiting.
pub fn clock(edit totals: Sums, seconds: Int) -> List<Text> {
  totals.advance_clock(at(seconds))
  taken(edit totals)
}

pub fn taken_at_finish(edit totals: Sums) -> List<Text> {
  totals.finish()
  taken(edit totals)
}

// Takes the waiting outputs, as in "a 0..10 = 3" for a final result, or "retract a 0..10 = 1
// early".
pub fn taken(edit totals: Sums) -> List<Text> { totals.take_outputs().map(describe) }

fn describe(output: Output<Text, Int>) -> Text {
  match output {
    :result(given) => summary(given)
    :retraction(given) => "retract {summary(given)}"
  }
}

fn summary(given: Result<Text, Int>) -> Text {
  timing = if given.timing == :final { "" } else { " {given.timing}" }
  "{given.key} {given.window.start.seconds()}..{given.window.end.seconds()} = {given.value}{timing}"
}
