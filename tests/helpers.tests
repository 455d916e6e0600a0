// Windows that add up numbers, with times in seconds, and their outputs as short texts.

import windows { Options, Output, Result, Windows }

pub type Sums = Windows<Text, Int, Int>

pub fn itself(amount: Int) -> Int { amount }
pub fn add_to(edit sum: Int, amount: Int) { sum += amount }

pub fn sums(options: Options) -> Sums { Windows.new(options, itself, add_to) }
pub fn at(seconds: Int) -> Moment { Moment.from_seconds(seconds) }

// Adds an event that has to be accepted.
pub fn add(edit totals: Sums, key: Text, seconds: Int, amount: Int) {
  expect totals.add(key, at(seconds), amount) == :accepted
}

pub fn add_too_late(edit totals: Sums, seconds: Int, amount: Int) {
  expect totals.add("a", at(seconds), amount) == :handed_back(amount, :too_late)
}

// Takes the waiting outputs, as in "a 0..10 = 3" for a final result, or "retract a 0..10 = 1
// early".
pub fn taken(edit totals: Sums) -> List<Text> { totals.take_outputs().map(describe) }

fn describe(output: Output<Text, Int>) -> Text {
  match output {
    :result(given) => summary(given)
    :retraction(given) => "retract {summary(given)}"
  }
}

fn summary(given: Result<Text, Int>) -> Text {
  timing = if given.timing == :final { "" } else { " {given.timing}" }
  "{given.key} {given.window.start.seconds()}..{given.window.end.seconds()} = {given.value}{timing}"
}
