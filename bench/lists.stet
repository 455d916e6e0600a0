// Adds 200,000 events to one session that keeps a list of them: lists forwards|backwards
//
// Either way should take about as long, since the list is neither copied nor appended to another.

import windows { Options, Windows }

type Direction = forwards | backwards

const events = 200_000

fn only(id: Int) -> List<Int> { [id] }
fn append(edit ids: List<Int>, others: List<Int>) { ids.extend(others) }

fn keeps_every_event(direction: Direction) -> Bool {
  var lists = Windows<Int, Int, List<Int>>.new(Options { shape: :session(2s) }, only, append)
  for id in 0..events {
    time = Moment.from_seconds(if direction == :forwards { id } else { -id })
    if lists.add(0, time, id) != :accepted { panic("none is too late") }
  }

  lists.finish()
  lists.take_outputs() is [:result(given)] and given.value.size == events
}

fn main() -> u8 {
  if Env.args() is [name] and Direction.from_name(name.utf8_lossy()) is some(direction) {
    return if keeps_every_event(direction) { 0 } else { 1 }
  }

  Log.line("usage: lists forwards|backwards")
  2
}
