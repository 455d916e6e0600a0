// Windows at the first and last times that a Moment can hold.

import bytes
import json
import windows { Admission, BadCheckpoint, Checkpoint, Options, Shape, Trigger }
import ./batch { Event, Groups, collect_finals, group }
import ./helpers { Sums, add_to, itself, sums, taken }
import ./scenarios { Animal, Lists, NearStep, Setup, merge_lists, moment, only }

const first = Moment.epoch() - Duration.from_seconds(Int.max_value())
const last = Moment.epoch() + Duration.from_seconds(Int.max_value())

type Saved = Checkpoint<Animal, List<Int>>

test "a session may end at the last Moment, and no later" {
  var totals = sums(Options { shape: :session(10s) })
  expect totals.add("a", first, 1) == :accepted
  expect totals.add("a", last - 10s, 2) == :accepted
  expect totals.add("a", last - 10s + 1us, 4) == :handed_back(4, :out_of_range)
  expect totals.add("b", last - 1us, 8) == :handed_back(8, :out_of_range)
  totals.finish()
  expect final_spans(edit totals) == [(first, first + 10s, 1), (last - 10s, last, 2)]
}

test "a drop retracts the results of the first and last sessions there can be" {
  var totals = sums(Options { shape: :session(1us), trigger: Trigger { every_events: 1 } })
  for time in [first, last - 1us] { expect totals.add("a", time, 1) == :accepted }
  early = taken(edit totals)
  expect totals.drop_key("a") == 2
  expect early.size == 2 and taken(edit totals) == early.map(given => "retract {given}")
}

test "a window may be as long as all of time" {
  all_time = last - first
  shape = each(Shape.tumbling(all_time), :hopping(all_time, all_time), :session(all_time))
  trigger = Trigger { every_period: all_time }
  var totals = sums(Options { shape, allowed_lateness: all_time, origin: first, trigger })
  totals.advance_watermark(last)
  expect totals.add("a", first, 1) == :accepted
  expect totals.add("a", last, 2) == :handed_back(2, :out_of_range)

  saved = json.decode<Checkpoint<Text, Int>>(json.encode(totals.checkpoint()))
  totals = Sums.restore(saved, itself, add_to)
  totals.finish()
  expect final_spans(edit totals) == [(first, last, 1)]
}

// The cutoff is as much as all of time before the first Moment.
test "the longest lateness can be lowered and raised again" {
  longest = last - first - each(0us, 1us)
  start = each(first, Moment.epoch(), last - 10s)
  var totals = sums(Options { shape: :session(10s), allowed_lateness: longest })
  expect totals.add("a", start, 1) == :accepted
  totals.advance_watermark(start + 10s)
  for lateness in [longest, 0s, longest] {
    var saved = json.decode<Checkpoint<Text, Int>>(json.encode(totals.checkpoint()))
    expect saved == totals.checkpoint()
    saved.options.allowed_lateness = lateness
    totals = Sums.restore(saved, itself, add_to)
    expect final_spans(edit totals) == if lateness == 0s { [(start, start + 10s, 1)] } else { [] }
  }

  expect totals.add("a", start, 2) == :handed_back(2, :too_late)
}

test "a saved slice is refused if one of its windows is out of range" {
  var totals = sums(Options { shape: :tumbling(1us) })
  expect totals.add("a", each(first, last - 1us), 1) == :accepted
  var saved = totals.checkpoint()
  saved.saved_with = none
  saved.options.shape = :hopping(2us, 1us)
  expect Sums.restore(saved, itself, add_to) fails BadCheckpoint { problem: :bad_slice, .. }
}

test "a source may report the first Moment and the last" {
  var totals = sums(Options { shape: :tumbling(10s) })
  totals.open_source("east")
  for time in [first, last] {
    totals.report_progress("east", time)
    expect totals.watermark() == :at(time)
  }
}

test "a timeout that would end after the last Moment never does" {
  start = each(first, first + 1us, last)
  var totals = sums(Options { shape: :tumbling(10s) })
  totals.open_source("east", last - first)
  totals.advance_clock(start)
  totals.advance_clock(last)
  expect totals.sources()[0].is_idle == (start == first)
}

test "the longest timeout's silence is only canceled by going from the last Moment to the first" {
  start = each(last, last - 1us)
  var totals = sums(Options { shape: :tumbling(10s) })
  totals.open_source("east", last - first)
  for time in [start, first] { totals.advance_clock(time) }
  expect totals.checkpoint().sources[0].silence
    == if start == last { :just_heard } else { :since(start) }
}

fn final_spans(edit totals: Sums) -> List<(Moment, Moment, Int)> {
  totals.take_outputs().map(output => {
    :result(given) = output else panic("nothing was given early")
    (given.window.start, given.window.end, given.value)
  })
}

// The steps' times run up to the very end, or on from the very start.
test "streams at the ends of time match a batch" (setup: Setup, steps: List<NearStep>) {
  check_around(setup, steps, first.micros() + 15)
  check_around(setup, steps, last.micros() - 15)
}

fn check_around(setup: Setup, steps: [NearStep], middle: Int) {
  var lists = setup.start(), mark = first.micros(), accepted = List<Event>(), finals = Groups()
  for id, step in steps {
    match step {
      :add(animal, offset) => {
        event = Event { id, animal, time: middle + offset }
        admission = lists.add(animal, moment(event.time), id)
        expect admission == due_admission(setup, mark, event)
        if admission == :accepted { accepted.push(event) }
      }
      :watermark(offset) => {
        lists.advance_watermark(moment(middle + offset))
        mark = max(mark, middle + offset)
      }
      :clock(offset) => lists.advance_clock(moment(middle + offset))
    }

    saved = bytes.try_decode<Saved>(bytes.encode(lists.checkpoint())) else panic("it reads back")
    lists = Lists.restore(json.decode<Saved>(json.encode(saved)), only, merge_lists)
  }

  lists.finish()
  collect_finals(edit lists, edit finals)
  expect finals == group(setup, accepted)
}

fn due_admission(setup: Setup, mark: Int, event: Event) -> Admission<Int> {
  own = group(setup, [event]).keys()
  if mark - event.time > setup.lateness { return :handed_back(event.id, :too_late) }
  if own.is_empty() { return :handed_back(event.id, :between_windows) }
  fits = own.all(bounds => first.micros() <= bounds.start and bounds.end <= last.micros())
  if fits { :accepted } else { :handed_back(event.id, :out_of_range) }
}
