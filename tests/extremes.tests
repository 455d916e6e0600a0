// Windows at the first and last times that a Moment can hold.

import windows { Admission, BadCheckpoint, Options, Shape, Trigger }
import ./batch_model { Event, Groups, collect_finals, group }
import ./helpers {
  Sums, first_moment, last_moment, restore, sums, taken, tens, via_bytes, via_json,
}
import ./scenarios { NearStep, Setup, moment, restore_lists }

test "windows stop at the ends of time" {
  var totals = sums(Options { shape: :tumbling(1us), allowed_lateness: last_moment - first_moment })
  expect totals.add("a", first_moment, 1) == :accepted
  expect totals.add("a", last_moment - 1us, 2) == :accepted
  expect totals.add("a", last_moment, 4) == :handed_back(4, :out_of_range)
  totals.finish()
  expect totals.take_outputs().size == 2
  expect totals.add("a", last_moment - 1us, 8) == :handed_back(8, :too_late)

  var overlapping = sums(Options { shape: :hopping(2us, 1us) })
  expect overlapping.add("a", first_moment, 1) == :handed_back(1, :out_of_range)
}

test "a session may end at the last Moment, and no later" {
  var totals = sums(Options { shape: :session(10s) })
  expect totals.add("a", first_moment, 1) == :accepted
  expect totals.add("a", last_moment - 10s, 2) == :accepted
  expect totals.add("a", last_moment - 10s + 1us, 4) == :handed_back(4, :out_of_range)
  expect totals.add("b", last_moment - 1us, 8) == :handed_back(8, :out_of_range)
  totals.finish()
  expect final_spans(edit totals)
    == [(first_moment, first_moment + 10s, 1), (last_moment - 10s, last_moment, 2)]
}

test "a drop retracts the results of the first and last sessions there can be" {
  var totals = sums(Options { shape: :session(1us), trigger: Trigger { every_events: 1 } })
  for time in [first_moment, last_moment - 1us] { expect totals.add("a", time, 1) == :accepted }
  early = taken(edit totals)
  expect totals.drop_key("a") == 2
  expect early.size == 2 and taken(edit totals) == early.map(given => "retract {given}")
}

test "a window may be as long as all of time" {
  all_time = last_moment - first_moment
  shape = each(Shape.tumbling(all_time), :hopping(all_time, all_time), :session(all_time))
  trigger = Trigger { every_period: all_time }
  var totals = sums(Options { shape, allowed_lateness: all_time, origin: first_moment, trigger })
  totals.advance_watermark(last_moment)
  expect totals.add("a", first_moment, 1) == :accepted
  expect totals.add("a", last_moment, 2) == :handed_back(2, :out_of_range)

  saved = via_json(totals.checkpoint())
  totals = restore(saved)
  totals.finish()
  expect final_spans(edit totals) == [(first_moment, last_moment, 1)]
}

// The cutoff is as much as all of time before the first Moment.
test "the longest lateness can be lowered and raised again" {
  longest = last_moment - first_moment - each(0us, 1us)
  start = each(first_moment, Moment.epoch(), last_moment - 10s)
  var totals = sums(Options { shape: :session(10s), allowed_lateness: longest })
  expect totals.add("a", start, 1) == :accepted
  totals.advance_watermark(start + 10s)
  for lateness in [longest, 0s, longest] {
    var saved = via_json(totals.checkpoint())
    expect saved == totals.checkpoint()
    saved.options.allowed_lateness = lateness
    totals = restore(saved)
    expect final_spans(edit totals) == if lateness == 0s { [(start, start + 10s, 1)] } else { [] }
  }

  expect totals.add("a", start, 2) == :handed_back(2, :too_late)
}

test "a saved slice is refused if one of its windows is out of range" {
  var totals = sums(Options { shape: :tumbling(1us) })
  expect totals.add("a", each(first_moment, last_moment - 1us), 1) == :accepted
  var saved = totals.checkpoint()
  saved.saved_with = none
  saved.options.shape = :hopping(2us, 1us)
  expect restore(saved) fails BadCheckpoint { problem: :bad_slice, .. }
}

test "a source may report the first Moment and the last" {
  var totals = sums(tens)
  totals.open_source("east")
  for time in [first_moment, last_moment] {
    totals.report_progress("east", time)
    expect totals.watermark() == :at(time)
  }
}

test "a timeout that would end after the last Moment never does" {
  start = each(first_moment, first_moment + 1us, last_moment)
  var totals = sums(tens)
  totals.open_source("east", last_moment - first_moment)
  totals.advance_clock(start)
  totals.advance_clock(last_moment)
  expect totals.sources()[0].is_idle == (start == first_moment)
}

test "the longest timeout's silence is only canceled by going from the last Moment to the first" {
  start = each(last_moment, last_moment - 1us)
  var totals = sums(tens)
  totals.open_source("east", last_moment - first_moment)
  for time in [start, first_moment] { totals.advance_clock(time) }
  expect totals.checkpoint().sources[0].silence
    == if start == last_moment { :just_heard } else { :since(start) }
}

fn final_spans(edit totals: Sums) -> List<(Moment, Moment, Int)> {
  totals.take_outputs().map(output => {
    :result(given) = output else panic("nothing was given early")
    (given.window.start, given.window.end, given.value)
  })
}

// The steps' times run up to the very end, or on from the very start.
test "streams at the ends of time match a batch" (setup: Setup, steps: List<NearStep>) {
  check_around(setup, steps, first_moment.micros() + 15)
  check_around(setup, steps, last_moment.micros() - 15)
}

fn check_around(setup: Setup, steps: [NearStep], middle: Int) {
  var lists = setup.start()
  var mark = first_moment.micros()
  var accepted = List<Event>()
  var finals = Groups()
  for id, step in steps {
    match step {
      :add(animal, offset) => {
        event = Event { id, animal, time: middle + offset }
        admission = lists.add(animal, moment(event.time), id)
        expect admission == due_admission(setup, mark, event)
        if admission == :accepted { accepted.push(event) }
      }
      :watermark(offset) => {
        lists.advance_watermark(moment(middle + offset))
        mark = max(mark, middle + offset)
      }
      :clock(offset) => lists.advance_clock(moment(middle + offset))
    }

    lists = restore_lists(via_json(via_bytes(lists.checkpoint())))
  }

  lists.finish()
  collect_finals(edit lists, edit finals)
  expect finals == group(setup, accepted)
}

fn due_admission(setup: Setup, mark: Int, event: Event) -> Admission<Int> {
  own = group(setup, [event]).keys()
  if mark - event.time > setup.lateness { return :handed_back(event.id, :too_late) }
  if own.is_empty() { return :handed_back(event.id, :between_windows) }
  fits =
    own.all(bounds => first_moment.micros() <= bounds.start and bounds.end <= last_moment.micros())
  if fits { :accepted } else { :handed_back(event.id, :out_of_range) }
}
