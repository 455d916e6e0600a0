// Compares a stream that has sources with one that has none, whose watermark is advanced directly
// by a plain model of the sources.

import random
import windows { Length, Source, SourceRefusal }
import ./scenarios {
  Few, Lists, Near, SavedLists, Setup, Short, Step, long_stream, moment, read_back, restore_lists,
  take_step, triggers_of, with_restarts,
}

// A source is named by a number.
type Call = open(Int, Short?) | report(Int, Int) | close(Int) | step(Step)

// A call for Stet to generate and shrink.
type NearCall = open(Few, Short?) | report(Few, Near) | close(Few) | clock(Near)

data Known {
  id: Int,
  progress: Int? = none,
  timeout: Short? = none,
  silent_since: Int? = none,
  is_idle: Bool = false,
}

// README.md's rules for sources, on a list that's searched from the start.
data Model { sources: List<Known> = [], is_finished: Bool = false }

fn Model.call(edit self, call: Call) -> SourceRefusal? {
  match call {
    :open(id, timeout) => {
      if @is_finished { return :finished }
      if @find(id) is some(at) {
        @sources[at] = Known { id, progress: @sources[at].progress, timeout }
      } else {
        @sources.push(Known { id, timeout })
      }
    }
    :report(id, time) => {
      at = @find(id) else return :not_open
      edit known = @sources[at]
      if not (known.progress is some(earlier) and earlier > time) { known.progress = time }
      known.silent_since = none
      known.is_idle = false
    }
    :close(id) => {
      at = @find(id) else return :not_open
      _ = @sources.remove(at)
    }
    :step(:clock(now)) => for edit known in @sources { known.see_clock(now) }
    :step(:finish) => self = Model { is_finished: true }
    :step(_) => {}
  }

  none
}

fn Model.find(self, id: Int) -> Int? { @sources.find_where(known => known.id == id) }

fn Known.see_clock(edit self, now: Int) {
  since = @silent_since else now
  @silent_since = since
  timeout = @timeout else return
  if now - since >= timeout { @is_idle = true }
  if since - now >= timeout { @silent_since = none }
}

fn Model.earliest_progress(self) -> Int? {
  active = @sources.filter(known => not known.is_idle)
  if active.any(known => known.progress is none) { return none }
  active.filter_map(known => known.progress).min()
}

fn Known.listed(self) -> Source {
  progress = @progress.map(time => moment(time))
  Source { name: "{@id}", progress, timeout: length_of(@timeout), is_idle: @is_idle }
}

fn length_of(timeout: Short?) -> Length? { Length.of((try timeout) * 1us) }

fn make_call(edit lists: Lists, turn: Int, call: Call) -> SourceRefusal? {
  match call {
    :open(id, timeout) => lists.open_source("{id}", length_of(timeout)) catch e { return e }
    :report(id, time) => lists.report_progress("{id}", moment(time)) catch e { return e }
    :close(id) => lists.close_source("{id}") catch e { return e }
    :step(step) => _ = take_step(edit lists, turn, step)
  }

  none
}

// A third copy is restarted before every `interval` calls, from JSON and bytes by turns.
fn check_calls(setup: Setup, calls: [Call], interval: Int) {
  var steady = setup.start(), restarted = setup.start(), direct = setup.start(), model = Model {}
  for turn, call in calls {
    before = steady.checkpoint()
    if turn % interval == 0 {
      restarted = restore_lists(read_back(restarted.checkpoint(), turn))
    }

    refusal = model.call(call)
    if model.earliest_progress() is some(time) { direct.advance_watermark(moment(time)) }
    if call is :step(step) { _ = take_step(edit direct, turn, step) }
    expect make_call(edit steady, turn, call) == refusal
    expect make_call(edit restarted, turn, call) == refusal

    after = steady.checkpoint()
    if refusal is not none { expect after == before }
    expect restarted.checkpoint() == after
    expect SavedLists { ..after, sources: [] } == direct.checkpoint()
    expect steady.sources() == model.sources.map(known => known.listed())

    outputs = direct.take_outputs()
    expect steady.take_outputs() == outputs
    expect restarted.take_outputs() == outputs
  }
}

test "sources match a model" (setup: Setup, near_calls: List<NearCall>) {
  var calls = List<Call>()
  for call in near_calls {
    calls.push(match call {
      :open(id, timeout) => :open(id, timeout)
      :report(id, time) => :report(id, time)
      :close(id) => :close(id)
      :clock(time) => :step(:clock(i16(time)))
    })
  }

  check_calls(setup, calls + [:step(:finish)] + calls, 1)
}

// Replaces most of the watermarks with calls about three sources, and clock times that wander.
fn with_sources(steps: [Step], seed: u64) -> List<Call> {
  var rng = random.new(seed), calls = List<Call>()
  for step in steps {
    if step is :watermark(now) and rng.below(10) > 0 {
      for _ in 0..4 { calls.push(random_call(edit rng, now)) }
    } else {
      calls.push(:step(step))
    }
  }

  calls
}

fn random_call(edit rng: random.Rng, now: Int) -> Call {
  id = rng.below(3)
  match rng.below(12) {
    0..=1 => :open(id, Short.of(rng.below(10)))
    2 => :close(id)
    3..=5 => :step(:clock(i16(now + rng.below(5))))
    else => :report(id, now - rng.below(8))
  }
}

test "sources only decide the watermark, however the lateness and trigger change" (
  setup: Setup,
  other: Setup,
  seed: u64,
) {
  triggers = triggers_of(setup, other)
  check_calls(setup, with_sources(long_stream(seed), seed), 7)
  check_calls(setup, with_sources(with_restarts(long_stream(seed), triggers, seed), seed), 7)
}

test "more sources than a SortedMap's block holds match the model" {
  setup = Setup {
    kind: :tumbling,
    size: 5,
    hop: 5,
    origin: 0,
    lateness: 0,
    on_watermark: false,
    every_events: none,
    every_period: none,
  }

  var rng = random.new(1), ids = List.filled_by(700, id => id)
  var calls = ids.map(id => Call.open(id, Short.of(1 + id % 3)))
  for round in 0..3 {
    rng.shuffle(edit ids)
    for id in ids[..600] { calls.push(:report(id, 50 * round + rng.below(50))) }
    calls.push(:step(:clock(i16(3 * round))))
  }

  for id in ids { calls.push(:close(id)) }
  check_calls(setup, calls, 301)
}
