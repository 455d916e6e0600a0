// Compares final results with a model that sorts and groups the accepted events in one batch.

import random
import windows { Result }
import ./scenarios {
  Animal, Lists, NearStep, Setup, Step, finished, long_stream, take_step, triggers_of, with_drops,
  with_restarts,
}

pub data Event { id: Int, animal: Animal, time: Int }
pub data Bounds { animal: Animal, start: Int, end: Int }
pub type Groups = Map<Bounds, List<Int>>

// Returns each window that has an event, with its events' ids in order.
pub fn group(setup: Setup, events: [Event]) -> Groups {
  if setup.kind == :session { return sessions(setup.size, events) }
  var groups = Groups()
  for event in events {
    for bounds in windows_around(setup, event) { groups.get_or_insert(bounds, []).push(event.id) }
  }

  groups
}

fn sessions(gap: Int, events: [Event]) -> Groups {
  var groups = Groups()
  for animal in Animal.all {
    own = events.filter(event => event.animal == animal).sorted_by(event => event.time)
    var first = 0
    for last, event in own {
      if own.get(last + 1) is some(next) and next.time - event.time < gap { continue }
      bounds = Bounds { animal, start: own[first].time, end: event.time + gap }
      groups[bounds] = own[first..last + 1].map(member => member.id).sorted()
      first = last + 1
    }
  }

  groups
}

fn windows_around(setup: Setup, event: Event) -> List<Bounds> {
  hop = if setup.kind == :hopping { setup.hop } else { setup.size }
  starts = List.filled_by(setup.size, back => event.time - back)
  on_grid = starts.filter(start => (start - setup.origin) % hop == 0)
  on_grid.map(start => Bounds { animal: event.animal, start, end: start + setup.size })
}

// What the spec says has happened so far.
pub data Model {
  setup: Setup,
  watermark: Int = -1_000_000,

  // The latest time that the watermark less the allowed lateness has ever reached.
  cutoff: Int = -1_000_000,
  clock: Int? = none,

  // The accepted events since each key was last dropped, and the windows that were final by a drop.
  events: List<Event> = [],
  spared: Groups = Groups(),
}

// Returns false if the step is an event that has to be handed back.
pub fn Model.take_step(edit self, id: Int, step: Step) -> Bool {
  match step {
    :add(animal, time) => {
      event = Event { id, animal, time }
      if time < @cutoff or group(@setup, [event]).is_empty() { return false }
      @events.push(event)
    }
    :drop(animal) => {
      @spared = @groups().filter((bounds, _) => @is_finished(bounds))
      @events.retain(event => event.animal != animal)
    }
    :watermark(time) => @watermark = max(@watermark, Int(time))
    :clock(time) => @clock = time
    :restart(lateness, trigger) => @setup = Setup { ..@setup.with_trigger(trigger), lateness }
    :finish => @watermark = 1_000_000
  }

  @cutoff = max(@cutoff, @watermark - @setup.lateness)
  true
}

// Returns each window that has an event and wasn't discarded.
pub fn Model.groups(self) -> Groups {
  var groups = group(@setup, @events)
  for bounds, ids in @spared { groups[bounds] = ids }
  groups
}

// Whether this step, if it's taken next, starts a period of the length that's set now.
pub fn Model.starts_period(self, step: Step) -> Bool {
  :clock(now) = step else return false
  length = @setup.every_period else return false
  last = @clock else return true
  Int(now).floor_div(length) != last.floor_div(length)
}

pub fn Model.is_finished(self, bounds: Bounds) -> Bool { bounds.end <= @cutoff }

fn Model.open_events(self, animal: Animal) -> Set<Int> {
  open = @groups().filter((bounds, _) => bounds.animal == animal and not @is_finished(bounds))
  Set.of(open.values().join([]))
}

pub fn bounds_of(given: Result<Animal, List<Int>>) -> Bounds {
  Bounds { animal: given.key, start: given.window.start.micros(), end: given.window.end.micros() }
}

pub fn collect_finals(edit lists: Lists, edit finals: Groups) {
  for output in lists.take_outputs() {
    :result(given) = output else continue
    if given.timing != :final { continue }
    expect given.count == given.value.size
    expect finals.put(bounds_of(given), given.value) is none
  }
}

// After each step, the final results so far have to be those of the finished windows, each once.
fn check_finals(setup: Setup, steps: [Step]) {
  var lists = setup.start(), model = Model { setup }, finals = Groups()
  for id, step in steps {
    if step is :drop(animal) {
      expect lists.drop_key(animal) == model.open_events(animal).size
      _ = model.take_step(id, step)
    } else {
      expect take_step(edit lists, id, step) == model.take_step(id, step)
    }

    collect_finals(edit lists, edit finals)
    groups = model.groups()
    expect finals == groups.filter((bounds, _) => model.is_finished(bounds))

    open = groups.keys().filter(bounds => not model.is_finished(bounds))
    expect lists.key_count() == Set.of(open.map(bounds => bounds.animal)).size
  }
}

test "final results match a batch" (setup: Setup, steps: List<NearStep>) {
  check_finals(setup, finished(steps))
}

test "final results match a batch in a long stream" (setup: Setup, seed: u64) {
  check_finals(setup, long_stream(seed))
}

test "final results match a batch, however the lateness and trigger change" (
  setup: Setup,
  other: Setup,
  seed: u64,
) {
  triggers = triggers_of(setup, other)
  check_finals(setup, with_restarts(long_stream(seed), triggers, seed))
}

test "a drop counts its open windows' events, and the rest match a batch" (
  setup: Setup,
  other: Setup,
  steps: List<NearStep>,
  seed: u64,
) {
  triggers = triggers_of(setup, other)
  check_finals(setup, with_drops(finished(steps), seed))
  check_finals(setup, with_restarts(with_drops(long_stream(seed), seed), triggers, seed))
}

// Each watermark is as far on as it can be without making a later event too late.
test "any arrival order gives the same final results" (setup: Setup, seed: u64) {
  var rng = random.new(seed)
  var events = List.filled_by(30, id => Event { id, animal: :fox, time: rng.below(90) })
  expected = group(setup, events)
  for _ in 0..4 {
    var lists = setup.start(), finals = Groups()
    rng.shuffle(edit events)
    for position, event in events {
      earliest = events[position..].map(later => later.time).min() else panic("there's an event")
      _ = take_step(edit lists, 0, :watermark(i16(earliest + setup.lateness)))
      _ = take_step(edit lists, event.id, :add(event.animal, i16(event.time)))
    }

    lists.finish()
    collect_finals(edit lists, edit finals)
    expect finals == expected
  }
}
