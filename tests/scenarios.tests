// Generated streams. Times are small numbers of microseconds, so that events often fall on a bound.

import bytes { Bytes }
import json { Json }
import random
import windows { Checkpoint, Length, Options, Shape, Trigger, Windows }
import ./helpers { via_bytes, via_json }

// A variant has no order, which shows that keys don't need one.
pub type Animal = fox | hare | owl

pub Animal is Json, Bytes

pub type Short = Int where 1 <= it <= 7
pub type Few = Int where 1 <= it <= 4
pub type Slack = Int where 0 <= it <= 12
pub type Near = Int where -15 <= it <= 15
pub type Kind = tumbling | hopping | session

// A session's gap is the size.
pub data Setup {
  kind: Kind,
  size: Short,
  hop: Short,
  origin: Near,
  lateness: Slack,
  on_watermark: Bool,
  every_events: Few?,
  every_period: Short?,
}

pub type Step =
  | add(Animal, i16)
  | drop(Animal)
  | watermark(i16)
  | clock(i16)
  | restart(Slack, Trigger)
  | finish

// A step for Stet to generate and shrink.
pub type NearStep = add(Animal, Near) | watermark(Near) | clock(Near)

// An event is its step's position, and an accumulator lists its events in order. So a result shows
// exactly which events were counted, and how often.
pub type Lists = Windows<Animal, Int, List<Int>>
pub type SavedLists = Checkpoint<Animal, List<Int>>

fn only(id: Int) -> List<Int> { [id] }

fn merge_lists(edit ids: List<Int>, others: List<Int>) {
  ids.extend(others)
  ids.sort()
}

pub fn moment(micros: Int) -> Moment { Moment.epoch() + micros * 1us }

fn length(micros: Short) -> Length { micros * 1us }

pub fn Setup.start(self) -> Lists { Windows.new(@options(), only, merge_lists) }

pub fn restore_lists(take saved: SavedLists) -> Lists { Lists.restore(saved, only, merge_lists) }

pub fn Setup.options(self) -> Options {
  shape: Shape = match @kind {
    :tumbling => :tumbling(length(@size))
    :hopping => :hopping(length(@size), length(@hop))
    :session => :session(length(@size))
  }

  trigger = Trigger {
    on_watermark: @on_watermark,
    every_events: @every_events,
    every_period: @every_period.map(period => length(period)),
  }

  Options { shape, allowed_lateness: @lateness * 1us, origin: moment(@origin), trigger }
}

pub fn Setup.trigger(self) -> Trigger { @options().trigger }

// Two triggers for `with_restarts` to switch between.
pub fn triggers_of(setup: Setup, other: Setup) -> List<Trigger> {
  [setup.trigger(), other.trigger()]
}

pub fn Setup.with_trigger(self, trigger: Trigger) -> Setup {
  Setup {
    ..self,
    on_watermark: trigger.on_watermark,
    every_events: trigger.every_events.map(count => Few(count)),
    every_period: trigger.every_period.map(period => Short(period.micros())),
  }
}

// Writes a checkpoint and reads it again, as JSON and bytes by turns.
pub fn read_back(saved: SavedLists, turn: Int) -> SavedLists {
  if turn % 2 == 0 { via_json(saved) } else { via_bytes(saved) }
}

// Returns false if the step is an event that's handed back.
pub fn take_step(edit lists: Lists, id: Int, step: Step) -> Bool {
  match step {
    :add(animal, time) => if lists.add(animal, moment(time), id) is :handed_back(event, _) {
      expect event == id
      return false
    }
    :drop(animal) => _ = lists.drop_key(animal)
    :watermark(time) => lists.advance_watermark(moment(time))
    :clock(time) => lists.advance_clock(moment(time))
    :restart(lateness, trigger) => {
      var saved = read_back(lists.checkpoint(), id)
      saved.options.allowed_lateness = lateness * 1us
      saved.options.trigger = trigger
      lists = restore_lists(saved)
    }
    :finish => lists.finish()
  }

  true
}

pub fn finished(steps: [NearStep]) -> List<Step> {
  var all = List<Step>()
  for step in steps {
    all.push(match step {
      :add(animal, time) => :add(animal, i16(time))
      :watermark(time) => :watermark(i16(time))
      :clock(time) => :clock(i16(time))
    })
  }

  all + [:finish]
}

// A longer stream than Stet generates, whose time moves on, with quiet spells and stragglers.
pub fn long_stream(seed: u64) -> List<Step> {
  var rng = random.new(seed), now = -40, steps = List<Step>()
  for _ in 0..120 {
    now += if rng.below(25) == 0 { rng.below(30) } else { rng.below(2) }
    steps.push(match rng.below(8) {
      0..=1 => :watermark(i16(now - rng.below(6)))
      2 => :clock(i16(now))
      else => :add(Animal.all[rng.below(3)], i16(now + 6 - rng.below(22)))
    })
  }

  steps + [:finish]
}

// Puts restarts before, among and after the steps, sometimes several in a row. Each has any
// lateness, and one of these triggers.
pub fn with_restarts(steps: [Step], triggers: [Trigger], seed: u64) -> List<Step> {
  var rng = random.new(seed), all = copy steps
  for _ in 0..=steps.size / 6 {
    trigger = rng.choice(triggers) else panic("there's a trigger")
    all.insert(rng.below(all.size + 1), :restart(rng.below(13), trigger))
  }

  all
}

// Puts drops before, among and after the steps. Owls are never dropped.
pub fn with_drops(steps: [Step], seed: u64) -> List<Step> {
  var rng = random.new(~seed), all = copy steps
  for _ in 0..=steps.size / 10 {
    all.insert(rng.below(all.size + 1), :drop(if rng.below(3) == 0 { :hare } else { :fox }))
  }

  all
}
