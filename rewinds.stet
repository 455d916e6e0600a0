// Finds the sources whose silence is canceled when the clock goes back. A source's *rewind* is the
// latest clock time that would cancel it, in microseconds.

import ./schedule { Alarm, Schedule }

// Scheduling the rewinds makes a report take half as long again, and most clocks never go back far
// enough for one. So until one may be due the schedule is empty, and all that's known is that there
// has been none yet, or that none is after some time.
internal type Rewinds { pub readonly schedule: Schedule<Text>, known: Known }

type Known = none_yet | at_most(Int) | scheduled

internal fn Rewinds.new() -> Rewinds { Rewinds { schedule: Schedule.new(), known: :none_yet } }

// Records a source's rewind, or that it no longer has one.
internal fn Rewinds.move(edit self, edit alarm: Alarm, name: Text, rewind: Int?) {
  if @known == :scheduled { return @schedule.move(edit alarm, name, rewind) }
  time = rewind else return
  @known = :at_most(if @known is :at_most(latest) { max(latest, time) } else { time })
}

// Whether it takes the schedule to tell if any is due at this clock time.
internal fn Rewinds.may_be_due(self, now: Int) -> Bool {
  match @known {
    :none_yet => false
    :at_most(latest) => now <= latest
    :scheduled => true
  }
}

internal fn Rewinds.is_scheduled(self) -> Bool { @known == :scheduled }

// Keeps the schedule from now on. The caller then has to record each source's rewind again.
internal fn Rewinds.start_schedule(edit self) { @known = :scheduled }

// Whether a source that has this alarm and rewind is accounted for.
internal spec fn Rewinds.covers(self, alarm: Alarm, rewind: Int?) -> Bool {
  match @known {
    :none_yet => alarm.time is none and rewind is none
    :at_most(latest) => alarm.time is none and if rewind is some(time) { time <= latest }
    :scheduled => alarm.time == rewind
  }
}
