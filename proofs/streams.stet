// Puts the claims of single calls together, into rules about a whole stream. Nothing calls this.

part of windows

type Step<K: Owned + Copy, Event: Owned + Copy> =
  | add(K, Moment, Event)
  | watermark(Moment)
  | clock(Moment)

data Accepted<K: Owned + Copy> { key: K, time: Int }

// Runs any stream to its end, and returns the events that were accepted.
fn Windows.run_stream(edit self, steps: [Step<K, Event>]) -> List<Accepted<K>> {
  proved require @key_count() == 0 and @state.outputs.is_empty()

  // Each tumbling or hopping window that has an accepted event gives one final result, which counts
  // just those events, and there are no others. This doesn't depend on the order of the steps.
  claim @state.matches_batch(result) and @watermark() == :finished
  claim @state.options == old @state.options

  // Every result that isn't final is retracted as often as it's given, and nothing else is.
  claim every given: Result<K, Acc> { times_shown(@state.outputs, given) == 0 }

  var accepted = List<Accepted<K>>()
  for step in steps {
    invariant @state.matches_batch(accepted)
    invariant every given: Result<K, Acc> {
      times_shown(@state.outputs, given) == @state.times_standing(given)
    }

    match step {
      :add(key, time, event) => if @add(key, time, event) is :accepted {
        accepted.push(Accepted { key, time: time.micros() })
      }
      :watermark(time) => @advance_watermark(time)
      :clock(time) => @advance_clock(time)
    }
  }

  @finish()
  accepted
}

// Whether each of a grid's windows has the accepted events that are in it: in its one final result
// if it's over, and otherwise in its slices.
spec fn State.matches_batch(self, accepted: [Accepted<K>]) -> Bool {
  if @layout is :grid(grid) {
    every key: K {
      every window: Span {
        events = if grid.is_window(window) { events_in(accepted, key, window) } else { 0 }
        is_over = @is_too_late(window.end - 1)
        @open_count(key, window) == (if is_over { 0 } else { events }) and every count: Int {
          finals(@outputs, key, window, count)
            == if is_over and count == events and events > 0 { 1 } else { 0 }
        }
      }
    }
  }
}

spec fn events_in<K: Key + Owned + Copy>(accepted: [Accepted<K>], key: K, window: Span) -> Int {
  accepted.count(event => event.key == key and window.has(event.time))
}
