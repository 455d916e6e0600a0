// Puts the claims of single calls together, into rules about a whole stream. Nothing calls this.

part of windows

type Step<K: Owned + Copy, Event: Owned + Copy> =
  | add(K, Moment, Event)
  | drop(K)
  | watermark(Moment)
  | clock(Moment)
  | restart(Lateness, Trigger)
  | open(Text, Length?)
  | report(Text, Moment)
  | close(Text)

data Accepted<K: Owned + Copy> { key: K, time: Int }

// A key that was dropped, and how things stood just before.
data Drop<K: Owned + Copy> {
  key: K,
  watermark: Watermark,
  cutoff: Int,
  accepted: List<Accepted<K>>,
}

// `accepted` has each key's events since it was last dropped.
data History<K: Owned + Copy> { accepted: List<Accepted<K>>, drops: List<Drop<K>> }

// Runs any stream to its end, and returns the events that were accepted and the drops.
fn Windows.run_stream(edit self, steps: [Step<K, Event>]) -> History<K> {
  proved require @key_count() == 0 and @state.outputs.is_empty()

  // Each window that has an accepted event gives one final result, which counts just those events,
  // and there are no others. This doesn't depend on the order that they came in. A drop ends its
  // key's batch, of which only the windows that were already final count.
  claim @state.matches_batch(result.accepted, result.drops) and @watermark() == :finished
  claim result.drops.is_empty() or any step in steps { step is :drop(_) }
  claim @state.layout == old @state.layout
  claim @state.options == old @state.options or any step in steps { step is :restart(_, _) }

  // Every result that isn't final is retracted as often as it's given, and nothing else is.
  claim every given: Result<K, Acc> { times_shown(@state.outputs, given) == 0 }

  var accepted = List<Accepted<K>>(), drops = List<Drop<K>>()
  for done, step in steps {
    invariant @state.matches_batch(accepted, drops) and @state.layout == old @state.layout
    invariant drops.is_empty() or any earlier in steps[..done] { earlier is :drop(_) }
    invariant @state.options == old @state.options
      or any earlier in steps[..done] { earlier is :restart(_, _) }

    // Every event is in some session, so a new one can't miss a neighbor.
    invariant if @state.layout is :sessions(gap) {
      every key: K { has_sessions(accepted, key, gap) }
    }

    invariant every given: Result<K, Acc> {
      times_shown(@state.outputs, given)
        == times_standing(@state.reports_of(given.key).standing, given)
    }

    spec before = @state
    match step {
      :add(key, time, event) => if @add(key, time, event) is :accepted {
        added = Accepted { key, time: time.micros() }
        proof event_matches_batch(before, @state, accepted, drops, added)
        accepted.push(added)
      }
      :drop(key) => {
        dropped = Drop { key, watermark: @watermark(), cutoff: @state.cutoff, accepted }
        _ = @drop_key(key)
        accepted = accepted.filter(event => event.key != key)
        proof drop_matches_batch(before, @state, drops, dropped, accepted)
        drops.push(dropped)
      }
      :watermark(time) => @advance_watermark(time)
      :clock(time) => @advance_clock(time)
      :restart(lateness, trigger) => @restart(lateness, trigger)
      :open(name, timeout) => @open_source(name, timeout) catch _ {}
      :report(name, time) => @report_progress(name, time) catch _ {}
      :close(name) => @close_source(name) catch _ {}
    }
  }

  @finish()
  History { accepted, drops }
}

// Restores a checkpoint with this lateness and trigger. That it's never refused is only tested.
fn Windows.restart(edit self, allowed_lateness: Lateness, trigger: Trigger) {
  // A time that was once too late is always too late.
  claim every time: Int {
    if (old self).is_too_late(time) { @is_too_late(time) }
  }

  claim @state.options == Options { ..old @state.options, allowed_lateness, trigger }
  claim @watermark() == (old self).watermark() and @state.has_raised_cutoff(old @state)

  // The last clock time is kept, whatever the period was or becomes.
  claim @state.clock == old @state.clock

  // No source is lost, woken or given more time.
  claim every name: Text { @roster.get(name) == (old @roster).get(name) }

  // No window is opened again, and none is dropped without its final result.
  claim @state.has_closed(old @state) and @state.is_balanced(old @state)

  var saved = @checkpoint()
  saved.options = Options { ..saved.options, allowed_lateness, trigger }
  spec edited = State { ..@state, options: saved.options }
  prove edited.is_saved_in(saved)
  prove every loaded: State<K, Event, Acc> {
    if loaded.is_saved_in(saved) {
      every key: K { loaded.has_same_windows_of(old @state, key) }
    }
  } by {
    prove every key: K { loaded.has_same_windows_of(edited, key) } by {
      checkpoint_decides_windows(loaded, edited, saved, key)
    }
  }

  self = Windows.restore(saved, @state.make, @state.merge) catch _ { panic("it's genuine") }
}

// Restores a checkpoint with any options at all.
fn Windows.restored_with(self, options: Options) -> Windows<K, Event, Acc> fails BadCheckpoint {
  // Saved events are never regrouped into other windows.
  claim if succeeds {
    result.state.options.shape == @state.options.shape
      and result.state.options.origin == @state.options.origin
  }

  Windows.restore(Checkpoint { ..@checkpoint(), options }, @state.make, @state.merge)
}

// Supplies clock times that never go back, to a stream that may have had any others before.
fn Windows.run_clock(edit self, times: [Moment]) {
  proved require times.size >= 2 and every i in 1..times.size { times[i - 1] <= times[i] }

  // A silent source is idle by the time that they're two of its timeouts past the second one.
  claim every name: Text {
    if (old @roster).get(name)?.timeout is some(timeout)
        and times[times.size - 1].micros() - times[1].micros() >= 2 * timeout.micros() {
      @roster.get(name)?.silence == :idle
    }
  }

  @advance_clock(times[0])
  @advance_clock(times[1])
  for next in 2..times.size {
    invariant times[1] <= times[next - 1] and every name: Text {
      if (old @roster).get(name)?.timeout is some(timeout) {
        @roster.get(name) is some(status) and status.timeout == timeout and match status.silence {
          :just_heard => false
          :since(start) => start.micros() < times[1].micros() + timeout.micros()
            and times[next - 1].micros() < start.micros() + timeout.micros()
          :idle => true
        }
      }
    }

    @advance_clock(times[next])
  }
}

// Whether each window has the events that a batch would give it: in its one final result if it's
// over, and otherwise in its slices. No open window has an event from before a drop of its key.
spec fn State.matches_batch(self, accepted: [Accepted<K>], drops: [Drop<K>]) -> Bool {
  every key: K {
    every window: Span {
      spared = spared_count(@layout, drops, key, window)
      events = batch_count(@layout, accepted, key, window) + spared
      is_over = @is_too_late(window.end - 1)
      (is_over or spared == 0)
        and @open_count(key, window) == (if is_over { 0 } else { events })
        and every count: Int {
          finals(@outputs, key, window, count)
            == if is_over and count == events and events > 0 { 1 } else { 0 }
        }
    }
  }
}

// The number of accepted events in this window, or 0 if it isn't one of the key's windows.
spec fn batch_count<K: Key + Owned + Copy>(
  layout: Layout,
  accepted: [Accepted<K>],
  key: K,
  window: Span,
) -> Int {
  is_window = match layout {
    :grid(grid) => grid.is_window(window)
    :sessions(gap) => is_session(accepted, key, gap, window)
  }

  if is_window { events_in(accepted, key, window) } else { 0 }
}

// The number of events that this window had at any drop of its key by which it was already final.
spec fn spared_count<K: Key + Owned + Copy>(
  layout: Layout,
  drops: [Drop<K>],
  key: K,
  window: Span,
) -> Int {
  opaque
  drops.sum(dropped => dropped.spared_count(layout, key, window))
}

spec fn Drop.spared_count<K: Key + Owned + Copy>(
  self,
  layout: Layout,
  key: K,
  window: Span,
) -> Int {
  was_final = @watermark == :finished or (@watermark is :at(_) and window.end <= @cutoff)
  if key == @key and was_final { batch_count(layout, @accepted, key, window) } else { 0 }
}

spec fn events_in<K: Key + Owned + Copy>(accepted: [Accepted<K>], key: K, window: Span) -> Int {
  opaque
  accepted.count(event => event.key == key and window.has(event.time))
}

proof fn event_matches_batch<K: Key + Owned + Copy, Event: Owned + Copy, Acc: Owned + Copy>(
  before: State<K, Event, Acc>,
  after: State<K, Event, Acc>,
  accepted: [Accepted<K>],
  drops: [Drop<K>],
  added: Accepted<K>,
) {
  require after.options == before.options
    and after.mark == before.mark
    and after.cutoff == before.cutoff
    and not before.is_too_late(added.time)
  require after.has_counted(before, added.key, added.time)
    and has_same_finals(after.outputs, before.outputs)
  require before.keeps_only_open_windows() and before.matches_batch(accepted, drops)
  require if before.layout is :sessions(gap) {
    every key: K { has_sessions(accepted, key, gap) }
  }

  claim after.matches_batch(accepted + [added], drops)
  claim if before.layout is :sessions(gap) {
    every key: K { has_sessions(accepted + [added], key, gap) }
  }

  match before.layout {
    :grid(_) => one_more_event(accepted, added, 0)
    :sessions(gap) => prove every own: Span {
      every joined: Span {
        if before.layout.opens(added.time, own)
            and after.slices_of(added.key).has_joined(before.slices_of(added.key), own, joined) {
          after.matches_batch(accepted + [added], drops)
            and every key: K { has_sessions(accepted + [added], key, gap) }
        }
      }
    } by {
      join_matches_batch(before, after, accepted, drops, added, gap, own, joined)
    }
  }
}

// `rest` is the accepted events that the drop leaves.
proof fn drop_matches_batch<K: Key + Owned + Copy, Event: Owned + Copy, Acc: Owned + Copy>(
  before: State<K, Event, Acc>,
  after: State<K, Event, Acc>,
  drops: [Drop<K>],
  dropped: Drop<K>,
  rest: [Accepted<K>],
) {
  require after.options == before.options
    and after.mark == before.mark
    and after.cutoff == before.cutoff
  require after.has_dropped(before, dropped.key)
  require dropped.watermark == before.watermark() and dropped.cutoff == before.cutoff
  require identical(rest, dropped.accepted.filter(event => event.key != dropped.key))
  require before.matches_batch(dropped.accepted, drops)
  require if before.layout is :sessions(gap) {
    every key: K { has_sessions(dropped.accepted, key, gap) }
  }

  claim after.matches_batch(rest, drops + [dropped])
  claim if before.layout is :sessions(gap) {
    every key: K { has_sessions(rest, key, gap) }
  }

  other_keys_stay(before.layout, dropped.accepted, dropped.key, rest)
  prove every key: K {
    every window: Span {
      spared_count(before.layout, drops + [dropped], key, window)
        == spared_count(before.layout, drops, key, window)
          + dropped.spared_count(before.layout, key, window)
    }
  }
}

// Leaving out one key's events changes no other key's batch.
proof fn other_keys_stay<K: Key + Owned + Copy>(
  layout: Layout,
  accepted: [Accepted<K>],
  gone: K,
  rest: [Accepted<K>],
) {
  require identical(rest, accepted.filter(event => event.key != gone))
  claim every key: K {
    every window: Span {
      batch_count(layout, rest, key, window)
        == if key == gone { 0 } else { batch_count(layout, accepted, key, window) }
    }
  }

  claim if layout is :sessions(gap) {
    every key: K {
      if has_sessions(accepted, key, gap) { has_sessions(rest, key, gap) }
    }
  }

  if layout is :sessions(gap) {
    prove every key: K {
      every time: Int {
        key == gone
          or is_mid_session(rest, key, gap, time) == is_mid_session(accepted, key, gap, time)
      }
    }
  }
}

// Whether the key has the same open windows, with the same counts and standing results.
spec fn State.has_same_windows_of(self, other: State<K, Event, Acc>, key: K) -> Bool {
  (every window: Span { @open_count(key, window) == other.open_count(key, window) })
    and every given: Result<K, Acc> {
      times_standing(@reports_of(key).standing, given)
        == times_standing(other.reports_of(key).standing, given)
    }
}

// Two states that have the same checkpoint have the same windows.
proof fn checkpoint_decides_windows<K: Key + Owned + Copy, Event: Owned + Copy, Acc: Owned + Copy>(
  one: State<K, Event, Acc>,
  other: State<K, Event, Acc>,
  saved: Checkpoint<K, Acc>,
  key: K,
) {
  require one.is_saved_in(saved) and other.is_saved_in(saved)
  claim one.has_same_windows_of(other, key)

  prove every start: Int {
    identical(one.slices_of(key).slice_at(start), other.slices_of(key).slice_at(start))
  }

  prove every start: Int {
    identical(one.reports_of(key).standing_at(start), other.reports_of(key).standing_at(start))
  }

  slicing.same_slices_count_alike(one.slices_of(key), other.slices_of(key))
}
