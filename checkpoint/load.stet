// Rebuilds the state that was saved, and checks each piece of a key as it's put back.

part of windows

// No stream gets this far, and a key's counts can't overflow if they start below it.
const most_events = 1 << 62

// Returns the state as it was saved, with the cutoff that it had then.
fn State.load(
  take checkpoint: Checkpoint<K, Acc>,
  take make: fn(Event) -> Acc,
  take merge: fn(edit Acc, Acc),
) -> State<K, Event, Acc> fails BadCheckpoint {
  claim if succeeds { result.is_settled() and result.is_saved_in(old checkpoint) }

  header = checkpoint.header()
  var restored = State<K, Event, Acc>.new(checkpoint.options, make, merge)
  restored.mark = checkpoint.watermark.mark()
  restored.cutoff = header.cutoff
  restored.clock = header.clock
  restored.outputs = take checkpoint.outputs
  for position, saved in take checkpoint.keys {
    invariant restored.is_settled() and restored.has_keys((old checkpoint).keys[..position])

    restored.load_key(saved) catch problem { fail BadCheckpoint { position, problem } }
  }

  restored
}

fn State.load_key(edit self, take saved: SavedKey<K, Acc>) fails Problem {
  proved require @is_settled()
  claim if succeeds {
    @is_settled()
      and @differs_only_at(old self, old saved.key)
      and not (old @lanes).has(old saved.key)
      and @lanes.get(old saved.key) is some(lane)
      and lane.rank == old @next_rank
      and lane.is_saved_in(old saved)
  }

  SavedKey { key, slices, standing, unreported } = take saved
  if @lanes.has(key) { fail :repeated_key }
  if slices.sum(slice => i128(slice.count)) > most_events { fail :too_many_events }
  if unreported.sum(events => i128(events.count)) > most_events { fail :too_many_events }

  position = @open_lane(key)
  for done, slice in take slices {
    invariant has_slices(@slices_of(key), (old saved).slices[..done])
      and @rank_of(key) == old @next_rank
    invariant @lanes.position(key) == position and @differs_only_at(old self, key)
    invariant @alarm_of(key) is none and @layout.all_last_until(@slices_of(key), @cutoff + 1)
    invariant identical(@reports_of(key), (old self).reports_of(key))

    @load_slice(key, position, slice)
  }

  first = @next_window(position, @cutoff) else fail :no_slices
  proof layouts.slices_last_until_next(@layout, @slices_of(key), @cutoff + 1, first.end)
  @set_alarms(key, position, first.end, @next_window(position, @mark)?.end)

  spec scheduled = self
  prove scheduled.is_settled()
  for done, given in take standing {
    invariant @is_settled() and @has_same_events(scheduled) and @differs_only_at(old self, key)
    invariant has_standing(@reports_of(key), (old saved).standing[..done])
    invariant has_counts(@reports_of(key), [])

    @load_result(key, position, given)
  }

  spec stood = @reports_of(key).standing
  for done, events in unreported {
    invariant @is_settled() and @has_same_events(scheduled) and @differs_only_at(old self, key)
    invariant identical(@reports_of(key).standing, stood)
    invariant has_counts(@reports_of(key), unreported[..done])

    @load_count(key, position, events)
  }
}

fn State.load_slice(edit self, key: read K, position: Int, take slice: SavedSlice<Acc>)
    fails Problem {
  proved require @lanes.position(key) == position
  proved require @layout.all_last_until(@slices_of(key), @cutoff + 1)
  claim if succeeds {
    @lanes.position(key) == position
      and @differs_only_at(old self, key)
      and @alarm_of(key) == (old self).alarm_of(key)
      and @layout.all_last_until(@slices_of(key), @cutoff + 1)
      and identical(@reports_of(key), (old self).reports_of(key))
      and @rank_of(key) == (old self).rank_of(key)
      and @slices_of(key).has_gained((old self).slices_of(key), old slice.span.span(), Total {
        count: old slice.count,
        value: old slice.value,
      })
  }

  span = slice.span.span()
  reach = @layout.slice_reach(span) else fail :bad_slice
  if reach.end <= @cutoff or Window.checked_from_span(reach) is none { fail :bad_slice }
  total = Total { count: Int(slice.count), value: take slice.value }
  if not @lanes.value_at(position).slices.append(span, total) { fail :bad_slice }
}

// A session may have grown since it gave the result.
fn State.load_result(edit self, key: read K, position: Int, take given: Result<K, Acc>)
    fails Problem {
  spec start = old given.window.start.micros()
  spec before = (old self).reports_of(key)

  proved require @is_settled() and @lanes.position(key) == position
  claim if succeeds {
    @is_settled()
      and @has_same_events(old self)
      and @differs_only_at(old self, key)
      and identical(@reports_of(key).unreported, before.unreported)
      and before.standing_at(start) is none
      and every other: Int {
        identical(
          @reports_of(key).standing_at(other),
          if other == start { some(old given) } else { before.standing_at(other) },
        )
      }
  }

  span = given.window.span()
  window = @find_open_window(position, span.start) else fail :bad_result
  fits = if @layout is :sessions(_) { span.start < span.end <= window.end } else { span == window }
  if not fits or given.key != key or given.timing == :final or given.count < 1 { fail :bad_result }

  edit reports = @lanes.value_at(position).reports
  if reports.has_standing(@layout.starts(window)) { fail :bad_result }
  reports.stand(span.start, given)
}

fn State.load_count(edit self, key: read K, position: Int, events: Unreported) fails Problem {
  spec before = (old self).reports_of(key)

  proved require @is_settled() and @lanes.position(key) == position
  claim if succeeds {
    @is_settled()
      and @has_same_events(old self)
      and @differs_only_at(old self, key)
      and identical(@reports_of(key).standing, before.standing)
      and not before.has_count(events.start.micros())
      and every other: Int {
        @reports_of(key).count_at(other)
          == if other == events.start.micros() {
            some(Int(events.count))
          } else {
            before.count_at(other)
          }
      }
  }

  start = events.start.micros()
  if @find_open_window(position, start)?.start != start { fail :bad_unreported }
  @note_change(key, position)
  if not @lanes.value_at(position).reports.set_count(start, events.count) { fail :bad_unreported }
}

// Returns the key's open window that has this time among its starts.
fn State.find_open_window(self, position: Int, time: Time) -> Span? {
  claim if result is some(open) {
    @is_open_at(position, open) and (@layout is :grid(_) or open.has(time))
  }

  last_time = match @layout {
    :grid(grid) => grid.last_started(time).end - 1
    :sessions(_) => time
  }

  window = try @next_window(position, max(last_time, @cutoff))
  if window.start <= time { window } else { none }
}
