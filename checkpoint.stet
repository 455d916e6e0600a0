// Saving and restoring. A checkpoint holds only what can't be worked out again, so the schedules
// are rebuilt from it.

part of windows

// All of a Windows but its two functions. It can be written as JSON or bytes if K and Acc can.
pub data Checkpoint<K: Owned + Copy, Acc: Owned + Copy> {
  options: Options,

  // The options as they were saved, which show `restore` what has been changed. Older checkpoints
  // have none.
  saved_with: Options? = none,
  watermark: Watermark,

  // How far the cutoff is behind the watermark. It isn't saved as a time, since a long lateness
  // puts it before the first Moment. Older checkpoints have none, which stands for their allowed
  // lateness.
  cutoff_lag: Lateness? = none,

  // The last time that was given to `advance_clock`. Older checkpoints have none, and may have the
  // number of its `period` instead. Newer ones never have that.
  clock: Moment? = none,
  period: Int? = none,

  // In the order that they give their outputs.
  keys: List<SavedKey<K, Acc>>,

  // The outputs that hadn't been taken.
  outputs: List<Output<K, Acc>>,

  // The open sources, oldest first. Older checkpoints have none.
  sources: List<SavedSource> = [],
}

pub Checkpoint<K: Json + Owned + Copy, Acc: Json + Owned + Copy> is Json { is_saved = true }
pub Checkpoint<K: Bytes<For> + Owned + Copy, Acc: Bytes<For> + Owned + Copy> is Bytes

// Each list is in order of time.
pub data SavedKey<K: Owned + Copy, Acc: Owned + Copy> {
  key: K,
  slices: List<SavedSlice<Acc>>,
  standing: List<Result<K, Acc>>,
  unreported: List<Unreported>,
}

// The events in a session, or between two neighboring bounds of tumbling or hopping windows.
pub data SavedSlice<Acc: Owned + Copy> { span: Window, count: Count, value: Acc }

// How many events the window with this start has had since its last result.
pub data Unreported { start: Moment, count: Count }

pub data SavedSource { name: Text, progress: Moment?, timeout: Length?, silence: Silence }

// A checkpoint that `checkpoint` couldn't have made. The position is in its `keys`, or in its
// `sources` if the problem's subject is one of those. For a changed option it's 0.
pub data BadCheckpoint { position: Int, problem: Problem }

pub table Problem | subject: Str | message: Str {
  repeated_key    | "key"        | "is there twice"
  no_slices       | "key"        | "has no events"
  too_many_events | "key"        | "has more events than could have been added"
  bad_slice       | "key"        | "has a slice that's out of order, or isn't part of an open window"
  bad_result      | "key"        | "has a standing result that isn't for one of its open windows"
  bad_unreported  | "key"        | "has unreported events that aren't in one of its open windows"
  repeated_source | "source"     | "is there twice"
  unclosed_source | "source"     | "is open, though the stream has finished"
  changed_shape   | "shape"      | "isn't the one that it was saved with"
  changed_origin  | "origin"     | "isn't the one that it was saved with"
}

BadCheckpoint is Shown {
  fn text(self) -> Text {
    if @problem is :changed_shape | :changed_origin {
      return "the checkpoint's {@problem.subject} {@problem.message}"
    }

    "{@problem.subject} {@position} of the checkpoint {@problem.message}"
  }
}

// No stream gets this far, and a key's counts can't overflow if they start below it.
const most_events = 1 << 62

fn Checkpoint.cutoff(self) -> Time {
  if @watermark == :not_set { return stream_start }
  @watermark.mark() - (@cutoff_lag else @options.allowed_lateness).micros()
}

// Any time in an older checkpoint's period will do. The one that's nearest to 1970 is out of range
// only if they all are, and then the next clock time starts a period, as it does if there's none.
fn Checkpoint.last_clock(self) -> Moment? {
  period = @period else return @clock
  length = (try @options.trigger.every_period).micros()
  start = try period.checked_mul(length)
  Moment.checked_from_micros(if period < 0 { start + length - 1 } else { start })
}

// Whether its counts of unreported events may not be those that its trigger needs.
fn Checkpoint.needs_recount(self) -> Bool {
  own = @saved_with else return true
  own.trigger.counts_events() != @options.trigger.counts_events()
}

// Slices only hold totals, so their events can't be regrouped into other windows.
fn Checkpoint.changed_option(self) -> Problem? {
  own = try @saved_with
  if @options.shape != own.shape { return :changed_shape }
  if @options.origin != own.origin { :changed_origin } else { none }
}

// Returns a copy of the state, and changes nothing.
pub fn Windows.checkpoint(self) -> Checkpoint<K, Acc> {
  claim @state.is_saved_in(result) and result.cutoff_lag is not none
  claim result.saved_with == @state.options
  claim @roster.is_saved_in(result.sources) and rosters.have_different_names(result.sources)

  Checkpoint { ..@state.checkpoint(), sources: @roster.saved() }
}

fn State.checkpoint(self) -> Checkpoint<K, Acc> {
  claim @is_saved_in(result) and result.cutoff_lag is not none and result.saved_with == @options

  var positions = List.filled_by(@lanes.size, position => position)
  positions.sort_by_int(position => @lanes.value_at(position).rank)
  prove every position in 0..@lanes.size { positions.has(position) }
  prove every position in positions { 0 <= position < @lanes.size }
  prove every later in 0..positions.size {
    every earlier in 0..later { positions[earlier] != positions[later] }
  }

  keys = positions.map(position => @lanes.value_at(position).saved(@lanes.key_at(position)))
  prove every i, saved in keys {
    saved.key == @lanes.key_at(positions[i]) and @lanes.value_at(positions[i]).is_saved_in(saved)
  }

  Checkpoint {
    options: @options,
    saved_with: @options,
    watermark: @watermark(),
    cutoff_lag: (@mark - @cutoff) * 1us,
    clock: @clock,
    keys,
    outputs: @outputs,
  }
}

// Continues from a checkpoint, with its options. Pass the functions that it was made with.
//
// It's refused if its shape or origin isn't that of `saved_with`. Its trigger and its allowed
// lateness may have been changed. A longer lateness leaves the cutoff where it was. A shorter one
// takes effect now, so windows may give their final results. If it has no `cutoff_lag`, restore it
// and save it again before you change its lateness.
pub fn Windows.restore(
  take checkpoint: Checkpoint<K, Acc>,
  take make: fn(Event) -> Acc,
  take merge: fn(edit Acc, Acc),
) -> Windows<K, Event, Acc> fails BadCheckpoint {
  spec saved = old checkpoint
  spec cutoff =
    max(saved.cutoff(), saved.watermark.mark() - saved.options.allowed_lateness.micros())

  claim if succeeds {
    result.state.cutoff == cutoff
      and result.watermark() == saved.watermark
      and result.state.options == saved.options
      and result.state.clock == saved.last_clock()
  }

  claim if succeeds and saved.saved_with is some(own) {
    own.shape == saved.options.shape and own.origin == saved.options.origin
  }

  claim if succeeds and cutoff == saved.cutoff() {
    if saved.needs_recount() {
      any loaded: State<K, Event, Acc> {
        loaded.is_saved_in(saved) and result.state.has_only_recounted(loaded)
      }
    } else {
      result.state.is_saved_in(saved)
    }
  }

  claim if succeeds {
    result.roster.is_saved_in(saved.sources) and rosters.have_different_names(saved.sources)
  }

  // A shorter lateness closes windows just as a watermark does.
  claim if succeeds {
    any loaded: State<K, Event, Acc> {
      loaded.is_saved_in(saved)
        and result.state.has_closed(loaded)
        and result.state.is_balanced(loaded)
    }
  }

  if checkpoint.changed_option() is some(problem) { fail BadCheckpoint { position: 0, problem } }
  if checkpoint.watermark == :finished and not checkpoint.sources.is_empty() {
    fail BadCheckpoint { position: 0, problem: :unclosed_source }
  }

  roster = Roster.restore(checkpoint.sources)
  needs_recount = checkpoint.needs_recount()
  var state = State<K, Event, Acc>.load(checkpoint, make, merge)
  state.advance(state.mark)
  if needs_recount { state.recount() }
  Windows { state, roster }
}

// Returns the state as it was saved, with the cutoff that it had then.
fn State.load(
  take checkpoint: Checkpoint<K, Acc>,
  take make: fn(Event) -> Acc,
  take merge: fn(edit Acc, Acc),
) -> State<K, Event, Acc> fails BadCheckpoint {
  claim if succeeds { result.is_settled() and result.is_saved_in(old checkpoint) }

  var restored = State<K, Event, Acc>.new(checkpoint.options, make, merge)
  restored.mark = checkpoint.watermark.mark()
  restored.cutoff = checkpoint.cutoff()
  restored.clock = checkpoint.last_clock()
  restored.outputs = take checkpoint.outputs
  for position, saved in take checkpoint.keys {
    invariant restored.is_settled() and restored.has_keys((old checkpoint).keys[..position])

    restored.restore_key(saved) catch problem { fail BadCheckpoint { position, problem } }
  }

  restored
}

fn Lane.saved(self, key: read K) -> SavedKey<K, Acc> {
  proved require stand_at_their_starts(@reports)
  claim result.key == key and @is_saved_in(result)

  SavedKey {
    key,
    slices: saved_slices(@slices),
    standing: @reports.standing.values(),
    unreported: saved_counts(@reports),
  }
}

fn saved_slices<Acc: Owned + Copy>(slices: Slices<Acc>) -> List<SavedSlice<Acc>> {
  claim has_slices(slices, result)

  list = slices.map((span, total) => {
    SavedSlice { span: open_window(span), count: total.count, value: total.value }
  })

  prove every i, entry in slices.entries() {
    list[i].span.start.micros() == entry.key
      and list[i].span.end.micros() == entry.value.end
      and list[i].count == entry.value.total.count
      and identical(list[i].value, entry.value.total.value)
  }

  list
}

fn saved_counts<K: Owned + Copy, Acc: Owned + Copy>(
  reports: Reports<Result<K, Acc>>,
) -> List<Unreported> {
  claim has_counts(reports, result)

  list = reports.unreported.iter().map((start, count) => {
    Unreported { start: open_window(Span { start, end: start }).start, count }
  })

  prove every i, entry in reports.unreported.entries() {
    list[i].start.micros() == entry.key and list[i].count == entry.value
  }

  list
}

fn State.restore_key(edit self, take saved: SavedKey<K, Acc>) fails Problem {
  proved require @is_settled()
  claim if succeeds {
    @is_settled()
      and @differs_only_at(old self, old saved.key)
      and not (old @lanes).has(old saved.key)
      and @lanes.get(old saved.key) is some(lane)
      and lane.rank == old @next_rank
      and lane.is_saved_in(old saved)
  }

  SavedKey { key, slices, standing, unreported } = take saved
  if @lanes.has(key) { fail :repeated_key }
  if slices.sum(slice => i128(slice.count)) > most_events { fail :too_many_events }
  if unreported.sum(events => i128(events.count)) > most_events { fail :too_many_events }

  position = @open_lane(key)
  for done, slice in take slices {
    invariant has_slices(@slices_of(key), (old saved).slices[..done])
      and @rank_of(key) == old @next_rank
    invariant @lanes.position(key) == position and @differs_only_at(old self, key)
    invariant @alarm_of(key) is none and @layout.all_last_until(@slices_of(key), @cutoff + 1)
    invariant identical(@reports_of(key), (old self).reports_of(key))

    @restore_slice(key, position, slice)
  }

  first = @next_window(position, @cutoff) else fail :no_slices
  proof layouts.slices_last_until_next(@layout, @slices_of(key), @cutoff + 1, first.end)
  @set_alarms(key, position, first.end, @next_window(position, @mark)?.end)

  spec scheduled = self
  prove scheduled.is_settled()
  for done, given in take standing {
    invariant @is_settled() and @has_same_events(scheduled) and @differs_only_at(old self, key)
    invariant has_standing(@reports_of(key), (old saved).standing[..done])
    invariant has_counts(@reports_of(key), [])

    @restore_result(key, position, given)
  }

  spec stood = @reports_of(key).standing
  for done, events in unreported {
    invariant @is_settled() and @has_same_events(scheduled) and @differs_only_at(old self, key)
    invariant identical(@reports_of(key).standing, stood)
    invariant has_counts(@reports_of(key), unreported[..done])

    @restore_count(key, position, events)
  }
}

fn State.restore_slice(edit self, key: read K, position: Int, take slice: SavedSlice<Acc>)
    fails Problem {
  proved require @lanes.position(key) == position
  proved require @layout.all_last_until(@slices_of(key), @cutoff + 1)
  claim if succeeds {
    @lanes.position(key) == position
      and @differs_only_at(old self, key)
      and @alarm_of(key) == (old self).alarm_of(key)
      and @layout.all_last_until(@slices_of(key), @cutoff + 1)
      and identical(@reports_of(key), (old self).reports_of(key))
      and @rank_of(key) == (old self).rank_of(key)
      and @slices_of(key).has_gained((old self).slices_of(key), old slice.span.span(), Total {
        count: old slice.count,
        value: old slice.value,
      })
  }

  span = slice.span.span()
  reach = @layout.slice_reach(span) else fail :bad_slice
  if reach.end <= @cutoff or window_of(reach) is none { fail :bad_slice }
  total = Total { count: Int(slice.count), value: take slice.value }
  if not @lanes.value_at(position).slices.append(span, total) { fail :bad_slice }
}

// A session may have grown since it gave the result.
fn State.restore_result(edit self, key: read K, position: Int, take given: Result<K, Acc>)
    fails Problem {
  spec start = old given.window.start.micros()
  spec before = (old self).reports_of(key)

  proved require @is_settled() and @lanes.position(key) == position
  claim if succeeds {
    @is_settled()
      and @has_same_events(old self)
      and @differs_only_at(old self, key)
      and identical(@reports_of(key).unreported, before.unreported)
      and before.standing_at(start) is none
      and every other: Int {
        identical(
          @reports_of(key).standing_at(other),
          if other == start { some(old given) } else { before.standing_at(other) },
        )
      }
  }

  span = given.window.span()
  window = @open_window_at(position, span.start) else fail :bad_result
  fits = if @layout is :sessions(_) { span.start < span.end <= window.end } else { span == window }
  if not fits or given.key != key or given.timing == :final or given.count < 1 { fail :bad_result }

  edit reports = @lanes.value_at(position).reports
  if reports.has_standing(@layout.starts(window)) { fail :bad_result }
  reports.stand(span.start, given)
}

fn State.restore_count(edit self, key: read K, position: Int, events: Unreported) fails Problem {
  spec before = (old self).reports_of(key)

  proved require @is_settled() and @lanes.position(key) == position
  claim if succeeds {
    @is_settled()
      and @has_same_events(old self)
      and @differs_only_at(old self, key)
      and identical(@reports_of(key).standing, before.standing)
      and not before.has_count(events.start.micros())
      and every other: Int {
        @reports_of(key).count_at(other)
          == if other == events.start.micros() {
            some(Int(events.count))
          } else {
            before.count_at(other)
          }
      }
  }

  start = events.start.micros()
  if @open_window_at(position, start)?.start != start { fail :bad_unreported }
  @note_change(key, position)
  if not @lanes.value_at(position).reports.restore_count(start, events.count) {
    fail :bad_unreported
  }
}

// Returns the key's open window that has this time among its starts.
fn State.open_window_at(self, position: Int, time: Time) -> Span? {
  claim if result is some(open) {
    @is_open_at(position, open) and (@layout is :grid(_) or open.has(time))
  }

  last_time = match @layout {
    :grid(grid) => grid.last_started(time).end - 1
    :sessions(_) => time
  }

  window = try @next_window(position, max(last_time, @cutoff))
  if window.start <= time { window } else { none }
}
