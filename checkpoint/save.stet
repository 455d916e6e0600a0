// Makes a checkpoint.

part of windows

// Returns a copy of the state, and changes nothing.
pub fn Windows.checkpoint(self) -> Checkpoint<K, Acc> {
  claim @state.is_saved_in(result) and result.cutoff_lag is not none
  claim result.saved_with == @state.options
  claim @roster.is_saved_in(result.sources) and rosters.have_different_names(result.sources)

  Checkpoint { ..@state.checkpoint(), sources: @roster.saved() }
}

fn State.checkpoint(self) -> Checkpoint<K, Acc> {
  claim @is_saved_in(result) and result.cutoff_lag is not none and result.saved_with == @options

  var positions = List.filled_by(@lanes.size, position => position)
  positions.sort_by_int(position => @lanes.value_at(position).rank)
  prove every position in 0..@lanes.size { positions.has(position) }
  prove every position in positions { 0 <= position < @lanes.size }
  prove every later in 0..positions.size {
    every earlier in 0..later { positions[earlier] != positions[later] }
  }

  keys = positions.map(position => @lanes.value_at(position).saved(@lanes.key_at(position)))
  prove every i, saved in keys {
    saved.key == @lanes.key_at(positions[i]) and @lanes.value_at(positions[i]).is_saved_in(saved)
  }

  Checkpoint {
    options: @options,
    saved_with: @options,
    watermark: @watermark(),
    cutoff_lag: (@mark - @cutoff) * 1us,
    clock: @clock,
    keys,
    outputs: @outputs,
  }
}

fn Lane.saved(self, key: read K) -> SavedKey<K, Acc> {
  proved require stand_at_their_starts(@reports)
  claim result.key == key and @is_saved_in(result)

  SavedKey {
    key,
    slices: saved_slices(@slices),
    standing: @reports.standing.values(),
    unreported: saved_counts(@reports),
  }
}

fn saved_slices<Acc: Owned + Copy>(slices: Slices<Acc>) -> List<SavedSlice<Acc>> {
  claim has_slices(slices, result)

  list = slices.map((span, total) => {
    SavedSlice { span: Window.from_span(span), count: total.count, value: total.value }
  })

  prove every i, entry in slices.entries() {
    list[i].span.start.micros() == entry.key
      and list[i].span.end.micros() == entry.value.end
      and list[i].count == entry.value.total.count
      and identical(list[i].value, entry.value.total.value)
  }

  list
}

fn saved_counts<K: Owned + Copy, Acc: Owned + Copy>(
  reports: Reports<Result<K, Acc>>,
) -> List<Unreported> {
  claim has_counts(reports, result)

  reports.unreported.iter().map((start, count) => Unreported { start: bound_at(start), count })
}
