// Continues from a checkpoint, and puts any change of its options into effect.

part of windows

// Continues from a checkpoint, with its options. Pass the functions that it was made with.
//
// It's refused if its shape or origin isn't that of `saved_with`. Its trigger and its allowed
// lateness may have been changed. A longer lateness leaves the cutoff where it was. A shorter one
// takes effect now, so windows may give their final results. If it has no `cutoff_lag`, restore it
// and save it again before you change its lateness.
pub fn Windows.restore(
  take checkpoint: Checkpoint<K, Acc>,
  take make: fn(Event) -> Acc,
  take merge: fn(edit Acc, Acc),
) -> Windows<K, Event, Acc> fails BadCheckpoint {
  spec saved = old checkpoint
  spec cutoff =
    max(saved.header().cutoff, saved.watermark.mark() - saved.options.allowed_lateness.micros())

  claim if succeeds {
    result.state.cutoff == cutoff
      and result.watermark() == saved.watermark
      and result.state.options == saved.options
      and result.state.clock == saved.header().clock
  }

  claim if succeeds and saved.saved_with is some(own) {
    own.shape == saved.options.shape and own.origin == saved.options.origin
  }

  claim if succeeds and cutoff == saved.header().cutoff {
    if saved.needs_recount() {
      any loaded: State<K, Event, Acc> {
        loaded.is_saved_in(saved) and result.state.has_only_recounted(loaded)
      }
    } else {
      result.state.is_saved_in(saved)
    }
  }

  claim if succeeds {
    result.roster.is_saved_in(saved.sources) and rosters.have_different_names(saved.sources)
  }

  // A shorter lateness closes windows just as a watermark does.
  claim if succeeds {
    any loaded: State<K, Event, Acc> {
      loaded.is_saved_in(saved)
        and result.state.has_closed(loaded)
        and result.state.is_balanced(loaded)
    }
  }

  if checkpoint.overall_problem() is some(problem) { fail BadCheckpoint { position: 0, problem } }
  roster = Roster.restore(checkpoint.sources)
  needs_recount = checkpoint.needs_recount()
  var state = State<K, Event, Acc>.load(checkpoint, make, merge)

  // The watermark stays where it is. But if the lateness is now shorter, this moves the cutoff up
  // to it, and closes the windows that are then final.
  state.advance(state.mark)
  if needs_recount { state.recount() }
  Windows { state, roster }
}

// Whether its counts of unreported events may not be those that its trigger needs.
fn Checkpoint.needs_recount(self) -> Bool {
  header = @header()
  header.may_lack_counts
    or header.saved_with.trigger.counts_events() != @options.trigger.counts_events()
}
