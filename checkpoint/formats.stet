// What a checkpoint means, whichever format it's in.

part of windows

fn Checkpoint.cutoff(self) -> Time {
  if @watermark == :not_set { return stream_start }
  @watermark.mark() - (@cutoff_lag else @options.allowed_lateness).micros()
}

// Any time in an older checkpoint's period will do. The one that's nearest to 1970 is out of range
// only if they all are, and then the next clock time starts a period, as it does if there's none.
fn Checkpoint.last_clock(self) -> Moment? {
  period = @period else return @clock
  length = (try @options.trigger.every_period).micros()
  start = try period.checked_mul(length)
  Moment.checked_from_micros(if period < 0 { start + length - 1 } else { start })
}

// Whether its counts of unreported events may not be those that its trigger needs.
fn Checkpoint.needs_recount(self) -> Bool {
  own = @saved_with else return true
  own.trigger.counts_events() != @options.trigger.counts_events()
}

// Slices only hold totals, so their events can't be regrouped into other windows.
fn Checkpoint.changed_option(self) -> Problem? {
  own = try @saved_with
  if @options.shape != own.shape { return :changed_shape }
  if @options.origin != own.origin { :changed_origin } else { none }
}
