// What a checkpoint means, whichever format it's in. There have been four, and tests/formats/ pins
// each of them.
//
// 1. The first had `options`, `watermark`, `period`, `keys` and `outputs`.
// 2. The second added `cutoff_lag`, so that the lateness could be changed.
// 3. The third added `sources`. An earlier checkpoint is read with none.
// 4. Today's added `saved_with`, and has `clock` in place of `period`.
//
// A checkpoint doesn't name its format, and a user may edit any of its fields, so each missing one
// is filled in by itself. That's all done here, and other code reads the Header.

part of windows

// What a checkpoint says of its stream as a whole.
data Header {
  saved_with: Options,
  cutoff: Time,
  clock: Moment?,

  // Whether its counts of unreported events may be too low, even for the trigger of `saved_with`.
  may_lack_counts: Bool,
}

fn Checkpoint.header(self) -> Header {
  // Before format 2, the cutoff was always the allowed lateness behind the watermark.
  lag = @cutoff_lag else @options.allowed_lateness
  cutoff = if @watermark == :not_set { stream_start } else { @watermark.mark() - lag.micros() }

  // Before format 4, only the number of the clock's period was kept.
  clock = if @period is some(number) { time_in_period(number, @options.trigger) } else { @clock }

  // Nor was there a record of the options, so they're taken to be unchanged. And the events from
  // before a trigger was turned on weren't counted.
  saved_with = @saved_with else @options
  Header { saved_with, cutoff, clock, may_lack_counts: @saved_with is none }
}

// Any time in the period will do. The one that's nearest to 1970 is out of range only if they all
// are, and then the next clock time starts a period, as it does if there's none.
fn time_in_period(number: Int, trigger: Trigger) -> Moment? {
  length = (try trigger.every_period).micros()
  start = try number.checked_mul(length)
  Moment.checked_from_micros(if number < 0 { start + length - 1 } else { start })
}
