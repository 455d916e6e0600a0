// Why a checkpoint may be refused.

part of windows

// A checkpoint that `checkpoint` couldn't have made. The position is in its `keys`, or in its
// `sources` if the problem's subject is one of those. For a changed option it's 0.
pub data BadCheckpoint { position: Int, problem: Problem }

pub table Problem | subject: Str | message: Str {
  repeated_key    | "key"        | "is there twice"
  no_slices       | "key"        | "has no events"
  too_many_events | "key"        | "has more events than could have been added"
  bad_slice       | "key"        | "has a slice that's out of order, or isn't part of an open window"
  bad_result      | "key"        | "has a standing result that isn't for one of its open windows"
  bad_unreported  | "key"        | "has unreported events that aren't in one of its open windows"
  repeated_source | "source"     | "is there twice"
  unclosed_source | "source"     | "is open, though the stream has finished"
  changed_shape   | "shape"      | "isn't the one that it was saved with"
  changed_origin  | "origin"     | "isn't the one that it was saved with"
}

BadCheckpoint is Shown {
  fn text(self) -> Text {
    if @problem is :changed_shape | :changed_origin {
      return "the checkpoint's {@problem.subject} {@problem.message}"
    }

    "{@problem.subject} {@position} of the checkpoint {@problem.message}"
  }
}

// Returns a problem that's with no one key or source. Those are checked as they're put back.
fn Checkpoint.overall_problem(self) -> Problem? {
  // Slices only hold totals, so their events can't be regrouped into other windows.
  own = @header().saved_with
  if @options.shape != own.shape { return :changed_shape }
  if @options.origin != own.origin { return :changed_origin }
  if @watermark == :finished and not @sources.is_empty() { :unclosed_source } else { none }
}
