// What a user gets back.

part of windows

// Includes its start, and not its end.
pub data Window { start: Moment, end: Moment }

// - early: the watermark hasn't reached the window's end.
// - on_time: it has just done so.
// - late: it had already done so.
// - final: the cutoff has reached its end too. Every window gives one, as its last output, unless
//   its key is dropped first.
pub type Timing = early | on_time | late | final

// What the events of one key in one window add up to, and how many they are.
pub data Result<K: Owned + Copy, Acc: Owned + Copy> {
  key: K,
  window: Window,
  value: Acc,
  count: Int,
  timing: Timing,
}

// A retraction repeats an earlier result exactly, and comes just before the one that replaces it.
// Nothing replaces those that dropping a key retracts.
pub type Output<K: Owned + Copy, Acc: Owned + Copy> =
  | result(Result<K, Acc>)
  | retraction(Result<K, Acc>)

pub type Watermark = not_set | at(Moment) | finished

// Why an event was handed back.
pub table Reason  | message: Str {
  too_late        | "it's behind the watermark by more than the allowed lateness"
  between_windows | "it's in a gap between two hopping windows"
  out_of_range    | "its window would reach past the range of a Moment"
}

pub type Admission<Event: Owned + Copy> = accepted | handed_back(event: Event, reason: Reason)

// Returns none if a Moment can't hold the span's bounds.
fn Window.checked_from_span(span: Span) -> Window? {
  claim if result is some(window) { window.span() == span }
  claim (result is not none) == span.is_in_range()

  Window {
    start: try Moment.checked_from_micros(span.start),
    end: try Moment.checked_from_micros(span.end),
  }
}

// These two are for the bounds of windows that have an event, which `add` has checked.
fn Window.from_span(span: Span) -> Window {
  Window { start: bound_at(span.start), end: bound_at(span.end) }
}

fn bound_at(micros: Int) -> Moment {
  Moment.checked_from_micros(micros) else panic("an accepted event's windows are in range")
}

fn Window.span(self) -> Span { Span { start: @start.micros(), end: @end.micros() } }
