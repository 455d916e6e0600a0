// When results are given before a window is final, and how they're replaced.

part of windows

// Whether an event in this window matters to a trigger. If not, nor does one in a later window.
fn Windows.watches(self, window: Span) -> Bool { @triggers(window) }

// Whether the event that was just added to this window calls for a result.
fn Windows.triggers(self, window: Span) -> Bool {
  @options.trigger.on_watermark and window.end <= @mark
}

fn Windows.timing(self, window: Span) -> Timing {
  if window.end > @mark { :early } else { :late }
}

// Reports the key's window that ends at this time, unless it has grown or closed.
fn Windows.report_on_time(edit self, key: read K, end: Time) {
  position = @lane_of(key)
  var next = @layout.next_window(@lanes.value_at(position).slices, max(end - 1, @horizon()))
  if next is some(window) and window.end == end {
    @report(position, window, :on_time)
    next = @layout.next_window(@lanes.value_at(position).slices, end)
  }

  edit lane = @lanes.value_at(position)
  match next {
    some(window) => @ending.set(edit lane.ending, key, window.end)
    none => @ending.cancel(edit lane.ending)
  }
}

fn Windows.report(edit self, position: Int, window: Span, timing: Timing) {
  @publish(position, window, @lanes.value_at(position).slices.total(window, @merge), timing)
}

// Every output is made here: a result, after the retractions of those that it replaces.
fn Windows.publish(edit self, position: Int, span: Span, take total: Total<Acc>, timing: Timing) {
  given = Result {
    key: copy @lanes.key_at(position),
    window: window_of(span) else panic("an accepted event's windows are in range"),
    count: total.count,
    value: take total.value,
    timing,
  }

  edit reports = @lanes.value_at(position).reports
  reports.withdraw(@layout.starts(span), (take replaced) => @outputs.push(:retraction(replaced)))
  if timing != :final { reports.stand(span.start, given) }
  @outputs.push(:result(given))
}
