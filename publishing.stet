// Makes every output, and keeps track of the results that stand. The triggers, the closing of a
// window and a drop decide when.

part of windows

// Gives a result, of any timing, after the retractions of those that it replaces.
fn State.publish(edit self, position: Int, span: Span, take total: Total<Acc>, timing: Timing) {
  // A result is never called final while an event could still be accepted in its window.
  proved require timing != :final or @is_too_late(span.end - 1)

  // Any other is for an open window, and has all of its events so far.
  proved require 0 <= position < @lanes.size and span.start < span.end
  proved require timing == :final
    or (@is_open_at(position, span)
      and total.count == @slices_of(@lanes.key_at(position)).count_in(span))
  claim @has_same_events(old self) and @differs_only_at(old self, @lanes.key_at(position))
  claim @is_balanced(old self)
  claim @outputs.last() is some(:result(last))
    and last.key == @lanes.key_at(position)
    and last.window.span() == span
    and last.count == old total.count
    and last.timing == timing
  claim every start: Int {
    if @lanes.value_at(position).reports.keeps(start) {
      if @layout.is_named(span, start) {
        timing != :final and start == span.start
      } else {
        (old @lanes).value_at(position).reports.keeps(start)
      }
    }
  }

  claim has_final_if(
    @outputs,
    old @outputs,
    timing == :final,
    @lanes.key_at(position),
    span,
    old total.count,
  )

  given = Result {
    key: copy @lanes.key_at(position),
    window: Window.from_span(span),
    count: total.count,
    value: take total.value,
    timing,
  }

  edit reports = @lanes.value_at(position).reports
  starts = @layout.starts(span)
  reports.clear_count(starts)
  retract(edit reports, edit @outputs, starts)
  give(edit reports, edit @outputs, given)
  proof lane_keeps_balance(old self, self, @lanes.key_at(position))
}

// Retracts all of a key's standing results, with nothing to replace them.
fn State.retract_all(edit self, key: read K, position: Int) {
  proved require @is_settled() and @lanes.position(key) == position
  claim @has_only_reported(old self) and @differs_only_at(old self, key)
  claim has_only_retracted(@outputs, old @outputs, key)
  claim every start: Int { @reports_of(key).standing_at(start) is none }

  retract(edit @lanes.value_at(position).reports, edit @outputs, all_time)
  proof lane_keeps_balance(old self, self, key)
}

// Retracts a window's standing results, earliest first.
fn retract<K: Key + Owned + Copy, Acc: Owned + Copy>(
  edit reports: Reports<Result<K, Acc>>,
  edit outputs: List<Output<K, Acc>>,
  starts: Span,
) {
  proved require stand_at_their_starts(reports)
  claim identical(reports.unreported, old reports.unreported)
  claim has_same_finals(outputs, old outputs)
    and are_in_step(outputs, reports, old outputs, old reports)
  claim every key: K {
    if stand_under(old reports, key) { has_only_retracted(outputs, old outputs, key) }
  }

  claim every start: Int {
    identical(
      reports.standing_at(start),
      if starts.has(start) { none } else { (old reports).standing_at(start) },
    )
  }

  while reports.withdraw(starts) is some(replaced) {
    invariant identical(reports.unreported, old reports.unreported)
    invariant has_same_finals(outputs, old outputs)
      and are_in_step(outputs, reports, old outputs, old reports)
    invariant every key: K {
      if stand_under(old reports, key) { has_only_retracted(outputs, old outputs, key) }
    }

    invariant every start: Int {
      identical(reports.standing_at(start), (old reports).standing_at(start))
        or (starts.has(start) and reports.standing_at(start) is none)
    }

    outputs.push(:retraction(replaced))
  }
}

// Gives a result, which then stands unless it's final.
fn give<K: Key + Owned + Copy, Acc: Owned + Copy>(
  edit reports: Reports<Result<K, Acc>>,
  edit outputs: List<Output<K, Acc>>,
  take given: Result<K, Acc>,
) {
  spec start = old given.window.start.micros()

  proved require reports.standing_at(given.window.start.micros()) is none
  claim identical(reports.unreported, old reports.unreported)
  claim are_in_step(outputs, reports, old outputs, old reports)
  claim outputs.last() is some(:result(last)) and identical(last, old given)
  claim has_final_if(
    outputs,
    old outputs,
    old given.timing == :final,
    old given.key,
    old given.window.span(),
    old given.count,
  )
  claim every other: Int {
    identical(
      reports.standing_at(other),
      if other == start and old given.timing != :final {
        some(old given)
      } else {
        (old reports).standing_at(other)
      },
    )
  }

  if given.timing != :final { reports.stand(given.window.start.micros(), given) }
  outputs.push(:result(given))
}
