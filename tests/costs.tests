// Counts the work that `merge` is given, as if each accumulator were a list of its events.

import windows { Options, Shape, Windows }
import ./helpers { at }

// `moved` is how many items have been appended to make this list.
data Work { items: Int, moved: Int }

fn single(_event: Int) -> Work { Work { items: 1, moved: 0 } }

fn append(edit work: Work, other: Work) {
  work.items += other.items
  work.moved += other.moved + other.items
}

// Returns the work behind each final result, after events at these seconds.
fn work_for(shape: Shape, times: [Int]) -> List<Work> {
  var lists = Windows<Int, Int, Work>.new(Options { shape }, single, append)
  for time in times { expect lists.add(0, at(time), 0) == :accepted }
  lists.finish()
  lists.take_outputs().map(output => {
    :result(given) = output else panic("there's no trigger")
    given.value
  })
}

test "a window that grows forwards or backwards moves each event once" {
  forwards = List.filled_by(1000, second => second)
  times = if each(false, true) { forwards.reversed() } else { forwards }
  shape = each(Shape.session(2s), :tumbling(1h))
  expect work_for(shape, times) == [Work { items: 1000, moved: 999 }]
}

// Each pair is a new session, and then the event that joins it to the long one.
test "a long session isn't moved when it's joined to a short one" {
  direction = each(1, -1)
  pairs = List.filled_by(500, pair => [2 * pair + 2, 2 * pair + 1]).flat_map(pair => copy pair[..])
  times = ([0] + pairs).map(second => second * direction)
  [work] = work_for(:session(2s), times) else panic("they make one session")
  expect work.items == 1001 and work.moved <= 2 * work.items
}
