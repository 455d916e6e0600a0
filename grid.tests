const tumbling = Grid.through(0, 10, 10)
const hopping = Grid.through(1, 10, 4)

expect tumbling.last_started(10) == Span { start: 10, end: 20 }
expect tumbling.last_started(-1) == Span { start: -10, end: 0 }
expect tumbling.slice_at(19) == Span { start: 10, end: 20 }

expect hopping.last_started(12) == Span { start: 9, end: 19 }
expect hopping.first_ending_after(11) == Span { start: 5, end: 15 }
expect hopping.slice_at(12) == Span { start: 11, end: 13 }

test "small grids agree with a list of their windows" {
  for size in 1..=6 {
    for hop in 1..=6 {
      for origin in -2..=2 { check_grid(origin, size, hop) }
    }
  }
}

fn check_grid(origin: Time, size: Length, hop: Length) {
  grid = Grid.through(origin, size, hop)
  starts = List.filled_by(41, n => origin + (n - 20) * hop)
  ends = starts.map(start => start + size)
  cuts = (starts + ends).sorted()
  for time in -8..=8 {
    slice = grid.slice_at(time)
    expect starts.last_where(start => start <= time) == grid.last_started(time).start
    expect ends.first_where(end => end > time) == grid.first_ending_after(time).end
    expect cuts.last_where(cut => cut <= time) == slice.start
    expect cuts.first_where(cut => cut > time) == slice.end
  }
}
