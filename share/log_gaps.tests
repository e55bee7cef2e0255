import ./events { Day, Event, parse_time }

// Returns each gap's two events, which are known by their positions in `clocks`.
fn gaps_in(clocks: [(Day, Str)]) -> List<(Int, Int)> {
  listed = List.filled_by(clocks.size, id => Event {
    id,
    label: "Event",
    logged_at: parse_time(clocks[id].0, clocks[id].1),
  })

  find(RadioLog(time.Date { year: 2026, month: 12, day: 1 }, listed))
    .map(gap => (gap.earlier.id, gap.later.id))
}

test "a gap is more than 12 hours between neighbors' starts" {
  expect gaps_in([(0, "08:00"), (0, "20:00")]).is_empty()
  expect gaps_in([(0, "08:00"), (0, "20:01"), (0, "14:00")]).is_empty()
  expect gaps_in([(0, "08:00"), (0, each("20:01", "20:00:01"))]) == [(0, 1)]
}

test "times are taken in order, and an event that has none is passed over" {
  expect gaps_in([(0, "23:58"), (0, ""), (0, "00:20")]) == [(2, 0)]
  expect gaps_in([(0, "23:58"), (6, ""), (1, "00:20")]).is_empty()
  expect gaps_in([(6, "23:59"), (0, "00:00"), (3, "12:00")]) == [(1, 2), (2, 0)]
  expect gaps_in([]).is_empty() and gaps_in([(6, "23:59")]).is_empty()
}

test "times that start together make one gap" {
  expect gaps_in([(0, "08:00"), (0, "08:00:00"), (1, "08:00"), (1, "08:00")]) == [(1, 2)]
}
