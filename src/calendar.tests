fn span(start: Minute, end: Minute) -> Span { Span { start, end } }

// Short spans near each other, so that they often touch and overlap.
type Small = Int where 0 <= it <= 40

fn spans_of(pairs: [(u8, Small)]) -> List<Span> {
  pairs.map(((start, length)) => span(Int(start), Int(start) + length + 1))
}

fn has_minute(spans: [Span], minute: Int) -> Bool {
  spans.any(one => one.start <= minute < one.end)
}

test "merging keeps the same minutes, in order and with gaps" (pairs: List<(u8, Small)>) {
  (given, merged) = (spans_of(pairs), merge(spans_of(pairs)))
  for minute in 0..300 {
    expect has_minute(merged, minute) == has_minute(given, minute)
  }

  for i in 1..merged.size { expect merged[i - 1].end < merged[i].start }
}

test "a meeting can fill the available time, and not run over it" {
  available = merge([span(130, 160), span(100, 130)])
  expect is_free(available, [], span(100, 160), now: 0)
  expect not is_free(available, [], span(99, 159), now: 0)
    and not is_free(available, [], span(101, 161), now: 0)
  expect not is_free([], [], span(100, 160), now: 0)
}

test "only the minutes from now on have to be available" {
  expect is_free([span(130, 160)], [], span(100, 160), now: 130)
  expect not is_free([span(130, 160)], [], span(100, 160), now: 129)
}

test "there's a quarter of an hour between two meetings" {
  (available, booked) = ([span(0, 999)], [span(100, 160)])
  expect is_free(available, booked, span(55, 85), now: 0)
    and is_free(available, booked, span(175, 205), now: 0)
  expect not is_free(available, booked, span(56, 86), now: 0)
  expect not is_free(available, booked, span(174, 204), now: 0)
  expect not is_free(available, booked, span(0, 999), now: 0)
}

fn read_time(text: Str) -> Text? {
  "{timestamp(minute_of(try Time.of(time.Timestamp.parse(text) catch _ { return none })))}"
}

test read_time {
  "2027-03-02T10:15:00+01:00"      => "2027-03-02T09:15:00Z"
  "9998-12-31T23:59:00Z"           => "9998-12-31T23:59:00Z"
  "9999-01-01T00:00:00Z"           => none
  "1969-12-31T23:59:00Z"           => none
  "2027-03-02T10:15:30Z"           => none
  "2027-03-02T10:15:00.000000001Z" => none
}

test "the free starts are just those that could be booked" (
  open: List<(u8, Small)>,
  taken: List<(u8, Small)>,
  from: Small,
  extra: Small,
) {
  (available, booked) = (merge(spans_of(open)), merge(spans_of(taken.first_items(3))))
  (window, minutes) = (span(from, 250), 1 + extra / 2)
  starts = free_starts(available, booked, window, minutes)
  for start in 0..300 {
    fits = window.start <= start <= window.end - minutes
    expect has_minute(starts, start)
      == (fits and is_free(available, booked, span(start, start + minutes), now: 0))
  }

  for i in 1..starts.size { expect starts[i - 1].end <= starts[i].start }
}
