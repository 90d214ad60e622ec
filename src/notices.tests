test "each member keeps their newest 1,000 notices, and the numbers go on" {
  var saved: Notices = store.Table()
  notice = Notice { at: 0, kind: :booked, title: "Review", span: Span { start: 0, end: 60 } }
  for member in ["id", "ida2"] { give(edit saved, member, notice) }
  for _ in 0..1_002 { give(edit saved, "ida", notice) }

  expect saved.all().under("ida").keys().map(key => key.1) == List.filled_by(1_000, i => i + 3)
  expect saved.has(("id", 1)) and saved.has(("ida2", 1)) and saved.size() == 1_002
}
