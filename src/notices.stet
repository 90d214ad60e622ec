// Tells members what has become of their bookings. The notices are worked out from the rows that a
// change leaves behind, so no route can forget one, or tell of a step that it then undid.
import server/private_rows { Private }
import server/store
import ./access
import ./calendar { Minute, Span }
import ./state { Booking, MeetingKey, State }

pub type Kind = booked | changed | released | called_off | stand_in | replanned

pub data Notice {
  at: Minute,
  kind: Kind,
  title: Text,
  span: Span,
  old_start: Minute? = none,  // only if it's `changed`
  meeting: Text? = none,      // only for the organizer
}

// By member, and then by number.
pub type Notices = store.Table<(Text, Int), Private<Notice>>

pub const max_kept = 1_000

// The member's newest notice has this number, or it's 0.
pub fn last_number(saved: Notices, member: Str) -> Int {
  newest = saved.all().under(member).reversed().limit(1).keys()
  if newest.first() is some((_, number)) { number } else { 0 }
}

fn give(edit saved: Notices, member: Str, take notice: Notice) {
  number = last_number(saved, member) + 1
  saved.insert((member, number), Private(member, notice))
  saved.remove((member, number - max_kept))
}

// Gives out the notices for every booking that differs between the two states.
pub fn tell_of_changes(before: State, edit after: State, now: Minute) {
  claim identical(after, State { ..old after, notices: after.notices })

  var keys = List<MeetingKey>()
  _ = after.bookings.all_changes(before.bookings, (key, _, _) => {
    keys.push(key)
    true
  })

  for key in keys {
    for (member, notice) in for_team(before, after, key, now) {
      // Nothing is kept about a member who has left.
      if after.roles.has(member) { give(edit after.notices, member, notice) }
    }

    if true == after.bookings.read(key, booking => booking.is_called_off) {
      tell_organizer(edit after, key, :called_off, now)
    }
  }
}

// A repair has to call this itself, since its rows can look just like those of an edit.
pub fn tell_organizer(edit state: State, key: MeetingKey, kind: Kind, now: Minute) {
  claim identical(state, State { ..old state, notices: state.notices })

  span = state.bookings.read(key, booking => booking.span) else panic("it has just been saved")
  title = access.title_for_notice(state, key)
  give(edit state.notices, key.0, Notice { at: now, kind, title, span, meeting: key.1 })
}

// The meeting's booking, if it's in its team's agendas.
fn listed(state: State, key: MeetingKey, now: Minute) -> Booking? {
  booking = try state.live_booking(key)
  if booking.span.end > now { booking } else { none }
}

fn for_team(before: State, after: State, key: MeetingKey, now: Minute) -> List<(Text, Notice)> {
  (earlier, later) = (listed(before, key, now), listed(after, key, now))
  var found = List<(Text, Notice)>()
  if earlier is some(held) {
    (title, staying) = (access.title_for_notice(before, key), later?.plan.team() else [])
    for id in held.plan.team() {
      if staying.has(id) { continue }
      found.push((id, Notice { at: now, kind: :released, title, span: held.span }))
    }
  }

  if later is some(saved) {
    title = access.title_for_notice(after, key)
    booked = Notice { at: now, kind: :booked, title, span: saved.span }
    old_team = earlier?.plan.team() else []
    for id in saved.plan.team() {
      if earlier is some(held) and old_team.has(id) {
        if held.span == saved.span and held.plan.part_of(id) == saved.plan.part_of(id) { continue }
        found.push((id, Notice { ..booked, kind: :changed, old_start: held.span.start }))
      } else {
        found.push((id, booked))
      }
    }
  }

  found
}
