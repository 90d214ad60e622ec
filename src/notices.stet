// Tells members what has become of their bookings. The notices are worked out from the rows that a
// change leaves behind, so no route can forget one, or tell of a step that it then undid.
import server/private_rows { Private }
import server/store
import ./access
import ./calendar { Minute, Span }
import ./state { Booking, MeetingKey, State }
import ./plans

pub type Kind = booked | changed | released | called_off | stand_in | replanned

pub data Notice {
  at: Minute,
  kind: Kind,
  title: Text,
  span: Span,
  old_start: Minute? = none,  // only if it's `changed`
  meeting: Text? = none,      // only for the organizer
}

// By member, and then by number.
pub type Notices = store.Table<(Text, Int), Private<Notice>>

pub const max_kept = 1_000

// The member's newest notice has this number, or it's 0.
pub fn last_number(saved: Notices, member: Str) -> Int {
  newest = saved.all().under(member).reversed().limit(1).keys()
  if newest.first() is some((_, number)) { number } else { 0 }
}

fn give(edit saved: Notices, member: Str, take notice: Notice) {
  number = last_number(saved, member) + 1
  saved.insert((member, number), Private(member, notice))
  saved.remove((member, number - max_kept))
}

// Gives out the notices for every booking that differs between the two states.
pub fn tell_of_changes(before: State, edit after: State, now: Minute) {
  claim identical(after, State { ..old after, notices: after.notices })

  var keys = List<MeetingKey>()
  _ = after.bookings.all_changes(before.bookings, (key, _, _) => {
    keys.push(key)
    true
  })

  for key in keys {
    for (member, notice) in for_team(before, after, key, now) {
      // Nothing is kept about a member who has left.
      if after.roles.has(member) { give(edit after.notices, member, notice) }
    }

    if true == after.bookings.read(key, booking => booking.is_called_off) {
      tell_organizer(edit after, key, :called_off, now)
    }
  }
}

// A repair has to call this itself, since its rows can look just like those of an edit.
pub fn tell_organizer(edit state: State, key: MeetingKey, kind: Kind, now: Minute) {
  claim identical(state, State { ..old state, notices: state.notices })

  span = state.bookings.read(key, booking => booking.span) else panic("it has just been saved")
  title = access.title_for_notice(state, key)
  give(edit state.notices, key.0, Notice { at: now, kind, title, span, meeting: key.1 })
}

// The meeting's booking, if it's in its team's agendas.
fn listed(state: State, key: MeetingKey, now: Minute) -> Booking? {
  booking = try state.live_booking(key)
  if booking.span.end > now { booking } else { none }
}

fn for_team(before: State, after: State, key: MeetingKey, now: Minute) -> List<(Text, Notice)> {
  (earlier, later) = (listed(before, key, now), listed(after, key, now))
  affected = who_is_affected(earlier, later)
  var found = List<(Text, Notice)>()
  if earlier is some(held) {
    title = access.title_for_notice(before, key)
    released = Notice { at: now, kind: :released, title, span: held.span }
    for id in affected.released { found.push((id, released)) }
  }

  if later is some(saved) {
    title = access.title_for_notice(after, key)
    booked = Notice { at: now, kind: :booked, title, span: saved.span }
    changed = Notice { ..booked, kind: :changed, old_start: earlier?.span.start }
    for id in affected.booked { found.push((id, booked)) }
    for id in affected.changed { found.push((id, changed)) }
  }

  found
}

data Affected { booked: List<Text>, changed: List<Text>, released: List<Text> }

spec fn is_in(booking: Booking?, id: Str) -> Bool { booking is some(held) and held.plan.books(id) }

fn who_is_affected(earlier: Booking?, later: Booking?) -> Affected {
  claim every id: Text {
    result.booked.has(id) == (is_in(later, id) and not is_in(earlier, id))
      and result.released.has(id) == (is_in(earlier, id) and not is_in(later, id))
  }

  claim every id in result.changed { is_in(earlier, id) and is_in(later, id) }

  // Whoever stays and isn't told has the same time, and the same job in each minute of it.
  claim if earlier is some(held) and later is some(saved) {
    every id: Text {
      if held.plan.books(id) and saved.plan.books(id) and not result.changed.has(id) {
        held.span == saved.span and plans.is_same_work(held.plan, saved.plan, id)
      }
    }
  }

  (old_team, new_team) = (earlier?.plan.team() else [], later?.plan.team() else [])
  Affected {
    booked: new_team.filter(id => not old_team.has(id)),
    changed: new_team.filter(id => {
      old_team.has(id)
        and earlier is some(held)
        and later is some(saved)
        and not (held.span == saved.span and held.plan.has_same_part(saved.plan, id))
    }),
    released: old_team.filter(id => not new_team.has(id)),
  }
}
