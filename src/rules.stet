// The rules that every change to the stored data has to pass, and what's added to each change.
part of state

pub State is saved_state.Stored {
  keeps_members = true

  fn add_to_change(before: State, edit after: State, edit tx: Tx) {
    now = calendar.minute_at(tx.now)
    var given_up = List<Booking>()
    _ = after.bookings.all_changes(before.bookings, (_, held, saved) => {
      if held is some(booking) and replaces(held, saved, now) { given_up.push(booking) }

      true
    })

    breaks.note_stops(edit after, given_up, now)
    notices.tell_of_changes(before, edit after, now)
  }

  fn rules(before: State, after: State, edit tx: Tx) {
    // A new table won't compile until it's listed here.
    State { roles: _, profiles: _, meetings: _, bookings: _, stopped: _, notices: _ } = after
    by = Author { id: tx.user_id, is_admin: tx.role >= admin_role }
    now = calendar.minute_at(tx.now)

    kept_by_admin = tx.keeps_rule(
      "only an administrator gives or takes a role",
      may_change_roles(by, before, after),
    )
    proved require kept_by_admin

    kept_own_profile = tx.keeps_rule(
      "only an interpreter can write their profile",
      may_change_profiles(by, before, after),
    )
    proved require kept_own_profile

    kept_only_own = tx.keeps_rule(
      "only its organizer can change a meeting",
      may_change_meetings(by, before, after),
    )
    proved require kept_only_own

    kept_true_owner = tx.keeps_rule(
      "a meeting belongs to the member who made it",
      owns_new_meetings(by, before, after),
    )
    proved require kept_true_owner

    kept_told_apart = tx.keeps_rule(
      "no two participants have the same name",
      names_are_distinct(before, after, now),
    )
    proved require kept_told_apart

    kept_by_organizer = tx.keeps_rule(
      "only its organizer books a meeting, and its team or an admin may repair it or call it off",
      may_change_bookings(by, before, after, now),
    )
    proved require kept_by_organizer

    tx.guard_rule(
      "everyone in a booked meeting understands every speaker",
      meetings_are_served(before, after),
    )

    tx.guard_rule(
      "interpreters are booked only for what they can do",
      teams_are_fit(before, after, now),
    )

    kept_is_rested = tx.keeps_rule(
      "an interpreter gets a break after a booking that was given up",
      teams_are_rested(before, after, now),
    )
    proved require kept_is_rested

    tx.guard_rule(
      "a member's notice stays as it is, until it's too old or they leave",
      notices_are_fixed(before, after),
    )

    tx.guard_rule(
      "an organizer has at most 5,000 meetings",
      is_within_quota(by, before, after),
      message: "You have too many meetings. Delete some old ones.",
    )

    // Only tests skip these, to break a rule on purpose.
    if not tx.skips_proof {
      proved require if valid.every_meeting_is_served(before) {
        valid.every_meeting_is_served(after)
      }

      proved require if valid.nobody_is_booked_twice(before) { valid.nobody_is_booked_twice(after) }
      proved require if valid.every_team_can_work(before, now) {
        valid.every_team_can_work(after, now)
      }
    }
  }
}

// The member for whom the change is made.
data Author { id: Text, is_admin: Bool }

// A member can also give up their own, by leaving.
fn may_change_roles(by: Author, before: State, after: State) -> Bool {
  after.roles.all_changes(before.roles, (member, _, given) => {
    by.is_admin or (member == by.id and given is none)
  })
}

// An administrator can remove anyone's, by taking their role.
fn may_change_profiles(by: Author, before: State, after: State) -> Bool {
  after.profiles.all_changes(before.profiles, (member, _, saved) => {
    member == by.id or (by.is_admin and saved is none)
  })
}

fn may_change_meetings(by: Author, before: State, after: State) -> Bool {
  after.meetings.all_changes(before.meetings, ((owner, _), _, _) => owner == by.id)
}

fn owns_new_meetings(by: Author, before: State, after: State) -> Bool {
  after.meetings.all_new_values(before.meetings, row => row.owner, id => id == by.id)
}

fn may_change_bookings(by: Author, before: State, after: State, now: Minute) -> Bool {
  after.bookings.all_changes(before.bookings, ((owner, _), held, saved) => {
    if owner == by.id { return true }
    earlier = held else return false
    later = saved else return false
    if later == Booking { ..earlier, is_called_off: true } {
      return by.is_admin or earlier.plan.team().has(by.id)
    }

    earlier.plan.team().any(id => {
      has_dropped_out = id == by.id or (by.is_admin and not after.profiles.has(id))
      has_dropped_out and is_repair(after, earlier, later, id, now)
    })
  })
}

// Whether `later` could be the repair of `earlier`, once that interpreter has dropped out. They can
// only stay in it if their old part no longer suits their profile.
fn is_repair(
  state: State,
  earlier: Booking,
  later: Booking,
  interpreter: Str,
  now: Minute,
) -> Bool {
  not earlier.is_called_off
    and not later.is_called_off
    and now <= earlier.span.start
    and later.span == earlier.span
    and (not later.plan.team().has(interpreter)
      or false == state.profiles.read(interpreter, profile => {
        earlier.plan.suits(profile.interpreter(interpreter))
      }))
}

// A meeting that an earlier version saved may repeat a name, until it's edited.
fn names_are_distinct(before: State, after: State, now: Minute) -> Bool {
  after.meetings.all_changes(before.meetings, (key, _, saved) => {
    meeting = saved?.read(private_rows.read_as(key.0)) else return true
    languages.have_distinct_names(meeting.participants)
      or not is_edit(before, after, key, meeting, now)
  })
}

// A change of either the booking or the meeting could break this.
fn meetings_are_served(before: State, after: State) -> Bool {
  after.bookings.all_changes(before.bookings, (key, _, _) => is_served(after, key))
    and after.meetings.all_changes(before.meetings, (key, _, _) => is_served(after, key))
}

fn is_served(state: State, key: MeetingKey) -> Bool {
  booking = state.bookings.get(key) else return true
  stored = state.meetings.get(key) else return false
  meeting = stored.read(private_rows.read_as(key.0)) else return false
  booking.is_called_off
    or (booking.plan.minutes == meeting.minutes and booking.plan.serves(meeting.participants))
}

// A change of either a booking or a profile could break this.
fn teams_are_fit(before: State, after: State, now: Minute) -> Bool {
  bookings_fit = after.bookings.all_changes(before.bookings, (key, _, saved) => {
    booking = saved else return true
    booking.is_called_off
      or booking.plan.team().all(id => fitness.is_fit_for(after, id, key, booking, now))
  })

  bookings_fit and after.profiles.all_changes(before.profiles, (id, _, _) => {
    fitness.conflicts(after, id, now).is_empty()
  })
}

fn teams_are_rested(before: State, after: State, now: Minute) -> Bool {
  after.bookings.all_changes(before.bookings, (key, held, saved) => {
    booking = saved else return true
    if booking.is_called_off or not replaces(held, saved, now) { return true }
    booking.plan.team().all(id => {
      breaks.rested_from(before, id, key, now) <= booking.span.start
    })
  })
}

fn notices_are_fixed(before: State, after: State) -> Bool {
  after.notices.all_changes(before.notices, ((member, number), given, saved) => {
    if saved is some(notice) { return given is none and notice.owner == member }
    is_too_old = number + notices.max_kept <= notices.last_number(after.notices, member)
    is_too_old or not after.roles.has(member)
  })
}

const max_meetings = 5_000

fn is_within_quota(by: Author, before: State, after: State) -> Bool {
  count = after.meetings.count_under(by.id)
  count <= max_meetings or count <= before.meetings.count_under(by.id)
}

// Whether the change just carries a booking that hasn't ended on to a later end.
//
// That rewrites the meeting's row and its booking's, but it's the same meeting going on, so it's
// the one exception to both questions below. Nobody has stopped work, so no break is owed, and
// `teams_are_fit` counts the team's turns from the meeting's start. And the organizer sent no list
// of participants, so they can't be asked to mend a name that's repeated in an old one.
fn runs_over(held: Booking?, saved: Booking?, now: Minute) -> Bool {
  earlier = held else return false
  later = saved else return false
  not earlier.is_called_off
    and not later.is_called_off
    and later.span.start == earlier.span.start
    and now < earlier.span.end < later.span.end
    and later.plan == earlier.plan.extended_to(later.plan.minutes)
}

// Whether a change of a booking's row ends the booking that was held, and starts the one that's
// saved.
fn replaces(held: Booking?, saved: Booking?, now: Minute) -> Bool {
  not runs_over(held, saved, now)
}

// Whether the organizer has added or edited the meeting, whose row has changed to `saved`.
fn is_edit(before: State, after: State, key: MeetingKey, saved: Meeting, now: Minute) -> Bool {
  earlier = before.meetings.get(key)?.read(private_rows.read_as(key.0)) else return true
  saved != Meeting { ..earlier, minutes: saved.minutes }
    or not runs_over(before.bookings.get(key), after.bookings.get(key), now)
}
