// The stored data, and the rules that every change to it has to pass.
import server/private_rows { Private }
import server/saved_state { Tx }
import server/store
import ./calendar { Minute, Span }
import ./languages { Directions, Name, Participant }
import ./plans { Interpreter, MeetingMinutes, Plan, TurnLimit }

pub type Participants = List<Participant> where 1 <= it.size <= 500

pub data Meeting { title: Name, minutes: MeetingMinutes, participants: Participants }

// The organizer's id, and then the meeting's.
pub type MeetingKey = (Text, Text)

// What an interpreter has entered. `availability` is merged, and includes the times that are
// booked.
pub data Profile {
  name: Name,
  directions: Directions,
  max_turn_minutes: TurnLimit,
  availability: List<Span>,
}

pub fn Profile.interpreter(self, id: Str) -> Interpreter {
  Interpreter { id, directions: @directions, max_turn_minutes: @max_turn_minutes }
}

// One that's called off holds nobody, and is only kept so that its organizer can see that.
pub data Booking { span: Span, plan: Plan, is_called_off: Bool = false }
  where span.end - span.start == plan.minutes

// An interpreter's bookings, in the order of their ends.
pub data BookingIndexes { interpreter: store.Index<(Text, Int)> }

pub BookingIndexes is store.Indexes<MeetingKey, Booking> {
  fn add_keys(edit self, _key: MeetingKey, booking: Booking) {
    if booking.is_called_off { return }
    for id in booking.plan.team() { @interpreter.add((id, booking.span.end)) }
  }
}

pub data Roles { organizer: Bool, interpreter: Bool }

pub type State {
  pub roles: store.Table<Text, Roles> = store.Table(),       // by member
  pub profiles: store.Table<Text, Profile> = store.Table(),  // by member
  pub meetings: store.Table<MeetingKey, Private<Meeting>> = store.Table(),
  // Everyone's plans depend on these, so they aren't private, and have no title or names.
  pub bookings: store.Table<MeetingKey, Booking, store.InMemory, BookingIndexes> = store.Table(),
}

pub State is store.Tables

pub const database = saved_state.Database<State>.new()

// The role that server/members gives the administrator.
pub const admin_role = 1

const max_meetings = 5_000

pub fn State.roles_of(self, member: Str) -> Roles {
  @roles.get(member) else Roles { organizer: false, interpreter: false }
}

pub fn State.live_booking(self, key: MeetingKey) -> Booking? {
  booking = try @bookings.get(key)
  if booking.is_called_off { none } else { booking }
}

// The keys of the interpreter's bookings that haven't ended.
pub fn State.upcoming(self, interpreter: Str, now: Moment) -> List<MeetingKey> {
  rows = @bookings.all_by(it => it.interpreter).under(interpreter)
  rows.after((interpreter, calendar.minute_at(now))).keys()
}

// The interpreter's bookings that are within a break of `span`, in order, apart from one meeting's.
pub fn State.booked_near(self, interpreter: Str, span: Span, except: MeetingKey) -> List<Span> {
  var booked = List<Span>()
  rows = @bookings.all_by(it => it.interpreter).under(interpreter)
  for row in rows.after((interpreter, span.start - calendar.break_minutes)) {
    if row.key() == except { continue }
    other = row.read(booking => booking.span)

    // An interpreter's bookings don't overlap, so they're in the order of their starts too.
    if other.start >= span.end + calendar.break_minutes { break }
    booked.push(other)
  }

  booked
}

// Whether the interpreter is free for the meeting, and can do their part of it.
pub fn State.can_keep(self, interpreter: Str, key: MeetingKey, booking: Booking) -> Bool {
  booked = @booked_near(interpreter, booking.span, except: key)
  true == @profiles.read(interpreter, profile => {
    calendar.is_free(profile.availability, booked, booking.span)
      and booking.plan.suits(profile.interpreter(interpreter))
  })
}

// The interpreter's upcoming bookings that don't fit their profile, or all if they have none.
pub fn State.conflicts(self, interpreter: Str, now: Moment) -> List<MeetingKey> {
  @upcoming(interpreter, now).filter(key => {
    not @can_keep(interpreter, key, @bookings.get(key) else panic("it's in the index"))
  })
}

fn State.booking_serves_meeting(self, key: MeetingKey, reader: private_rows.Reader) -> Bool {
  booking = @bookings.get(key) else return true
  stored = @meetings.get(key) else return false
  meeting = stored.read(reader) else return false
  booking.is_called_off
    or (booking.plan.minutes == meeting.minutes and booking.plan.serves(meeting.participants))
}

// Frees each whole team, since the rest of it couldn't serve the meeting alone.
pub fn State.call_off(edit self, keys: [MeetingKey]) {
  for key in keys {
    _ = @bookings.update(key, booking => { booking.is_called_off = true })
  }
}

fn State.remove_interpreter(edit self, member: Str, now: Moment) {
  @profiles.remove(member)
  @call_off(@upcoming(member, now))
}

pub fn State.set_roles(edit self, member: Str, roles: Roles, now: Moment) {
  @roles.put(member, roles)
  if not roles.interpreter { @remove_interpreter(member, now) }

  // Nobody could cancel these any more.
  if not roles.organizer {
    held = @bookings.all().under(member).to_list()
    upcoming = held.filter(((_, booking)) => booking.span.end > calendar.minute_at(now))
    @call_off(upcoming.map(((key, _)) => key))
  }
}

// Deletes a removed member's data. The library calls it as that member.
pub fn State.remove_member(edit self, edit tx: Tx, _member_id: Str) {
  // A new table won't compile until it's listed here.
  State { roles: _, profiles: _, meetings: _, bookings: _ } = self
  @roles.remove(tx.user_id)
  @remove_interpreter(tx.user_id, tx.now)
  _ = @meetings.remove_range(:under(tx.user_id))
  _ = @bookings.remove_range(:under(tx.user_id))
}

pub State is saved_state.Stored {
  keeps_members = true

  fn rules(before: State, after: State, edit tx: Tx) {
    // A new table won't compile until it's listed here.
    State { roles, profiles, meetings, bookings } = after

    by_admin = roles.all_changes(before.roles, (member, _, given) => {
      tx.role >= admin_role or (member == tx.user_id and given is none)
    })

    tx.guard_rule("only an administrator gives or takes a role", by_admin)

    own_profile = profiles.all_changes(before.profiles, (member, _, saved) => {
      member == tx.user_id or (tx.role >= admin_role and saved is none)
    })

    tx.guard_rule("only an interpreter can write their profile", own_profile)

    only_own = meetings.all_changes(before.meetings, ((owner, _), _, _) => owner == tx.user_id)
    tx.guard_rule("only its organizer can change a meeting", only_own)

    true_owner = meetings.all_new_values(before.meetings, row => row.owner, id => id == tx.user_id)
    tx.guard_rule("a meeting belongs to the member who made it", true_owner)

    by_organizer = bookings.all_changes(before.bookings, ((owner, _), held, saved) => {
      if owner == tx.user_id { return true }
      earlier = held else return false
      saved == Booking { ..earlier, is_called_off: true }
        and (tx.role >= admin_role or earlier.plan.team().has(tx.user_id))
    })

    tx.guard_rule(
      "only its organizer books a meeting, and its team or an admin may call it off",
      by_organizer,
    )

    // Either row's change could break this.
    is_served = bookings.all_changes(before.bookings, (key, _, _) => {
      after.booking_serves_meeting(key, private_rows.read_as(key.0))
    })
      and meetings.all_changes(before.meetings, (key, _, _) => {
        after.booking_serves_meeting(key, private_rows.read_as(key.0))
      })

    tx.guard_rule("everyone in a booked meeting understands every speaker", is_served)

    can_work = bookings.all_changes(before.bookings, (key, _, saved) => {
      booking = saved else return true
      booking.is_called_off or booking.plan.team().all(id => after.can_keep(id, key, booking))
    })
      and profiles.all_changes(
        before.profiles,
        (id, _, _) => after.conflicts(id, tx.now).is_empty(),
      )

    tx.guard_rule("interpreters are booked only for what they can do", can_work)

    count = meetings.count_under(tx.user_id)
    tx.guard_rule(
      "an organizer has at most 5,000 meetings",
      count <= max_meetings or count <= before.meetings.count_under(tx.user_id),
      message: "You have too many meetings. Delete some old ones.",
    )
  }
}
