// The stored data, and the rules that every change to it has to pass.
import server/private_rows { Private }
import server/saved_state { Tx }
import server/store
import ./booking_index { BookingIndexes }
import ./breaks
import ./calendar { Minute, Span }
import ./fitness
import ./languages { Directions, Name, Participant }
import ./notices { Notices }
import ./plans { Interpreter, MeetingMinutes, Plan, TurnLimit }
import ./valid

pub type Participants = List<Participant> where 1 <= it.size <= 500

pub data Meeting { title: Name, minutes: MeetingMinutes, participants: Participants }

// The organizer's id, and then the meeting's.
pub type MeetingKey = (Text, Text)

// What an interpreter has entered. `availability` is merged, and includes the times that are
// booked.
pub data Profile {
  name: Name,
  directions: Directions,
  max_turn_minutes: TurnLimit,
  availability: List<Span>,
}

pub fn Profile.interpreter(self, id: Str) -> Interpreter {
  Interpreter { id, directions: @directions, max_turn_minutes: @max_turn_minutes }
}

// One that's called off holds nobody, and is only kept so that its organizer can see that.
pub data Booking { span: Span, plan: Plan, is_called_off: Bool = false }
  where span.end - span.start == plan.minutes

pub spec fn Booking.holds(self, interpreter: Str) -> Bool {
  not @is_called_off and @plan.books(interpreter)
}

// Whether `later` could be the repair of `earlier`, once that interpreter has dropped out. They can
// only stay in it if their old part no longer suits their profile.
fn State.is_repair(self, earlier: Booking, later: Booking, interpreter: Str, now: Minute) -> Bool {
  not earlier.is_called_off
    and not later.is_called_off
    and now <= earlier.span.start
    and later.span == earlier.span
    and (not later.plan.team().has(interpreter)
      or false == @profiles.read(interpreter, profile => {
        earlier.plan.suits(profile.interpreter(interpreter))
      }))
}

// Whether the change just carries a booking that hasn't ended on to a later end.
fn runs_over(held: Booking?, saved: Booking?, now: Moment) -> Bool {
  earlier = held else return false
  later = saved else return false
  not earlier.is_called_off
    and not later.is_called_off
    and later.span.start == earlier.span.start
    and calendar.minute_at(now) < earlier.span.end < later.span.end
    and later.plan == earlier.plan.extended_to(later.plan.minutes)
}

pub type Bookings = store.Table<MeetingKey, Booking, store.InMemory, BookingIndexes>

pub data Roles { organizer: Bool, interpreter: Bool }

pub type State {
  pub roles: store.Table<Text, Roles> = store.Table(),       // by member
  pub profiles: store.Table<Text, Profile> = store.Table(),  // by member
  pub meetings: store.Table<MeetingKey, Private<Meeting>> = store.Table(),
  // Everyone's plans depend on these, so they aren't private, and have no title or names.
  pub bookings: Bookings = store.Table(),
  // By interpreter, when they last stopped work on a booking that was then moved or given up.
  pub stopped: store.Table<Text, Minute> = store.Table(),
  pub notices: Notices = store.Table(),
}

pub State is store.Tables

pub const database = saved_state.Database<State>.new()

// The role that server/members gives the administrator.
pub const admin_role = 1

const max_meetings = 5_000

pub fn State.roles_of(self, member: Str) -> Roles {
  @roles.get(member) else Roles { organizer: false, interpreter: false }
}

pub fn State.live_booking(self, key: MeetingKey) -> Booking? {
  booking = try @bookings.get(key)
  if booking.is_called_off { none } else { booking }
}

// The time for which this meeting holds the interpreter, going by its row and by no index.
pub spec fn State.held(self, interpreter: Str, key: MeetingKey) -> Span? {
  if @bookings.row(key) is some(booking) and booking.holds(interpreter) {
    booking.span
  } else {
    none
  }
}

fn State.booking_serves_meeting(self, key: MeetingKey, reader: private_rows.Reader) -> Bool {
  booking = @bookings.get(key) else return true
  stored = @meetings.get(key) else return false
  meeting = stored.read(reader) else return false
  booking.is_called_off
    or (booking.plan.minutes == meeting.minutes and booking.plan.serves(meeting.participants))
}

pub State is saved_state.Stored {
  keeps_members = true

  fn add_to_change(before: State, edit after: State, edit tx: Tx) {
    var given_up = List<Booking>()
    _ = after.bookings.all_changes(before.bookings, (_, held, saved) => {
      if held is some(booking) and not runs_over(held, saved, tx.now) { given_up.push(booking) }

      true
    })

    breaks.note_stops(edit after, given_up, tx.now)
    notices.tell_of_changes(before, edit after, calendar.minute_at(tx.now))
  }

  fn rules(before: State, after: State, edit tx: Tx) {
    // A new table won't compile until it's listed here.
    State { roles, profiles, meetings, bookings, stopped: _, notices: _ } = after

    by_admin = roles.all_changes(before.roles, (member, _, given) => {
      tx.role >= admin_role or (member == tx.user_id and given is none)
    })

    kept_by_admin = tx.keeps_rule("only an administrator gives or takes a role", by_admin)
    proved require kept_by_admin

    own_profile = profiles.all_changes(before.profiles, (member, _, saved) => {
      member == tx.user_id or (tx.role >= admin_role and saved is none)
    })

    kept_own_profile = tx.keeps_rule("only an interpreter can write their profile", own_profile)
    proved require kept_own_profile

    only_own = meetings.all_changes(before.meetings, ((owner, _), _, _) => owner == tx.user_id)
    kept_only_own = tx.keeps_rule("only its organizer can change a meeting", only_own)
    proved require kept_only_own

    true_owner = meetings.all_new_values(before.meetings, row => row.owner, id => id == tx.user_id)
    kept_true_owner = tx.keeps_rule("a meeting belongs to the member who made it", true_owner)
    proved require kept_true_owner

    // A meeting that an earlier version saved may repeat a name, until it's edited. Running over
    // isn't an edit.
    told_apart = meetings.all_changes(before.meetings, (key, held, saved) => {
      meeting = saved?.read(private_rows.read_as(key.0)) else return true
      if languages.have_distinct_names(meeting.participants) { return true }
      earlier = held?.read(private_rows.read_as(key.0)) else return false
      meeting == Meeting { ..earlier, minutes: meeting.minutes }
        and runs_over(before.bookings.get(key), bookings.get(key), tx.now)
    })

    kept_told_apart = tx.keeps_rule("no two participants have the same name", told_apart)
    proved require kept_told_apart

    by_organizer = bookings.all_changes(before.bookings, ((owner, _), held, saved) => {
      if owner == tx.user_id { return true }
      earlier = held else return false
      later = saved else return false
      if later == Booking { ..earlier, is_called_off: true } {
        return tx.role >= admin_role or earlier.plan.team().has(tx.user_id)
      }

      earlier.plan.team().any(id => {
        (id == tx.user_id or (tx.role >= admin_role and not profiles.has(id)))
          and after.is_repair(earlier, later, id, calendar.minute_at(tx.now))
      })
    })

    kept_by_organizer = tx.keeps_rule(
      "only its organizer books a meeting, and its team or an admin may repair it or call it off",
      by_organizer,
    )
    proved require kept_by_organizer

    // Either row's change could break this.
    is_served = bookings.all_changes(before.bookings, (key, _, _) => {
      after.booking_serves_meeting(key, private_rows.read_as(key.0))
    })
      and meetings.all_changes(before.meetings, (key, _, _) => {
        after.booking_serves_meeting(key, private_rows.read_as(key.0))
      })

    tx.guard_rule("everyone in a booked meeting understands every speaker", is_served)

    can_work = bookings.all_changes(before.bookings, (key, _, saved) => {
      booking = saved else return true
      now = calendar.minute_at(tx.now)
      booking.is_called_off
        or booking.plan.team().all(id => fitness.can_keep(after, id, key, booking, now))
    })
      and profiles.all_changes(
        before.profiles,
        (id, _, _) => fitness.conflicts(after, id, tx.now).is_empty(),
      )

    tx.guard_rule("interpreters are booked only for what they can do", can_work)

    is_rested = bookings.all_changes(before.bookings, (key, held, saved) => {
      booking = saved else return true

      // The team stays on, and `can_work` counts its turns from the meeting's start.
      if runs_over(held, saved, tx.now) { return true }
      booking.is_called_off or booking.plan.team().all(id => {
        breaks.rested_from(before, id, key, calendar.minute_at(tx.now)) <= booking.span.start
      })
    })

    kept_is_rested =
      tx.keeps_rule("an interpreter gets a break after a booking that was given up", is_rested)
    proved require kept_is_rested

    is_fixed = after.notices.all_changes(before.notices, ((member, number), given, saved) => {
      if saved is some(notice) { return given is none and notice.owner == member }
      number + notices.max_kept <= notices.last_number(after.notices, member)
        or not roles.has(member)
    })

    tx.guard_rule("a member's notice stays as it is, until it's too old or they leave", is_fixed)

    count = meetings.count_under(tx.user_id)
    tx.guard_rule(
      "an organizer has at most 5,000 meetings",
      count <= max_meetings or count <= before.meetings.count_under(tx.user_id),
      message: "You have too many meetings. Delete some old ones.",
    )

    // Only tests skip these, to break a rule on purpose.
    if not tx.skips_proof {
      proved require if valid.every_meeting_is_served(before) {
        valid.every_meeting_is_served(after)
      }

      proved require if valid.nobody_is_booked_twice(before) { valid.nobody_is_booked_twice(after) }
      proved require if valid.every_team_can_work(before, tx.now) {
        valid.every_team_can_work(after, tx.now)
      }
    }
  }
}
