// The stored data, and the rules that every change to it has to pass.
import server/private_rows { Private }
import server/saved_state { Tx }
import server/store
import ./calendar { Span }
import ./languages { Directions, Name, Participant }
import ./plans { Interpreter, MeetingMinutes, TurnLimit }

pub type Participants = List<Participant> where 1 <= it.size <= 500

pub data Meeting { title: Name, minutes: MeetingMinutes, participants: Participants }

// The organizer's id, and then the meeting's.
pub type MeetingKey = (Text, Text)

// What an interpreter has entered. `availability` is merged, and includes the times that are
// booked.
pub data Profile {
  name: Name,
  directions: Directions,
  max_turn_minutes: TurnLimit,
  availability: List<Span>,
}

pub fn Profile.interpreter(self, id: Str) -> Interpreter {
  Interpreter { id, directions: @directions, max_turn_minutes: @max_turn_minutes }
}

pub data Roles { organizer: Bool, interpreter: Bool }

pub type State {
  pub roles: store.Table<Text, Roles> = store.Table(),       // by member
  pub profiles: store.Table<Text, Profile> = store.Table(),  // by member
  pub meetings: store.Table<MeetingKey, Private<Meeting>> = store.Table(),
}

pub State is store.Tables

pub const database = saved_state.Database<State>.new()

// The role that server/members gives the administrator.
pub const admin_role = 1

const max_meetings = 5_000

pub fn State.roles_of(self, member: Str) -> Roles {
  @roles.get(member) else Roles { organizer: false, interpreter: false }
}

pub fn State.set_roles(edit self, member: Str, roles: Roles) {
  @roles.put(member, roles)
  if not roles.interpreter { @profiles.remove(member) }
}

// Deletes a removed member's data. The library calls it as that member.
pub fn State.remove_member(edit self, edit tx: Tx, _member_id: Str) {
  // A new table won't compile until it's listed here.
  State { roles: _, profiles: _, meetings: _ } = self
  @roles.remove(tx.user_id)
  @profiles.remove(tx.user_id)
  _ = @meetings.remove_range(:under(tx.user_id))
}

pub State is saved_state.Stored {
  keeps_members = true

  fn rules(before: State, after: State, edit tx: Tx) {
    // A new table won't compile until it's listed here.
    State { roles, profiles, meetings } = after

    by_admin = roles.all_changes(before.roles, (member, _, given) => {
      tx.role >= admin_role or (member == tx.user_id and given is none)
    })

    tx.guard_rule("only an administrator gives or takes a role", by_admin)

    own_profile = profiles.all_changes(before.profiles, (member, _, saved) => {
      member == tx.user_id or (tx.role >= admin_role and saved is none)
    })

    tx.guard_rule("only an interpreter can write their profile", own_profile)

    only_own = meetings.all_changes(before.meetings, ((owner, _), _, _) => owner == tx.user_id)
    tx.guard_rule("only its organizer can change a meeting", only_own)

    true_owner = meetings.all_new_values(before.meetings, row => row.owner, id => id == tx.user_id)
    tx.guard_rule("a meeting belongs to the member who made it", true_owner)

    count = meetings.count_under(tx.user_id)
    tx.guard_rule(
      "an organizer has at most 5,000 meetings",
      count <= max_meetings or count <= before.meetings.count_under(tx.user_id),
      message: "You have too many meetings. Delete some old ones.",
    )
  }
}
