// The stored data, and the rules that every change to it has to pass.
import server/private_rows { Private }
import server/saved_state { Tx }
import server/store
import ./languages { Name, Participant }

pub type MeetingMinutes = Int where 1 <= it <= 24 * 60
pub type Participants = List<Participant> where 1 <= it.size <= 500

pub data Meeting { title: Name, minutes: MeetingMinutes, participants: Participants }

// The organizer's id, and then the meeting's.
pub type MeetingKey = (Text, Text)

pub data Roles { organizer: Bool, interpreter: Bool }

pub type State {
  pub roles: store.Table<Text, Roles> = store.Table(),  // by member
  pub meetings: store.Table<MeetingKey, Private<Meeting>> = store.Table(),
}

pub State is store.Tables

pub const database = saved_state.Database<State>.new()

// The role that server/members gives the administrator.
pub const admin_role = 1

const max_meetings = 5_000

pub fn State.roles_of(self, member: Str) -> Roles {
  @roles.get(member) else Roles { organizer: false, interpreter: false }
}

// Deletes a removed member's data. The library calls it as that member.
pub fn State.remove_member(edit self, edit tx: Tx, _member_id: Str) {
  State { roles: _, meetings: _ } = self  // A new table won't compile until it's listed here.
  @roles.remove(tx.user_id)
  _ = @meetings.remove_range(:under(tx.user_id))
}

pub State is saved_state.Stored {
  keeps_members = true

  fn rules(before: State, after: State, edit tx: Tx) {
    State { roles, meetings } = after  // A new table won't compile until it's listed here.

    by_admin = roles.all_changes(before.roles, (member, _, given) => {
      tx.role >= admin_role or (member == tx.user_id and given is none)
    })

    tx.guard_rule("only an administrator gives or takes a role", by_admin)

    only_own = meetings.all_changes(before.meetings, ((owner, _), _, _) => owner == tx.user_id)
    tx.guard_rule("only its organizer can change a meeting", only_own)

    true_owner = meetings.all_new_values(before.meetings, row => row.owner, id => id == tx.user_id)
    tx.guard_rule("a meeting belongs to the member who made it", true_owner)

    count = meetings.count_under(tx.user_id)
    tx.guard_rule(
      "an organizer has at most 5,000 meetings",
      count <= max_meetings or count <= before.meetings.count_under(tx.user_id),
      message: "You have too many meetings. Delete some old ones.",
    )
  }
}
