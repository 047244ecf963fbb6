// The stored data, and the rules that every change to it has to pass.
import unicode
import server/private_rows { Private }
import server/saved_state { Tx }
import server/store
import ./calendar { Days, ZoneName }

pub type Name = Text
  where it.size <= 200 and not unicode.trim(it).is_empty(), "must be 1 to 200 bytes, and not blank"

pub data Team { name: Name, time_zone: ZoneName, longest_snooze_days: Days, founder: Text }
pub data TeamIndexes { founder: store.Index<Text> }

pub TeamIndexes is store.Indexes<Text, Private<Team>> {
  fn add_keys(edit self, _id: Text, stored: Private<Team>) {
    @founder.add(stored.read_for_index(@founder).founder)
  }
}

pub type Role = manager | lead

// A member's place in a team.
pub data Seat { name: Text, role: Role }

pub data SeatIndexes {
  member: store.Index<Text>,
  leads: store.Index<Text>,  // by team
}

pub SeatIndexes is store.Indexes<(Text, Text), Private<Seat>> {
  fn add_keys(edit self, key: (Text, Text), stored: Private<Seat>) {
    (team, member) = key
    @member.add(member)
    if stored.read_for_index(@leads).role is :lead { @leads.add(team) }
  }
}

// An unused code for joining a team. It's kept under the code's hash.
pub data Invitation { team: Text, role: Role, invited_by: Text, expires_at: Moment }
pub data InvitationIndexes { sender: store.Index<(Text, Text)>, expiry: store.Due }

pub InvitationIndexes is store.Indexes<Text, Invitation> {
  fn add_keys(edit self, _hash: Text, invitation: Invitation) {
    @sender.add((invitation.team, invitation.invited_by))
    @expiry.add(invitation.expires_at)
  }
}

// Each `Private` row is owned by its team, whose id begins its key.
pub type State {
  pub teams: store.Table<Text, Private<Team>, store.InMemory, TeamIndexes> = store.Table(),
  pub seats: store.Table<(Text, Text), Private<Seat>, store.InMemory, SeatIndexes> = store.Table(),
  pub invitations: store.Table<Text, Invitation, store.InMemory, InvitationIndexes> = store.Table(),
}

pub State is store.Tables

pub const database = saved_state.Database<State>.new()

pub State is saved_state.Stored {
  keeps_members = true

  fn rules(before: State, after: State, edit tx: Tx) {
    // A new table won't compile until it's listed here.
    State { teams, seats, invitations } = after

    tx.guard_rule(
      "a team's settings are fixed, since its snoozes rely on its time zone",
      teams.all_old_rows(before.teams, _ => false),
    )

    tx.guard_rule(
      "a member founds at most 20 teams",
      teams.count_by(it => it.founder, tx.user_id) <= 20,
      message: "You have founded too many teams.",
    )

    tx.guard_rule(
      "a team has a lead",
      seats.all_changes(
        before.seats,
        ((team, _), _, _) => seats.count_by(it => it.leads, team) > 0,
      ),
      message: "A team needs a lead.",
    )

    tx.guard_rule(
      "a team has at most 1,000 members",
      seats.all_changes(before.seats, ((team, _), _, _) => seats.count_under(team) <= 1_000),
      message: "The team has too many members.",
    )

    tx.guard_rule(
      "a lead has at most 1,000 unused invitations to a team",
      invitations.all_new_values(
        before.invitations,
        row => (row.team, row.invited_by),
        sender => invitations.count_by(it => it.sender, sender) <= 1_000,
      ),
      message: "You have too many unused invitations.",
    )
  }
}
