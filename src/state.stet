// The stored data, and the rules that every change to it has to pass.
import unicode
import server/private_rows { Private }
import server/saved_state { Tx }
import server/store
import ./calendar { Days, ZoneName }

pub type Name = Text
  where it.size <= 200 and not unicode.trim(it).is_empty(), "must be 1 to 200 bytes, and not blank"

pub data Team { name: Name, time_zone: ZoneName, longest_snooze_days: Days, founder: Text }
pub data TeamIndexes { founder: store.Index<Text> }

pub TeamIndexes is store.Indexes<Text, Private<Team>> {
  fn add_keys(edit self, _id: Text, stored: Private<Team>) {
    @founder.add(stored.read_for_index(@founder).founder)
  }
}

// Each `Private` row is owned by its team, whose id begins its key.
pub type State {
  pub teams: store.Table<Text, Private<Team>, store.InMemory, TeamIndexes> = store.Table(),
}

pub State is store.Tables

pub const database = saved_state.Database<State>.new()

pub State is saved_state.Stored {
  keeps_members = true

  fn rules(before: State, after: State, edit tx: Tx) {
    // A new table won't compile until it's listed here.
    State { teams } = after

    tx.guard_rule(
      "a team's settings are fixed, since its snoozes rely on its time zone",
      teams.all_old_rows(before.teams, _ => false),
    )

    tx.guard_rule(
      "a member founds at most 20 teams",
      teams.count_by(it => it.founder, tx.user_id) <= 20,
      message: "You have founded too many teams.",
    )
  }
}
