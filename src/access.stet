// Who may do what. Everyone in a team sees its work, and only its leads manage the team.
import error
import server/http
import server/private_rows { Private, Reader }
import ./calendar { Calendar }
import ./follow_up { FollowUp }
import ./rules
import ./state { Role, Seat, State, Team }

// The right to read one team's rows.
pub check Scope { reader: Reader, pub readonly team: Team, pub readonly calendar: Calendar }

fn open_scope(state: State, take reader: Reader) -> Scope {
  stored = state.teams.get(reader.owner) else panic("a team is never removed")
  team = stored.read(reader) else panic("a team owns its own row")
  Scope { team: copy team, calendar: Calendar(team.time_zone), reader }
}

// The timer works for no caller. A claim in main.stet keeps routes from using this.
pub fn scope_for_timer(state: State, team: Str) -> Scope {
  open_scope(state, private_rows.read_as(team))
}

pub fn Scope.id(self) -> Str { @reader.owner }

pub fn Scope.key(self, id: Str) -> (Text, Text) { (@id(), id) }

// Looks inside a row that was found under this team's id.
pub fn Scope.open<T>(self, stored: Private<T>) -> read T {
  stored.read(@reader) else panic("a row is owned by the team in its key")
}

pub fn Scope.find(self, state: State, id: Str) -> FollowUp? {
  state.follow_ups.read(@key(id), stored => copy @open(stored))
}

// For an id that the server saved itself.
pub fn Scope.follow_up(self, state: State, id: Str) -> FollowUp {
  @find(state, id) else panic("a follow-up is never removed")
}

pub fn Scope.add(self, edit state: State, id: Str, take item: FollowUp) {
  state.follow_ups.insert(@key(id), Private(@id(), item))
}

pub fn Scope.save(self, edit state: State, id: Str, take item: FollowUp) {
  claim if @find(old state, id) is some(was) and rules.keeps_its_snooze(was, old item) {
    state.keeps_snoozes_of(old state)
  }

  state.follow_ups.put(@key(id), Private(@id(), item))
}

pub fn Scope.reassign(self, edit state: State, id: Str, owner: Str) {
  claim state.keeps_snoozes_of(old state)

  @save(edit state, id, FollowUp { ..@follow_up(state, id), owner })
}

// A member of a team. The role is private, so that every test of it is in this module.
pub check Viewer {
  pub readonly scope: Scope,
  pub readonly id: Text,
  pub readonly name: Text,
  role: Role,
}

// Someone else's team gets 404, as if it didn't exist.
pub fn viewer_for(state: State, caller: http.SignedIn<Text>, team: Str) -> Viewer {
  claim if succeeds {
    result.scope.id() == team and state.seats.row((team, caller.id)) is not none
  }

  // A member is let in, and anyone else gets one refusal, whatever the team has or hasn't done.
  claim if state.seats.row((team, caller.id)) is not none { succeeds }
  claim if fails refusal { identical(refusal, error.not_found()) }

  // The caller acts as themselves, in the role that their seat gives them.
  claim if succeeds {
    result.id == caller.id
      and state.seats.row((team, caller.id)) is some(stored)
      and stored.read(result.scope.reader) is some(seat)
      and result.role == seat.role
  }

  seat = error.found(state.seats.get((team, caller.id)))
  scope = open_scope(state, private_rows.read_as(team))
  Seat { name, role } = copy scope.open(seat)
  Viewer { scope, id: caller.id, name, role }
}

pub fn Viewer.must_lead(self) {
  claim succeeds == (@role is :lead)

  if @role is not :lead {
    fail error.forbidden("only a team lead may do that", code: "not_a_lead")
  }
}

// Managers act for themselves, and leads for anyone in the team.
pub fn Viewer.must_act_for(self, member: Str) {
  claim succeeds == (member == @id or @role is :lead)

  if member != @id { @must_lead() }
}
