// The routes for teams and their members.
import codec
import error
import json { Json }
import sha256
import server/http { Created, Reply, Request, Response, SignedIn }
import server/jobs
import server/private_rows { Private }
import server/saved_state { Tx }
import server/verbs { Verbs }
import ./access
import ./pages { Page, Wanted }
import ./room
import ./calendar { Days, ZoneName }
import ./state { database, Invitation, Name, Role, Seat, State, Team }

pub fn add_routes(edit router: http.Router<Text>) {
  router.write("POST /teams", create)
  router.read("GET /teams", list)
  router.write("POST /teams/:team/invitations", create_invitation)
  router.write("POST /invitations/accept", accept_invitation)
  router.write("PUT /teams/:team/members/:id", set_role)
  router.read("GET /teams/:team/members", list_members)

  // This may reassign every open follow-up in the team.
  router.with(http.Options { cpu: 10s }, group => {
    group.write("DELETE /teams/:team/members/:id", remove_member)
  })

  router.background(
    () => jobs.when_due(database, s => s.invitations.times(it => it.expiry), expire)
  )
}

data NewTeam is Json { name: Name, time_zone: ZoneName = "UTC", longest_snooze_days: Days = 365 }
data TeamView is Json { id: Text, name: Text, time_zone: Text, longest_snooze_days: Int }

fn team_view(id: Str, team: Team) -> TeamView {
  Team { name, time_zone, longest_snooze_days, .. } = team
  TeamView { id, name, time_zone, longest_snooze_days }
}

fn create(caller: SignedIn<Text>, request: Request, new: NewTeam) -> Response {
  room.write(:addition, request, caller, (state, tx) => {
    id = tx.new_id()
    NewTeam { name, time_zone, longest_snooze_days } = new
    team = Team { name, time_zone, longest_snooze_days, founder: tx.user_id }
    state.teams.insert(id, Private(id, team))
    seat_caller(edit state, tx, id, :lead)
    Created(team_view(id, team)).respond()
  })
}

fn list(caller: SignedIn<Text>, request: Request, wanted: Wanted) -> Page<TeamView> {
  database.read(request, state => {
    seats = state.seats.all_with_key(it => it.member, caller.id)
    pages.of(seats.page(wanted.from, wanted.limit, ((team, _), _) => {
      team_view(team, access.viewer_for(state, caller, team).scope.team)
    }))
  })
}

const invitation_lifetime = 168h

data ChosenRole is Json { role: Role }
data NewCode is Json { code: Text, expires_at: Moment }
data GivenCode is Json { code: Text }

fn hash_of(code: Str) -> Text { codec.hex(sha256.sha256(code)) }

fn create_invitation(
  caller: SignedIn<Text>,
  request: Request,
  team: Str,
  chosen: ChosenRole,
) -> Response {
  room.write(:addition, request, caller, (state, tx) => {
    access.viewer_for(state, caller, team).must_lead()
    (code, expires_at) = (codec.hex(Random.bytes(16)), tx.now + invitation_lifetime)
    round = state.round(team)
    invitation = Invitation { team, role: chosen.role, invited_by: tx.user_id, expires_at, round }
    state.invitations.insert(hash_of(code), invitation)
    drop_an_ended_invitation(edit state, team)
    tx.mark_response_secret()
    Created(NewCode { code, expires_at }).respond()
  })
}

// Ended invitations count toward no quota. Each new one takes the place of one of them, so that a
// team never stores more than its quotas allow. The rest go when their week is up.
fn drop_an_ended_invitation(edit state: State, team: Str) {
  ended = state.invitations.all_by(it => it.sender).under(team).before((team, state.round(team)))
  for hash in ended.limit(1).keys() { state.invitations.remove(hash) }
}

fn accept_invitation(caller: SignedIn<Text>, request: Request, given: GivenCode) -> Response {
  room.write(:upkeep, request, caller, (state, tx) => {
    hash = hash_of(given.code)
    Invitation { team, role, expires_at, round, .. } = error.found(state.invitations.get(hash))
    if tx.now >= expires_at or round != state.round(team) { fail error.not_found() }
    if state.seats.has((team, tx.user_id)) {
      fail error.conflict("you're already in that team", code: "already_a_member")
    }

    state.invitations.remove(hash)
    seat_caller(edit state, tx, team, role)
    http.json_of(200, team_view(team, access.viewer_for(state, caller, team).scope.team))
  })
}

fn expire(edit state: State, edit _tx: Tx, hash: Str) { state.invitations.remove(hash) }

fn seat_caller(edit state: State, tx: Tx, team: Str, role: Role) {
  member = tx.members.get(tx.user_id) else panic("a caller who is signed in has an account")
  state.seats.insert((team, tx.user_id), Private(team, Seat { name: member.name, role }))
}

// Otherwise a former lead could use their own invitation to lead again.
fn withdraw_invitations(edit state: State, team: Str, member: Str) {
  sender = (team, state.round(team), member)
  for hash in state.invitations.all_with_key(it => it.sender, sender).keys() {
    state.invitations.remove(hash)
  }
}

data MemberView is Json { id: Text, name: Text, role: Role }

fn member_view(id: Str, seat: Seat) -> MemberView {
  MemberView { id, name: seat.name, role: seat.role }
}

fn set_role(
  caller: SignedIn<Text>,
  request: Request,
  team: Str,
  id: Str,
  chosen: ChosenRole,
) -> Response {
  room.write(:upkeep, request, caller, (state, _) => {
    viewer = access.viewer_for(state, caller, team)
    viewer.must_lead()
    stored = error.found(state.seats.get((team, id)))
    seat = Seat { name: viewer.scope.open(stored).name, role: chosen.role }
    state.seats.put((team, id), Private(team, seat))
    if seat.role is not :lead { withdraw_invitations(edit state, team, id) }
    http.json_of(200, member_view(id, seat))
  })
}

// The lead takes over the member's open follow-ups, so that none wakes on nobody's list. All of the
// team's invitations end, since the member may have kept any of their codes.
pub fn remove_member(caller: SignedIn<Text>, request: Request, team: Str, id: Str) -> Response {
  database.write(request, caller, (state, tx) => {
    viewer = access.viewer_for(state, caller, team)
    viewer.must_lead()
    if not state.seats.has((team, id)) { fail error.not_found() }
    if id == viewer.id {
      fail error.conflict("another lead has to remove you", code: "own_seat")
    }

    for (_, item) in state.follow_ups.all_with_key(it => it.owner, (team, id)).keys() {
      viewer.scope.reassign(edit state, item, viewer.id)
    }

    state.rounds.put(team, state.round(team) + 1)
    state.seats.remove((team, id))
    tx.withhold_stored_responses(id)
    tx.allow_when_full()
    http.empty(204)
  })
}

fn list_members(
  caller: SignedIn<Text>,
  request: Request,
  team: Str,
  wanted: Wanted,
) -> Page<MemberView> {
  database.read(request, state => {
    viewer = access.viewer_for(state, caller, team)
    pages.of(state.seats.all().under(team).page(wanted.from, wanted.limit, ((_, id), stored) => {
      member_view(id, viewer.scope.open(stored))
    }))
  })
}
