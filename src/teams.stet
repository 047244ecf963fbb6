// The routes for teams and their members.
import json { Json }
import server/http { Created, Reply, Request, Response, SignedIn }
import server/private_rows { Private }
import server/verbs { Verbs }
import ./calendar { Days, ZoneName }
import ./state { database, Name, Team }

pub fn add_routes(edit router: http.Router<Text>) { router.write("POST /teams", create) }

data NewTeam is Json { name: Name, time_zone: ZoneName = "UTC", longest_snooze_days: Days = 365 }
data TeamView is Json { id: Text, name: Text, time_zone: Text, longest_snooze_days: Int }

fn team_view(id: Str, team: Team) -> TeamView {
  Team { name, time_zone, longest_snooze_days, .. } = team
  TeamView { id, name, time_zone, longest_snooze_days }
}

fn create(caller: SignedIn<Text>, request: Request, new: NewTeam) -> Response {
  database.write(request, caller, (state, tx) => {
    id = tx.new_id()
    NewTeam { name, time_zone, longest_snooze_days } = new
    team = Team { name, time_zone, longest_snooze_days, founder: tx.user_id }
    state.teams.insert(id, Private(id, team))
    Created(team_view(id, team)).respond()
  })
}
