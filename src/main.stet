// A service where account teams snooze follow-ups until dates, events and other follow-ups.
//
// What must never happen (NOTES.md), and what stops it:
// - A follow-up sleeps past its last date. `Sleep` sets no later timer, and rules.stet refuses one.
// - Memory is too full to end a snooze. room.stet keeps room for each, and a claim below sends
//   every route's change through it.
// - One team's backlog holds up the rest. timer.stet gives the teams short turns.
// - A sleeper is late and nobody knows. Its owner's list counts it, and soon /healthz fails.
// - Follow-ups wait in a circle. rules.stet refuses the change, whichever route makes it.
// - A snooze wakes twice, or its terms change. `State.rules` is proved of every route and timer.
// - An old event satisfies a snooze. A `Snooze` can't hold a fact from before it was set.
// - A snooze misses its condition, or a promise is dropped with no `unless`. `Snooze.ending` claims
//   that neither happens, in the terms of meaning.stet.
// - A follow-up wakes on nobody's list. rules.stet keeps its owner in the team.
// - A retracted event still counts, or a promise stays canceled by one. rules.stet refuses a
//   retraction that leaves it in a sleeper, or leaves a cancellation whose `Grounds` don't hold.
// - What a person closed comes back. rules.stet only lets the service's own cancellation be undone.
// - A corrected follow-up goes by its old account's events, or counts as put off. rules.stet
//   refuses a correction that leaves such an event in a sleeper, or that comes with a new snooze.
// - Two spellings of an account behave differently. Every comparison and index uses `account_key`.
// - An outsider sees a team's work. Rows are `Private`, and the claim below says who opens them.
// - An outsider changes it. rules.stet refuses anyone but its members and the timer.
// - An invitation outlives a removal from its team. `State.rules` is proved of every route.
// - Someone gets an account without the sign-up code. `logins.join` checks it, and the claims
//   below and package.stet leave no other way.

import cores
import settings
import system
import server/account
import server/auth
import server/config
import server/http
import server/members
import server/private_rows
import server/saved_state
import ./access
import ./events
import ./lists
import ./logins
import ./room
import ./teams
import ./timer
import ./follow_up_routes
import ./state { database }

// A team's rows can only be read for one of its members, or by the timer or the rules.
claim never uses private_rows.read_as except [
  access.viewer_for,
  timer.end_for_turn,
  state.State.rules,
]

// No request takes the memory that the timer needs. A removal adds nothing, and has to work anyway.
claim never uses saved_state.Database.write except [room.write, teams.remove_member]

// Joining is the only way to get an account.
claim never uses account.sign_up_with_rules except [logins.join]
claim never uses members.add_account except [logins.join]

fn add_routes(edit router: http.Router<Text>) {
  logins.add_routes(edit router)
  teams.add_routes(edit router)
  follow_up_routes.add_routes(edit router)
  events.add_routes(edit router)
  lists.add_routes(edit router)
  router.background(() => timer.run())
  router.health("/healthz", () => timer.is_keeping_up())
}

fn sign_in(request: http.SignInRequest) -> auth.SignIn<Text> {
  members.identify_caller(request, database.members())
}

// HOSTS lists the names that the server answers to, and DATA is the folder for its data.
// If SIGN_UP_CODE is set, signing up needs it.
fn main() {
  system.private_file_modes()  // so that this machine's other users can't read what it saves
  host = settings.host("HOST") else "127.0.0.1"
  port = settings.port("PORT") else 8080
  sign_up = logins.read_sign_up_setting()

  http_config = http.Config {
    max_body: 65_536,
    logged_params: ["id"],  // The log shows each write's :id, so it mustn't be a secret.
  }

  // A retraction may rewrite 10,000 of the largest snoozes, and end some, in one change.
  store_options = saved_state.Options { max_change_bytes: 256 << 20 }

  // Check the settings first, since opening the data may upgrade it, and that can't be undone.
  http_config.validate(host)
  with saved_state.Store = database.open(store_options), settings.Given = settings.give(sign_up) {
    // Up to four cores serve requests. They share what's provided above, and each has its own
    // copy of anything that's created inside this call.
    cores.each(config.core_count(port), _ => {
      http.serve(
        host,
        port,
        http_config,
        sign_in,
        http.coded_errors,
        add_routes,
        store: database.upkeep(),
      )
    })
  }
}
