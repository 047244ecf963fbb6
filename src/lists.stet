// Each manager's daily list, and the leads' list of what keeps being put off.
import error
import json { Json }
import time { Date }
import server/http { Request, SignedIn }
import server/verbs { Verbs }
import ./access
import ./pages { Page, Wanted }
import ./state { database }
import ./views { FollowUpView, follow_up_view }

pub fn add_routes(edit router: http.Router<Text>) {
  router.read("GET /teams/:team/today", today)
  router.read("GET /teams/:team/put-off", put_off)
}

// A week, so that someone who was away still sees what was canceled for them.
const canceled_shown_for = 168h

data DailyQuery is http.Query { owner: Text?, canceled_from: Text = "" }

data DailyList is Json {
  date: Date,
  awake: Page<FollowUpView>,
  canceled: Page<FollowUpView>,
  overdue: Int,  // How many of the owner's sleepers should have ended by now.
}

fn today(
  caller: SignedIn<Text>,
  request: Request,
  team: Str,
  query: DailyQuery,
  wanted: Wanted,
) -> DailyList {
  now = Clock.now()
  database.read(request, state => {
    viewer = access.viewer_for(state, caller, team)
    owner = query.owner else viewer.id
    viewer.must_act_for(owner)
    if not state.seats.has((team, owner)) { fail error.not_found() }

    awake = state.follow_ups.all_by(it => it.awake_since).under((team, owner))
    canceled = state.follow_ups
      .all_by(it => it.unnecessary_since)
      .under((team, owner))
      .from((team, owner, now - canceled_shown_for))
      .reversed()
    sleepers = state.follow_ups.all_by(it => it.owner_ends_at).under((team, owner))

    DailyList {
      date: viewer.scope.calendar.date(now),
      awake: pages.of(awake.page(wanted.from, wanted.limit, ((_, id), _) => {
        follow_up_view(state, viewer.scope, id)
      })),
      canceled: pages.of(canceled.page(query.canceled_from, wanted.limit, ((_, id), _) => {
        follow_up_view(state, viewer.scope, id)
      })),
      overdue: sleepers.through((team, owner, now)).count(),
    }
  })
}

type Times = Int where it >= 1
data PutOffQuery is http.Query { at_least: Times = 3 }

fn put_off(
  caller: SignedIn<Text>,
  request: Request,
  team: Str,
  query: PutOffQuery,
  wanted: Wanted,
) -> Page<FollowUpView> {
  database.read(request, state => {
    viewer = access.viewer_for(state, caller, team)
    viewer.must_lead()
    rows = state.follow_ups.all_by(it => it.times_snoozed).under(team).from((team, query.at_least))
    pages.of(rows.reversed()
      .page(wanted.from, wanted.limit, ((_, id), _) => { follow_up_view(state, viewer.scope, id) }))
  })
}
