// The routes that make, show and close follow-ups.
import error
import json { Json }
import server/http { Created, Reply, Request, Response, SignedIn }
import server/verbs { Verbs }
import ./access { Viewer }
import ./follow_up { Change, FollowUp, Stage, Status }
import ./pages { Page, Wanted }
import ./state { database, Name, State }
import ./views { FollowUpView, follow_up_view }

pub fn add_routes(edit router: http.Router<Text>) {
  router.write("POST /teams/:team/follow-ups", create)
  router.read("GET /teams/:team/follow-ups", list)
  router.read("GET /teams/:team/follow-ups/:id", show)
  router.write("PUT /teams/:team/follow-ups/:id/owner", reassign)
  router.write("POST /teams/:team/follow-ups/:id/done", finish)
  router.write("POST /teams/:team/follow-ups/:id/cancel", cancel)
}

data NewFollowUp is Json { title: Name, account: Name }

fn create(caller: SignedIn<Text>, request: Request, team: Str, new: NewFollowUp) -> Response {
  database.write(request, caller, (state, tx) => {
    viewer = access.viewer_for(state, caller, team)
    id = tx.new_id()
    item = FollowUp {
      title: new.title,
      account: new.account,
      owner: viewer.id,
      created_at: tx.now,
      status: :awake(Change { at: tx.now, reason: :created }),
    }

    viewer.scope.save(edit state, id, item)
    Created(follow_up_view(id, item)).respond()
  })
}

data Filter is http.Query { status: Stage?, owner: Text? }

fn Filter.keeps(self, item: FollowUp) -> Bool {
  (@status is none or @status == item.stage()) and (@owner is none or @owner == item.owner)
}

fn list(
  caller: SignedIn<Text>,
  request: Request,
  team: Str,
  filter: Filter,
  wanted: Wanted,
) -> Page<FollowUpView> {
  database.read(request, state => {
    viewer = access.viewer_for(state, caller, team)
    rows = state.follow_ups.all().under(team)
    pages.of(rows.page(wanted.from, wanted.limit, ((_, id), stored) => {
      item = viewer.scope.open(stored)
      if filter.keeps(item) { some(follow_up_view(id, item)) } else { none }
    }))
  })
}

fn show(caller: SignedIn<Text>, request: Request, team: Str, id: Str) -> FollowUpView {
  database.read(request, state => {
    viewer = access.viewer_for(state, caller, team)
    follow_up_view(id, error.found(viewer.scope.find(state, id)))
  })
}

// Makes a change to an open follow-up that the caller may act on, and replies with the result.
fn change_open(
  caller: SignedIn<Text>,
  request: Request,
  team: Str,
  id: Str,
  change: fn(edit State, Viewer, Moment) fails error.Error,
) -> Response {
  database.write(request, caller, (state, tx) => {
    viewer = access.viewer_for(state, caller, team)
    item = error.found(viewer.scope.find(state, id))
    viewer.must_act_for(item.owner)
    if not item.is_open() {
      fail error.conflict("it's already done or canceled", code: "closed")
    }

    change(edit state, viewer, tx.now)
    http.json_of(200, follow_up_view(id, viewer.scope.follow_up(state, id)))
  })
}

data NewOwner is Json { owner: Text }

fn reassign(
  caller: SignedIn<Text>,
  request: Request,
  team: Str,
  id: Str,
  new: NewOwner,
) -> Response {
  change_open(caller, request, team, id, (state, viewer, _) => {
    error.check(
      state.seats.has((team, new.owner)),
      "the owner must be in the team",
      code: "not_a_member",
    )
    viewer.scope.save(edit state, id, FollowUp {
      ..viewer.scope.follow_up(state, id),
      owner: new.owner,
    })
  })
}

fn by_hand(viewer: Viewer, now: Moment) -> Change {
  Change { at: now, reason: :by_hand(viewer.name) }
}

fn set_status(edit state: State, viewer: Viewer, id: Str, take status: Status) {
  viewer.scope.save(edit state, id, FollowUp { ..viewer.scope.follow_up(state, id), status })
}

fn finish(caller: SignedIn<Text>, request: Request, team: Str, id: Str) -> Response {
  change_open(caller, request, team, id, (state, viewer, now) => {
    set_status(edit state, viewer, id, :done(by_hand(viewer, now)))
  })
}

fn cancel(caller: SignedIn<Text>, request: Request, team: Str, id: Str) -> Response {
  change_open(caller, request, team, id, (state, viewer, now) => {
    set_status(edit state, viewer, id, :canceled(by_hand(viewer, now)))
  })
}
