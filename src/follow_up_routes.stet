// The routes that make, show, correct, snooze and close follow-ups.
import error
import json { Json }
import time { Date }
import server/http { Created, Reply, Request, Response, SignedIn }
import server/verbs { Verbs }
import ./access { Viewer }
import ./catch_up
import ./follow_up { Change, FollowUp, Stage, Status }
import ./condition { Condition }
import ./correction
import ./room
import ./snooze { Snooze }
import ./waking
import ./pages { Page, Wanted }
import ./state { database, Name, State }
import ./views { FollowUpView, follow_up_view }

pub fn add_routes(edit router: http.Router<Text>) {
  router.write("POST /teams/:team/follow-ups", create)
  router.read("GET /teams/:team/follow-ups", list)
  router.read("GET /teams/:team/follow-ups/:id", show)
  router.read("GET /teams/:team/follow-ups/:id/history", history)

  // Each of these may first end 1,000 of the largest snoozes, which takes longer than is usual.
  router.with(http.Options { cpu: 5s }, group => {
    group.write("PUT /teams/:team/follow-ups/:id/owner", reassign)
    group.write("POST /teams/:team/follow-ups/:id/snooze", set_snooze)
    group.write("POST /teams/:team/follow-ups/:id/wake", wake)
    group.write("POST /teams/:team/follow-ups/:id/done", finish)
    group.write("POST /teams/:team/follow-ups/:id/cancel", cancel)
  })

  // This may also read all of the team's events.
  router.with(http.Options { cpu: 30s }, group => {
    group.write("PATCH /teams/:team/follow-ups/:id", correct)
  })
}

data NewFollowUp is Json { title: Name, account: Name }

fn create(caller: SignedIn<Text>, request: Request, team: Str, new: NewFollowUp) -> Response {
  room.write(:addition, request, caller, (state, tx) => {
    viewer = access.viewer_for(state, caller, team)
    id = tx.new_id()
    item = FollowUp {
      title: new.title,
      account: new.account,
      owner: viewer.id,
      created_at: tx.now,
      status: :awake(Change { at: tx.now, reason: :created }),
    }

    viewer.scope.add(edit state, id, item)
    Created(follow_up_view(state, viewer.scope, id)).respond()
  })
}

data Filter is http.Query { status: Stage?, owner: Text? }

fn Filter.keeps(self, item: FollowUp) -> Bool {
  (@status is none or @status == item.stage()) and (@owner is none or @owner == item.owner)
}

fn list(
  caller: SignedIn<Text>,
  request: Request,
  team: Str,
  filter: Filter,
  wanted: Wanted,
) -> Page<FollowUpView> {
  database.read(request, state => {
    viewer = access.viewer_for(state, caller, team)
    rows = state.follow_ups.all().under(team)
    pages.of(rows.page(wanted.from, wanted.limit, ((_, id), stored) => {
      item = viewer.scope.open(stored)
      if filter.keeps(item) { some(follow_up_view(state, viewer.scope, id)) } else { none }
    }))
  })
}

fn show(caller: SignedIn<Text>, request: Request, team: Str, id: Str) -> FollowUpView {
  database.read(request, state => {
    viewer = access.viewer_for(state, caller, team)
    _ = error.found(viewer.scope.find(state, id))
    follow_up_view(state, viewer.scope, id)
  })
}

// Makes a change to an open follow-up that the caller may act on, and replies with the result.
fn change_open(
  kind: room.Write,
  caller: SignedIn<Text>,
  request: Request,
  team: Str,
  id: Str,
  change: fn(edit State, Viewer, Moment) fails error.Error,
) -> Response {
  room.write(kind, request, caller, (state, tx) => {
    viewer = access.viewer_for(state, caller, team)
    catch_up.around(edit state, viewer.scope, tx.now, current => {
      item = error.found(viewer.scope.find(current, id))
      viewer.must_act_for(item.owner)
      if not item.is_open() {
        fail error.conflict("it's already done or canceled", code: "closed")
      }

      change(edit current, viewer, tx.now)
    })

    http.json_of(200, follow_up_view(state, viewer.scope, id))
  })
}

data NewOwner is Json { owner: Text }

fn reassign(
  caller: SignedIn<Text>,
  request: Request,
  team: Str,
  id: Str,
  new: NewOwner,
) -> Response {
  change_open(:upkeep, caller, request, team, id, (state, viewer, _) => {
    error.check(
      state.seats.has((team, new.owner)),
      "the owner must be in the team",
      code: "not_a_member",
    )
    viewer.scope.reassign(edit state, id, new.owner)
  })
}

data Correction { title: Name?, account: Name? }
Correction is Json { null_is_none = false }

fn correct(
  caller: SignedIn<Text>,
  request: Request,
  team: Str,
  id: Str,
  new: Correction,
) -> Response {
  error.check(
    new.title is not none or new.account is not none,
    "give a title, an account or both",
    code: "nothing_to_correct",
  )
  change_open(:upkeep, caller, request, team, id, (state, viewer, now) => {
    correction.correct(edit state, viewer.scope, id, new.title, new.account, now)
  })
}

fn by_hand(viewer: Viewer, now: Moment) -> Change {
  Change { at: now, reason: :by_hand(viewer.name) }
}

// With no condition, it sleeps until its last date.
data NewSnooze is Json { wake_by: Date, until: Condition? }

fn set_snooze(
  caller: SignedIn<Text>,
  request: Request,
  team: Str,
  id: Str,
  new: NewSnooze,
) -> Response {
  change_open(:addition, caller, request, team, id, (state, viewer, now) => {
    scope = viewer.scope
    until = new.until else :date(new.wake_by)
    longest = scope.team.longest_snooze_days
    log_size = state.log_size(team)
    snooze = Snooze(until, new.wake_by, scope.calendar.time(now), longest, log_size) catch refusal {
      fail error.bad_request(refusal.message, code: "{refusal}")
    }

    for other in until.follow_ups() { check_can_wait_on(scope.find(state, other)) }
    waking.put_to_sleep(edit state, scope, id, snooze, by_hand(viewer, now))
  })
}

fn check_can_wait_on(found: FollowUp?) {
  other =
    found else fail error.bad_request("the team has no such follow-up", code: "unknown_follow_up")
  if not other.is_open() {
    fail error.conflict("it would wait on one that's already closed", code: "waits_on_closed")
  }
}

fn history(
  caller: SignedIn<Text>,
  request: Request,
  team: Str,
  id: Str,
  wanted: Wanted,
) -> Page<views.PastSnoozeView> {
  database.read(request, state => {
    viewer = access.viewer_for(state, caller, team)
    _ = error.found(viewer.scope.find(state, id))
    rows = state.past_snoozes.all().under((team, id))
    pages.of(rows.page(wanted.from, wanted.limit, (_, stored) => {
      views.past_snooze_view(state, viewer.scope, viewer.scope.open(stored))
    }))
  })
}

fn wake(caller: SignedIn<Text>, request: Request, team: Str, id: Str) -> Response {
  change_open(:upkeep, caller, request, team, id, (state, viewer, now) => {
    if viewer.scope.follow_up(state, id).status is not :asleep(_) {
      fail error.conflict("it's already awake", code: "not_asleep")
    }

    waking.apply(edit state, viewer.scope, id, :wake, by_hand(viewer, now))
  })
}

fn finish(caller: SignedIn<Text>, request: Request, team: Str, id: Str) -> Response {
  change_open(:upkeep, caller, request, team, id, (state, viewer, now) => {
    waking.apply(edit state, viewer.scope, id, :finish, by_hand(viewer, now))
  })
}

fn cancel(caller: SignedIn<Text>, request: Request, team: Str, id: Str) -> Response {
  change_open(:upkeep, caller, request, team, id, (state, viewer, now) => {
    waking.apply(edit state, viewer.scope, id, :cancel, by_hand(viewer, now))
  })
}
