// The routes for logging what happens on an account, such as a reply or a delivery.
import error
import format
import json { Json }
import server/http { Created, Reply, Request, Response, SignedIn }
import server/private_rows { Private }
import server/store
import server/verbs { Verbs }
import ./access { Scope }
import ./catch_up
import ./condition { Kind }
import ./customer { account_key }
import ./happening { Event, Note, Retraction }
import ./news
import ./pages { Page, Wanted }
import ./retraction
import ./room
import ./state { database, Name, State }

pub fn add_routes(edit router: http.Router<Text>) {
  // A retraction may read all of the team's events, and either may rewrite every open follow-up.
  // Over 1,000 can wait for one event if an older release took their account for several.
  router.with(http.Options { cpu: 30s }, group => {
    group.write("POST /teams/:team/events", log_event)
    group.write("POST /teams/:team/events/:id/retract", retract)
  })

  router.read("GET /teams/:team/events", list)
}

data NewEvent is Json { account: Name, kind: Kind, note: Note = "", happened_at: Moment? }

data EventView {
  id: Text,
  account: Text,
  kind: Text,
  note: Text,
  happened_at: Moment,
  logged_by: Text,
  retracted_at: Moment?,
  retracted_by: Text?,
}

EventView is Json { writes_null = true }

fn event_view(id: Str, event: Event) -> EventView {
  Event { account, kind, note, happened_at, logged_by, retraction, .. } = event
  (retracted_at, retracted_by) = (retraction?.at, retraction?.by)
  EventView { id, account, kind, note, happened_at, logged_by, retracted_at, retracted_by }
}

fn log_event(caller: SignedIn<Text>, request: Request, team: Str, new: NewEvent) -> Response {
  room.write(:addition, request, caller, (state, tx) => {
    viewer = access.viewer_for(state, caller, team)
    happened_at = new.happened_at else tx.now
    if not (Moment.epoch() <= happened_at <= tx.now) {
      fail error.bad_request("happened_at must be between 1970 and now", code: "bad_time")
    }

    id = tx.new_id()
    NewEvent { account, kind, note, .. } = new
    event = Event(account, kind, note, happened_at, viewer.id, tx.now, state.log_size(team))
    catch_up.around(edit state, viewer.scope, tx.now, current => {
      // It joins the log only now, since the snoozes that were due ended without hearing it.
      current.events.insert(viewer.scope.key(id), Private(team, event))
      news.announce_event(edit current, viewer.scope, event, tx.now)
    })

    Created(event_view(id, event)).respond()
  })
}

data Retracted { event: format.Flat<EventView>, reopened: List<Text> }
Retracted is Json { writes_null = true }

fn retract(caller: SignedIn<Text>, request: Request, team: Str, id: Str) -> Response {
  room.write(:upkeep, request, caller, (state, tx) => {
    viewer = access.viewer_for(state, caller, team)
    event = find(state, viewer.scope, id)
    viewer.must_act_for(event.logged_by)
    check_can_retract(event)
    by_viewer = Retraction { at: tx.now, by: viewer.id, by_name: viewer.name }
    var reopened = List<Text>()
    catch_up.around(edit state, viewer.scope, tx.now, current => {
      reopened = retraction.retract(edit current, viewer.scope, id, event, by_viewer)
    })

    view = event_view(id, find(state, viewer.scope, id))
    http.json_of(200, Retracted { event: format.Flat(view), reopened })
  })
}

fn find(state: State, scope: Scope, id: Str) -> Event {
  scope.open(error.found(state.events.get(scope.key(id))))
}

fn check_can_retract(event: Event) {
  if event.retraction is not none {
    fail error.conflict("it has already been taken back", code: "already_retracted")
  }

  if not event.is_numbered() {
    fail error.conflict("it was logged before events could be taken back", code: "cannot_retract")
  }
}

data Filter is http.Query { account: Text? }

fn list(
  caller: SignedIn<Text>,
  request: Request,
  team: Str,
  filter: Filter,
  wanted: Wanted,
) -> Page<EventView> {
  database.read(request, state => {
    viewer = access.viewer_for(state, caller, team)
    if filter.account is some(account) {
      rows = state.events.all_by(it => it.account).under((team, account_key(account)))
      return latest_first(rows, viewer.scope, wanted)
    }

    latest_first(state.events.all().under(team), viewer.scope, wanted)
  })
}

fn latest_first<Order: store.Order<(Text, Text), Private<Event>, store.InMemory>>(
  take rows: store.Iter<(Text, Text), Private<Event>, store.InMemory, Order>,
  scope: Scope,
  wanted: Wanted,
) -> Page<EventView> {
  require not rows.has_started

  latest = rows.reversed()
  pages.of(latest.page(wanted.from, wanted.limit, ((_, id), stored) => {
    event_view(id, scope.open(stored))
  }))
}
