// What becomes of the rows that older releases wrote.
import time { Date }
import server/private_rows { Private }
import server/saved_state
import ./bare_state { add_north, add_sleeper, happened, heard, log, move_to, take_back }
import ./catch_up
import ./condition { Condition, Unless }
import ./customer { account_key }
import ./follow_up { FollowUp }
import ./happening { Event }
import ./news
import ./state { State }

test "an event from before they were numbered goes on counting, but only for those that heard it" {
  var state = State {}
  scope = add_north(edit state)
  until = Condition.unless(Unless {
    wait_for: :date(Date.from_day_number(8)),
    cancel_if: :all([:event("reply"), :event("order")]),
  })

  add_sleeper(edit state, scope, "heard", until)
  old_reply = happened("reply", Moment.epoch() + 2h)
  news.announce_event(edit state, scope, old_reply, old_reply.happened_at)

  // Snoozes that were set then don't know where the log stood.
  add_sleeper(edit state, scope, "missed", until)
  state.events.insert(scope.key("old"), Private("north", old_reply))

  now = Moment.epoch() + 3h
  reply = log(edit state, scope, "reply", happened("reply", Moment.epoch() + 1h), now)
  _ = log(edit state, scope, "order", happened("order", now), now)
  expect catch_up.end_for_request(edit state, scope, now)
  expect take_back(edit state, scope, "reply", reply, now) == ["missed"]
  expect scope.follow_up(state, "heard").stage() == :canceled
}

test "an event from before they were numbered outlasts a new spelling, but not a new account" {
  var state = State {}
  scope = add_north(edit state)
  add_sleeper(edit state, scope, "call", :all([:event("reply"), :event("order")]))
  now = Moment.epoch() + 2h
  old_reply = happened("reply", now)
  state.events.insert(scope.key("old"), Private("north", old_reply))
  news.announce_event(edit state, scope, old_reply, now)
  for (account, known) in [("ACME", 1), ("Acne", 0), ("Acme", 0)] {
    move_to(edit state, scope, "call", account, now)
    expect heard(state, scope, "call").size == known
  }
}

// An older release took the two spellings for two accounts, and told the sleepers of no such event.
test "a reply that was missed before an upgrade is listed, but only the next one wakes anything" {
  var state = State {}
  scope = add_north(edit state)
  now = Moment.epoch() + 1h
  for i in 0..1_500 {
    add_sleeper(edit state, scope, "{i}", :event("reply"))
    account = if i % 2 == 0 { "O'Neil" } else { "O’Neil" }
    scope.save(edit state, "{i}", FollowUp { ..scope.follow_up(state, "{i}"), account })
  }

  reply = Event { ..happened("reply", now), account: "o’neil " }
  state.events.insert(scope.key("missed"), Private("north", Event { ..reply, number: 1 }))
  expect state.events.all_by(it => it.account).under(("north", account_key("O'Neil"))).count() == 1

  move_to(edit state, scope, "0", "O’Neil", now)
  expect catch_up.end_for_request(edit state, scope, now)
  expect state.follow_ups.all_by(it => it.ends_at).count() == 1_500

  before = copy state
  catch_up.around(edit state, scope, now, current => {
    _ = log(edit current, scope, "second", reply, now)
  })

  var tx = saved_state.fake_tx("ann", now)
  saved_state.run_rules(before, state, edit tx)
  expect tx.broken_rule is none

  while not catch_up.end_for_request(edit state, scope, now) {}
  for i in 0..1_500 { expect scope.follow_up(state, "{i}").stage() == :awake }
}
