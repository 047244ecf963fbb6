// These tests break each rule in `State.rules` on purpose. The routes never do, so nothing else
// would notice if a rule were weakened or removed.

// Returns whether the rules let `user_id` make this edit to a State in which Ann has a team.
fn is_allowed(user_id: Str, make_edit: fn(edit State)) -> Bool {
  var before = State {}
  add_team(edit before, "north")
  var after = copy before, tx = saved_state.fake_tx(user_id, Moment.epoch())
  make_edit(edit after)
  saved_state.run_rules(before, after, edit tx)
  tx.broken_rule is none
}

fn add_team(edit state: State, id: Str, time_zone: ZoneName = "UTC") {
  team = Team { name: "Sales", time_zone, longest_snooze_days: 365, founder: "ann" }
  state.teams.put(id, Private(id, team))
}

test "a team's time zone is fixed" {
  expect not is_allowed("ann", state => add_team(edit state, "north", "Asia/Tokyo"))
}

test "a member founds at most 20 teams" {
  expect is_allowed("ann", state => for i in 1..20 { add_team(edit state, "{i}") })
  expect not is_allowed("ann", state => for i in 1..21 { add_team(edit state, "{i}") })
}
