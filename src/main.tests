// Tests of the whole server, which find each route by themselves.
import server/access_test { Customer }
import server/request_search
import server/scenarios
import ./clients { log_in, new_team }

pub fn with_server(scenario: fn()) { scenarios.run(main, scenario) }

fn set_up_customer(name: Str) -> Customer {
  team = new_team(name)
  (call, quote) = (team.add("Call {name}"), team.add("Quote {name}"))
  _ = team.snooze(call, `{"date":"2027-03-02"}`)
  _ = team.act(call, "wake")
  _ = team.snooze(call, `{"any":[{"event":"reply"},{"event":"paid"}]}`)
  _ = team.snooze(call, `{"all":[{"event":"reply"},{"event":"paid"}]}`)
  _ = team.snooze(call, `{"delay":{"days":1,"after":{"event":"reply"}}}`)
  _ = team.snooze(call, clients.done(quote))
  _ = team.snooze(quote, clients.unless(`{"date":"2027-03-05"}`, `{"event":"reply"}`))
  _ = team.log("sample_arrived")
  spare = log_in("{name}-lead")
  Customer {
    people: [team.lead, team.manager],
    leavers: [(spare, spare.new_request("POST", "/logout", ""))],
  }
}

test "each route keeps teams apart" with scenarios {
  set_time_limit(5m)

  // An invitation is meant to work for whoever is given its code.
  access_test.run(with_server, set_up_customer, [:shared_input("POST /invitations/accept", "code")])
}

test "no sequence of requests breaks a rule" (seed: request_search.Seed) with scenarios {
  request_search.run(with_server, seed, set_up_customer)
}
