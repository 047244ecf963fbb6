// Tests of the whole server, which find each route by themselves.
import server/access_test { Customer }
import server/request_search
import server/scenarios
import ./clients { log_in, new_team, sign_up }

pub fn with_server(scenario: fn()) { scenarios.run(main, scenario) }

fn set_up_customer(name: Str) -> Customer {
  team = new_team(name)
  (call, quote) = (team.add("Call {name}"), team.add("Quote {name}"))
  _ = team.snooze(call, `{"date":"2027-03-02"}`)
  _ = team.act(call, "wake")
  _ = team.snooze(call, `{"any":[{"event":"reply"},{"event":"paid"}]}`)
  _ = team.snooze(call, `{"all":[{"event":"reply"},{"event":"paid"}]}`)
  _ = team.snooze(call, `{"delay":{"days":1,"after":{"event":"reply"}}}`)
  _ = team.snooze(call, clients.done(quote))
  _ = team.snooze(quote, clients.unless(`{"date":"2027-03-05"}`, `{"event":"reply"}`))
  _ = team.log("sample_arrived")
  spare = log_in("{name}-lead")
  leaver = sign_up("{name}-leaver")
  _ = clients.accept(leaver, clients.invite(team.lead, team.path, "lead"))
  leaver_id = clients.ids(team.lead.get("{team.path}/members"))[2]
  Customer {
    people: [team.lead, team.manager],
    refused: [
      (team.manager, "GET /teams/:team/put-off"),
      (team.manager, "POST /teams/:team/invitations"),
      (team.manager, "PUT DELETE /teams/:team/members/:id"),
    ],
    leavers: [
      (spare, spare.new_request("POST", "/logout", "")),
      (leaver, team.lead.new_request("DELETE", "{team.path}/members/{leaver_id}", "")),
    ],
  }
}

test "each route keeps teams apart" with scenarios {
  set_time_limit(5m)

  // An invitation is meant to work for whoever is given its code.
  access_test.run(with_server, set_up_customer, [:shared_input("POST /invitations/accept", "code")])
}

test "no sequence of requests breaks a rule" (seed: request_search.Seed) with scenarios {
  request_search.run(with_server, seed, set_up_customer)
}
