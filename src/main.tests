// Tests of the whole server, which find each route by themselves.
import server/access_test { Customer }
import server/request_search
import server/scenarios
import ./clients { log_in, sign_up }

fn with_server(scenario: fn()) { scenarios.run(main, scenario) }

test "a team needs a name and a real time zone" with scenarios {
  with_server(() => {
    ann = sign_up("ann")
    expect ann.post("/teams", `{"name":"North"}`).text_at("time_zone") == "UTC"
    expect ann.post("/teams", `{"name":" "}`).status() == 400
    expect ann.post("/teams", `{"name":"North","time_zone":"Mars/Olympus"}`).status() == 400
  })
}

fn set_up_customer(name: Str) -> Customer {
  (owner, spare) = (sign_up(name), log_in(name))
  Customer { people: [owner], leavers: [(spare, spare.new_request("POST", "/logout", ""))] }
}

test "each route keeps teams apart" with scenarios {
  set_time_limit(5m)
  access_test.run(with_server, set_up_customer)
}

test "no sequence of requests breaks a rule" (seed: request_search.Seed) with scenarios {
  request_search.run(with_server, seed, set_up_customer)
}
