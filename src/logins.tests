import json
import server/scenarios { Reply, anonymous, as_user, checkpoint, start }
import ./clients { invite, sign_up }
import ./main { with_server }

with scenarios

const code = "north-and-south-2027"

fn set_code(value: Str) { start(["SIGN_UP_CODE={value}"]) }

// `given` is the field's JSON.
fn join_with_json(name: Str, given: Str?) -> Reply {
  field = if given is some(value) { `,"sign_up_code":` + value } else { "" }
  anonymous()
    .post("/join", `{"name":"` + name + `","password":"` + name + ` password"` + field + "}")
}

fn join_with(name: Str, given: Str) -> Reply { join_with_json(name, json.quote(given)) }

fn expect_refused(reply: Reply) {
  expect reply.status() == 403 and reply.text_at("error") == "sign_up_code_needed"
}

fn can_log_in(name: Str) -> Bool {
  anonymous().post("/login", "name={name}&password={name}+password", :form).status() == 200
}

test "while a sign-up code is set, joining needs it, whether or not the name is taken" {
  with_server(() => {
    team = clients.new_team()
    invitation = invite(team.lead, team.path)
    set_code(code)
    refusal = join_with_json("dee", none)
    expect_refused(refusal)
    for wrong in ["NORTH-AND-SOUTH-2027", "north-and-south-202", invitation] {
      expect_refused(join_with("dee", wrong))
    }

    expect not can_log_in("dee")

    joined = join_with("dee", code)
    expect joined.status() == 200
    expect as_user("dee").with_login(joined).get("/teams").status() == 200
    expect_refused(join_with_json("dee", none))
    expect join_with_json("dee", none).body == refusal.body
    again = join_with("dee", code)
    expect again.status() == 409 and again.text_at("error") == "taken"
  })
}

// Puts `inserted` in place of some of the code's bytes.
data Slip { at: u8, dropped: u8, inserted: Text }

fn Slip.text(self) -> Text {
  from = Int(@at) % (code.size + 1)
  "{code[..from]}{@inserted}{code[min(from + Int(@dropped), code.size)..]}"
}

test "nothing but the exact sign-up code makes an account" (slips: List<Slip>) {
  set_time_limit(120s)
  scenarios.run(main.main, settings: ["SIGN_UP_CODE={code}"], () => {
    for i, slip in slips {
      (name, given) = ("dee{i}", slip.text())
      reply = join_with(name, given)
      if given != code { expect_refused(reply) }
      expect can_log_in(name) == (given == code)
    }
  })
}

test "a sign-up code that's padded, or isn't text, is just a wrong one" {
  with_server(() => {
    set_code(code)
    for wrong in ["", " {code}", "{code} ", "{code}\n", "{code}\0", "{code}{code}"] {
      expect_refused(join_with("dee", wrong))
    }

    for wrong in ["null", "true", "7", `{}`, "[{json.quote(code)}]"] {
      expect_refused(join_with_json("dee", wrong))
    }

    for wrong in ["", "{code}+", "{code}%00", "%ff"] {
      form = "name=dee&password=dee+password&sign_up_code={wrong}"
      expect_refused(anonymous().post("/join", form, :form))
    }

    expect not can_log_in("dee")
  })
}

test "accounts and sessions outlast setting and changing the sign-up code" {
  with_server(() => {
    ann = sign_up("ann")
    for value in [code, "east-and-west-2028"] {
      set_code(value)
      expect ann.get("/teams").status() == 200
      expect clients.log_in("ann").get("/teams").status() == 200
    }

    expect_refused(join_with("dee", code))
    form = "name=dee&password=dee+password&sign_up_code=east-and-west-2028"
    expect anonymous().post("/join", form, :form).status() == 200
  })
}

test "with no sign-up code set, anyone joins, whatever they send as one" {
  given = each(`"wrong"`, `""`, `"\u0000"`, "null", "7", `{}`)
  with_server(() => { expect join_with_json("dee", given).status() == 200 })
}

test "the sign-up code is in no reply, log or stored data" {
  with_server(() => {
    since = checkpoint()
    set_code(code)
    client = anonymous().with_header("idempotency-key", "k")
    bodies = [
      ("name=dee&password=dee+password&sign_up_code={code}x", 403),
      ("name=dee&password=short&sign_up_code={code}", 400),
      ("name=delphine&password=dee+password&sign_up_code={code}", 200),
      ("name=delphine&password=dee+password&sign_up_code={code}", 409),
    ]

    for (body, status) in bodies {
      reply = client.post("/join?sign_up_code={code}", body, :form)
      expect reply.status() == status and not reply.contains(code)
    }

    expect since.places_reached(code) == [] and not since.output().contains(code)
    expect scenarios.count_writes_containing(code) == 0

    // Those searches do see the log and the disk.
    expect since.was_logged("audit: begins") and scenarios.count_writes_containing("delphine") > 0
  })
}
