// Signing up, and logging in and out. The library calls a login an account, but elsewhere in this
// program that's a customer, as in customer.stet.
import error
import settings { Secret }
import sha256
import server/account
import server/http { Anyone, NoLimit, Request, Response, SignedIn }
import server/members
import server/verbs { Verbs }
import ./room
import ./state { database }

pub fn add_routes(edit router: http.Router<Text>) {
  router.write("POST /logout", log_out)

  // These hash a password, so they get a longer time limit.
  router.with(members.slow, group => {
    group.write("POST /join", join)
    group.write("POST /login", log_in)
  })
}

// Who may sign up.
pub type SignUp = open | needs_code(Secret)

pub fn read_sign_up_setting() -> SignUp {
  match settings.secret("SIGN_UP_CODE") {
    some(code) if code.expose().exact_bytes().size >= 16 => :needs_code(code)
    // `settings` takes an empty value for an unset one, which mustn't leave signing up open.
    none if not Env.names().has("SIGN_UP_CODE") => :open
    else => fail settings.invalid("SIGN_UP_CODE", "must be at least 16 bytes")
  }
}

fn SignUp.admits(self, given: Str?) -> Bool {
  claim if self is :open { result }
  claim if self is :needs_code(code) {
    result == (given is some(text) and text.bytes == code.expose().bytes)
  }

  :needs_code(code) = self else return true
  given is some(text) and sha256.constant_time_eq(text, code.expose())
}

// server/members limits these two itself, but doesn't see a wrong sign-up code.
fn join(_: Anyone<NoLimit>, request: Request) -> Response {
  claim before members.sign_up_by_name { SignUp.admits returned true }

  // This comes first, so that a stranger can't learn which names are taken. A code that can't be
  // read as text counts as missing.
  given = account.text_if_sent(request, "sign_up_code") catch error.Error { status: 400, .. } {
    none
  }

  if not settings.Given<SignUp>.get().admits(given) {
    fail error.forbidden("signing up needs the right sign_up_code", code: "sign_up_code_needed")
  }

  room.check_can_add()
  members.sign_up_by_name(request, database)
}

fn log_in(_: Anyone<NoLimit>, request: Request) -> Response {
  members.log_in_by_name(request, database)
}

fn log_out(caller: SignedIn<Text>, request: Request) -> Response {
  members.log_out(request, caller, database)
}
