// Signing up, logging in and leaving.
import error
import settings
import sha256
import system
import server/account
import server/http { Anyone, NoLimit, Request, Response, SignedIn }
import server/members
import server/verbs { Verbs }
import ./state { database, State }

pub fn add_routes(edit router: http.Router<Text>) {
  router.write("POST /logout", log_out)

  // These hash a password, so they get a longer time limit.
  router.with(members.slow, group => {
    group.write("POST /join", join)
    group.write("POST /login", log_in)
    group.write("DELETE /me", leave)
  })

  // A fleet can have too many rows for one change, so a removed member's go in batches.
  database.background(edit router, operator => {
    members.clean_up_removed(operator, database, State.remove_member)
  })
}

// Who may join. Only the code's hash is kept.
pub type SignUp = open | with_code([u8; 32])

pub fn SignUp.from_env() -> SignUp {
  // `settings` takes an empty variable for an unset one, which would leave sign-up open.
  if not Env.names().has("JOIN_CODE") { return :open }
  if settings.secret("JOIN_CODE")?.expose().exact_bytes() is some(code) and code.size >= 16 {
    return :with_code(sha256.sha256(code))
  }

  fail settings.invalid("JOIN_CODE", "has to be at least 16 bytes")
}

pub fn SignUp.join(self, request: Request) -> Response {
  claim before members.sign_up_by_name(_, _) {
    self is :open
      or (request.header_bytes(http.HeaderToRead.of("join-code")) returns some(sent)
        and self == :with_code(sha256.sha256(sent)))
  }

  // This comes first, or a 409 would tell a stranger which names are taken. Reading a header that's
  // sent twice fails, and that counts as a missing code.
  if self is :with_code(hash) {
    sent = request.header_bytes("join-code") catch error.Error { status: 400, .. } { none }
    if not (sent is some(code) and sha256.constant_time_eq(sha256.sha256(code), hash)) {
      fail error.forbidden("Joining needs the right Join-Code header.", code: "wrong_join_code")
    }
  }

  members.sign_up_by_name(request, database)
}

// server/members limits the rate of these two itself.
fn join(_: Anyone<NoLimit>, request: Request) -> Response {
  settings.Given<SignUp>.get().join(request)
}

fn log_in(_: Anyone<NoLimit>, request: Request) -> Response {
  members.log_in_by_name(request, database)
}

fn log_out(caller: SignedIn<Text>, request: Request) -> Response {
  members.log_out(request, caller, database)
}

// Ten minutes after logging in, a member has to send their password to do this.
fn leave(caller: SignedIn<Text>, request: Request) -> Response {
  password = account.password_if_sent(request)
  members.delete_account(request, caller, password, database, password_grace: 600s)
}
