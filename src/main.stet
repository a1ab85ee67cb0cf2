// Odd Server Out finds the machines that differ from their peers, and hands their agents the
// corrections that an owner has approved. NOTES.md lists what must always hold.

import codec
import cores
import settings
import system
import server/account
import server/auth
import server/config
import server/http
import server/members
import server/private_rows
import server/saved_state
import ./access
import ./accounts { SignUp }
import ./agents
import ./decisions
import ./findings
import ./group_routes
import ./machines
import ./privacy
import ./state { database, store_options }

// A fleet's rows can only be read through the Viewers that access.stet makes.
claim never uses private_rows.read_as except [
  access.viewer_for,
  access.writer_for,
  access.agent_for,
]

// So no other route gets round the join code.
claim never uses account.sign_up_with_rules except [SignUp.join]

fn add_routes(edit router: http.Router<Text>) {
  accounts.add_routes(edit router)
  agents.add_routes(edit router)
  decisions.add_routes(edit router)
  findings.add_routes(edit router)
  group_routes.add_routes(edit router)
  machines.add_routes(edit router)
  router.health("/healthz", () => true)
}

// An agent signs in as its machine, and its key only works on the agents' routes. A machine's id
// has a prefix that no member's has.
fn sign_in(request: http.SignInRequest) -> auth.SignIn<Text> {
  member = members.identify_caller(request, database.members())
  if member is :known(_) { return member }
  agent = auth.by_hash(request.bearer(), hash => {
    ((owner, id), _) =
      database.state().machines.find(it => it.key_hash, codec.hex(hash)) else return :unknown

    // A removed member's machines are deleted a little later.
    if database.members().get(owner) is none { :unknown } else { :found(id, 0) }
  })

  if agent is :known(_) { auth.restrict_to_routes_of_kind("agent", agent) } else { member }
}

// HOSTS lists the names that the server answers to, DATA is the folder for its data, and
// JOIN_CODE closes sign-up.
fn main() {
  system.private_file_modes()  // so that this machine's other users can't read what it saves
  host = settings.host("HOST") else "127.0.0.1"
  port = settings.port("PORT") else 8080
  sign_up = SignUp.from_env()

  http_config = http.Config {
    max_body: 65_536,
    logged_params: ["id"],  // The log shows each write's :id, so it mustn't be a secret.
  }

  // Check the settings first, since opening the data may upgrade it, and that can't be undone.
  http_config.validate(host)
  with saved_state.Store = database.open(store_options), settings.Given = settings.give(sign_up) {
    // Up to four cores serve requests. They share what's provided above, and each has its own
    // copy of anything that's created inside this call.
    cores.each(config.core_count(port), _ => {
      http.serve(
        host,
        port,
        http_config,
        sign_in,
        http.coded_errors,
        add_routes,
        store: database.upkeep(),
      )
    })
  }
}
