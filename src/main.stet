// A service that tells rented machines when to sleep. NOTES.md has the rules that it keeps.

import cores
import settings
import system
import server/auth
import server/config
import server/http
import server/members
import server/saved_state
import ./access { Role }
import ./accounts
import ./agent_routes
import ./machine_routes
import ./notices
import ./policy
import ./privacy
import ./savings_routes
import ./state { database }
import ./sweep

fn add_routes(edit router: http.Router<Text>) {
  accounts.add_routes(edit router)
  agent_routes.add_routes(edit router)
  machine_routes.add_routes(edit router)
  savings_routes.add_routes(edit router)
  sweep.add_jobs(edit router)
  notices.add_jobs(edit router)
  router.health("/healthz", () => true)
}

fn sign_in(request: http.SignInRequest) -> auth.SignIn<Text> {
  members.identify_caller(request, database.members())
}

fn main() {
  system.private_file_modes()  // so that this machine's other users can't read what it saves
  host = settings.host("HOST") else "127.0.0.1"
  port = settings.port("PORT") else 8080
  http_config = http.Config {
    max_body: 65_536,
    logged_params: ["id", "name"],
    staff_role: Role.admin.rank,
  }

  // Check the settings first, since opening the data may upgrade it, and that can't be undone.
  http_config.validate(host)
  times = policy.from_settings()
  mailer = notices.mailer_from_settings()
  options = saved_state.Options {
    members: members.Options { names: :emails },
    max_change_bytes: 128 << 20,  // A sweep may rewrite all 2,000 machines, at up to 40 KB each.
  }

  with saved_state.Store = database.open(options),
      settings.Given = settings.give(times),
      settings.Given = settings.give(mailer) {
    members.add_admin_from_env("ADMIN_EMAIL", "ADMIN_PASSWORD", database, Role.admin.rank)
    cores.each(config.core_count(port), _ => {
      http.serve(
        host,
        port,
        http_config,
        sign_in,
        http.coded_errors,
        add_routes,
        store: database.upkeep(),
      )
    })
  }
}
