// A legal aid office's fee claims. Any number of copies can share the database. NOTES.md lists the
// rules that must always hold.

import cores
import keys
import settings
import system
import server/config
import server/db { Db }
import server/http
import ./access { Role }
import ./accounts
import ./approvals
import ./balances
import ./cases
import ./claims
import ./corrections
import ./cuts
import ./database
import ./lines
import ./payments
import ./remittances
import ./reports
import ./rules/assessment
import ./schemes

// Only these handlers can change what billed work earns, and each claims that it brings the case's
// claim up to date. Give a new one such a claim before you list it.
claim never uses access.locked_approvals except [
  approvals.add_approval,
  approvals.amend_approval,
  approvals.withdraw_approval,
]

claim never uses access.locked_lines except [
  claims.submit,
  corrections.correct_line,
  cuts.cut_line,
  cuts.decide,
]

// Whichever route cuts a line or decides an appeal, that request's caller is an assessor.
claim before assessment.reduce inside http.run_route { access.Assessor.admit returned _ }
claim before assessment.decide inside http.run_route { access.Assessor.admit returned _ }

fn add_routes(edit router: access.Router) {
  accounts.add_routes(edit router)
  schemes.add_routes(edit router)
  cases.add_routes(edit router)
  approvals.add_routes(edit router)
  lines.add_routes(edit router)
  corrections.add_routes(edit router)
  payments.add_routes(edit router)
  claims.add_routes(edit router)
  cuts.add_routes(edit router)
  remittances.add_routes(edit router)
  balances.add_routes(edit router)
  reports.add_routes(edit router)
  router.health("/healthz", () => true)
}

// HOSTS lists the names that the server answers to, and DATABASE_URL names the database.
pub fn main() {
  system.private_file_modes()
  host = settings.host("HOST") else "127.0.0.1"
  port = settings.port("PORT") else 8080
  admin_token = Keys.get("ADMIN_TOKEN") else fail config.invalid("ADMIN_TOKEN", "it isn't set")
  if not keys.has_min_size(admin_token, 16) {
    fail config.invalid("ADMIN_TOKEN", "it's under 16 bytes, so it could be guessed")
  }

  http_config = http.Config { max_body: 65_536, staff_role: Int(Role.manager) }

  // Check the settings first, since a migration can't be undone.
  http_config.validate(host)

  var opened = db.open_from_settings(db.all_read_committed())
  opened.migrate<database.Migrations>()
  with Db = opened { cases.hash_stored_references() }

  cores.each(config.core_count(port), _ => {
    with Db = opened {
      http.serve(
        host,
        port,
        http_config,
        request => access.sign_in(request, admin_token),
        http.json_errors,
        add_routes,
      )
    }
  })
}
