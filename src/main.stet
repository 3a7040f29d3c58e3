// A service that follows building violations from citation to certificate.
//
// NOTES.md lists what must always hold. Case's claims in violation.stet keep deadlines, caps and
// certificates right, `State.rules` says who may change what, and the claim below guards reading.

import codec
import cores
import keys { Key, Keys }
import settings
import system
import server/auth
import server/config
import server/http
import server/private_rows
import server/saved_state
import ./access
import ./calendar
import ./case_indexes
import ./case_routes
import ./person_routes
import ./privacy
import ./severity_routes
import ./state { administrator_role, database }
import ./step_routes

// A route can look inside a stored case or its history only through `access.read_row`.
claim never uses private_rows.read_as except [access.read_row, state.State.rules]

claim never uses private_rows.Private.read_for_index except [
  case_indexes.CaseIndexes.add_keys,
  case_indexes.HistoryIndexes.add_keys,
]

// Every route goes by the calendar that the office named, and nothing makes another.
claim before settings.give<calendar.Calendar>(given) {
  any calendar.from_settings returned named { identical(given, named) }
}

claim never uses calendar.in_zone except [calendar.from_settings]

fn add_routes(edit router: http.Router<Text>) {
  case_routes.add_routes(edit router)
  step_routes.add_routes(edit router)
  person_routes.add_routes(edit router)
  severity_routes.add_routes(edit router)
  router.health("/healthz", () => true)
}

fn sign_in(administrator_key: Key, request: http.SignInRequest) -> auth.SignIn<Text> {
  administrator = auth.verify_key("ADMIN_TOKEN", request.bearer(), administrator_key) catch e {
    return auth.key_unavailable(e)
  }

  if administrator is not none { return auth.by_proof(administrator, administrator_role) }

  auth.by_hash(request.bearer(), hash => {
    (id, _) =
      database.state().people.find(it => it.token_hash, codec.hex(hash)) else return :unknown
    :found(id, 0)
  })
}

fn read_administrator_key() -> Key {
  key = Keys.get("ADMIN_TOKEN") else fail settings.invalid("ADMIN_TOKEN", "is required")
  if not keys.has_min_size(key, 16) {
    fail settings.invalid("ADMIN_TOKEN", "must have at least 16 bytes")
  }

  key
}

fn main() {
  system.private_file_modes()  // so that this machine's other users can't read what it saves
  host = settings.host("HOST") else "127.0.0.1"
  port = settings.port("PORT") else 8080
  administrator_key = read_administrator_key()
  office_calendar = calendar.from_settings()
  http_config = http.Config {
    max_body: 131_072,  // The longest citation fits, even with every character escaped.
    staff_role: administrator_role,  // This is who `access.Administrator` admits.
    logged_params: ["id", "name", "repair"],
  }

  // Check the settings first, since opening the data may upgrade it, and that can't be undone.
  // Only reserving the port shows that HOST and PORT will work.
  http_config.validate(host)
  core_count = config.core_count(port)
  config.reserve_port(host, port)
  with saved_state.Store = database.open(), settings.Given = settings.give(office_calendar) {
    cores.each(core_count, _ => {
      http.serve(
        host,
        port,
        http_config,
        request => sign_in(administrator_key, request),
        http.coded_errors,
        add_routes,
        store: database.upkeep(),
      )
    })
  }
}
