// The routes for the office's table of severities.
import error
import json { Json }
import server/http { Request, Response, SignedIn }
import server/verbs { Verbs }
import ./access { Administrator }
import ./severity { Days, SeverityName, Terms }
import ./state { database }

pub fn add_routes(edit router: http.Router<Text>) {
  router.read("GET /severities", list)
  router.write("PUT /severities/:name", set)
  router.write("DELETE /severities/:name", remove)
}

data NewTerms { correction_days: Days, extension_cap_days: Days, appeal_days: Days? }

// `appeal_days` may be left out, but a null gets 400.
NewTerms is Json { null_is_none = false }

data SeverityView is Json {
  name: Text,
  correction_days: Int,
  extension_cap_days: Int,
  appeal_days: Int,
}

fn view(name: Str, terms: Terms) -> SeverityView {
  SeverityView {
    name,
    correction_days: terms.correction_days,
    extension_cap_days: terms.extension_cap_days,
    appeal_days: terms.appeal_days,
  }
}

data SeverityList is Json { severities: List<SeverityView> }

fn list(_: SignedIn<Text>, request: Request) -> SeverityList {
  database.read(request, state => {
    SeverityList { severities: state.severities.all().map(row => view(row.key(), row.value())) }
  })
}

// What a new severity gets if its appeal days are left out. This isn't the default in Terms, which
// is for older data, and would have to stay at 30 even if this changed.
const new_severity_appeal_days = 30

fn set(caller: Administrator, request: Request, name: SeverityName, new: NewTerms) -> Response {
  database.write(request, caller, (state, _) => {
    // The table takes the numbers that were sent, and no number that wasn't sent changes.
    claim if succeeds {
      state.severities.differs_only_at(old state.severities, name)
        and state.severities.row(name) is some(saved)
        and saved.correction_days == new.correction_days
        and saved.extension_cap_days == new.extension_cap_days
        and match (new.appeal_days, (old state.severities).row(name)) {
          (some(sent), _) => saved.appeal_days == sent
          (none, some(earlier)) => saved.appeal_days == earlier.appeal_days
          (none, none) => saved.appeal_days == 30
        }
    }

    terms = Terms {
      correction_days: new.correction_days,
      extension_cap_days: new.extension_cap_days,
      appeal_days: new.appeal_days
        else state.severities.get(name)?.appeal_days
        else new_severity_appeal_days,
    }

    state.severities.put(name, terms)
    http.json_of(200, view(name, terms))
  })
}

fn remove(caller: Administrator, request: Request, name: SeverityName) -> Response {
  database.write(request, caller, (state, _) => {
    if not state.severities.has(name) { fail error.not_found() }
    state.severities.remove(name)
    http.empty(204)
  })
}
