// The routes that cite a violation and show cases.
import error
import json { Json }
import time { Date }
import server/http { Request, Response, SignedIn }
import server/verbs { Verbs }
import ./access
import ./calendar
import ./case_indexes { Selection }
import ./case_list { CasesPage }
import ./paging { default_page_size, PageSize, PageWanted }
import ./state { database, State }
import ./views { CaseView, CertificateView, EntryView }
import ./violation { Address, Case, Citation, Statement }

pub fn add_routes(edit router: http.Router<Text>) {
  router.write("POST /cases", cite)
  router.read("GET /cases", list)
  router.read("GET /cases/:id", show)
  router.read("GET /cases/:id/history", show_history)
  router.read("GET /cases/:id/certificate", show_certificate)
}

data NewCase is Json { owner_id: Text, address: Address, description: Statement, severity: Text }

fn cite(caller: SignedIn<Text>, request: Request, new: NewCase) -> Response {
  database.write(request, caller, (state, tx) => {
    claim before State.save_case(_, _, _, saved, _) {
      saved.citation.owner_id == new.owner_id
        and saved.citation.address == new.address
        and saved.citation.description == new.description
        and saved.citation.severity == new.severity
    }

    claim if succeeds { State.save_case returned _ }

    access.writer_for(state, tx).permit(:cite)
    if state.role_of(new.owner_id) != :owner {
      fail error.with_field(error.bad_request("no owner has that id"), "owner_id")
    }

    terms = error.check_field("severity", state.severities.get(new.severity), "isn't in the table")
    today = calendar.date_at(tx.now)
    case = Case(Citation {
      owner_id: new.owner_id,
      address: new.address,
      description: new.description,
      severity: new.severity,
      terms,
      cited_by: tx.user_id,
      cited_on: today,
    })

    id = tx.new_id()
    if state.cases.has(id) { panic("a new id is unused") }
    state.save_case(edit tx, id, case, :cited(case.deadline))
    http.json_of(201, views.of_case(id, case, today))
  })
}

data CasesWanted {
  address: Address?,
  show: Selection = :all,
  from: Text = "",
  limit: PageSize = default_page_size,
}

// An empty address gets 400, and not every case.
CasesWanted is http.Query { null_is_none = false }

fn list(caller: SignedIn<Text>, request: Request, wanted: CasesWanted) -> CasesPage {
  today = calendar.today()
  database.read(request, state => {
    viewer = access.viewer_for(state, caller)
    case_list.page(state, viewer, wanted.address, wanted.show, wanted.from, wanted.limit, today)
  })
}

// The routes below only pass their inputs on to a function that privacy.stet's proof covers, so put
// any new logic there.
fn show(caller: SignedIn<Text>, request: Request, id: Str) -> CaseView {
  today = calendar.today()
  database.read(request, state => case_for(state, caller, id, today))
}

pub fn case_for(state: State, caller: SignedIn<Text>, id: Str, today: Date) -> CaseView {
  views.of_case(id, access.case(state, access.viewer_for(state, caller), id), today)
}

pub data HistoryPage { history: List<EntryView>, next: Text? }
HistoryPage is Json { writes_null = true }

fn show_history(
  caller: SignedIn<Text>,
  request: Request,
  id: Str,
  wanted: PageWanted,
) -> HistoryPage {
  database.read(request, state => history_for(state, caller, id, wanted))
}

pub fn history_for(
  state: State,
  caller: SignedIn<Text>,
  id: Str,
  wanted: PageWanted,
) -> HistoryPage {
  viewer = access.viewer_for(state, caller)
  _ = access.case(state, viewer, id)  // This fails unless the viewer may see the case.
  page = state.history.all().under(id).page(wanted.from, wanted.limit, (_, stored) => {
    views.of_entry(try access.read_row(viewer, stored))
  })

  HistoryPage { history: page.items, next: page.next }
}

fn show_certificate(caller: SignedIn<Text>, request: Request, id: Str) -> CertificateView {
  database.read(request, state => certificate_for(state, caller, id))
}

pub fn certificate_for(state: State, caller: SignedIn<Text>, id: Str) -> CertificateView {
  error.found(views.of_certificate(id, access.case(state, access.viewer_for(state, caller), id)))
}
