// The routes that move a case along. Each checks and acts in one change, so two requests can't both
// pass a check that only one should.
import error
import json { Json }
import server/http { Request, Response, SignedIn }
import server/verbs { Verbs }
import ./access
import ./calendar
import ./state { database }
import ./views
import ./violation { ExtraDays, Refusal, Statement }

pub fn add_routes(edit router: http.Router<Text>) {
  router.write("POST /cases/:id/extensions", extend)
}

data NewExtension is Json { days: ExtraDays, reason: Statement }

fn extend(caller: SignedIn<Text>, request: Request, id: Str, new: NewExtension) -> Response {
  office = calendar.of_office()
  database.write(request, caller, (state, tx) => {
    var case = access.case_to_change(state, tx, id, :extend)
    case.extend(tx.user_id, new.days) catch refusal { fail explained(refusal) }
    state.save_case(tx, id, case, :extended(new.days, new.reason, case.deadline))
    http.json_of(201, views.of_case(id, case, office.date_at(tx.now)))
  })
}

fn explained(refusal: Refusal) -> error.Error {
  match refusal {
    :past_cap(days_left) => {
      error.conflict(
        "that would pass the case's cap, with days left: {days_left}",
        code: "past_cap",
      )
    }
  }
}
