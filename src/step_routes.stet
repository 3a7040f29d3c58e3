// The routes that move a case along. Each checks and acts in one change, so two requests can't both
// pass a check that only one should.
//
// `State.rules` can't see a request, so each route claims that it saves the step that was asked
// for.
import error
import json { Json }
import server/http { Request, Response, SignedIn }
import server/verbs { Verbs }
import ./access
import ./calendar
import ./state { database, State }
import ./views
import ./violation { ExtraDays, Refusal, Statement }

pub fn add_routes(edit router: http.Router<Text>) {
  router.write("POST /cases/:id/extensions", extend)
  router.write("POST /cases/:id/repairs", upload_repair)
  router.write("POST /cases/:id/repairs/:repair/rejection", reject)
  router.write("POST /cases/:id/repairs/:repair/verification", verify)
  router.write("POST /cases/:id/appeal", file_appeal)
  router.write("POST /cases/:id/appeal/retraction", retract_appeal)
  router.write("POST /cases/:id/appeal/denial", deny_appeal)
  router.write("POST /cases/:id/withdrawal", withdraw)
}

data NewExtension is Json { days: ExtraDays, reason: Statement }

fn extend(caller: SignedIn<Text>, request: Request, id: Str, new: NewExtension) -> Response {
  database.write(request, caller, (state, tx) => {
    claim before State.save_case(_, _, saved_id, _, event) {
      saved_id == id
        and event is :extended(days, reason, _)
        and days == new.days
        and reason == new.reason
    }

    claim if succeeds { State.save_case returned _ }

    var case = access.case_to_change(state, tx, id, :extend)
    case.extend(tx.user_id, new.days) catch refusal { fail explained(refusal) }
    state.save_case(edit tx, id, case, :extended(new.days, new.reason, case.deadline))
    http.json_of(201, views.of_case(id, case, calendar.date_at(tx.now)))
  })
}

data NewRepair is Json { account: Statement }

fn upload_repair(caller: SignedIn<Text>, request: Request, id: Str, new: NewRepair) -> Response {
  database.write(request, caller, (state, tx) => {
    claim before State.save_case(_, _, saved_id, _, event) {
      saved_id == id and event is :repair_uploaded(_, account) and account == new.account
    }

    claim if succeeds { State.save_case returned _ }

    var case = access.case_to_change(state, tx, id, :upload_repair)
    case.upload_repair() catch refusal { fail explained(refusal) }
    state.save_case(edit tx, id, case, :repair_uploaded(case.repair_count, new.account))
    http.json_of(201, views.of_case(id, case, calendar.date_at(tx.now)))
  })
}

data Reinspection is Json { findings: Statement }

fn reject(
  caller: SignedIn<Text>,
  request: Request,
  id: Str,
  repair: Int,
  visit: Reinspection,
) -> Response {
  database.write(request, caller, (state, tx) => {
    claim before State.save_case(_, _, saved_id, _, event) {
      saved_id == id and event == :repair_rejected(repair, visit.findings)
    }

    claim if succeeds { State.save_case returned _ }

    var case = access.case_to_change(state, tx, id, :reinspect)
    case.reject(repair) catch refusal { fail explained(refusal) }
    state.save_case(edit tx, id, case, :repair_rejected(repair, visit.findings))
    http.json_of(201, views.of_case(id, case, calendar.date_at(tx.now)))
  })
}

fn verify(
  caller: SignedIn<Text>,
  request: Request,
  id: Str,
  repair: Int,
  visit: Reinspection,
) -> Response {
  database.write(request, caller, (state, tx) => {
    claim before State.save_case(_, _, saved_id, _, event) {
      saved_id == id and event == :repair_verified(repair, visit.findings)
    }

    claim if succeeds { State.save_case returned _ }

    var case = access.case_to_change(state, tx, id, :reinspect)
    today = calendar.date_at(tx.now)
    case.verify(repair, tx.user_id, today) catch refusal { fail explained(refusal) }
    state.save_case(edit tx, id, case, :repair_verified(repair, visit.findings))
    http.json_of(201, views.of_case(id, case, today))
  })
}

data NewAppeal is Json { grounds: Statement }

fn file_appeal(caller: SignedIn<Text>, request: Request, id: Str, new: NewAppeal) -> Response {
  database.write(request, caller, (state, tx) => {
    claim before State.save_case(_, _, saved_id, _, event) {
      saved_id == id and event == :appealed(new.grounds)
    }

    claim if succeeds { State.save_case returned _ }

    var case = access.case_to_change(state, tx, id, :appeal)
    today = calendar.date_at(tx.now)
    case.file_appeal(today) catch refusal { fail explained(refusal) }
    state.save_case(edit tx, id, case, :appealed(new.grounds))
    http.json_of(201, views.of_case(id, case, today))
  })
}

data Explanation is Json { reason: Statement }

fn retract_appeal(
  caller: SignedIn<Text>,
  request: Request,
  id: Str,
  given: Explanation,
) -> Response {
  database.write(request, caller, (state, tx) => {
    claim before State.save_case(_, _, saved_id, _, event) {
      saved_id == id and event == :appeal_retracted(given.reason)
    }

    claim if succeeds { State.save_case returned _ }

    var case = access.case_to_change(state, tx, id, :appeal)
    case.retract_appeal() catch refusal { fail explained(refusal) }
    state.save_case(edit tx, id, case, :appeal_retracted(given.reason))
    http.json_of(201, views.of_case(id, case, calendar.date_at(tx.now)))
  })
}

fn deny_appeal(caller: SignedIn<Text>, request: Request, id: Str, given: Explanation) -> Response {
  database.write(request, caller, (state, tx) => {
    claim before State.save_case(_, _, saved_id, _, event) {
      saved_id == id and event == :appeal_denied(given.reason)
    }

    claim if succeeds { State.save_case returned _ }

    var case = access.case_to_change(state, tx, id, :deny_appeal)
    case.deny_appeal(tx.user_id) catch refusal { fail explained(refusal) }
    state.save_case(edit tx, id, case, :appeal_denied(given.reason))
    http.json_of(201, views.of_case(id, case, calendar.date_at(tx.now)))
  })
}

fn withdraw(caller: SignedIn<Text>, request: Request, id: Str, given: Explanation) -> Response {
  database.write(request, caller, (state, tx) => {
    claim before State.save_case(_, _, saved_id, _, event) {
      saved_id == id and event == :withdrawn(given.reason)
    }

    claim if succeeds { State.save_case returned _ }

    var case = access.case_to_change(state, tx, id, :withdraw)
    case.withdraw(tx.user_id) catch refusal { fail explained(refusal) }
    state.save_case(edit tx, id, case, :withdrawn(given.reason))
    http.json_of(201, views.of_case(id, case, calendar.date_at(tx.now)))
  })
}

fn explained(refusal: Refusal) -> error.Error {
  match refusal {
    :past_cap(left) => error.conflict("days left under the cap: {left}", code: "past_cap")
    :repair_pending => error.conflict("a repair awaits reinspection", code: "repair_pending")
    :repair_not_pending => {
      error.conflict("that repair isn't awaiting reinspection", code: "repair_not_pending")
    }
    :already_appealed => error.conflict("a case has only one appeal", code: "already_appealed")
    :appeal_too_late => error.conflict("the last day to appeal has passed", code: "appeal_too_late")
    :appeal_pending => error.conflict("an appeal awaits an answer", code: "appeal_pending")
    :appeal_not_pending => error.conflict("no appeal is pending", code: "appeal_not_pending")
    :before_citation => {
      error.conflict("the office's date is before the citation's", code: "before_citation")
    }
    :not_independent_to_verify =>
      not_independent("you extended this case, so someone else must verify")
    :not_independent_to_deny => {
      not_independent("you cited this case, so another supervisor must decide its appeal")
    }
    :not_independent_to_withdraw =>
      not_independent("you cited or extended this case, so another supervisor must withdraw it")
    :already_certified => error.conflict("the case is closed", code: "already_certified")
    :already_withdrawn => error.conflict("the case was withdrawn", code: "already_withdrawn")
  }
}

fn not_independent(message: error.Sentence) -> error.Error {
  error.forbidden(message, code: "not_independent")
}
