// What clients are sent about a case. These are apart from the stored types, so that a field that's
// added to one of those isn't sent by accident.
import json { Json }
import time { Date }
import ./history { Entry }
import ./violation { Appeal, Case, Status }

pub data ExtensionView { granted_by: Text, days: Int }

pub data CaseView {
  id: Text,
  owner_id: Text,
  address: Text,
  description: Text,
  severity: Text,
  cited_by: Text,
  cited_on: Date,
  correction_days: Int,
  extensions: List<ExtensionView>,
  extension_days_left: Int,
  deadline: Date,
  latest_deadline: Date,
  is_overdue: Bool,
  days_overdue: Int,
  status: Status,
  repair_count: Int,
  appeal: Appeal,
  appeal_by: Date,
}

pub CaseView is Json

pub fn of_case(id: Str, case: Case, today: Date) -> CaseView {
  claim result.id == id
    and result.owner_id == case.citation.owner_id
    and result.address == case.citation.address
    and result.description == case.citation.description
    and result.severity == case.citation.severity
    and result.cited_by == case.citation.cited_by
    and result.cited_on == case.citation.cited_on
    and result.correction_days == case.citation.terms.correction_days
    and result.deadline == case.deadline
    and result.status == case.status
    and result.repair_count == case.repair_count
    and result.appeal == case.appeal
  claim result.extensions.size == case.extensions.size and every i in 0..case.extensions.size {
    result.extensions[i].granted_by == case.extensions[i].granted_by
      and result.extensions[i].days == case.extensions[i].days
  }

  // These don't call Case's methods, so that they'd notice a mistake in one.
  spec terms = case.citation.terms
  claim result.extension_days_left == terms.extension_cap_days - case.extensions.sum(it => it.days)
  claim time.days_between(result.cited_on, result.latest_deadline)
    == terms.correction_days + terms.extension_cap_days
  claim time.days_between(result.cited_on, result.appeal_by) == terms.appeal_days
  spec days_late = time.days_between(case.deadline, today)
  claim result.is_overdue
    == (case.certificate is none and case.status is not :withdrawn and days_late > 0)
  claim result.days_overdue == if result.is_overdue { days_late } else { 0 }

  citation = case.citation
  CaseView {
    id,
    owner_id: citation.owner_id,
    address: citation.address,
    description: citation.description,
    severity: citation.severity,
    cited_by: citation.cited_by,
    cited_on: citation.cited_on,
    correction_days: citation.terms.correction_days,
    extensions: case.extensions.map(it => ExtensionView {
      granted_by: it.granted_by,
      days: it.days,
    }),
    extension_days_left: case.extension_days_left(),
    deadline: case.deadline,
    latest_deadline: case.latest_deadline(),
    is_overdue: case.is_overdue(today),
    days_overdue: if case.is_overdue(today) { time.days_between(case.deadline, today) } else { 0 },
    status: case.status,
    repair_count: case.repair_count,
    appeal: case.appeal,
    appeal_by: case.appeal_by(),
  }
}

// Each kind of event has some of the optional fields, and the rest are left out.
pub data EntryView {
  event: Text,
  at: Moment,
  by: Text,
  days: Int? = none,
  deadline: Date? = none,
  reason: Text? = none,
  repair: Int? = none,
  account: Text? = none,
  findings: Text? = none,
  grounds: Text? = none,
}

pub EntryView is Json

pub fn of_entry(entry: Entry) -> EntryView {
  claim result.at == entry.at and result.by == entry.by
  claim match entry.event {
    :cited(deadline) => result.event == "cited" and result.deadline == deadline
    :extended(days, reason, deadline) => result.event == "extended"
      and result.days == days
      and result.reason == reason
      and result.deadline == deadline
    :repair_uploaded(repair, account) =>
      result.event == "repair_uploaded" and result.repair == repair and result.account == account
    :repair_rejected(repair, findings) =>
      result.event == "repair_rejected" and result.repair == repair and result.findings == findings
    :repair_verified(repair, findings) =>
      result.event == "repair_verified" and result.repair == repair and result.findings == findings
    :withdrawn(reason) => result.event == "withdrawn" and result.reason == reason
    :appealed(grounds) => result.event == "appealed" and result.grounds == grounds
    :appeal_retracted(reason) => result.event == "appeal_retracted" and result.reason == reason
    :appeal_denied(reason) => result.event == "appeal_denied" and result.reason == reason
  }

  // Nothing is shown that this kind of event doesn't have.
  spec is_extension = entry.event is :extended(_, _, _)
  spec is_upload = entry.event is :repair_uploaded(_, _)
  spec is_verdict = entry.event is :repair_rejected(_, _) | :repair_verified(_, _)
  claim is_extension or result.days is none
  claim is_extension or entry.event is :cited(_) or result.deadline is none
  claim is_extension
    or entry.event is :withdrawn(_) | :appeal_retracted(_) | :appeal_denied(_)
    or result.reason is none
  claim is_upload or is_verdict or result.repair is none
  claim is_upload or result.account is none
  claim is_verdict or result.findings is none
  claim entry.event is :appealed(_) or result.grounds is none

  Entry { at, by, event, id: _ } = entry
  match event {
    :cited(deadline) => EntryView { event: "cited", at, by, deadline }
    :extended(days, reason, deadline) => EntryView {
      event: "extended",
      at,
      by,
      days,
      deadline,
      reason,
    }
    :repair_uploaded(repair, account) => EntryView {
      event: "repair_uploaded",
      at,
      by,
      repair,
      account,
    }
    :repair_rejected(repair, findings) => EntryView {
      event: "repair_rejected",
      at,
      by,
      repair,
      findings,
    }
    :repair_verified(repair, findings) => EntryView {
      event: "repair_verified",
      at,
      by,
      repair,
      findings,
    }
    :withdrawn(reason) => EntryView { event: "withdrawn", at, by, reason }
    :appealed(grounds) => EntryView { event: "appealed", at, by, grounds }
    :appeal_retracted(reason) => EntryView { event: "appeal_retracted", at, by, reason }
    :appeal_denied(reason) => EntryView { event: "appeal_denied", at, by, reason }
  }
}

pub data CertificateView {
  case_id: Text,
  owner_id: Text,
  address: Text,
  description: Text,
  severity: Text,
  cited_on: Date,
  repair: Int,
  verified_by: Text,
  issued_on: Date,
}

pub CertificateView is Json

// Returns none until the case's repair has been verified.
pub fn of_certificate(id: Str, case: Case) -> CertificateView? {
  claim result?.verified_by == case.certificate?.verified_by
  claim result?.issued_on == case.certificate?.issued_on
  claim if result is some(shown) {
    shown.case_id == id
      and shown.owner_id == case.citation.owner_id
      and shown.address == case.citation.address
      and shown.description == case.citation.description
      and shown.severity == case.citation.severity
      and shown.cited_on == case.citation.cited_on
      and shown.repair == case.repair_count
  }

  certificate = try case.certificate
  citation = case.citation
  CertificateView {
    case_id: id,
    owner_id: citation.owner_id,
    address: citation.address,
    description: citation.description,
    severity: citation.severity,
    cited_on: citation.cited_on,
    repair: case.repair_count,
    verified_by: certificate.verified_by,
    issued_on: certificate.issued_on,
  }
}
