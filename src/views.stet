// What clients are sent about a case. These are apart from the stored types, so that a field that's
// added to one of those isn't sent by accident.
import json { Json }
import time { Date }
import ./history { Entry }
import ./violation { Case, Status }

pub data ExtensionView { granted_by: Text, days: Int }

pub data CaseView {
  id: Text,
  owner_id: Text,
  address: Text,
  description: Text,
  severity: Text,
  cited_by: Text,
  cited_on: Date,
  correction_days: Int,
  extensions: List<ExtensionView>,
  extension_days_left: Int,
  deadline: Date,
  latest_deadline: Date,
  is_overdue: Bool,
  days_overdue: Int,
  status: Status,
  repair_count: Int,
}

pub CaseView is Json

pub fn of_case(id: Str, case: Case, today: Date) -> CaseView {
  citation = case.citation
  CaseView {
    id,
    owner_id: citation.owner_id,
    address: citation.address,
    description: citation.description,
    severity: citation.severity,
    cited_by: citation.cited_by,
    cited_on: citation.cited_on,
    correction_days: citation.terms.correction_days,
    extensions: case.extensions.map(it => ExtensionView {
      granted_by: it.granted_by,
      days: it.days,
    }),
    extension_days_left: case.extension_days_left(),
    deadline: case.deadline,
    latest_deadline: case.latest_deadline(),
    is_overdue: case.is_overdue(today),
    days_overdue: if case.is_overdue(today) { time.days_between(case.deadline, today) } else { 0 },
    status: case.status,
    repair_count: case.repair_count,
  }
}

// Each kind of event has some of the optional fields, and the rest are left out.
pub data EntryView {
  event: Text,
  at: Moment,
  by: Text,
  days: Int? = none,
  deadline: Date? = none,
  reason: Text? = none,
  repair: Int? = none,
  account: Text? = none,
  findings: Text? = none,
}

pub EntryView is Json

pub fn of_entry(entry: Entry) -> EntryView {
  Entry { at, by, event } = entry
  match event {
    :cited(deadline) => EntryView { event: "cited", at, by, deadline }
    :extended(days, reason, deadline) => EntryView {
      event: "extended",
      at,
      by,
      days,
      deadline,
      reason,
    }
    :repair_uploaded(repair, account) => EntryView {
      event: "repair_uploaded",
      at,
      by,
      repair,
      account,
    }
    :repair_rejected(repair, findings) => EntryView {
      event: "repair_rejected",
      at,
      by,
      repair,
      findings,
    }
    :repair_verified(repair, findings) => EntryView {
      event: "repair_verified",
      at,
      by,
      repair,
      findings,
    }
  }
}

pub data CertificateView {
  case_id: Text,
  owner_id: Text,
  address: Text,
  description: Text,
  severity: Text,
  cited_on: Date,
  repair: Int,
  verified_by: Text,
  issued_on: Date,
}

pub CertificateView is Json

// Returns none until the case's repair has been verified.
pub fn of_certificate(id: Str, case: Case) -> CertificateView? {
  claim result?.verified_by == case.certificate?.verified_by

  certificate = try case.certificate
  citation = case.citation
  CertificateView {
    case_id: id,
    owner_id: citation.owner_id,
    address: citation.address,
    description: citation.description,
    severity: citation.severity,
    cited_on: citation.cited_on,
    repair: case.repair_count,
    verified_by: certificate.verified_by,
    issued_on: certificate.issued_on,
  }
}
