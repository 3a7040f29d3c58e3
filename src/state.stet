// The stored data, and the rules that every change to it has to follow.
import error
import time { Date }
import server/private_rows { Private }
import server/saved_state { Tx }
import server/store
import ./calendar
import ./case_indexes { CaseIndexes, HistoryIndexes }
import ./history { Entry, Event }
import ./person { Person, Role }
import ./severity { Terms }
import ./violation { Case, Extension }

// The role that signing in gives the administrator. Everyone else gets 0, and has a Role in
// `people`.
pub const administrator_role = 1

pub data PersonIndexes { token_hash: store.Index<Text> }

pub PersonIndexes is store.Indexes<Text, Person> {
  fn add_keys(edit self, _id: Text, person: Person) {
    if person.token_hash is some(hash) { @token_hash.add_unique(hash) }
  }
}

// Severities are kept by name, people and cases by id, and history by case and position, from 1.
pub type State {
  pub severities: store.Table<Text, Terms> = store.Table(),
  pub people: store.Table<Text, Person, store.InMemory, PersonIndexes> = store.Table(),
  pub cases: store.Table<Text, Private<Case>, store.InMemory, CaseIndexes> = store.Table(),
  pub history: store.Table<(Text, Int), Private<Entry>, store.InMemory, HistoryIndexes> =
    store.Table(),
}

pub State is store.Tables

pub const database = saved_state.Database<State>.new()

pub fn State.role_of(self, person_id: Str) -> Role? {
  // The rules and the routes both call this, so only this claim would notice a mistake in it.
  claim result == @people.row(person_id)?.role

  @people.get(person_id)?.role
}

// Saves a new or changed case, and adds what happened to its history.
pub fn State.save_case(edit self, edit tx: Tx, id: Str, case: Case, take event: Event) {
  // The proofs of the rules need these claims, though they only repeat the body.
  claim @cases.differs_only_at(old @cases, id)
  claim @cases.row(id) is some(stored) and identical(unlocked(stored), case)
  spec next = (id, (old @history).count_under(id) + 1)
  claim @history.count_under(id) == next.1
  claim @history.differs_only_at(old @history, next)
  claim @history.row(next) is some(stored)
    and unlocked(stored).at == tx.now
    and unlocked(stored).by == tx.user_id
    and unlocked(stored).event == old event

  owner_id = case.citation.owner_id
  @cases.put(id, Private(owner_id, case))
  entry_id = tx.new_id()
  entry = Entry { at: tx.now, by: tx.user_id, event, id: entry_id }
  @history.insert((id, @history.count_under(id) + 1), Private(owner_id, entry))
}

pub State is saved_state.Stored {
  // A token that's revoked while its request is running can't save anything.
  fn check_caller(self, user: saved_state.AppUser, _now: Moment) {
    hash = user.key_hash else return
    if @people.get(user.id)?.token_hash != hash { fail error.new(401, code: "token_revoked") }
  }

  // These run after every change, whichever route made it. If one is broken, nothing is saved.
  fn rules(before: State, after: State, edit tx: Tx) {
    // A new table won't compile until it's listed here, which is the time to give it rules.
    State { severities, people, cases: _, history: _ } = after

    // The administrator's rules are here, and those on cases have a function for each subject. Some
    // have to stay here, since only a function that has a `proved require` of its own passes its
    // helpers' on, for every route to prove.
    is_administrator = tx.role >= administrator_role
    administrator_keeps_table = tx.keeps_rule(
      "only the administrator changes the table of severities",
      severities.all_changes(before.severities, (_, _, _) => is_administrator),
    )
    proved require administrator_keeps_table

    administrator_keeps_people = tx.keeps_rule(
      "only the administrator changes people",
      people.all_changes(before.people, (_, _, _) => is_administrator),
    )
    proved require administrator_keeps_people

    // Cases name people by their ids, so an id mustn't pass to someone else.
    nobody_changes_sides = tx.keeps_rule(
      "an owner stays an owner, and staff stay staff",
      people.all_changes(before.people, (_, was, now) => {
        was is none or now?.role.is_staff == was?.role.is_staff
      }),
    )
    proved require nobody_changes_sides

    role = before.role_of(tx.user_id)
    (is_staff, is_supervisor) = (role is some(:inspector | :supervisor), role == :supervisor)
    today = calendar.date_at(tx.now)
    citation_rules(before, after, edit tx)
    extension_and_repair_rules(before, after, edit tx, is_staff)
    certificate_rules(before, after, edit tx, is_staff, today)
    withdrawal_rules(before, after, edit tx, is_supervisor)
    appeal_rules(before, after, edit tx, is_supervisor, today)
    history_rules(before, after, edit tx)
  }
}

// A citation's date is checked along with a certificate's, in `certificate_rules`.
fn citation_rules(before: State, after: State, edit tx: Tx) {
  inspector_cites = tx.keeps_rule(
    "an inspector cites an owner, on the table's terms",
    after.cases.all_changes(before.cases, (_, was, now) => {
      was is not none or (now is some(stored) and is_fairly_cited(before, tx.user_id, stored))
    }),
  )
  proved require inspector_cites

  citation_never_changes = tx.keeps_rule(
    "a case keeps its owner and its citation",
    after.cases.all_changes(before.cases, (_, was, now) => {
      citation = unlocked(was else return true).citation
      now is some(stored)
        and stored.owner == citation.owner_id
        and unlocked(stored).citation == citation
    }),
  )
  proved require citation_never_changes
}

fn extension_and_repair_rules(before: State, after: State, edit tx: Tx, is_staff: Bool) {
  staff_add_extensions = tx.keeps_rule(
    "extensions are only added, by staff and in their own name",
    after.cases.all_changes(before.cases, (_, was, now) => {
      granted = unlocked(now else return true).extensions
      earlier = if was is some(stored) { unlocked(stored).extensions } else { [] }
      granted == earlier or (is_staff and adds_one_by(tx.user_id, earlier, granted))
    }),
  )
  proved require staff_add_extensions

  owner_uploads = tx.keeps_rule(
    "only its owner uploads a case's repair",
    after.cases.all_changes(before.cases, (_, was, now) => {
      (some(original), some(stored)) = (was, now) else return true
      unlocked(stored).repair_count == unlocked(original).repair_count
        or (tx.user_id == original.owner and before.role_of(tx.user_id) == :owner)
    }),
  )
  proved require owner_uploads

  owner_neither_closes_nor_delays = tx.keeps_rule(
    "nothing that an owner does closes a case or moves its deadline",
    is_staff or after.cases.all_changes(before.cases, (_, was, now) => {
      (some(original), some(stored)) = (was, now) else return false
      original.owner == tx.user_id
        and (unlocked(stored).status == unlocked(original).status
          or unlocked(stored).status is :awaiting_reinspection)
        and unlocked(stored).deadline == unlocked(original).deadline
    }),
  )
  proved require owner_neither_closes_nor_delays
}

fn certificate_rules(before: State, after: State, edit tx: Tx, is_staff: Bool, today: Date) {
  verifier_is_independent = tx.keeps_rule(
    "staff who granted no extension verify an uploaded repair, in their own name",
    after.cases.all_changes(before.cases, (_, was, now) => {
      certificate = unlocked(now else return true).certificate else return true
      original = unlocked(was else return false)
      is_staff
        and certificate.verified_by == tx.user_id
        and original.status is :awaiting_reinspection
        and original.extensions.all(extension => extension.granted_by != tx.user_id)
    }),
  )
  proved require verifier_is_independent

  // This can't be one of Case's claims, since older data may have such a certificate.
  not_before_citation = tx.keeps_rule(
    "no certificate issues before the day of its citation",
    after.cases.all_changes(before.cases, (_, _, now) => {
      case = unlocked(now else return true)
      case.certificate is none or today >= case.citation.cited_on
    }),
  )
  proved require not_before_citation

  // With `not_before_citation`, this means that no new certificate is dated before its citation.
  dated_today = tx.keeps_rule(
    "a citation or a certificate has the office's date",
    after.cases.all_changes(before.cases, (_, was, now) => {
      case = unlocked(now else return true)
      (was is not none or case.citation.cited_on == today)
        and (case.certificate is none or case.certificate?.issued_on == today)
    }),
  )
  proved require dated_today

  certified_case_never_changes = tx.keeps_rule(
    "a certified case never changes",
    after.cases.all_old_rows(before.cases, stored => unlocked(stored).certificate is none),
  )
  proved require certified_case_never_changes
}

fn withdrawal_rules(before: State, after: State, edit tx: Tx, is_supervisor: Bool) {
  withdrawer_is_independent = tx.keeps_rule(
    "only a supervisor who neither cited nor extended a case withdraws it",
    after.cases.all_changes(before.cases, (_, _, now) => {
      case = unlocked(now else return true)
      case.status is not :withdrawn
        or (is_supervisor
          and case.citation.cited_by != tx.user_id
          and case.extensions.all(extension => extension.granted_by != tx.user_id))
    }),
  )
  proved require withdrawer_is_independent

  withdrawn_case_never_changes = tx.keeps_rule(
    "a withdrawn case never changes",
    after.cases.all_old_rows(before.cases, stored => unlocked(stored).status is not :withdrawn),
  )
  proved require withdrawn_case_never_changes
}

fn appeal_rules(before: State, after: State, edit tx: Tx, is_supervisor: Bool, today: Date) {
  owner_appeals_once_in_time = tx.keeps_rule(
    "only its owner appeals a case, once and in time",
    after.cases.all_changes(before.cases, (_, was, now) => {
      case = unlocked(now else return true)
      original = was else return case.appeal is :not_filed
      earlier = unlocked(original).appeal
      match earlier {
        :pending => true  // `appeal_ends_fairly` says how it may end.
        :not_filed if case.appeal is :pending => tx.user_id == original.owner
          and time.days_between(case.citation.cited_on, today) <= case.citation.terms.appeal_days
        else => case.appeal == earlier
      }
    }),
  )
  proved require owner_appeals_once_in_time

  appeal_ends_fairly = tx.keeps_rule(
    "an appeal ends only by its owner's retraction or an independent supervisor's decision",
    after.cases.all_changes(before.cases, (_, was, now) => {
      (some(original), some(stored)) = (was, now) else return true
      unlocked(original).appeal is not :pending or match unlocked(stored).appeal {
        :not_filed => false
        :pending => true
        :retracted => tx.user_id == original.owner
        :denied | :granted => is_supervisor and tx.user_id != unlocked(original).citation.cited_by
      }
    }),
  )
  proved require appeal_ends_fairly
}

fn history_rules(before: State, after: State, edit tx: Tx) {
  every_change_is_recorded = tx.keeps_rule(
    "each change to a case is in its history",
    after.cases.all_changes(before.cases, (id, _, _) => {
      after.history.count_under(id) > before.history.count_under(id)
    }),
  )
  proved require every_change_is_recorded

  history_never_changes = tx.keeps_rule(
    "history is never rewritten",
    after.history.all_old_rows(before.history, _ => false),
  )
  proved require history_never_changes

  entry_names_its_author = tx.keeps_rule(
    "a history entry says who really acted, and when",
    after.history.all_changes(before.history, (_, _, now) => {
      entry = unlocked(now else return true)
      entry.by == tx.user_id and entry.at == tx.now
    }),
  )
  proved require entry_names_its_author

  // An entry's own `owner` decides who may read it.
  entry_belongs_to_owner = tx.keeps_rule(
    "a history entry belongs to its case's owner",
    after.history.all_changes(before.history, ((id, _), _, now) => {
      stored = now else return true
      after.cases.get(id) is some(case) and case.owner == stored.owner
    }),
  )
  proved require entry_belongs_to_owner

  // With `every_change_is_recorded`, this gives each step exactly one entry.
  entry_describes_change = tx.keeps_rule(
    "a new history entry comes next, and says what happened to its case",
    after.history.all_changes(before.history, ((id, position), _, now) => {
      event = unlocked(now else return true).event
      case = unlocked(after.cases.get(id) else return false)
      position == before.history.count_under(id) + 1
        and event.describes(before.cases.get(id).map(stored => unlocked(stored)), case)
    }),
  )
  proved require entry_describes_change
}

// Only the rules may call this, which main.stet claims.
fn unlocked<T: Copy + Owned>(stored: Private<T>) -> T {
  stored.read(private_rows.read_as(stored.owner)) else panic("a row's owner can read it")
}

fn is_fairly_cited(before: State, user_id: Str, stored: Private<Case>) -> Bool {
  citation = unlocked(stored).citation
  citation.cited_by == user_id
    and before.role_of(user_id) == :inspector
    and citation.owner_id == stored.owner
    and before.role_of(stored.owner) == :owner
    and before.severities.get(citation.severity) == citation.terms
}

fn adds_one_by(user_id: Str, earlier: [Extension], granted: [Extension]) -> Bool {
  granted.last() is some(last)
    and last.granted_by == user_id
    and granted[..granted.size - 1] == earlier
}
