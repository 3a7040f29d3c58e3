// The stored data, and the rules that every change to it has to follow.
import error
import time
import server/private_rows { Private }
import server/saved_state { Tx }
import server/store
import ./calendar
import ./history { Entry, Event }
import ./listing { CaseIndexes, HistoryIndexes }
import ./person { Person, Role }
import ./severity { Terms }
import ./violation { Case, Extension }

// The role that signing in gives the administrator. Everyone else gets 0, and has a Role in
// `people`.
pub const administrator_role = 1

pub data PersonIndexes { token_hash: store.Index<Text> }

pub PersonIndexes is store.Indexes<Text, Person> {
  fn add_keys(edit self, _id: Text, person: Person) {
    if person.token_hash is some(hash) { @token_hash.add_unique(hash) }
  }
}

// Severities are kept by name, people and cases by id, and history by case and position, from 1.
pub type State {
  pub severities: store.Table<Text, Terms> = store.Table(),
  pub people: store.Table<Text, Person, store.InMemory, PersonIndexes> = store.Table(),
  pub cases: store.Table<Text, Private<Case>, store.InMemory, CaseIndexes> = store.Table(),
  pub history: store.Table<(Text, Int), Private<Entry>, store.InMemory, HistoryIndexes> =
    store.Table(),
}

pub State is store.Tables

pub const database = saved_state.Database<State>.new()

pub fn State.role_of(self, person_id: Str) -> Role? {
  // The rules and the routes both call this, so only this claim would notice a mistake in it.
  claim result == @people.row(person_id)?.role

  @people.get(person_id)?.role
}

// Saves a new or changed case, and adds what happened to its history.
pub fn State.save_case(edit self, edit tx: Tx, id: Str, case: Case, take event: Event) {
  // The proofs of the rules need these claims, though they only repeat the body.
  claim @cases.differs_only_at(old @cases, id)
  claim @cases.row(id) is some(stored) and identical(unlocked(stored), case)
  spec next = (id, (old @history).count_under(id) + 1)
  claim @history.count_under(id) == next.1
  claim @history.differs_only_at(old @history, next)
  claim @history.row(next) is some(stored)
    and unlocked(stored).at == tx.now
    and unlocked(stored).by == tx.user_id
    and unlocked(stored).event == old event

  owner_id = case.citation.owner_id
  @cases.put(id, Private(owner_id, case))
  entry_id = tx.new_id()
  entry = Entry { at: tx.now, by: tx.user_id, event, id: entry_id }
  @history.insert((id, @history.count_under(id) + 1), Private(owner_id, entry))
}

pub State is saved_state.Stored {
  // A token that's revoked while its request is running can't save anything.
  fn check_caller(self, user: saved_state.AppUser, _now: Moment) {
    hash = user.key_hash else return
    if @people.get(user.id)?.token_hash != hash { fail error.new(401, code: "token_revoked") }
  }

  // These run after every change, whichever route made it. If one is broken, nothing is saved.
  fn rules(before: State, after: State, edit tx: Tx) {
    // A new table won't compile until it's listed here.
    State { severities, people, cases, history } = after
    is_administrator = tx.role >= administrator_role
    is_staff = before.role_of(tx.user_id) is some(:inspector | :supervisor)
    is_supervisor = before.role_of(tx.user_id) == :supervisor

    kept_table = tx.keeps_rule(
      "only the administrator changes the table of severities",
      severities.all_changes(before.severities, (_, _, _) => is_administrator),
    )
    proved require kept_table

    kept_people = tx.keeps_rule(
      "only the administrator changes people",
      people.all_changes(before.people, (_, _, _) => is_administrator),
    )
    proved require kept_people

    // Cases name people by their ids, so an id mustn't pass to someone else.
    kept_sides = tx.keeps_rule(
      "an owner stays an owner, and staff stay staff",
      people.all_changes(before.people, (_, was, now) => {
        was is none or now?.role.is_staff == was?.role.is_staff
      }),
    )
    proved require kept_sides

    kept_citing = tx.keeps_rule(
      "an inspector cites an owner, on the table's terms",
      cases.all_changes(before.cases, (_, was, now) => {
        was is not none or (now is some(stored) and is_fairly_cited(before, tx.user_id, stored))
      }),
    )
    proved require kept_citing

    kept_citations = tx.keeps_rule(
      "a case keeps its owner and its citation",
      cases.all_changes(before.cases, (_, was, now) => {
        citation = unlocked(was else return true).citation
        now is some(stored)
          and stored.owner == citation.owner_id
          and unlocked(stored).citation == citation
      }),
    )
    proved require kept_citations

    kept_extensions = tx.keeps_rule(
      "extensions are only added, by staff and in their own name",
      cases.all_changes(before.cases, (_, was, now) => {
        granted = unlocked(now else return true).extensions
        earlier = if was is some(stored) { unlocked(stored).extensions } else { [] }
        granted == earlier or (is_staff and adds_one_by(tx.user_id, earlier, granted))
      }),
    )
    proved require kept_extensions

    kept_uploads = tx.keeps_rule(
      "only its owner uploads a case's repair",
      cases.all_changes(before.cases, (_, was, now) => {
        (some(original), some(stored)) = (was, now) else return true
        unlocked(stored).repair_count == unlocked(original).repair_count
          or (tx.user_id == original.owner and before.role_of(tx.user_id) == :owner)
      }),
    )
    proved require kept_uploads

    kept_owners = tx.keeps_rule(
      "nothing that an owner does closes a case or moves its deadline",
      is_staff or cases.all_changes(before.cases, (_, was, now) => {
        (some(original), some(stored)) = (was, now) else return false
        original.owner == tx.user_id
          and (unlocked(stored).status == unlocked(original).status
            or unlocked(stored).status is :awaiting_reinspection)
          and unlocked(stored).deadline == unlocked(original).deadline
      }),
    )
    proved require kept_owners

    kept_verifying = tx.keeps_rule(
      "staff who granted no extension verify an uploaded repair, in their own name",
      cases.all_changes(before.cases, (_, was, now) => {
        certificate = unlocked(now else return true).certificate else return true
        original = unlocked(was else return false)
        is_staff
          and certificate.verified_by == tx.user_id
          and original.status is :awaiting_reinspection
          and original.extensions.all(extension => extension.granted_by != tx.user_id)
      }),
    )
    proved require kept_verifying

    kept_withdrawing = tx.keeps_rule(
      "only a supervisor who neither cited nor extended a case withdraws it",
      cases.all_changes(before.cases, (_, _, now) => {
        case = unlocked(now else return true)
        case.status is not :withdrawn
          or (is_supervisor
            and case.citation.cited_by != tx.user_id
            and case.extensions.all(extension => extension.granted_by != tx.user_id))
      }),
    )
    proved require kept_withdrawing

    // With the next rule, no new certificate is dated before its citation. That can't be one of
    // Case's claims, since older data may have such a certificate.
    today = calendar.date_at(tx.now)
    kept_order = tx.keeps_rule(
      "no certificate issues before the day of its citation",
      cases.all_changes(before.cases, (_, _, now) => {
        case = unlocked(now else return true)
        case.certificate is none or today >= case.citation.cited_on
      }),
    )
    proved require kept_order

    kept_dates = tx.keeps_rule(
      "a citation or a certificate has the office's date",
      cases.all_changes(before.cases, (_, was, now) => {
        case = unlocked(now else return true)
        (was is not none or case.citation.cited_on == today)
          and (case.certificate is none or case.certificate?.issued_on == today)
      }),
    )
    proved require kept_dates

    kept_appealing = tx.keeps_rule(
      "only its owner appeals a case, once and in time",
      cases.all_changes(before.cases, (_, was, now) => {
        case = unlocked(now else return true)
        original = was else return case.appeal is :not_filed
        earlier = unlocked(original).appeal
        match earlier {
          :pending => true  // The next rule says how it may end.
          :not_filed if case.appeal is :pending => tx.user_id == original.owner
            and time.days_between(case.citation.cited_on, today) <= case.citation.terms.appeal_days
          else => case.appeal == earlier
        }
      }),
    )
    proved require kept_appealing

    kept_appeals = tx.keeps_rule(
      "an appeal ends only by its owner's retraction or an independent supervisor's decision",
      cases.all_changes(before.cases, (_, was, now) => {
        (some(original), some(stored)) = (was, now) else return true
        unlocked(original).appeal is not :pending or match unlocked(stored).appeal {
          :not_filed => false
          :pending => true
          :retracted => tx.user_id == original.owner
          :denied | :granted => is_supervisor and tx.user_id != unlocked(original).citation.cited_by
        }
      }),
    )
    proved require kept_appeals

    kept_certificates = tx.keeps_rule(
      "a certified case never changes",
      cases.all_old_rows(before.cases, stored => unlocked(stored).certificate is none),
    )
    proved require kept_certificates

    kept_withdrawals = tx.keeps_rule(
      "a withdrawn case never changes",
      cases.all_old_rows(before.cases, stored => unlocked(stored).status is not :withdrawn),
    )
    proved require kept_withdrawals

    kept_recording = tx.keeps_rule(
      "each change to a case is in its history",
      cases.all_changes(before.cases, (id, _, _) => {
        history.count_under(id) > before.history.count_under(id)
      }),
    )
    proved require kept_recording

    kept_history =
      tx.keeps_rule("history is never rewritten", history.all_old_rows(before.history, _ => false))
    proved require kept_history

    kept_authors = tx.keeps_rule(
      "a history entry says who really acted, and when",
      history.all_changes(before.history, (_, _, now) => {
        entry = unlocked(now else return true)
        entry.by == tx.user_id and entry.at == tx.now
      }),
    )
    proved require kept_authors

    // An entry's own `owner` decides who may read it.
    kept_readers = tx.keeps_rule(
      "a history entry belongs to its case's owner",
      history.all_changes(before.history, ((id, _), _, now) => {
        stored = now else return true
        cases.get(id) is some(case) and case.owner == stored.owner
      }),
    )
    proved require kept_readers

    // With "each change to a case is in its history", this gives each step exactly one entry.
    kept_agreement = tx.keeps_rule(
      "a new history entry comes next, and says what happened to its case",
      history.all_changes(before.history, ((id, position), _, now) => {
        event = unlocked(now else return true).event
        case = unlocked(cases.get(id) else return false)
        position == before.history.count_under(id) + 1
          and event.describes(before.cases.get(id).map(stored => unlocked(stored)), case)
      }),
    )
    proved require kept_agreement
  }
}

// Only the rules may call this, which main.stet claims.
fn unlocked<T: Copy + Owned>(stored: Private<T>) -> T {
  stored.read(private_rows.read_as(stored.owner)) else panic("a row's owner can read it")
}

fn is_fairly_cited(before: State, user_id: Str, stored: Private<Case>) -> Bool {
  citation = unlocked(stored).citation
  citation.cited_by == user_id
    and before.role_of(user_id) == :inspector
    and citation.owner_id == stored.owner
    and before.role_of(stored.owner) == :owner
    and before.severities.get(citation.severity) == citation.terms
}

fn adds_one_by(user_id: Str, earlier: [Extension], granted: [Extension]) -> Bool {
  granted.last() is some(last)
    and last.granted_by == user_id
    and granted[..granted.size - 1] == earlier
}
