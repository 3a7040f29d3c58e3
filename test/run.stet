// Takes the largest cases that the limits allow through the built server, on real sockets and
// files.
import exec
import json { Json }
import time { Date }
import web
import ./built_server { add_person, administrator_token, client, send, start }

data Case is Json {
  id: Text,
  cited_on: Date,
  deadline: Date,
  extension_days_left: Int,
  status: Text,
  appeal: Text,
  appeal_by: Date,
}

data CasesPage is Json { cases: List<Case>, next: Text?, citations_at_address: Int }
data Certificate is Json { description: Text, verified_by: Text }

const most_days = 3_650
const longest_address = 300
const longest_statement = 10_000

// JSON for a text of this many characters, each written in the longest way that there is.
fn longest_json(characters: Int) -> Text { "\"{`\ud83c\udfe0`.repeat(characters)}\"" }

// Cites Olga in the longest words, grants every extension, and returns the case's id.
fn add_largest_case(inspector: web.Client, supervisor: web.Client) -> Text {
  // This character becomes three when addresses are compared, and each takes four bytes.
  address = "\"{`\ud834\udd60`.repeat(longest_address)}\""
  statement = longest_json(longest_statement)
  citation = "\{\"owner_id\":\"olga\",\"severity\":\"minor\",\"address\":{address},\"description\":{statement}}"
  id = json.decode<Case>(send(inspector, "POST", "/cases", citation)).id

  // The most extensions that a case can have is one for each day of the largest cap.
  for number in 0..most_days {
    reason = if number == 0 { statement } else { `"Parts are late."` }
    _ = send(supervisor, "POST", "/cases/{id}/extensions", "\{\"days\":1,\"reason\":{reason}}")
  }

  id
}

fn main() {
  var server = start()
  terms = json.object()
    .put("correction_days", most_days)
    .put("extension_cap_days", most_days)
    .put("appeal_days", most_days)
    .finish()
  _ = send(client(administrator_token), "PUT", "/severities/minor", terms)
  inspector = add_person("ian", "inspector")
  supervisor = add_person("sue", "supervisor")
  other_supervisor = add_person("sam", "supervisor")
  owner = add_person("olga", "owner")

  statement = longest_json(longest_statement)
  (grounds, reason) = ("\{\"grounds\":{statement}}", "\{\"reason\":{statement}}")

  mistaken_id = add_largest_case(inspector, supervisor)
  _ = send(owner, "POST", "/cases/{mistaken_id}/appeal", grounds)
  _ = send(owner, "POST", "/cases/{mistaken_id}/appeal/retraction", reason)
  _ = send(other_supervisor, "POST", "/cases/{mistaken_id}/withdrawal", reason)

  id = add_largest_case(inspector, supervisor)
  _ = send(owner, "POST", "/cases/{id}/appeal", grounds)
  _ = send(supervisor, "POST", "/cases/{id}/appeal/denial", reason)
  _ = send(owner, "POST", "/cases/{id}/repairs", "\{\"account\":{statement}}")
  _ = send(inspector, "POST", "/cases/{id}/repairs/1/verification", "\{\"findings\":{statement}}")

  // All of that is really on the disk.
  _ = exec.stop(server, :kill, 0s)
  server = start()
  case = owner.get_json<Case>("/cases/{id}")
  if time.days_between(case.cited_on, case.deadline) != 2 * most_days
      or case.extension_days_left != 0 {
    panic("an extension is lost")
  }

  expected = Certificate { description: "🏠".repeat(longest_statement), verified_by: "ian" }
  if owner.get_json<Certificate>("/cases/{id}/certificate") != expected {
    panic("the certificate is wrong")
  }

  withdrawn = owner.get_json<Case>("/cases/{mistaken_id}")
  if case.appeal != "denied"
      or withdrawn.appeal != "retracted"
      or withdrawn.status != "withdrawn"
      or time.days_between(case.cited_on, case.appeal_by) != most_days {
    panic("an appeal or the withdrawal is lost")
  }

  // The longest address makes the longest cursor too.
  address = "\u{1d160}".repeat(longest_address)
  first = owner.get_json<CasesPage>("/cases?address={address}&limit=1")
  from = first.next else panic("there's no second page")
  second = owner.get_json<CasesPage>("/cases?address={address}&from={from}")
  if first.cases + second.cases != [withdrawn, case] or second.citations_at_address != 1 {
    panic("the address's cases are wrong")
  }

  if exec.stop(server, :term, 10s) is not :exited(0) { panic("the server didn't stop cleanly") }
}
