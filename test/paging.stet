// Reads a long list from the built server while its cases are extended, which should take at most a
// few times as long as reading it afresh. This is a script because a scene's work takes no time.
import exec
import json { Json }
import tasks
import web
import ./built_server { add_person, administrator_token, client, send, start }

const case_count = 20_000
const most_times_slower = 5
const writers = 32

data Case is Json { id: Text }
data CasesPage is Json { cases: List<Case>, next: Text? }

fn read_page(reader: web.Client, from: Str) -> CasesPage {
  reader.get_json<CasesPage>("/cases?show=open&from={from}")
}

fn extend_each(supervisor: web.Client, cases: [Case]) {
  _ = tasks.map_index(cases.size, writers, i => {
    send(
      supervisor,
      "POST",
      "/cases/{cases[i].id}/extensions",
      `{"days":7,"reason":"A storm."}`,
    ).size
  })
}

// Follows `next` to the end of the list, and calls `between` before each page with the one before.
// Each is timed beside a fresh first page, so that a busy machine slows both alike.
fn read_on<E>(
  reader: web.Client,
  first: CasesPage,
  expected: [Case],
  between: fn(CasesPage) fails E,
) {
  var page = copy first, seen = copy first.cases, reading_on = 0s, afresh = 0s
  while page.next is some(from) {
    between(page)
    began = Clock.monotonic()
    _ = read_page(reader, "")
    halfway = Clock.monotonic()
    page = read_page(reader, from)
    afresh += halfway - began
    reading_on += Clock.monotonic() - halfway
    seen.extend(page.cases)
  }

  Log.line("reading on took {reading_on}, and as many fresh pages took {afresh}")
  if seen != expected { panic("a case is missing, repeated or out of its place") }
  if reading_on > afresh * most_times_slower { panic("extensions slowed the list down") }
}

fn main() {
  server = start()
  terms = `{"correction_days":30,"extension_cap_days":30}`
  _ = send(client(administrator_token), "PUT", "/severities/minor", terms)
  inspector = add_person("ian", "inspector")
  supervisor = add_person("sue", "supervisor")
  owner = add_person("olga", "owner")
  cases = tasks
    .map_index(case_count, writers, i => {
      citation = json.object()
        .put("owner_id", "olga")
        .put("address", "{i} Elm St")
        .put("description", "The roof is loose.")
        .put("severity", "minor")
      json.decode<Case>(send(inspector, "POST", "/cases", citation.finish()))
    })
    .sorted_by(case => case.id[..])

  // Every case is extended after the first page.
  readers = [inspector, owner]
  first_pages = readers.map(reader => read_page(reader, ""))
  extend_each(supervisor, cases)
  for i, reader in readers {
    read_on(reader, first_pages[i], cases, _ => {})
  }

  // Each page's cases are extended before the next is read.
  for reader in readers {
    first = read_page(reader, "")
    var extended_count = 0
    read_on(reader, first, cases, page => {
      extend_each(supervisor, page.cases)
      extended_count += page.cases.size
    })

    extend_each(supervisor, cases[extended_count..])
  }

  if exec.stop(server, :term, 10s) is not :exited(0) { panic("the server didn't stop cleanly") }
}
