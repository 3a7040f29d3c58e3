// These scenes find the routes by themselves, so they cover any that's added later.
import server/access_test { Customer }
import server/request_search
import server/scenarios
import ./helpers {
  add_person, administrator, appeal, cite, deny, extend, path_of, promote, reject, retract,
  set_role, terms, upload, verify, with_server, withdraw,
}

// Makes an owner, with a case at each step, and staff who may see every owner's.
fn set_up_owner(name: Str) -> Customer {
  expect administrator().put("/severities/hazardous", terms(2, 2)).status() == 200
  owner = add_person(name, "owner")
  inspector = add_person("{name}-inspector", "inspector")
  supervisor = add_person("{name}-supervisor", "inspector")
  promote("{name}-supervisor")
  expect set_role(name, "owner").status() == 200
  cases = [0, 1, 2, 3].map(_ => path_of(cite(inspector, name)))
  (certified, waiting, withdrawn) = (cases[0], cases[1], cases[2])
  expect extend(supervisor, certified, 1).status() == 201
  expect upload(owner, certified).status() == 201
  expect reject(supervisor, certified).status() == 201
  expect upload(owner, certified).status() == 201
  expect appeal(owner, certified).status() == 201
  expect deny(supervisor, certified).status() == 201
  expect verify(inspector, certified, 2).status() == 201
  expect owner.get("{certified}/certificate").status() == 200
  expect upload(owner, waiting).status() == 201
  for case in [waiting, withdrawn] { expect appeal(owner, case).status() == 201 }
  expect retract(owner, withdrawn).status() == 201
  expect withdraw(supervisor, withdrawn).status() == 201
  Customer {
    people: [owner],
    staff: [inspector, supervisor, administrator()],
    staff_only: [
      "/people/*",
      "PUT DELETE /severities/:name",
      "POST /cases",
      "/cases/:id/extensions",
      "/cases/:id/repairs/:repair/*",
      "/cases/:id/appeal/denial",
      "/cases/:id/withdrawal",
    ],
  }
}

test "each route keeps owners apart" with scenarios {
  set_time_limit(5m)
  access_test.run(with_server, set_up_owner, [:shared("GET /severities")])
}

// The search sends its requests as a Customer's `people`, so here the staff are among those.
fn set_up_everyone(name: Str) -> Customer {
  customer = set_up_owner(name)
  Customer { people: customer.people + customer.staff }
}

test "no sequence of requests breaks a rule, panics or gets a 500" (seed: request_search.Seed)
    with scenarios {
  set_time_limit(5m)
  request_search.run(with_server, seed, set_up_everyone)
}
