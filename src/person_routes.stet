// The routes by which the administrator adds people, and gives out and revokes their tokens.
import codec
import error
import json { Json }
import server/auth
import server/http { Request, Response, SignedIn }
import server/verbs { Verbs }
import ./access { Administrator }
import ./paging { PageWanted }
import ./person { Person, PersonId, PersonName, Role }
import ./state { database, State }

pub fn add_routes(edit router: http.Router<Text>) {
  router.read("GET /me", show_caller)
  router.read("GET /people", list)
  router.write("POST /people", add)
  router.write("PUT /people/:id/role", change_role)
  router.write("POST /people/:id/token", replace_token)
  router.write("DELETE /people/:id/token", revoke_token)
}

data PersonView is Json { id: Text, name: Text, role: Role, can_sign_in: Bool }

fn view(id: Str, person: Person) -> PersonView {
  PersonView {
    id,
    name: person.name,
    role: person.role,
    can_sign_in: person.token_hash is not none,
  }
}

fn show_caller(caller: SignedIn<Text>) -> PersonView {
  view(caller.id, error.found(database.state().people.get(caller.id)))
}

data PeoplePage { people: List<PersonView>, next: Text? }
PeoplePage is Json { writes_null = true }

fn list(caller: SignedIn<Text>, request: Request, wanted: PageWanted) -> PeoplePage {
  database.read(request, state => {
    access.viewer_for(state, caller).permit(:see_people)
    page = state.people.all().page(wanted.from, wanted.limit, (id, person) => view(id, person))
    PeoplePage { people: page.items, next: page.next }
  })
}

data NewPerson is Json { id: PersonId, name: PersonName, role: Role }

fn add(caller: Administrator, request: Request, new: NewPerson) -> Response {
  database.write(request, caller, (state, _) => {
    if state.people.has(new.id) {
      fail error.conflict("somebody has that id", code: "id_taken")
    }

    token = auth.new_token()
    person = Person { name: new.name, role: new.role, token_hash: codec.hex(token.hash) }
    state.people.insert(new.id, person)
    http.json_of(201, view(new.id, person)).with_token("token", token)
  })
}

data NewRole is Json { role: Role }

// A promotion keeps the person's id, so their extensions still bar them from verifying those cases.
fn change_role(caller: Administrator, request: Request, id: Str, new: NewRole) -> Response {
  database.write(request, caller, (state, _) => {
    var person = error.found(state.people.get(id))
    if new.role.is_staff != person.role.is_staff {
      fail error.conflict("an owner can't become staff, nor staff an owner", code: "role_conflict")
    }

    person.role = new.role
    state.people.put(id, person)
    http.json_of(200, view(id, person))
  })
}

fn replace_token(caller: Administrator, request: Request, id: Str) -> Response {
  database.write(request, caller, (state, _) => {
    token = auth.new_token()
    person = set_token_hash(edit state, id, codec.hex(token.hash))
    http.json_of(201, view(id, person)).with_token("token", token)
  })
}

fn revoke_token(caller: Administrator, request: Request, id: Str) -> Response {
  database.write(request, caller, (state, tx) => {
    tx.allow_when_full()  // A stolen token has to be stopped even when the disk is full.
    _ = set_token_hash(edit state, id, none)
    http.empty(204)
  })
}

fn set_token_hash(edit state: State, id: Str, take token_hash: Text?) -> Person {
  var person = error.found(state.people.get(id))
  person.token_hash = token_hash
  state.people.put(id, person)
  person
}
