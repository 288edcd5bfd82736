// Anyone may join as a worker or an observer, and the manager decides who is let into the room.
import error
import json { Json }
import server/account
import server/http { Anyone, Created, NoLimit, Reply, Request, Response, SignedIn, Staff }
import server/members
import server/saved_state { Draft }
import server/verbs { Verbs }
import ../election { Affiliation }
import ../person { Person, Role }
import ../state { database, State }
import ./freshness

pub fn add_routes(edit router: http.Router<Text>) {
  router.with(members.slow, group => group.write("POST /join", join))
  router.read("GET /me", show_self)
  router.read("GET /people", list)
  router.write("POST /people/:id/approve", approve)
  router.write("DELETE /people/:id", remove)
}

const page_size = 200

type RoleName = worker | observer

data Application is Json {
  name: Text,
  password: account.Password,
  role: RoleName,
  affiliation: Affiliation?,
}

data PersonView is Json {
  id: Text,
  name: Text,
  role: RoleName,
  affiliation: Text?,
  is_approved: Bool,
}

data PeoplePage is Json { people: List<PersonView>, next: Text? }
data Cursor is http.Query { from: Text = "" }

fn view(id: Str, person: Person) -> PersonView {
  role: RoleName = if person.role is :observer { :observer } else { :worker }
  PersonView {
    id,
    name: person.name,
    role,
    affiliation: person.affiliation(),
    is_approved: person.is_approved,
  }
}

fn Application.declared_role(self) -> Role {
  match (@role, @affiliation) {
    (:worker, some(affiliation)) => :worker(affiliation)
    (:observer, none) => :observer
    else => fail error.bad_request("a worker declares an affiliation, and an observer doesn't")
  }
}

fn check_affiliation(state: State, person: Person) {
  if person.affiliation() is some(affiliation) and not state.lists(affiliation) {
    fail error.conflict("the election doesn't list that affiliation", code: "unknown_affiliation")
  }
}

// server/members limits the rate of sign-ups itself.
fn join(_: Anyone<NoLimit>, request: Request, application: Application) -> Response {
  role = application.declared_role()
  login = members.Login(application.name, application.password)
  members.sign_up_and_log_in(request, login, database, (Draft { state, .. }, member) => {
    person = Person { name: member.name, role }
    check_affiliation(state, person)
    state.people.insert(member.id, person)
    Created(view(member.id, person)).respond()
  })
}

fn show_self(caller: SignedIn<Text>) -> PersonView {
  view(caller.id, error.found(database.state().people.get(caller.id)))
}

fn list(_: Staff<Text>, request: Request, cursor: Cursor) -> PeoplePage {
  database.read(request, state => {
    page = state.people.all().page(cursor.from, page_size, (id, person) => view(id, person))
    PeoplePage { people: page.items, next: page.next }
  })
}

fn approve(manager: Staff<Text>, request: Request, id: Str) -> Response {
  database.write(request, manager, (state, _) => {
    person = Person { ..error.found(state.people.get(id)), is_approved: true }
    check_affiliation(state, person)  // The list may have changed since they joined.
    state.people.put(id, person)
    http.json_of(200, view(id, person))
  })
}

fn remove(manager: Staff<Text>, request: Request, id: Str) -> Response {
  database.write(request, manager, (state, tx) => {
    if not state.people.has(id) { fail error.not_found() }
    members.remove_account(edit tx, id, members.as_staff(manager), database)
    freshness.catch_up(edit state, tx.now)
    state.remove_person(id)
    http.empty(204)
  })
}
