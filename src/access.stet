// What workers and observers may do. The manager's routes take `http.Staff` instead.
import error
import ./person { Role }
import ./state { State }

pub fn check_worker(state: State, id: Str) {
  claim succeeds
    == (state.people.row(id) is some(person) and person.is_approved and person.role is :worker(_))

  if approved_role(state, id) is not :worker(_) {
    fail error.forbidden("this is for workers", code: "wrong_role")
  }
}

pub fn check_observer(state: State, id: Str) {
  claim succeeds
    == (state.people.row(id) is some(person) and person.is_approved and person.role is :observer)

  if approved_role(state, id) is not :observer {
    fail error.forbidden("this is for observers", code: "wrong_role")
  }
}

fn approved_role(state: State, id: Str) -> Role {
  person =
    state.people.get(id) else fail error.forbidden("this isn't for the manager", code: "wrong_role")
  if not person.is_approved {
    fail error.forbidden("the manager hasn't approved you yet", code: "not_approved")
  }

  person.role
}
