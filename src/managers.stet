// Who the manager is. Only whoever starts the server can decide that.
import server/members
import server/saved_state { Draft, Tx }
import ./state { database, manager_role }

// Adds the manager whom the environment names, unless that name has been used. The earlier managers
// are shut out in the same change, so a start that fails or adds nobody leaves them as they were.
pub fn appoint_from_env() {
  members.add_admin_from_env_with(
    "MANAGER_NAME",
    "MANAGER_PASSWORD",
    database,
    manager_role,
    (Draft { tx, .. }, appointed) => {
      for member in tx.members.list().items {
        if member.role >= manager_role and member.id != appointed.id {
          shut_out(edit tx, member.id)
        }
      }
    },
  )
}

// The account stays, so that nobody can join under its name. Its password is erased too, or a login
// would still tell whoever had it that it was right.
fn shut_out(edit tx: Tx, id: Str) {
  permission = members.allowed_by_app()  // One manager doesn't outrank another.
  members.set_password(edit tx, id, members.no_password(), permission, database)
  members.disable(edit tx, id, permission, database)
}
