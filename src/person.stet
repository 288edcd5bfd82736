// Workers and observers. The manager has an account, but is neither.
import ./election { Affiliation }

// A role is declared on joining and never changes, so the manager's approval covers it.
pub type Role = worker(Affiliation) | observer

pub data Person { name: Text, role: Role, is_approved: Bool = false }

pub fn Person.affiliation(self) -> Affiliation? {
  match @role {
    :worker(affiliation) => affiliation
    :observer => none
  }
}
