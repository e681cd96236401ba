// Who may do what. The crew sign in, and passengers don't.
import error

// `rank` is the role as it's saved with an account. The manager's is the highest, because a caller
// can't give an account a higher rank than their own.
pub table Role | rank: Int {
  staff        | 1
  officer      | 2
  manager      | 3
}

pub fn Role.of_rank(rank: Int) -> Role? { Role.all.first_where(role => role.rank == rank) }

pub type Action = draft | navigate | publish | manage_crew

table may(role: Role, action: Action) -> Bool {
  :staff or :manager | :draft                   => true
  :officer           | :navigate                => true
  :manager           | :publish or :manage_crew => true
  _                  | _                        => false
}

pub fn allows(rank: Int, action: Action) -> Bool {
  // The routes and `State.rules` both ask this, so a slip in the table would fool both.
  claim result == match action {
    :draft => rank == Role.staff.rank or rank == Role.manager.rank
    :navigate => rank == Role.officer.rank
    :publish | :manage_crew => rank == Role.manager.rank
  }

  Role.of_rank(rank) is some(role) and may(role, action)
}

pub fn permit(rank: Int, action: Action) {
  if not allows(rank, action) {
    fail error.forbidden("your role may not do that", code: "not_allowed")
  }
}
