// Each account has one role, which is saved as its rank (`user.role`). An export that takes `Staff`
// in place of `User` refuses anyone whose rank is below the staff's.
import calls
import server/backend { Staff, Tx }
import server/members
import ./invitations
import ./state { State, database }

pub type Role = member | staff | admin

// A saved rank can't change its meaning, so these have to stay as they are.
pub table Role.rank(self) -> Int {
  :member => 0
  :staff  => 1
  :admin  => 5
}

pub fn with_rank(rank: Int) -> Role {
  Role.all.filter(role => role.rank() <= rank).max_by(role => role.rank()) else :member
}

pub fn check_at_least(rank: Int, least: Role) {
  if rank < least.rank() { fail calls.forbidden("You aren't allowed to do that.") }
}

// If that lowers their role, their unused invitations are deleted in the same change.
pub fn give(staff: Staff, edit db: State, edit tx: Tx, id: Str, role: Role) {
  check_at_least(staff.role, :admin)
  is_lower = tx.members.get(id) is some(member) and role.rank() < member.role
  members.set_role(edit tx, id, role.rank(), members.as_staff(staff), database)
  if is_lower { invitations.withdraw_all_from(staff, edit db, edit tx, id) }
}

// If the role went to whoever joined first, a stranger could take over a new server. If no admin
// can sign in, a new ADMIN_EMAIL adds another, who can then disable the old ones.
pub fn add_first_admin() {
  members.add_admin_from_env_with(
    "ADMIN_EMAIL",
    "ADMIN_PASSWORD",
    database,
    Role.admin.rank(),
    (draft, admin) => { draft.state.names.insert(admin.id, "Admin") },
  )
}
