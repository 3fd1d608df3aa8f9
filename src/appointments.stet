// Giving out roles. roles.stet says what they are.
part of people

// Nobody can invite the first admin, so the settings name them. If no admin can sign in, a new
// ADMIN_EMAIL adds another, who can then disable the old ones.
pub fn add_first_admin() {
  members.add_admin_from_env_with(
    "ADMIN_EMAIL",
    "ADMIN_PASSWORD",
    database,
    Role.admin.rank(),
    (draft, admin) => {
      draft.state.people.insert(admin.id, state.Person { name: "Admin" })
    },
  )
}

export mutation set_role(staff: Staff, edit db: State, edit tx: Tx, id: Text, role: Role) {
  claim if succeeds and (old tx).members.get(id) is some(was) and role.rank() < was.role {
    db.invitation_count(id) == 0
  }

  roles.check_at_least(staff.role, :admin)
  is_demotion = tx.members.get(id) is some(member) and role.rank() < member.role
  members.set_role(edit tx, id, role.rank(), members.as_staff(staff), database)
  if is_demotion { withdraw_all_from(staff, edit db, edit tx, id) }
}
