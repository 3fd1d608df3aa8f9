// Disabling someone who has left the agency, and enabling them again.
part of people

// For someone who has left. They can't sign in and are no longer suggested. Their rows stay, apart
// from their team, their waiting invitations and any yes by or to them. A team can't be restored,
// so this is refused unless `seen` has the id of the teammate that People should have named, if
// any.
export mutation disable(staff: Staff, edit db: State, edit tx: Tx, id: Text, seen: Seen<Text?>) {
  claim if succeeds { seen.value == access.teammate_of(old db, staff, id) }

  seen.check_unchanged(access.teammate_of(db, staff, id))
  members.disable(edit tx, id, members.as_staff(staff), database)
  teams.break_up(edit db, edit tx, id)
  db.yeses.wipe_person(id)
  withdraw_all_from(staff, edit db, edit tx, id)
  _ = db.people.update(id, person => { person.has_left = true })
}

// This brings back nothing that disabling them removed.
export mutation enable(staff: Staff, edit db: State, edit tx: Tx, id: Text) {
  members.enable(edit tx, id, members.as_staff(staff), database)
  _ = db.people.update(id, person => { person.has_left = false })
}
