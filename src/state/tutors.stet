// Keeps her tutor from seeing an exam that she has yet to finish.
part of state

// Whether her tutor has seen this exam, in whatever role.
pub fn State.tutor_has_seen(self, key: SittingKey) -> Bool {
  claim result == (@grants.row(key.1)?.tutor is some(tutor) and @has_seen(key.0, tutor))

  @grants_of(key.1).tutor is some(tutor) and @has_seen(key.0, tutor)
}

// ## Rules

fn guard_tutors(before: State, after: State, edit tx: Tx) {
  State { grants, sittings, .. } = after
  enrolled_unseen = sittings.all_changes(before.sittings, (key, earlier, _) => {
    earlier is not none or not (after.has_seen(key.0, key.1) or after.tutor_has_seen(key))
  })

  kept_unseen =
    tx.keeps_rule("nobody is enrolled in an exam that she or her tutor has seen", enrolled_unseen)
  proved require kept_unseen

  tutor_is_unaware = grants.all_changes(before.grants, (student, earlier, later) => {
    tutor = later?.tutor else return true
    earlier?.tutor == tutor or not before.has_seen_enrolled_exam(tutor, student)
  })

  kept_tutor = tx.keeps_rule("nobody who has seen her exam becomes her tutor", tutor_is_unaware)
  proved require kept_tutor
}

// Returns whether the change passed. One that didn't isn't saved.
fn guard_roles(before: State, after: State, edit tx: Tx) -> Bool {
  roles_are_apart = not sittings_with_new_people(before, after)
      .any(key => conflicts.exist_in(after, key))
    and not students_with_new_grants(before, after).any(id => conflicts.exist_for(after, id))
  tx.guard_rule(
    "nobody has conflicting roles in an exam",
    roles_are_apart,
    message: "Until an exam is over, a person can do only one of these: sit it, tutor a candidate, or see it as its instructor, a reader or a preparer.",
  )

  roles_are_apart
}

// These two list the keys, so that conflicts are looked for outside `all_changes`. A proof learns
// nothing from that function if its rule might panic, and can't follow a rule that collects keys,
// so each goes over the changes again to show that it missed none.

fn sittings_with_new_people(before: State, after: State) -> Set<SittingKey> {
  var keys = Set<SittingKey>()
  _ = after.sittings.all_changes(before.sittings, (key, earlier, later) => {
    if has_new_people(earlier, later) { keys.add(key) }
    true
  })

  has_all = after.sittings.all_changes(
    before.sittings,
    (key, earlier, later) => keys.has(key) or not has_new_people(earlier, later),
  )
  if not has_all { panic("the same rows have changed both times") }
  keys
}

fn students_with_new_grants(before: State, after: State) -> Set<Text> {
  var ids = Set<Text>()
  _ = after.grants.all_changes(before.grants, (id, _, _) => {
    ids.add(id)
    true
  })

  has_all = after.grants.all_changes(before.grants, (id, _, _) => ids.has(id))
  if not has_all { panic("the same rows have changed both times") }
  ids
}

// Whether this change to a sitting enrolls her, or changes her stand-in.
fn has_new_people(earlier: Sitting?, later: Sitting?) -> Bool {
  changed = later else return false
  earlier is none or earlier?.stand_in != changed.stand_in
}

// ## What the claims mean

// No change that's saved leaves her to sit an exam that her tutor has seen, unless she already was.
spec fn State.keeps_tutors_unaware(self, before: State) -> Bool {
  every key: SittingKey {
    if before.exams.row(key.0) is not none and @has_informed_tutor(key) {
      before.has_informed_tutor(key)
    }
  }
}

// A step toward that, which also holds in saved data where a tutor is already on duty: only sitting
// her exam or reading in it can inform them.
spec fn State.informs_only_tutors_on_duty(self, before: State) -> Bool {
  every key: SittingKey {
    if before.exams.row(key.0) is not none and @has_informed_tutor(key) {
      before.has_informed_tutor(key) or any other: SittingKey { @has_tutor_on_duty(key, other) }
    }
  }
}

// Nobody's tutor sits her exam or reads in it, which is how they would come to see it.
spec fn State.tutors_are_off_duty(self) -> Bool {
  every key: SittingKey {
    every other: SittingKey { not @has_tutor_on_duty(key, other) }
  }
}

spec fn State.has_informed_tutor(self, key: SittingKey) -> Bool {
  @sittings.row(key) is some(sitting)
    and not sitting.is_finished()
    and @grants.row(key.1)?.tutor is some(tutor)
    and @has_seen(key.0, tutor)
}

// Whether her tutor is the candidate or the reader in `other`, a sitting of the same exam, while
// neither sitting is finished.
pub spec fn State.has_tutor_on_duty(self, key: SittingKey, other: SittingKey) -> Bool {
  key.0 == other.0
    and @is_unfinished(key)
    and @is_unfinished(other)
    and @grants.row(key.1)?.tutor is some(tutor)
    and (other.1 == tutor or @reader_in(other) == tutor)
}
