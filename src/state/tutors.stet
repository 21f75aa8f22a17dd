// Keeps her tutor from seeing an exam that she has yet to finish.
part of state

// Whether her tutor has seen this exam, in whatever role.
pub fn State.tutor_has_seen(self, key: SittingKey) -> Bool {
  claim result == (@grants.row(key.1)?.tutor is some(tutor) and @has_seen(key.0, tutor))

  @grants_of(key.1).tutor is some(tutor) and @has_seen(key.0, tutor)
}

// ## Rules

fn guard_tutors(before: State, after: State, edit tx: Tx) {
  State { grants, sittings, .. } = after
  enrolled_unseen = sittings.all_changes(before.sittings, (key, earlier, _) => {
    earlier is not none or not (after.has_seen(key.0, key.1) or after.tutor_has_seen(key))
  })

  kept_unseen =
    tx.keeps_rule("nobody is enrolled in an exam that she or her tutor has seen", enrolled_unseen)
  proved require kept_unseen

  tutor_is_unaware = grants.all_changes(before.grants, (student, earlier, later) => {
    tutor = later?.tutor else return true
    earlier?.tutor == tutor or not before.has_seen_enrolled_exam(tutor, student)
  })

  kept_tutor = tx.keeps_rule("nobody who has seen her exam becomes her tutor", tutor_is_unaware)
  proved require kept_tutor
}

fn guard_roles(before: State, after: State, edit tx: Tx) {
  State { grants, sittings, .. } = after
  roles_are_apart = sittings.all_changes(before.sittings, (key, earlier, later) => {
    changed = later else return true
    has_same_people = earlier is some(sitting) and sitting.stand_in == changed.stand_in
    has_same_people or not conflicts.exist_in(after, key)
  })
    and grants.all_changes(before.grants, (student, _, _) => {
      sittings
        .all_with_key(it => it.student, student)
        .keys()
        .all(key => not conflicts.exist_in(after, key))
    })

  tx.guard_rule(
    "nobody has conflicting roles in an exam",
    roles_are_apart,
    message: "Until an exam is over, a person can do only one of these: sit it, tutor a candidate, or see it as its instructor, a reader or a preparer.",
  )
}

// ## What the claims mean

// No change of any kind leaves her to sit an exam that her tutor has seen, unless she already was,
// or her tutor sits it or reads in it. `guard_roles` refuses whatever would give them such a role.
spec fn State.keeps_tutors_unaware(self, before: State) -> Bool {
  every key: SittingKey {
    if before.exams.row(key.0) is not none and @has_informed_tutor(key) {
      before.has_informed_tutor(key) or any other: SittingKey { @has_tutor_on_duty(key, other) }
    }
  }
}

spec fn State.has_informed_tutor(self, key: SittingKey) -> Bool {
  @sittings.row(key) is some(sitting)
    and not sitting.is_finished()
    and @grants.row(key.1)?.tutor is some(tutor)
    and @has_seen(key.0, tutor)
}

// Whether her tutor is the candidate or the reader in `other`, a sitting of the same exam, while
// neither sitting is finished.
pub spec fn State.has_tutor_on_duty(self, key: SittingKey, other: SittingKey) -> Bool {
  key.0 == other.0
    and @is_unfinished(key)
    and @is_unfinished(other)
    and @grants.row(key.1)?.tutor is some(tutor)
    and (other.1 == tutor or @reader_in(other) == tutor)
}
