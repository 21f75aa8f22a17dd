// Each student's grants, and who helps her.
part of state

pub data GrantsIndexes { helper: store.Index<Text> }

pub GrantsIndexes is store.Indexes<Text, Grants> {
  fn add_keys(edit self, _student_id: Text, granted: Grants) {
    if granted.reader is some(reader) { @helper.add(reader) }
    if granted.preparer is some(preparer) { @helper.add(preparer) }
    if granted.tutor is some(tutor) { @helper.add(tutor) }
  }
}

// The helpers are account ids.
pub data Helpers { reader: Text?, preparer: Text?, preparation_seconds: PreparationSeconds }

// A student who has no row sits exams on the ordinary terms.
pub fn State.grants_of(self, student_id: Str) -> Grants { @grants.get(student_id) else Grants {} }

pub fn State.reader_in(self, key: SittingKey) -> Text? {
  // While she has a stand-in, her grants count for nothing.
  claim result == match @sittings.row(key)?.stand_in {
    some(stand_in) => some(stand_in)
    none => @grants.row(key.1)?.reader
  }

  @sittings.get(key)?.stand_in else @grants_of(key.1).reader
}

// These go by her present grants, even if she has finished.
pub fn State.helpers_in(self, key: SittingKey) -> Helpers {
  Grants { preparer, preparation_seconds, .. } = @grants_of(key.1)
  Helpers { reader: @reader_in(key), preparer, preparation_seconds }
}

// The students whose grants name this person as their reader, preparer or tutor.
pub fn State.students_assigned_to(self, id: Str) -> List<Text> {
  claim every student_id: Text {
    result.has(student_id)
      == (@grants.row(student_id) is some(granted)
        and (granted.reader == id or granted.preparer == id or granted.tutor == id))
  }

  @grants.all_with_key(it => it.helper, id).keys()
}

// The unfinished sittings in which this person is the stand-in.
pub fn State.stand_in_duties(self, id: Str) -> List<SittingKey> {
  @sittings.all_with_key(it => it.unfinished_stand_in, id).keys()
}

// The students of both kinds, each just once.
pub fn State.students_helped_by(self, id: Str) -> List<Text> {
  Set.of(@students_assigned_to(id) + @stand_in_duties(id).map(key => key.1)).keys()
}

// ## Rules

fn guard_grants(before: State, after: State, edit tx: Tx) {
  State { grants, reasons, sittings, .. } = after
  only_her_adviser = grants.all_changes(
    before.grants,
    (student, _, _) => before.advises(tx.user_id, student),
  )
    and reasons.all_changes(before.reasons, (student, _, row) => {
      before.advises(tx.user_id, student) and (row is none or row?.owner == student)
    })

  kept_only_her_adviser =
    tx.keeps_rule("only her adviser changes her grants and their reasons", only_her_adviser)
  proved require kept_only_her_adviser

  named_by_adviser = sittings.all_changes(before.sittings, ((_, student), earlier, later) => {
    changed = later else return true
    changed.stand_in == earlier?.stand_in
      or (before.advises(tx.user_id, student) and not changed.is_finished())
  })

  kept_stand_in =
    tx.keeps_rule("only her adviser changes her stand-in, until she finishes", named_by_adviser)
  proved require kept_stand_in
}
