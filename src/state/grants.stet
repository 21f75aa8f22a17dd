// Each student's grants, and who helps her.
part of state

pub data GrantsIndexes { helper: store.Index<Text> }

pub GrantsIndexes is store.Indexes<Text, Grants> {
  fn add_keys(edit self, _student_id: Text, granted: Grants) {
    if granted.reader is some(reader) { @helper.add(reader) }
    if granted.preparer is some(preparer) { @helper.add(preparer) }
    if granted.tutor is some(tutor) { @helper.add(tutor) }
  }
}

// A student who has no row sits exams on the ordinary terms.
pub fn State.grants_of(self, student_id: Str) -> Grants { @grants.get(student_id) else Grants {} }

// ## Who assists in a sitting

// Those who assist in one sitting, by account id. The reader may be a stand-in. Her tutor is one of
// her helpers too, but has no part in a sitting.
pub data Assistants { reader: Text?, preparer: Text?, preparation_seconds: PreparationSeconds }

pub fn State.reader_in(self, key: SittingKey) -> Text? {
  // While she has a stand-in, her grants count for nothing.
  claim result == match @sittings.row(key)?.stand_in {
    some(stand_in) => some(stand_in)
    none => @grants.row(key.1)?.reader
  }

  @sittings.get(key)?.stand_in else @grants_of(key.1).reader
}

// These go by her present grants, even if she has finished.
pub fn State.assistants_in(self, key: SittingKey) -> Assistants {
  Grants { preparer, preparation_seconds, .. } = @grants_of(key.1)
  Assistants { reader: @reader_in(key), preparer, preparation_seconds }
}

// ## Who helps her
// `is_helper` says who counts. These look that up by student, by helper and by sitting.

pub fn State.helps(self, id: Str, student_id: Str) -> Bool {
  claim result == @is_helper(id, student_id)

  @grants_of(student_id).helpers().has(id)
    or @unfinished_sittings(student_id).any(key => @sitting(key).stand_in == id)
}

// Each student is listed just once.
pub fn State.students_helped_by(self, id: Str) -> List<Text> {
  claim every student_id: Text { result.has(student_id) == @is_helper(id, student_id) }

  duties = @stand_in_duties(id)
  stood_in_for = duties.map(key => key.1)
  prove every key in duties { @is_helper(id, key.1) }
  prove every student_id in stood_in_for { @is_helper(id, student_id) }
  Set.of(@students_assigned_to(id) + stood_in_for).keys()
}

// Her helpers, without the stand-ins of her other sittings. This one's counts even if she has
// finished it.
pub fn State.helpers_in(self, key: SittingKey) -> List<Text> {
  claim every id: Text {
    result.has(id) == (@is_named_in_grants(id, key.1) or @stands_in(id, key))
  }

  var helpers = @grants_of(key.1).helpers()
  if @sitting(key).stand_in is some(stand_in) { helpers.push(stand_in) }
  helpers
}

// The students whose grants name this person as their reader, preparer or tutor.
pub fn State.students_assigned_to(self, id: Str) -> List<Text> {
  claim every student_id: Text {
    result.has(student_id) == @is_named_in_grants(id, student_id)
  }

  @grants.all_with_key(it => it.helper, id).keys()
}

// The unfinished sittings in which this person is the stand-in.
pub fn State.stand_in_duties(self, id: Str) -> List<SittingKey> {
  @sittings.all_with_key(it => it.unfinished_stand_in, id).keys()
}

// ## Rules

fn guard_grants(before: State, after: State, edit tx: Tx) {
  State { grants, reasons, sittings, .. } = after
  only_her_adviser = grants.all_changes(
    before.grants,
    (student, _, _) => before.advises(tx.user_id, student),
  )
    and reasons.all_changes(before.reasons, (student, _, row) => {
      before.advises(tx.user_id, student) and (row is none or row?.owner == student)
    })

  kept_only_her_adviser =
    tx.keeps_rule("only her adviser changes her grants and their reasons", only_her_adviser)
  proved require kept_only_her_adviser

  named_by_adviser = sittings.all_changes(before.sittings, ((_, student), earlier, later) => {
    changed = later else return true
    changed.stand_in == earlier?.stand_in
      or (before.advises(tx.user_id, student) and not changed.is_finished())
  })

  kept_stand_in =
    tx.keeps_rule("only her adviser changes her stand-in, until she finishes", named_by_adviser)
  proved require kept_stand_in
}

// ## What the claims mean

// Her helpers are those whom her grants name, and the stand-in of each of her unfinished sittings.
spec fn State.is_helper(self, id: Str, student_id: Str) -> Bool {
  @is_named_in_grants(id, student_id) or any key: SittingKey {
    key.1 == student_id and @is_unfinished(key) and @stands_in(id, key)
  }
}

spec fn State.is_named_in_grants(self, id: Str, student_id: Str) -> Bool {
  @grants.row(student_id) is some(granted)
    and (granted.reader == id or granted.preparer == id or granted.tutor == id)
}

spec fn State.stands_in(self, id: Str, key: SittingKey) -> Bool {
  @sittings.row(key)?.stand_in == id
}
