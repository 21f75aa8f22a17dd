// Who is enrolled in which exam, who was withdrawn, and who has finished.
part of state

// The ids of an exam and of a student.
pub type SittingKey = (Text, Text)

// The ids of a student and of an exam. It's the reverse of a SittingKey, so that a student's
// withdrawals lie together in their table.
type WithdrawalKey = (Text, Text)

// One student's entitlement to sit one exam. `stand_in` is the account id of whoever reads for her
// in it, in place of her usual reader. `final_assistants` are those that she had when she
// finished. It's only a record, which lets nobody in, and older sittings don't have it.
pub data Sitting {
  starts_at: StartTime,
  timer: Timer? = none,
  stand_in: Text? = none,
  final_assistants: Assistants? = none,
} where final_assistants is none or timer?.finished_at is not none

pub Sitting is store.Row { final_assistants as "final_helpers" }

// Whether she has handed in, or the instructor has closed it. Running out of time isn't enough.
pub fn Sitting.is_finished(self) -> Bool { @timer is some(timer) and timer.finished_at is not none }

pub data SittingIndexes {
  student: store.Index<Text>,
  unfinished_student: store.Index<Text>,
  unfinished_exam: store.Index<Text>,
  exam_and_stand_in: store.Index<(Text, Text)>,
  unfinished_stand_in: store.Index<Text>,
  unfinished_without_stand_in: store.Index<Text>,  // by student
  student_and_finish: store.Index<(Text, Moment)>,
}

pub SittingIndexes is store.Indexes<SittingKey, Sitting> {
  fn add_keys(edit self, key: SittingKey, sitting: Sitting) {
    @student.add(key.1)
    if sitting.stand_in is some(reader) { @exam_and_stand_in.add((key.0, reader)) }
    if sitting.timer?.finished_at is some(finished_at) {
      @student_and_finish.add((key.1, finished_at))
    } else {
      @unfinished_student.add(key.1)
      @unfinished_exam.add(key.0)
      match sitting.stand_in {
        some(reader) => @unfinished_stand_in.add(reader)
        none => @unfinished_without_stand_in.add(key.1)
      }
    }
  }
}

pub fn State.sitting(self, key: SittingKey) -> Sitting {
  @sittings.get(key) else panic("the key was found in this state")
}

pub fn State.unfinished_sittings(self, student_id: Str) -> List<SittingKey> {
  claim every key: SittingKey {
    result.has(key)
      == (key.1 == student_id and @sittings.row(key) is some(sitting) and not sitting.is_finished())
  }

  @sittings.all_with_key(it => it.unfinished_student, student_id).keys()
}

pub fn State.sittings_finished_since(self, student_id: Str, moment: Moment) -> List<SittingKey> {
  claim every key: SittingKey {
    result.has(key)
      == (key.1 == student_id
        and @sittings.row(key)?.timer?.finished_at is some(end)
        and moment <= end)
  }

  hers = @sittings.all_by(it => it.student_and_finish).under(student_id)
  found = hers.from((student_id, moment)).keys()
  prove every key: SittingKey {
    if key.1 == student_id
        and @sittings.row(key)?.timer?.finished_at is some(end)
        and moment <= end {
      found.has(key)
    }
  }

  found
}

pub fn State.exams_under_way(self, student_id: Str) -> List<Text> {
  claim every exam_id: Text { result.has(exam_id) == @is_under_way((exam_id, student_id)) }

  unfinished = @unfinished_sittings(student_id).map(key => key.0)
  unfinished.filter(exam_id => @sittings.get((exam_id, student_id))?.timer is not none)
}

// The exams that she has yet to finish, including any that she was withdrawn from and could still
// come back to.
pub fn State.exams_ahead(self, student_id: Str) -> List<Text> {
  claim every exam_id: Text { result.has(exam_id) == @may_yet_sit(exam_id, student_id) }

  @unfinished_sittings(student_id).map(key => key.0) + @exams_withdrawn_from(student_id)
    .filter(id => not @sittings.has((id, student_id)) and not @exam_has_ended(id))
}

fn State.exams_withdrawn_from(self, student_id: Str) -> List<Text> {
  claim every exam_id: Text {
    result.has(exam_id) == (@withdrawals.row((student_id, exam_id)) is not none)
  }

  @withdrawals.all().under(student_id).keys().map(key => key.1)
}

// Removes her sitting and its memo, and remembers that she was once enrolled.
pub fn State.withdraw(edit self, key: SittingKey, now: Moment) {
  @sittings.remove(key)
  @remove_memo(key)
  (exam_id, student_id) = key
  withdrawal: WithdrawalKey = (student_id, exam_id)
  if not @withdrawals.has(withdrawal) { @withdrawals.insert(withdrawal, now) }
}

// ## Rules

fn guard_sittings(before: State, after: State, edit tx: Tx) {
  State { exams, leeways, sittings, withdrawals, .. } = after
  set_by_another = sittings.all_changes(before.sittings, ((_, student), earlier, later) => {
    tx.user_id != student or earlier?.starts_at == later?.starts_at
  })

  kept_schedule = tx.keeps_rule("nobody enrolls, moves or withdraws themselves", set_by_another)
  proved require kept_schedule

  within_leeway = sittings.all_changes(before.sittings, ((exam, student), earlier, later) => {
    start = later?.starts_at else return true
    is_by_staff = tx.role >= registrar_role or exams.get(exam)?.instructor == tx.user_id
    if earlier is none or earlier?.starts_at == start or is_by_staff { return true }
    before.advises(tx.user_id, student)
      and leeways.get(exam) is some(leeway)
      and leeway.from <= start <= leeway.until
  })

  kept_booking = tx.keeps_rule("her adviser moves her only within the leeway", within_leeway)
  proved require kept_booking

  withdrawals_stay = withdrawals.all_old_rows(before.withdrawals, _ => false)
    and sittings.all_changes(
      before.sittings,
      ((exam, student), _, later) => later is not none or withdrawals.has((student, exam)),
    )
  kept_withdrawals = tx.keeps_rule("a withdrawal is never forgotten", withdrawals_stay)
  proved require kept_withdrawals

  record_is_final = sittings.all_changes(before.sittings, (key, earlier, later) => {
    if earlier is some(sitting) and sitting.is_finished() { return later == earlier }
    changed = later else return true
    not changed.is_finished() or changed.final_assistants == before.assistants_in(key)
  })

  kept_record = tx.keeps_rule(
    "a sitting finishes with its assistants, and then stays as it is",
    record_is_final,
  )
  proved require kept_record
}

// ## What the claims mean

pub spec fn State.is_unfinished(self, key: SittingKey) -> Bool {
  @sittings.row(key) is some(sitting) and not sitting.is_finished()
}

// She has begun, and hasn't finished, whether or not her clock is running.
spec fn State.is_under_way(self, key: SittingKey) -> Bool {
  @sittings.row(key)?.timer is some(timer) and timer.finished_at is none
}

// Whether she has yet to finish this exam. One that she was withdrawn from counts until it has
// ended, since she can be enrolled again until then.
pub spec fn State.may_yet_sit(self, exam_id: Str, student_id: Str) -> Bool {
  if @sittings.row((exam_id, student_id)) is some(sitting) { return not sitting.is_finished() }
  @withdrawals.row((student_id, exam_id)) is not none and @endings.row(exam_id) is none
}
