// Exams, with their papers, their leeway and their endings.
part of state

pub type Title = Text where not it.is_blank() and it.size <= 200

// The bounds leave room for every window and deadline to be written with a year of four digits.
pub type StartTime = Moment
  where 0 <= it.seconds() < 221_845_392_000, "must be in the years 1970 to 8999"

pub data Exam { instructor: Text, title: Title, starts_at: StartTime, sections: List<Section> }
  where not sections.is_empty()

pub data ExamIndexes { instructor: store.Index<Text> }

pub ExamIndexes is store.Indexes<Text, Exam> {
  fn add_keys(edit self, _id: Text, exam: Exam) { @instructor.add(exam.instructor) }
}

// The earliest and the latest start that an adviser may book in an exam.
pub data Leeway { from: StartTime, until: StartTime }
  where from <= until, "can't have an `until` before its `from`"

pub Leeway is Json

// An exam's questions.
pub data Paper { sections: List<PaperSection> }
pub data PaperSection { kind: Kind, questions: List<LongText> }

pub fn State.exam(self, id: Str) -> Exam { @exams.get(id) else panic("an exam is never removed") }

pub fn State.teaches(self, id: Str, exam: Exam) -> Bool {
  exam.instructor == id and @holds(id, :instructor)
}

// Whether everyone who is enrolled has finished. More may be enrolled until the exam has ended.
pub fn State.everyone_has_finished(self, exam_id: Str) -> Bool {
  claim result == every student_id: Text {
    if @sittings.row((exam_id, student_id)) is some(sitting) { sitting.is_finished() }
  }

  @sittings.count_by(it => it.unfinished_exam, exam_id) == 0
}

// Whether its instructor or the registrar has said that nobody is left to sit it.
pub fn State.exam_has_ended(self, exam_id: Str) -> Bool { @endings.has(exam_id) }

// ## Rules

fn guard_exams(before: State, after: State, edit tx: Tx) {
  State { exams, papers, endings, leeways, sittings, .. } = after
  exams_are_fixed =
    exams.all_old_rows(before.exams, _ => false) and papers.all_old_rows(before.papers, _ => false)
  kept_exams_are_fixed = tx.keeps_rule("an exam isn't changed once it's entered", exams_are_fixed)
  proved require kept_exams_are_fixed

  has_paper = exams.all_changes(before.exams, (id, _, _) => papers.get(id)?.owner == id)
  kept_paper = tx.keeps_rule("an exam is entered with its paper", has_paper)
  proved require kept_paper

  given_by_staff = leeways.all_changes(before.leeways, (id, _, _) => before.is_by_manager(tx, id))
  kept_leeway = tx.keeps_rule("only its instructor or the registrar gives leeway", given_by_staff)
  proved require kept_leeway

  ended_by_staff = endings.all_changes(before.endings, (id, _, _) => before.is_by_manager(tx, id))
  kept_ender = tx.keeps_rule("only its instructor or the registrar ends an exam", ended_by_staff)
  proved require kept_ender

  ending_is_final = endings.all_changes(
    before.endings,
    (exam, earlier, _) => earlier is none and after.everyone_has_finished(exam),
  )
    and sittings.all_changes(
      before.sittings,
      ((exam, _), earlier, _) => earlier is not none or not after.exam_has_ended(exam),
    )
  kept_ending = tx.keeps_rule("nobody is left to sit an exam that has ended", ending_is_final)
  proved require kept_ending
}

// Whether this change is made for the exam's instructor or the registrar.
fn State.is_by_manager(self, tx: Tx, exam_id: Str) -> Bool {
  @exams.get(exam_id) is some(exam) and (tx.role >= registrar_role or @teaches(tx.user_id, exam))
}

// ## What the claims mean

// Everyone who is enrolled in an exam that has ended has finished it.
pub spec fn State.ended_exams_have_nobody_left(self) -> Bool {
  every key: SittingKey {
    if @endings.row(key.0) is not none and @sittings.row(key) is some(it) { it.is_finished() }
  }
}
