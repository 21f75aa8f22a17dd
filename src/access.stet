// Who may do what. Handlers don't test the caller themselves.
import error
import server/http
import server/private_rows { Private, Reader }
import server/saved_state { Tx }
import ./roles { Role, serves, students_served }
import ./state { Exam, Note, PaperSection, Position, Reasons, SittingKey, State, registrar_role }

// Who is asking.
pub check Viewer { pub readonly id: Text, is_registrar: Bool }

pub fn viewer_for(caller: http.SignedIn<Text>) -> Viewer {
  claim result.id == caller.id

  Viewer { id: caller.id, is_registrar: caller.role >= registrar_role }
}

// Who a change is for. Use this inside a change, so that a proof of the rules knows it too.
pub fn writer_for(tx: Tx) -> Viewer {
  claim result.id == tx.user_id

  Viewer { id: tx.user_id, is_registrar: tx.role >= registrar_role }
}

pub fn Viewer.require_registrar(self) {
  if not @is_registrar { fail error.forbidden("Only the registrar may do that.") }
}

// Whether giving this position stops someone from being a registrar. Nobody dismisses themselves,
// so one is always left.
pub fn Viewer.dismisses_registrar(self, tx: Tx, id: Str, position: Position) -> Bool {
  @is_registrar
    and @id != id
    and position is :member
    and tx.members.get(id) is some(member)
    and member.role >= registrar_role
}

pub fn Viewer.require_instructor(self, state: State) {
  if not state.holds(@id, :instructor) { fail error.forbidden("Only an instructor may do that.") }
}

pub fn Viewer.require_adviser(self, state: State) {
  if not state.holds(@id, :adviser) { fail error.forbidden("Only an adviser may do that.") }
}

// ## A student's file

pub fn Viewer.advises(self, state: State, student_id: Str) -> Bool {
  state.advises(@id, student_id)
}

fn Viewer.may_see_file(self, state: State, student_id: Str) -> Bool {
  @id == student_id or state.advises(@id, student_id)
}

// Returns the id of the student who has this name. Anyone but her and her adviser gets 404.
pub fn student_to_view(state: State, viewer: Viewer, name: Str) -> Text {
  student_id = error.found(state.id_of(name))
  if not viewer.may_see_file(state, student_id) { fail error.not_found() }
  student_id
}

pub fn student_to_advise(state: State, viewer: Viewer, name: Str) -> Text {
  student_id = student_to_view(state, viewer, name)
  if not state.advises(viewer.id, student_id) {
    fail error.forbidden("Only her adviser may do that.")
  }

  student_id
}

// The same as `student_to_view`, but for her and her helpers.
pub fn student_to_help(state: State, viewer: Viewer, name: Str) -> Text {
  student_id = error.found(state.id_of(name))
  if viewer.id != student_id and not state.helps(viewer.id, student_id) { fail error.not_found() }
  student_id
}

// `State.rules` refuses an adviser who has set her exam, but one may have been saved before it did.
fn Viewer.may_see_reasons(self, state: State, student_id: Str) -> Bool {
  @id == student_id
    or (state.advises(@id, student_id) and not state.has_set_her_exam(@id, student_id))
}

// privacy.stet proves that this tells an outsider nothing.
pub fn reasons_for(state: State, viewer: Viewer, name: Str) -> Reasons {
  // She and her adviser get what was saved.
  claim if state.id_of(name) is some(id)
      and viewer.may_see_reasons(state, id)
      and state.stored_reasons(id)?.read(private_rows.read_as(id)) is some(saved) {
    succeeds and result == saved
  }

  student_id = error.found(state.id_of(name))
  if not viewer.may_see_reasons(state, student_id) { fail error.not_found() }
  error.found(read_reasons(state, viewer, error.found(state.stored_reasons(student_id))))
}

fn read_reasons(state: State, viewer: Viewer, stored: Private<Reasons>) -> Reasons? {
  claim (result is not none)
    == (viewer.id == stored.owner
      or (state.advises(viewer.id, stored.owner)
        and not state.has_set_her_exam(viewer.id, stored.owner)))

  // An instructor never reads anyone's reasons but their own.
  claim if state.people.row(viewer.id)?.position == :instructor and viewer.id != stored.owner {
    result is none
  }

  if not viewer.may_see_reasons(state, stored.owner) { return none }
  stored.read(private_rows.read_as(stored.owner))
}

// ## Exams

// The registrar can stand in, so that an exam whose instructor has left can still end.
pub fn Viewer.manages_every_exam(self) -> Bool { @is_registrar }

fn Viewer.manages(self, state: State, exam: Exam) -> Bool {
  @manages_every_exam() or state.teaches(@id, exam)
}

pub fn exam_to_manage(state: State, viewer: Viewer, exam_id: Str) -> Exam {
  claim succeeds
    == (state.exams.row(exam_id) is some(row)
      and (viewer.is_registrar
        or (row.instructor == viewer.id and state.people.row(viewer.id)?.position == :instructor)))

  exam = error.found(state.exams.get(exam_id))
  if not viewer.manages(state, exam) { fail error.not_found() }
  exam
}

// ## Sittings

// What someone is to a sitting. A manager is its instructor or the registrar.
type Relation = student | reader | adviser | manager

// To arrange a sitting is to book it, or to name its stand-in.
pub type Action = view | sit | record_failure | resume | close | withdraw | arrange

table may(relation: Relation, action: Action) -> Bool {
  _                   | :view           => true
  :student            | :sit or :resume => true
  :reader or :adviser | :record_failure => true
  :adviser            | :arrange        => true
  :manager            | :record_failure or :resume or :close or :withdraw => true
  _                   | _               => false
}

pub fn Viewer.is_student(self, key: SittingKey) -> Bool { @id == key.1 }

pub fn Viewer.require_student(self, key: SittingKey) {
  if not @is_student(key) { fail error.forbidden("Only the student may do that.") }
}

// Whoever set their own start would choose their own window.
pub fn Viewer.require_not_student(self, key: SittingKey) {
  if @is_student(key) {
    fail error.forbidden("Someone else has to arrange your own sitting.")
  }
}

fn Viewer.relations(self, state: State, key: SittingKey) -> List<Relation> {
  (exam_id, student_id) = key

  // Nobody supervises their own sitting, whatever else they are.
  if @id == student_id { return [:student] }

  var relations = List<Relation>()
  if state.reader_in(key) == @id { relations.push(:reader) }
  if state.advises(@id, student_id) { relations.push(:adviser) }
  if @manages(state, state.exam(exam_id)) { relations.push(:manager) }
  relations
}

// Returns the key of a sitting that the viewer may act on. One that they may not see gets 404.
pub fn sitting_for(
  state: State,
  viewer: Viewer,
  exam_id: Str,
  student: Str,
  action: Action,
) -> SittingKey {
  claim if succeeds and action is :sit { result.1 == viewer.id }
  claim if succeeds { result.0 == exam_id and state.id_of(student) == result.1 }

  // She can take her own steps, but can't give herself time. Her reader and her adviser can record
  // a failure.
  claim if state.id_of(student) is some(id) and state.sittings.row((exam_id, id)) is not none {
    if viewer.id == id {
      succeeds == (action is :view | :sit | :resume)
    } else if serves(state, (exam_id, id), viewer.id, :reader) or state.advises(viewer.id, id) {
      succeeds or action is not :record_failure
    } else {
      true
    }
  }

  claim if succeeds and action is :arrange { state.advises(viewer.id, result.1) }

  // While she has a stand-in, being her usual reader gets nobody in.
  claim if succeeds and state.sittings.row(result)?.stand_in is some(stand_in) {
    viewer.id == stand_in
      or viewer.id == result.1
      or state.advises(viewer.id, result.1)
      or viewer.is_registrar
      or state.exams.row(exam_id)?.instructor == viewer.id
  }

  key: SittingKey = (exam_id, error.found(state.id_of(student)))
  if not state.sittings.has(key) { fail error.not_found() }
  relations = viewer.relations(state, key)
  if relations.is_empty() { fail error.not_found() }
  if not relations.any(relation => may(relation, action)) {
    fail error.forbidden("That isn't yours to do in this sitting.")
  }

  key
}

// A memo is as private as her reasons. To anyone else, it's as if there were none.
pub fn memo_for(state: State, viewer: Viewer, key: SittingKey) -> Text? {
  spec may_know = viewer.id == key.1
    or (state.advises(viewer.id, key.1) and not state.has_set_her_exam(viewer.id, key.1))
  claim result == if may_know { state.memo_text(key) } else { none }

  // An instructor never reads anyone's memo but their own.
  claim if state.people.row(viewer.id)?.position == :instructor and viewer.id != key.1 {
    result is none
  }

  if not viewer.may_see_reasons(state, key.1) { return none }
  stored = try state.stored_memo(key)
  stored.read(private_rows.read_as(key.1))?.text
}

// ## The questions

// Returns the sections that the viewer may have now, and records that they've seen them.
pub fn open_paper(
  edit state: State,
  viewer: Viewer,
  exam_id: Str,
  now: Moment,
) -> List<PaperSection> {
  claim if succeeds { state.has_seen(exam_id, viewer.id) }

  // A candidate's tutor gets nothing until the exam has ended, whatever else they are.
  spec is_tutor = has_role(old state, exam_id, viewer.id, :tutor)
  claim if succeeds and is_tutor { (old state).endings.row(exam_id) is not none }

  // By then every candidate has finished. `State.rules` proves that every change keeps it so.
  claim if succeeds and is_tutor and (old state).ended_exams_have_nobody_left() {
    every student_id: Text {
      if state.sittings.row((exam_id, student_id)) is some(sitting) { sitting.is_finished() }
    }
  }

  // Apart from them and the instructor, it takes a running clock or a preparer's window.
  claim if succeeds and not is_tutor {
    (old state).exams.row(exam_id)?.instructor == viewer.id
      or is_at_work(old state, exam_id, viewer.id, now)
      or (is_preparing(old state, exam_id, viewer.id, now)
        and result.all(section => section.kind is :diagram))
  }

  // Nobody is refused within their window, and only a preparer gets less than the whole paper.
  spec gets_all = gets_whole_paper(old state, exam_id, viewer.id, now)
  spec gets_diagrams = is_preparing(old state, exam_id, viewer.id, now) and not is_tutor
  claim succeeds == ((old state).exams.row(exam_id) is not none and (gets_all or gets_diagrams))
  claim if succeeds {
    (old state).papers.row(exam_id) is some(stored)
      and stored.read(private_rows.read_as(exam_id)) is some(paper)
      and result == paper.sections.filter(section => gets_all or section.kind is :diagram)
  }

  share = viewer.share_of(state, exam_id, now)
  state.record_sighting(exam_id, viewer.id, now)

  stored = state.papers.get(exam_id) else panic("every exam has a paper")
  paper = stored.read(private_rows.read_as(exam_id)) else panic("a paper is owned by its exam")
  paper.sections.filter(section => share is not :diagrams or section.kind is :diagram)
}

// How much of a paper someone gets.
type Share = everything | diagrams

fn Viewer.share_of(self, state: State, exam_id: Str, now: Moment) -> Share {
  spec is_tutor = has_role(state, exam_id, @id, :tutor)
  spec gets_all = gets_whole_paper(state, exam_id, @id, now)
  claim succeeds
    == (state.exams.row(exam_id) is not none
      and (gets_all or (is_preparing(state, exam_id, @id, now) and not is_tutor)))
  claim if succeeds { (result is :everything) == gets_all }

  exam = error.found(state.exams.get(exam_id))

  // This comes first, so that no other role can let a tutor in early.
  if @has(state, exam_id, :tutor) {
    if state.exam_has_ended(exam_id) { return :everything }
    fail outside_window()
  }

  if state.teaches(@id, exam) { return :everything }
  if @is_let_in(state, exam_id, :student, now) or @is_let_in(state, exam_id, :reader, now) {
    return :everything
  }

  if @is_let_in(state, exam_id, :preparer, now) { return :diagrams }
  if Role.all.any(role => @has(state, exam_id, role)) { fail outside_window() }
  fail error.not_found()
}

fn Viewer.has(self, state: State, exam_id: Str, role: Role) -> Bool {
  claim result == has_role(state, exam_id, @id, role)

  not students_served(state, exam_id, @id, role).is_empty()
}

fn Viewer.is_let_in(self, state: State, exam_id: Str, role: Role, now: Moment) -> Bool {
  claim if role is :preparer { result == is_preparing(state, exam_id, @id, now) }

  students_served(state, exam_id, @id, role)
    .any(student_id => roles.is_open(state, (exam_id, student_id), role, now))
}

fn outside_window() -> error.Error {
  error.forbidden("Your window for this exam isn't open.", code: "outside_window")
}

spec fn has_role(state: State, exam_id: Str, person_id: Str, role: Role) -> Bool {
  any student_id: Text { serves(state, (exam_id, student_id), person_id, role) }
}

spec fn gets_whole_paper(state: State, exam_id: Str, person_id: Str, now: Moment) -> Bool {
  if has_role(state, exam_id, person_id, :tutor) { return state.endings.row(exam_id) is not none }
  is_instructor = state.exams.row(exam_id)?.instructor == person_id
    and state.people.row(person_id)?.position == :instructor
  is_instructor or is_at_work(state, exam_id, person_id, now)
}

// They're a candidate or a candidate's reader, and this very tick is charged to her clock.
spec fn is_at_work(state: State, exam_id: Str, person_id: Str, now: Moment) -> Bool {
  any student_id: Text {
    (serves(state, (exam_id, student_id), person_id, :student)
        or serves(state, (exam_id, student_id), person_id, :reader))
      and state.sittings.row((exam_id, student_id))?.timer is some(timer)
      and timer.is_charging(now)
  }
}

// They prepare for a candidate whose start is near enough, and who hasn't begun or missed it.
spec fn is_preparing(state: State, exam_id: Str, person_id: Str, now: Moment) -> Bool {
  any student_id: Text {
    serves(state, (exam_id, student_id), person_id, :preparer)
      and state.sittings.row((exam_id, student_id)) is some(sitting)
      and state.grants.row(student_id) is some(granted)
      and sitting.timer is none
      and sitting.starts_at.micros() - now.micros() <= granted.preparation_seconds * 1_000_000
      and now < state.timing((exam_id, student_id)).missed_at()
  }
}

// ## Her tutoring notes

// The right to read one student's notes. The Reader is private, since it would open her reasons
// too.
pub check Notebook { reader: Reader, viewer_id: Text }

pub fn Notebook.student_id(self) -> Str { @reader.owner }

// Returns none for a note that's held back.
pub fn Notebook.read(self, state: State, stored: Private<Note>) -> Note? {
  spec student_id = @reader.owner
  claim match stored.read(@reader) {
    some(note) => {
      is_hidden = may_hint(state, student_id, note) or may_leak(state, student_id, @viewer_id, note)
      result == if is_hidden { none } else { some(note) }
    }
    none => result is none
  }

  note = try stored.read(@reader)
  is_held_back = if note.author == @student_id() {
    // She may have copied a question into it.
    @viewer_id != note.author and state.awaits_ending(note.author, note)
  } else {
    // Nobody is shut out of her notes by an exam until she's enrolled in it. So whatever they wrote
    // between seeing it and then is held back, even from her, until she has finished.
    state.exams_ahead(@student_id()).any(exam_id => {
      state.seen_at(exam_id, note.author) is some(seen_at) and seen_at <= note.written_at
    })
  }

  if is_held_back { none } else { note }
}

// She wrote it during an exam that hasn't ended, and someone else is asking.
spec fn may_leak(state: State, student_id: Str, viewer_id: Str, note: Note) -> Bool {
  note.author == student_id and viewer_id != student_id and state.awaits_ending(student_id, note)
}

// Someone else wrote it when they had already seen an exam that she has yet to finish.
spec fn may_hint(state: State, student_id: Str, note: Note) -> Bool {
  note.author != student_id and any exam_id: Text {
    state.may_yet_sit(exam_id, student_id)
      and state.seen_at(exam_id, note.author) is some(seen_at)
      and seen_at <= note.written_at
  }
}

pub fn open_notebook(state: State, viewer: Viewer, name: Str) -> Notebook {
  claim if succeeds {
    not state.has_seen_enrolled_or_withdrawn_exam(viewer.id, result.reader.owner)
  }

  // No classmate who has begun an exam gets in before she has finished it.
  claim every exam_id: Text {
    if succeeds and state.sittings.row((exam_id, result.reader.owner)) is some(hers) {
      viewer.id == result.reader.owner
        or hers.is_finished()
        or state.sittings.row((exam_id, viewer.id))?.timer is none
    }
  }

  claim if succeeds {
    viewer.id == result.reader.owner
      or state.grants.row(result.reader.owner)?.tutor == viewer.id
      or state.shares.row((result.reader.owner, viewer.id)) is not none
  }

  // Nobody else is refused, so her notes open again as soon as she has finished.
  claim succeeds
    == (state.id_of(name) is some(id)
      and is_open_to(state, id, viewer.id)
      and (is_writer(state, id, viewer.id) or state.shares.row((id, viewer.id)) is not none))
  claim if succeeds {
    state.id_of(name) == result.reader.owner and result.viewer_id == viewer.id
  }

  student_id = advised_student(state, name)
  if not viewer.writes_notes(state, student_id) and not state.shares.has((student_id, viewer.id)) {
    fail error.not_found()
  }

  if state.has_seen_enrolled_or_withdrawn_exam(viewer.id, student_id) {
    fail error.forbidden("You have seen an exam that she hasn't finished.", code: "saw_exam")
  }

  Notebook { reader: private_rows.read_as(student_id), viewer_id: viewer.id }
}

// Returns the student's id, if the viewer may add to her notes now.
pub fn notebook_to_write(state: State, viewer: Viewer, name: Str) -> Text {
  claim succeeds
    == (state.id_of(name) is some(id)
      and is_open_to(state, id, viewer.id)
      and is_writer(state, id, viewer.id))
  claim if succeeds { state.id_of(name) == result }

  notebook = open_notebook(state, viewer, name)
  if not viewer.writes_notes(state, notebook.student_id()) {
    fail error.forbidden("Only she and her tutor write her notes.")
  }

  notebook.student_id()
}

// Returns the student's id, if the viewer is that student.
pub fn own_notebook(state: State, viewer: Viewer, name: Str) -> Text {
  student_id = advised_student(state, name)
  if student_id != viewer.id { fail error.not_found() }
  student_id
}

fn Viewer.writes_notes(self, state: State, student_id: Str) -> Bool {
  @id == student_id or state.grants_of(student_id).tutor == @id
}

// Only a student who has an adviser has notes, so that strangers who sign up can't fill the server.
fn advised_student(state: State, name: Str) -> Text {
  student_id = error.found(state.id_of(name))
  if state.person(student_id).adviser is none { fail error.not_found() }
  student_id
}

spec fn is_open_to(state: State, student_id: Str, person_id: Str) -> Bool {
  state.people.row(student_id)?.adviser is not none
    and not state.has_seen_enrolled_or_withdrawn_exam(person_id, student_id)
}

spec fn is_writer(state: State, student_id: Str, person_id: Str) -> Bool {
  person_id == student_id or state.grants.row(student_id)?.tutor == person_id
}
