// Who may do what. Handlers don't test the caller themselves.
import error
import server/http
import server/private_rows { Private }
import server/saved_state { Tx }
import ./state { Exam, Reasons, SittingKey, State, registrar_role }

// Who is asking.
pub check Viewer { pub readonly id: Text, is_registrar: Bool }

pub fn viewer_for(caller: http.SignedIn<Text>) -> Viewer {
  claim result.id == caller.id

  Viewer { id: caller.id, is_registrar: caller.role >= registrar_role }
}

// Who a change is for. Use this inside a change, so that a proof of the rules knows it too.
pub fn writer_for(tx: Tx) -> Viewer {
  claim result.id == tx.user_id

  Viewer { id: tx.user_id, is_registrar: tx.role >= registrar_role }
}

pub fn Viewer.require_registrar(self) {
  if not @is_registrar { fail error.forbidden("Only the registrar may do that.") }
}

pub fn Viewer.require_instructor(self, state: State) {
  if not state.holds(@id, :instructor) { fail error.forbidden("Only an instructor may do that.") }
}

// ## A student's file

fn Viewer.may_see_file(self, state: State, student_id: Str) -> Bool {
  @id == student_id or state.advises(@id, student_id)
}

// Returns the id of the student who has this name. Anyone but her and her adviser gets 404.
pub fn student_to_view(state: State, viewer: Viewer, name: Str) -> Text {
  student_id = error.found(state.id_of(name))
  if not viewer.may_see_file(state, student_id) { fail error.not_found() }
  student_id
}

pub fn student_to_advise(state: State, viewer: Viewer, name: Str) -> Text {
  student_id = student_to_view(state, viewer, name)
  if not state.advises(viewer.id, student_id) {
    fail error.forbidden("Only her adviser may do that.")
  }

  student_id
}

// The same as `student_to_view`, but for her and her helpers.
pub fn student_to_help(state: State, viewer: Viewer, name: Str) -> Text {
  student_id = error.found(state.id_of(name))
  if viewer.id != student_id and not state.grants_of(student_id).helpers().has(viewer.id) {
    fail error.not_found()
  }

  student_id
}

pub fn read_reasons(state: State, viewer: Viewer, stored: Private<Reasons>) -> Reasons? {
  claim (result is not none)
    == (viewer.id == stored.owner or state.advises(viewer.id, stored.owner))

  // An instructor never reads anyone's reasons but their own.
  claim if state.people.row(viewer.id)?.position == :instructor and viewer.id != stored.owner {
    result is none
  }

  if not viewer.may_see_file(state, stored.owner) { return none }
  stored.read(private_rows.read_as(stored.owner))
}

// ## Exams

// The registrar can stand in, so that an exam whose instructor has left can still end.
fn Viewer.manages(self, state: State, exam: Exam) -> Bool {
  @is_registrar or state.teaches(@id, exam)
}

pub fn exam_to_manage(state: State, viewer: Viewer, exam_id: Str) -> Exam {
  exam = error.found(state.exams.get(exam_id))
  if not viewer.manages(state, exam) { fail error.not_found() }
  exam
}

// ## Sittings

// What someone is to a sitting. A manager is its instructor or the registrar.
type Relation = student | reader | adviser | manager

pub type Action = view | sit | record_failure | resume | close | withdraw

table may(relation: Relation, action: Action) -> Bool {
  _                   | :view           => true
  :student            | :sit or :resume => true
  :reader or :adviser | :record_failure => true
  :manager            | :record_failure or :resume or :close or :withdraw => true
  _                   | _               => false
}

pub fn Viewer.require_student(self, key: SittingKey) {
  if @id != key.1 { fail error.forbidden("Only the student may do that.") }
}

fn Viewer.relations(self, state: State, key: SittingKey) -> List<Relation> {
  (exam_id, student_id) = key

  // Nobody supervises their own sitting, whatever else they are.
  if @id == student_id { return [:student] }

  var relations = List<Relation>()
  if state.grants_of(student_id).reader == @id { relations.push(:reader) }
  if state.advises(@id, student_id) { relations.push(:adviser) }
  if @manages(state, state.exam(exam_id)) { relations.push(:manager) }
  relations
}

// Returns the key of a sitting that the viewer may act on. One that they may not see gets 404.
pub fn sitting_for(
  state: State,
  viewer: Viewer,
  exam_id: Str,
  student: Str,
  action: Action,
) -> SittingKey {
  claim if succeeds and action is :sit { result.1 == viewer.id }

  key: SittingKey = (exam_id, error.found(state.id_of(student)))
  if not state.sittings.has(key) { fail error.not_found() }
  relations = viewer.relations(state, key)
  if relations.is_empty() { fail error.not_found() }
  if not relations.any(relation => may(relation, action)) {
    fail error.forbidden("That isn't yours to do in this sitting.")
  }

  key
}
