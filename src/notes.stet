// The routes for a student's tutoring notes, which she and her tutor write and she may share.
import error
import json { Json }
import server/http { Created, Reply, Request, Response, SignedIn }
import server/private_rows { Private }
import server/verbs { Verbs }
import ./access
import ./paging { Page, Wanted }
import ./state { database, LongText, Note }

pub fn add_routes(edit router: http.Router<Text>) {
  router.read("GET /students/:student/notes", list)
  router.write("POST /students/:student/notes", add)
  router.read("GET /students/:student/shares", list_shares)
  router.write("PUT /students/:student/shares/:name", share)
  router.write("DELETE /students/:student/shares/:name", unshare)
}

data NoteView is Json { id: Text, author: Text, written_at: Moment, text: Text }

fn list(caller: SignedIn<Text>, request: Request, student: Str, wanted: Wanted) -> Page<NoteView> {
  database.read(request, state => {
    notebook = access.open_notebook(state, access.viewer_for(caller), student)
    rows = state.notes.all().under(notebook.student_id())
    paging.of(rows.page(wanted.from, wanted.limit, ((_, id), stored) => {
      Note { author, written_at, text, .. } = try notebook.read(state, stored)
      NoteView { id, author: state.name_of(author), written_at, text }
    }))
  })
}

data NewNote is Json { text: LongText }
data AddedNote is Json { id: Text }

fn add(caller: SignedIn<Text>, request: Request, student: Str, new: NewNote) -> Response {
  database.write(request, caller, (state, tx) => {
    student_id = access.notebook_to_write(state, access.writer_for(tx), student)
    id = tx.new_id()
    during = state.exams_under_way(student_id)
    note = Note { author: tx.user_id, written_at: tx.now, text: new.text, during }
    state.notes.insert((student_id, id), Private(student_id, note))
    Created(AddedNote { id }).respond()
  })
}

data ShareView is Json { name: Text, since: Moment }

fn list_shares(
  caller: SignedIn<Text>,
  request: Request,
  student: Str,
  wanted: Wanted,
) -> Page<ShareView> {
  database.read(request, state => {
    rows = state.shares.all().under(access.own_notebook(state, access.viewer_for(caller), student))
    paging.of(rows.page(wanted.from, wanted.limit, ((_, id), since) => ShareView {
      name: state.name_of(id),
      since,
    }))
  })
}

fn share(caller: SignedIn<Text>, request: Request, student: Str, name: Str) -> Response {
  database.write(request, caller, (state, tx) => {
    key = (
      access.own_notebook(state, access.writer_for(tx), student),
      error.found(state.id_of(name)),
    )
    if not state.shares.has(key) { state.shares.insert(key, tx.now) }
    http.empty(204)
  })
}

fn unshare(caller: SignedIn<Text>, request: Request, student: Str, name: Str) -> Response {
  database.write(request, caller, (state, tx) => {
    key = (
      access.own_notebook(state, access.writer_for(tx), student),
      error.found(state.id_of(name)),
    )
    state.shares.remove(key)
    http.empty(204)
  })
}
