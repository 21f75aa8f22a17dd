// The routes by which an instructor enters and ends exams. None of them sends the questions back.
import error
import json { Json }
import server/http { Created, Reply, Request, Response, SignedIn }
import server/private_rows { Private }
import server/verbs { Verbs }
import ./access
import ./paging { Page, Wanted }
import ./sections { Kind, Section, SectionSeconds }
import ./state { database, Exam, Leeway, LongText, Paper, PaperSection, StartTime, State, Title }

pub fn add_routes(edit router: http.Router<Text>) {
  router.read("GET /exams", list)
  router.read("GET /exams/:exam", show)
  router.write("POST /exams/:exam/end", end)

  // allow(mass-assignment): Its instructor sets the whole of a leeway.
  router.write("PUT /exams/:exam/leeway", set_leeway)
  router.with(http.Options { max_body: 1 << 20 }, group => group.write("POST /exams", create))
}

type Questions = List<LongText> where 1 <= it.size <= 1_000
data NewSection is Json { kind: Kind, seconds: SectionSeconds, questions: Questions }

type NewSections = List<NewSection> where 1 <= it.size <= 100
data NewExam is Json { title: Title, starts_at: StartTime, sections: NewSections }

data ExamView {
  id: Text,
  title: Text,
  instructor: Text,
  starts_at: Moment,
  ended_at: Moment?,
  leeway: Leeway?,
  sections: List<Section>,
}

ExamView is Json { writes_null = true }

fn view(state: State, id: Str, exam: Exam) -> ExamView {
  Exam { title, starts_at, sections, .. } = exam
  instructor = state.name_of(exam.instructor)
  (ended_at, leeway) = (state.endings.get(id), state.leeways.get(id))
  ExamView { id, title, instructor, starts_at, ended_at, leeway, sections }
}

fn create(caller: SignedIn<Text>, request: Request, new: NewExam) -> Response {
  database.write(request, caller, (state, tx) => {
    access.writer_for(tx).require_instructor(state)
    id = tx.new_id()
    exam = Exam {
      instructor: tx.user_id,
      title: new.title,
      starts_at: new.starts_at,
      sections: new.sections.map(section => Section {
        kind: section.kind,
        seconds: section.seconds,
      }),
    }

    paper = Paper {
      sections: new.sections.map(section => PaperSection {
        kind: section.kind,
        questions: section.questions,
      }),
    }

    state.exams.insert(id, exam)
    state.papers.insert(id, Private(id, paper))
    state.record_sighting(id, tx.user_id, tx.now)
    Created(view(state, id, exam)).respond()
  })
}

fn list(caller: SignedIn<Text>, request: Request, wanted: Wanted) -> Page<ExamView> {
  database.read(request, state => {
    Wanted { from, limit } = wanted
    viewer = access.viewer_for(caller)
    if viewer.manages_every_exam() {
      return paging.of(state.exams.all().page(from, limit, (id, exam) => view(state, id, exam)))
    }

    viewer.require_instructor(state)
    rows = state.exams.all_with_key(it => it.instructor, viewer.id)
    paging.of(rows.page(from, limit, (id, exam) => view(state, id, exam)))
  })
}

fn show(caller: SignedIn<Text>, exam: Str) -> ExamView {
  state = database.state()
  view(state, exam, access.exam_to_manage(state, access.viewer_for(caller), exam))
}

fn set_leeway(caller: SignedIn<Text>, request: Request, exam: Str, leeway: Leeway) -> Response {
  database.write(request, caller, (state, tx) => {
    managed = access.exam_to_manage(state, access.writer_for(tx), exam)
    state.leeways.put(exam, leeway)
    http.json_of(200, view(state, exam, managed))
  })
}

// Says that nobody is left to sit the exam.
fn end(caller: SignedIn<Text>, request: Request, exam: Str) -> Response {
  database.write(request, caller, (state, tx) => {
    managed = access.exam_to_manage(state, access.writer_for(tx), exam)
    record_ending(edit state, exam, tx.now)
    http.json_of(200, view(state, exam, managed))
  })
}

fn record_ending(edit state: State, exam_id: Str, now: Moment) {
  claim succeeds == (old state).everyone_has_finished(exam_id)
  claim if succeeds {
    state.endings.row(exam_id) == ((old state).endings.row(exam_id) else now)
  }

  // It then shuts nobody out of anyone's notes, even if she was withdrawn.
  claim if succeeds {
    every student_id: Text { not state.may_yet_sit(exam_id, student_id) }
  }

  if not state.everyone_has_finished(exam_id) {
    fail error.conflict("Someone who is enrolled has yet to finish.", code: "not_finished")
  }

  if not state.exam_has_ended(exam_id) { state.endings.insert(exam_id, now) }
}
