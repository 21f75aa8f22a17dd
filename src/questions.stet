// The one route that sends an exam's questions.
import json { Json }
import server/http { Request, Response, SignedIn }
import server/rules
import server/verbs { Verbs }
import ./access
import ./sections { Kind }
import ./state { database }

// It's a write, since who has seen the questions is saved before they're sent.
pub fn add_routes(edit router: http.Router<Text>) {
  router.write("POST /exams/:exam/questions", open)
}

data SectionView is Json { kind: Kind, questions: List<Text> }
data PaperView is Json { title: Text, sections: List<SectionView> }

fn open(caller: SignedIn<Text>, request: Request, exam: Str) -> Response {
  // A stored response would let a repeat of the request have the questions after its window.
  author = rules.caller(caller).ignore_idempotency_key()
  database.write(request, author, (state, tx) => {
    claim before access.open_paper(_, viewer, _, now) {
      viewer.id == old tx.user_id and now == old tx.now
    }

    tx.allow_when_full()  // Her clock is running.
    parts = access.open_paper(edit state, access.writer_for(tx), exam, tx.now)
    sections = parts.map(part => SectionView {
      kind: part.kind,
      questions: part.questions.map(text => text),
    })

    http.json_of(200, PaperView { title: state.exam(exam).title, sections })
  })
}
