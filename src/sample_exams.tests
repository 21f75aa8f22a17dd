// Helpers that write the exams which the scenes enter.
import json { Json }
import server/scenarios { TestClient }
import ./sections { Kind }

// When a scene begins.
pub const scene_start = "2027-03-01T09:00:00Z"

// These have no limits, so that a test can send what the server refuses.
pub data Section { kind: Kind, seconds: Int, questions: List<Text> }
data Exam is Json { title: Text, starts_at: Text, sections: List<Section> }

// A section that has one question.
pub fn section(kind: Kind, seconds: Int = 600) -> Section {
  question = match kind {
    :multiple_choice => "Which gas is noble?"
    :diagram => "Name this benzene ring."
    :written | :calculation | :practical => "Explain a buffer."
  }

  Section { kind, seconds, questions: [question] }
}

// The body of a request that enters an exam.
pub fn exam_of(
  sections: [Section],
  starts_at: Str = scene_start,
  title: Str = "Chemistry",
) -> Text {
  json.encode(Exam { title, starts_at, sections })
}

// Returns the new exam's path.
pub fn enter(instructor: TestClient, body: Str) -> Text {
  "/exams/{instructor.post("/exams", body).text_at("id")}"
}

// These take an hour, which `mayas_grants` make 85 minutes.
pub fn chemistry_sections() -> List<Section> {
  [section(:multiple_choice, 1_200), section(:written, 1_800), section(:diagram, 600)]
}

// An exam that has those sections, at this time on the day that a scene begins.
pub fn chemistry(clock_time: Str) -> Text {
  exam_of(chemistry_sections(), "2027-03-01T{clock_time}Z")
}

// ## Entering the usual exams
// Each of these returns the new exam's path.

pub fn enter_exam(instructor: TestClient, clock_time: Str) -> Text {
  enter(instructor, chemistry(clock_time))
}

// It has a written and a diagram section, of ten minutes each.
pub fn enter_short_exam(instructor: TestClient, starts_at: Str = scene_start) -> Text {
  enter(instructor, exam_of([section(:written), section(:diagram)], starts_at))
}

// It has one written section.
pub fn enter_quiz(
  instructor: TestClient,
  starts_at: Str = scene_start,
  seconds: Int = 600,
) -> Text {
  enter(instructor, exam_of([section(:written, seconds)], starts_at, "Quiz"))
}

// It has one written section of two hours.
pub fn enter_final(instructor: TestClient, starts_at: Str) -> Text {
  enter(instructor, exam_of([section(:written, 7_200)], starts_at, "Final"))
}
