// Helpers that write the exams which the scenes enter.
import json { Json }
import server/scenarios { TestClient }
import ./sections { Kind }

// When a scene begins.
pub const scene_start = "2027-03-01T09:00:00Z"

// These have no limits, so that a test can send what the server refuses.
pub data Section { kind: Kind, seconds: Int, questions: List<Text> }
data Exam is Json { title: Text, starts_at: Text, sections: List<Section> }

// A section that has one question.
pub fn section(kind: Kind, seconds: Int = 600) -> Section {
  question = match kind {
    :multiple_choice => "Which gas is noble?"
    :diagram => "Name this benzene ring."
    :written | :calculation | :practical => "Explain a buffer."
  }

  Section { kind, seconds, questions: [question] }
}

// The body of a request that enters an exam.
pub fn exam_of(
  sections: [Section],
  starts_at: Str = scene_start,
  title: Str = "Chemistry",
) -> Text {
  json.encode(Exam { title, starts_at, sections })
}

// Returns the new exam's path.
pub fn enter(instructor: TestClient, body: Str) -> Text {
  "/exams/{instructor.post("/exams", body).text_at("id")}"
}
