import ./sections { Section }
import ./state { Person, Sitting }

test "an adviser who set her exam before that was refused can't read her reasons" {
  instructor = each("ada", "ivan")
  var state = State {}
  state.people.insert("ada", Person { name: "ada", position: :adviser })
  state.people.insert("maya", Person { name: "maya", adviser: "ada" })
  state.sittings.insert(("exam", "maya"), Sitting { starts_at: Moment.epoch() })
  state.exams.insert("exam", Exam {
    instructor,
    title: "Chemistry",
    starts_at: Moment.epoch(),
    sections: [Section { kind: :written, seconds: 3_600 }],
  })

  stored = Private("maya", Reasons { text: "Blind." })
  shown = read_reasons(state, Viewer { id: "ada", is_registrar: false }, stored)
  expect (shown is none) == (instructor == "ada")
}
