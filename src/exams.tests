import server/scenarios { kill, start }
import ./campus {
  appoint, begin_and_hand_in, end_exam, enroll, log_in, open_campus, open_campus_with, skip_to,
  with_server,
}
import ./finals { at, between, give_leeway, open_campus_sharing_a_reader }
import ./sample_exams { chemistry, enter_exam, enter_final, enter_short_exam, exam_of, section }

with scenarios

test "an instructor enters an exam, and only they and the registrar see its outline" {
  with_server(() => {
    (people, other) = (open_campus(), appoint("other", "instructor"))
    expect people.ada.post("/exams", chemistry("10:00:00")).status() == 403
    exam = enter_exam(people.ivan, "10:00:00")
    for manager in [people.ivan, log_in("registrar")] {
      outline = manager.get(exam)
      expect outline.json_at("sections.2") == `{"kind":"diagram","seconds":600}`
      expect not outline.contains("benzene")
    }

    for outsider in [people.maya, people.tom, other] { expect outsider.get(exam).status() == 404 }
    expect people.ivan.get("/exams").int_at("items.size") == 1
    expect other.get("/exams").int_at("items.size") == 0
  })
}

test "an exam needs sections that have a known kind, a length and questions" {
  with_server(() => {
    ivan = appoint("ivan", "instructor")
    for (good, bad) in [
      (`"diagram"`, `"dance"`),
      (`600`, `0`),
      (`["Name this benzene ring."]`, `[]`),
      (`2027-03-01`, `9999-12-31`),
    ] {
      expect ivan.post("/exams", chemistry("10:00:00").replace(good, bad)).status() == 400
    }

    expect ivan.post("/exams", exam_of([])).status() == 400
  })
}

// An exam that has one section, of this many questions that each have this many bytes.
fn exam_with_questions(count: Size, bytes: Size) -> Text {
  questions = List.filled_by(count, _ => "q".repeat(bytes))
  exam_of([sample_exams.Section { ..section(:written), questions }])
}

test "an exam's title, sections, questions and whole size each have a limit" {
  with_server(() => {
    (ivan, longest_title) = (appoint("ivan", "instructor"), "é".repeat(100))
    for (body, status) in [
      (exam_of([section(:written)], title: longest_title), 201),
      (exam_of([section(:written)], title: longest_title + "e"), 400),
      (exam_of([section(:written)], title: "   "), 400),
      (exam_with_questions(1_000, 1), 201),
      (exam_with_questions(1_001, 1), 400),
      (exam_of(List.filled(101, section(:written))), 400),
      (exam_with_questions(1, 20_001), 400),
      (exam_with_questions(52, 20_000), 201),
      (exam_with_questions(53, 20_000), 413),
    ] {
      expect ivan.post("/exams", body).status() == status
    }

    expect ivan.get("/exams").int_at("items.size") == 3
  })
}

test "an exam can be ended before its start, with nobody enrolled" {
  with_server(() => {
    ivan = appoint("ivan", "instructor")
    exam = enter_short_exam(ivan, "2027-03-02T09:00:00Z")
    expect ivan.get(exam).json_at("ended_at") == "null"
    ended_at = end_exam(ivan, exam)
    expect ended_at.starts_with("2027-03-01T09:00")
    expect ivan.get(exam).text_at("ended_at") == ended_at
    expect ivan.post("/exams/unknown/end", "").status() == 404
  })
}

test "the registrar finds and ends an exam, and ending it again changes nothing" {
  with_server(() => {
    people = open_campus_with(maya: `{"tutor":"tom"}`)
    (other, registrar) = (appoint("other", "instructor"), log_in("registrar"))
    exam = enter_short_exam(people.ivan)
    begin_and_hand_in(people.maya, enroll(people.ivan, exam, "maya"))
    for outsider in [people.maya, people.ada, people.tom, other] {
      expect outsider.post("{exam}/end", "").status() == 404
    }

    listed = registrar.get("/exams")
    expect "/exams/{listed.text_at("items.0.id")}" == exam
    expect listed.json_at("items.0.ended_at") == "null"
    ended_at = end_exam(registrar, exam)

    kill()
    start([])
    skip_to("10:00:00")
    expect end_exam(people.ivan, exam) == ended_at
    expect other.get("/exams").int_at("items.size") == 0
    expect people.ada.get("/exams").status() == 403
  })
}

test "the registrar lists every instructor's exams, and can end one whose instructor has left" {
  with_server(() => {
    (ivan, registrar) = (appoint("ivan", "instructor"), log_in("registrar"))
    exam = enter_short_exam(ivan)
    _ = enter_short_exam(appoint("other", "instructor"))
    expect registrar.put("/people/ivan/position", `{"position":"member"}`).status() == 204
    expect ivan.post("{exam}/end", "").status() == 404

    first = registrar.get("/exams?limit=1")
    expect first.text_at("items.0.instructor") == "ivan"
    rest = registrar.get("/exams?from={first.text_at("next")}")
    expect rest.int_at("items.size") == 1 and rest.text_at("items.0.instructor") == "other"
    _ = end_exam(registrar, exam)
  })
}

test "its instructor or the registrar gives an exam leeway, which moves and binds neither" {
  with_server(() => {
    people = open_campus_sharing_a_reader()
    exam = enter_final(people.ivan, at("12:00"))
    hers = enroll(people.ivan, exam, "maya")
    expect [exam, hers].all(path => people.ivan.get(path).json_at("leeway") == "null")

    give_leeway(people.ivan, exam, at("08:00"), at("13:00"))
    expect people.ada.get(hers).json_at("leeway") == between(at("08:00"), at("13:00"))
    give_leeway(log_in("registrar"), exam, at("08:00"), at("08:00"))
    expect people.ada.get(hers).text_at("starts_at") == at("12:00")
    expect people.ivan.put(hers, `{"starts_at":"2027-04-05T18:00:00Z"}`).text_at("starts_at")
      == at("18:00")

    path = "{exam}/leeway"
    for outsider in [people.maya, people.ada, appoint("other", "instructor")] {
      expect outsider.put(path, between(at("08:00"), at("13:00"))).status() == 404
    }

    for body in [between(at("13:00"), at("12:59")), `{"from":"2027-04-05T08:00:00Z"}`] {
      expect people.ivan.put(path, body).status() == 400
    }

    kill()
    start([])
    expect people.ivan.get(exam).json_at("leeway") == between(at("08:00"), at("08:00"))
  })
}
