import tasks
import server/scenarios { Reply }
import ./campus {
  begin_and_hand_in, end_exam, enroll, mayas_grants, open_campus, open_campus_with, outcome,
  sections_for, step, with_server,
}
import ./sample_exams { enter_exam, enter_short_exam }

with scenarios

fn is_conflict(reply: Reply) -> Bool { reply.status() == 409 and reply.contains("only one of") }

test "a candidate's tutor can't also set, sit or help with the exam, whichever comes first" {
  with_server(() => {
    people = open_campus()
    exam = enter_exam(people.ivan, "10:00:00")
    _ = enroll(people.ivan, exam, "maya")
    expect outcome(people.ada.put("/students/maya/grants", mayas_grants(tutor: "ivan")))
      == "409 tutor_has_seen_exam"
    for tutor in ["rita", "pat"] {
      expect is_conflict(people.ada.put("/students/maya/grants", mayas_grants(tutor: tutor)))
    }

    expect is_conflict(people.ivan.put("{exam}/sittings/tom", `{}`))
    expect people.ada.put("/students/ben/grants", `{"reader":"tom"}`).status() == 200
    expect is_conflict(people.ivan.put("{exam}/sittings/ben", `{}`))

    // They may share a tutor, and a preparer may read too.
    expect people.ada.put("/students/ben/grants", mayas_grants(reader: "pat")).status() == 200
    _ = enroll(people.ivan, exam, "ben")
    expect is_conflict(people.ada.put("/students/maya/grants", mayas_grants(tutor: "ben")))
  })
}

test "naming one person as her reader and her tutor while she sits is a conflict of roles" {
  with_server(() => {
    people = open_campus_with(maya: `{"tutor":"tom"}`)
    hers = enroll(people.ivan, enter_short_exam(people.ivan), "maya")
    expect step(people.maya, hers, "begin") == "working"
    name = each("tom", "pat")
    expect is_conflict(people.ada.put("/students/maya/grants", mayas_grants(name, "rita", name)))

    // The refusal didn't count them as her reader.
    expect people.ada.put("/students/maya/grants", mayas_grants("rita", "rita", name)).status()
      == 200
    tutor = if name == "tom" { people.tom } else { people.pat }
    expect tutor.get("/students/maya/notes").status() == 200
  })
}

test "a candidate can't be a helper in the exam, or have seen it" {
  with_server(() => {
    people = open_campus()
    exam = enter_exam(people.ivan, "10:00:00")
    _ = enroll(people.ivan, exam, "maya")
    expect is_conflict(people.ivan.put("{exam}/sittings/rita", `{}`))
    expect outcome(people.ivan.put("{exam}/sittings/ivan", `{}`)) == "409 has_seen_exam"

    expect sections_for(people.pat, exam) == 1
    expect people.ada.put("/students/maya/grants", mayas_grants(preparer: "rita")).status() == 200
    expect outcome(people.ivan.put("{exam}/sittings/pat", `{}`)) == "409 has_seen_exam"
  })
}

test "a classmate who has finished may read for her" {
  with_server(() => {
    people = open_campus()
    exam = enter_exam(people.ivan, "09:00:00")
    (hers, his) = (enroll(people.ivan, exam, "maya"), enroll(people.ivan, exam, "ben"))
    expect step(people.ben, his, "begin") == "working"
    expect is_conflict(people.ada.put("/students/maya/grants", mayas_grants(reader: "ben")))
    expect step(people.ben, his, "hand-in") == "finished"
    expect people.ada.put("/students/maya/grants", mayas_grants(reader: "ben")).status() == 200
    expect step(people.maya, hers, "begin") == "working"
    expect sections_for(people.ben, exam) == 3
  })
}

test "she can't be enrolled while her tutor is someone who has had the questions" {
  with_server(() => {
    people = open_campus()
    exam = enter_exam(people.ivan, "09:00:00")
    if each(false, true) {
      expect people.ivan.delete(enroll(people.ivan, exam, "maya")).status() == 204
    }

    expect people.ada.put("/students/ben/grants", `{"reader":"tom"}`).status() == 200
    his = enroll(people.ivan, exam, "ben")
    expect step(people.ben, his, "begin") == "working" and sections_for(people.tom, exam) == 3
    expect step(people.ben, his, "hand-in") == "finished"
    expect outcome(people.ivan.put("{exam}/sittings/maya", `{}`)) == "409 tutor_has_seen_exam"

    // It doesn't stop anyone else, or her once she has another tutor.
    _ = enroll(people.ivan, exam, "ada")
    expect people.ada.put("/students/maya/grants", `{"tutor":"pat"}`).status() == 200
    _ = enroll(people.ivan, exam, "maya")
  })
}

test "her tutor can't be made the preparer, fetch the diagrams and become her tutor again" {
  with_server(() => {
    people = open_campus_with(maya: `{"tutor":"tom"}`)
    exam = enter_short_exam(people.ivan)
    hers = enroll(people.ivan, exam, "maya")
    grants = "/students/maya/grants"
    expect people.ada.put(grants, `{"preparer":"tom","preparation_seconds":600}`).status() == 200
    expect sections_for(people.tom, exam) == 1

    tom_tutors = `{"tutor":"tom","rest_seconds":300}`
    expect outcome(people.ada.put(grants, tom_tutors)) == "409 tutor_has_seen_exam"
    kept = people.ada.get(grants)
    expect kept.text_at("preparer") == "tom" and kept.json_at("tutor") == "null"
    expect kept.int_at("rest_seconds") == 0

    begin_and_hand_in(people.maya, hers)
    expect people.ada.put(grants, tom_tutors).status() == 200
    expect people.tom.get("/students/maya/notes").status() == 200
    expect sections_for(people.tom, exam) == 0
    _ = end_exam(people.ivan, exam)
    expect sections_for(people.tom, exam) == 2
  })
}

test "when his fetch of the diagrams races his appointment as her tutor, just one succeeds" {
  with_server(() => {
    people = open_campus()
    exam = enter_short_exam(people.ivan)
    _ = enroll(people.ivan, exam, "maya")
    calls = [
      people.pat.new_request("POST", "{exam}/questions", ""),
      people.ada.new_request("PUT", "/students/maya/grants", `{"tutor":"pat"}`),
    ]

    statuses = simulate(only: [], () => tasks.map_index(2, i => calls[i].send().status()))
    expect statuses == [200, 409] or statuses == [403, 200]
  })
}

test "the rule on roles lasts until everyone has finished, and no role then lets a tutor in" {
  with_server(() => {
    people = open_campus_with(maya: `{"tutor":"tom"}`)
    exam = enter_short_exam(people.ivan)
    (hers, his) = (enroll(people.ivan, exam, "maya"), enroll(people.ivan, exam, "ben"))
    begin_and_hand_in(people.maya, hers)
    expect is_conflict(people.ada.put("/students/maya/grants", `{"tutor":"ivan"}`))
    begin_and_hand_in(people.ben, his)
    expect people.ada.put("/students/maya/grants", `{"tutor":"ivan"}`).status() == 200

    expect sections_for(people.ivan, exam) == 0
    _ = end_exam(people.ivan, exam)
    expect sections_for(people.ivan, exam) == 2
  })
}
