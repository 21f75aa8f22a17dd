import server/scenarios
import ./campus { appoint, log_in, open_campus, open_campus_with, sections_for, step, with_server }
import ./finals { at, between, book_with_memo, give_leeway }
import ./sample_exams { enter_exam, enter_quiz }

with scenarios

test "an instructor enrolls students, and sees the time that each one gets" {
  with_server(() => {
    people = open_campus()
    exam = enter_exam(people.ivan, "10:00:00")
    expect people.maya.put("{exam}/sittings/maya", `{}`).status() == 404
    expect people.ivan.put("{exam}/sittings/nobody", `{}`).status() == 404
    expect people.ivan.put("{exam}/sittings/maya", `{}`).status() == 201
    expect people.ivan.put("{exam}/sittings/ben", `{}`).status() == 201

    roster = people.ivan.get("{exam}/sittings?limit=1")
    expect roster.int_at("items.0.working_seconds") == 1_200 + 2_700 + 1_200
    expect roster.text_at("items.0.grants.reader") == "rita"
    rest = people.ivan.get("{exam}/sittings?from={roster.text_at("next")}")
    expect rest.int_at("items.0.working_seconds") == 3_600
  })
}

test "a sitting can be moved or withdrawn, but only by the instructor" {
  with_server(() => {
    people = open_campus()
    hers = "{enter_exam(people.ivan, "10:00:00")}/sittings/maya"
    expect people.ivan.put(hers, `{}`).text_at("starts_at") == "2027-03-01T10:00:00.000Z"
    expect people.ivan.put(hers, `{"starts_at":"2027-03-02T09:00:00+01:00"}`).status() == 200
    expect people.ada.get("/students/maya/sittings").text_at("items.0.starts_at")
      == "2027-03-02T08:00:00.000Z"

    for insider in [people.maya, people.ada, people.rita] {
      expect insider.get(hers).status() == 200 and insider.delete(hers).status() == 403
    }

    for outsider in [people.ben, people.pat, people.tom, appoint("other", "instructor")] {
      expect outsider.get(hers).status() == 404 and outsider.delete(hers).status() == 404
    }

    expect people.ivan.delete(hers).status() == 204
    expect people.maya.get("/students/maya/sittings").int_at("items.size") == 0
  })
}

test "sending the roster again leaves her booking alone" {
  with_server(() => {
    people = open_campus_with(ben: `{"reader":"rita"}`)
    exam = enter_quiz(people.ivan, at("09:00"))
    give_leeway(people.ivan, exam, at("08:00"), at("16:00"))
    hers = campus.enroll(people.ivan, exam, "maya")
    booked = book_with_memo(people.ada, hers, between(at("13:00"), at("18:00")), "Dialysis.")
    expect booked.text_at("starts_at") == at("13:00")
    for body in [`{}`, `{"starts_at":null}`] {
      repeated = people.ivan.put(hers, body)
      expect repeated.status() == 200 and repeated.text_at("starts_at") == at("13:00")
      expect people.ada.get(hers).text_at("memo") == "Dialysis."
    }

    joined = people.ivan.put("{exam}/sittings/ben", `{}`)
    expect joined.status() == 201 and joined.text_at("starts_at") == at("09:00")
    expect people.ivan.put(hers, `{"starts_at":"2027-04-05T09:00:00Z"}`).text_at("starts_at")
      == at("09:00")
  })
}

test "the registrar can't get the questions by enrolling, or by moving their own start" {
  with_server(() => {
    (people, registrar) = (open_campus(), log_in("registrar"))
    exam = enter_exam(people.ivan, "15:00:00")
    (own, right_now) = ("{exam}/sittings/registrar", `{"starts_at":"2027-03-01T09:00:00Z"}`)
    expect registrar.put(own, right_now).status() == 403

    expect people.ivan.put(own, `{}`).status() == 201
    expect registrar.put(own, right_now).status() == 403
    expect step(registrar, own, "begin") == "scheduled" and sections_for(registrar, exam) == 0
    expect registrar.put("{exam}/sittings/maya", right_now).status() == 201
  })
}
